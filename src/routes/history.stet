// The lawyer's routes for a document's versions.
import error
import json { Json }
import server/http { Request, Response, SignedIn }
import server/verbs { Verbs }
import /src/access
import /src/changes { ChangeNumber }
import /src/state { database }
import /src/versions { Stamp }

pub fn add_routes(edit router: http.Router<Text>) {
  router.read("GET /documents/:id/versions", list)
  router.read("GET /documents/:id/changes", list_changes)
}

data Listing is Json { versions: List<Stamp> }

fn list(caller: SignedIn<Text>, request: Request, id: Str) -> Listing {
  database.read(request, state => Listing {
    versions: access.lawyer_reading(caller).stamps(state, id),
  })
}

data Comparison is http.Query { since: Int, until: Int?, from: ChangeNumber = 1 }

fn list_changes(caller: SignedIn<Text>, request: Request, id: Str, wanted: Comparison) -> Response {
  text = database.read(request, state => {
    lawyer = access.lawyer_reading(caller)
    current = lawyer.document(state, id).version
    until = wanted.until else current
    if wanted.since > until {
      fail error.with_field(error.bad_request("is later than until"), "since")
    }

    changes.read_out(
      lawyer.version(state, id, wanted.since),
      lawyer.version(state, id, until),
      wanted.from,
    )
  })

  http.text(200, text)
}
