// The lawyer's routes for a document's versions.
import json { Json }
import server/http { Request, SignedIn }
import server/verbs { Verbs }
import /src/access
import /src/state { database }
import /src/versions { Stamp }

pub fn add_routes(edit router: http.Router<Text>) {
  router.read("GET /documents/:id/versions", list)
}

data Listing is Json { versions: List<Stamp> }

fn list(caller: SignedIn<Text>, request: Request, id: Str) -> Listing {
  database.read(request, state => Listing {
    versions: access.lawyer_reading(caller).stamps(state, id),
  })
}
