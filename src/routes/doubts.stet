// The lawyer's routes for reviewing doubtful matches.
import json { Json }
import server/http { Request, Response, SignedIn }
import server/verbs { Verbs }
import /src/access
import /src/doubt_list
import /src/review { Review }
import /src/state { database }
import ./revising

pub fn add_routes(edit router: http.Router<Text>) {
  router.with(revising.whole_text, group => {
    group.read("GET /documents/:id/doubts", list)
    group.write("POST /documents/:id/reviews", decide)
  })
}

fn list(caller: SignedIn<Text>, request: Request, id: Str) -> Response {
  text = database.read(
    request,
    state => doubt_list.read_out(access.lawyer_reading(caller).document(state, id)),
  )
  http.text(200, text)
}

data Remaining is Json { doubts: Int }

fn decide(caller: SignedIn<Text>, request: Request, id: Str, decisions: Review) -> Response {
  revising.revise(caller, request, id, 200, document => {
    review.decide(edit document, decisions)
    Remaining { doubts: document.doubt_count() }
  })
}
