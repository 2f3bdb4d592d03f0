// The routes for whoever holds a link. They never have a Document, only what access.stet shows
// them.
import server/http { Anyone, Request, Response }
import server/verbs { Verbs }
import /src/access
import /src/search
import /src/state { database }

pub fn add_routes(edit router: http.Router<Text>) {
  router.read("GET /shared/:token", read_text)
  router.read("GET /shared/:token/search", search_text)
}

// A cached copy would outlive the link.
fn uncached(take response: Response) -> Response { response.header("cache-control", "no-store") }

fn read_text(_: Anyone, request: Request, token: Str) -> Response {
  (lawyers, now) = (database.members(), Clock.now())
  text = database.read(request, state => access.visit(state, lawyers, token, now).view().text())
  uncached(http.text(200, text))
}

data Query is http.Query { q: Text }

fn search_text(_: Anyone, request: Request, token: Str, query: Query) -> Response {
  (lawyers, now) = (database.members(), Clock.now())
  results = database.read(
    request,
    state => search.search(access.visit(state, lawyers, token, now).view(), query.q),
  )
  uncached(http.json_of(200, results))
}
