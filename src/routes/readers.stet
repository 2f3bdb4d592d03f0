// The lawyer's routes for a document's readers and their links.
import codec
import error
import json { Json }
import server/http { Created, Reply, Request, Response, SignedIn }
import server/verbs { Verbs }
import /src/access
import /src/document { Link, Name, Reader, Role }
import /src/state { database }
import /src/view

pub fn add_routes(edit router: http.Router<Text>) {
  router.read("GET /documents/:id/readers", list)
  router.write("POST /documents/:id/readers", add)
  router.write("PUT /documents/:id/readers/:name/link", issue_link)
  router.write("DELETE /documents/:id/readers/:name/link", withdraw_link)
  router.read("GET /documents/:id/readers/:name/preview", preview)
}

data Summary is Json { name: Text, role: Role, link_expires_at: Moment? }
data Listing is Json { readers: List<Summary> }

fn summary(reader: Reader) -> Summary {
  Summary { name: reader.name, role: reader.role, link_expires_at: reader.link?.expires_at }
}

fn list(caller: SignedIn<Text>, request: Request, id: Str) -> Listing {
  database.read(request, state => {
    Listing { readers: access.lawyer_reading(caller).document(state, id).readers.map(summary) }
  })
}

data NewReader is Json { name: Name, role: Role }

// A new reader has no link, so that she can mark passages before they can read anything.
fn add(caller: SignedIn<Text>, request: Request, id: Str, new: NewReader) -> Response {
  database.write(request, caller, (state, tx) => {
    reader = Reader { name: new.name, role: new.role }
    access.lawyer_changing(tx).change(edit state, id, document => document.add_reader(reader))
    Created(summary(reader)).respond()
  })
}

data NewLink is Json { expires_at: Moment }
data IssuedLink is Json { link: Text, expires_at: Moment }

fn issue_link(
  caller: SignedIn<Text>,
  request: Request,
  id: Str,
  name: Str,
  new: NewLink,
) -> Response {
  token = codec.hex(Random.bytes(32))
  database.write(request, caller, (state, tx) => {
    link = Link { token_hash: access.token_hash(token), expires_at: new.expires_at }
    access.lawyer_changing(tx).change(edit state, id, document => document.set_link(name, link))
    if link.expires_at <= tx.now {
      fail error.bad_request("That time has passed.", code: "in_the_past")
    }

    tx.mark_response_secret()
    http.json_of(200, IssuedLink { link: "/shared/{token}", expires_at: link.expires_at })
  })
}

fn withdraw_link(caller: SignedIn<Text>, request: Request, id: Str, name: Str) -> Response {
  database.write(request, caller, (state, tx) => {
    tx.allow_when_full()
    access.lawyer_changing(tx).change(edit state, id, document => document.set_link(name, none))
    http.empty(204)
  })
}

// Lets her listen to just what a reader would get, before she sends them a link.
fn preview(caller: SignedIn<Text>, request: Request, id: Str, name: Str) -> Response {
  text = database.read(request, state => {
    document = access.lawyer_reading(caller).document(state, id)
    if not document.has_reader(name) { fail error.not_found() }
    view.view_for(document, name).text()
  })

  http.text(200, text)
}
