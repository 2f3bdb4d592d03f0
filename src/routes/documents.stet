// The lawyer's routes for whole documents.
import error
import json { Json }
import server/http { Created, Reply, Request, Response, SignedIn }
import server/private_rows { Private }
import server/verbs { Verbs }
import /src/access
import /src/correction
import /src/document { CorrectedText, Document, Title, Transcription }
import /src/paragraphs { Paragraphs }
import /src/restoring
import /src/state { database }
import ./revising

pub fn add_routes(edit router: http.Router<Text>) {
  router.with(revising.whole_text, group => {
    group.write("POST /documents", create)
    group.write("PUT /documents/:id/text", correct)
    group.write("POST /documents/:id/versions/:number/restore", restore)
  })

  router.read("GET /documents", list)
  router.read("GET /documents/:id", show)
  router.read("GET /documents/:id/paragraphs/:number", show_paragraph)
  router.write("DELETE /documents/:id", delete)
}

data NewDocument is Json { title: Title, text: Transcription }
data Summary is Json { id: Text, title: Text, version: Int, doubts: Int }

fn summary(id: Str, document: Document) -> Summary {
  Summary { id, title: document.title, version: document.version, doubts: document.doubt_count() }
}

fn create(caller: SignedIn<Text>, request: Request, new: NewDocument) -> Response {
  database.write(request, caller, (state, tx) => {
    lawyer = access.lawyer_changing(tx)
    id = tx.new_id()
    document = Document { title: new.title, text: new.text, saved_at: tx.now }
    state.documents.insert(lawyer.key(id), Private(tx.user_id, document))
    Created(summary(id, document)).respond()
  })
}

type PageSize = Int where 1 <= it <= 200
data Wanted is http.Query { from: Text = "", limit: PageSize = 50 }
data Listing is Json { documents: List<Summary>, next: Text? }

fn list(caller: SignedIn<Text>, request: Request, wanted: Wanted) -> Listing {
  database.read(request, state => {
    lawyer = access.lawyer_reading(caller)
    rows = state.documents.all().under(lawyer.id())
    page = rows.page(
      wanted.from,
      wanted.limit,
      ((_, id), stored) => summary(id, try lawyer.open(stored)),
    )
    Listing { documents: page.items, next: page.next }
  })
}

data Whole is Json { id: Text, title: Text, version: Int, corrected_by: Text?, text: Text }

data Which is http.Query { version: Int? }

fn show(caller: SignedIn<Text>, request: Request, id: Str, which: Which) -> Whole {
  database.read(request, state => {
    lawyer = access.lawyer_reading(caller)
    shown = lawyer.version(state, id, which.version)
    Whole {
      id,
      title: lawyer.document(state, id).title,
      version: shown.stamp.version,
      corrected_by: shown.stamp.corrected_by,
      text: shown.text,
    }
  })
}

fn show_paragraph(
  caller: SignedIn<Text>,
  request: Request,
  id: Str,
  number: Int,
  which: Which,
) -> Response {
  paragraph = database.read(request, state => {
    text = access.lawyer_reading(caller).version(state, id, which.version).text
    "{error.found(Paragraphs(text).numbered(number)).of(text)}\n"
  })

  http.text(200, paragraph)
}

data Corrected is Json { based_on: Int, text: CorrectedText }

fn correct(caller: SignedIn<Text>, request: Request, id: Str, corrected: Corrected) -> Response {
  revising.revise(caller, request, id, 200, document => {
    document.check_version(corrected.based_on)
    document.check_size(corrected.text)
    correction.correct(edit document, corrected.text)
    summary(id, document)
  })
}

data GoingBack is Json { based_on: Int }

fn restore(
  caller: SignedIn<Text>,
  request: Request,
  id: Str,
  number: Int,
  sent: GoingBack,
) -> Response {
  revising.revise_with_state(caller, request, id, 200, (document, state) => {
    earlier = access.lawyer_reading(caller).version(state, id, number)
    document.check_version(sent.based_on)
    restoring.restore(edit document, earlier)
    summary(id, document)
  })
}

fn delete(caller: SignedIn<Text>, request: Request, id: Str) -> Response {
  database.write(request, caller, (state, tx) => {
    lawyer = access.lawyer_changing(tx)
    _ = lawyer.document(state, id)  // This fails unless she has such a document.
    state.remove_document(lawyer.key(id))
    http.empty(204)
  })
}
