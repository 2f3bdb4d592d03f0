// The lawyer's routes for whole documents.
import json { Json }
import server/http { Created, Reply, Request, Response, SignedIn }
import server/private_rows { Private }
import server/verbs { Verbs }
import /src/access
import /src/document { Document, Title, Transcription }
import /src/state { database }

// JSON may spell a character with several bytes, so this is well over the limit on a text.
pub const whole_text = http.Options { max_body: 8_000_000 }

pub fn add_routes(edit router: http.Router<Text>) {
  router.with(whole_text, group => group.write("POST /documents", create))
}

data NewDocument is Json { title: Title, text: Transcription }
data Summary is Json { id: Text, title: Text, version: Int }

fn summary(id: Str, document: Document) -> Summary {
  Summary { id, title: document.title, version: document.version }
}

fn create(caller: SignedIn<Text>, request: Request, new: NewDocument) -> Response {
  database.write(request, caller, (state, tx) => {
    lawyer = access.lawyer_changing(tx)
    id = tx.new_id()
    document = Document { title: new.title, text: new.text }
    state.documents.insert(lawyer.key(id), Private(tx.user_id, document))
    Created(summary(id, document)).respond()
  })
}
