// Who may do what. Handlers look inside a stored document only through these functions.
import codec
import error
import settings
import sha256
import server/http
import server/members { Members }
import server/private_rows { Private }
import server/saved_state { Tx }
import ./document { Document, Reader }
import ./draft
import ./spans
import ./state { State }
import ./versions { Stamp, Version }
import ./view { View }

// What a newcomer has to send to get an account, held as its hash. With no code, anyone may join.
pub type JoinCode { hash: [u8; 32]? }

// `settings.secret` would take an empty code for none, and a slip in a script would then let
// everyone in. What `Env.get` returns can be logged, so only its hash leaves this function.
pub fn JoinCode.from_settings() -> JoinCode {
  code = Env.get("JOIN_CODE") else return JoinCode { hash: none }
  if code.char_count() < 16 {
    fail settings.invalid("JOIN_CODE", "must have at least 16 characters")
  }

  JoinCode { hash: sha256.sha256(code) }
}

pub fn JoinCode.permit_joining(self, sent: Str?) {
  claim succeeds == (@hash is none or (sent is some(text) and @hash == sha256.sha256(text)))

  hash = @hash else return
  if not (sent is some(text) and sha256.constant_time_eq(sha256.sha256(text), hash)) {
    fail error.forbidden("Joining needs the right code.", code: "wrong_code")
  }
}

// A signed-in lawyer, who may do anything with her own documents.
pub check Lawyer { rows: private_rows.Reader }

pub fn lawyer_reading(caller: http.SignedIn<Text>) -> Lawyer {
  claim result.rows.owner == caller.id

  Lawyer { rows: private_rows.read_as(caller.id) }
}

// The lawyer whom a change is for, which a handler can't set.
pub fn lawyer_changing(tx: Tx) -> Lawyer {
  claim result.rows.owner == tx.user_id

  Lawyer { rows: private_rows.read_as(tx.user_id) }
}

pub fn Lawyer.id(self) -> Str { @rows.owner }

pub fn Lawyer.key(self, document_id: Str) -> (Text, Text) { (@id(), document_id) }

// Returns none if the document is someone else's.
pub fn Lawyer.open(self, stored: Private<Document>) -> read Document? {
  claim (result is not none) == (stored.owner == @rows.owner)

  stored.read(@rows)
}

// Someone else's document gets 404, as if it didn't exist.
pub fn Lawyer.document(self, state: State, id: Str) -> Document {
  stored = error.found(state.documents.get(@key(id)))
  @open(stored) else fail error.not_found()
}

// The stamps of a document's versions, newest first.
pub fn Lawyer.stamps(self, state: State, id: Str) -> List<Stamp> {
  found = state.stamps(@rows, id)
  if found.is_empty() { fail error.not_found() }
  found
}

// With no `number`, this is the current version. One that isn't kept gets 404.
pub fn Lawyer.version(self, state: State, id: Str, number: Int?) -> Version {
  document = @document(state, id)
  wanted = number else document.version
  if wanted == document.version { return versions.current(document) }

  stored = error.found(state.replaced.get((@id(), id, wanted)))
  stored.read(@rows) else fail error.not_found()
}

// Edits one of her documents where it's stored. A new version has to go through `save`.
pub fn Lawyer.change(
  self,
  edit state: State,
  id: Str,
  make_edit: fn(edit Document) fails error.Error,
) {
  var document = @document(state, id)
  make_edit(edit document)
  document.revision += 1
  state.documents.put(@key(id), Private(@id(), document))
}

// Saves a document that was read and edited before this change began.
pub fn Lawyer.save(self, edit state: State, edit tx: Tx, id: Str, revised: Document) {
  stored = @document(state, id)
  if stored.revision != revised.revision { fail overtaken(edit tx) }
  state.replace_document(@rows, id, stored, revised, tx.now)
}

// Rolling back lets the same request try another write.
fn overtaken(edit tx: Tx) -> error.Error {
  tx.rollback()
  error.conflict("The document kept changing. Send this again.", code: "overtaken")
}

// Only this is stored, so the data folder holds no working link.
pub fn token_hash(token: Str) -> Text { codec.hex(sha256.sha256(token)) }

// Someone who has opened a link. The document is private, so a handler gets only what they may see.
pub check Visit { rows: private_rows.Reader, id: Text, document: Document, reader: Reader }

fn holds_link(reader: Reader, hash: Str, now: Moment) -> Bool {
  reader.link is some(link) and link.token_hash == hash and now < link.expires_at
}

// A link that is unknown, expired, withdrawn or replaced gets the same 404.
pub fn visit(state: State, lawyers: Members, token: Str, now: Moment) -> Visit {
  claim if succeeds { result.document.readers.has(result.reader) }
  claim if succeeds {
    result.reader.link is some(link)
      and link.token_hash == token_hash(token)
      and now < link.expires_at
  }

  hash = token_hash(token)
  ((_, id), stored) = error.found(state.documents.find(it => it.link, hash))

  // A closed account's documents are deleted in the background, and its links mustn't wait for
  // that.
  if lawyers.get(stored.owner) is none { fail error.not_found() }

  rows = private_rows.read_as(stored.owner)
  document = stored.read(rows) else panic("an owner can read her own row")
  reader = document.readers.first_where(it => holds_link(it, hash, now)) else fail error.not_found()
  Visit { rows, id, document, reader }
}

pub fn Visit.view(self) -> View {
  claim spans.are_around(result.stretches, @document.text, view.gaps(@document, @reader.name))

  view.view_for(@document, @reader.name)
}

// Experts and clients only read.
pub fn Visit.permit_correction(self) {
  claim succeeds == (@reader.role is :assistant)

  if @reader.role is not :assistant {
    fail error.forbidden("Only an assistant may correct the text.", code: "read_only")
  }
}

// A corrected document that isn't saved yet, and the fingerprint of its author's next draft.
pub type Corrected { document: Document, pub readonly fingerprint: Text }

pub fn Visit.corrected(self, based_on: Str, text: Str) -> Corrected {
  spec blocks = draft.blocks_in(view.gaps(@document, @reader.name))
  claim succeeds
    == (@reader.role is :assistant and draft.accepted(@view(), blocks, based_on, text) returns _)
  claim if succeeds {
    draft.is_corrected_by(@document, result.document, @reader.name)
  }

  claim if succeeds {
    result.fingerprint == draft.fingerprint(view.view_for(result.document, @reader.name))
  }

  @permit_correction()
  var document = copy @document
  draft.submit(edit document, @reader.name, based_on, text)
  Corrected { fingerprint: draft.fingerprint(view.view_for(document, @reader.name)), document }
}

// This visit has to be made in the change, so that a link that has ended meanwhile saves nothing.
pub fn Visit.save(take self, edit state: State, edit tx: Tx, corrected: Corrected) {
  if @document.revision != corrected.document.revision { fail overtaken(edit tx) }
  Visit { rows, id, document, .. } = take self
  state.replace_document(rows, id, document, corrected.document, tx.now)
}
