// Who may do what. Handlers look inside a stored document only through these functions.
import error
import server/http
import server/private_rows { Private }
import server/saved_state { Tx }
import ./document { Document }
import ./state { State }

// A signed-in lawyer, who may do anything with her own documents.
pub check Lawyer { rows: private_rows.Reader }

pub fn lawyer_reading(caller: http.SignedIn<Text>) -> Lawyer {
  claim result.rows.owner == caller.id

  Lawyer { rows: private_rows.read_as(caller.id) }
}

// The lawyer whom a change is for, which a handler can't set.
pub fn lawyer_changing(tx: Tx) -> Lawyer {
  claim result.rows.owner == tx.user_id

  Lawyer { rows: private_rows.read_as(tx.user_id) }
}

pub fn Lawyer.id(self) -> Str { @rows.owner }

pub fn Lawyer.key(self, document_id: Str) -> (Text, Text) { (@id(), document_id) }

// Returns none if the document is someone else's.
pub fn Lawyer.open(self, stored: Private<Document>) -> read Document? {
  claim (result is not none) == (stored.owner == @rows.owner)

  stored.read(@rows)
}

// Someone else's document gets 404, as if it didn't exist.
pub fn Lawyer.document(self, state: State, id: Str) -> Document {
  stored = error.found(state.documents.get(@key(id)))
  @open(stored) else fail error.not_found()
}
