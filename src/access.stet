// Who may do what. Handlers look inside a stored document only through these functions.
import server/private_rows
import server/saved_state { Tx }

// A signed-in lawyer, who may do anything with her own documents.
pub check Lawyer { rows: private_rows.Reader }

// The lawyer whom a change is for, which a handler can't set.
pub fn lawyer_changing(tx: Tx) -> Lawyer {
  claim result.rows.owner == tx.user_id

  Lawyer { rows: private_rows.read_as(tx.user_id) }
}

pub fn Lawyer.id(self) -> Str { @rows.owner }

pub fn Lawyer.key(self, document_id: Str) -> (Text, Text) { (@id(), document_id) }
