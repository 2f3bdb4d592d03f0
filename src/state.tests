// These tests break each rule in `State.rules` on purpose. The routes never do, so nothing else
// would notice if a rule were weakened or removed.

// Returns whether the rules let `user_id` make this edit, when Ann has one document.
fn is_allowed(user_id: Str, make_edit: fn(edit State)) -> Bool {
  var before = State {}
  add_document(edit before, "ann", 0)
  var after = copy before, tx = saved_state.fake_tx(user_id, Moment.epoch())
  make_edit(edit after)
  saved_state.run_rules(before, after, edit tx)
  tx.broken_rule is none
}

fn statement() -> Document {
  Document { title: "Statement", text: "I saw Maria Lopez leave." }
}

fn add_document(edit state: State, owner: Str, number: Int) {
  state.documents.put((owner, "{number}"), Private(owner, statement()))
}

test "a lawyer can change only her own documents" {
  expect is_allowed("ann", state => state.documents.remove(("ann", "0")))
  expect not is_allowed("bo", state => state.documents.remove(("ann", "0")))
  expect not is_allowed("bo", state => add_document(edit state, "ann", 1))
}

test "a document belongs to the lawyer who added it" {
  expect not is_allowed(
    "bo",
    state => state.documents.insert(("bo", "1"), Private("ann", statement())),
  )
}

test "a lawyer has at most 1,000 documents" {
  expect is_allowed("ann", state => for i in 1..1_000 { add_document(edit state, "ann", i) })
  expect not is_allowed("ann", state => for i in 1..1_001 { add_document(edit state, "ann", i) })
}

test "a removed member's documents are deleted, and nobody else's are" {
  var state = State {}, tx = saved_state.fake_tx("ann", Moment.epoch())
  for owner in ["ann", "bo"] { add_document(edit state, owner, 0) }
  state.remove_member(edit tx, "ann")
  expect state.documents.size() == 1 and state.documents.has(("bo", "0"))
}
