// These tests break each rule in `State.rules` on purpose. The routes never do, so nothing else
// would notice if a rule were weakened or removed.
import ./document { Link }
import ./examples

// Returns whether the rules let `user_id` make this edit, when Ann has one document.
fn is_allowed(user_id: Str, make_edit: fn(edit State)) -> Bool {
  var before = State {}
  before.documents.put(("ann", "0"), Private("ann", statement()))
  var after = copy before, tx = saved_state.fake_tx(user_id, Moment.epoch())
  make_edit(edit after)
  saved_state.run_rules(before, after, edit tx)
  tx.broken_rule is none
}

// Sam is an assistant and Lee is the client, and both have links. Kit is an assistant whose link
// has expired.
fn statement() -> Document {
  var case = examples.case_withholding("I saw Maria Lopez leave.", "Maria Lopez")
  for name in ["Sam", "Lee"] {
    case.set_link(name, Link { token_hash: name, expires_at: Moment.epoch() + 1h })
  }

  case.set_link("Kit", Link { token_hash: "Kit", expires_at: Moment.epoch() })
  case
}

fn blank() -> Document { Document { title: "Note", text: "Call back." } }

fn add_document(edit state: State, owner: Str, number: Int) {
  state.documents.put((owner, "{number}"), Private(owner, blank()))
}

test "a lawyer can change only her own documents" {
  expect is_allowed("ann", state => state.documents.remove(("ann", "0")))
  expect not is_allowed("bo", state => state.documents.remove(("ann", "0")))
  expect not is_allowed("bo", state => add_document(edit state, "ann", 1))
}

fn may_save(by: Str, text: Str, make_edit: fn(edit Document)) -> Bool {
  var changed = Document { ..statement(), text, corrected_by: by }
  make_edit(edit changed)
  is_allowed("", state => state.documents.put(("ann", "0"), Private("ann", changed)))
}

test "a change through a link has to be an assistant's, and leave what's hidden from them alone" {
  fair = "I saw Maria Lopez go."
  expect may_save("Sam", fair, _ => {})
  expect not may_save(each("Lee", "Kit", "Jo"), fair, _ => {})
  expect not may_save("Sam", "I saw Maria lopez go.", _ => {})
  expect not may_save("Sam", fair, it => it.passages[0].open_to.push("Lee"))
  expect not may_save("Sam", fair, it => it.readers[2].role = :assistant)
  expect not is_allowed("", state => state.documents.remove(("ann", "0")))
}

test "a document belongs to the lawyer who added it" {
  expect not is_allowed("bo", state => state.documents.insert(("bo", "1"), Private("ann", blank())))
}

test "a lawyer has at most 1,000 documents" {
  expect is_allowed("ann", state => for i in 1..1_000 { add_document(edit state, "ann", i) })
  expect not is_allowed("ann", state => for i in 1..1_001 { add_document(edit state, "ann", i) })
}

test "a removed member's documents are deleted, and nobody else's are" {
  var state = State {}, tx = saved_state.fake_tx("ann", Moment.epoch())
  for owner in ["ann", "bo"] { add_document(edit state, owner, 0) }
  state.remove_member(edit tx, "ann")
  expect state.documents.size() == 1 and state.documents.has(("bo", "0"))
}
