// These tests break each rule in `State.rules` on purpose. The routes never do, so nothing else
// would notice if a rule were weakened or removed.
import ./document { Link, Reader }
import ./examples
import ./label { Label }
import ./marking { Selection }
import ./restoring

// Returns whether the rules let `user_id` make this edit, when Ann has one document.
fn is_allowed(user_id: Str, make_edit: fn(edit State)) -> Bool {
  is_allowed_on(statement(), user_id, make_edit)
}

fn is_allowed_on(stored: Document, user_id: Str, make_edit: fn(edit State)) -> Bool {
  var before = State {}
  before.documents.put(("ann", "0"), Private("ann", stored))
  is_allowed_in(before, user_id, make_edit)
}

fn is_allowed_in(before: State, user_id: Str, make_edit: fn(edit State)) -> Bool {
  var after = copy before, tx = saved_state.fake_tx(user_id, Moment.epoch())
  make_edit(edit after)
  saved_state.run_rules(before, after, edit tx)
  tx.broken_rule is none
}

// Sam, Eve and the client Joe have live links. Kit's has expired.
fn statement() -> Document {
  var case = examples.case_withholding("I saw Maria Lopez leave.", "Maria Lopez")
  case.add_reader(Reader { name: "Joe", role: :client })
  for name in ["Sam", "Eve", "Joe"] { examples.give_link(edit case, name) }

  case.set_link("Kit", Link { token_hash: "Kit", expires_at: Moment.epoch() })
  case
}

fn blank() -> Document { Document { title: "Note", text: "Call back." } }

fn add_document(edit state: State, owner: Str, number: Int) {
  state.documents.put((owner, "{number}"), Private(owner, blank()))
}

test "a lawyer can change only her own documents" {
  expect is_allowed("ann", state => state.documents.remove(("ann", "0")))
  expect not is_allowed("bo", state => state.documents.remove(("ann", "0")))
  expect not is_allowed("bo", state => add_document(edit state, "ann", 1))
}

fn document_of(state: State, owner: Str) -> Document {
  stored = state.documents.get((owner, "0")) else panic("the owner has a document")
  stored.read(private_rows.read_as(owner)) else panic("an owner can read her own row")
}

fn save(edit state: State, owner: Str, take revised: Document) {
  stored = document_of(state, owner)
  state.replace_document(private_rows.read_as(owner), "0", stored, revised, Moment.epoch())
}

fn may_save(by: Str, text: Str, make_edit: fn(edit Document)) -> Bool {
  var changed = Document { ..statement(), text, version: 2, corrected_by: by }
  make_edit(edit changed)
  is_allowed("", state => save(edit state, "ann", changed))
}

test "a change through a link has to be an assistant's, and leave what's hidden from them alone" {
  fair = "I saw Maria Lopez go."
  expect may_save("Sam", fair, _ => {})
  expect not may_save(each("Eve", "Joe", "Kit", "Nobody"), fair, _ => {})
  expect not may_save("Sam", "I saw Maria lopez go.", _ => {})
  expect not may_save("Sam", fair, it => it.passages[0].open_to.push("Eve"))
  expect not may_save("Sam", fair, it => it.title = "Other")
  expect not may_save("Sam", fair, it => it.readers[2].role = :assistant)
  expect not is_allowed("", state => state.documents.remove(("ann", "0")))
}

// Each is a way in which a correction could fail a passage that its author may see.
type Slip =
  | drops_place
  | drops_place_beside_lost
  | moves_place
  | drops_lost_doubt
  | opens_lost_doubt
  | drops_doubt
  | swaps_doubt
  | opens_doubt
  | empties_doubt
  | moves_doubt
  | anchors_doubt
  | forgets_wording
  | clears_words
  | changes_kind
  | renames_passage
  | drops_passage

fn Slip.make(self, edit case: Document) {
  edit passage = case.passages[0]
  match self {
    :drops_place => {
      _ = passage.places.pop()
      passage.doubts.truncate(2)
    }
    :drops_place_beside_lost => _ = passage.places.remove(0)
    :moves_place => passage.places[1].span.start += "Maria ".size
    :drops_lost_doubt => passage.doubts.retain(doubt => doubt.number != 3)
    :opens_lost_doubt => passage.doubts[2].typed_by = "Sam"
    :drops_doubt => _ = passage.doubts.remove(0)
    :swaps_doubt => passage.doubts[0].number = 9
    :opens_doubt => passage.doubts[0].typed_by = "Sam"
    :empties_doubt => passage.doubts[1].closed = passage.doubts[1].words
    :moves_doubt => passage.doubts[0].closed = passage.doubts[1].closed
    :anchors_doubt => passage.doubts[1].is_adrift = false
    :forgets_wording => _ = passage.wordings.remove(0)
    :clears_words => passage.cleared.push(passage.doubts[0].words)
    :changes_kind => passage.kind = none
    :renames_passage => passage.name = "Other"
    :drops_passage => case.passages.clear()
  }
}

test "a correction by Kit or by the lawyer has to keep what is withheld from the others" {
  text =
    "I am Maria Lopez.\n\nMs Lopez rang.\n\nAsk Maria Lopez now.\n\nSee Maria Lopez too.\n\nEnd."
  var before = examples.case_withholding("{text}\n\nMr Lopez", "Maria Lopez", :name)
  examples.give_link(edit before, "Kit")
  examples.send(edit before, text, is_kit: false)

  // This respells the second place, and loses the third.
  var after = copy before
  is_kit = each(true, false)
  examples.send(
    edit after,
    text.replace("Lopez now", "Lopes now").replace("Maria Lopez too", "too"),
    is_kit,
  )
  expect examples.doubts_of(after) == ["partial_repeat: Lopez", "partial_repeat: ", "lost: "]

  user_id = if is_kit { "" } else { "ann" }
  expect is_allowed_on(before, user_id, state => save(edit state, "ann", after))
  each(Slip.all).make(edit after)
  expect not is_allowed_on(before, user_id, state => save(edit state, "ann", after))
}

test "going back has to bring back what that version hid, and keep what has been marked since" {
  var case =
    examples.case_withholding("I am Maria Lopez.\n\nMs Lopez rang.\n\nPay $500.", "Maria Lopez")
  var before = State {}
  before.documents.put(("ann", "0"), Private("ann", case))
  first = versions.current(case)
  examples.send(edit case, "Gone.\n\nPay $500.", is_kit: false)
  examples.withhold(edit case, Selection { quote: "$500" })
  save(edit before, "ann", case)

  restoring.restore(edit case, first)
  expect is_allowed_in(before, "ann", state => save(edit state, "ann", case))
  match each(0..7) {
    0 => case.passages[0].places.clear()
    1 => case.passages[0].doubts.clear()
    2 => case.passages[0].open_to.push("Sam")
    3 => case.passages[0].cleared.push(first.passages[0].doubts[0].words)
    4 => case.passages[1].places.clear()
    5 => case.text.add(" Lopez")
    else => case.restored_from = 9
  }

  expect not is_allowed_in(before, "ann", state => save(edit state, "ann", case))
}

test "no new version may add, change or remove a label" {
  labels: List<Label?> = [none, "Witness A", "Witness B"]
  (was, now) = (labels[each(0..3)], labels[each(0..3)])
  var case = statement()
  examples.give_link(edit case, "Kit")
  var before = State {}
  before.documents.put(("ann", "0"), Private("ann", case))
  first = versions.current(case)
  case.passages[0].label = was
  examples.send(edit case, "I saw Maria Lopez go.", is_kit: false)
  save(edit before, "ann", case)

  match each(0..4) {
    0 => examples.retype(edit case, "Sam", "I saw # run.")
    1 => examples.send(edit case, "I saw Maria Lopez run.", is_kit: true)
    2 => examples.send(edit case, "I saw Maria Lopez run.", is_kit: false)
    else => restoring.restore(edit case, first)
  }

  expect case.passages[0].label == was
  case.passages[0].label = now
  user_id = if case.corrected_by is none { "ann" } else { "" }
  expect is_allowed_in(before, user_id, state => save(edit state, "ann", case)) == (now == was)
}

test "a document belongs to the lawyer who added it" {
  expect not is_allowed("bo", state => state.documents.insert(("bo", "1"), Private("ann", blank())))
}

test "a lawyer has at most 1,000 documents" {
  expect is_allowed("ann", state => for i in 1..1_000 { add_document(edit state, "ann", i) })
  expect not is_allowed("ann", state => for i in 1..1_001 { add_document(edit state, "ann", i) })
}

// Saves the next version of the owner's document.
fn add_version(edit state: State, owner: Str, by: Text? = none) {
  stored = document_of(state, owner)
  save(edit state, owner, Document { ..stored, version: stored.version + 1, corrected_by: by })
}

// Each is a way in which Sam's draft, which makes version 25, could fail the kept versions.
type Loss = drops(Int) | alters(Int) | invents(Int) | renumbers(Int) | takes_over_current

fn Loss.make(self, edit state: State) {
  was = document_of(state, "ann")
  if self is :takes_over_current {
    return save(edit state, "ann", Document { ..was, corrected_by: "Sam" })
  }

  version = if self is :renumbers(number) { number } else { 25 }
  save(edit state, "ann", Document { ..was, version, corrected_by: "Sam" })
  match self {
    :drops(number) => state.replaced.remove(("ann", "0", number))
    :alters(number) => state.replaced.put(("ann", "0", number), Private("ann", Version {
      ..versions.current(was),
      passages: [],
    }))
    :invents(number) =>
      state.replaced.put(("ann", "0", number), Private("ann", versions.current(was)))
    :renumbers(_) | :takes_over_current => {}
  }
}

test "a draft can't lose or alter a version that has to be kept" {
  var before = State {}
  before.documents.put(("ann", "0"), Private("ann", statement()))
  add_version(edit before, "ann", "Kit")
  for _ in 3..=24 { add_version(edit before, "ann") }
  expect is_allowed_in(before, "", state => add_version(edit state, "ann", "Sam"))

  loss = each(
    Loss.drops(1),
    :drops(2),
    :drops(6),
    :drops(24),
    :alters(2),
    :alters(24),
    :invents(3),
    :renumbers(26),
    :takes_over_current,
  )
  expect not is_allowed_in(before, "", state => loss.make(edit state))
}

test "a document can't be deleted without its versions" {
  var before = State {}
  add_document(edit before, "ann", 0)
  add_version(edit before, "ann")
  expect is_allowed_in(before, "ann", state => state.remove_document(("ann", "0")))
  expect not is_allowed_in(before, "ann", state => state.documents.remove(("ann", "0")))
}

test "a removed member's documents and versions are deleted, and nobody else's are" {
  var state = State {}, tx = saved_state.fake_tx("ann", Moment.epoch())
  for owner in ["ann", "bo"] {
    add_document(edit state, owner, 0)
    add_version(edit state, owner)
  }

  state.remove_member(edit tx, "ann")
  expect state.documents.size() == 1 and state.documents.has(("bo", "0"))
  expect state.replaced.size() == 1 and state.replaced.has(("bo", "0", 1))
}

test "a stored document starts with its current version, and deleting it deletes them all" {
  var state = State {}
  stored = Document { ..blank(), version: 7, corrected_by: "Kit" }
  state.documents.put(("ann", "0"), Private("ann", stored))
  oldest = Stamp { version: 7, corrected_by: "Kit", saved_at: none, restored_from: none }
  expect state.stamps(private_rows.read_as("ann"), "0") == [oldest]

  for _ in 0..25 { add_version(edit state, "ann", "Kit") }
  stamps = state.stamps(private_rows.read_as("ann"), "0")
  expect stamps.size == 21 and stamps.last() == oldest

  state.remove_document(("ann", "0"))
  expect state.replaced.size() == 0
}
