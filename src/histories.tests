// Drawn runs of corrections, marks and reviews. The store has to accept each step, since a check
// that is too strict would refuse fair ones.
import error
import ./document { Document }
import ./doubt_list
import ./examples { case_withholding, found_by, give_link, seen_by, send }
import ./store_checks
import ./label { Label }
import ./marking { NewPassage, Selection }
import ./passage { Doubt, Passage }
import ./restoring
import ./review { Decision, Review }
import ./spans
import ./versions
import ./view { View }
import ./words { Words }

// What someone may type when "Maria Lopez" is withheld.
pub type Piece = right_guess | near_guess | surname | word | space | paragraph | other(Text)

// A draft that invents a notice is refused, as draft.tests shows, so this never has a bracket.
pub fn typed(pieces: [Piece]) -> Text {
  pieces
    .map(piece => match piece {
      :right_guess => "Maria Lopez"
      :near_guess => "Marta Lopes"
      :surname => "Lopez"
      :word => "saw"
      :space => " "
      :paragraph => ".\n\n"
      :other(text) => text.replace("#", "").replace("[", "(")
    })
    .join("")
}

const phrases = [
  "Maria Lopez", "Ms Lopez", "Marta Lopes rang.", "12 Elm Road", "Elm Road", "It rained.", "* * *",
]

// What a correction may do to one paragraph.
type Edit =
  | add(u8)
  | add_paragraph(u8)
  | drop
  | drop_word
  | respell
  | join
  | part
  | move(u8)
  | add_signs

// Gaps are written as #, and are never dropped.
fn edited(outline: Str, pick: u8, change: Edit) -> Text {
  var all = outline.split_text("\n\n").map(it => copy it)
  at = Int(pick) % all.size
  match change {
    :add(phrase) => all[at].add(" {phrases[Int(phrase) % phrases.size]}")
    :add_paragraph(phrase) => all.insert(at, phrases[Int(phrase) % phrases.size])
    :drop => if all.size > 1 and not all[at].has('#') { _ = all.remove(at) }
    :drop_word => if all[at].cut(' ') is (word, some(rest))
        and not word.has('#')
        and not rest.is_blank() {
      all[at] = copy rest
    }
    :respell => all[at] = all[at].replace("e", "c")
    :join => if at > 0 { all[at - 1].add(all.remove(at)) }
    :part => all[at] = all[at].replace("##", "#\n\n#").replace_first(" ", "\n\n")
    :add_signs => all[at] = all[at].replace_first(" ", "+-").replace(".", "%.")
    :move(to) => all.swap(at, Int(to) % all.size)
  }

  all.join("\n\n")
}

// Some are withheld, and some come to be.
const labels: List<Label> = ["Witness A", "Maria Lopez", "Ms Lopez", "Maria Lopcz", "12 Elm Road"]

type Author = lawyer | sam | kit

type Step =
  | edits(Author, List<(u8, Edit)>)
  | lawyer_adds(front: List<Piece>, back: List<Piece>)
  | lawyer_replaces(List<Piece>)
  | assistant_types(is_sam: Bool, stretch: u8, pieces: List<Piece>, keeps_old: Bool)
  | marks(List<Piece>)
  | reviews(doubt: u8, decision: Decision)
  | reviews_warily(doubt: u8)  // She withholds what may be a repeat, and releases anything else.
  | releases_place(passage: u8, place: u8)
  | changes_readers(passage: u8, from_sam: Bool)
  | labels(passage: u8, label: u8?)

// These bring new text, and never release a repeat.
table is_typing(step: Step) -> Bool {
  :lawyer_adds(..) or :lawyer_replaces(_) or :assistant_types(..) => true
  :marks(_) or :reviews_warily(_) => true
  else                            => false
}

type Typing = Step where is_typing(it)

// These rework the text that is there, and leave every passage withheld from Eve.
type Reworking = Step where not is_typing(it)

// The store has to accept the draft, and its author has to get back what they sent.
fn send_draft(edit case: Document, assistant: Str, take stretches: List<Text>) {
  before = copy case
  sent = View { ..view.view_for(case, assistant), stretches }
  examples.send_stretches(edit case, assistant, sent.stretches)
  expect store_checks.is_fair_correction(before, case, Moment.epoch())
  expect view.view_for(case, assistant) == sent
}

fn edit_as(edit case: Document, author: Author, edits: [(u8, Edit)]) {
  name = if author is :sam { "Sam" } else { "Kit" }
  var outline = if author is :lawyer { copy case.text } else { seen_by(case, name) }
  for (pick, change) in edits.first_items(4) { outline = edited(outline, pick, change) }
  if outline.is_blank() { return }
  if author is :lawyer { return send(edit case, outline, is_kit: false) }

  send_draft(edit case, name, outline.split('#').map(stretch => "{stretch}"))
}

fn type_into(edit case: Document, assistant: Str, stretch: u8, text: Str, keeps_old: Bool) {
  var stretches = view.view_for(case, assistant).stretches
  edit changed = stretches[Int(stretch) % stretches.size]
  changed = if keeps_old { "{changed}{text}" } else { "{text}." }
  send_draft(edit case, assistant, stretches)
}

fn mark_if_there(edit case: Document, quote: Str) {
  if Words(case.text).find(Words(quote)).is_empty() { return }

  new = NewPassage { name: "Other", at: Selection { quote }, withheld_from: ["Kit"] }
  if case.passages.size < 200 {
    _ = marking.mark(edit case, new)
  } else {
    expect marking.mark(edit case, new) fails error.Error { code: "too_many", .. }
  }
}

// A doubt that has no words can only be released.
fn review_one(edit case: Document, pick: u8, withholds: fn(Doubt) -> Bool) {
  doubts = case.passages.flat_map(it => it.doubts)
  if doubts.is_empty() { return }

  doubt = doubts[Int(pick) % doubts.size]
  review.decide(edit case, Review {
    version: case.version,
    doubts: [doubt.number],
    decision: if withholds(doubt) and doubt.words.size() > 0 { :withhold } else { :release },
  })
}

fn picked(case: Document, pick: u8) -> Passage { case.passages[Int(pick) % case.passages.size] }

fn take_step(edit case: Document, step: Step) {
  match step {
    :edits(author, edits) => edit_as(edit case, author, edits)
    :lawyer_adds(front, back) =>
      send(edit case, "{typed(front)}{case.text}{typed(back)}", is_kit: false)
    :lawyer_replaces(pieces) => send(edit case, "{typed(pieces)}.", is_kit: false)
    :assistant_types(is_sam, stretch, pieces, keeps_old) =>
      type_into(edit case, if is_sam { "Sam" } else { "Kit" }, stretch, typed(pieces), keeps_old)
    :marks(pieces) => mark_if_there(edit case, typed(pieces))
    :reviews(doubt, decision) => review_one(edit case, doubt, _ => decision is :withhold)
    :reviews_warily(doubt) => review_one(edit case, doubt, it => it.reason.is_repeat)
    :releases_place(passage, place) => {
      Passage { number, places, .. } = picked(case, passage)
      if places.is_empty() { return }
      marking.release_place(edit case, number, places[Int(place) % places.size].number)
    }
    :changes_readers(passage, from_sam) => {
      assistant = if from_sam { "Sam" } else { "Kit" }
      marking.withhold_from(edit case, picked(case, passage).number, ["Eve", assistant])
    }
    :labels(passage, label) => marking.set_label(
      edit case,
      picked(case, passage).number,
      label.map(pick => labels[Int(pick) % labels.size]),
    )
  }
}

// What has to hold after any step.
fn expect_sound(case: Document) {
  expect Set.of(examples.doubt_numbers(case)).size == case.doubt_count()
  expect doubt_list.read_out(case).count("\nDoubt ") == min(case.doubt_count(), 200)
  examples.expect_true_list(case)
  for reader in ["Eve", "Kit"] { examples.expect_ordinary(case, reader) }
}

// Every passage has to be withheld from Eve.
fn expect_no_label_to_tell(case: Document) {
  places = case.passages.flat_map(it => it.places).map(place => Words(place.span.of(case.text)))
  for told in view.told_of(view.gaps(case, "Eve"), case, "Eve") {
    if told is :labeled(label) {
      expect places.all(place => Words(label).find(place).is_empty())
    }
  }
}

fn expect_name_withheld(steps: [Typing]) {
  var case = case_withholding("I saw Maria Lopez at noon.\n\nMs Lopez rang.", "Maria Lopez")
  for name in ["Sam", "Kit"] { give_link(edit case, name) }

  for step in steps {
    take_step(edit case, step)
    expect found_by(case, "Eve", "Maria Lopez") == 0
    expect_sound(case)
  }
}

test "whoever edits, marks or reviews, Eve never finds the withheld name" (steps: List<Typing>) {
  expect_name_withheld(steps)
}

test "Eve never finds the withheld name as passages are marked up to the limit" {
  expect_name_withheld(List.filled(200, Typing(Step.marks([:surname]))))
}

// The name is withheld from Sam and Eve, and the address from `assistant` and Eve.
fn case_with_address(assistant: Str) -> Document {
  text = "I am Maria Lopez.\n\nIt rained.\n\nMs Lopez\n\nLopez left 12 Elm Road.\n\nThe end."
  var case = case_withholding(text, "Maria Lopez", :name)
  examples.withhold(edit case, Selection { quote: "12 Elm Road" }, :address)
  marking.withhold_from(edit case, 2, [assistant, "Eve"])
  for name in ["Sam", "Kit"] { give_link(edit case, name) }

  case
}

test "the store accepts every correction, and its author gets back what they sent" (
  steps: List<Reworking>,
) {
  var case = case_with_address("Kit")
  for step in steps.first_items(16) {
    take_step(edit case, step)
    expect_sound(case)
    expect_no_label_to_tell(case)
  }
}

type Event = step(Reworking) | marks_rain | goes_back(u8)

// The words of each doubt that a review has just decided.
fn decided_words(before: Document, after: Document) -> List<Text> {
  left = examples.doubt_numbers(after)
  decided = before.passages.flat_map(it => it.doubts).filter(doubt => not left.has(doubt.number))
  decided.map(doubt => copy doubt.words.of(before.text))
}

// `withheld` is each wording that she has withheld in a review, and the version in which she did.
fn go_back(edit case: Document, then: Document, withheld: [(Int, Text)]) {
  before = copy case
  restoring.restore(edit case, versions.current(then))
  expect store_checks.restores_restrictions(before, case, versions.current(then))

  (gaps, found) = (view.gaps(case, "Eve"), Words(case.text))
  for gap in view.gaps(then, "Eve") { expect spans.find_covering(gaps, gap) is not none }

  for (version, wording) in withheld {
    if version <= then.version { continue }

    for run in found.find(Words(wording)) {
      expect spans.find_covering(gaps, found.span_of(run)) is not none
    }
  }

  // Only a new wording can raise a doubt that the version didn't have.
  for i, was in then.passages {
    expect case.passages[i].wordings != was.wordings or case.passages[i].doubts == was.doubts
  }
}

test "the store accepts going back to any version, which opens nothing that it hid or that she has withheld since" (
  rounds: List<(Author, List<(u8, Edit)>, List<Event>)>,
) {
  var case = case_with_address("Sam")
  var events = List<Event>(), replaced = List<Document>(), withheld = List<(Int, Text)>()
  for (author, edits, others) in rounds.first_items(6) {
    events.push(:step(Reworking(Step.edits(author, edits))))
    events.extend(others.first_items(4))
  }

  for event in events {
    before = copy case
    match event {
      :step(step) => take_step(edit case, step)
      :marks_rain => if not Words(case.text).find(Words("rained")).is_empty() {
        examples.withhold(edit case, Selection { quote: "rained" })
      }
      :goes_back(pick) => go_back(edit case, replaced[Int(pick) % replaced.size], withheld)
    }

    if event is :step(:reviews(_, :withhold)) {
      for wording in decided_words(before, case) { withheld.push((case.version, wording)) }
    }

    if case.version != before.version { replaced.push(before) }
    expect_sound(case)
    expect_no_label_to_tell(case)
  }
}
