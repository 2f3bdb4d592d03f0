// A check that is too strict would refuse fair corrections, so these try it on every kind of
// change.
import ./document { Link }
import ./draft
import ./examples { case_withholding, expect_true_list, send }
import ./label { Label }
import ./marking { NewPassage, Selection }
import ./restoring
import ./review { Decision, Review }
import ./view

type Author = lawyer | sam | kit

const phrases = [
  "Maria Lopez", "Ms Lopez", "Marta Lopes rang.", "12 Elm Road", "Elm Road", "It rained.", "* * *",
]

type Edit =
  | add(u8)
  | add_paragraph(u8)
  | drop
  | drop_word
  | respell
  | join
  | part
  | move(u8)
  | add_signs

type Step =
  | corrects(Author, List<(u8, Edit)>)
  | reviews(u8, Decision)
  | releases_place(passage: u8, place: u8)
  | changes_readers(passage: u8, from_sam: Bool)
  | labels(passage: u8, label: u8?)

// Some are withheld, and some come to be.
const labels: List<Label> = ["Witness A", "Maria Lopez", "Ms Lopez", "Maria Lopcz", "12 Elm Road"]

// Gaps are written as #, and are never dropped.
fn edited(outline: Str, pick: u8, change: Edit) -> Text {
  var all = outline.split_text("\n\n").map(it => copy it)
  at = Int(pick) % all.size
  match change {
    :add(phrase) => all[at].add(" {phrases[Int(phrase) % phrases.size]}")
    :add_paragraph(phrase) => all.insert(at, phrases[Int(phrase) % phrases.size])
    :drop => if all.size > 1 and not all[at].has('#') { _ = all.remove(at) }
    :drop_word => if all[at].cut(' ') is (word, some(rest))
        and not word.has('#')
        and not rest.is_blank() {
      all[at] = copy rest
    }
    :respell => all[at] = all[at].replace("e", "c")
    :join => if at > 0 { all[at - 1].add(all.remove(at)) }
    :part => all[at] = all[at].replace("##", "#\n\n#").replace_first(" ", "\n\n")
    :add_signs => all[at] = all[at].replace_first(" ", "+-").replace(".", "%.")
    :move(to) => all.swap(at, Int(to) % all.size)
  }

  all.join("\n\n")
}

fn correct_as(edit case: Document, author: Author, edits: [(u8, Edit)]) {
  name = if author is :sam { "Sam" } else { "Kit" }
  var outline = if author is :lawyer { copy case.text } else { examples.seen_by(case, name) }
  for (pick, change) in edits.first_items(4) { outline = edited(outline, pick, change) }
  if outline.is_blank() { return }
  if author is :lawyer { return send(edit case, outline, is_kit: false) }

  before = copy case
  examples.retype(edit case, name, outline)
  expect draft.is_fair_correction(before, case, Moment.epoch())
  expect examples.seen_by(case, name) == outline
  expect view.view_for(case, name).notices == view.view_for(before, name).notices
}

fn take_step(edit case: Document, step: Step) {
  match step {
    :corrects(author, edits) => correct_as(edit case, author, edits)
    :reviews(pick, decision) => {
      doubts = case.passages.flat_map(it => it.doubts)
      if doubts.is_empty() { return }

      doubt = doubts[Int(pick) % doubts.size]
      review.decide(edit case, Review {
        version: case.version,
        doubts: [doubt.number],
        decision: if doubt.words.size() > 0 { decision } else { :release },
      })
    }
    :releases_place(passage, place) => {
      places = case.passages[Int(passage) % 2].places
      if places.is_empty() { return }
      marking.release_place(
        edit case,
        Int(passage) % 2 + 1,
        places[Int(place) % places.size].number,
      )
    }
    :changes_readers(passage, from_sam) => marking.withhold_from(edit case, Int(passage) % 2 + 1, [
      "Eve",
      if from_sam { "Sam" } else { "Kit" },
    ])
    :labels(passage, label) => marking.set_label(
      edit case,
      Int(passage) % 2 + 1,
      label.map(pick => labels[Int(pick) % labels.size]),
    )
  }
}

// Every passage is withheld from Eve.
fn expect_no_label_to_tell(case: Document) {
  places = case.passages.flat_map(it => it.places).map(place => Words(place.span.of(case.text)))
  for told in view.told_of(view.gaps(case, "Eve"), case, "Eve") {
    if told is :labeled(label) {
      expect places.all(place => Words(label).find(place).is_empty())
    }
  }
}

test "the store accepts every correction, and its author gets back what they sent" (
  steps: List<Step>,
) {
  var case = case_withholding(
    "I am Maria Lopez.\n\nIt rained.\n\nMs Lopez\n\nLopez left 12 Elm Road.\n\nThe end.",
    "Maria Lopez",
    :name,
  )
  _ = marking.mark(edit case, NewPassage {
    name: "Home",
    kind: :address,
    at: Selection { quote: "12 Elm Road" },
    withheld_from: ["Kit", "Eve"],
  })

  for name in ["Sam", "Kit"] { examples.give_link(edit case, name) }

  for step in steps.first_items(16) {
    take_step(edit case, step)
    expect_true_list(case)
    expect_no_label_to_tell(case)
    examples.expect_ordinary(case, "Eve")
  }
}

type Event = step(Step) | marks_rain | goes_back(u8)

// The words of each doubt that a review has just decided.
fn decided_words(before: Document, after: Document) -> List<Text> {
  left = examples.doubt_numbers(after)
  decided = before.passages.flat_map(it => it.doubts).filter(doubt => not left.has(doubt.number))
  decided.map(doubt => copy doubt.words.of(before.text))
}

test "the store accepts going back to any version, which opens nothing that it hid or that she has withheld since" (
  rounds: List<(Author, List<(u8, Edit)>, List<Event>)>,
) {
  var case = case_withholding(
    "I am Maria Lopez.\n\nIt rained.\n\nMs Lopez\n\nLopez left 12 Elm Road.\n\nThe end.",
    "Maria Lopez",
    :name,
  )
  examples.withhold(edit case, Selection { quote: "12 Elm Road" }, :address)
  for name in ["Sam", "Kit"] { examples.give_link(edit case, name) }

  var events = List<Event>(), replaced = List<Document>(), withheld = List<(Int, Text)>()
  for (author, edits, others) in rounds.first_items(6) {
    events.push(:step(:corrects(author, edits)))
    events.extend(others.first_items(4))
  }

  for event in events {
    before = copy case
    match event {
      :step(step) => take_step(edit case, step)
      :marks_rain => if not Words(case.text).find(Words("rained")).is_empty() {
        examples.withhold(edit case, Selection { quote: "rained" })
      }
      :goes_back(pick) => {
        then = replaced[Int(pick) % replaced.size]
        restoring.restore(edit case, versions.current(then))
        expect restores_restrictions(before, case, versions.current(then))
        for gap in view.gaps(then, "Eve") {
          expect spans.find_covering(view.gaps(case, "Eve"), gap) is not none
        }

        for (version, wording) in withheld {
          if version <= then.version { continue }

          found = Words(case.text)
          for run in found.find(Words(wording)) {
            expect spans.find_covering(view.gaps(case, "Eve"), found.span_of(run)) is not none
          }
        }

        // Only a new wording can raise a doubt that the version didn't have.
        for i, was in then.passages {
          expect case.passages[i].wordings != was.wordings or case.passages[i].doubts == was.doubts
        }
      }
    }

    if event is :step(:reviews(_, :withhold)) {
      for wording in decided_words(before, case) { withheld.push((case.version, wording)) }
    }

    if case.version != before.version { replaced.push(before) }
    expect Set.of(examples.doubt_numbers(case)).size == case.doubt_count()
    expect_true_list(case)
    expect_no_label_to_tell(case)
    examples.expect_ordinary(case, "Eve")
  }
}
