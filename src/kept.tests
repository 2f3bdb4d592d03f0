// A check that is too strict would refuse fair corrections, so these try it on every kind of
// change.
import ./document { Link }
import ./draft
import ./examples { case_withholding, expect_true_list, send }
import ./marking { NewPassage, Selection }
import ./privacy
import ./review { Decision, Review }
import ./view

type Author = lawyer | sam | kit

const phrases = [
  "Maria Lopez", "Ms Lopez", "Marta Lopes rang.", "12 Elm Road", "Elm Road", "It rained.", "* * *",
]

type Edit =
  | add(u8)
  | add_paragraph(u8)
  | drop
  | drop_word
  | respell
  | join
  | part
  | move(u8)
  | add_signs

type Step =
  | corrects(Author, List<(u8, Edit)>)
  | reviews(u8, Decision)
  | releases_place(passage: u8, place: u8)
  | changes_readers(passage: u8, from_sam: Bool)

// Gaps are written as #, and are never dropped.
fn edited(outline: Str, pick: u8, change: Edit) -> Text {
  var all = outline.split_text("\n\n").map(it => copy it)
  at = Int(pick) % all.size
  match change {
    :add(phrase) => all[at].add(" {phrases[Int(phrase) % phrases.size]}")
    :add_paragraph(phrase) => all.insert(at, phrases[Int(phrase) % phrases.size])
    :drop => if all.size > 1 and not all[at].has('#') { _ = all.remove(at) }
    :drop_word => if all[at].cut(' ') is (word, some(rest))
        and not word.has('#')
        and not rest.is_blank() {
      all[at] = copy rest
    }
    :respell => all[at] = all[at].replace("e", "c")
    :join => if at > 0 { all[at - 1].add(all.remove(at)) }
    :part => all[at] = all[at].replace("##", "#\n\n#").replace_first(" ", "\n\n")
    :add_signs => all[at] = all[at].replace_first(" ", "+-").replace(".", "%.")
    :move(to) => all.swap(at, Int(to) % all.size)
  }

  all.join("\n\n")
}

fn correct_as(edit case: Document, author: Author, edits: [(u8, Edit)]) {
  name = if author is :sam { "Sam" } else { "Kit" }
  var outline = if author is :lawyer { copy case.text } else { examples.seen_by(case, name) }
  for (pick, change) in edits.first_items(4) { outline = edited(outline, pick, change) }
  if outline.is_blank() { return }
  if author is :lawyer { return send(edit case, outline, is_kit: false) }

  before = copy case
  examples.retype(edit case, name, outline)
  expect draft.is_fair_correction(before, case, Moment.epoch())
  expect examples.seen_by(case, name) == outline
  expect view.view_for(case, name).notices == view.view_for(before, name).notices
}

fn take_step(edit case: Document, step: Step) {
  match step {
    :corrects(author, edits) => correct_as(edit case, author, edits)
    :reviews(pick, decision) => {
      doubts = case.passages.flat_map(it => it.doubts)
      if doubts.is_empty() { return }

      doubt = doubts[Int(pick) % doubts.size]
      review.decide(edit case, Review {
        version: case.version,
        doubts: [doubt.number],
        decision: if doubt.words.size() > 0 { decision } else { :release },
      })
    }
    :releases_place(passage, place) => {
      places = case.passages[Int(passage) % 2].places
      if places.is_empty() { return }
      marking.release_place(
        edit case,
        Int(passage) % 2 + 1,
        places[Int(place) % places.size].number,
      )
    }
    :changes_readers(passage, from_sam) => marking.withhold_from(edit case, Int(passage) % 2 + 1, [
      "Lee",
      if from_sam { "Sam" } else { "Kit" },
    ])
  }
}

test "the store accepts every correction, and its author gets back what they sent" (
  steps: List<Step>,
) {
  var case = case_withholding(
    "I am Maria Lopez.\n\nIt rained.\n\nMs Lopez\n\nLopez left 12 Elm Road.\n\nThe end.",
    "Maria Lopez",
    :name,
  )
  _ = marking.mark(edit case, NewPassage {
    name: "Home",
    kind: :address,
    at: Selection { quote: "12 Elm Road" },
    withheld_from: ["Kit", "Lee"],
  })

  for name in ["Sam", "Kit"] {
    case.set_link(name, Link { token_hash: name, expires_at: Moment.epoch() + 1h })
  }

  for step in steps.first_items(16) {
    take_step(edit case, step)
    expect_true_list(case)
    expect privacy.is_ordinary(case, "Lee")  // The proof about guesses covers only such documents.
  }
}
