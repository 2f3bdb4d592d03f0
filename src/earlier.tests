import ./correction
import ./doubt_list
import ./examples { expect_true_list, retype, seen_by }
import ./passage { Reason }
import ./wording { Wording }

// As the last build stored "Intro." and "It rained.", once a paragraph between them was dropped.
fn stored(reason: Reason, words: Span, typed_by: Text? = none) -> Document {
  doubt = Doubt { number: 1, reason, words, closed: Span { start: 0, end: 8 }, typed_by }
  case = examples.case_of("Intro.\n\nIt rained.")
  upgraded(DocumentV1 {
    title: case.title,
    text: case.text,
    readers: case.readers,
    passages: [
      Passage {
        number: 1,
        name: "Secret",
        open_to: ["Kit"],
        wordings: [Wording("Lopez", [])],
        doubts: [doubt],
      },
    ],
    passages_made: 1,
    doubts_made: 1,
  })
}

test "a stored doubt that closed a blank line now closes just its paragraph" {
  var case =
    stored(:partial_repeat, each(spans.point(5), spans.point(8), Span { start: 0, end: 5 }))
  expect seen_by(case, "Sam") == "#\n\nIt rained."
  expect doubt_list.read_out(case).contains("Doubt 1, in paragraph 1, about")

  retype(edit case, "Sam", "Notes.\n\n#\n\nIt rained.")
  expect_true_list(case)
}

fn closes_new_words(take case: Document) -> Bool {
  var corrected = case
  correction.correct(edit corrected, "Intro.\n\nIt rained.\n\nAsk Quigley.")
  examples.found_by(corrected, "Eve", "Quigley") == 0
}

test "a stored doubt closes new words if its passage was lost or its words have gone, unless it's a guess" {
  (gone, intro) = (spans.point(5), Span { start: 0, end: 5 })
  expect closes_new_words(stored(:beside, gone)) and closes_new_words(stored(:lost, intro))
  expect not closes_new_words(stored(:beside, intro))
  expect not closes_new_words(stored(:typed_repeat, gone, "Sam"))
}

test "whatever a stored doubt closed, trimming it leaves out only spaces" {
  text = "é \n\n\u{a0}7. \r\n\n* "
  (start, end) = (each(0..=text.size), each(0..=text.size))
  closed = text.slice(start, end) else return
  trimmed = without_blanks(Span { start, end }, text)?.of(text) else ""
  expect trimmed == unicode.trim(closed)
}
