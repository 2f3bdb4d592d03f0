import ./document
import ./doubt_list
import ./examples { case_withholding, retype, seen_by, withhold }
import ./histories { Piece, typed }
import ./marking { NewPassage, Selection }
import ./review { Review }
import ./store_checks { is_fair_correction }

test "what is hidden from an assistant comes through their correction unchanged" {
  var case =
    case_withholding("I savv MARÍA\n Lopez go.\n\nMs Lopez ralsed  it.\n\nTbe end.", "Maria Lopez")
  retype(edit case, "Sam", "Then I saw # leave.\n\n#\n\nThe end.")
  expect case.text == "Then I saw MARÍA\n Lopez leave.\n\nMs Lopez ralsed  it.\n\nThe end."
  expect seen_by(case, "Eve") == "Then I saw # leave.\n\n#\n\nThe end."
}

test "a draft that drops, rewords, reorders, repeats or invents a notice is refused" {
  var case = case_withholding("Maria met Maria.", "Maria")
  shown = view.view_for(case, "Sam")
  (one, two) = (shown.notices[0], shown.notices[1])
  draft = each(
    "{one} met.",
    "{one} met [Gap 2: Julia.]",
    "{two} met {one}",
    "{one}{one}{two}",
    "{one}{two}[Gap 3",
  )
  expect submit(edit case, "Sam", fingerprint(shown), draft) fails error.Error {
    code: "gaps_changed",
    ..,
  }

  expect case.text == "Maria met Maria."
}

test "words in the document that look like a notice are left alone" {
  var case = case_withholding("It read [Gap 1: a word is withheld.] to Maria.", "Maria")
  retype(edit case, "Sam", "It said [Gap 1: a word is withheld.] to #!")
  expect case.text == "It said [Gap 1: a word is withheld.] to Maria!"
}

// Text that comes close to the start of a notice, in pieces that can make one when they're joined.
table Scrap | text: Str {
  opening   | "[Gap "
  bracket   | "["
  word      | "Gap"
  space     | " "
  zero      | "0"
  nine      | "9"
  colon     | ": "
  remark    | "in tape]"
  accent    | "é"
}

fn pasted(scraps: [Scrap]) -> Text { scraps.map(scrap => scrap.text).join("") }

fn numbered_gaps(scraps: [Scrap]) -> Int {
  pasted(scraps).count("[Gap 0") + pasted(scraps).count("[Gap 9")
}

test "a draft may add or remove any text but the start of a numbered notice" (
  was: [List<Scrap>; 2],
  now: [List<Scrap>; 2],
) {
  var case = case_withholding("{pasted(was[0])}. 4321. {pasted(was[1])}", "4321")
  outline = "{pasted(now[0])}#{pasted(now[1])}"
  if was.map(numbered_gaps) == now.map(numbered_gaps) {
    retype(edit case, "Sam", outline)
    expect case.text == outline.replace("#", "4321") and seen_by(case, "Sam") == outline
  } else {
    expect retype(edit case, "Sam", outline) fails error.Error { code: "gaps_changed", .. }
  }
}

test "a draft is out of date only if what its assistant was shown has changed" {
  var case = case_withholding("I savv Marla go.", "Marla")
  shown = view.view_for(case, "Sam")
  retype(edit case, "Kit", "I savv Maria go.")
  submit(edit case, "Sam", fingerprint(shown), shown.text().replace("savv", "saw"))
  expect case.text == "I saw Maria go."
  expect submit(edit case, "Sam", fingerprint(shown), shown.text()) fails error.Error {
    status: 409,
    ..,
  }
}

test "a passage that an assistant may see is carried for those who may not" {
  var case = case_withholding("I saw Maria at 12 Elrn Rd today.", "Maria")
  _ = marking.mark(edit case, NewPassage {
    name: "Place",
    at: Selection { quote: "Maria at 12 Elrn Rd" },
    withheld_from: ["Kit"],
  })

  retype(edit case, "Sam", "Yes, I saw # at 12 Elm Rd today.")
  expect seen_by(case, "Kit") == "Yes, I saw # today."
}

test "signs that an assistant adds to a passage they may see leave the one beside it unchanged" {
  var case = case_withholding("He is HIV, $500 a month.", "HIV")
  new = NewPassage { name: "Cost", at: Selection { quote: "$500" }, withheld_from: ["Kit"] }
  _ = marking.mark(edit case, new)
  examples.give_link(edit case, "Kit")
  before = copy case
  retype(edit case, "Kit", "He is HIV+-#% a month.")
  expect is_fair_correction(before, case, Moment.epoch())
  expect view.gaps(case, "Kit").map(gap => gap.of(case.text)) == ["$500"]
  expect seen_by(case, "Kit") == "He is HIV+-#% a month."
  expect seen_by(case, "Sam") == "He is #500% a month."
}

test "a right guess stays open to its author alone, until the lawyer decides" {
  var case = case_withholding("I saw Maria go.\n\nWho?", "Maria")
  retype(edit case, "Sam", "I saw # go.\n\nWho? Maria?")
  retype(edit case, "Kit", "We saw Maria go.\n\nWho was it? Maria?")
  expect seen_by(case, "Sam") == "We saw # go.\n\nWho was it? Maria?"
  expect seen_by(case, "Eve") == "We saw # go.\n\n#"
  expect doubt_list.read_out(case)
    .contains(`"Maria" repeats it. Closed to Eve. Still open to Sam, who typed it.`)

  review.decide(edit case, Review { version: 3, doubts: [1], decision: :withhold })
  expect seen_by(case, "Sam") == "We saw # go.\n\nWho was it? #?"
}

test "a near guess is closed to its author once someone else corrects it" {
  var case = case_withholding("I saw Maria go.\n\nWho?", "Maria")
  retype(edit case, "Sam", "I saw # go.\n\nWho? Marta?")
  retype(edit case, "Kit", "I saw Maria go.\n\nWho? Maria?")
  expect seen_by(case, "Sam") == "I saw # go.\n\n#"
}

test "the limit on a text doesn't tell the length of a short passage" {
  name = each("Al", "Alexandra")
  var case = case_withholding(name, name)
  retype(edit case, "Sam", "#{" ".repeat(max_text_bytes)}")
  expect retype(edit case, "Sam", "#{" ".repeat(max_text_bytes + 1)}") fails error.Error {
    status: 400,
    ..,
  }
}

test "hidden text counts toward a draft's limit in whole blocks of 10,000 bytes" {
  (hidden_size, room) = each((9_999, 1_000_000), (10_000, 990_000), (19_999, 990_000))
  word = "q".repeat(hidden_size)
  var case = case_withholding(word, word)
  retype(edit case, "Sam", "#{" ".repeat(room)}")
  expect retype(edit case, "Sam", "#{" ".repeat(room + 1)}") fails error.Error { status: 400, .. }
}

test "a draft that is all right guesses doesn't fill her list" {
  var case = case_withholding("I saw Ann Lee.\n\nIt rained.", "Ann Lee", :name)
  draft = "I saw #.\n\nIt rained.\n\n{"Lee ".repeat(5_000)}"
  retype(edit case, "Sam", draft)
  expect case.doubt_count() == 1
  expect seen_by(case, "Sam") == draft and seen_by(case, "Eve") == "I saw #.\n\nIt rained.\n\n# "
}

test "a passage's first 1,000 doubts are separate, and after that each draft adds one" {
  var case = case_withholding("I saw Ann Lee.", "Ann Lee", :name)
  author = each("Sam", "Kit")
  for (guesses, total) in [(1_000, 1_000), (2, 1_001), (2_000, 1_002)] {
    retype(edit case, author, "{seen_by(case, author)}\n\nPage {total}:{" Lee".repeat(guesses)}")
    expect case.doubt_count() == total and case.doubts_made == total
    expect not seen_by(case, "Eve").contains("Lee")
    examples.expect_true_list(case)
  }

  // She has heard only the first of the last doubt's repeats, so releasing it lists each of them.
  examples.release(edit case, [1_002])
  expect case.doubt_count() == 3_001 and not seen_by(case, "Eve").contains("Lee")
}

test "a place that is lost among over 1,000 doubts is closed, and so are later new words" {
  pages = List.filled_by(1_001, number => "\n\nPage {number}.").join("")
  var case = case_withholding("Intro.\n\nI saw Ann Lee go.{pages}", "Ann Lee", :name)
  retype(edit case, "Kit", "Intro.\n\nI saw Quigley go.{pages.replace(".", ".\n\nNew.")}")
  expect case.passages[0].doubts.map(it => it.reason) == [:lost]
  retype(edit case, "Kit", "Ask Quigley.\n\n{case.text}")
  expect seen_by(case, "Eve") == "#\n\nIntro.\n\n#"
}

test "whatever an assistant types, they get it back as typed, and what's hidden is unchanged" (
  drafts: List<[List<Piece>; 4]>,
) {
  var case =
    case_withholding("I saw Maria Lopez at noon.\n\nMs Lopez rang.\n\nIt cost $500.", "Maria Lopez")
  withhold(edit case, Selection { quote: "$500" })
  _ = marking.mark(edit case, NewPassage {
    name: "Time",
    at: Selection { quote: "Lopez at noon" },
    withheld_from: ["Kit"],
  })

  announced = view.view_for(case, "Sam").notices
  for draft in drafts {
    (a, b, c, d) = (typed(draft[0]), typed(draft[1]), typed(draft[2]), typed(draft[3]))
    retype(edit case, "Sam", "{a}#{b}#{c}#{d}")
    expect case.text == "{a}Maria Lopez{b}Ms Lopez rang.{c}$500{d}"
    expect view.view_for(case, "Sam") == View { stretches: [a, b, c, d], notices: announced }
  }
}

test "a repeat that a stored text already had isn't taken for the next assistant's guess" {
  text = "Maria Lopez is mlopez.\n\nMs Lopez, or mlopez.\n\nTbe end."
  var case = case_withholding(text, "Maria Lopez")
  found = case.passages[0].doubts.map(doubt => doubt.words).filter(it => it.of(text) == "Lopez")
  examples.store_under_earlier_rules(edit case, found)
  examples.give_link(edit case, "Sam")
  before = copy case
  retype(edit case, "Sam", "Our # is mlopez.\n\n#\n\nThe end, said MsLopez.")
  expect seen_by(case, "Sam") == "#\n\n#\n\nThe end, said MsLopez."
  expect seen_by(case, "Eve") == "#\n\n#\n\n#"
  expect is_fair_correction(before, case, Moment.epoch())

  review.decide(edit case, Review { version: 2, doubts: [1], decision: :release })
  expect seen_by(case, "Sam") == "#\n\n#\n\nThe end, said MsLopez."
}

test "a draft that closes missed repeats can't change what was hidden, or close its author's guess to them" {
  var case = case_withholding("I saw Maria Lopez.\n\nAsk mlopez.", "Maria Lopez")
  examples.store_under_earlier_rules(edit case)
  examples.give_link(edit case, "Sam")
  before = copy case
  retype(edit case, "Sam", "I saw #.\n\nAsk mlopez.\n\nOr MsLopez.")
  expect is_fair_correction(before, case, Moment.epoch())

  reworded = Document { ..case, text: case.text.replace("Maria", "Marta") }
  expect not is_fair_correction(before, reworded, Moment.epoch())
  case.passages[0].doubts[1].typed_by = none
  expect not is_fair_correction(before, case, Moment.epoch())
}

test "an assistant can still correct after parting two gaps that touched, when the second has gone" {
  pages = "Maria Lopez.\n\nIt rained.\n\nMs Lopez\n\nLopez rang."
  var case = case_withholding(pages, "Maria Lopez", :name)
  correction.correct(edit case, pages.replace("Ms Lopez\n\n", ""))
  for outline in ["#.\n\n##", "#.\n\n#\n\n#"] { retype(edit case, "Sam", outline) }
  examples.release(edit case, [2])
  retype(edit case, "Sam", "Notes.\n\n#.\n\n#\n\nLopez rang.")
  expect seen_by(case, "Eve") == "Notes.\n\n#.\n\n#\n\nLopez rang."
}

test "an assistant can still correct if an earlier build left a doubt's words outside what it closes" {
  var case =
    case_withholding("Maria Lopez.\n\nIt rained.\n\nMs Lopez\n\nEnd.", "Maria Lopez", :name)
  correction.correct(edit case, "Maria Lopez.\n\nIt rained.\n\nEnd.")
  case.passages[0].doubts[0].words = spans.point(case.text.size - "End.".size)
  retype(edit case, "Sam", "Notes.\n\n#.\n\n#\n\nEnd.")
  correction.correct(edit case, copy case.text)
  expect seen_by(case, "Eve") == "Notes.\n\n#.\n\n#\n\nEnd."
}
