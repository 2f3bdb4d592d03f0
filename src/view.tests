import ./examples
import ./label { Label }
import ./marking
import ./passage { Kind }

fn passage_at(start: Size, end: Size, kind: Kind?, take open_to: List<Text>) -> Passage {
  var made = Passage { number: 1, name: "Secret", kind, open_to }
  made.add_place(Span { start, end })
  made
}

test "each reader gets gaps for just the passages that are withheld from them" {
  case = Document {
    title: "Statement",
    text: "I saw Maria Lopez at 12 Elm Road.",
    passages: [passage_at(21, 32, :address, ["Kit", "Sam"]), passage_at(6, 17, :name, ["Kit"])],
  }

  expect view_for(case, "Kit").text() == case.text
  expect view_for(case, "Sam").text() == "I saw [Gap 1: a name is withheld.] at 12 Elm Road."
  expect view_for(case, "Eve").text()
    == "I saw [Gap 1: a name is withheld.] at [Gap 2: an address is withheld.]."
}

test "passages that overlap make one gap" {
  case = Document {
    title: "Statement",
    text: "I saw Maria Lopez leave.",
    passages: [passage_at(6, 17, :name, []), passage_at(12, 23, none, [])],
  }

  expect view_for(case, "Sam").text() == "I saw [Gap 1: a few words are withheld.]."
}

type Position = Int where 0 <= it < 26

test "a letter is shown exactly when no passage hides it" (
  marked: List<(Position, Position, Bool)>,
) {
  case = Document {
    title: "Alphabet",
    text: "abcdefghijklmnopqrstuvwxyz",
    passages: marked.map(
      ((a, b, is_open)) => passage_at(
        min(a, b),
        max(a, b) + 1,
        none,
        if is_open { ["Sam"] } else { [] },
      )
    ),
  }

  shown = view_for(case, "Sam").stretches.join("")
  for at, letter in case.text.bytes {
    is_hidden = marked.any(((a, b, is_open)) => not is_open and min(a, b) <= at <= max(a, b))
    expect shown.bytes.has(letter) == not is_hidden
  }
}

table Tag   | label: Label? {
  unlabeled | none
  witness   | "Witness A"
  item      | "Item 2"
}

data Marked { from: Position, to: Position, kind: Kind?, tag: Tag, is_open: Bool }

fn Marked.span(self) -> Span { Span { start: min(@from, @to), end: max(@from, @to) + 1 } }

test "a gap has a label just if all its withheld passages share it, and nothing else changes" (
  all: List<Marked>,
) {
  passages = all.map(
    it => passage_at(it.span().start, it.span().end, it.kind, if it.is_open { ["Sam"] } else { [] })
  )
  var case = Document { title: "Alphabet", text: "a b c d e f g h i j k l m.", passages }
  without = view_for(case, "Sam")
  for i, marked in all { case.passages[i].label = marked.tag.label }

  shown = view_for(case, "Sam")
  expect shown.stretches == without.stretches
  for i, gap in gaps(case, "Sam") {
    tags = Set.of(all.filter(it => not it.is_open and gap.covers(it.span())).map(it => it.tag))
    expect shown.notices[i]
      == if tags.keys() is [tag] and tag.label is some(label) {
        "[Gap {i + 1}: {label} is withheld.]"
      } else {
        without.notices[i]
      }
  }
}

test "a closed paragraph has no label, even with a labeled place in it" {
  var case =
    examples.case_withholding("Maria Lopez left.\n\nMs Lopez is Maria Lopez.", "Maria Lopez")
  case.passages[0].label = "Witness A"
  expect view_for(case, "Sam").text()
    == "[Gap 1: Witness A is withheld.] left.\n\n[Gap 2: one paragraph is closed for review.]"
}

fn first_notice(case: Document, reader: Str) -> Text { view_for(case, reader).notices[0] }

test "a label isn't read out if it repeats its own passage, or a part of it" {
  var case = examples.case_withholding("I saw Maria Lopez.", "Maria Lopez", :name)
  case.passages[0].label = each("Maria Lopez", "MARÍA-LÓPEZ", "Ms Maria Lopez's son", "Ms Lopez")
  expect first_notice(case, "Sam") == "[Gap 1: a name is withheld.]"

  case.passages[0].label = "Ms L"
  expect first_notice(case, "Sam") == "[Gap 1: Ms L is withheld.]"
}

test "a label that repeats another passage is held back from just those who mustn't see that one today" {
  var case = examples.case_withholding("Maria Lopez works at Acme.", "Maria Lopez", :name)
  case.passages[0].label = "the Acme manager"
  (usual, labeled) = ("[Gap 1: a name is withheld.]", "[Gap 1: the Acme manager is withheld.]")
  examples.withhold(edit case, marking.Selection { quote: "Acme" })
  expect first_notice(case, "Sam") == usual and first_notice(case, "Eve") == usual

  marking.withhold_from(edit case, 2, ["Eve"])
  expect first_notice(case, "Sam") == labeled and first_notice(case, "Eve") == usual

  marking.lift(edit case, 2)
  expect first_notice(case, "Eve") == labeled
}

test "a label isn't read out if it repeats a wording that a correction gives the passage" {
  var case = examples.case_withholding("I saw Morlo go.", "Morlo", :name)
  case.passages[0].label = "Maria"
  expect first_notice(case, "Sam") == "[Gap 1: Maria is withheld.]"

  // Sam's guess mustn't change what he's shown.
  examples.retype(edit case, "Sam", "I saw # go.\n\nMaria?")
  expect first_notice(case, "Sam") == "[Gap 1: Maria is withheld.]"

  examples.send(edit case, "I saw Maria go.\n\nMaria?", is_kit: each(true, false))
  expect first_notice(case, "Sam") == "[Gap 1: a name is withheld.]"
  expect case.passages[0].label == "Maria"
}

table Secret | wording: Str {
  person     | "Maria Turner"
  home       | "14 Elm Road Leeds"
  opinion    | "we do say he is at fault in law"
  thai       | "สมชาย ใจดี"
}

const label_words = [
  "Maria", "Turuer", "turuer", "MsTurner", "Ms", "Elm Road", "14", "Leeds", "do say he is at",
  "fault", "we", "สมชาย", "Witness A",
]

test "a label is read out just if it would be open and unlisted as a paragraph of the text" (
  first: u8,
  more: List<u8>,
  kind: Kind?,
) {
  picks = [first] + more.first_items(2)
  label =
    picks.map(pick => label_words[Int(pick) % label_words.size]).join(" ").first_bytes(40).trim()
  wording = each(Secret.all).wording
  in_text = examples.case_withholding("{wording}; xxx yyy.\n\n{label}", wording, kind)
  is_open = examples.seen_by(in_text, "Eve").ends_with("yyy.\n\n{label}")

  var case = examples.case_withholding("{wording}; xxx yyy.", wording, kind)
  examples.withhold(edit case, marking.Selection { quote: "yyy" }, :date)
  case.passages[1].label = label
  expect view_for(case, "Eve").notices[1]
    == "[Gap 2: {if is_open { label } else { "a date" }} is withheld.]"
}
