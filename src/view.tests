import ./examples
import ./label { Label }
import ./passage { Kind }

fn passage_at(start: Size, end: Size, kind: Kind?, take open_to: List<Text>) -> Passage {
  var made = Passage { number: 1, name: "Secret", kind, open_to }
  made.add_place(Span { start, end })
  made
}

test "each reader gets gaps for just the passages that are withheld from them" {
  case = Document {
    title: "Statement",
    text: "I saw Maria Lopez at 12 Elm Road.",
    passages: [passage_at(21, 32, :address, ["Kit", "Sam"]), passage_at(6, 17, :name, ["Kit"])],
  }

  expect view_for(case, "Kit").text() == case.text
  expect view_for(case, "Sam").text() == "I saw [Gap 1: a name is withheld.] at 12 Elm Road."
  expect view_for(case, "Lee").text()
    == "I saw [Gap 1: a name is withheld.] at [Gap 2: an address is withheld.]."
}

test "passages that overlap make one gap" {
  case = Document {
    title: "Statement",
    text: "I saw Maria Lopez leave.",
    passages: [passage_at(6, 17, :name, []), passage_at(12, 23, none, [])],
  }

  expect view_for(case, "Sam").text() == "I saw [Gap 1: a few words are withheld.]."
}

type Position = Int where 0 <= it < 26

test "a letter is shown exactly when no passage hides it" (
  marked: List<(Position, Position, Bool)>,
) {
  case = Document {
    title: "Alphabet",
    text: "abcdefghijklmnopqrstuvwxyz",
    passages: marked.map(
      ((a, b, is_open)) => passage_at(
        min(a, b),
        max(a, b) + 1,
        none,
        if is_open { ["Sam"] } else { [] },
      )
    ),
  }

  shown = view_for(case, "Sam").stretches.join("")
  for at, letter in case.text.bytes {
    is_hidden = marked.any(((a, b, is_open)) => not is_open and min(a, b) <= at <= max(a, b))
    expect shown.bytes.has(letter) == not is_hidden
  }
}

table Tag   | label: Label? {
  unlabeled | none
  witness   | "Witness A"
  item      | "Item 2"
}

data Marked { from: Position, to: Position, kind: Kind?, tag: Tag, is_open: Bool }

fn Marked.span(self) -> Span { Span { start: min(@from, @to), end: max(@from, @to) + 1 } }

test "a gap has a label just if all its withheld passages share it, and nothing else changes" (
  all: List<Marked>,
) {
  passages = all.map(
    it => passage_at(it.span().start, it.span().end, it.kind, if it.is_open { ["Sam"] } else { [] })
  )
  var case = Document { title: "Alphabet", text: "a b c d e f g h i j k l m.", passages }
  without = view_for(case, "Sam")
  for i, marked in all { case.passages[i].label = marked.tag.label }

  shown = view_for(case, "Sam")
  expect shown.stretches == without.stretches
  for i, gap in gaps(case, "Sam") {
    tags = Set.of(all.filter(it => not it.is_open and gap.covers(it.span())).map(it => it.tag))
    expect shown.notices[i]
      == if tags.keys() is [tag] and tag.label is some(label) {
        "[Gap {i + 1}: {label} is withheld.]"
      } else {
        without.notices[i]
      }
  }
}

test "a closed paragraph has no label, even with a labeled place in it" {
  var case =
    examples.case_withholding("Maria Lopez left.\n\nMs Lopez is Maria Lopez.", "Maria Lopez")
  case.passages[0].label = "Witness A"
  expect view_for(case, "Sam").text()
    == "[Gap 1: Witness A is withheld.] left.\n\n[Gap 2: one paragraph is closed for review.]"
}
