import ./passage { Kind }

fn passage_at(start: Size, end: Size, kind: Kind?, take open_to: List<Text>) -> Passage {
  var made = Passage { number: 1, name: "Secret", kind, open_to }
  made.add_place(Span { start, end })
  made
}

test "each reader gets gaps for just the passages that are withheld from them" {
  case = Document {
    title: "Statement",
    text: "I saw Maria Lopez at 12 Elm Road.",
    passages: [passage_at(21, 32, :address, ["Kit", "Sam"]), passage_at(6, 17, :name, ["Kit"])],
  }

  expect view_for(case, "Kit").text() == case.text
  expect view_for(case, "Sam").text() == "I saw [Gap 1: a name is withheld.] at 12 Elm Road."
  expect view_for(case, "Lee").text()
    == "I saw [Gap 1: a name is withheld.] at [Gap 2: an address is withheld.]."
}

test "passages that overlap make one gap" {
  case = Document {
    title: "Statement",
    text: "I saw Maria Lopez leave.",
    passages: [passage_at(6, 17, :name, []), passage_at(12, 23, none, [])],
  }

  expect view_for(case, "Sam").text() == "I saw [Gap 1: a few words are withheld.]."
}

type Position = Int where 0 <= it < 26

test "a letter is shown exactly when no passage hides it" (
  marked: List<(Position, Position, Bool)>,
) {
  case = Document {
    title: "Alphabet",
    text: "abcdefghijklmnopqrstuvwxyz",
    passages: marked.map(
      ((a, b, is_open)) => passage_at(
        min(a, b),
        max(a, b) + 1,
        none,
        if is_open { ["Sam"] } else { [] },
      )
    ),
  }

  shown = view_for(case, "Sam").stretches.join("")
  for at, letter in case.text.bytes {
    is_hidden = marked.any(((a, b, is_open)) => not is_open and min(a, b) <= at <= max(a, b))
    expect shown.bytes.has(letter) == not is_hidden
  }
}
