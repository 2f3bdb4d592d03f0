import ./correction
import ./doubt_list
import ./examples { case_withholding, doubt_numbers, doubts_of, seen_by }

fn doubtful_case() -> Document {
  case_withholding(
    "Ms Lopez rang.\n\nI saw Maria Lopez.\n\nMarta Lopez is her aunt.",
    "Maria Lopez",
  )
}

test "a decision opens its own paragraph, and no other" {
  var case = doubtful_case()
  decide(edit case, Review { version: 1, doubts: [1], decision: :release })
  expect seen_by(case, "Sam") == "#\n\nI saw #.\n\nMarta Lopez is her aunt."

  decide(edit case, Review { version: 1, doubts: [2], decision: :withhold })
  expect seen_by(case, "Sam") == "Ms # rang.\n\nI saw #.\n\nMarta Lopez is her aunt."
  expect doubt_list.read_out(case) == "No doubts to review in version 1.\n"
}

test "she can withhold other words than the doubt's" {
  var case = doubtful_case()
  decide(edit case, Review {
    version: 1,
    doubts: [2],
    decision: :withhold,
    at: Selection { quote: "Ms Lopez" },
  })

  expect seen_by(case, "Sam") == "# rang.\n\nI saw #.\n\n#"
}

test "a review of another version, or of an unknown doubt, is refused" {
  var case = doubtful_case()
  expect decide(edit case, Review {
    version: 2,
    doubts: [1],
    decision: :release,
  }) fails error.Error { status: 409, .. }

  expect decide(edit case, Review {
    version: 1,
    doubts: [1, 3],
    decision: :release,
  }) fails error.Error { status: 422, .. }

  expect doubts_of(case).size == 2
}

test "releasing a repeat that has been rewritten doesn't release another that she didn't hear" {
  var case = case_withholding("I saw Maria Lopez.\n\nThen Marta Lopes left.", "Maria Lopez", :name)
  rewritten = "Then {"one of the staff from the hotel and ".repeat(3)}Ms Lopez who left."
  correction.correct(edit case, "I saw Maria Lopez.\n\n{rewritten}")
  expect doubt_numbers(case) == [1] and not doubt_list.read_out(case).contains("Lopez")

  examples.release(edit case, [1])
  expect doubts_of(case) == ["partial_repeat: Lopez"] and seen_by(case, "Eve") == "I saw #.\n\n#"
}

type Count = Int where 0 <= it <= 30

// What a correction puts where some words in doubt were.
data Rewriting { front: Count, repeat: u8, back: Count }

fn Rewriting.text(self) -> Text {
  repeat = ["Lopez", "mlopez", "Marla Lopez", "Maria Lopez"][Int(@repeat) % 4]
  "{"so ".repeat(@front)}{repeat}{" on".repeat(@back)}"
}

test "whatever becomes of a doubt, no repeat comes open until she has heard it and released it" (
  rewriting: Rewriting,
) {
  (author, doubted) = (each("Kit", "Sam"), each("Marta Lopes", "Lopes", "Maria Lopez"))
  var case = case_withholding("I saw Maria Lopez.\n\nIt rained.", "Maria Lopez", :name)
  examples.retype(edit case, "Sam", "I saw #.\n\nIt rained.\n\nThen {doubted} left.")
  examples.retype(
    edit case,
    author,
    seen_by(case, author).replace("Then {doubted}", "Then {rewriting.text()}"),
  )

  var heard = ""
  for _ in 0..2 {
    heard.add(doubt_list.read_out(case))
    examples.release(edit case, doubt_numbers(case))
    expect heard.contains("opez") or not seen_by(case, "Eve").contains("opez")
  }

  expect case.doubt_count() == 0
}
