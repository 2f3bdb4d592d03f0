import ./document { Reader }
import ./examples { case_of, case_withholding, seen_by, withhold }

test "a passage and its repeats are withheld from the named readers only" {
  case = case_withholding("I saw Maria Lopez.\n\nMARÍA\nLÓPEZ's car was red.", "maria lopez")
  expect seen_by(case, "Sam") == "I saw #.\n\n#'s car was red."
  expect seen_by(case, "Kit") == case.text
}

test "punctuation at the edge of a quote is withheld with it" {
  expect seen_by(case_withholding("Paid $500, then £500.", "$500"), "Sam") == "Paid #, then #."
  expect seen_by(case_withholding("An HIV test: HIV+ now", "HIV+"), "Sam") == "An # test: # now"
}

test "a long passage is marked by its first and last words" {
  var case = case_of("She said no.\n\nShe said he fell.\n\nHe was hurt. He was hurt.")
  expect withhold(edit case, Selection { quote: "she said", through: "hurt" }) fails error.Error {
    code: "ambiguous",
    ..,
  }

  withhold(edit case, Selection { quote: "she said", through: "hurt.", paragraph: 2 })
  expect seen_by(case, "Sam") == "She said no.\n\n# He was hurt."
}

test "a selection that isn't in the text is refused" {
  var case = case_of("She said no.")
  at = each(
    Selection { quote: "yes" },
    Selection { quote: "?" },
    Selection { quote: "no", paragraph: 2 },
    Selection { quote: "said", through: "she" },
  )
  expect withhold(edit case, at) fails error.Error { code: "not_in_text", .. }
}

test "a mark of any other version is out of date, even if its words have gone" {
  var case = case_of("I saw Marla.")
  examples.send(edit case, "I saw Maria.", each(true, false))
  at = Selection { quote: each("Maria", "Marla") }
  expect mark(edit case, NewPassage {
    name: "Witness",
    at,
    version: each(0, 1, 3),
  }) fails error.Error { status: 409, code: "out_of_date", .. }
}

test "a passage is withheld from everyone by default, and from readers who come later" {
  var case = case_withholding("I saw Maria at noon.", "Maria")
  _ = mark(edit case, NewPassage { name: "Time", at: Selection { quote: "noon" } })
  case.add_reader(Reader { name: "Jo", role: :expert })
  expect seen_by(case, "Kit") == "I saw Maria at #." and seen_by(case, "Jo") == "I saw # at #."

  expect withhold_from(edit case, 1, ["Joe"]) fails error.Error { code: "unknown_reader", .. }
  withhold_from(edit case, 1, ["Kit"])
  expect seen_by(case, "Kit") == "I saw # at #." and seen_by(case, "Jo") == "I saw Maria at #."
}

test "one place can be released" {
  var case = case_withholding("May said we may go.", "May")
  release_place(edit case, 1, 2)
  expect seen_by(case, "Sam") == "# said we may go."
}

test "a document has at most 200 passages" {
  var case = case_of("Maria")
  for _ in 0..200 { withhold(edit case, Selection { quote: "Maria" }) }
  expect withhold(edit case, Selection { quote: "Maria" }) fails error.Error {
    code: "too_many",
    ..,
  }
}
