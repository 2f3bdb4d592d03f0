import ./examples { case_withholding, doubts_of, found_by, seen_by }
import ./view

test "a misread repeat closes its paragraph to those who mustn't see the passage" {
  case =
    case_withholding("I saw Maria Lopez.\n\nThen Marla Lopcz left.\n\nIt rained.", "Maria Lopez")
  expect doubts_of(case) == ["near_repeat: Marla Lopcz"]
  expect view.view_for(case, "Sam").text()
    == "I saw [Gap 1: a few words are withheld.].\n\n[Gap 2: one paragraph is closed for review.]\n\nIt rained."
  expect seen_by(case, "Kit") == case.text
}

test "a part of a name is a doubt" {
  case = case_withholding(
    "Mrs Ann Brown came.\n\nMrs Chen had a brown coat.\n\nMs Brown left.",
    "Mrs Ann Brown",
  )
  expect doubts_of(case) == ["partial_repeat: Brown"]
  expect seen_by(case, "Sam") == "# came.\n\nMrs Chen had a brown coat.\n\n#"
}

const advice = "We told him in plain terms that he should accept the offer of nine thousand pounds before the trial begins in the spring"

test "six words in a row from a long passage are a doubt, and five aren't" {
  case = case_withholding(
    "{advice}.\n\nHe would accept the offer of nine thousand pounds.\n\nI accept the offer of nine.",
    advice,
  )
  expect doubts_of(case) == ["partial_repeat: accept the offer of nine thousand pounds"]
}

test "a long passage is found with a mistake in every few words" {
  misread = "We to1d him in plaln terms that he shauld accept the offor of nine thousend pounds before tbe trial begins im the spring"
  expect seen_by(case_withholding("{advice}.\n\n{misread}.", advice), "Sam") == "#.\n\n#"
}

test "looking again finds nothing new" {
  case = case_withholding("Maria Lopez, Marla Lopez, Ms Lopez and maria lopez.", "Maria Lopez")
  var again = copy case
  restrict(edit again, 0, Transcript(case.text))
  expect again == case
}

const address = "14 Birchwood Avenue, Leeds LS8 2QT"

test "a part of an address is a doubt" {
  case = case_withholding(
    "She lives at {address}.\n\nHe came to 14 Birchwood Avenue and shouted.\n\nThe avenue in Leeds was quiet.",
    address,
    :address,
  )
  expect doubts_of(case) == ["partial_repeat: 14 Birchwood Avenue"]
  expect seen_by(case, "Sam") == "She lives at #.\n\n#\n\nThe avenue in Leeds was quiet."
  expect found_by(case, "Sam", "Birchwood") == 0
}
