import ./examples { case_withholding, doubt_numbers, release, retype, seen_by, send }
import ./kept
import ./marking { Selection }
import ./review { Review }

fn go_back(edit case: Document, earlier: Version) {
  before = copy case
  restore(edit case, earlier)
  expect kept.restores_restrictions(before, case, earlier)
}

fn withhold_doubts(edit case: Document, take at: Selection? = none) {
  doubts = doubt_numbers(case)
  expect not doubts.is_empty()
  review.decide(edit case, Review { version: case.version, doubts, decision: :withhold, at })
}

const coat = "I saw Ann Brown.\n\nHe wore a brown coat."

test "a repeat that was released then is open again, unless she has withheld it in a review since" {
  var case = case_withholding(coat, "Ann Brown", :name)
  release(edit case, [1])
  first = versions.current(case)
  send(edit case, "I saw Ann Brown.\n\nThen young brown left quickly.", is_kit: true)

  is_withheld = each(false, true)
  if is_withheld { withhold_doubts(edit case) }
  go_back(edit case, first)
  expect seen_by(case, "Lee")
    == "I saw #.\n\nHe wore a {if is_withheld { "#" } else { "brown" }} coat."
  expect case.doubt_count() == 0
}

test "that holds even if the review gave the passage no new wording" {
  var case = case_withholding("May left.\n\nWe may call.", "May")
  marking.release_place(edit case, 1, 2)
  first = versions.current(case)
  retype(edit case, "Sam", "# left.\n\nAsk young may about it.")
  withhold_doubts(edit case)
  go_back(edit case, first)
  expect seen_by(case, "Lee") == "# left.\n\nWe # call."
}

test "a release that came after the review still stands" {
  var case = case_withholding(coat, "Ann Brown", :name)
  withhold_doubts(edit case)
  marking.release_place(edit case, 1, 2)
  first = versions.current(case)
  send(edit case, "Gone.", is_kit: true)
  go_back(edit case, first)
  expect seen_by(case, "Lee") == "I saw #.\n\nHe wore a brown coat."
}

test "a wording that came from a correction doesn't undo a release" {
  var case = case_withholding("Maria left.\n\nMario cooked.", "Maria")
  release(edit case, [1])
  first = versions.current(case)
  send(edit case, "Mario left.\n\nMario cooked.", is_kit: true)
  go_back(edit case, first)
  expect case.passages[0].wordings == ["Maria", "Mario"]
  expect seen_by(case, "Lee") == "# left.\n\nMario cooked."
}

test "a guess that returns is open to its author, unless she has withheld it since" {
  var case = case_withholding("I saw Lopez.\n\nIt rained.", "Lopez")
  retype(edit case, "Sam", "I saw #.\n\nIt rained.\n\nAsk Lopez.")
  second = versions.current(case)
  send(edit case, case.text.replace("rained", "snowed"), is_kit: true)

  is_withheld = each(false, true)
  if is_withheld { withhold_doubts(edit case) }
  go_back(edit case, second)
  expect doubt_numbers(case) == [1] and seen_by(case, "Lee") == "I saw #.\n\nIt rained.\n\n#"
  expect seen_by(case, "Sam").ends_with(if is_withheld { "Ask #." } else { "Ask Lopez." })
}

test "a sign that she has quoted in a review since stays withheld" {
  var case = case_withholding("He is HIV+ now.\n\nAsk about HIV, then.", "HIV")
  first = versions.current(case)
  retype(edit case, "Sam", "He is #+ now.\n\nAsk about #, then.\n\nHIV")
  withhold_doubts(edit case, Selection { quote: "HIV+" })
  go_back(edit case, first)
  expect seen_by(case, "Lee") == "He is # now.\n\nAsk about #, then."
}
