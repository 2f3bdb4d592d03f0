import ./examples { case_withholding, doubt_numbers, release, retype, seen_by }
import ./search
import ./view

test "a doubt whose paragraph is dropped closes one beside it, and the list names that one" {
  (opening, middle) = ("I am Maria Lopez.", "I worked nights.\n\nI complained.")
  header = "Statement of Ms Lopez, page"
  var case = case_withholding(
    "{opening}\n\n{header} 2\n\n{middle}\n\n{header} 3\n\nNobody answered.",
    "Maria Lopez",
    :name,
  )
  retype(edit case, "Kit", "{opening}\n\n{middle}\n\nNobody answered.")
  gone = "about Secret. The words that were in question have gone from here. Closed to Sam and Lee."
  expect read_out(case).lines() == [
    "2 doubts to review in version 2.",
    "",
    "Doubt 1, in paragraph 1, {gone}",
    "",
    "Doubt 2, in paragraph 3, {gone}",
  ]

  expect seen_by(case, each("Sam", "Lee")) == "#\n\nI worked nights.\n\n#\n\nNobody answered."
  expect search.search(view.view_for(case, "Sam"), "answered").matches[0].paragraph == 4

  release(edit case, doubt_numbers(case))
  expect seen_by(case, "Sam") == "I am #.\n\n{middle}\n\nNobody answered."
}
