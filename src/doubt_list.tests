import ./correction
import ./examples { case_withholding, expect_true_list, retype, seen_by }
import ./marking { Selection }

test "the list is plain sentences, in the order of the text" {
  text = "Ms Lopez rang.\n\nI saw Maria Lopez.\n\nMarta Lopez is her aunt."
  case = case_withholding(text, "Maria Lopez")
  expect read_out(case).lines() == [
    "2 doubts to review in version 1.",
    "",
    `Doubt 2, in paragraph 1, about Secret. "Lopez" may repeat a part of it. Closed to Sam and Eve.`,
    "",
    `Doubt 1, in paragraph 3, about Secret. "Marta Lopez" is close to its wording. Closed to Sam and Eve.`,
  ]
}

test "a long list says that there is more" {
  list = read_out(case_withholding("Maria{" and Marta".repeat(201)}", "Maria"))
  expect list.starts_with("201 doubts")
    and list.count("Doubt ") == 200
    and list.contains("The rest")
}

test "a closed paragraph that an assistant joins other text to is listed as a part" {
  var case = case_withholding("Maria Lopez.\n\nMs Lopez rang.\n\nIt rained.", "Maria Lopez", :name)
  retype(edit case, "Sam", "#.\n\n# It rained.")
  expect seen_by(case, each("Sam", "Eve")) == "#.\n\n# It rained."
  expect read_out(case).contains("Doubt 1, in part of paragraph 2, about")

  correction.correct(edit case, copy case.text)
  expect seen_by(case, "Sam") == "#.\n\n#"
  expect read_out(case).contains("Doubt 1, in paragraph 2, about")
}

test "a doubt that ends in the spaces before a paragraph doesn't name that one" {
  var case = case_withholding("I saw Lopez.\n\nIt rained.", "Lopez.\n\n\u{a0}")
  retype(edit case, "Sam", "I saw #\n\nIt rained.\n\nAsk Lopez.\n\n\u{a0}The end.")
  expect seen_by(case, "Eve") == "I saw #\n\nIt rained.\n\n#The end."
  expect read_out(case).contains("Doubt 1, in paragraph 3, about")
}

test "a guess is listed as open to its author only while other passages leave them a word of it" {
  var case = case_withholding("I saw Maria Lopez.\n\nIt rained.", "Maria Lopez", :medical)
  retype(edit case, "Sam", "I saw #.\n\nIt rained.\n\nAsk Marta Lopes.")
  (quote, is_open) = each(("Marta", true), ("Ask", true), ("Marta Lopes", false))
  examples.withhold(edit case, Selection { quote }, :medical)
  expect_true_list(case)
  expect read_out(case).contains("Still open to Sam") == is_open

  examples.withhold(edit case, Selection { quote: "Marta" }, :medical)
  examples.withhold(edit case, Selection { quote: "Lopes" }, :medical)
  expect not read_out(case).contains("Still open")
}
