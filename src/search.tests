import ./examples { case_of, case_withholding }

fn search_as(reader: Str, query: Str) -> Results {
  case = case_withholding("I saw Maria Lopez leave.\n\nThe van\nleft at noon.", "Maria Lopez")
  search(view.view_for(case, reader), query)
}

test "a search gives each match's paragraph and the words around it" {
  expect search_as("Sam", "VAN left").matches
    == [Match { paragraph: 2, excerpt: "leave. The van left at noon" }]
  expect search_as("Sam", "saw").matches == [Match { paragraph: 1, excerpt: "I saw" }]
  expect search_as("Kit", "Lopez").count == 1
}

test "a search doesn't match withheld words, a notice, or across a gap" {
  query =
    each("Maria", "lopez", "saw Maria", "Lopez leave", "saw leave", "gap", "withheld", "", "?")
  expect search_as("Sam", query) == Results {}
}

test "every match is counted, and the first hundred are listed" {
  results = search(view.view_for(case_of("so ".repeat(101)), "Sam"), "so")
  expect results.count == 101 and results.matches.size == 100
}

test "a search finds a label's words in the text, and never in a notice" {
  var case = case_withholding("I saw Maria Lopez.\n\nA witness left.", "Maria Lopez")
  case.passages[0].label = "Witness A"
  shown = view.view_for(case, "Sam")
  expect search(shown, "witness").matches == [Match { paragraph: 2, excerpt: "A witness left" }]
  expect search(shown, each("Witness A", "saw Witness", "A is")) == Results {}
}
