import ./doubt_list
import ./examples { Position, case_withholding, corrected, doubts_of, release, seen_by, send }
import ./review { Review }

test "a restriction moves with its words, and repeats of either spelling are withheld" {
  case = corrected(
    "I savv Marla Lopcz go home now.",
    "Marla Lopcz",
    "Notes.\n\nI saw Maria Lopez go home now.\n\nMaria Lopez, or Marla Lopcz.",
  )
  expect seen_by(case, "Sam") == "Notes.\n\nI saw # go home now.\n\n#, or #."
  expect doubts_of(case).is_empty() and case.version == 2
}

test "a passage that can't be placed closes its paragraph, and not one that was only respelled" {
  case = corrected("I saw Mxqzj go.\n\nIt ralned.", "Mxqzj", "I saw Maria go.\n\nIt rained.")
  expect seen_by(case, "Sam") == "#\n\nIt rained." and seen_by(case, "Kit") == case.text
  expect doubt_list.read_out(case).contains(`It couldn't be placed. "Maria" is where it was.`)
}

test "a passage that was moved and rewritten at once isn't shown in its new place" {
  case = corrected(
    "I saw Mxqzj go.\n\nIt rained.\n\nThe end.",
    "Mxqzj",
    "I saw go.\n\nIt rained.\n\nThe end, Maria.",
  )
  expect doubts_of(case) == ["lost: ", "stray: Maria"]
  expect seen_by(case, "Sam") == "#\n\nIt rained.\n\n#"
}

test "a new copy of a passage isn't mistaken for the original, which was rewritten" {
  case = corrected(
    "I saw Mxqzj Lqpz go.",
    "Mxqzj Lqpz",
    "I saw Maria Garcia go.\n\nThe scan has Mxqzj Lqpz.",
  )
  expect not seen_by(case, "Sam").contains("Maria")
}

test "a paragraph that is moved out of a longer passage isn't shown" {
  case = corrected(
    "He fell.\n\nHIV.\n\nIt rained all day.",
    "He fell. HIV.",
    "He fell.\n\nIt rained all day.\n\nHIV.",
  )
  expect seen_by(case, "Sam") == "#\n\nIt rained all day.\n\n#"
}

test "a closed paragraph stays closed through later corrections, even if it's split" {
  var case = corrected("Start.\n\nI saw Mxqzj go home.", "Mxqzj", "Start.\n\nI saw Maria go home.")
  correct(edit case, "New start.\n\nI saw Maria\n\ngo home.")
  expect doubts_of(case) == ["lost: Maria", "stray: New"]
  release(edit case, [2])
  expect seen_by(case, "Sam") == "New start.\n\n#"

  review.decide(edit case, Review { version: 3, doubts: [1], decision: :withhold })
  expect seen_by(case, "Sam") == "New start.\n\nI saw #\n\ngo home."
}

test "a passage that was dropped is withheld if it comes back" {
  var case = corrected("I saw Maria go.", "Maria", "I saw go.")
  expect review.decide(edit case, Review { version: 2, doubts: [1], decision: :withhold }) fails _
  case = corrected("I saw Maria go.", "Maria", "I saw go.")
  review.decide(edit case, Review { version: 2, doubts: [1], decision: :release })
  correct(edit case, "I saw go.\n\nMaria went.")
  expect seen_by(case, "Sam") == "I saw go.\n\n# went."
}

test "a passage's twenty-first wording is a doubt" {
  var case = case_withholding("Account 7001.", "7001")
  for number in 7002..=7020 { correct(edit case, "Account {number}.") }
  expect seen_by(case, "Sam") == "Account #."
  correct(edit case, "Account 7021.")
  expect doubts_of(case) == ["lost: 7021"]
}

// A word of the model knows whether it's secret, so the test can follow it through any edit. Secret
// words are spelled with q, x and z, which no other word has.
data Token { text: Text, is_secret: Bool = false }

type Edit =
  | respell(Position)
  | rewrite(Position)
  | insert(Position)
  | drop(Position)
  | move(Position, Position, Position)
  | split(Position)

fn apply(edit tokens: List<Token>, change: Edit) {
  match change {
    :respell(at) => if edit tokens.get(at) is some(token) {
      token.text.insert(0, if token.is_secret { "q" } else { "e" })
    }
    :rewrite(at) => if edit tokens.get(at) is some(token) {
      token.text = if token.is_secret { "xz".repeat(at % 5 + 2) } else { "other" }
    }
    :insert(at) => tokens.insert(min(at, tokens.size), Token { text: "the" })
    :drop(at) => if at < tokens.size and tokens.size > 1 { _ = tokens.remove(at) }
    :move(from, count, to) => {
      var moving = List<Token>()
      while from < tokens.size and moving.size <= count % 6 { moving.push(tokens.remove(from)) }
      at = min(to, tokens.size)
      tokens = tokens[..at] + moving + tokens[at..]
    }
    :split(at) => if edit tokens.get(at) is some(token) { token.text.add(".\n\n") }
  }
}

fn text_of(tokens: [Token]) -> Text { tokens.map(token => token.text).join(" ") }

fn expect_secret_withheld(corrections: [List<Edit>]) {
  story = "On the day.\n\n I met the man qqxq zzq xqxqz at the mill.\n\n He told me the news.\n\n Then I went home"
  var tokens = story.split(' ').map(text => Token { text, is_secret: text.has('q') })
  var case = case_withholding(text_of(tokens), "qqxq zzq xqxqz")
  for edits in corrections {
    for change in edits { apply(edit tokens, change) }
    send(edit case, text_of(tokens), is_kit: false)
    expect not seen_by(case, "Sam").bytes.any(c => c is 'q' | 'x' | 'z')
    expect seen_by(case, "Kit") == text_of(tokens)
    examples.expect_true_list(case)
    expect not examples.listed(case).any(entry => entry.is_part)
  }
}

test "no run of corrections shows a secret word" (corrections: List<List<Edit>>) {
  expect_secret_withheld(corrections)
}

test "no secret word is shown by being passed off as joined to its neighbor" {
  expect_secret_withheld([[:respell(8), :respell(8), :respell(8), :move(8, 3, 5)]])
  expect_secret_withheld([
    List.filled(3, Edit.respell(8)) + List.filled(5, Edit.respell(7)) + [Edit.split(7)],
  ])
}

test "a long run of moves shows no secret word, and the list names no paragraph that is open" {
  expect_secret_withheld([
    [:drop(0)],
    [:insert(0), :move(0, 4, 3)],
    [:insert(0), :move(14, 2, 0), :insert(0), :move(20, 1, 0)],
    [:insert(0)],
    [:move(0, 0, 20)],
    [:move(20, 2, 0), :move(0, 21, 19), :drop(0), :split(18)],
    [:insert(0)],
    [:move(19, 2, 0)],
  ])
}
