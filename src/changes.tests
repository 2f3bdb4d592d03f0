import ./document { Document }

fn version(number: Int, text: Str) -> Version {
  versions.current(Document { title: "Note", text, version: number })
}

fn heard(before: Str, after: Str, from: ChangeNumber = 1) -> List<Text> {
  read_out(version(1, before), version(2, after), from)
    .trim_end()
    .split_text("\n\n")
    .map(line => copy line)
}

fn entries(before: Str, after: Str) -> Text { heard(before, after)[1..].join(" / ") }

test entries {
  "a b\n\nc", " a\u{a0}\n\nb\tc\r\n" => ""
  "He left", "he left."              => `Change 1, in paragraph 1. "He left" became "he left.".`
  "to day", "today"                  => `Change 1, in paragraph 1. "to day" became "today".`
  "a\n\nb", "a *\n\nb"               => `Change 1, in paragraph 1. Added "*".`
  "a b", "a\n\nc"                    => `Change 1, in paragraph 2. "b" became "c".`
  "a\n\nb\n\nc  d e", "a e"          => `Change 1, in old paragraph 2. Removed "b c d".`
}

test "a run of over 20 words is given by its count and its ends" {
  twenty = "a b c d e f g h i j k l m n o p q r s t"
  long = `21 words, from "a b c d e" to "q r s t u"`
  expect entries("x", "x {twenty}") == "Change 1, in paragraph 1. Added \"{twenty}\"."
  expect entries("x", "x {twenty} u") == "Change 1, in paragraph 1. Added {long}."
  expect entries("x", "{twenty} u") == "Change 1, in paragraph 1. \"x\" became {long}."
  expect entries("{twenty} u", "x") == "Change 1, in paragraph 1. {long} became \"x\"."
}

test "changes come 200 at a time, and the heading counts them all" {
  text = List.filled_by(401, i => "savv {i}").join("\n\n")
  (from, count) = each((1, 200), (201, 200), (401, 1), (402, 0), (Int.max_value(), 0))
  lines = heard(text, text.replace("savv", "saw"), ChangeNumber(from))
  expect lines[0] == "401 changes from version 1 to version 2." and lines.size == count + 1
  for i, line in lines[1..] {
    expect line == "Change {from + i}, in paragraph {from + i}. \"savv\" became \"saw\"."
  }
}

type Word = he | did | sign | it

test "making the changes to the old words gives the new ones, and no two of them touch" (
  was: List<Word>,
  now: List<Word>,
) {
  (before, after) = (was.map(word => word.name), now.map(word => word.name))
  var rebuilt = copy before, next_start = before.size + 1
  for change in reverse changes_between(before, after) {
    Change { removed, added } = change
    expect removed.size() + added.size() > 0 and removed.end < next_start
    rebuilt = rebuilt[..removed.start] + after[added.start..added.end] + rebuilt[removed.end..]
    next_start = removed.start
  }

  expect rebuilt == after
}

test "small edits to a repetitive text are listed separately, even if its one rare word has moved" {
  text = "I savv her go.\n\n".repeat(600)
  lines = heard("Exhibit {text}", "{text.replace("savv", "saw")} Exhibit")
  expect lines[0] == "602 changes from version 1 to version 2."
  expect lines[200] == `Change 200, in paragraph 199. "savv" became "saw".`
}
