// Words that a correction adds beside a passage, which may be a part that the scanner had missed.
import ./correction { correct }
import ./examples { case_withholding, corrected, doubts_of, retype, seen_by }
import ./review { Review }

test "words that are added beside a passage are a doubt" {
  var case = corrected("I saw Maria go.", "Maria", "I saw Maria Lopez go.")
  expect doubts_of(case) == ["beside: Lopez"] and seen_by(case, "Sam") == "#"
  review.decide(edit case, Review { version: 2, doubts: [1], decision: :release })
  expect seen_by(case, "Sam") == "I saw # Lopez go."
}

test "words that complete a passage are a doubt, even past a full stop" {
  name = corrected(
    "He met Dr. Lopez at noon.\n\nIt rained.",
    "Lopez",
    "He met Dr. Maria J. Lopez at noon.\n\nIt rained.",
  )
  expect doubts_of(name) == ["beside: Maria J"] and seen_by(name, "Sam") == "#\n\nIt rained."

  amount = corrected(
    "The offer was $250 in all.\n\nIt rained.",
    "$250",
    "The offer was $250.75 in all.\n\nIt rained.",
  )
  expect doubts_of(amount) == ["beside: 75"] and seen_by(amount, "Sam") == "#\n\nIt rained."
}

test "a new paragraph after a passage isn't a doubt" {
  case = corrected("I saw Maria Lopez.", "Maria Lopez", "I saw Maria Lopez.\n\nIt rained.")
  expect doubts_of(case).is_empty() and seen_by(case, "Sam") == "I saw #.\n\nIt rained."
}

const separators = [" ", ".", ". ", "? ", "!\n", ", (", "… ", "\n-\n", ".\n* * *\n"]

// Some of these already stand near the passage, so a diff can mistake which copy is new.
const added_words = ["Maria", "J", "75", "met", "at", "noon", "It", "over"]

// Where the passage stands in its paragraph.
type Setting = alone | first | last | middle

// Words that are added on one side of a passage, each with the punctuation on its inner side.
data Addition { is_before: Bool, first: (u8, u8), more: List<(u8, u8)> }

fn Addition.applied_to(self, passage: Str) -> Text {
  var text = "{passage}"
  for (word_pick, separator_pick) in [@first] + @more.first_items(3) {
    word = added_words[Int(word_pick) % added_words.size]
    separator = separators[Int(separator_pick) % separators.size]
    text = if @is_before { "{word}{separator}{text}" } else { "{text}{separator}{word}" }
  }

  text
}

fn Setting.around(self, passage: Str) -> Text {
  match self {
    :alone => "{passage}."
    :first => "{passage} at noon."
    :last => "He met {passage}."
    :middle => "He met {passage} at noon."
  }
}

test "whatever is added directly beside a passage closes its paragraph, and no other" (
  addition: Addition,
  setting: Setting,
  is_kit: Bool,
) {
  (old_text, new_text) = (setting.around("Lopez"), setting.around(addition.applied_to("Lopez")))
  var case = case_withholding("All over.\n\n{old_text}\n\nIt rained.", "Lopez")
  text = "All over.\n\n{new_text}\n\nIt rained."
  if is_kit { retype(edit case, "Kit", text) } else { correct(edit case, text) }
  expect seen_by(case, "Sam") == "All over.\n\n#\n\nIt rained."

  // The second is for an added word that the diff took for an old neighbor.
  expect case.passages[0].doubts.map(doubt => doubt.reason) is [:beside] | [:beside, :between]
}

test "words that are added beside a passage are a doubt, even as other paragraphs are dropped" (
  addition: Addition,
  setting: Setting,
) {
  case = corrected(
    "Four long weeks passed.\n\n{setting.around("Lopez")}\n\nSnow fell every single day.",
    "Lopez",
    setting.around(addition.applied_to("Lopez")),
  )
  expect seen_by(case, "Sam") == "#"
}

test "words that are added elsewhere, or only replace others or change paragraph, aren't a doubt" {
  old_text = "He met Lopez. They ate lunch.\n\nAsk Lopez.\n\nIt rained."
  case = corrected(
    old_text,
    "Lopez",
    each(
      old_text.replace("lunch.", "lunch. We ate lunch."),
      old_text.replace("They", "Nobody"),
      old_text.replace("Lopez. They", "Lopes. Nobody"),
      old_text.replace("\n\nAsk", " Ask"),
      "{old_text}\n\n{old_text}",
    ),
  )
  expect doubts_of(case).is_empty()
}

test "words that are joined on where a place ended its paragraph are a doubt" {
  old_text = "He met Lopez. They ate lunch.\n\nAsk Lopez.\n\nIt rained."
  case = corrected(old_text, "Lopez", old_text.replace("\n\n", " "))
  expect doubts_of(case) == ["between: It rained"]
}
