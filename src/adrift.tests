// Words in doubt that a correction drops. They may come back in any later one, in any spelling.
import ./correction { correct }
import ./document { Document }
import ./doubt_list
import ./examples {
  Position, case_withholding, corrected, doubt_numbers, doubts_of, found_by, release, retype,
  seen_by, send,
}
import ./review { Review }

fn meeting(doctor: Str) -> Text { "Intro.\n\nHe met Dr. {doctor} at noon.\n\nIt rained." }

const no_meeting = "Intro.\n\nIt rained."

test "words in doubt are closed when their paragraph is dropped and put back" {
  var case = case_withholding(meeting("Lopez"), "Lopez", :name)
  for text in [meeting("Maria J. Lopez")[..], no_meeting, meeting("Maria J. Lopez")[..]] {
    correct(edit case, text)
  }

  for reader in ["Sam", "Eve"] {
    expect seen_by(case, reader) == "#\n\n#\n\nIt rained." and found_by(case, reader, "Maria") == 0
  }

  expect doubt_list.read_out(case).contains(
    `in paragraph 2, about Secret. It couldn't be placed, and "He met Dr. Maria J. Lopez at noon" is new`
  )
}

test "words in doubt are closed when an assistant brings them back later, spelled differently" {
  var case = case_withholding(meeting("Lopez"), "Lopez", :name)
  for text in [meeting("Quigley")[..], no_meeting, no_meeting] { correct(edit case, text) }
  retype(edit case, "Kit", "Intro.\n\nHe rnet Dr. Quiglcy at noon.\n\nIt rained.")
  for reader in ["Sam", "Eve"] {
    expect seen_by(case, reader) == "#\n\n#\n\nIt rained."
    expect found_by(case, reader, "Quiglcy") == 0
  }

  expect seen_by(case, "Kit") == case.text
}

test "new words are open again once she has decided the doubt of a dropped passage" {
  var case = case_withholding(meeting("Lopez"), "Lopez", :name)
  correct(edit case, no_meeting)
  release(edit case, doubt_numbers(case))
  correct(edit case, "{no_meeting}\n\nIt snowed.")
  expect case.doubt_count() == 0 and seen_by(case, "Sam") == "Intro.\n\nIt rained.\n\nIt snowed."
}

test "after a passage is dropped, new words from an assistant who mustn't see it are open" {
  var case = case_withholding(meeting("Lopez"), "Lopez", :name)
  correct(edit case, no_meeting)
  expect case.doubt_count() == 1
  retype(edit case, "Sam", "#\n\nIt rained.\n\nIt snowed.")
  expect case.doubt_count() == 1
  expect seen_by(case, each("Sam", "Eve")) == "#\n\nIt rained.\n\nIt snowed."
}

test "a guess that its author takes out again doesn't close later words" {
  var case = case_withholding("I saw Maria Lopez.\n\nIt rained.", "Maria Lopez", :name)
  retype(edit case, "Sam", "I saw #.\n\nIt rained.\n\nAsk {each("Lopez", "Smith")}.")
  retype(edit case, "Sam", "I saw #.\n\nIt rained.")
  retype(edit case, "Kit", "I saw Maria Lopez.\n\nIt rained.\n\nIt snowed.")
  expect seen_by(case, "Sam") == "I saw #.\n\nIt rained.\n\nIt snowed."
}

// Each way that words come to be in doubt. Only secret words have q, x or z.
table Doubted    | was: Str     | words: Str {
  near_repeat    | ""           | "qqxq zzqxx"
  partial_repeat | ""           | "zzqxz"
  beside         | "qqxq zzqxz" | "qqxq zzqxz xq qz"
  lost           | "qqxq zzqxz" | "xxxxxxxxx"
  stray          | ""           | "xxxxxxxxx qz"
  guess          | ""           | "qqxq zzqxz"
}

fn asking(words: Str) -> Text {
  "I am qqxq zzqxz.\n\nIt rained.\n\nPlease ask {words} about it.\n\nWe went home."
}

fn case_with_doubt(doubted: Doubted) -> Document {
  ending = if doubted is :stray { "\n\nBy qqxq zzqxz." } else { "" }
  var case = case_withholding(asking(doubted.was) + ending, "qqxq zzqxz", :name)
  if doubted is :guess {
    retype(edit case, "Sam", asking(doubted.words).replace("am qqxq zzqxz", "am #"))
  } else {
    correct(edit case, asking(doubted.words))
  }

  if doubted is :stray { release(edit case, [1]) }
  expect case.doubt_count() == 1
  case
}

type Loss = paragraph | every_word | last_word

fn text_after(loss: Loss, words: Str) -> Text {
  match loss {
    :paragraph => asking("").replace("Please ask  about it.\n\n", "")
    :every_word => asking("")
    :last_word => asking(if words.has(' ') { words.cut_last(' ').0 } else { "" })
  }
}

type Later =
  | resend(is_kit: Bool)
  | bring_back(is_kit: Bool, paragraph: Position, is_alone: Bool)
  | sam_adds
  | withhold_new_doubts

fn with_words(text: Str, words: Str, paragraph: Position, is_alone: Bool) -> Text {
  var all = text.split_text("\n\n").map(it => "{it}")
  at = paragraph % all.size
  if is_alone { all.insert(at, words) } else { all[at].add(" {words}") }
  all.join("\n\n")
}

test "words that go from any doubt are closed wherever they come back, until she decides it" (
  doubted: Doubted,
  loss: Loss,
  is_dropped_by_kit: Bool,
  steps: List<Later>,
) {
  var case = case_with_doubt(doubted)
  send(edit case, text_after(loss, doubted.words), is_dropped_by_kit)
  undecided = doubt_numbers(case)
  for number, step in steps.first_items(8) {
    match step {
      :resend(is_kit) => send(edit case, copy case.text, is_kit)
      :bring_back(is_kit, paragraph, is_alone) =>
        send(edit case, with_words(case.text, "zx".repeat(number + 1), paragraph, is_alone), is_kit)
      :sam_adds => {
        retype(edit case, "Sam", "{seen_by(case, "Sam")}\n\nIt snowed.")
        expect seen_by(case, "Eve").ends_with("It snowed.")
      }
      :withhold_new_doubts => {
        new_doubts = case.passages[0].doubts.filter(it => not undecided.has(it.number))
        doubts = new_doubts.filter(it => it.words.size() > 0).map(it => it.number)
        review.decide(edit case, Review { version: case.version, doubts, decision: :withhold })
      }
    }

    for reader in ["Sam", "Eve"] {
      expect not seen_by(case, reader).bytes.any(c => c is 'q' | 'x' | 'z')
    }

    expect seen_by(case, "Kit") == case.text
  }

  release(edit case, doubt_numbers(case))
  correct(edit case, "{case.text}\n\nThe end.")
  expect seen_by(case, "Sam").ends_with("The end.")
}

test "new words are open while a doubt still has all of its own, unless its passage was lost" {
  doubted = each(Doubted.all)
  var case = case_with_doubt(doubted)
  send(edit case, "{case.text}\n\nThe end.", each(true, false))
  expect seen_by(case, "Eve").ends_with("The end.") == (doubted is not :lost)
}

test "a guess that is taken out again leaves its author reading what a wrong one would" (
  paragraph: Position,
  is_alone: Bool,
  later: List<(Bool, Position, Bool)>,
) {
  var case = case_withholding(asking("them"), "qqxq zzqxz", :name)
  shown = seen_by(case, "Sam")
  retype(
    edit case,
    "Sam",
    with_words(shown, each("qqxq zzqxz", "zzqxz", "Smith"), paragraph, is_alone),
  )
  retype(edit case, "Sam", shown)

  var unguessed = case_withholding(asking("them"), "qqxq zzqxz", :name)
  for (is_kit, at, is_new_paragraph) in later.first_items(8) {
    text = with_words(case.text, "It snowed.", at, is_new_paragraph)
    send(edit case, text, is_kit)
    send(edit unguessed, text, is_kit)
    expect seen_by(case, "Sam") == seen_by(unguessed, "Sam")
  }
}

test "words that come back are new even if the next paragraph starts with the same ones" {
  (short, long) = ("Ask Maria J. Lopez", "Ask Maria J. Lopez today.")
  var case = case_withholding("Intro.\n\nAsk Lopez today.\n\nEnd.\n\nAsk Lopez", "Lopez", :name)
  correct(edit case, "Intro.\n\n{long}\n\nEnd.\n\n{short}")
  correct(edit case, "Intro.\n\n{long}\n\nEnd.")
  correct(edit case, "Intro.\n\n{short}\n\n{long}\n\nEnd.")
  expect found_by(case, "Sam", "Maria") == 0
}

// The next four tests show where rules 5 and 8 stop today. If one fails because the service now
// does better, update it along with README.md and those rules in NOTES.md.
fn after_guess(guess: Str, kits_text: Str) -> Text {
  var case = case_withholding("I saw Maria Lopez.\n\nIt rained.", "Maria Lopez", :name)
  retype(edit case, "Sam", "I saw #.\n\nIt rained.\n\nAsk {guess}.")
  expect seen_by(case, "Sam") == "I saw #.\n\nIt rained.\n\nAsk {guess}."
  retype(edit case, "Kit", kits_text)
  seen_by(case, "Sam")
}

test "a right guess shows to its author once someone who may see the passage drops it" {
  dropped = "I saw Maria Lopez.\n\nIt rained."
  expect after_guess("Lopez", dropped) == "I saw #.\n\n#"
  expect after_guess("Smith", dropped) == "I saw #.\n\nIt rained."
}

test "a right guess shows to its author once Kit rewrites the words around it" {
  front = "I saw Maria Lopez.\n\nIt rained.\n\nWe should telephone"
  expect after_guess("Lopez", "{front} Lopez tomorrow.") == "I saw #.\n\nIt rained.\n\n#"
  expect after_guess("Smith", "{front} Smith tomorrow.").ends_with("telephone Smith tomorrow.")
}

test "dropped words in doubt are open if an assistant who mustn't see the passage types them in" {
  var case = case_withholding(meeting("Lopez"), "Lopez", :name)
  for text in [meeting("Quigley")[..], no_meeting] { correct(edit case, text) }
  retype(edit case, "Sam", "#\n\nHe met Dr. Quigley at noon.\n\nIt rained.")
  expect seen_by(case, "Eve") == "#\n\nHe met Dr. Quigley at noon.\n\nIt rained."
}

test "another copy of words in doubt is open, unless it's a repeat of the passage too" {
  case =
    corrected("I saw Lopez go.\n\nMaria rang.", "Lopez", "I saw Maria Lopez go.\n\nMaria rang.")
  expect doubts_of(case) == ["beside: Maria"] and seen_by(case, "Eve") == "#\n\nMaria rang."
}
