// How long a repeat that the lawyer has released stays open, as the text is corrected.
import ./correction { correct }
import ./document { Document }
import ./examples {
  case_withholding, corrected, doubts_of, found_by, release, retype, seen_by, send,
}
import ./marking
import ./review { Review }

test "what she released stays open while it reads the same" {
  var case = case_withholding("Maria left.\n\nMario cooked.", "Maria")
  review.decide(edit case, Review { version: 1, doubts: [1], decision: :release })
  correct(edit case, "Maria left.\n\nThen Mario cooked.")
  expect seen_by(case, "Sam") == "# left.\n\nThen Mario cooked."
  correct(edit case, "Maria left.\n\nThen Maria cooked.")
  expect seen_by(case, "Sam") == "# left.\n\nThen # cooked."
}

fn with_may_released(sentence: Str) -> Document {
  var case = case_withholding("May rang.\n\nIt was wet.\n\n{sentence}", "May", :name)
  marking.release_place(edit case, 1, 2)
  expect seen_by(case, "Eve") == "# rang.\n\nIt was wet.\n\n{sentence}"
  case
}

test "a release doesn't pass to the same word in a new sentence" {
  var case = with_may_released("The lease ended in May last year.")
  correct(edit case, "May rang.\n\nIt was wet.\n\nDoctors told May she has cancer.")
  expect seen_by(case, "Eve") == "# rang.\n\nIt was wet.\n\nDoctors told # she has cancer."
}

test "the release of a doubt doesn't pass to the same word in a new sentence" {
  var case = case_withholding("I saw Ann Brown.\n\nA Brown van went by.", "Ann Brown", :name)
  release(edit case, [1])
  correct(edit case, "I saw Ann Brown.\n\nOur informant is Ms Brown of Leeds.")
  expect doubts_of(case) == ["partial_repeat: Brown"] and seen_by(case, "Eve") == "I saw #.\n\n#"
}

type Few = Int where 0 <= it <= 5

// How many words a sentence has on each side of one word.
data Sentence { front: Few, back: Few }

fn Sentence.around(self, word: Str, others: Str) -> Text {
  all = others.words().list()
  (all[..@front] + [word] + all[5..5 + @back]).join(" ")
}

const lease = "its lease ran until late and then got renewed twice"
const illness = "our doctors just now informed of a malignant growth today"

test "a release never opens its word among words that she didn't hear with it" (
  released: Sentence,
  later: Sentence,
) {
  var case = with_may_released(released.around("May", lease))
  author = each("Kit", "Sam")
  sentence = later.around("May", illness)
  retype(edit case, author, seen_by(case, author).replace(released.around("May", lease), sentence))
  is_unchanged = sentence == released.around("May", lease)
  expect found_by(case, "Eve", "May") == if is_unchanged { 1 } else { 0 }
}

test "a release holds while its sentence is only respelled or moved, or other text changes" (
  released: Sentence,
) {
  sentence = released.around("May", lease)
  var case = with_may_released(sentence)
  text = each(
    case.text.replace("late", "later").replace("its", "Its").replace("then", "them"),
    "{sentence}\n\nMay rang.\n\nIt was wet.",
    case.text.replace("wet", "a fine day") + "\n\nThe end.",
  )
  send(edit case, text, each(true, false))
  expect found_by(case, "Eve", "May") == 1
}

test "releasing a lost passage's paragraph doesn't release a near repeat in it" {
  var case = corrected("I saw Maria go.", "Maria", "I saw our old friend, the good Marta go.")
  review.decide(edit case, Review { version: 2, doubts: [1], decision: :release })
  expect doubts_of(case) == ["near_repeat: Marta"]
}

test "a sign that is added to a released repeat doesn't end the release" {
  var case = with_may_released("The lease ended in May last year.")
  send(edit case, case.text.replace("May last", "May- last"), each(true, false))
  expect seen_by(case, "Eve").ends_with("in May- last year.")
}
