// The rule about nearest words. Examples come first, then where it stops, and then drawn cases.
import ./correction { correct }
import ./document { Document }
import ./examples {
  Position, case_withholding, corrected, doubts_of, found_by, parted, seen_by, send,
}
import ./paragraphs { Paragraphs }
import ./view

// The doubts after a correction of a text in which "qqxq" is withheld.
fn doubts_after(old_text: Str, new_text: Str) -> List<Text> {
  var case = case_withholding(parted(old_text), "qqxq", :medical)
  send(edit case, parted(new_text), each(true, false))
  doubts_of(case)
}

test "words that already stood between the nearest words stay open, unless there are more of them" {
  old_text = "Ann's HIV test result: qqxq / Bob's HIV test result: clear"
  new_text = "Anne's HIV test result: qqxq / Rob's HIV test result: clear"
  expect doubts_after(old_text, new_text).is_empty()
  expect doubts_after(old_text, "{new_text} / Di's HIV test result: clear")
    == ["between: clear", "between: clear"]
}

test "words that only stood there beside the place are new where they stand without it" {
  expect doubts_after("qqxq elk elk elk elk", "elk elk elk elk / qqxq elk elk elk elk elk")
    .has("between: elk")
}

test "words are new between one place's nearest words, though they stood between another's" {
  old_text = "Result: qqxq / HIV test result: qqxq / Flu test result: zzz"
  new_text = "First result: qqxq / Flu test result: qqxq / HIV test result: zzz"
  expect doubts_after(old_text, new_text).has("between: zzz")
}

test "words are new between one place's nearest words, though they stood in a longer run between another's" {
  front = "cow cow ant ant ant bee ant cow cow"
  expect doubts_after("{front} qqxq ant ant / ant / qqxq bee", "ant / {front} qqxq / ant ant")
    .has("between: ant")
}

test "the nearest words are found whatever their case, and across a break beside the new words" {
  line = each("hiv TEST, result - zzz", "HIV test result: / zzz")
  expect doubts_after("HIV test result: qqxq", "Flu test result: qqxq / {line}").has("between: zzz")
}

test "a place over several paragraphs has nearest words in its first and its last" {
  case = corrected(
    "Our advice is qqxq.\n\nxqz and so on.",
    "qqxq. xqz",
    "His advice is qqxq.\n\nxqz and so on.\n\nOur advice is zz.\n\nxx.\n\nzx and so on.",
  )
  expect not seen_by(case, "Eve").bytes.any(c => c is 'q' | 'x' | 'z')
}

test "a place that is a whole paragraph closes new paragraphs only if its own gains a word" {
  (old_text, rest) = ("qqxq / It rained. / The end.", "It rained hard. / The end.")
  expect doubts_after(old_text, "{each("qqxq", "qqxz", "(QQXQ)")} / {rest}").is_empty()
  expect doubts_after(old_text, "qqxq too / {rest}") == ["beside: too", "between: It rained hard"]
}

test "a repeat in a place's paragraph isn't one of the words outside the passage" {
  old_text = "{each("To qqxq by post", "To qqxq by post: qqxq")} / Sent to him by post."
  expect doubts_after(old_text, "To qqxz by post: qqxz / Sent to them all by post.").is_empty()
}

test "a place's paragraph has changed if it has lost all of its other words" {
  expect doubts_after("HIV test result: qqxq", "HIV test result: zzz / qqxq") == ["between: zzz"]
}

test "a place's paragraph has changed if the place is followed into one that was there already" {
  expect doubts_after("qqxq / Notes follow. / QQXQ.", "QQXQ. / Notes follow. / Qqxq! / zzz")
    == ["between: zzz"]
}

test "words that are respelled to read as others do are counted with them" {
  (ann, bob, cy) = ("Ann's HIV test result:", "Bob's HIV test result:", "Cy's HIV test result:")
  (old_text, front) = ("{ann} qqxq / {bob} clcar / {cy} clear", "Anne's HIV test result: qqxq")
  text = "{front} / {bob} clear / Mr {cy} clear"
  expect doubts_after(old_text, text).is_empty()
  expect doubts_after(old_text, "{text} / Di's HIV test result: clear")
    == List.filled(3, "between: clear")
}

test "a word that is respelled away doesn't make room for another copy of it" {
  old_text = "Ann's HIV test result: qqxq / Bob's HIV test result: low / Cy's HIV test result: slow"
  swapped = "Anne's HIV test result: qqxq / Bob's HIV test result: slow / Cy's HIV test result: low"
  expect doubts_after(old_text, swapped).is_empty()
  expect doubts_after(old_text, "{swapped} / Di's HIV test result: low").has("between: low")
}

test "words aren't taken for those of a like line that is still there" {
  (line, front) = ("Bob's HIV test result: clear", "Anne's HIV test result: qqxq")
  old_text = "Ann's HIV test result: qqxq / {line} / {line} / The end of it all."
  result = each("clear", "clean")
  added = "Rob's HIV test result: {result} / Rob's HIV test result: {result}"
  expect doubts_after(old_text, "{front} / {added} / The end of it all. / {line} / {line}")
    == List.filled(2, "between: {result}")

  more = "{front} / {added} / The end of it all. / {line} / {line} / {line}"
  expect doubts_after(old_text, more)
    == List.filled(2, "between: {result}") + List.filled(3, "between: clear")
}

test "respelled words stay open between the nearest words of a place over several paragraphs" {
  old_text =
    "Ann, our advice is qqxq.\n\nxqz and so on.\n\nBob, our advice is to wait.\n\nSlccp and so on."
  text = old_text.replace("Ann", "Anne").replace("to wait", "to walt").replace("Slccp", "Sleep")
  expect doubts_of(corrected(old_text, "qqxq. xqz", text)).is_empty()
}

test "a doubt that is listed stays through a correction that would no longer raise it" {
  var case = corrected("qqxq\n\nIt ralned.", "qqxq", "qqxq too\n\nIt ralned hard.")
  correct(edit case, "qqxz too\n\nIt rained hard.")
  expect doubts_of(case) == ["beside: too", "between: It rained hard"]
}

test "where README.md says that the rule about nearest words stops, the new words are open" {
  var case = case_withholding("Notes.\n\nHIV test result: qqxq\n\nEnd.", "qqxq", :medical)
  lines = each(
    "Flu test result: qqxq\n\nHIV screen result: zzz",
    "HIV test result: zzz\n\nHIV test result: qqxq",
    "HIV test result: qqxz\n\nHIV test result: zzz",
  )
  correct(edit case, "Notes.\n\n{lines}\n\nEnd.")
  expect found_by(case, "Eve", "zzz") == 1
}

test "new words between the nearest words are open if their whole line passes for a respelling" {
  (first, second) = ("Sample 101 HIV test result:", "Sample 102 HIV test result:")
  old_text = "{first} positive\n\n{second} negative"
  case = corrected(old_text, "positive", "{second} positive\n\n{first} reactive")
  expect found_by(case, "Eve", "reactive") == 1
}

// Where a line of a report has its result.
type Layout = after_heading | before_heading | in_sentence

fn Layout.line(self, subject: Str, result: Str) -> Text {
  match self {
    :after_heading => "{subject} test result: {result}"
    :before_heading => "{result} (in the {subject} test)"
    :in_sentence => "The {subject} test gave {result} on Monday."
  }
}

type LineEdit = add(Position, has_old_result: Bool) | swap(Position, Position) | drop(Position)

test "a corrected result is never read, whatever like lines are added, moved or dropped with it" (
  layout: Layout,
  edits: List<LineEdit>,
  is_kit: Bool,
) {
  var lines: List<Text> = [
    "Report.",
    layout.line("urine", "clear"),
    layout.line("HIV", "qqxq"),
    "End.",
  ]
  var case = case_withholding(lines.join("\n\n"), "qqxq", :medical)
  lines[2] = layout.line("HIV", each("qqxz", "zzz", "zz xxx zx"))
  for number, change in edits.first_items(5) {
    match change {
      :add(at, has_old_result) => lines.insert(
        at % (lines.size + 1),
        layout.line("flu{number}", if has_old_result { "qqxq" } else { "clear" }),
      )
      :swap(a, b) => lines.swap(a % lines.size, b % lines.size)
      :drop(at) => if not lines[at % lines.size].contains("HIV") {
        _ = lines.remove(at % lines.size)
      }
    }
  }

  send(edit case, lines.join("\n\n"), is_kit)
  expect not seen_by(case, each("Sam", "Eve")).bytes.any(c => c is 'q' | 'x' | 'z')
  examples.expect_true_list(case)
}

type Word = ant | bee | cow | dog | elk | secret

fn prose(paragraphs: [List<Word>]) -> Text {
  paragraphs.map(words => "{words.map(word => word.name).join(" ")}.").join("\n\n")
}

fn without_secret(words: [Word]) -> List<Word> { words.filter(word => word is not :secret) }

// The rule about nearest words, slowly. Each stretch is in one paragraph, and runs from the front
// words to the next back words. It's given by the indexes of the whole text's words.
fn stretches_between(paragraphs: [List<Word>], front: [Word], back: [Word]) -> List<(Size, Size)> {
  all = paragraphs.join([])
  var found = List<(Size, Size)>(), opening = 0
  for paragraph in paragraphs {
    closing = opening + paragraph.size
    for start in opening..closing {
      if all[..start].last_items(front.size) != front or (front.is_empty() and start > opening) {
        continue
      }

      for end in start + 1..=closing {
        if all[end..].first_items(back.size) != back or (back.is_empty() and end < closing) {
          continue
        }

        found.push((start, end))
        break
      }
    }

    opening = closing
  }

  found
}

// The nearest words of each place whose paragraph counts as changed, once `case` has the new text.
fn changed_nearest_words(
  old_text: [List<Word>],
  new_text: [List<Word>],
  case: Document,
) -> List<(List<Word>, List<Word>)> {
  var found = List<(List<Word>, List<Word>)>(), number = 0
  for own in old_text {
    for at, word in own {
      if word is not :secret { continue }

      number += 1
      if new_text.has(own) { continue }

      // A place keeps its number only if it was placed with confidence.
      if case.passages[0].places.first_where(it => it.number == number) is some(place) {
        now = new_text[Paragraphs(case.text).number_at(place.span.start) - 1]
        if without_secret(now) == without_secret(own) { continue }
      }

      found.push((own[..at].last_items(3), own[at + 1..].first_items(3)))
    }
  }

  found
}

fn expect_new_words_closed(old_text: [List<Word>], new_text: [List<Word>], is_kit: Bool) {
  var case = case_withholding(prose(old_text), "secret")
  send(edit case, prose(new_text), is_kit)

  (old_words, new_words) = (old_text.join([]), new_text.join([]))
  (gaps, transcript) = (view.gaps(case, "Eve"), Transcript(case.text))
  for (front, back) in changed_nearest_words(old_text, new_text, case) {
    stood = stretches_between(old_text, front, back)
      .map(((start, end)) => without_secret(old_words[start..end]))
    for (start, end) in stretches_between(new_text, front, back) {
      // Nothing in an unchanged paragraph is new.
      paragraph = new_text[transcript.paragraph_of(start)]
      if old_text.count(it => it == paragraph) == new_text.count(it => it == paragraph) { continue }

      // Of a stretch that has gained only a repeat, the other words aren't new.
      if stood.has(without_secret(new_words[start..end])) { continue }

      for span in transcript.words.spans[start..end] {
        expect spans.find_covering(gaps, span) is not none
      }
    }
  }
}

// A paragraph of the corrected text, which may have the old nearest words on either side.
data Drawn { has_front: Bool, words: List<Word>, has_back: Bool }

test "no words that newly stand between a changed place's nearest words are open" (
  front: List<Word>,
  back: List<Word>,
  others: List<List<Word>>,
  first: Drawn,
  more: List<Drawn>,
  is_kit: Bool,
) {
  (before, after) = (without_secret(front), without_secret(back))
  own = before + [Word.secret] + after
  old_text = [own] + others.first_items(2)
  (near_front, near_back) = (before.last_items(3), after.first_items(3))
  new_text = others.first_items(1) + ([first] + more.first_items(3)).map(it => {
    (if it.has_front { before } else { [] })
      + it.words.first_items(4)
      + (if it.has_back { after } else { [] })
  })

  expect_new_words_closed(old_text, new_text, is_kit)
}

// With so few headings, one often ends another, so that a result is between two places' words.
type Heading = ant | bee_ant | cow_ant | cow_bee_ant

fn Heading.line(self, result: Word) -> List<Word> {
  @name.split('_').filter_map(name => Word.from_name(name)) + [result]
}

test "no result that gets a changed place's heading is open, however many places there are" (
  first: (Heading, Heading),
  more: List<(Heading, Heading, Bool)>,
  is_kit: Bool,
) {
  var old_text: List<List<Word>> = [first.0.line(:secret)]
  var new_text: List<List<Word>> = [first.1.line(:secret)]
  for (was, now, is_secret) in more.first_items(4) {
    result: Word = if is_secret { :secret } else { :elk }
    old_text.push(was.line(result))
    new_text.push(now.line(result))
  }

  expect_new_words_closed(old_text, new_text, is_kit)
}

// What a correction may do to a word that leaves it the same word.
type Restyling = left_alone | capitals | accents | spacing | punctuation

fn Restyling.applied_to(self, word: Str) -> Text {
  match self {
    :left_alone => word
    :capitals => word.upper_ascii()
    :accents => word.replace("e", "é").replace("o", "ø")
    :spacing => "{word} \n"
    :punctuation => "({word}),"
  }
}

// The words on one side of a place, each with what the correction does to it.
data Beside { words: List<(Word, Restyling)> }

fn Beside.text(self, is_corrected: Bool) -> Text {
  shown = @words.filter(((word, _)) => word is not :secret).first_items(5).map(((word, style)) => {
    if is_corrected { style.applied_to(word.name) } else { "{word.name}" }
  })

  shown.join(" ")
}

test "a place that is respelled among the same words closes nothing, whatever other paragraphs become" (
  front: Beside,
  back: Beside,
  old_others: List<List<Word>>,
  new_others: List<List<Word>>,
  is_kit: Bool,
) {
  (was, now) = each(
    ("qqxq zzq", "qqxq zzq"),
    ("qqxq zzq", "qqxz zz q"),
    ("qqxq zzq", "qqxz\n\nzzq"),
    ("qqxq\n\nzzq", "qqxz zzq"),
    ("qqxq\n\nxqx\n\nzzq", "qqxz\n\nxqx\n\nzzx"),
  )
  others = [old_others, new_others].map(it => prose(it.first_items(4).map(without_secret)))
  old_text = "{front.text(false)} {was} {back.text(false)}\n\nNotes follow.\n\n{others[0]}"
  text = "{front.text(true)} {now} {back.text(true)}\n\nNotes follow.\n\n{others[1]}"

  var case = case_withholding(old_text, was, :medical)
  send(edit case, text, is_kit)
  expect doubts_of(case).is_empty() and seen_by(case, "Eve") == text.replace(now, "#")
}

// How the scanner misread a phrase of two words.
type Slip = no_slip | wrong_letter | split | run_on

fn Slip.applied_to(self, phrase: Str) -> Text {
  match self {
    :no_slip => phrase
    :wrong_letter => "k{phrase[1..]}"
    :split => "{phrase[..2]} {phrase[2..]}"
    :run_on => phrase.replace(" ", "")
  }
}

// What else a correction does to a line that ends with "blood sample 101:" and then a note.
type Besides = nothing | adds_to_front | adds_to_note | drops_from_note | renumbers

data NoteLine { first: Slip, second: Slip, besides: Besides }

fn NoteLine.has_slip(self) -> Bool { @first is not :no_slip or @second is not :no_slip }

const notes = [
  ("Monday", "looked cloudy", "when drawn"),
  ("Thursday", "arrived late", "from town"),
  ("Sunday", "needs testing", "once more"),
]

fn NoteLine.old_text(self, index: Size) -> Text {
  (day, first, second) = notes[index]
  number = if @besides is :renumbers { 102 } else { 101 }
  ending = if @besides is :drops_from_note { ", I think" } else { "" }
  "{day}, blood sample {number}: {@first.applied_to(first)} {@second.applied_to(second)}{ending}"
}

fn NoteLine.new_text(self, index: Size) -> Text {
  (day, first, second) = notes[index]
  front = if @besides is :adds_to_front { "{day} afternoon" } else { "{day}" }
  ending = if @besides is :adds_to_note { ", perhaps" } else { "" }
  "{front}, blood sample 101: {first} {second}{ending}"
}

test "words between the nearest words stay open for being respelled, but for no other change" (
  drawn: List<NoteLine>,
  has_second_place: Bool,
  is_kit: Bool,
) {
  lines = drawn.first_items(notes.size)
  var old_text: List<Text> = ["Tuesdav, blood sample 101: qqxq"]
  var text: List<Text> = ["Tuesday, blood sample 101: {each("qqxq", "qqxz", "zzz")}"]
  for index, line in lines {
    old_text.push(line.old_text(index))
    text.push(line.new_text(index))
  }

  // This one has only edges, so each whole line stands between its nearest words.
  if has_second_place {
    old_text += ["Signed below.", "qqxq"]
    text += ["Signed below.", "zzz"]
  }

  var case = case_withholding(old_text.join("\n\n"), "qqxq", :medical)
  send(edit case, text.join("\n\n"), is_kit)
  shown = seen_by(case, "Eve")
  expect not shown.bytes.any(c => c is 'q' | 'x' | 'z')

  has_lost_place = case.passages[0].doubts.any(doubt => doubt.reason is :lost)
  for index, line in lines {
    is_open = match line.besides {
      :nothing => true
      :adds_to_front => not (line.has_slip() or has_lost_place)
      :adds_to_note | :drops_from_note | :renumbers => false
    }

    expect shown.contains(line.new_text(index)) == is_open
  }
}
