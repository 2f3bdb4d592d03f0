// An assistant's correction. They edit the text that they were shown, and leave its notices as they
// are. What the notices stand for is then put back from the stored text.
import codec
import error
import sha256
import ./correction { Assistant }
import ./document { Document, max_text_bytes, out_of_date }
import ./kept
import ./notices
import ./paragraphs
import ./repeats
import ./spans
import ./transcript { Transcript }
import ./view { View }

// Names what a draft was based on. It depends on nothing that is hidden, so a change inside a gap
// doesn't show, and doesn't put the draft out of date.
pub fn fingerprint(shown: View) -> Text { codec.hex(sha256.sha256(shown.text())) }

fn notice_starts(text: Str) -> List<Size> {
  var starts = List<Size>(), from = 0
  while text.bytes[from..].find_bytes(notices.opening) is some(offset) {
    starts.push(from + offset)
    from += offset + notices.opening.size
  }

  starts
}

// The draft's text around its notices, or none unless it has exactly those that were shown. The
// document itself may have words that start as a notice does, so those are counted and passed over.
fn stretches_of(draft: Str, shown: View) -> List<Text>? {
  starts = notice_starts(draft)
  if starts.size != notice_starts(shown.text()).size { return none }

  var stretches = List<Text>(), passed = 0, from = 0
  for i, notice in shown.notices {
    passed += notice_starts(shown.stretches[i]).size
    start = starts[passed]
    if not draft[start..].starts_with(notice) { return none }

    stretches.push(draft[from..start])
    from = start + notice.size
    passed += 1
  }

  stretches.push(draft[from..])
  stretches
}

// Hidden text counts toward the limit only in whole blocks. Otherwise an assistant could pad a
// draft until it was refused, and so learn the exact length of what is hidden.
const hidden_block = 10_000

fn is_within_limit(shown_size: Int, hidden_size: Int) -> Bool {
  shown_size + hidden_size / hidden_block * hidden_block <= max_text_bytes
}

// Whether this fails depends only on the draft and on what the assistant was shown, or on the
// limit.
pub fn submit(edit document: Document, assistant: Str, based_on: Str, draft: Str) {
  shown = view.view_for(document, assistant)
  if based_on != fingerprint(shown) { fail out_of_date() }

  stretches = stretches_of(draft, shown) else fail error.new(
    422,
    "Keep every gap notice exactly as it is, in order, and add none.",
    code: "gaps_changed",
  )
  gaps = view.gaps(document, assistant)
  if not paragraphs.has_any(draft)
      or not is_within_limit(stretches.sum(it => it.size), gaps.sum(gap => gap.size())) {
    fail error.bad_request("The text is blank, or too long.", code: "invalid")
  }

  spliced = spans.splice(document.text, gaps, stretches)
  author = Assistant { name: assistant, old_gaps: gaps, new_gaps: spliced.gaps }
  correction.correct(edit document, spliced.text, author)
}

fn hidden_texts(document: Document, reader: Str) -> List<Str> {
  view.gaps(document, reader).map(gap => gap.of(document.text))
}

// The same text is hidden from the assistant, apart from what is closed by catching up on `before`.
fn hides_the_same(before: Document, after: Document, assistant: Str) -> Bool {
  hidden = hidden_texts(before, assistant)
  if hidden_texts(after, assistant) == hidden { return true }

  var caught_up = copy before, otherwise = copy after
  repeats.catch_up(edit caught_up, Transcript(before.text), assistant)
  for edit passage in otherwise.passages {
    passage.doubts.retain(doubt => not (before.doubts_made < doubt.number <= caught_up.doubts_made))
  }

  hidden_texts(otherwise, assistant) == hidden
}

// Whether `after` could be a correction by an assistant with a live link. The store checks this
// of every change that the lawyer didn't make.
pub fn is_fair_correction(before: Document, after: Document, now: Moment) -> Bool {
  name = after.corrected_by else return false
  before.readers.any(
    it => it.name == name
      and it.role is :assistant
      and it.link is some(link)
      and now < link.expires_at
  )
    and after.readers == before.readers
    and after.title == before.title
    and kept.keeps_restrictions(before, after)
    and hides_the_same(before, after, name)
}
