// An assistant's correction. They edit the text that they were shown, and leave its notices as they
// are. What the notices stand for is then put back from the stored text.
import codec
import error
import sha256
import ./alignment { Alignment }
import ./carried
import ./correction { Assistant }
import ./document { Document, max_text_bytes, out_of_date }
import ./echo
import ./notices
import ./paragraphs
import ./passage { Passage }
import ./restricting
import ./spans { Span, Spliced }
import ./transcript { Transcript }
import ./view { View }

// Names what a draft was based on. It depends on nothing that is hidden, so a change inside a gap
// doesn't show, and doesn't put the draft out of date.
pub fn fingerprint(shown: View) -> Text { codec.hex(sha256.sha256(shown.text())) }

// Only a number makes a notice. A transcript has words of its own such as "[Gap in tape]".
fn notice_starts(text: Str) -> List<Size> {
  var starts = List<Size>(), from = 0
  while text.bytes[from..].find_bytes(notices.opening) is some(offset) {
    start = from + offset
    from = start + notices.opening.size
    if text.get(from) is some(next) and next.is_digit() { starts.push(start) }
  }

  starts
}

// The draft's text around its notices, or none unless it has exactly those that were shown. The
// document itself may have words that start as a notice does, so those are counted and passed over.
fn stretches_of(draft: Str, shown: View) -> List<Text>? {
  starts = notice_starts(draft)
  if starts.size != notice_starts(shown.text()).size { return none }

  var stretches = List<Text>(), passed = 0, from = 0
  for i, notice in shown.notices {
    passed += notice_starts(shown.stretches[i]).size
    start = starts[passed]
    if not draft[start..].starts_with(notice) { return none }

    stretches.push(draft[from..start])
    from = start + notice.size
    passed += 1
  }

  stretches.push(draft[from..])
  stretches
}

// Hidden text counts toward the limit only in whole blocks. Otherwise an assistant could pad a
// draft until it was refused, and so learn the exact length of what is hidden.
const hidden_block = 10_000

pub fn blocks_in(gaps: [Span]) -> Int {
  claim 0 <= gaps.sum(gap => gap.size()) - result * 10_000 < 10_000

  gaps.sum(gap => gap.size()) / hidden_block
}

// The draft's text around its notices. It's given no hidden text, so a refusal can't depend on any.
pub fn accepted(shown: View, hidden_blocks: Int, based_on: Str, draft: Str) -> List<Text> {
  if based_on != fingerprint(shown) { fail out_of_date() }

  stretches = stretches_of(draft, shown) else fail error.new(
    422,
    "Keep every gap notice exactly as it is, in order, and add none.",
    code: "gaps_changed",
  )
  if not paragraphs.has_any(draft)
      or stretches.sum(it => it.size) + hidden_blocks * hidden_block > max_text_bytes {
    fail error.bad_request("The text is blank, or too long.", code: "invalid")
  }

  stretches
}

// Each place, and all that a doubt had closed to the assistant, is still there, byte for byte.
pub spec fn is_untouched(
  was: Passage,
  now: Passage,
  old_text: Str,
  new_text: Str,
  assistant: Str,
) -> Bool {
  now.restricts_as(was)
    and now.places.size == was.places.size
    and (every i, place in was.places {
      spans.reads_same(old_text, place.span, new_text, now.places[i].span)
    })
    and was.doubts.size <= now.doubts.size
    and every i, doubt in was.doubts {
      carried.is_same_doubt(doubt, now.doubts[i])
        and (doubt.typed_by == assistant
          or spans.reads_same(old_text, doubt.closed, new_text, now.doubts[i].closed))
    }
}

// What is hidden from the assistant is untouched, and each passage that they may see is carried.
pub spec fn is_corrected_by(before: Document, after: Document, assistant: Str) -> Bool {
  after.readers == before.readers
    and after.passages.size == before.passages.size
    and every i, was in before.passages {
      if was.open_to.has(assistant) {
        carried.is_carried_openly(
          was,
          after.passages[i],
          Alignment(Transcript(before.text), Transcript(after.text)),
        )
      } else {
        is_untouched(was, after.passages[i], before.text, after.text, assistant)
      }
    }
}

// Puts the stretches around the assistant's gaps.
fn put_around(edit document: Document, assistant: Str, stretches: [Text]) {
  spec before = old document
  claim is_corrected_by(before, document, assistant)
  claim if restricting.is_caught_up(before, Transcript(before.text)) returns true {
    echo.is_put_around(before, document, assistant, stretches)
  }

  gaps = view.gaps(document, assistant)
  Spliced { text, gaps: new_gaps } = spans.splice(document.text, gaps, stretches)
  author = Assistant { name: assistant, old_gaps: gaps, new_gaps }
  spec moved = author
  prove every was: Span {
    every now: Span {
      if carried.is_shifted(was, now, moved) { spans.reads_same(before.text, was, text, now) }
    }
  }

  correction.correct(edit document, text, author)
}

pub fn submit(edit document: Document, assistant: Str, based_on: Str, draft: Str) {
  spec before = old document
  spec shown = view.view_for(before, assistant)
  spec blocks = blocks_in(view.gaps(before, assistant))
  claim succeeds == (accepted(shown, blocks, based_on, draft) returns _)
  claim if succeeds {
    is_corrected_by(before, document, assistant)
  } else {
    identical(document, before)
  }

  claim if succeeds and restricting.is_caught_up(before, Transcript(before.text)) returns true {
    echo.is_put_around(before, document, assistant, accepted(shown, blocks, based_on, draft))
  }

  hidden_blocks = blocks_in(view.gaps(document, assistant))
  stretches = accepted(view.view_for(document, assistant), hidden_blocks, based_on, draft)
  put_around(edit document, assistant, stretches)
}
