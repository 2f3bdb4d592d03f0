// Documents that an earlier build stored, which are brought up to date as they're read.
import unicode
import server/store
import ./document { Document, Reader, Title }
import ./passage { Doubt, Passage }
import ./spans { Span }

// Its doubts don't say whether they're adrift, and may close the blank lines beside a paragraph.
pub data DocumentV1 {
  title: Title,
  text: Text,
  version: Int = 1,
  corrected_by: Text? = none,
  revision: Int = 0,
  readers: List<Reader> = [],
  passages: List<Passage> = [],
  passages_made: Int = 0,
  doubts_made: Int = 0,
}

pub DocumentV1 is store.Row

// The doubt still closes all that it did, apart from spaces at either end, and to the same readers.
spec fn closes_same_words(was: Doubt, now: Doubt, text: Str) -> Bool {
  now.number == was.number
    and now.typed_by == was.typed_by
    and now.closed.covers(without_blanks(was.closed, text) else was.closed)
}

spec fn opens_no_words(was: Passage, now: Passage, text: Str) -> Bool {
  now.restricts_as(was)
    and now.places == was.places
    and now.wordings == was.wordings
    and now.cleared == was.cleared
    and now.doubts.size == was.doubts.size
    and every i, doubt in was.doubts { closes_same_words(doubt, now.doubts[i], text) }
}

fn without_blanks(span: Span, text: Str) -> Span? {
  // The library's two functions have no claims, so this can't be proved.
  tested claim if result is some(inner) {
    span.covers(inner)
      and (every c in text[span.start..inner.start].chars { c.is_space() })
      and every c in text[inner.end..span.end].chars { c.is_space() }
  }

  (front, rest) =
    unicode.split_prefix_where(try text.slice(span.start, span.end), c => c.is_space())
  back = unicode.split_suffix_where(rest, c => c.is_space()).1
  (start, end) = (span.start + front.size, span.end - back.size)
  if start < end { Span { start, end } } else { none }
}

fn upgrade_doubt(edit doubt: Doubt, text: Str) {
  claim closes_same_words(old doubt, doubt, text)

  has_gone = doubt.words.size() == 0
  doubt.is_adrift = doubt.typed_by is none and (has_gone or doubt.reason is :lost)

  closed = without_blanks(doubt.closed, text) else return
  if has_gone { doubt.words = spans.point(closed.start) }
  doubt.closed = closed.joined(doubt.words)
}

pub fn upgraded(take old: DocumentV1) -> Document {
  claim result.text == old.text and result.readers == old.readers
  claim result.passages.size == old.passages.size
  claim every i, was in old.passages { opens_no_words(was, result.passages[i], old.text) }

  var passages = take old.passages
  for edit passage in passages {
    for edit doubt in passage.doubts { upgrade_doubt(edit doubt, old.text) }
  }

  Document {
    title: old.title,
    text: old.text,
    version: old.version,
    corrected_by: old.corrected_by,
    revision: old.revision,
    readers: old.readers,
    passages,
    passages_made: old.passages_made,
    doubts_made: old.doubts_made,
  }
}
