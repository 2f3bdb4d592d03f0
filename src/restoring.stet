// Goes back to an earlier version, by making a new one with its text.
import error
import ./alignment { Alignment }
import ./carried
import ./correction
import ./document { Document }
import ./passage { Passage }
import ./restricting
import ./spans { Span }
import ./transcript { Transcript }
import ./versions { Version }
import ./view

// It has each place and doubt exactly as it had them `then`, and the readers that it has `today`.
spec fn is_put_back(today: Passage, then: Passage, restored: Passage) -> Bool {
  restored.restricts_as(today)
    and then.places.is_prefix_of(restored.places)
    and then.doubts.is_prefix_of(restored.doubts)
}

// Where the text has words that she has withheld in a review since `version`, and no place hides
// them. The usual search for repeats would pass over those that were released, or were a guess.
fn reviewed_since(version: Int, passage: Passage, transcript: Transcript) -> List<Span> {
  hidden = spans.merged(passage.places.map(place => place.span))
  var found = List<Span>()
  for reviewed in passage.reviewed {
    if reviewed.version <= version { continue }

    wording = Transcript(passage.text_of(reviewed.wording))
    for run in transcript.words.find(wording.words) {
      span = transcript.span_like(run, wording)

      // Words that already have a place gain no signs but those that she quoted.
      needed = if span.of(transcript.text) == wording.text {
        span
      } else {
        transcript.words.span_of(run)
      }

      if spans.find_covering(hidden, needed) is none { found.push(span) }
    }
  }

  spans.merged(found)
}

// `transcript` is the text of `version`, and `then` is how the passage at `index` stood in it.
fn put_back(
  edit document: Document,
  index: Size,
  then: Passage,
  version: Int,
  transcript: Transcript,
) {
  claim document.differs_only_at(index, old document)
  claim is_put_back((old document).passages[index], then, document.passages[index])
  claim document.passages[index].has_raised(then.doubts.size, transcript.paragraphs, none)

  edit passage = document.passages[index]
  passage.places = then.places
  passage.doubts = then.doubts
  passage.cleared = then.cleared
  for span in reviewed_since(version, passage, transcript) { passage.add_place(span) }

  // It may have gained wordings since.
  restricting.restrict(edit document, index, transcript)
}

spec fn is_restored(
  today: Passage,
  restored: Passage,
  earlier: Version,
  alignment: Alignment,
) -> Bool {
  then =
    earlier.passage(today.number) else return carried.is_carried_openly(today, restored, alignment)
  is_put_back(today, then, restored)
    and restored.has_raised(then.doubts.size, alignment.after.paragraphs, none)
}

pub fn restore(edit document: Document, earlier: Version) {
  spec before = old document
  spec aligned = Alignment(Transcript(before.text), Transcript(earlier.text))
  claim succeeds == (earlier.stamp.version != before.version)
  claim document.readers == before.readers and document.passages.size == before.passages.size
  claim if succeeds { document.text == earlier.text } else { identical(document, before) }
  claim if succeeds {
    every i, today in before.passages { is_restored(today, document.passages[i], earlier, aligned) }
  }

  if earlier.stamp.version == document.version {
    fail error.new(422, "That is already the current version.", code: "already_current")
  }

  alignment = Alignment(Transcript(document.text), Transcript(earlier.text))
  document.text = earlier.text
  document.version += 1
  document.corrected_by = none
  document.restored_from = earlier.stamp.version

  for index in 0..document.passages.size {
    invariant every i in 0..index {
      is_restored(before.passages[i], document.passages[i], earlier, alignment)
    }

    invariant every i in index..document.passages.size {
      identical(document.passages[i], before.passages[i])
    }

    if earlier.passage(document.passages[index].number) is some(then) {
      put_back(edit document, index, then, earlier.stamp.version, alignment.after)
    } else {
      correction.correct_passage(edit document, index, alignment, none)
    }
  }
}

// A reader who mustn't see the passage today gets none of what it hid then, even if they could see
// it then. That leaves out only a guess of their own, which was never hidden from them.
pub proof fn nothing_comes_open(
  today: Passage,
  then: Passage,
  restored: Passage,
  document: Document,
  reader: Str,
) {
  require is_put_back(today, then, restored) and document.passages.has(restored)
  require not today.open_to.has(reader)

  claim if view.gaps(document, reader) returns gaps {
    (every place in then.places { spans.is_covered(place.span, gaps) })
      and every doubt in then.doubts {
        doubt.typed_by == reader or spans.is_covered(doubt.closed, gaps)
      }
  }
}
