// The lawyer's decisions about doubts, which open their paragraphs again.
import error
import json { Json }
import ./document { Document }
import ./marking { Selection }
import ./paragraphs { Paragraphs }
import ./passage { Doubt, Passage }
import ./repeats
import ./restricting
import ./spans { Span }
import ./transcript { Transcript }

pub type Decision = withhold | release

pub data Review is Json {
  version: Int,  // The version that she listened to. In a later one, a doubt may have other words.
  doubts: List<Int>,
  decision: Decision,
  at: Selection? = none,  // What to withhold, if it isn't the words that the list quotes.
}

fn withhold(edit passage: Passage, chosen: [Span], text: Str, version: Int) {
  claim passage.restricts_as(old passage) and passage.doubts == (old passage).doubts
  claim every place in (old passage).places { passage.withholds(place.span) }
  claim if succeeds {
    every span in chosen { passage.withholds(span) }
  }

  if chosen.any(span => span.size() == 0) {
    fail error.new(422, "That doubt has no words. Say where the passage is now.", code: "no_words")
  }

  places = spans.merged(chosen)
  passage.places.retain(place => spans.find_covering(places, place.span) is none)
  for span in places {
    passage.add_place(span)
    passage.learn(span.of(text))
    passage.note_reviewed(span.of(text), version)
  }
}

// A doubt's words may run to pages, of which she hears only the first. So unless they were raised
// as one repeat, and still are one, releasing them doesn't clear a repeat among them.
fn release(edit passage: Passage, decided: [Doubt], transcript: Transcript) {
  found = repeats.all_in(transcript, passage)
  for doubt in decided {
    if doubt.reason.is_repeat and spans.find_covering(found, doubt.words) is not none {
      passage.cleared.push(doubt.words)
    }
  }
}

// The doubts that the review doesn't name are still there, unchanged, and so is all that was
// withheld. If it withholds, that takes in the `selected` words, or else those of each doubt that
// it names.
pub spec fn is_reviewed(
  was: Passage,
  now: Passage,
  review: Review,
  selected: Span?,
  paragraphs: Paragraphs,
) -> Bool {
  left = was.doubts.filter(doubt => not review.doubts.has(doubt.number))
  now.restricts_as(was)
    and left.is_prefix_of(now.doubts)
    and now.has_raised(left.size, paragraphs, none)
    and (every place in was.places { now.withholds(place.span) })
    and every doubt in was.doubts {
      if review.decision is :withhold and review.doubts.has(doubt.number) {
        now.withholds(selected else doubt.words)
      }
    }
}

pub fn Review.selected_in(self, transcript: Transcript) -> Span? {
  if @at is some(at) { at.locate(transcript) } else { none }
}

// `numbers` is the review's doubts.
fn decide_for(
  edit document: Document,
  index: Size,
  review: Review,
  numbers: Set<Int>,
  selected: Span?,
  transcript: Transcript,
) {
  proved require every number: Int { numbers.has(number) == review.doubts.has(number) }
  spec was = (old document).passages[index]
  claim document.differs_only_at(index, old document)
  claim if succeeds {
    is_reviewed(was, document.passages[index], review, selected, transcript.paragraphs)
  }

  edit passage = document.passages[index]
  decided = passage.doubts.filter(doubt => numbers.has(doubt.number))
  if decided.is_empty() { return }

  passage.doubts.retain(doubt => not numbers.has(doubt.number))
  match review.decision {
    :withhold => withhold(
      edit passage,
      decided.map(doubt => selected else doubt.words),
      transcript.text,
      review.version,
    )
    :release => release(edit passage, decided, transcript)
  }

  spec settled = passage

  // What she withheld may be a new wording, with repeats of its own.
  restricting.restrict(edit document, index, transcript)
  prove every span: Span {
    if settled.withholds(span) { document.passages[index].withholds(span) }
  }
}

pub fn decide(edit document: Document, review: Review) {
  claim document.differs_only_in_passages(old document)
  claim if succeeds { review.version == (old document).version }
  claim if succeeds {
    every i, was in (old document).passages {
      is_reviewed(
        was,
        document.passages[i],
        review,
        review.selected_in(Transcript(document.text)),
        Paragraphs(document.text),
      )
    }
  }

  document.check_version(review.version)
  if review.decision is :release and review.at is not none {
    fail error.bad_request("A release takes no selection.", code: "invalid")
  }

  numbers = Set.of(review.doubts)
  if document.passages.sum(it => it.doubts.count(doubt => numbers.has(doubt.number)))
      < numbers.size {
    fail error.new(422, "One of those doubts isn't on the list.", code: "unknown_doubt")
  }

  transcript = Transcript(document.text)
  selected = review.selected_in(transcript)
  for index in 0..document.passages.size {
    invariant every i in 0..index {
      is_reviewed(
        (old document).passages[i],
        document.passages[i],
        review,
        selected,
        transcript.paragraphs,
      )
    }

    invariant every i in index..document.passages.size {
      identical(document.passages[i], (old document).passages[i])
    }

    decide_for(edit document, index, review, numbers, selected, transcript)
  }
}
