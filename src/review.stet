// The lawyer's decisions about doubts, which open their paragraphs again.
import error
import json { Json }
import ./document { Document }
import ./marking { Selection }
import ./passage { Doubt, Passage }
import ./repeats
import ./spans { Span }
import ./transcript { Transcript }

pub type Decision = withhold | release

pub data Review is Json {
  version: Int,  // The version that she listened to. In a later one, a doubt may have other words.
  doubts: List<Int>,
  decision: Decision,
  at: Selection? = none,  // What to withhold, if it isn't the words that the list quotes.
}

fn withhold(edit passage: Passage, chosen: [Span], text: Str) {
  if chosen.any(span => span.size() == 0) {
    fail error.new(422, "That doubt has no words. Say where the passage is now.", code: "no_words")
  }

  places = spans.merged(chosen)
  passage.places.retain(place => spans.find_covering(places, place.span) is none)
  for span in places {
    passage.add_place(span)
    passage.learn(span.of(text))
  }
}

// A lost passage's words may run to pages, so releasing them doesn't clear a repeat among them.
fn release(edit passage: Passage, decided: [Doubt]) {
  passage.cleared.append(decided.filter(doubt => doubt.reason.is_repeat).map(doubt => doubt.words))
}

pub fn decide(edit document: Document, review: Review) {
  document.check_version(review.version)
  if review.decision is :release and review.at is not none {
    fail error.bad_request("A release takes no selection.", code: "invalid")
  }

  numbers = Set.of(review.doubts)
  if document.passages.sum(it => it.doubts.count(doubt => numbers.has(doubt.number)))
      < numbers.size {
    fail error.new(422, "One of those doubts isn't on the list.", code: "unknown_doubt")
  }

  transcript = Transcript(document.text)
  selected = if review.at is some(at) { some(at.locate(transcript)) } else { none }
  for index in 0..document.passages.size {
    edit passage = document.passages[index]
    decided = passage.doubts.filter(doubt => numbers.has(doubt.number))
    if decided.is_empty() { continue }

    passage.doubts.retain(doubt => not numbers.has(doubt.number))
    match review.decision {
      :withhold =>
        withhold(edit passage, decided.map(doubt => selected else doubt.words), transcript.text)
      :release => release(edit passage, decided)
    }

    // What she withheld may be a new wording, with repeats of its own.
    repeats.restrict(edit document, index, transcript)
  }
}
