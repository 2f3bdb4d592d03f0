// Looks through a text for repeats of a passage's wording.
import ./passage { Passage }
import ./spans { Span }
import ./transcript { Transcript }

// Withholds each word-for-word repeat that the passage doesn't cover yet.
pub fn restrict(edit passage: Passage, transcript: Transcript) {
  settled = spans.merged(passage.places.map(place => place.span) + passage.cleared)
  var repeats = List<Span>()
  for text in passage.wordings {
    wording = Transcript(text)
    for run in transcript.words.find(wording.words) {
      if spans.find_covering(settled, transcript.words.span_of(run)) is none {
        repeats.push(transcript.span_like(run, wording))
      }
    }
  }

  for span in spans.merged(repeats) { passage.add_place(span) }
}
