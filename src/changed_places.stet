// Says which places the rule about nearest words (newly_between.stet) applies to.
import ./alignment { Alignment }
import ./spans { Span }
import ./transcript { Transcript }
import ./words { Run }

// The paragraphs that a place is in, by their indexes.
data Extent { first: Size, last: Size }

// The span has to have a word in it.
fn Extent.new(transcript: Transcript, span: Span) -> Extent {
  run = transcript.words.run_in(span)
  Extent { first: transcript.paragraph_of(run.start), last: transcript.paragraph_of(run.end - 1) }
}

fn Extent.words(self, transcript: Transcript) -> Run {
  Run {
    start: transcript.paragraph_words(@first).start,
    end: transcript.paragraph_words(@last).end,
  }
}

// The words of a text that are outside a passage.
type Outside { transcript: read Transcript, indexes: List<Size> }

fn Outside.new(transcript: Transcript, places: [Span]) -> Outside {
  var indexes = List<Size>(), reached = 0
  for span in spans.merged(places) {
    run = transcript.words.run_in(span)
    for index in reached..run.start { indexes.push(index) }
    reached = run.end
  }

  for index in reached..transcript.words.count() { indexes.push(index) }

  Outside { transcript, indexes }
}

fn Outside.indexes_in(self, extent: Extent) -> [Size] {
  Run { start, end } = extent.words(@transcript)
  @indexes[@indexes.partition_point(it => it < start)..@indexes.partition_point(it => it < end)]
}

fn have_same_words(had: Outside, was: Extent, has: Outside, now: Extent) -> Bool {
  (old_words, new_words) = (had.indexes_in(was), has.indexes_in(now))
  if old_words.size != new_words.size { return false }

  for at, index in old_words {
    if had.transcript.words.key(index) != has.transcript.words.key(new_words[at]) { return false }
  }

  true
}

// Those of `old_places` whose first or last paragraph counts as changed. It doesn't if the text
// still has it, or if the place is sure and the words there are the same, outside the passage.
// `places` is where the passage is in the new text.
pub fn among(old_places: [Span], places: [Span], alignment: Alignment) -> List<Span> {
  (before, after, fates) = (alignment.before, alignment.after, alignment.fates)
  retyped = old_places.filter(span => {
    if before.words.run_in(span).size() == 0 { return false }

    was = Extent(before, span)
    fates.before[was.first] is :fewer or fates.before[was.last] is :fewer
  })

  if retyped.is_empty() { return retyped }

  (had, has) = (Outside(before, old_places), Outside(after, places))
  var is_same = Map<(Extent, Extent), Bool>()  // A long paragraph may have very many places.
  retyped.filter(span => {
    :sure(moved) = alignment.place(span) else return true
    (was, now) = (Extent(before, span), Extent(after, moved))

    // A paragraph that was there all along is only like the place's own.
    if fates.after[now.first].is_unchanged() and fates.after[now.last].is_unchanged() {
      return true
    }

    not is_same.get_or_insert_by((was, now), () => have_same_words(had, was, has, now))
  })
}
