// The words that a span is known by, and what else stands between the same words.
import ./spans { Span }
import ./transcript { Transcript }
import ./words { Run }

pub const max_on_each_side = 3

pub type Side = front | back

// The words on each side of a span, in its paragraph. A side may have none.
pub data NearestWords { front: Run, back: Run }

pub fn NearestWords.new(transcript: Transcript, span: Span) -> NearestWords {
  run = transcript.words.run_in(span)
  whole = transcript.words.run_in(transcript.paragraphs.around(span))
  NearestWords {
    front: Run { start: max(run.start - max_on_each_side, whole.start), end: run.start },
    back: Run { start: run.end, end: min(run.end + max_on_each_side, whole.end) },
  }
}

// The index of one of them, counting outward from 0.
pub fn NearestWords.word(self, side: Side, distance: Size) -> Size? {
  match side {
    :front => if distance < @front.size() { @front.end - 1 - distance } else { none }
    :back => if distance < @back.size() { @back.start + distance } else { none }
  }
}

fn NearestWords.are_around_a_break(self, transcript: Transcript) -> Bool {
  transcript.paragraph_of(@front.end) < transcript.paragraph_of(@back.start - 1)
}

// The nearest words of some places, leaving out any that would find just what another's do. Each
// place has to have a word in it. Its signs don't count, since they may be in another paragraph.
pub fn of_places(places: [Span], transcript: Transcript) -> List<NearestWords> {
  words = transcript.words
  var found = Map<(Str, Str, Bool), NearestWords>()
  for place in places {
    nearest = NearestWords(transcript, words.span_of(words.run_in(place)))
    (front, back) = (words.keys_of(nearest.front), words.keys_of(nearest.back))
    found[(front, back, nearest.are_around_a_break(transcript))] = nearest
  }

  found.values()
}

// By the keys of each front, where a run that follows it would start. By those of each back, where
// a run that it follows would end. A side with no words stands for a paragraph's edge.
type Bounds { starts: Map<Str, List<Size>>, ends: Map<Str, List<Size>> }

// There may be thousands of sides, so this finds them all in one pass through the text.
fn Bounds.new(all: [NearestWords], source: Transcript, transcript: Transcript) -> Bounds {
  var starts = Map.of(all, it => (source.words.keys_of(it.front), List<Size>()))
  var ends = Map.of(all, it => (source.words.keys_of(it.back), List<Size>()))
  first_words = Set.of((starts.keys() + ends.keys()).filter_map(keys => keys.words().first()))
  count = transcript.words.count()
  for start in 0..count {
    if not first_words.has(transcript.words.key(start)) { continue }

    for end in start + 1..=min(start + max_on_each_side, count) {
      keys = transcript.words.keys_of(Run { start, end })
      if edit starts.get(keys) is some(found) { found.push(end) }
      if edit ends.get(keys) is some(found) { found.push(start) }
    }
  }

  if starts.has("") or ends.has("") {
    paragraphs = transcript.paragraphs.spans.map(span => transcript.words.run_in(span))
    starts[""] = paragraphs.map(run => run.start)
    ends[""] = paragraphs.map(run => run.end)
  }

  Bounds { starts, ends }
}

// The runs from one of `starts` to the next of `ends`. Each is in one paragraph, unless it
// `may_cross` a break. Where a side comes again in its paragraph before the other does, the outer
// one counts.
fn runs_from(starts: [Size], ends: [Size], may_cross: Bool, transcript: Transcript) -> List<Run> {
  var found = List<Run>(), next = 0
  while next < starts.size {
    end = ends.get(ends.partition_point(it => it <= starts[next])) else break
    following = starts.partition_point(it => it < end)
    opening = transcript.paragraph_words(transcript.paragraph_of(starts[following - 1]))
    closing = transcript.paragraph_words(transcript.paragraph_of(end - 1))
    if opening == closing or may_cross {
      limit = min(closing.end, starts.get(following) else closing.end)
      found.push(Run {
        start: starts[max(next, starts.partition_point(it => it < opening.start))],
        end: ends[ends.partition_point(it => it <= limit) - 1],
      })
    }

    next = following
  }

  found
}

// For each of `all`, which are words of `source`, the runs that stand between the same words in
// `transcript`. A run crosses a paragraph break only if their own place did.
pub fn runs_between(
  all: [NearestWords],
  source: Transcript,
  transcript: Transcript,
) -> List<List<Run>> {
  bounds = Bounds(all, source, transcript)
  all.map(
    it => runs_from(
      bounds.starts.get(source.words.keys_of(it.front)) else panic("each front was looked for"),
      bounds.ends.get(source.words.keys_of(it.back)) else panic("each back was looked for"),
      may_cross: it.are_around_a_break(source),
      transcript,
    )
  )
}
