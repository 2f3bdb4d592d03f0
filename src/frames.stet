// Finds the words that a correction puts between a place's nearest words. The alignment can't be
// trusted with that, since it may follow the place's old words into a line that is only like its
// own.
import ./alignment { Alignment }
import ./fates { Fate }
import ./nearest_words { NearestWords }
import ./passage { Passage }
import ./spans { Span }
import ./transcript { Transcript }
import ./words { Run }

// The paragraphs that a place is in, by their indexes.
data Extent { first: Size, last: Size }

// The span has to have a word in it.
fn Extent.new(transcript: Transcript, span: Span) -> Extent {
  run = transcript.words.run_in(span)
  Extent { first: transcript.paragraph_of(run.start), last: transcript.paragraph_of(run.end - 1) }
}

fn Extent.words(self, transcript: Transcript) -> Run {
  Run {
    start: transcript.paragraph_words(@first).start,
    end: transcript.paragraph_words(@last).end,
  }
}

// The words of a text that are outside a passage.
type Outside { transcript: read Transcript, indexes: List<Size> }

fn Outside.new(transcript: Transcript, places: [Span]) -> Outside {
  var indexes = List<Size>(), reached = 0
  for span in spans.merged(places) {
    run = transcript.words.run_in(span)
    for index in reached..run.start { indexes.push(index) }
    reached = run.end
  }

  for index in reached..transcript.words.count() { indexes.push(index) }

  Outside { transcript, indexes }
}

fn Outside.indexes_in(self, extent: Extent) -> [Size] {
  Run { start, end } = extent.words(@transcript)
  @indexes[@indexes.partition_point(it => it < start)..@indexes.partition_point(it => it < end)]
}

fn have_same_words(had: Outside, was: Extent, has: Outside, now: Extent) -> Bool {
  (old_words, new_words) = (had.indexes_in(was), has.indexes_in(now))
  if old_words.size != new_words.size { return false }

  for at, index in old_words {
    if had.transcript.words.key(index) != has.transcript.words.key(new_words[at]) { return false }
  }

  true
}

// Those of `old_places` whose first or last paragraph counts as changed. It doesn't if the text
// still has it, or if the place is sure and the words there are the same, outside the passage.
fn changed_places(old_places: [Span], places: [Span], alignment: Alignment) -> List<Span> {
  (before, after, fates) = (alignment.before, alignment.after, alignment.fates)
  retyped = old_places.filter(span => {
    if before.words.run_in(span).size() == 0 { return false }

    was = Extent(before, span)
    fates.before[was.first] is :fewer or fates.before[was.last] is :fewer
  })

  if retyped.is_empty() { return retyped }

  (had, has) = (Outside(before, old_places), Outside(after, places))
  var is_same = Map<(Extent, Extent), Bool>()  // A long paragraph may have very many places.
  retyped.filter(span => {
    :sure(moved) = alignment.place(span) else return true
    (was, now) = (Extent(before, span), Extent(after, moved))

    // A paragraph that was there all along is only like the place's own.
    if fates.after[now.first].is_unchanged() and fates.after[now.last].is_unchanged() {
      return true
    }

    not is_same.get_or_insert_by((was, now), () => have_same_words(had, was, has, now))
  })
}

// For each word, whether it's in a changed paragraph and outside the `hidden` spans.
fn exposed_words(transcript: Transcript, fates: [Fate], hidden: [Span]) -> List<Bool> {
  var is_exposed = List.filled(transcript.words.count(), false)
  for paragraph, fate in fates {
    if fate.is_unchanged() { continue }

    run = transcript.paragraph_words(paragraph)
    for index in run.start..run.end { is_exposed[index] = true }
  }

  for span in spans.merged(hidden) {
    run = transcript.words.run_in(span)
    for index in run.start..run.end { is_exposed[index] = false }
  }

  is_exposed
}

// Puts runs in order, and joins those that overlap.
fn joined(lists: [List<Run>]) -> List<Run> {
  var ends = Map<Size, Size>(), found = List<Run>()
  for runs in lists {
    for run in runs { ends[run.start] = max(run.end, ends.get(run.start) else 0) }
  }

  for (start, end) in ends.map((start, end) => (start, end)).sorted() {
    if found.last() is some(last) and start < last.end {
      found[found.size - 1].end = max(last.end, end)
    } else {
      found.push(Run { start, end })
    }
  }

  found
}

// Runs that overlap are read as one, so that no word is read twice. A reading is the keys of their
// exposed words, with a # for each run of others.
data Reading {
  run: Run,
  number: Size,         // Readings that say the same have the same one.
  offsets: List<Size>,  // Where each word starts in it, and where it ends.
}

// What one run says, as a part of a reading.
data Filling { number: Size, start: Size, end: Size }

// For each frame, the runs of a text that stand between its words.
type Between { runs: List<List<Run>>, readings: List<Reading> }

fn Between.new(
  transcript: Transcript,
  nearest: [NearestWords],
  source: Transcript,
  is_exposed: [Bool],
  edit numbers: Map<Text, Size>,
) -> Between {
  runs = nearest_words.runs_between(nearest, source, transcript)
  var readings = List<Reading>()
  for run in joined(runs) {
    var keys = "", offsets: List<Size> = [0]
    for index in run.start..run.end {
      if is_exposed[index] {
        keys.add(transcript.words.keys_of(Run { start: index, end: index + 1 }))
      } else if not keys.ends_with("#") {
        keys.push('#')
      }

      offsets.push(keys.size)
    }

    readings.push(Reading { run, number: numbers.get_or_insert(keys, numbers.size), offsets })
  }

  Between { runs, readings }
}

fn Between.filling(self, run: Run) -> Filling {
  reading = @readings[@readings.partition_point(it => it.run.start <= run.start) - 1]
  Filling {
    number: reading.number,
    start: reading.offsets[run.start - reading.run.start],
    end: reading.offsets[run.end - reading.run.start],
  }
}

// The runs that newly stand in the frame at this index. If the same words stood there less often,
// any copy may be new, unless the alignment follows an old run of this frame to each of them.
fn new_runs(frame: Size, stood: Between, stands: Between, alignment: Alignment) -> List<Run> {
  var counts = Map<Filling, Int>(), found = List<Run>()
  for run in stood.runs[frame] { counts.increment(stood.filling(run)) }

  followed = Set.of(stood.runs[frame].filter_map(run => alignment.follow(run)))
  for filling, runs in stands.runs[frame].group_by(run => stands.filling(run)) {
    if runs.size > (counts.get(filling) else 0) and not runs.all(run => followed.has(run)) {
      found.extend(runs)
    }
  }

  found
}

// The words that newly stand between the nearest words of one of `old_places`, and that the passage
// doesn't withhold or have in doubt.
pub fn newly_between(old_places: [Span], passage: Passage, alignment: Alignment) -> List<Span> {
  var found = List<Span>()
  (before, after) = (alignment.before, alignment.after)
  places = passage.places.map(place => place.span)
  frames = nearest_words.of_places(changed_places(old_places, places, alignment), before)
  if frames.is_empty() { return found }

  var numbers = Map<Text, Size>()
  stood = Between(
    before,
    frames,
    before,
    exposed_words(before, alignment.fates.before, old_places),
    edit numbers,
  )
  stands = Between(
    after,
    frames,
    before,
    exposed_words(after, alignment.fates.after, places),
    edit numbers,
  )

  // A guess is open to its author, so it counts as a wrong one would.
  in_doubt = passage.doubts.filter(doubt => doubt.typed_by is none).map(doubt => doubt.words)
  is_open = exposed_words(after, alignment.fates.after, places + in_doubt)
  by_frame = List.filled_by(frames.size, frame => new_runs(frame, stood, stands, alignment))
  for run in joined(by_frame) {
    first = is_open[run.start..run.end].find(true) else continue
    last = is_open[run.start..run.end].find_last_where(it => it) else first
    found.push(after.words.span_of(Run { start: run.start + first, end: run.start + last + 1 }))
  }

  found
}
