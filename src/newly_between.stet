// The rule about nearest words. Say that "HIV test result: negative" has its result withheld, and
// is corrected to "Flu test result: negative" and "HIV test result: positive". The alignment
// follows "negative" into the line that is only like its own, so this rule has to find "positive".
import ./alignment { Alignment }
import ./changed_places
import ./excerpts { Excerpt, Excerpts, Source }
import ./fates { Fate }
import ./nearest_words
import ./passage { Passage }
import ./spans { Span }
import ./transcript { Transcript }
import ./words { Run }

// The words that newly stand between the nearest words of one of `old_places`. The passage has
// already been carried into the new text.
pub fn find(old_places: [Span], passage: Passage, alignment: Alignment) -> List<Span> {
  (before, after, fates) = (alignment.before, alignment.after, alignment.fates)
  places = passage.places.map(place => place.span)

  // 1. Take the nearest words of each place whose paragraph has changed.
  nearest = nearest_words.of_places(changed_places.among(old_places, places, alignment), before)
  if nearest.is_empty() { return [] }

  // 2. Find what stood between those words anywhere in the old text, and what stands there now.
  stood = nearest_words.runs_between(nearest, before, before)
  stands = nearest_words.runs_between(nearest, before, after)

  // 3. Work out what each of those runs says, apart from the passage and any unchanged paragraph.
  (had, has) =
    (exposed_words(before, fates.before, old_places), exposed_words(after, fates.after, places))
  (said, says) = excerpts.of_both(
    Source { words: before.words, stretches: joined(stood), is_compared: had },
    Source { words: after.words, stretches: joined(stands), is_compared: has },
  )

  // 4. Pick out the runs that are new. Each place's nearest words are judged by themselves.
  new = List.filled_by(nearest.size, i => new_runs(stood[i], said, stands[i], says, alignment))

  // 5. Trim off the words that are withheld or in doubt already, or in an unchanged paragraph. A
  // guess is open to its author, so it counts as a wrong one would.
  in_doubt = passage.doubts.filter(doubt => doubt.typed_by is none).map(doubt => doubt.words)
  is_exposed = exposed_words(after, fates.after, places + in_doubt)
  joined(new).filter_map(run => after.words.span_of(try trimmed(run, is_exposed)))
}

// For each word, whether it's in a changed paragraph and outside the `hidden` spans.
fn exposed_words(transcript: Transcript, fates: [Fate], hidden: [Span]) -> List<Bool> {
  var is_exposed = List.filled(transcript.words.count(), false)
  for paragraph, fate in fates {
    if fate.is_unchanged() { continue }

    run = transcript.paragraph_words(paragraph)
    for index in run.start..run.end { is_exposed[index] = true }
  }

  for span in spans.merged(hidden) {
    run = transcript.words.run_in(span)
    for index in run.start..run.end { is_exposed[index] = false }
  }

  is_exposed
}

// Puts runs in order, and joins those that overlap.
fn joined(lists: [List<Run>]) -> List<Run> {
  var ends = Map<Size, Size>(), found = List<Run>()
  for runs in lists {
    for run in runs { ends[run.start] = max(run.end, ends.get(run.start) else 0) }
  }

  for (start, end) in ends.map((start, end) => (start, end)).sorted() {
    if found.last() is some(last) and start < last.end {
      found[found.size - 1].end = max(last.end, end)
    } else {
      found.push(Run { start, end })
    }
  }

  found
}

// Runs are new if more of them say something than said it before. Any of those may be the extra
// one, so all count, unless the alignment follows an old run to each, as when they're respelled.
fn new_runs(
  stood: [Run],
  said: Excerpts,
  stands: [Run],
  says: Excerpts,
  alignment: Alignment,
) -> List<Run> {
  var counts = Map<Excerpt, Int>(), found = List<Run>()
  for run in stood { counts.increment(said.of(run)) }

  followed = Set.of(stood.filter_map(run => alignment.follow(run)))
  for excerpt, runs in stands.group_by(run => says.of(run)) {
    if runs.size > (counts.get(excerpt) else 0) and not runs.all(run => followed.has(run)) {
      found.extend(runs)
    }
  }

  found
}

// The run from its first exposed word to its last, if it has any.
fn trimmed(run: Run, is_exposed: [Bool]) -> Run? {
  first = try is_exposed[run.start..run.end].find(true)
  last = try is_exposed[run.start..run.end].find_last_where(it => it)
  Run { start: run.start + first, end: run.start + last + 1 }
}
