// The paragraphs that a correction dropped, and which paragraph stands in for each. A diff of words
// can't tell by itself, since it may pair a dropped paragraph's words with those of its neighbors.
import ./alignment_diff { Pair }
import ./fates { Fates }
import ./spans { Span }
import ./transcript { Transcript }
import ./word_set { WordSet }
import ./words { Run }

pub type Dropped {
  stretches: List<Span> = [],  // Each run of dropped paragraphs, in the old text.
  stand_ins: List<Span> = [],  // For each, a point at the edge of the new paragraph beside it.
  survivors: WordSet,
}

// The old words that have a partner outside the paragraphs that have twins.
fn survivors_of(before: Transcript, after: Transcript, pairs: [Pair], fates: Fates) -> WordSet {
  var survives = List.filled(before.words.count(), false)
  for pair in pairs {
    if fates.after[after.paragraph_of(pair.after.start)] is :twin(_) { continue }
    for index in pair.before.start..pair.before.end { survives[index] = true }
  }

  WordSet(survives)
}

// The words of each new paragraph that the old text didn't have, or had fewer times.
fn rewritten_runs(after: Transcript, fates: Fates) -> List<Run> {
  var found = List<Run>()
  for index, fate in fates.after {
    if fate is :more { found.push(after.paragraph_words(index)) }
  }

  found.filter(run => run.size() > 0)
}

// Whether the run lies inside one of `in_order`, or takes in the whole of one.
fn nests_with_any(run: Run, in_order: [Run]) -> Bool {
  next = in_order.partition_point(it => it.start <= run.start)
  in_order[max(next - 1, 0)..min(next + 1, in_order.size)].any(
    it => (it.start <= run.start and run.end <= it.end)
      or (run.start <= it.start and it.end <= run.end)
  )
}

// The end of the last of the first `count` paragraphs, or with none the start of the text.
fn point_after(transcript: Transcript, count: Size) -> Span {
  all = transcript.paragraphs.spans
  spans.point(if count > 0 { all[count - 1].end } else { all[0].start })
}

fn Dropped.add(edit self, paragraph: Span, stand_in: Span, follows_dropped: Bool) {
  if follows_dropped and @stand_ins.last() == stand_in {
    @stretches[@stretches.size - 1].end = paragraph.end
  } else {
    @stretches.push(paragraph)
    @stand_ins.push(stand_in)
  }
}

// A paragraph is still there if it has a twin, or if its words' `targets` are a copy of it, lie
// inside a rewritten paragraph or take in the whole of one. But a few partners that reach into
// another's twin are only there by chance.
pub fn Dropped.new(
  before: Transcript,
  after: Transcript,
  pairs: [Pair],
  targets: [Run],
  fates: Fates,
) -> Dropped {
  rewritten = rewritten_runs(after, fates)
  var found = Dropped { survivors: survivors_of(before, after, pairs, fates) }
  var follows_dropped = false
  var passed = 0  // The new paragraphs up to the last old one that is still there, in order.
  for index, paragraph in before.paragraphs.spans {
    var is_there = fates.before[index] is :twin(_), reached = passed
    (text, words) = (paragraph.of(before.text), before.words.run_in(paragraph))
    if words.size() > 0 and targets[words.start].start < targets[words.end - 1].end {
      run = Run { start: targets[words.start].start, end: targets[words.end - 1].end }
      (first, last) = (after.paragraph_of(run.start), after.paragraph_of(run.end - 1))
      is_chance = (fates.after[first] is :twin(_) or fates.after[last] is :twin(_))
        and 2 * found.survivors.count_in(words) < words.size()
      if fates.before[index] is :twin(to) {
        if first <= to <= last { reached = to + 1 }
      } else if after.paragraphs.spans[first].of(after.text) == text
          or (nests_with_any(run, rewritten) and not is_chance) {
        is_there = true
        reached = last + 1
      }
    }

    is_next = after.paragraphs.spans.get(passed)?.of(after.text) == text
    passed = if is_next { passed + 1 } else { reached }
    if not is_there {
      found.add(paragraph, point_after(after, passed), follows_dropped)
    }

    follows_dropped = not is_there
  }

  found
}

pub fn Dropped.stand_in(self, words: Run, around: Span) -> Span? {
  if @survivors.count_in(words) > 0 { return none }
  @stand_ins[try spans.find_covering(@stretches, around)]
}
