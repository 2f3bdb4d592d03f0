// Says where a part of a text stands in its corrected version, and whether that is sure.
import ./dropped { Dropped }
import ./alignment_diff { Pair }
import ./fates { Fates }
import ./nearest_words { NearestWords, Side }
import ./signs { Touching }
import ./spans { Span }
import ./transcript { Transcript }
import ./word_set { WordSet }
import ./words { Run }

// An old word and a new one are partners if the diff has paired them.
pub type Alignment {
  pub readonly before: Transcript,
  pub readonly after: Transcript,
  pub readonly fates: Fates,
  targets: List<Run>,       // For each old word, its partner, or else the new words where it stood.
  paired: WordSet,          // The old words that have a partner.
  added: WordSet,           // The new words that have none.
  loosely_paired: WordSet,  // The new words that have one, but may only be like it.
  dropped: Dropped,
}

fn targets_of(before: Transcript, after: Transcript, pairs: [Pair]) -> List<Run> {
  var targets = List<Run>(), reached = 0
  for pair in pairs {
    targets.grow_to(pair.before.start, Run { start: reached, end: pair.after.start })
    targets.grow_to(pair.before.end, pair.after)
    reached = pair.after.end
  }

  targets.grow_to(before.words.count(), Run { start: reached, end: after.words.count() })
  targets
}

fn paired_words(before: Transcript, pairs: [Pair]) -> WordSet {
  var is_paired = List.filled(before.words.count(), false)
  for pair in pairs {
    for index in pair.before.start..pair.before.end { is_paired[index] = true }
  }

  WordSet(is_paired)
}

// A paragraph's words are all still in its twin, whatever the diff paired them with. So no word of
// a twin is added, and any other word whose partner is in one is.
fn added_words(before: Transcript, after: Transcript, pairs: [Pair], fates: Fates) -> WordSet {
  var is_added = List.filled(after.words.count(), true)
  for pair in pairs {
    if fates.before[before.paragraph_of(pair.before.start)] is :twin(_) { continue }
    for index in pair.after.start..pair.after.end { is_added[index] = false }
  }

  for paragraph, fate in fates.after {
    if fate is not :twin(_) { continue }

    run = after.paragraph_words(paragraph)
    for index in run.start..run.end { is_added[index] = false }
  }

  WordSet(is_added)
}

// These are the words that were respelled in a paragraph that gets added ones, and those of a
// changed paragraph whose partners are in an unchanged one, which still has them.
fn loosely_paired_words(
  before: Transcript,
  after: Transcript,
  pairs: [Pair],
  fates: Fates,
  added: WordSet,
) -> WordSet {
  var is_loose = List.filled(after.words.count(), false)
  gets_words = after.paragraphs.spans.map(span => added.count_in(after.words.run_in(span)) > 0)
  for pair in pairs {
    is_still_there = fates.before[before.paragraph_of(pair.before.start)].is_unchanged()
    is_respelled = before.words.keys_of(pair.before) != after.words.keys_of(pair.after)
    for index in pair.after.start..pair.after.end {
      paragraph = after.paragraph_of(index)
      is_loose[index] = (is_respelled and gets_words[paragraph])
        or (is_still_there and not fates.after[paragraph].is_unchanged())
    }
  }

  WordSet(is_loose)
}

pub fn Alignment.new(take before: Transcript, take after: Transcript) -> Alignment {
  claim identical(result.before, before) and identical(result.after, after)

  fates = Fates(before, after)
  pairs = alignment_diff.pairs(before, after)
  targets = targets_of(before, after, pairs)
  paired = paired_words(before, pairs)
  added = added_words(before, after, pairs, fates)
  loosely_paired = loosely_paired_words(before, after, pairs, fates, added)
  dropped = Dropped(before, after, pairs, targets, fates)
  Alignment { before, after, fates, targets, paired, added, loosely_paired, dropped }
}

// If a span is `:lost`, this is whatever is now where it stood, which may be nothing.
pub type Placement = sure(Span) | lost(Span)

pub fn Placement.span(self) -> Span {
  match self {
    :sure(span) | :lost(span) => span
  }
}

// Where a span is now, if it's all in one paragraph that has a twin.
fn Alignment.in_twin(self, span: Span) -> Span? {
  index = @before.paragraphs.number_at(span.start) - 1
  :twin(twin) = @fates.before[index] else return none
  (from, to) = (@before.paragraphs.spans[index], @after.paragraphs.spans[twin])
  if from.covers(span) { span.moved(from, to) } else { none }
}

// Where a run of old words is now, if it has gained and lost none, and none is only loosely paired.
pub fn Alignment.follow(self, run: Run) -> Run? {
  if @paired.count_in(run) < run.size() { return none }

  now = Run { start: @targets[run.start].start, end: @targets[run.end - 1].end }
  if @added.count_in(now) > 0 or @loosely_paired.count_in(now) > 0 { none } else { now }
}

// The point before the new word at `index`, where the old span `gone` has left nothing. It's on the
// side of a paragraph break that the rest of its paragraph is.
fn Alignment.point_at(self, index: Size, gone: Span) -> Span {
  found = @after.words.spans
  front = Span { start: @before.paragraphs.around(gone).start, end: gone.start }
  opens_paragraph = index == 0 or @paired.count_in(@before.words.run_in(front)) == 0
  at = if opens_paragraph and index < found.size {
    found[index].start
  } else if index > 0 {
    found[index - 1].end
  } else {
    @after.paragraphs.spans[0].start
  }

  spans.point(at)
}

// If the paragraphs `around` some words were dropped, words and all, this is a point in the
// paragraph directly before where they stood, or at the front of the text the one after.
pub fn Alignment.stand_in(self, words: Span, around: Span) -> Span? {
  @dropped.stand_in(@before.words.run_in(words), around)
}

// A span is sure if its paragraph has a twin, or if each of its words has a partner and not many
// new words have come between them.
pub fn Alignment.place(self, span: Span) -> Placement {
  if @in_twin(span) is some(same) { return :sure(same) }

  old_run = @before.words.run_in(span)
  if old_run.size() == 0 {
    return :lost(
      @point_at(if old_run.start > 0 { @targets[old_run.start - 1].end } else { 0 }, span)
    )
  }

  run = Run { start: @targets[old_run.start].start, end: @targets[old_run.end - 1].end }
  if run.size() == 0 { return :lost(@point_at(run.start, span)) }
  if @paired.count_in(old_run) < old_run.size() or run.size() > 2 * old_run.size() + 2 {
    return :lost(@after.words.span_of(run))
  }

  :sure(@after.span_with(run, @before.edges(span)))
}

// A sure span, with the signs that were added to either end of it. Those that were already there
// aren't taken in, since readers have had them, and an outsider may have typed them.
pub fn Alignment.with_added_signs(self, old_span: Span, new_span: Span) -> Span {
  claim result.covers(new_span)

  Touching(@after.text, new_span).added_since(Touching(@before.text, old_span)).joined_to(new_span)
}

// The same for a repeat that the old text didn't have. All of its signs are taken to be new, unless
// its paragraphs have twins.
pub fn Alignment.with_new_signs(self, span: Span) -> Span {
  have_twins =
    [span.start, span.end].all(at => @fates.after[@after.paragraphs.number_at(at) - 1] is :twin(_))
  if have_twins { span } else { Touching(@after.text, span).joined_to(span) }
}

// Whether a sure span still has its old neighbor, or one word in its stead, on at least one side.
// If not, its words may have been paired with a new copy of them, and the original rewritten.
pub fn Alignment.has_context(self, span: Span) -> Bool {
  if @in_twin(span) is not none { return true }

  run = @before.words.run_in(span)
  (start, end) = (@targets[run.start].start, @targets[run.end - 1].end)
  holds_left = if run.start == 0 {
    start == 0
  } else {
    @is_followed(run.start - 1) and @targets[run.start - 1].end >= start
  }

  holds_right = if run.end == @targets.size {
    end == @after.words.count()
  } else {
    @is_followed(run.end) and @targets[run.end].start <= end
  }

  holds_left or holds_right
}

fn Alignment.is_followed(self, index: Size) -> Bool {
  @paired.has(index) or @targets[index].size() == 1
}

// Where the span's words are now, in each of its paragraphs that has a twin. Those aren't
// additions, and may have moved away from the rest.
pub fn Alignment.parts_in_twins(self, span: Span) -> List<Span> {
  var found = List<Span>()
  for index in @before.paragraphs.number_at(span.start) - 1
      ..@before.paragraphs.number_at(span.end) {
    paragraph = @before.paragraphs.spans[index]
    (start, end) = (max(span.start, paragraph.start), min(span.end, paragraph.end))
    if start < end and @in_twin(Span { start, end }) is some(part) { found.push(part) }
  }

  found
}

// Whether a sure span is still among its old neighbors. At least half of its nearest words have to
// be the same as were there, or respellings of them.
pub fn Alignment.keeps_neighbors(self, old_span: Span, new_span: Span) -> Bool {
  if @in_twin(old_span) is not none { return true }

  (had, has) = (NearestWords(@before, old_span), NearestWords(@after, new_span))
  var count = 0, same = 0
  for side in Side.all {
    for distance in 0..nearest_words.max_on_each_side {
      (was, now) = (had.word(side, distance), has.word(side, distance))
      if was is not none or now is not none { count += 1 }
      if was is some(from) and now is some(to) and @are_partners(from, to) { same += 1 }
    }
  }

  2 * same >= count
}

fn Alignment.are_partners(self, old_index: Size, new_index: Size) -> Bool {
  @paired.has(old_index) and @targets[old_index] == Run { start: new_index, end: new_index + 1 }
}

// All the words on one side of a span, for counting how many were added there. They run outward
// from `edge`.
data Flank { side: Side, edge: Size, in_paragraph: Size, in_text: Size }

fn Flank.new(transcript: Transcript, span: Span, side: Side) -> Flank {
  run = transcript.words.run_in(span)
  paragraph = transcript.words.run_in(transcript.paragraphs.around(span))
  match side {
    :front => Flank {
      side,
      edge: run.start,
      in_paragraph: run.start - paragraph.start,
      in_text: run.start,
    }
    :back => Flank {
      side,
      edge: run.end,
      in_paragraph: paragraph.end - run.end,
      in_text: transcript.words.count() - run.end,
    }
  }
}

// The first `count` of them, after passing over `skipped`.
fn Flank.first(self, count: Size, skipped: Size = 0) -> Run {
  start = if @side is :front { @edge - skipped - count } else { @edge + skipped }
  Run { start, end: start + count }
}

// How many of the first `most` words are in the span's sentence.
fn Flank.count_in_sentence(self, transcript: Transcript, most: Size) -> Size {
  for count in 0..most {
    if transcript.has_sentence_break_before(@first(0, count).start) { return count }
  }

  most
}

// A new word can get a partner by chance, if it's like one that stood nearby. So if the paragraph
// has grown on this side, this looks at what became of the span's old neighbors, and returns how
// many words have come in their place.
fn Alignment.count_disguised(self, was: Flank, now: Flank) -> Size {
  growth = now.in_paragraph - was.in_paragraph
  if growth <= 0 { return 0 }

  room = if was.in_paragraph > 0 { was.in_paragraph } else { was.in_text }
  count = min(nearest_words.max_on_each_side, room)
  neighbors = was.first(count)
  were_pushed_away = growth + count <= now.in_text
    and @before.words.keys_of(neighbors) == @after.words.keys_of(now.first(count, growth))

  // If they were in the next paragraph and still have partners, the two have only been joined.
  have_gone = was.in_paragraph == 0 and @paired.count_in(neighbors) < count
  if were_pushed_away or have_gone { growth } else { 0 }
}

// `is_same` says whether the span's own words are unchanged.
fn Alignment.count_added(self, was: Flank, now: Flank, is_same: Bool) -> Size {
  var count = 0
  while count < now.in_paragraph and @added.has(now.first(1, count).start) { count += 1 }
  if count == 0 { return @count_disguised(was, now) }

  only_replace = count <= was.in_paragraph and @paired.count_in(was.first(count)) == 0
  if not only_replace { count } else if is_same { 0 } else { now.count_in_sentence(@after, count) }
}

// Words that were added right before or after a sure span, in the same paragraph. They may be a
// part of it that the scanner had missed. Those that only replace others count only if the span has
// changed too, and only in its sentence.
pub fn Alignment.added_beside(self, old_span: Span, new_span: Span) -> List<Span> {
  is_same = @before.words.keys_of(@before.words.run_in(old_span))
    == @after.words.keys_of(@after.words.run_in(new_span))
  var found = List<Span>()
  for side in Side.all {
    now = Flank(@after, new_span, side)
    count = @count_added(Flank(@before, old_span, side), now, is_same)
    if count > 0 { found.push(@after.words.span_of(now.first(count))) }
  }

  found
}

// Each run of new words that have no partner.
pub fn Alignment.additions(self) -> List<Span> {
  var found = List<Span>()
  for index, span in @after.words.spans {
    if not @added.has(index) { continue }

    if index > 0 and @added.has(index - 1) {
      found[found.size - 1].end = span.end
    } else {
      found.push(span)
    }
  }

  found
}
