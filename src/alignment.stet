// Says where a part of a text stands in its corrected version, and whether that is sure.
import ./pairing
import ./spans { Span }
import ./transcript { Transcript }
import ./words { Run }

pub type Alignment {
  pub readonly before: Transcript,
  pub readonly after: Transcript,
  targets: List<Run>,  // For each old word, its partner, or else the new words where it stood.
  paired_before: List<Size>,  // For each old word and for the end, how many earlier words have one.
  is_added: List<Bool>,  // For each new word, whether it has no partner.
  kept: Map<Size, Size>,  // The new index of each paragraph that is unchanged, wherever it went.
}

// Each paragraph's index by its text, or none if several have that text.
fn by_text(transcript: Transcript) -> Map<Text, Size?> {
  var indexes = Map<Text, Size?>()
  for index, span in transcript.paragraphs.spans {
    text = span.of(transcript.text)
    indexes[text] = if indexes.has(text) { none } else { index }
  }

  indexes
}

fn kept_paragraphs(before: Transcript, after: Transcript) -> Map<Size, Size> {
  new_indexes = by_text(after)
  var kept = Map<Size, Size>()
  for text, index in by_text(before) {
    if index is some(from) and new_indexes.get(text) is some(some(to)) { kept[from] = to }
  }

  kept
}

pub fn Alignment.new(take before: Transcript, take after: Transcript) -> Alignment {
  var targets = List<Run>(), is_added = List.filled(after.words.count(), true), reached = 0
  var is_paired = List.filled(before.words.count(), false)
  for pair in pairing.pairs(before, after) {
    targets.grow_to(pair.before.start, Run { start: reached, end: pair.after.start })
    targets.grow_to(pair.before.end, pair.after)
    for index in pair.before.start..pair.before.end { is_paired[index] = true }
    for index in pair.after.start..pair.after.end { is_added[index] = false }
    reached = pair.after.end
  }

  targets.grow_to(before.words.count(), Run { start: reached, end: after.words.count() })

  var paired_before: List<Size> = [0]
  for index, has_partner in is_paired {
    paired_before.push(paired_before[index] + if has_partner { 1 } else { 0 })
  }

  kept = kept_paragraphs(before, after)
  for _, index in kept {
    run = after.words.run_in(after.paragraphs.spans[index])
    for word in run.start..run.end { is_added[word] = false }
  }

  Alignment { before, after, targets, paired_before, is_added, kept }
}

// If a span is `:lost`, this is whatever is now where it stood, which may be nothing.
pub type Placement = sure(Span) | lost(Span)

pub fn Placement.span(self) -> Span {
  match self {
    :sure(span) | :lost(span) => span
  }
}

fn Alignment.in_kept_paragraph(self, span: Span) -> Span? {
  index = @before.paragraphs.number_at(span.start) - 1
  to = @after.paragraphs.spans[try @kept.get(index)]
  from = @before.paragraphs.spans[index]
  if from.covers(span) { span.moved(from, to) } else { none }
}

fn Alignment.paired_in(self, run: Run) -> Int {
  @paired_before[run.end] - @paired_before[run.start]
}

// The point before the new word at `index`, where the old words `gone` have left nothing. It's on
// the side of a paragraph break that they were.
fn Alignment.point_at(self, index: Size, gone: Run) -> Span {
  found = @after.words.spans
  opened_paragraph = index == 0 or @before.has_paragraph_break_before(gone.start)
  at = if opened_paragraph and index < found.size {
    found[index].start
  } else if index > 0 {
    found[index - 1].end
  } else {
    0
  }

  Span { start: at, end: at }
}

// A span is sure if its paragraph is unchanged, or if each of its words has a partner and not many
// new words have come between them.
pub fn Alignment.place(self, span: Span) -> Placement {
  if @in_kept_paragraph(span) is some(same) { return :sure(same) }

  old_run = @before.words.run_in(span)
  if old_run.size() == 0 {
    return :lost(
      @point_at(if old_run.start > 0 { @targets[old_run.start - 1].end } else { 0 }, old_run)
    )
  }

  run = Run { start: @targets[old_run.start].start, end: @targets[old_run.end - 1].end }
  if run.size() == 0 { return :lost(@point_at(run.start, old_run)) }
  if @paired_in(old_run) < old_run.size() or run.size() > 2 * old_run.size() + 2 {
    return :lost(@after.words.span_of(run))
  }

  :sure(@after.span_with(run, @before.edges(span)))
}

// Whether a sure span still has its old neighbor, or one word in its stead, on at least one side.
// If not, its words may have been paired with a new copy of them, and the original rewritten.
pub fn Alignment.has_context(self, span: Span) -> Bool {
  if @in_kept_paragraph(span) is not none { return true }

  run = @before.words.run_in(span)
  (start, end) = (@targets[run.start].start, @targets[run.end - 1].end)
  holds_left = if run.start == 0 {
    start == 0
  } else {
    @is_followed(run.start - 1) and @targets[run.start - 1].end >= start
  }

  holds_right = if run.end == @targets.size {
    end == @is_added.size
  } else {
    @is_followed(run.end) and @targets[run.end].start <= end
  }

  holds_left or holds_right
}

fn Alignment.is_followed(self, index: Size) -> Bool {
  @paired_in(Run { start: index, end: index + 1 }) == 1 or @targets[index].size() == 1
}

// Where the span's words are now, in each of its paragraphs that is unchanged. Those aren't
// additions, and may have moved away from the rest.
pub fn Alignment.kept_parts(self, span: Span) -> List<Span> {
  var found = List<Span>()
  for index in @before.paragraphs.number_at(span.start) - 1
      ..@before.paragraphs.number_at(span.end) {
    paragraph = @before.paragraphs.spans[index]
    (start, end) = (max(span.start, paragraph.start), min(span.end, paragraph.end))
    if start < end and @in_kept_paragraph(Span { start, end }) is some(part) { found.push(part) }
  }

  found
}

// Words that were added right before or after a sure span, in the same sentence. They may be a part
// of it that the scanner had missed. If the span is unchanged, words that replace others don't
// count.
pub fn Alignment.added_beside(self, old_span: Span, new_span: Span) -> List<Span> {
  (old_run, run) = (@before.words.run_in(old_span), @after.words.run_in(new_span))
  var start = run.start, end = run.end, found = List<Span>()
  while start > 0 and @is_added[start - 1] and not @after.has_sentence_break_before(start) {
    start -= 1
  }

  while end < @is_added.size and @is_added[end] and not @after.has_sentence_break_before(end) {
    end += 1
  }

  is_same = @before.words.keys_of(old_run) == @after.words.keys_of(run)
  if start < run.start
      and not (is_same and @were_dropped(old_run.start - (run.start - start), old_run.start)) {
    found.push(@after.words.span_of(Run { start, end: run.start }))
  }

  if end > run.end and not (is_same and @were_dropped(old_run.end, old_run.end + (end - run.end))) {
    found.push(@after.words.span_of(Run { start: run.end, end }))
  }

  found
}

// Whether there were old words from `start` up to `end`, and none has a partner.
fn Alignment.were_dropped(self, start: Int, end: Int) -> Bool {
  start >= 0 and end <= @targets.size and @paired_in(Run { start, end }) == 0
}

// Each run of new words that have no partner.
pub fn Alignment.additions(self) -> List<Span> {
  var found = List<Span>()
  for index, span in @after.words.spans {
    if not @is_added[index] { continue }

    if index > 0 and @is_added[index - 1] {
      found[found.size - 1].end = span.end
    } else {
      found.push(span)
    }
  }

  found
}
