// Parts of a text, by position.

// The bytes from `start` up to `end`.
pub data Span { start: Size, end: Size } where start <= end

pub fn point(at: Size) -> Span { Span { start: at, end: at } }

pub fn Span.size(self) -> Size { @end - @start }

pub fn Span.of(self, text: Str) -> Str { text[@start..@end] }

pub fn Span.covers(self, other: Span) -> Bool {
  // Most claims about what is hidden use this, so a slip in it would change them too.
  claim if other.start < other.end {
    result == every at in other.start..other.end { @start <= at < @end }
  }

  @start <= other.start and other.end <= @end
}

pub spec fn Span.overlaps(self, other: Span) -> Bool { @start < other.end and other.start < @end }

// Where this span is once the text at `from`, which covers it, has moved to `to`.
pub fn Span.moved(self, from: Span, to: Span) -> Span {
  require from.covers(self) and from.size() == to.size()

  Span { start: to.start + (@start - from.start), end: to.start + (@end - from.start) }
}

// The smallest span that covers both.
pub fn Span.joined(self, other: Span) -> Span {
  Span { start: min(@start, other.start), end: max(@end, other.end) }
}

// The spans are in order, and don't overlap. Returns the index of the one that covers `part`.
pub fn find_covering(spans: [Span], part: Span) -> Size? {
  claim if result is some(index) { index < spans.size and spans[index].covers(part) }
  claim if in_order(spans) and is_covered(part, spans) { result is not none }

  after = spans.partition_point(span => span.start <= part.start)
  if after > 0 and spans[after - 1].covers(part) { after - 1 } else { none }
}

pub spec fn in_order(spans: [Span]) -> Bool {
  every i in 0..spans.size {
    every j in 0..i { spans[j].end <= spans[i].start }
  }
}

pub spec fn is_covered(part: Span, spans: [Span]) -> Bool {
  any span in spans { span.covers(part) }
}

pub spec fn is_bridged(at: Int, whole: Span, parts: [Span]) -> Bool {
  any part in parts { part.start < at < part.end and whole.covers(part) }
}

// The parts leave no byte of `whole` out, and no place between two bytes where it could be cut.
pub spec fn is_made_of(whole: Span, parts: [Span]) -> Bool {
  (any part in parts { part.start == whole.start and whole.covers(part) })
    and (any part in parts { part.end == whole.end and whole.covers(part) })
    and every at in whole.start + 1..whole.end { is_bridged(at, whole, parts) }
}

// Puts spans in order, and joins those that overlap. Those that only touch stay apart.
pub fn merged(spans: [Span]) -> List<Span> {
  claim in_order(result)
  claim every span in spans { is_covered(span, result) }
  claim every whole in result { is_made_of(whole, spans) }

  var joined = List<Span>()
  sorted = spans.sorted_by(it => it.start)
  for at, span in sorted {
    invariant every i in 0..at { is_covered(sorted[i], joined) }
    invariant every whole in joined { is_made_of(whole, spans) }
    invariant if joined.size > 0 {
      at > 0 and joined[joined.size - 1].start <= sorted[at - 1].start
    }

    if joined.last() is some(last) and span.start < last.end {
      joined[joined.size - 1] = last.joined(span)
    } else {
      joined.push(span)
    }
  }

  joined
}

// Whether each stretch is exactly the text between two gaps, or before the first or after the last.
pub spec fn are_around(stretches: [Text], text: Str, gaps: [Span]) -> Bool {
  stretches.size == gaps.size + 1 and every i in 0..stretches.size {
    start = if i == 0 { 0 } else { gaps[i - 1].end }
    end = if i == gaps.size { text.size } else { gaps[i].start }
    start <= end <= text.size and stretches[i].bytes == text.bytes[start..end]
  }
}

// The text before the first gap, between each two, and after the last.
pub fn text_around(text: Str, gaps: [Span]) -> List<Text> {
  claim are_around(result, text, gaps)

  var stretches = List<Text>(), from = 0
  for gap in gaps {
    stretches.push(text[from..gap.start])
    from = gap.end
  }

  stretches.push(text[from..])
  stretches
}

pub data Spliced { text: Text, gaps: List<Span> }

pub spec fn reads_same(a: Str, in_a: Span, b: Str, in_b: Span) -> Bool {
  in_a.end <= a.size
    and in_b.end <= b.size
    and a.bytes[in_a.start..in_a.end] == b.bytes[in_b.start..in_b.end]
}

// Puts new stretches around the text of each gap, and says where the gaps are then.
pub fn splice(text: Str, gaps: [Span], stretches: [Text]) -> Spliced {
  require stretches.size == gaps.size + 1
  claim result.gaps.size == gaps.size and in_order(result.gaps)
  claim are_around(stretches, result.text, result.gaps)
  claim every i in 0..gaps.size { reads_same(text, gaps[i], result.text, result.gaps[i]) }

  var joined = copy stretches[0], moved = List<Span>()
  for i, gap in gaps {
    start = joined.size
    joined.add(gap.of(text))
    moved.push(Span { start, end: joined.size })
    joined.add(stretches[i + 1])
  }

  Spliced { text: joined, gaps: moved }
}
