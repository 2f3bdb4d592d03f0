// Parts of a text, by position.

// The bytes from `start` up to `end`.
pub data Span { start: Size, end: Size } where start <= end

pub fn Span.size(self) -> Size { @end - @start }

pub fn Span.of(self, text: Str) -> Str { text[@start..@end] }

pub fn Span.covers(self, other: Span) -> Bool { @start <= other.start and other.end <= @end }

// Where this span is once the text at `from`, which covers it, has moved to `to`.
pub fn Span.moved(self, from: Span, to: Span) -> Span {
  require from.covers(self) and from.size() == to.size()

  Span { start: to.start + (@start - from.start), end: to.start + (@end - from.start) }
}

// The smallest span that covers both.
pub fn Span.joined(self, other: Span) -> Span {
  Span { start: min(@start, other.start), end: max(@end, other.end) }
}

// The spans are in order, and don't overlap. Returns the index of the one that covers `part`.
pub fn find_covering(spans: [Span], part: Span) -> Size? {
  after = spans.partition_point(span => span.start <= part.start)
  if after > 0 and spans[after - 1].covers(part) { after - 1 } else { none }
}

// Puts spans in order, and joins those that overlap. Those that only touch stay apart.
pub fn merged(spans: [Span]) -> List<Span> {
  var joined = List<Span>()
  for span in spans.sorted_by(it => it.start) {
    if joined.last() is some(last) and span.start < last.end {
      joined[joined.size - 1] = last.joined(span)
    } else {
      joined.push(span)
    }
  }

  joined
}

// The text before the first gap, between each two, and after the last.
pub fn text_around(text: Str, gaps: [Span]) -> List<Text> {
  var stretches = List<Text>(), from = 0
  for gap in gaps {
    stretches.push(text[from..gap.start])
    from = gap.end
  }

  stretches.push(text[from..])
  stretches
}

pub data Spliced { text: Text, gaps: List<Span> }

// Puts new stretches around the text of each gap, and says where the gaps are then.
pub fn splice(text: Str, gaps: [Span], stretches: [Text]) -> Spliced {
  require stretches.size == gaps.size + 1

  var joined = copy stretches[0], moved = List<Span>()
  for i, gap in gaps {
    start = joined.size
    joined.add(gap.of(text))
    moved.push(Span { start, end: joined.size })
    joined.add(stretches[i + 1])
  }

  Spliced { text: joined, gaps: moved }
}
