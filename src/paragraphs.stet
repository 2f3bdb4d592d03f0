// A text's paragraphs, which blank lines separate. A scan's single line breaks don't end one.
import unicode
import ./spans { Span }

pub type Paragraphs { pub readonly spans: List<Span> }
  claim spans.in_order(@spans) and every paragraph in @spans { paragraph.start < paragraph.end }

pub fn Paragraphs.new(text: Str) -> Paragraphs {
  var found = List<Span>(), line_start = 0, follows_blank = true
  for line in text.split('\n') {
    invariant every paragraph in found { paragraph.start < paragraph.end <= line_start }

    (indent, rest) = unicode.split_prefix_where(line, c => c.is_space())
    start = line_start + indent.size
    span = Span { start, end: start + unicode.trim_where(rest, c => c.is_space()).size }
    line_start += line.size + 1

    if span.size() > 0 {
      if follows_blank { found.push(span) } else { found[found.size - 1].end = span.end }
    }

    follows_blank = span.size() == 0
  }

  Paragraphs { spans: found }
}

pub fn has_any(text: Str) -> Bool { not unicode.trim_where(text, c => c.is_space()).is_empty() }

// Paragraphs are numbered from 1.
pub fn Paragraphs.numbered(self, number: Int) -> Span? {
  if number >= 1 { @spans.get(number - 1) } else { none }
}

// The number of the last paragraph that starts at or before this position, or else 1.
pub fn Paragraphs.number_at(self, position: Size) -> Int {
  claim 1 <= result <= max(@spans.size, 1)
  claim every i in 1..@spans.size { (i < result) == (@spans[i].start <= position) }

  max(@spans.partition_point(span => span.start <= position), 1)
}

// The span covers a paragraph, and all of each one that it has any part of.
pub spec fn Paragraphs.are_whole_in(self, span: Span) -> Bool {
  (any paragraph in @spans { span.covers(paragraph) })
    and every paragraph in @spans { span.covers(paragraph) or not span.overlaps(paragraph) }
}

// The whole of each paragraph that the span reaches. The text has to have one.
pub fn Paragraphs.around(self, span: Span) -> Span {
  claim result.covers(span) and @are_whole_in(result)

  // It takes in no other paragraph, apart from the one at its start.
  claim every i, paragraph in @spans {
    if result.overlaps(paragraph) { span.overlaps(paragraph) or i + 1 == @number_at(span.start) }
  }

  first = @spans[@number_at(span.start) - 1]
  last = @spans[@number_at(max(span.end - 1, span.start)) - 1]
  span.joined(first).joined(last)
}

fn texts(text: Str) -> List<Str> { Paragraphs(text).spans.map(span => span.of(text)) }

expect texts("\n One\ntwo. \r\n \r\nThree\n\n\n") == ["One\ntwo.", "Three"]
expect texts("a\n\u{a0}\u{c}\nb") == ["a", "b"]
expect texts(" \n").is_empty()
expect Paragraphs(" a\n\nb").number_at(0) == 1 and Paragraphs(" a\n\nb").number_at(4) == 2

test "has_any says whether there is a paragraph" (text: Text) {
  expect has_any(text) != texts(text).is_empty()
}

// The proofs about paragraphs take `Paragraphs.new` at its word, so this compares it with a model.
type Line = blank | spaces | words | indented | quoted

table line_text(line: Line) -> Str {
  :blank    => ""
  :spaces   => " \u{a0}\r"
  :words    => "Él vino."
  :indented => "\t1. So\u{2003}\r"
  :quoted   => "* \" *"
}

test "a paragraph is a run of lines that aren't blank, without the spaces around it" (
  lines: List<Line>,
) {
  runs = lines.split_where(line => line is :blank | :spaces).filter(run => not run.is_empty())
  expected = runs.map(run => copy unicode.trim(run.map(line_text).join("\n")))
  expect texts(lines.map(line_text).join("\n")).map(text => copy text) == expected
}
