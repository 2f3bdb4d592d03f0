// The lawyer's list of doubtful matches, in plain sentences that read well aloud.
import ./document { Document }
import ./paragraphs { Paragraphs }
import ./passage { Doubt, Passage }
import ./spans { Span }
import ./transcript { Transcript }
import ./view
import ./words { Run, on_one_line }

const max_listed = 200
const max_quoted_words = 20

// "Sam", "Sam and Kit", or "Sam, Kit and Eve".
fn in_words(names: [Text]) -> Text {
  match names {
    [] => "nobody"
    [only] => only
    [.., last] => "{names[..names.size - 1].join(", ")} and {last}"
  }
}

fn quoted(transcript: Transcript, span: Span) -> Text {
  run = transcript.words.run_in(span)
  if run.size() <= max_quoted_words { return "\"{on_one_line(span.of(transcript.text))}\"" }

  opening = transcript.words.span_of(Run { ..run, end: run.start + max_quoted_words })
  rest = (run.size() - max_quoted_words).with_noun("more word", "more words")
  "\"{on_one_line(opening.of(transcript.text))}\", with {rest},"
}

// The numbers of the paragraphs that the list gives for a doubt. An assistant may have joined other
// text to a closed paragraph, and that text is open, so the doubt may close only a part of them.
data Location { first: Int, last: Int, is_part: Bool }

fn locate(closed: Span, paragraphs: Paragraphs) -> Location {
  claim every i, paragraph in paragraphs.spans {
    if closed.overlaps(paragraph) { result.first <= i + 1 <= result.last }
  }

  claim every i, paragraph in paragraphs.spans {
    result.is_part or closed.covers(paragraph) == (result.first <= i + 1 <= result.last)
  }

  Location {
    first: paragraphs.number_at(closed.start),
    last: paragraphs.number_at(max(closed.end - 1, closed.start)),
    is_part: paragraphs.around(closed) != closed,
  }
}

fn where_is(location: Location) -> Text {
  Location { first, last, is_part } = location
  named = if first == last { "paragraph {first}" } else { "paragraphs {first} to {last}" }
  if is_part { "part of {named}" } else { named }
}

fn closed_to(document: Document, passage: Passage, doubt: Doubt) -> List<Text> {
  claim every reader in document.readers {
    result.has(reader.name)
      == not (passage.open_to.has(reader.name) or doubt.typed_by == reader.name)
  }

  document.withheld_from(passage).filter(name => not doubt.is_open_to(name))
}

// Every paragraph that the list says is closed to a reader is inside one of that reader's gaps.
pub proof fn listed_paragraphs_are_closed(
  document: Document,
  passage: Passage,
  doubt: Doubt,
  reader: Text,
  paragraphs: Paragraphs,
) {
  require document.passages.has(passage) and passage.doubts.has(doubt)

  claim if locate(doubt.closed, paragraphs) returns location
      and closed_to(document, passage, doubt) returns names
      and view.gaps(document, reader) returns gaps {
    if names.has(reader) and not location.is_part {
      every i, paragraph in paragraphs.spans {
        if location.first <= i + 1 <= location.last { spans.is_covered(paragraph, gaps) }
      }
    }
  }
}

fn explanation(doubt: Doubt, transcript: Transcript) -> Text {
  if doubt.words.size() == 0 {
    return "The words that were in question have gone from here."
  }

  quote = quoted(transcript, doubt.words)
  match doubt.reason {
    :typed_repeat => "{quote} repeats it."
    :near_repeat => "{quote} is close to its wording."
    :partial_repeat => "{quote} may repeat a part of it."
    :lost => "It couldn't be placed. {quote} is where it was."
    :beside => "{quote} was added next to it."
    :stray => "It couldn't be placed, and {quote} is new, so it may have moved there."
    :between => "{quote} now stands between the words that were around it."
  }
}

fn has_word(transcript: Transcript, start: Size, end: Size) -> Bool {
  start < end and transcript.words.run_in(Span { start, end }).size() > 0
}

// Whether any word of the span, or a part of one, is outside the gaps, which are in order.
fn shows_any_word(transcript: Transcript, span: Span, gaps: [Span]) -> Bool {
  var from = span.start
  for gap in gaps[gaps.partition_point(it => it.end <= span.start)..] {
    if gap.start >= span.end { break }
    if has_word(transcript, from, gap.start) { return true }
    from = gap.end
  }

  has_word(transcript, from, span.end)
}

fn entry(document: Document, transcript: Transcript, passage: Passage, doubt: Doubt) -> Text {
  location = locate(doubt.closed, transcript.paragraphs)
  heading = "Doubt {doubt.number}, in {where_is(location)}, about {passage.name}."
  readers = in_words(closed_to(document, passage, doubt))
  "{heading} {explanation(doubt, transcript)} Closed to {readers}."
}

// The doubts come in the order of the text.
pub fn read_out(document: Document) -> Text {
  var all = List<(Size, Doubt)>()
  for index, passage in document.passages {
    for doubt in passage.doubts { all.push((index, doubt)) }
  }

  if all.is_empty() {
    return "No doubts to review in version {document.version}.\n"
  }

  all.sort_by(((_, doubt)) => doubt.words.start)
  transcript = Transcript(document.text)
  var list = "{all.size.with_noun("doubt", "doubts")} to review in version {document.version}.\n"
  var gaps = Map<Text, List<Span>>()  // Those of each assistant who typed a doubt's words.
  for (index, doubt) in all.first_items(max_listed) {
    list.add("\n{entry(document, transcript, document.passages[index], doubt)}")

    // Another passage or doubt may hide the words from their author, or they may have gone.
    if doubt.typed_by is some(name) {
      hidden = gaps.get_or_insert_by(name, () => view.gaps(document, name))
      if shows_any_word(transcript, doubt.words, hidden) {
        list.add(" Still open to {name}, who typed it.")
      }
    }

    list.add("\n")
  }

  if all.size > max_listed { list.add("\nThe rest will be listed as you decide these.\n") }
  list
}

expect in_words(["Sam", "Kit", "Eve"]) == "Sam, Kit and Eve" and in_words(["Sam"]) == "Sam"
expect quoted(Transcript("a\nb"), Span { start: 0, end: 3 }) == `"a b"`

expect quoted(Transcript("so ".repeat(21)), Span { start: 0, end: 62 })
  .ends_with(` so", with 1 more word,`)
