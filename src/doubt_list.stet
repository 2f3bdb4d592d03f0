// The lawyer's list of doubtful matches, in plain sentences that read well aloud.
import ./document { Document }
import ./paragraphs { Paragraphs }
import ./passage { Doubt, Passage }
import ./spans { Span }
import ./transcript { Transcript }
import ./words { Run, on_one_line }

const max_listed = 200
const max_quoted_words = 20

// "Sam", "Sam and Kit", or "Sam, Kit and Lee".
fn in_words(names: [Text]) -> Text {
  match names {
    [] => "nobody"
    [only] => only
    [.., last] => "{names[..names.size - 1].join(", ")} and {last}"
  }
}

fn quoted(transcript: Transcript, span: Span) -> Text {
  run = transcript.words.run_in(span)
  if run.size() <= max_quoted_words { return "\"{on_one_line(span.of(transcript.text))}\"" }

  opening = transcript.words.span_of(Run { ..run, end: run.start + max_quoted_words })
  rest = (run.size() - max_quoted_words).with_noun("more word", "more words")
  "\"{on_one_line(opening.of(transcript.text))}\", with {rest},"
}

// An assistant may have joined other text to a closed paragraph, and that text is open.
fn where_is(closed: Span, paragraphs: Paragraphs) -> Text {
  (first, last) = (paragraphs.number_at(closed.start), paragraphs.number_at(closed.end))
  named = if first == last { "paragraph {first}" } else { "paragraphs {first} to {last}" }
  if paragraphs.around(closed) == closed { named } else { "part of {named}" }
}

fn explanation(doubt: Doubt, transcript: Transcript) -> Text {
  if doubt.words.size() == 0 {
    return "The words that were in question have gone from here."
  }

  quote = quoted(transcript, doubt.words)
  match doubt.reason {
    :typed_repeat => "{quote} repeats it."
    :near_repeat => "{quote} is close to its wording."
    :partial_repeat => "{quote} may repeat a part of it."
    :lost => "It couldn't be placed. {quote} is where it was."
    :beside => "{quote} was added next to it."
    :stray => "It couldn't be placed, and {quote} is new, so it may have moved there."
  }
}

fn entry(document: Document, transcript: Transcript, passage: Passage, doubt: Doubt) -> Text {
  heading = "Doubt {doubt.number}, in {where_is(doubt.closed, transcript.paragraphs)}, about {passage.name}."
  closed_to = document.kept_from(passage).filter(name => not doubt.is_open_to(name))
  exception = if doubt.typed_by is some(name) { " Still open to {name}, who typed it." } else { "" }
  "{heading} {explanation(doubt, transcript)} Closed to {in_words(closed_to)}.{exception}"
}

// The doubts come in the order of the text.
pub fn read_out(document: Document) -> Text {
  var all = List<(Size, Doubt)>()
  for index, passage in document.passages {
    for doubt in passage.doubts { all.push((index, doubt)) }
  }

  if all.is_empty() {
    return "No doubts to review in version {document.version}.\n"
  }

  all.sort_by(((_, doubt)) => doubt.words.start)
  transcript = Transcript(document.text)
  var list = "{all.size.with_noun("doubt", "doubts")} to review in version {document.version}.\n"
  for (index, doubt) in all.first_items(max_listed) {
    list.add("\n{entry(document, transcript, document.passages[index], doubt)}\n")
  }

  if all.size > max_listed { list.add("\nThe rest will be listed as you decide these.\n") }
  list
}

expect in_words(["Sam", "Kit", "Lee"]) == "Sam, Kit and Lee" and in_words(["Sam"]) == "Sam"
expect quoted(Transcript("a\nb"), Span { start: 0, end: 3 }) == `"a b"`

expect quoted(Transcript("so ".repeat(21)), Span { start: 0, end: 62 })
  .ends_with(` so", with 1 more word,`)
