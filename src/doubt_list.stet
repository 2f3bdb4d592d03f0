// The lawyer's list of doubtful matches, in plain sentences that read well aloud.
import ./document { Document }
import ./paragraphs { Paragraphs }
import ./passage { Doubt, Passage }
import ./spans { Span }
import ./words

const max_listed = 200
const max_quoted_words = 20

// "Sam", "Sam and Kit", or "Sam, Kit and Lee".
fn in_words(names: [Text]) -> Text {
  match names {
    [] => "nobody"
    [only] => only
    [.., last] => "{names[..names.size - 1].join(", ")} and {last}"
  }
}

fn quoted(text: Str) -> Text {
  found = words.Words(text)
  if found.count() <= max_quoted_words { return "\"{words.on_one_line(text)}\"" }

  opening = words.on_one_line(text[..found.spans[max_quoted_words - 1].end])
  "\"{opening}\", with {(found.count() - max_quoted_words).with_noun("more word", "more words")},"
}

fn where_is(closed: Span, paragraphs: Paragraphs) -> Text {
  (first, last) = (paragraphs.number_at(closed.start), paragraphs.number_at(closed.end))
  if first == last { "paragraph {first}" } else { "paragraphs {first} to {last}" }
}

fn explanation(doubt: Doubt, text: Str) -> Text {
  if doubt.words.size() == 0 {
    return "The words that were in question have gone from here."
  }

  quote = quoted(doubt.words.of(text))
  match doubt.reason {
    :typed_repeat => "{quote} repeats it."
    :near_repeat => "{quote} is close to its wording."
    :partial_repeat => "{quote} may repeat a part of it."
    :lost => "It couldn't be placed. {quote} is where it was."
    :beside => "{quote} was added next to it."
    :stray => "It couldn't be placed, and {quote} is new, so it may have moved there."
  }
}

fn entry(document: Document, paragraphs: Paragraphs, passage: Passage, doubt: Doubt) -> Text {
  heading = "Doubt {doubt.number}, in {where_is(doubt.closed, paragraphs)}, about {passage.name}."
  closed_to = document.kept_from(passage).filter(name => not doubt.is_open_to(name))
  exception = if doubt.typed_by is some(name) { " Still open to {name}, who typed it." } else { "" }
  "{heading} {explanation(doubt, document.text)} Closed to {in_words(closed_to)}.{exception}"
}

// The doubts come in the order of the text.
pub fn read_out(document: Document) -> Text {
  var all = List<(Size, Doubt)>()
  for index, passage in document.passages {
    for doubt in passage.doubts { all.push((index, doubt)) }
  }

  if all.is_empty() {
    return "No doubts to review in version {document.version}.\n"
  }

  all.sort_by(((_, doubt)) => doubt.words.start)
  paragraphs = Paragraphs(document.text)
  var list = "{all.size.with_noun("doubt", "doubts")} to review in version {document.version}.\n"
  for (index, doubt) in all.first_items(max_listed) {
    list.add("\n{entry(document, paragraphs, document.passages[index], doubt)}\n")
  }

  if all.size > max_listed { list.add("\nThe rest will be listed as you decide these.\n") }
  list
}

expect in_words(["Sam", "Kit", "Lee"]) == "Sam, Kit and Lee" and in_words(["Sam"]) == "Sam"
expect quoted("a\nb") == `"a b"` and quoted("so ".repeat(21)).ends_with(` so", with 1 more word,`)
