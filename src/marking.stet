// How the lawyer marks a passage. She quotes it, since she can't point at it.
import error
import json { Json }
import ./document { Document, Name, Title, Transcription }
import ./passage { Kind, Passage }
import ./repeats
import ./spans { Span }
import ./transcript { Transcript }
import ./words { Run }

const max_passages = 200

// The words `quote`, or everything from there to the next `through`. With `paragraph`, it starts at
// the first `quote` in that paragraph.
pub data Selection is Json {
  quote: Transcription,
  through: Transcription? = none,
  paragraph: Int? = none,
}

fn not_in_text(reason: error.Sentence) -> error.Error {
  error.new(422, reason, code: "not_in_text")
}

fn Selection.opening(self, transcript: Transcript, quote: Transcript) -> Run {
  var found = transcript.words.find(quote.words)
  if @paragraph is some(number) {
    found.retain(
      run => transcript.paragraphs.number_at(transcript.words.span_of(run).start) == number
    )
  } else if @through is not none and found.size > 1 {
    fail error.new(
      422,
      "The quote occurs more than once. Say which paragraph it starts in.",
      code: "ambiguous",
    )
  }

  found.first() else fail not_in_text("The quote wasn't found.")
}

pub fn Selection.locate(self, transcript: Transcript) -> Span {
  quote = Transcript(@quote)
  opening = @opening(transcript, quote)
  span = transcript.span_like(opening, quote)
  through = Transcript(@through else return span)
  closing = transcript.words.find(through.words).first_where(run => run.start >= opening.end)
    else fail not_in_text("The closing words weren't found after the quote.")
  span.joined(transcript.span_like(closing, through))
}

// The readers who aren't named. A misheard name is refused, since it would leave a reader out.
fn readers_except(document: Document, withheld_from: [Name]) -> List<Text> {
  if not withheld_from.all(name => document.has_reader(name)) {
    fail error.new(
      422,
      "One of those names isn't a reader of this document.",
      code: "unknown_reader",
    )
  }

  document.readers.filter(reader => not withheld_from.has(reader.name)).map(reader => reader.name)
}

pub data NewPassage is Json {
  name: Title,
  kind: Kind? = none,
  at: Selection,
  withheld_from: List<Name>? = none,  // If this is left out, it's withheld from everyone.
}

// Returns the new passage's number.
pub fn mark(edit document: Document, new: NewPassage) -> Int {
  if document.passages.size >= max_passages {
    fail error.conflict("This document has too many passages.", code: "too_many")
  }

  transcript = Transcript(document.text)
  span = new.at.locate(transcript)
  open_to = if new.withheld_from is some(names) {
    readers_except(document, names)
  } else {
    List<Text>()
  }

  document.passages_made += 1

  var marked = Passage { number: document.passages_made, name: new.name, kind: new.kind, open_to }
  marked.add_place(span)
  marked.learn(if new.at.through is none { new.at.quote } else { span.of(document.text) })
  document.passages.push(marked)
  repeats.restrict(edit document, document.passages.size - 1, transcript)
  document.passages_made
}

pub fn withhold_from(edit document: Document, number: Int, names: [Name]) {
  index = document.passage_index(number)
  document.passages[index].open_to = readers_except(document, names)
}

// Shows one place again, such as a "may" that was taken for the name May.
pub fn release_place(edit document: Document, number: Int, place_number: Int) {
  edit marked = document.passages[document.passage_index(number)]
  index = error.found(marked.places.find_where(place => place.number == place_number))
  marked.cleared.push(marked.places.remove(index).span)
}
