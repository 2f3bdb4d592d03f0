// How the lawyer marks a passage. She quotes it, since she can't point at it.
import error
import json { Json }
import ./document { Document, Name, Title, Transcription }
import ./label { Label }
import ./paragraphs { Paragraphs }
import ./passage { Kind, Passage }
import ./restricting
import ./spans { Span }
import ./transcript { Transcript }
import ./words { Run }

const max_passages = 200

// The words `quote`, or everything from there to the next `through`. With `paragraph`, it starts at
// the first `quote` in that paragraph.
pub data Selection is Json {
  quote: Transcription,
  through: Transcription? = none,
  paragraph: Int? = none,
}

fn not_in_text(reason: error.Sentence) -> error.Error {
  error.new(422, reason, code: "not_in_text")
}

fn Selection.opening(self, transcript: Transcript, quote: Transcript) -> Run {
  var found = transcript.words.find(quote.words)
  if @paragraph is some(number) {
    found.retain(
      run => transcript.paragraphs.number_at(transcript.words.span_of(run).start) == number
    )
  } else if @through is not none and found.size > 1 {
    fail error.new(
      422,
      "The quote occurs more than once. Say which paragraph it starts in.",
      code: "ambiguous",
    )
  }

  found.first() else fail not_in_text("The quote wasn't found.")
}

pub fn Selection.locate(self, transcript: Transcript) -> Span {
  quote = Transcript(@quote)
  opening = @opening(transcript, quote)
  span = transcript.span_like(opening, quote)
  through = Transcript(@through else return span)
  closing = transcript.words.find(through.words).first_where(run => run.start >= opening.end)
    else fail not_in_text("The closing words weren't found after the quote.")
  span.joined(transcript.span_like(closing, through))
}

// The readers who aren't named. A misheard name is refused, since it would leave a reader out.
fn readers_except(document: Document, withheld_from: [Name]) -> List<Text> {
  claim if succeeds {
    every name: Text {
      result.has(name) == (document.has_reader(name) and not withheld_from.any(it => it == name))
    }
  }

  if not withheld_from.all(name => document.has_reader(name)) {
    fail error.new(
      422,
      "One of those names isn't a reader of this document.",
      code: "unknown_reader",
    )
  }

  document.readers.filter(reader => not withheld_from.has(reader.name)).map(reader => reader.name)
}

pub data NewPassage is Json {
  name: Title,
  kind: Kind? = none,
  label: Label? = none,
  at: Selection,
  withheld_from: List<Name>? = none,  // If this is left out, it's withheld from everyone.
  // The version that she listened to. In a later one, `at` may be other words.
  version: Int? = none,
}

// Returns the new passage's number.
pub fn mark(edit document: Document, new: NewPassage) -> Int {
  spec count = (old document).passages.size
  claim document.text == (old document).text and document.readers == (old document).readers
  claim document.passages.size == count + if succeeds { 1 } else { 0 }
  claim every i in 0..count { identical(document.passages[i], (old document).passages[i]) }
  claim if new.version is some(heard) and heard != (old document).version {
    fails and identical(document, old document)
  }

  claim if succeeds {
    document.passages[count].withholds(new.at.locate(Transcript(document.text)))
  }

  claim if succeeds {
    document.passages[count].has_raised(0, Paragraphs(document.text), none)
  }

  claim if succeeds { document.passages[count].label == new.label }

  // It's open only to readers whom she has, and left out of a list of those who mustn't see it.
  claim if succeeds {
    every name in document.passages[count].open_to {
      document.has_reader(name)
        and new.withheld_from is some(names)
        and not names.any(it => it == name)
    }
  }

  if new.version is some(heard) { document.check_version(heard) }
  if document.passages.size >= max_passages {
    fail error.conflict("This document has too many passages.", code: "too_many")
  }

  transcript = Transcript(document.text)
  span = new.at.locate(transcript)
  open_to = if new.withheld_from is some(names) {
    readers_except(document, names)
  } else {
    List<Text>()
  }

  document.passages_made += 1

  var marked = Passage {
    number: document.passages_made,
    name: new.name,
    kind: new.kind,
    label: new.label,
    open_to,
  }

  marked.add_place(span)
  marked.learn(if new.at.through is none { new.at.quote } else { span.of(document.text) })
  document.passages.push(marked)
  restricting.restrict(edit document, document.passages.size - 1, transcript)
  document.passages_made
}

pub fn withhold_from(edit document: Document, number: Int, names: [Name]) {
  claim document.differs_only_in_passages(old document)
  claim every i, was in (old document).passages {
    now = document.passages[i]
    identical(now, if was.number == number { Passage { ..was, open_to: now.open_to } } else { was })
  }

  claim if succeeds {
    every name in names {
      not document.passages[(old document).passage_index(number)].open_to.has(name)
    }
  }

  index = document.passage_index(number)
  document.passages[index].open_to = readers_except(document, names)
}

// With no `label`, this removes the one that the passage has, if any.
pub fn set_label(edit document: Document, number: Int, take label: Label?) {
  claim identical(document, Document { ..old document, passages: document.passages })
  claim succeeds == (old document).passages.any(it => it.number == number)
  claim document.passages.size == (old document).passages.size
  claim every i, was in (old document).passages {
    is_named = (old document).passages.find_where(it => it.number == number) == i
    identical(document.passages[i], if is_named { Passage { ..was, label } } else { was })
  }

  index = document.passage_index(number)
  document.passages[index].label = label
}

// Shows one place again, such as a "may" that was taken for the name May.
pub fn release_place(edit document: Document, number: Int, place_number: Int) {
  claim document.differs_only_in_passages(old document)
  claim every i, was in (old document).passages {
    now = document.passages[i]
    now.restricts_as(was) and now.doubts == was.doubts and every place in was.places {
      now.places.has(place) or (was.number == number and place.number == place_number)
    }
  }

  edit marked = document.passages[document.passage_index(number)]
  index = error.found(marked.places.find_where(place => place.number == place_number))
  marked.cleared.push(marked.places.remove(index).span)
}

// Lifts a restriction, with its doubts.
pub fn lift(edit document: Document, number: Int) {
  claim document.text == (old document).text and document.readers == (old document).readers
  claim every was in (old document).passages { was.number == number or document.passages.has(was) }

  _ = document.passages.remove(document.passage_index(number))
}
