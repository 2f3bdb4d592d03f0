// What one reader gets of a document. Everything that a reader is sent is made from a View, which
// holds no withheld text.
import ./document { Document }
import ./notices { Cause }
import ./passage { Passage }
import ./spans { Span }

// The reader's text is stretches[0], notices[0], stretches[1], and so on.
pub data View { stretches: List<Text>, notices: List<Text> }
  where stretches.size == notices.size + 1

// Unless the passage is open to the reader, the gaps cover each of its places, and each paragraph
// that a doubt has closed, apart from a doubt about what that reader typed.
pub spec fn is_kept_from(passage: Passage, reader: Str, all_gaps: [Span]) -> Bool {
  passage.open_to.has(reader)
    or ((every place in passage.places { spans.is_covered(place.span, all_gaps) })
      and every doubt in passage.doubts {
        (doubt.typed_by is some(name) and name == reader)
          or spans.is_covered(doubt.closed, all_gaps)
      })
}

fn closed_to(passage: Passage, reader: Str) -> List<Span> {
  passage.doubts.filter(doubt => not doubt.is_open_to(reader)).map(doubt => doubt.closed)
}

fn hidden_by(passage: Passage, reader: Str) -> List<Span> {
  claim is_kept_from(passage, reader, result)

  if not passage.is_withheld_from(reader) { return [] }
  passage.places.map(place => place.span) + closed_to(passage, reader)
}

// The parts of the text that this reader mustn't see, in order.
pub fn gaps(document: Document, reader: Str) -> List<Span> {
  claim spans.in_order(result)
  claim every passage in document.passages { is_kept_from(passage, reader, result) }

  var hidden = List<Span>()
  for passage in document.passages { hidden.append(hidden_by(passage, reader)) }

  spans.merged(hidden)
}

// For each of the reader's gaps, the different reasons that it's there.
fn causes_of(all_gaps: [Span], passages: [Passage], reader: Str) -> List<List<Cause>> {
  var causes = List.filled(all_gaps.size, List<Cause>())
  for passage in passages {
    if not passage.is_withheld_from(reader) { continue }

    cause: Cause = if passage.kind is some(kind) { :known(kind) } else { :unnamed }
    for place in passage.places { causes[gap_index(all_gaps, place.span)].push_unique(cause) }
    for span in closed_to(passage, reader) { causes[gap_index(all_gaps, span)].push_unique(:doubt) }
  }

  causes
}

pub fn gap_index(all_gaps: [Span], hidden: Span) -> Size {
  spans.find_covering(all_gaps, hidden) else panic("a gap covers all that is hidden")
}

pub fn view_for(document: Document, reader: Str) -> View {
  claim spans.are_around(result.stretches, document.text, gaps(document, reader))

  all_gaps = gaps(document, reader)
  causes = causes_of(all_gaps, document.passages, reader)
  View {
    stretches: spans.text_around(document.text, all_gaps),
    notices: List.filled_by(
      all_gaps.size,
      i => notices.notice(i + 1, causes[i], all_gaps[i].of(document.text)),
    ),
  }
}

pub fn View.text(self) -> Text {
  var text = copy @stretches[0]
  for i, notice in @notices {
    text.add(notice)
    text.add(@stretches[i + 1])
  }

  text
}
