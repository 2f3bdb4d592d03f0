// What one reader gets of a document. Everything that a reader is sent is made from a View, which
// holds no withheld text.
import ./document { Document }
import ./notices { Cause }
import ./passage { Passage }
import ./spans { Span }

// The reader's text is stretches[0], notices[0], stretches[1], and so on.
pub data View { stretches: List<Text>, notices: List<Text> }
  where stretches.size == notices.size + 1

// Unless the passage is open to the reader, the gaps cover each of its places, and each paragraph
// that a doubt has closed, apart from a doubt about what that reader typed.
pub spec fn is_kept_from(passage: Passage, reader: Str, all_gaps: [Span]) -> Bool {
  passage.open_to.has(reader)
    or ((every place in passage.places { spans.is_covered(place.span, all_gaps) })
      and every doubt in passage.doubts {
        (doubt.typed_by is some(name) and name == reader)
          or spans.is_covered(doubt.closed, all_gaps)
      })
}

// The span is a place of the passage, or what one of its doubts closes, and the reader mustn't see
// it.
pub spec fn hides(passage: Passage, reader: Str, span: Span) -> Bool {
  not passage.open_to.has(reader)
    and ((any place in passage.places { place.span == span }) or any doubt in passage.doubts {
      doubt.closed == span and not (doubt.typed_by is some(name) and name == reader)
    })
}

pub spec fn is_hidden(document: Document, reader: Str, span: Span) -> Bool {
  any passage in document.passages { hides(passage, reader, span) }
}

fn closed_to(passage: Passage, reader: Str) -> List<Span> {
  passage.doubts.filter(doubt => not doubt.is_open_to(reader)).map(doubt => doubt.closed)
}

fn hidden_by(passage: Passage, reader: Str) -> List<Span> {
  claim is_kept_from(passage, reader, result)
  claim every span: Span { result.has(span) == hides(passage, reader, span) }

  if not passage.is_withheld_from(reader) { return [] }
  passage.places.map(place => place.span) + closed_to(passage, reader)
}

pub fn hidden_from(document: Document, reader: Str) -> List<Span> {
  claim every span: Span { result.has(span) == is_hidden(document, reader, span) }

  var hidden = List<Span>()
  for passage in document.passages { hidden.append(hidden_by(passage, reader)) }

  hidden
}

// The parts of the text that this reader mustn't see, in order.
pub fn gaps(document: Document, reader: Str) -> List<Span> {
  claim spans.in_order(result)
  claim every passage in document.passages { is_kept_from(passage, reader, result) }

  // Nothing else is hidden.
  claim every gap in result { spans.is_made_of(gap, hidden_from(document, reader)) }

  spans.merged(hidden_from(document, reader))
}

// For each of the reader's gaps, the different reasons that it's there.
fn causes_of(all_gaps: [Span], passages: [Passage], reader: Str) -> List<List<Cause>> {
  var causes = List.filled(all_gaps.size, List<Cause>())
  for passage in passages {
    if not passage.is_withheld_from(reader) { continue }

    cause: Cause = if passage.kind is some(kind) { :known(kind) } else { :unnamed }
    for place in passage.places { causes[gap_index(all_gaps, place.span)].push_unique(cause) }
    for span in closed_to(passage, reader) { causes[gap_index(all_gaps, span)].push_unique(:doubt) }
  }

  causes
}

pub fn gap_index(all_gaps: [Span], hidden: Span) -> Size {
  spans.find_covering(all_gaps, hidden) else panic("a gap covers all that is hidden")
}

pub fn view_for(document: Document, reader: Str) -> View {
  claim spans.are_around(result.stretches, document.text, gaps(document, reader))

  all_gaps = gaps(document, reader)
  causes = causes_of(all_gaps, document.passages, reader)
  View {
    stretches: spans.text_around(document.text, all_gaps),
    notices: List.filled_by(
      all_gaps.size,
      i => notices.notice(i + 1, causes[i], all_gaps[i].of(document.text)),
    ),
  }
}

// The first stretch, and then each of the first `count` notices with the stretch that follows it.
pub spec fn read_through(view: View, count: Int) -> [u8] {
  if not (0 < count <= view.notices.size) { return view.stretches[0].bytes }
  read_through(view, count - 1) + view.notices[count - 1].bytes + view.stretches[count].bytes
}

pub fn View.text(self) -> Text {
  claim result.bytes == read_through(self, @notices.size)

  var text = copy @stretches[0]
  for i, notice in @notices {
    invariant text.bytes == read_through(self, i)

    text.add(notice)
    text.add(@stretches[i + 1])
  }

  text
}
