// What one reader gets of a document. Everything that a reader is sent is made from a View, which
// holds no withheld text.
import ./document { Document }
import ./notices { Cause }
import ./passage { Passage }
import ./spans { Span }

// The reader's text is stretches[0], notices[0], stretches[1], and so on.
pub data View { stretches: List<Text>, notices: List<Text> }
  where stretches.size == notices.size + 1

data Hidden { span: Span, cause: Cause }

fn hidden_from(passages: [Passage], reader: Str) -> List<Hidden> {
  var hidden = List<Hidden>()
  for passage in passages {
    if not passage.is_withheld_from(reader) { continue }

    cause: Cause = if passage.kind is some(kind) { :known(kind) } else { :unnamed }
    for place in passage.places { hidden.push(Hidden { span: place.span, cause }) }
    for doubt in passage.doubts {
      if not doubt.is_open_to(reader) { hidden.push(Hidden { span: doubt.closed, cause: :doubt }) }
    }
  }

  hidden
}

// The parts of the text that this reader mustn't see, in order.
pub fn gaps(document: Document, reader: Str) -> List<Span> {
  spans.merged(hidden_from(document.passages, reader).map(it => it.span))
}

pub fn view_for(document: Document, reader: Str) -> View {
  all_gaps = gaps(document, reader)
  var causes = List.filled(all_gaps.size, List<Cause>())
  for hidden in hidden_from(document.passages, reader) {
    index = spans.find_covering(all_gaps, hidden.span) else panic("a gap covers all that is hidden")
    causes[index].push_unique(hidden.cause)
  }

  View {
    stretches: spans.text_around(document.text, all_gaps),
    notices: List.filled_by(
      all_gaps.size,
      i => notices.notice(i + 1, causes[i], all_gaps[i].of(document.text)),
    ),
  }
}

pub fn View.text(self) -> Text {
  var text = copy @stretches[0]
  for i, notice in @notices {
    text.add(notice)
    text.add(@stretches[i + 1])
  }

  text
}
