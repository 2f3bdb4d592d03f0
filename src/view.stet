// What one reader gets of a document. Everything that a reader is sent is made from a View, which
// holds no withheld text.
import ./document { Document }
import ./label { gives_away, labels_repeating, spells_out }
import ./notices { Cause, Missing }
import ./passage { Passage }
import ./spans { Span }

// The reader's text is stretches[0], notices[0], stretches[1], and so on.
pub data View { stretches: List<Text>, notices: List<Text> }
  where stretches.size == notices.size + 1

// Unless the passage is open to the reader, the gaps cover each of its places, and each paragraph
// that a doubt has closed, apart from a doubt about what that reader typed.
pub spec fn is_withheld_in(passage: Passage, reader: Str, all_gaps: [Span]) -> Bool {
  passage.open_to.has(reader)
    or ((every place in passage.places { spans.is_covered(place.span, all_gaps) })
      and every doubt in passage.doubts {
        (doubt.typed_by is some(name) and name == reader)
          or spans.is_covered(doubt.closed, all_gaps)
      })
}

// A place, or what a doubt closes, that one reader mustn't see.
pub data Hidden { span: Span, cause: Cause }

pub fn cause_of(passage: Passage) -> Cause { :passage(passage.kind, passage.label) }

pub spec fn hides(passage: Passage, reader: Str, part: Hidden) -> Bool {
  not passage.open_to.has(reader)
    and ((part.cause == cause_of(passage)
        and any place in passage.places { place.span == part.span })
      or (part.cause is :doubt and any doubt in passage.doubts {
        doubt.closed == part.span and not (doubt.typed_by is some(name) and name == reader)
      }))
}

pub spec fn is_hidden(document: Document, reader: Str, part: Hidden) -> Bool {
  any passage in document.passages { hides(passage, reader, part) }
}

// Where the passage hides text from the reader. Its label has no part in that.
pub spec fn spans_of(passage: Passage, reader: Str) -> [Span] {
  if passage.open_to.has(reader) { return [] }
  passage.places.map(place => place.span)
    + passage.doubts.filter(doubt => not doubt.is_open_to(reader)).map(doubt => doubt.closed)
}

fn hidden_by(passage: Passage, reader: Str) -> List<Hidden> {
  claim result.map(part => part.span) == spans_of(passage, reader)
  claim is_withheld_in(passage, reader, result.map(part => part.span))
  claim every part: Hidden { result.has(part) == hides(passage, reader, part) }

  if not passage.is_withheld_from(reader) { return [] }
  closing = passage.doubts.filter(doubt => not doubt.is_open_to(reader))
  passage.places.map(place => Hidden { span: place.span, cause: cause_of(passage) })
    + closing.map(doubt => Hidden { span: doubt.closed, cause: :doubt })
}

pub fn hidden_from(document: Document, reader: Str) -> List<Hidden> {
  claim every part: Hidden { result.has(part) == is_hidden(document, reader, part) }
  claim result.map(part => part.span) == document.passages.flat_map(it => spans_of(it, reader))

  var hidden = List<Hidden>()
  for passage in document.passages { hidden.append(hidden_by(passage, reader)) }

  hidden
}

// The parts of the text that this reader mustn't see, in order.
pub fn gaps(document: Document, reader: Str) -> List<Span> {
  claim spans.in_order(result)
  claim every passage in document.passages { is_withheld_in(passage, reader, result) }

  claim every part in hidden_from(document, reader) { spans.is_covered(part.span, result) }

  // Nothing else is hidden.
  claim every gap in result {
    spans.is_made_of(gap, hidden_from(document, reader).map(part => part.span))
  }

  hidden = hidden_from(document, reader)
  joined = spans.merged(hidden.map(part => part.span))

  // Each place is among the parts that were joined, and so is what each doubt closes.
  prove every passage in document.passages {
    every place in passage.places {
      passage.open_to.has(reader)
        or hidden.has(Hidden { span: place.span, cause: cause_of(passage) })
    }
  }

  prove every passage in document.passages {
    every doubt in passage.doubts {
      passage.open_to.has(reader)
        or doubt.is_open_to(reader)
        or hidden.has(Hidden { span: doubt.closed, cause: :doubt })
    }
  }

  joined
}

pub spec fn has_cause(gap: Span, hidden: [Hidden], cause: Cause) -> Bool {
  any part in hidden { part.cause == cause and gap.covers(part.span) }
}

// For each of the reader's gaps, the different reasons that it's there.
pub fn causes_of(all_gaps: [Span], hidden: [Hidden]) -> List<List<Cause>> {
  claim result.size == all_gaps.size
  claim every found in result {
    every cause in found {
      any part in hidden { part.cause == cause }
    }
  }

  claim if spans.in_order(all_gaps) and every part in hidden { part.span.size() > 0 } {
    every i in 0..all_gaps.size {
      every cause: Cause {
        result[i].has(cause) == has_cause(all_gaps[i], hidden, cause)
      }
    }
  }

  var causes = List.filled(all_gaps.size, List<Cause>())
  for part in hidden {
    causes[gap_index(all_gaps, part.span)].push_unique(part.cause)
  }

  causes
}

pub fn gap_index(all_gaps: [Span], hidden: Span) -> Size {
  spans.find_covering(all_gaps, hidden) else panic("a gap covers all that is hidden")
}

fn labels_in(document: Document) -> List<Str> {
  claim every label: Str {
    result.has(label) == any it in document.passages { it.label == label }
  }

  document.passages.filter_map(it => it.label)
}

// It's a passage's label, and would give the reader words of one that is withheld from them.
pub spec fn is_barred(label: Str, document: Document, reader: Str) -> Bool {
  (any it in document.passages { it.label == label }) and any passage in document.passages {
    not passage.open_to.has(reader) and gives_away(label, passage.wordings, passage.kind)
  }
}

pub fn barred_labels(document: Document, reader: Str) -> List<Str> {
  claim every label: Str { result.has(label) == is_barred(label, document, reader) }
  claim every label in labels_in(document) {
    result.has(label) or every passage in document.passages {
      passage.open_to.has(reader) or not spells_out(label, passage.wordings)
    }
  }

  labels = labels_in(document)
  var barred = List<Str>()
  for done, passage in document.passages {
    invariant every label: Str {
      barred.has(label)
        == (labels.has(label) and any it in document.passages[..done] {
          not it.open_to.has(reader) and gives_away(label, it.wordings, it.kind)
        })
    }

    if passage.is_withheld_from(reader) {
      barred.append(labels_repeating(labels, passage.wordings, passage.kind))
    }
  }

  barred
}

// What the reader is told about each of their gaps.
pub fn told_of(all_gaps: [Span], document: Document, reader: Str) -> List<Missing> {
  claim result.size == all_gaps.size
  claim every i, gap in all_gaps {
    result[i] == notices.missing(
      causes_of(all_gaps, hidden_from(document, reader))[i],
      gap.of(document.text),
      barred_labels(document, reader),
    )
  }

  claim every told in result {
    if told is :labeled(label) {
      every passage in document.passages {
        passage.open_to.has(reader)
          or not (gives_away(label, passage.wordings, passage.kind)
            or spells_out(label, passage.wordings))
      }
    }
  }

  causes = causes_of(all_gaps, hidden_from(document, reader))
  barred = barred_labels(document, reader)
  prove every part in hidden_from(document, reader) {
    if part.cause is :passage(_, some(label)) {
      any it in document.passages { it.label == label }
    }
  }

  List.filled_by(
    all_gaps.size,
    i => notices.missing(causes[i], all_gaps[i].of(document.text), barred),
  )
}

pub fn view_for(document: Document, reader: Str) -> View {
  spec told = told_of(gaps(document, reader), document, reader)
  claim spans.are_around(result.stretches, document.text, gaps(document, reader))
  claim result.notices.size == told.size
  claim every i in 0..told.size { result.notices[i] == notices.notice(i + 1, told[i]) }

  all_gaps = gaps(document, reader)
  missing = told_of(all_gaps, document, reader)
  View {
    stretches: spans.text_around(document.text, all_gaps),
    notices: List.filled_by(missing.size, i => notices.notice(i + 1, missing[i])),
  }
}

// The first stretch, and then each of the first `count` notices with the stretch that follows it.
pub spec fn read_through(view: View, count: Int) -> [u8] {
  if not (0 < count <= view.notices.size) { return view.stretches[0].bytes }
  read_through(view, count - 1) + view.notices[count - 1].bytes + view.stretches[count].bytes
}

pub fn View.text(self) -> Text {
  claim result.bytes == read_through(self, @notices.size)

  var text = copy @stretches[0]
  for i, notice in @notices {
    text.add(notice)
    text.add(@stretches[i + 1])
  }

  text
}
