// Proves that what a reader is sent doesn't depend on what is hidden from them. Nothing calls this.
import error
import ./alignment { Alignment }
import ./correction { Assistant }
import ./document { Document }
import ./draft
import ./echo
import ./notices
import ./passage { Passage }
import ./restricting
import ./search
import ./spans
import ./transcript { Transcript }
import ./view

// The reader has the same text around their gaps in both, and is told the same of each gap. The two
// may differ in all else, such as the words in the gaps and how many bytes those have.
pub fn look_alike(a: Document, b: Document, reader: Str) -> Bool {
  (in_a, in_b) = (view.gaps(a, reader), view.gaps(b, reader))
  spans.text_around(a.text, in_a) == spans.text_around(b.text, in_b)
    and view.told_of(in_a, a, reader) == view.told_of(in_b, b, reader)
}

pub fn hidden_text_changes_no_reading(a: Document, b: Document, reader: Str, query: Str) -> Bool {
  claim result

  if not look_alike(a, b, reader) { return true }
  (of_a, of_b) = (view.view_for(a, reader), view.view_for(b, reader))
  prove of_a.stretches == of_b.stretches
  prove of_a.notices == of_b.notices
  of_a.text() == of_b.text()
    and draft.fingerprint(of_a) == draft.fingerprint(of_b)
    and search.search(of_a, query) == search.search(of_b, query)
}

fn refusal_of(attempt: fn() fails error.Error) -> error.Error? {
  attempt() catch refusal { return refusal }
  none
}

// Whether a draft is refused, and how, follows from what its author was shown and from the number
// of whole blocks that are hidden.
pub fn hidden_text_changes_no_refusal(
  edit document: Document,
  assistant: Str,
  based_on: Str,
  text: Str,
) -> ProofOnly<Bool> fails nothing {
  claim result

  shown = view.view_for(document, assistant)
  blocks = draft.blocks_in(view.gaps(document, assistant))
  expected = refusal_of(() => { _ = draft.accepted(shown, blocks, based_on, text) })
  actual = refusal_of(() => draft.submit(edit document, assistant, based_on, text))
  proof_only(identical(actual, expected))
}

// It has been looked through under today's rules, and nothing that is hidden from the reader is
// empty. The tests check that no change leaves a document otherwise.
pub fn is_ordinary(document: Document, reader: Str) -> Bool {
  restricting.is_caught_up(document, Transcript(document.text))
    and view.hidden_from(document, reader).all(part => part.span.size() > 0)
}

// Whatever labels its passages are given, a document has the same gaps.
pub fn labels_change_no_gap(a: Document, b: Document, reader: Str) -> Bool {
  require a.passages.size == b.passages.size
  require every i, passage in a.passages {
    b.passages[i] == Passage { ..passage, label: b.passages[i].label }
  }

  claim result

  (in_a, in_b) = (view.hidden_from(a, reader), view.hidden_from(b, reader))
  prove in_a.map(part => part.span) == in_b.map(part => part.span)
  view.gaps(a, reader) == view.gaps(b, reader)
}

// Once a draft is saved, its author is shown what they sent, with the same notices as before.
pub fn author_gets_back_what_they_sent(
  before: Document,
  assistant: Str,
  based_on: Str,
  text: Str,
) -> Bool fails nothing {
  claim result

  if not is_ordinary(before, assistant) { return true }
  (shown, old_gaps) = (view.view_for(before, assistant), view.gaps(before, assistant))
  var after = copy before
  draft.submit(edit after, assistant, based_on, text) catch _ { return true }
  sent = draft.accepted(shown, draft.blocks_in(old_gaps), based_on, text) catch _ { return false }

  spliced = spans.splice(before.text, old_gaps, sent)
  alignment = Alignment(Transcript(before.text), Transcript(after.text))
  (was, now) = (view.hidden_from(before, assistant), view.hidden_from(after, assistant))
  new_gaps = view.gaps(after, assistant)
  spec author = Assistant { name: assistant, old_gaps, new_gaps: spliced.gaps }
  proof echo.hidden_parts_have_only_moved(before, after, was, now, alignment, author)
  proof echo.gaps_have_only_moved(was, now, author, new_gaps)

  next = view.view_for(after, assistant)

  proof echo.causes_have_only_moved(was, now, author)
  (old_causes, new_causes) = (view.causes_of(old_gaps, was), view.causes_of(new_gaps, now))
  (barred, barred_next) =
    (view.barred_labels(before, assistant), view.barred_labels(after, assistant))
  proof echo.same_labels_are_barred(before, after, assistant)
  (told, told_next) =
    (view.told_of(old_gaps, before, assistant), view.told_of(new_gaps, after, assistant))
  prove every i in 0..told.size { told_next[i] == told[i] } by {
    notices.order_is_ignored(
      old_causes[i],
      new_causes[i],
      old_gaps[i].of(before.text),
      barred,
      barred_next,
    )
  }

  next.stretches == sent and next.notices == shown.notices
}
