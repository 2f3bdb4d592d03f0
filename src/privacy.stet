// Proves that what a reader is sent doesn't depend on what is hidden from them. Nothing calls this.
import ./document { Document }
import ./draft
import ./search
import ./spans
import ./view

// The reader has the same text around their gaps in both, and is told the same of each gap. The two
// may differ in all else, such as the words in the gaps and how many bytes those have.
pub fn look_alike(a: Document, b: Document, reader: Str) -> Bool {
  (in_a, in_b) = (view.gaps(a, reader), view.gaps(b, reader))
  spans.text_around(a.text, in_a) == spans.text_around(b.text, in_b)
    and view.told_of(in_a, a, reader) == view.told_of(in_b, b, reader)
}

pub fn hidden_text_changes_no_reading(a: Document, b: Document, reader: Str, query: Str) -> Bool {
  claim result

  if not look_alike(a, b, reader) { return true }
  (of_a, of_b) = (view.view_for(a, reader), view.view_for(b, reader))
  prove of_a.stretches == of_b.stretches
  prove of_a.notices == of_b.notices
  of_a.text() == of_b.text()
    and draft.fingerprint(of_a) == draft.fingerprint(of_b)
    and search.search(of_a, query) == search.search(of_b, query)
}
