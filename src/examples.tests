// Helpers that build documents for the tests of several modules.
import unicode
import ./correction
import ./document { Document, Link, Reader }
import ./doubt_list
import ./draft
import ./store_checks
import ./marking { NewPassage, Selection }
import ./paragraphs { Paragraphs }
import ./passage { Kind }
import ./privacy
import ./review { Review }
import ./search
import ./spans { Span }
import ./view { View }
import ./words { Words }

// A test may write " / " for the blank line between two paragraphs. These convert each way.
pub fn parted(text: Str) -> Text { text.replace(" / ", "\n\n") }

pub fn slashed(text: Str) -> Text { text.replace("\n\n", " / ") }

// A drawn index into a short list.
pub type Position = Int where 0 <= it < 24

// Sam and Kit are assistants, and Eve is an expert.
pub fn case_of(text: Str) -> Document {
  readers: List<Reader> = [
    Reader { name: "Sam", role: :assistant },
    Reader { name: "Kit", role: :assistant },
    Reader { name: "Eve", role: :expert },
  ]

  Document { title: "Statement", text, readers }
}

// The link is live at `Moment.epoch()`.
pub fn give_link(edit case: Document, reader: Str) {
  case.set_link(reader, Link { token_hash: reader, expires_at: Moment.epoch() + 1h })
}

// Withholds the selection from Sam and Eve. Kit may read it.
pub fn withhold(edit case: Document, take at: Selection, kind: Kind? = none) {
  new = NewPassage { name: "Secret", kind, at, withheld_from: ["Sam", "Eve"] }
  _ = marking.mark(edit case, new)
}

pub fn case_withholding(text: Str, quote: Str, kind: Kind? = none) -> Document {
  var case = case_of(text)
  withhold(edit case, Selection { quote }, kind)
  case
}

// A case with one passage, after the lawyer has corrected it.
pub fn corrected(old_text: Str, quote: Str, new_text: Str) -> Document {
  var case = case_withholding(old_text, quote)
  correction.correct(edit case, new_text)
  case
}

// Makes a case with one passage, which has just been marked, as an earlier build would have stored
// it. That build's rules raised doubts about the `found` words, and found no other repeats.
pub fn store_under_earlier_rules(edit case: Document, found: [Span] = []) {
  case.passages[0].places.truncate(1)
  case.passages[0].doubts = []
  case.passages[0].searched_under = 0
  case.doubts_made = 0
  for span in found {
    case.raise_doubt(0, :partial_repeat, span, Paragraphs(case.text), none)
  }
}

// Sends a draft with each # replaced by the notice that the assistant was shown there.
pub fn retype(edit case: Document, assistant: Str, outline: Str) {
  send_stretches(edit case, assistant, outline.split('#').map(stretch => "{stretch}"))
}

pub fn send_stretches(edit case: Document, assistant: Str, take stretches: List<Text>) {
  shown = view.view_for(case, assistant)
  text = View { ..shown, stretches }.text()
  before = copy case
  draft.submit(edit case, assistant, draft.fingerprint(shown), text)
  expect store_checks.preserves_restrictions(before, case)
}

// A correction by Kit or by the lawyer, who both see the whole text. The store has to accept it.
pub fn send(edit case: Document, text: Str, is_kit: Bool) {
  if is_kit { return send_stretches(edit case, "Kit", [text]) }

  before = copy case
  correction.correct(edit case, text)
  expect store_checks.preserves_restrictions(before, case)
}

pub fn doubt_numbers(case: Document) -> List<Int> {
  case.passages.flat_map(it => it.doubts.map(doubt => doubt.number))
}

pub fn release(edit case: Document, take doubts: List<Int>) {
  review.decide(edit case, Review { version: case.version, doubts, decision: :release })
}

// What the reader gets, with # for each gap.
pub fn seen_by(case: Document, reader: Str) -> Text {
  view.view_for(case, reader).stretches.join("#")
}

pub fn found_by(case: Document, reader: Str, query: Str) -> Int {
  search.search(view.view_for(case, reader), query).count
}

pub fn doubts_of(case: Document) -> List<Text> {
  case.passages.flat_map(
    it => it.doubts.map(doubt => "{doubt.reason.name}: {doubt.words.of(case.text)}")
  )
}

// What the lawyer hears about one doubt.
pub data Listed {
  number: Int,
  first: Int,
  last: Int,
  is_part: Bool,
  closed_to: List<Text>,
  open_to: Text?,
}

pub fn listed(case: Document) -> List<Listed> {
  doubt_list.read_out(case).lines().filter(line => line.starts_with("Doubt ")).map(line => {
    heading = line.cut_text(", about ").0
    numbers = heading.replace(",", "").words().filter_map(word => word.to_int())
    names = line.split_text("Closed to ").last() else panic("each entry names its readers")
    Listed {
      number: numbers[0],
      first: numbers[1],
      last: numbers[numbers.size - 1],
      is_part: heading.contains("in part of"),
      closed_to: case.readers.map(it => it.name).filter(name => names.cut('.').0.contains(name)),
      open_to: names.cut_text("Still open to ").1.map(rest => copy rest.cut(',').0),
    }
  })
}

// Whether the reader gets a letter or a digit of the span.
fn reads_any_of(case: Document, reader: Str, span: Span) -> Bool {
  gaps = view.gaps(case, reader)
  unicode.char_indices(span.of(case.text)).any(((offset, c)) => {
    at = span.start + offset
    Words("{c}").count() > 0 and not gaps.any(gap => gap.start <= at < gap.end)
  })
}

// Each doubt closes the paragraphs that the list names and nothing else, not even a blank line, to
// each reader that the list names. If the list says that it closes a part, that part is in them. It
// says that a doubt is still open to whoever typed it just if they can read some of its words.
pub fn expect_true_list(case: Document) {
  paragraphs = Paragraphs(case.text).spans
  doubts = Map.of(case.passages.flat_map(it => it.doubts), doubt => (doubt.number, copy doubt))
  gaps = Map.of(case.readers, it => (it.name, view.gaps(case, it.name)))
  for entry in listed(case) {
    (first, last) = (paragraphs[entry.first - 1], paragraphs[entry.last - 1])
    doubt = doubts.get(entry.number) else panic("the list has a doubt that isn't stored")
    is_read = doubt.typed_by is some(author) and reads_any_of(case, author, doubt.words)
    expect entry.open_to == if is_read { doubt.typed_by } else { none }

    closed = doubt.closed
    expect first.start <= closed.start < first.end and last.start < closed.end <= last.end
    expect (closed == first.joined(last)) != entry.is_part
    for reader in entry.closed_to {
      expect gaps.get(reader) is some(hidden) and spans.find_covering(hidden, closed) is not none
    }
  }
}

// The proofs about guesses cover only such documents. This looks through the text again, whatever
// the passages say of that.
pub fn expect_ordinary(case: Document, reader: Str) {
  var unsearched = copy case
  for edit passage in unsearched.passages { passage.searched_under = 0 }
  expect privacy.is_ordinary(case, reader) and privacy.is_ordinary(unsearched, reader)
}
