// Helpers that build documents for the tests of several modules.
import ./correction
import ./document { Document, Reader }
import ./draft
import ./marking { NewPassage, Selection }
import ./passage { Kind }
import ./review { Review }
import ./search
import ./view { View }

// Sam and Kit are assistants, and Lee is the client.
pub fn case_of(text: Str) -> Document {
  readers: List<Reader> = [
    Reader { name: "Sam", role: :assistant },
    Reader { name: "Kit", role: :assistant },
    Reader { name: "Lee", role: :client },
  ]

  Document { title: "Statement", text, readers }
}

// Withholds the selection from Sam and Lee. Kit may read it.
pub fn withhold(edit case: Document, take at: Selection, kind: Kind? = none) {
  new = NewPassage { name: "Secret", kind, at, withheld_from: ["Sam", "Lee"] }
  _ = marking.mark(edit case, new)
}

pub fn case_withholding(text: Str, quote: Str, kind: Kind? = none) -> Document {
  var case = case_of(text)
  withhold(edit case, Selection { quote }, kind)
  case
}

// Sends a draft with each # replaced by the notice that the assistant was shown there.
pub fn retype(edit case: Document, assistant: Str, outline: Str) {
  shown = view.view_for(case, assistant)
  text = View { ..shown, stretches: outline.split('#').map(stretch => "{stretch}") }.text()
  draft.submit(edit case, assistant, draft.fingerprint(shown), text)
}

// A correction by Kit or by the lawyer, who both see the whole text.
pub fn send(edit case: Document, text: Str, is_kit: Bool) {
  if is_kit { retype(edit case, "Kit", text) } else { correction.correct(edit case, text) }
}

pub fn doubt_numbers(case: Document) -> List<Int> {
  case.passages.flat_map(it => it.doubts.map(doubt => doubt.number))
}

pub fn release(edit case: Document, take doubts: List<Int>) {
  review.decide(edit case, Review { version: case.version, doubts, decision: :release })
}

// What the reader gets, with # for each gap.
pub fn seen_by(case: Document, reader: Str) -> Text {
  view.view_for(case, reader).stretches.join("#")
}

pub fn found_by(case: Document, reader: Str, query: Str) -> Int {
  search.search(view.view_for(case, reader), query).count
}

pub fn doubts_of(case: Document) -> List<Text> {
  case.passages.flat_map(
    it => it.doubts.map(doubt => "{doubt.reason.name}: {doubt.words.of(case.text)}")
  )
}
