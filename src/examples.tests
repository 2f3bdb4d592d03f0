// Helpers that build documents for the tests of several modules.
import ./document { Document, Reader }
import ./draft
import ./marking { NewPassage, Selection }
import ./passage { Kind }
import ./search
import ./view { View }

// Sam and Kit are assistants, and Lee is the client.
pub fn case_of(text: Str) -> Document {
  readers: List<Reader> = [
    Reader { name: "Sam", role: :assistant },
    Reader { name: "Kit", role: :assistant },
    Reader { name: "Lee", role: :client },
  ]

  Document { title: "Statement", text, readers }
}

// Withholds the selection from Sam and Lee. Kit may read it.
pub fn withhold(edit case: Document, take at: Selection, kind: Kind? = none) {
  new = NewPassage { name: "Secret", kind, at, withheld_from: ["Sam", "Lee"] }
  _ = marking.mark(edit case, new)
}

pub fn case_withholding(text: Str, quote: Str, kind: Kind? = none) -> Document {
  var case = case_of(text)
  withhold(edit case, Selection { quote }, kind)
  case
}

// Sends a draft with each # replaced by the notice that the assistant was shown there.
pub fn retype(edit case: Document, assistant: Str, outline: Str) {
  shown = view.view_for(case, assistant)
  text = View { ..shown, stretches: outline.split('#').map(stretch => "{stretch}") }.text()
  draft.submit(edit case, assistant, draft.fingerprint(shown), text)
}

// What the reader gets, with # for each gap.
pub fn seen_by(case: Document, reader: Str) -> Text {
  view.view_for(case, reader).stretches.join("#")
}

pub fn found_by(case: Document, reader: Str, query: Str) -> Int {
  search.search(view.view_for(case, reader), query).count
}

pub fn doubts_of(case: Document) -> List<Text> {
  case.passages.flat_map(
    it => it.doubts.map(doubt => "{doubt.reason.name}: {doubt.words.of(case.text)}")
  )
}
