// Helpers that build documents for the tests of several modules.
import ./document { Document, Reader }
import ./marking { NewPassage, Selection }
import ./view

// Sam and Kit are assistants, and Lee is the client.
pub fn case_of(text: Str) -> Document {
  readers: List<Reader> = [
    Reader { name: "Sam", role: :assistant },
    Reader { name: "Kit", role: :assistant },
    Reader { name: "Lee", role: :client },
  ]

  Document { title: "Statement", text, readers }
}

// Withholds the selection from Sam and Lee. Kit may read it.
pub fn withhold(edit case: Document, take at: Selection) {
  _ = marking.mark(edit case, NewPassage { name: "Secret", at, withheld_from: ["Sam", "Lee"] })
}

pub fn case_withholding(text: Str, quote: Str) -> Document {
  var case = case_of(text)
  withhold(edit case, Selection { quote })
  case
}

// What the reader gets, with # for each gap.
pub fn seen_by(case: Document, reader: Str) -> Text {
  view.view_for(case, reader).stretches.join("#")
}

pub fn doubts_of(case: Document) -> List<Text> {
  case.passages.flat_map(
    it => it.doubts.map(doubt => "{doubt.reason.name}: {doubt.words.of(case.text)}")
  )
}
