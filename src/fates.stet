// What a correction did to each paragraph, going only by its exact text, wherever that stands.
import ./transcript { Transcript }

pub type Fate =
  | twin(Size)  // Each text has it just once, and this is its index in the other text.
  | as_many     // Each text has it several times, and as many.
  | fewer       // The new text has it fewer times than the old one, or not at all.
  | more        // The new text has it more times than the old one, which may not have had it.

pub fn Fate.is_unchanged(self) -> Bool { self is :twin(_) | :as_many }

// The fate of each paragraph of the old text, and of each of the new.
pub data Fates { before: List<Fate>, after: List<Fate> }

// How many times a text has one paragraph, and the index of the last.
data Copies { count: Size = 0, last: Size = 0 }

fn copies_in(transcript: Transcript) -> Map<Str, Copies> {
  var found = Map<Str, Copies>()
  for index, span in transcript.paragraphs.spans {
    edit copies = found.get_or_insert(span.of(transcript.text), Copies {})
    copies.count += 1
    copies.last = index
  }

  found
}

pub fn Fates.new(before: Transcript, after: Transcript) -> Fates {
  (had, has) = (copies_in(before), copies_in(after))
  Fates {
    before: fates_in(before, had, has, is_old: true),
    after: fates_in(after, had, has, is_old: false),
  }
}

fn fates_in(
  transcript: Transcript,
  had: Map<Str, Copies>,
  has: Map<Str, Copies>,
  is_old: Bool,
) -> List<Fate> {
  transcript.paragraphs.spans.map(span => {
    text = span.of(transcript.text)
    (was, now) = (had.get(text) else Copies {}, has.get(text) else Copies {})
    if now.count < was.count { return Fate.fewer }
    if now.count > was.count { return :more }
    if now.count > 1 {
      :as_many
    } else {
      :twin(if is_old { now.last } else { was.last })
    }
  })
}

expect Fates(Transcript("A\n\nB\n\nB\n\nC\n\nC"), Transcript("B\n\nD\n\nC\n\nA\n\nB")) == Fates {
  before: [:twin(3), :as_many, :as_many, :fewer, :fewer],
  after: [:as_many, :more, :fewer, :twin(0), :as_many],
}
