// A named passage: who may read it, and each place where it stands in the document's text.
import json { Json }
import ./document { Title }
import ./label { Label }
import ./paragraphs { Paragraphs }
import ./spans { Span }
import ./wording { Wording }
import ./words { Words }

// What readers are told is missing. It's a fixed list, so a kind can't repeat withheld words.
pub table Kind | spoken: Str {
  name         | "a name"
  address      | "an address"
  date         | "a date"
  amount       | "an amount"
  number       | "a number"
  medical      | "a medical detail"
  advice       | "legal advice"
}

pub Kind is Json

pub data Place { number: Int, span: Span }

// Why some words may be the passage. Only a repeat is raised with just the words that matched.
pub table Reason | is_repeat: Bool {
  typed_repeat   | true  // An assistant who mustn't see the passage typed it word for word.
  near_repeat    | true
  partial_repeat | true
  lost           | false  // They are where the passage was.
  beside         | false  // They were added next to it.
  stray          | false  // They were added somewhere else when it was lost.
  between        | false  // They newly stand between the words that were nearest to it.
}

// Words that may be the passage. `closed` is the paragraphs around them, which are hidden as the
// passage is until the lawyer decides.
pub data Doubt {
  number: Int,
  reason: Reason,
  words: Span,
  closed: Span,

  // The assistant who typed the words. Closing them to that assistant would confirm a guess.
  typed_by: Text? = none,

  // Its passage couldn't be placed, or some of its words have gone. They could come back in any
  // later correction, in any spelling.
  is_adrift: Bool = false,

  // Its own paragraph was dropped, so `closed` is one beside it, and `words` is a point on that
  // side.
  has_stand_in: Bool = false,
}

pub fn Doubt.is_open_to(self, reader: Str) -> Bool { @typed_by is some(name) and name == reader }

// Words that the lawyer has withheld in a review, and the latest version in which she did.
pub data Reviewed { wording: Wording, version: Int }

pub data Passage {
  number: Int,
  name: Title,  // Only the lawyer hears this.
  kind: Kind? = none,
  open_to: List<Text> = [],  // It's withheld from all other readers, including those added later.
  wordings: List<Wording> = [],  // Each way it has been worded, whose repeats are looked for.
  places: List<Place> = [],
  doubts: List<Doubt> = [],
  cleared: List<Span> = [],  // What the lawyer has said isn't this passage.
  places_made: Int = 0,
  reviewed: List<Reviewed> = [],
  label: Label? = none,  // Readers hear this in place of the kind.
  // The edition of the rules under which its repeats were last looked for.
  searched_under: Int = 0,
}

pub fn Passage.is_withheld_from(self, reader: Str) -> Bool { not @open_to.has(reader) }

// It's the same passage, with the same label, and is withheld from the same readers.
pub spec fn Passage.restricts_as(self, before: Passage) -> Bool {
  @number == before.number
    and @kind == before.kind
    and @label == before.label
    and @open_to == before.open_to
}

// It has the same wordings, and each place and doubt exactly as it was. It may have more of those.
pub spec fn Passage.extends(self, before: Passage) -> Bool {
  @restricts_as(before)
    and @wordings == before.wordings
    and before.places.is_prefix_of(@places)
    and before.doubts.is_prefix_of(@doubts)
}

// Each doubt from index `from` on closes the whole paragraphs of its words, to all but `typed_by`.
pub spec fn Passage.has_raised(self, from: Size, paragraphs: Paragraphs, typed_by: Str?) -> Bool {
  every i in from..@doubts.size {
    paragraphs.are_whole_in(@doubts[i].closed)
      and @doubts[i].closed.covers(@doubts[i].words)
      and @doubts[i].typed_by == typed_by
  }
}

// One of its places covers the span.
pub spec fn Passage.withholds(self, span: Span) -> Bool {
  any place in @places { place.span.covers(span) }
}

pub fn Passage.add_place(edit self, span: Span) {
  @places_made += 1
  @places.push(Place { number: @places_made, span })
}

pub fn Passage.text_of(self, wording: Wording) -> Text { wording.text(@wordings) }

pub fn Passage.knows(self, wording: Str) -> Bool {
  keys = Words(wording).keys
  @wordings.any(known => Words(@text_of(known)).keys == keys)
}

pub fn Passage.learn(edit self, wording: Str) {
  if not @knows(wording) { @wordings.push(Wording(wording, @wordings)) }
}

pub fn Passage.note_reviewed(edit self, wording: Str, version: Int) {
  @reviewed.retain(it => it.wording.text(@wordings) != wording)
  @reviewed.push(Reviewed { wording: Wording(wording, @wordings), version })
}
