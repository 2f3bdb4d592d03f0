// A named passage: who may read it, and each place where it stands in the document's text.
import json { Json }
import ./document { Title }
import ./spans { Span }

// What readers are told is missing. It's a fixed list, so a notice can't repeat withheld words.
pub table Kind | spoken: Str {
  name         | "a name"
  address      | "an address"
  date         | "a date"
  amount       | "an amount"
  number       | "a number"
  medical      | "a medical detail"
  advice       | "legal advice"
}

pub Kind is Json

pub data Place { number: Int, span: Span }

pub data Passage {
  number: Int,
  name: Title,  // Only the lawyer hears this.
  kind: Kind? = none,
  open_to: List<Text> = [],  // It's withheld from all other readers, including those added later.
  places: List<Place> = [],
  places_made: Int = 0,
}

pub fn Passage.is_withheld_from(self, reader: Str) -> Bool { not @open_to.has(reader) }

pub fn Passage.add_place(edit self, span: Span) {
  @places_made += 1
  @places.push(Place { number: @places_made, span })
}
