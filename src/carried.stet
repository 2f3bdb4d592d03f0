// What a correction has to do with each passage. These are the terms of correction.stet's claims.
import ./alignment { Alignment }
import ./correction { Assistant }
import ./document { Document }
import ./passage { Doubt, Passage, Place }
import ./spans { Span }
import ./view

// The words that are now where the span was, or if its paragraph was dropped, a point beside it.
pub spec fn destination(span: Span, alignment: Alignment) -> Span {
  if alignment.place(span) is :lost(_) and alignment.stand_in(span, span) is some(point) {
    return point
  }

  alignment.place(span).span()
}

// The alignment is sure of the place, and the passage has it there, with any signs added to it.
pub spec fn is_placed(place: Place, places: [Place], alignment: Alignment) -> Bool {
  alignment.place(place.span) is :sure(span) and any moved in places {
    moved.number == place.number
      and moved.span.covers(span)
      and moved.span == alignment.with_added_signs(place.span, span)
  }
}

// A doubt from index `from` on closes the span's paragraphs, to all who mustn't see the passage.
pub spec fn closes(doubts: [Doubt], from: Size, span: Span, alignment: Alignment) -> Bool {
  any i in from..doubts.size {
    doubt = doubts[i]
    doubt.reason is :lost
      and doubt.typed_by is none
      and doubt.closed.covers(span)
      and alignment.after.paragraphs.are_whole_in(doubt.closed)
  }
}

// It's the same doubt, and is open to nobody new.
pub spec fn is_same_doubt(was: Doubt, now: Doubt) -> Bool {
  now.number == was.number
    and now.reason == was.reason
    and (now.typed_by is none or now.typed_by == was.typed_by)
    and (now.is_adrift or not was.is_adrift)
}

// The doubt closes whole paragraphs. Unless its own were dropped, those take in whatever has become
// of its words and of the text that it closed.
pub spec fn is_realigned(was: Doubt, now: Doubt, alignment: Alignment) -> Bool {
  (words, closed) = (alignment.place(was.words).span(), alignment.place(was.closed).span())
  is_same_doubt(was, now)
    and alignment.after.paragraphs.are_whole_in(now.closed)
    and now.closed.covers(now.words)
    and now.has_stand_in
      == (was.has_stand_in or alignment.stand_in(was.words, was.closed) is not none)
    and (now.has_stand_in or was.words.size() == 0 or words.size() == 0 or now.words == words)
    and (now.has_stand_in or closed.size() == 0 or now.closed.covers(closed))
}

// The span is in the same part of the same one of the author's gaps as it was.
pub spec fn is_shifted(was: Span, now: Span, author: Assistant) -> Bool {
  any i in 0..min(author.old_gaps.size, author.new_gaps.size) {
    author.old_gaps[i].covers(was)
      and now.start - author.new_gaps[i].start == was.start - author.old_gaps[i].start
      and now.size() == was.size()
  }
}

// For a passage that the correction's author may see.
pub spec fn is_carried_openly(was: Passage, now: Passage, alignment: Alignment) -> Bool {
  now.restricts_as(was)
    and was.doubts.size <= now.doubts.size
    and (every i, doubt in was.doubts { is_realigned(doubt, now.doubts[i], alignment) })
    and now.has_raised(was.doubts.size, alignment.after.paragraphs, none)
    and every place in was.places {
      is_placed(place, now.places, alignment)
        or closes(now.doubts, was.doubts.size, destination(place.span, alignment), alignment)
    }
}

// A doubt that was in the author's gaps has moved with them, and any other is aligned.
pub spec fn is_doubt_carried_blindly(
  was: Doubt,
  now: Doubt,
  alignment: Alignment,
  author: Assistant,
) -> Bool {
  is_same_doubt(was, now)
    and now.typed_by == was.typed_by
    and if was.typed_by == author.name or spans.find_covering(author.old_gaps, was.closed) is none {
      is_realigned(was, now, alignment)
    } else {
      is_shifted(was.closed, now.closed, author)
        and now.closed.covers(now.words)
        and (not was.closed.covers(was.words) or is_shifted(was.words, now.words, author))
    }
}

// For a passage that is withheld from the correction's author. No place or wording is lost or
// added.
pub spec fn is_carried_blindly(
  was: Passage,
  now: Passage,
  alignment: Alignment,
  author: Assistant,
) -> Bool {
  now.restricts_as(was)
    and now.wordings == was.wordings
    and now.places.size == was.places.size
    and (every i, place in was.places {
      now.places[i].number == place.number and is_shifted(place.span, now.places[i].span, author)
    })
    and was.doubts.size <= now.doubts.size
    and every i, doubt in was.doubts {
      is_doubt_carried_blindly(doubt, now.doubts[i], alignment, author)
    }
}

// With no `assistant`, the correction is the lawyer's own.
pub spec fn is_carried(
  was: Passage,
  now: Passage,
  alignment: Alignment,
  assistant: Assistant?,
) -> Bool {
  if assistant is some(author) and not was.open_to.has(author.name) {
    is_carried_blindly(was, now, alignment, author)
  } else {
    is_carried_openly(was, now, alignment)
  }
}

// The assistant to whom the passage's new doubts stay open.
pub spec fn guesser(passage: Passage, assistant: Assistant?) -> Str? {
  if assistant is some(author) and not passage.open_to.has(author.name) {
    author.name
  } else {
    none
  }
}

// Wherever the alignment puts a place, and whether or not it's sure, no reader who mustn't see the
// passage gets the words there.
pub proof fn no_place_comes_open(
  was: Passage,
  now: Passage,
  alignment: Alignment,
  corrected: Document,
  reader: Str,
) {
  require is_carried_openly(was, now, alignment) and corrected.passages.has(now)
  require not was.open_to.has(reader)

  claim if view.gaps(corrected, reader) returns gaps {
    every place in was.places {
      if alignment.place(place.span) returns _ {
        spans.is_covered(destination(place.span, alignment), gaps)
      }
    }
  }
}
