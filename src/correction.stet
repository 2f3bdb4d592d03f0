// Puts a corrected text in place of the old one, and carries every restriction into it.
import ./alignment { Alignment, Placement }
import ./carried
import ./document { Document }
import ./echo
import ./newly_between
import ./paragraphs { Paragraphs }
import ./passage { Doubt, Passage, Place, Reason }
import ./restricting
import ./spans { Span }
import ./transcript { Transcript }
import ./view

// Each wording costs a search at every correction. Past this many, a new one is a doubt.
const max_learned_wordings = 20

// A doubt outlasts its words, and costs time at every save. A draft that would give a passage more
// than this many raises just one.
const max_separate_doubts = 1_000

// The assistant who made a correction, and where their gaps are in the old text and the new.
pub data Assistant { name: Text, old_gaps: List<Span>, new_gaps: List<Span> }

fn Assistant.was_shown_any_of(self, span: Span) -> Bool {
  spans.find_covering(@old_gaps, span) is none
}

// What an assistant couldn't see needs no aligning, since it has only moved with its gap.
fn Assistant.shift(self, hidden: Span) -> Span {
  claim carried.is_shifted(hidden, result, self)

  index = view.gap_index(@old_gaps, hidden)
  hidden.moved(@old_gaps[index], @new_gaps[index])
}

// Its words move with what it closes, since a point at the end of one gap may be in the next too.
// An earlier build could leave such a point outside, so that is put back.
fn Assistant.shift_doubt(self, edit doubt: Doubt) {
  closed = @shift(doubt.closed)
  doubt.words = if doubt.closed.covers(doubt.words) {
    doubt.words.moved(doubt.closed, closed)
  } else {
    spans.point(closed.end)
  }

  doubt.closed = closed
}

// What is left in doubt by carrying one passage.
type Unsure {
  lost: List<Span> = [],         // What is now where a place was.
  stand_ins: Set<Span> = Set(),  // Those of them whose paragraphs were dropped.
  beside: List<Span> = [],       // What was added next to a place.
  adrift: List<Span> = [],       // The parts of the old text that may have gone somewhere else.
}

fn is_same_text(alignment: Alignment, old_span: Span, new_span: Span) -> Bool {
  old_span.of(alignment.before.text) == new_span.of(alignment.after.text)
}

fn is_adrift(alignment: Alignment, span: Span, placement: Placement) -> Bool {
  placement is :lost(_) or not alignment.has_context(span)
}

// What she cleared stays cleared only while it reads the same. Among other words, it may be the
// passage after all.
fn carry_cleared(span: Span, alignment: Alignment) -> Span? {
  :sure(moved) = alignment.place(span) else return none
  is_same = is_same_text(alignment, span, moved) and alignment.keeps_neighbors(span, moved)
  if is_same { moved } else { none }
}

// A point in the paragraphs that a doubt without words has to close, which are now at `closed`.
fn point_in(doubt: Doubt, closed: Span, alignment: Alignment) -> Span {
  if not doubt.has_stand_in { return spans.point(closed.start) }

  whole = alignment.after.paragraphs.around(closed)
  spans.point(if doubt.words.start == doubt.closed.start { whole.start } else { whole.end })
}

// No correction ends a doubt. Only her review does.
fn carry_doubt(edit doubt: Doubt, alignment: Alignment, by_outsider: Bool, edit unsure: Unsure) {
  claim carried.is_realigned(old doubt, doubt, alignment)
  claim not by_outsider or doubt.typed_by == (old doubt).typed_by
  claim unsure.lost == (old unsure).lost

  old_words = doubt.words
  var placement = alignment.place(old_words)
  closed = alignment.place(doubt.closed).span()
  if alignment.stand_in(old_words, doubt.closed) is some(point) {
    placement = :lost(point)
    doubt.words = point
    doubt.has_stand_in = true
  } else if old_words.size() > 0 and placement.span().size() > 0 {
    doubt.words = placement.span()
  } else {
    doubt.words = point_in(doubt, closed, alignment)
  }

  has_own_paragraphs = closed.size() > 0 and not doubt.has_stand_in
  doubt.closed = alignment.after.paragraphs.around(
    if has_own_paragraphs { closed.joined(doubt.words) } else { doubt.words }
  )

  // A guess that someone else has rewritten may now say more than its author knew.
  if not by_outsider and not is_same_text(alignment, old_words, doubt.words) {
    doubt.typed_by = none
  }

  if old_words.size() > 0 and is_adrift(alignment, old_words, placement) {
    unsure.adrift.push(old_words)

    // Closing later words over a guess would tell its author that it was right.
    if doubt.typed_by is none { doubt.is_adrift = true }
  }
}

// Returns false if there's no room for it.
fn try_learning(edit passage: Passage, wording: Str) -> Bool {
  if passage.wordings.size < max_learned_wordings { passage.learn(wording) }
  passage.knows(wording)
}

fn carry_place(edit passage: Passage, place: Place, alignment: Alignment, edit unsure: Unsure) {
  claim passage.restricts_as(old passage) and passage.doubts == (old passage).doubts
  claim (old passage).places.is_prefix_of(passage.places)
    and (old unsure).lost.is_prefix_of(unsure.lost)
  claim passage.places.size + unsure.lost.size
    == (old passage).places.size + (old unsure).lost.size + 1
  claim carried.is_placed(place, passage.places, alignment)
    or unsure.lost.has(carried.destination(place.span, alignment))

  placement = alignment.place(place.span)
  if is_adrift(alignment, place.span, placement) { unsure.adrift.push(place.span) }

  if placement is :lost(_) and alignment.stand_in(place.span, place.span) is some(point) {
    unsure.stand_ins.add(point)
    return unsure.lost.push(point)
  }

  span = placement.span()
  is_sure = placement is :sure(_)
    and (is_same_text(alignment, place.span, span)
      or try_learning(edit passage, span.of(alignment.after.text)))
  if not is_sure { return unsure.lost.push(span) }

  passage.places.push(Place { ..place, span: alignment.with_added_signs(place.span, span) })
  unsure.beside.append(alignment.added_beside(place.span, span))
}

// `outsider` is the correction's author, if that's an assistant who mustn't see the passage.
fn carry(edit passage: Passage, alignment: Alignment, outsider: read Assistant?) -> Unsure {
  spec was = old passage
  claim passage.restricts_as(was)
  claim passage.doubts.size == was.doubts.size
  claim passage.places.size + result.lost.size == was.places.size
  claim if outsider is some(author) { carried.is_carried_blindly(was, passage, alignment, author) }
  claim outsider is not none
    or every i, doubt in was.doubts { carried.is_realigned(doubt, passage.doubts[i], alignment) }
  claim outsider is not none or every place in was.places {
    carried.is_placed(place, passage.places, alignment)
      or result.lost.has(carried.destination(place.span, alignment))
  }

  var unsure = Unsure {}
  passage.cleared = passage.cleared.filter_map(span => carry_cleared(span, alignment))

  if outsider is some(author) {
    for edit place in passage.places { place.span = author.shift(place.span) }
    for edit doubt in passage.doubts {
      if doubt.is_open_to(author.name) or author.was_shown_any_of(doubt.closed) {
        carry_doubt(edit doubt, alignment, by_outsider: true, edit unsure)
      } else {
        author.shift_doubt(edit doubt)
      }
    }

    return unsure
  }

  for edit doubt in passage.doubts {
    carry_doubt(edit doubt, alignment, by_outsider: false, edit unsure)
  }

  for place in replace(edit passage.places, []) {
    carry_place(edit passage, place, alignment, edit unsure)
  }

  unsure
}

// Words that are adrift may have been moved as well as rewritten, so any new words could be them.
// This returns those that aren't in doubt already, joined across neighboring paragraphs.
fn strays(passage: Passage, adrift: [Span], alignment: Alignment, by_outsider: Bool) -> List<Span> {
  // An outsider can't bring back what went adrift earlier, since they mustn't see it.
  may_bring_back = not by_outsider and passage.doubts.any(it => it.is_adrift)
  if adrift.is_empty() and not may_bring_back { return [] }

  var found = List<Span>()
  after = alignment.after
  in_doubt = spans.merged(passage.doubts.map(doubt => doubt.words))
  candidates =
    alignment.additions() + spans.merged(adrift).flat_map(span => alignment.parts_in_twins(span))
  for span in spans.merged(candidates) {
    if spans.find_covering(in_doubt, span) is not none { continue }

    if found.last() is some(last)
        and after.paragraphs.number_at(span.start) <= after.paragraphs.number_at(last.end) + 1 {
      found[found.size - 1] = last.joined(span)
    } else {
      found.push(span)
    }
  }

  found
}

fn distinct(found: [Span]) -> List<Span> {
  claim every span in found { spans.is_covered(span, result) }

  var joined = spans.merged(found)
  joined.dedup()
  joined
}

// Raises a doubt wherever a place of the passage at `index` was lost.
fn close_lost(
  edit document: Document,
  index: Size,
  unsure: Unsure,
  alignment: Alignment,
  typed_by: Str?,
) {
  require index < document.passages.size
  spec was = (old document).passages[index]
  claim document.differs_only_at(index, old document)
  claim document.passages[index].extends(was) and document.passages[index].places == was.places
  claim document.passages[index].has_raised(was.doubts.size, alignment.after.paragraphs, typed_by)
  claim typed_by is not none or every span in unsure.lost {
    carried.closes(document.passages[index].doubts, was.doubts.size, span, alignment)
  }

  lost = distinct(unsure.lost)
  for done, span in lost {
    invariant document.passages[index].doubts.size == was.doubts.size + done
    invariant every i in 0..done {
      doubt = document.passages[index].doubts[was.doubts.size + i]
      doubt.reason is :lost and doubt.closed.covers(lost[i])
    }

    document.raise_doubt(
      index,
      :lost,
      span,
      alignment.after.paragraphs,
      typed_by,
      is_adrift: not unsure.adrift.is_empty(),
      has_stand_in: unsure.stand_ins.has(span),
    )
  }
}

// Raises a doubt about each of the `found` spans, for the passage at `index`.
fn close_each(
  edit document: Document,
  index: Size,
  reason: Reason,
  found: [Span],
  paragraphs: Paragraphs,
  typed_by: Str?,
) {
  require index < document.passages.size
  spec was = (old document).passages[index]
  claim document.differs_only_at(index, old document)
  claim document.passages[index].extends(was) and document.passages[index].places == was.places
  claim document.passages[index].has_raised(was.doubts.size, paragraphs, typed_by)

  for span in found {
    document.raise_doubt(index, reason, span, paragraphs, typed_by)
  }
}

// Deals with the new text's repeats of the passage at `index`. Those that become places take in the
// signs that came with them, as the places that were carried already have.
fn restrict_repeats(edit document: Document, index: Size, alignment: Alignment, typed_by: Str?) {
  spec was = (old document).passages[index]
  claim document.differs_only_at(index, old document) and document.passages[index].extends(was)
  claim document.passages[index].has_raised(was.doubts.size, alignment.after.paragraphs, typed_by)
  claim typed_by is none or document.passages[index].places == was.places

  carried_count = document.passages[index].places.size
  restricting.restrict(edit document, index, alignment.after, typed_by)
  for edit place in document.passages[index].places[carried_count..] {
    place.span = alignment.with_new_signs(place.span)
  }
}

// Deals with the new words that may be the passage at `index`. The order matters, since a step
// raises no doubt about words that an earlier one has dealt with. So she hears of them just once,
// with the first reason that fits.
fn close_new_words(
  edit document: Document,
  index: Size,
  unsure: Unsure,
  old_places: [Span],
  alignment: Alignment,
  typed_by: Str?,
) {
  spec was = (old document).passages[index]
  claim document.differs_only_at(index, old document) and document.passages[index].extends(was)
  claim document.passages[index].has_raised(was.doubts.size, alignment.after.paragraphs, typed_by)
  claim typed_by is none or document.passages[index].places == was.places

  // Words that were added beside a place would be strays too, which tells her less.
  paragraphs = alignment.after.paragraphs
  close_each(edit document, index, :beside, distinct(unsure.beside), paragraphs, typed_by)

  // A near repeat among strays needs no doubt of its own, since releasing them would raise one.
  strayed =
    strays(document.passages[index], unsure.adrift, alignment, by_outsider: typed_by is not none)
  close_each(edit document, index, :stray, strayed, paragraphs, typed_by)

  restrict_repeats(edit document, index, alignment, typed_by)

  // This needs the repeats' places, since it compares the words that are outside the passage.
  between = newly_between.find(old_places, document.passages[index], alignment)
  close_each(edit document, index, :between, distinct(between), paragraphs, typed_by)
}

// One doubt that closes all that these do, and what lies between them.
fn joined(doubts: [Doubt], paragraphs: Paragraphs) -> Doubt {
  require not doubts.is_empty()
  claim result.typed_by == doubts[0].typed_by
  claim paragraphs.are_whole_in(result.closed) and result.closed.covers(result.words)
  claim every doubt in doubts {
    result.closed.covers(doubt.closed) and (result.reason is :lost or doubt.reason is not :lost)
  }

  var words = doubts[0].words, closed = doubts[0].closed
  for done, doubt in doubts {
    invariant every i in 0..done { closed.covers(doubts[i].closed) }

    words = words.joined(doubt.words)
    closed = closed.joined(doubt.closed)
  }

  Doubt {
    number: doubts[0].number,
    reason: if doubts.any(it => it.reason is :lost) { :lost } else { :partial_repeat },
    words,
    closed: paragraphs.around(closed.joined(words)),
    typed_by: doubts[0].typed_by,
    is_adrift: doubts.any(it => it.is_adrift),
  }
}

// The doubts from index `from` on are the last that the document has raised.
fn join_new_doubts(edit document: Document, index: Size, from: Size, paragraphs: Paragraphs) {
  require index < document.passages.size and from < document.passages[index].doubts.size
  spec was = (old document).passages[index]
  claim document.differs_only_at(index, old document)
  claim identical(document.passages[index], Passage {
    ..was,
    doubts: was.doubts[..from] + [joined(was.doubts[from..], paragraphs)],
  })

  doubts = document.passages[index].doubts
  doubt = joined(doubts[from..], paragraphs)
  document.doubts_made = doubt.number

  // This makes a new list, since truncating the old one wouldn't free its memory.
  document.passages[index].doubts = doubts[..from] + [doubt]
}

// Carries the passage at `index` into the new text, which the document already has.
pub fn correct_passage(
  edit document: Document,
  index: Size,
  alignment: Alignment,
  assistant: Assistant?,
) {
  spec was = (old document).passages[index]
  claim document.differs_only_at(index, old document)
  claim carried.is_carried(was, document.passages[index], alignment, assistant)
  claim document.passages[index].has_raised(
    was.doubts.size,
    alignment.after.paragraphs,
    carried.guesser(was, assistant),
  )

  // Otherwise a draft could swamp her list, or be too large to save only if its guess was right.
  claim assistant is none or document.passages[index].doubts.size <= max(1_000, was.doubts.size + 1)

  outsider: read Assistant? = if assistant is some(author)
      and document.passages[index].is_withheld_from(author.name) {
    author
  } else {
    none
  }

  // An outsider can't have rewritten a place, so the rule about nearest words leaves them out.
  old_places: List<Span> = if outsider is none {
    document.passages[index].places.map(place => place.span)
  } else {
    []
  }

  earlier = document.passages[index].doubts.size
  unsure = carry(edit document.passages[index], alignment, outsider)
  close_lost(edit document, index, unsure, alignment, outsider?.name)
  close_new_words(edit document, index, unsure, old_places, alignment, outsider?.name)
  if assistant is not none
      and document.passages[index].doubts.size > max(max_separate_doubts, earlier + 1) {
    join_new_doubts(edit document, index, earlier, alignment.after.paragraphs)
  }
}

// With no `assistant`, the correction is the lawyer's own.
pub fn correct(edit document: Document, text: Str, assistant: Assistant? = none) {
  spec aligned = Alignment(Transcript((old document).text), Transcript(text))
  claim document.text == text and document.readers == (old document).readers
  claim document.passages.size == (old document).passages.size
  claim every i, was in (old document).passages {
    carried.is_carried(was, document.passages[i], aligned, assistant)
  }

  // Each new doubt closes whole paragraphs, and stays open to an author who mustn't see its
  // passage.
  claim if restricting.is_caught_up(old document, aligned.before) returns true {
    every i, was in (old document).passages {
      document.passages[i].has_raised(
        was.doubts.size,
        aligned.after.paragraphs,
        carried.guesser(was, assistant),
      )
    }
  }

  claim if assistant is not none
      and restricting.is_caught_up(old document, aligned.before) returns true {
    every i, was in (old document).passages {
      document.passages[i].doubts.size <= max(1_000, was.doubts.size + 1)
    }
  }

  claim if assistant is some(author)
      and restricting.is_caught_up(old document, Transcript((old document).text)) returns true {
    echo.has_only_guesses_added(old document, document, aligned, author)
  }

  alignment = Alignment(Transcript(document.text), Transcript(text))

  // Whatever is found after this is taken for the assistant's own guess, and stays open to them.
  // The store's check relies on these doubts being raised first.
  if assistant is some(author) {
    restricting.catch_up(edit document, alignment.before, author.name)
  }

  document.text = text
  document.version += 1
  document.corrected_by = assistant?.name
  document.restored_from = none

  spec caught_up = document
  for index in 0..document.passages.size {
    invariant every i in 0..index {
      carried.is_carried(caught_up.passages[i], document.passages[i], alignment, assistant)
    }

    invariant every i in index..document.passages.size {
      identical(document.passages[i], caught_up.passages[i])
    }

    correct_passage(edit document, index, alignment, assistant)
  }
}
