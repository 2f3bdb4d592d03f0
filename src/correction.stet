// Puts a corrected text in place of the old one, and carries every restriction into it.
import ./alignment { Alignment, Placement }
import ./document { Document }
import ./passage { Doubt, Passage, Place }
import ./repeats
import ./spans { Span }
import ./transcript { Transcript }

// Each wording costs a search at every correction. Past this many, a new one is a doubt.
const max_learned_wordings = 20

// What is left in doubt by carrying one passage.
type Unsure {
  lost: List<Span> = [],    // What is now where a place was.
  beside: List<Span> = [],  // What was added next to a place.
  adrift: List<Span> = [],  // The parts of the old text that may have gone somewhere else.
}

fn is_same_text(alignment: Alignment, old_span: Span, new_span: Span) -> Bool {
  old_span.of(alignment.before.text) == new_span.of(alignment.after.text)
}

fn is_adrift(alignment: Alignment, span: Span, placement: Placement) -> Bool {
  placement is :lost(_) or not alignment.has_context(span)
}

// What she cleared stays cleared only while it reads the same.
fn carry_cleared(span: Span, alignment: Alignment) -> Span? {
  :sure(moved) = alignment.place(span) else return none
  if is_same_text(alignment, span, moved) { moved } else { none }
}

// No correction ends a doubt. Only her review does.
fn carry_doubt(edit doubt: Doubt, alignment: Alignment, edit unsure: Unsure) {
  placement = alignment.place(doubt.words)
  if doubt.words.size() > 0 and is_adrift(alignment, doubt.words, placement) {
    unsure.adrift.push(doubt.words)
  }

  closed = alignment.place(doubt.closed).span()
  doubt.words = if doubt.words.size() > 0 {
    placement.span()
  } else {
    Span { ..closed, end: closed.start }
  }

  doubt.closed = alignment.after.paragraphs.around(closed.joined(doubt.words))
}

// Returns false if there's no room for it.
fn try_learning(edit passage: Passage, wording: Str) -> Bool {
  if passage.wordings.size < max_learned_wordings { passage.learn(wording) }
  passage.knows(wording)
}

fn carry_place(edit passage: Passage, place: Place, alignment: Alignment, edit unsure: Unsure) {
  placement = alignment.place(place.span)
  if is_adrift(alignment, place.span, placement) { unsure.adrift.push(place.span) }

  span = placement.span()
  is_sure = placement is :sure(_)
    and (is_same_text(alignment, place.span, span)
      or try_learning(edit passage, span.of(alignment.after.text)))
  if not is_sure { return unsure.lost.push(span) }

  passage.places.push(Place { ..place, span })
  unsure.beside.append(alignment.added_beside(place.span, span))
}

fn carry(edit passage: Passage, alignment: Alignment) -> Unsure {
  var unsure = Unsure {}
  passage.cleared = passage.cleared.filter_map(span => carry_cleared(span, alignment))
  for edit doubt in passage.doubts { carry_doubt(edit doubt, alignment, edit unsure) }
  for place in replace(edit passage.places, []) {
    carry_place(edit passage, place, alignment, edit unsure)
  }

  unsure
}

// Words that are adrift may have been moved as well as rewritten, so any new words could be them.
// This returns those that aren't in doubt already, joined across neighboring paragraphs.
fn strays(passage: Passage, adrift: [Span], alignment: Alignment) -> List<Span> {
  var found = List<Span>()
  if adrift.is_empty() { return found }

  after = alignment.after
  in_doubt = spans.merged(passage.doubts.map(doubt => doubt.words))
  candidates =
    alignment.additions() + spans.merged(adrift).flat_map(span => alignment.kept_parts(span))
  for span in spans.merged(candidates) {
    if spans.find_covering(in_doubt, span) is not none { continue }

    if found.last() is some(last)
        and after.paragraphs.number_at(span.start) <= after.paragraphs.number_at(last.end) + 1 {
      found[found.size - 1] = last.joined(span)
    } else {
      found.push(span)
    }
  }

  found
}

fn distinct(found: [Span]) -> List<Span> {
  var joined = spans.merged(found)
  joined.dedup()
  joined
}

pub fn correct(edit document: Document, text: Str) {
  alignment = Alignment(Transcript(document.text), Transcript(text))
  after = alignment.after
  document.text = text
  document.version += 1

  for index in 0..document.passages.size {
    unsure = carry(edit document.passages[index], alignment)
    for span in distinct(unsure.lost) { document.raise_doubt(index, :lost, span, after.paragraphs) }
    for span in distinct(unsure.beside) {
      document.raise_doubt(index, :beside, span, after.paragraphs)
    }

    for span in strays(document.passages[index], unsure.adrift, alignment) {
      document.raise_doubt(index, :stray, span, after.paragraphs)
    }

    repeats.restrict(edit document, index, after)
  }
}
