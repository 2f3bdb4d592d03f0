// What `State.rules` checks of a new version, by comparing the document before and after. These
// don't align the texts, which would hold up other writers. They stay apart from the code that they
// check, even where they look like it, so that a mistake in that isn't repeated here.
import ./document { Document }
import ./paragraphs { Paragraphs }
import ./passage { Doubt, Passage }
import ./restricting
import ./signs
import ./spans { Span }
import ./transcript { Transcript }
import ./versions { Version }
import ./view
import ./words { Words }

fn paragraph_counts(text: Str) -> Map<Text, Int> {
  var counts = Map<Text, Int>()
  for span in Paragraphs(text).spans { counts.increment(span.of(text)) }
  counts
}

// The paragraphs of the old text that are in each text just once.
fn unchanged_paragraphs(old_text: Str, new_text: Str) -> List<Span> {
  (had, has) = (paragraph_counts(old_text), paragraph_counts(new_text))
  Paragraphs(old_text).spans
    .filter(span => had.get(span.of(old_text)) == 1 and has.get(span.of(old_text)) == 1)
}

fn preserves_doubt(was: Doubt, now: Doubt) -> Bool {
  now.number == was.number
    and (now.typed_by is none or now.typed_by == was.typed_by)
    and (now.is_adrift or not was.is_adrift)
    and now.closed.size() > 0
    and now.closed.covers(now.words)
}

fn preserves_doubts(was: Passage, now: Passage) -> Bool {
  was.doubts.size <= now.doubts.size
    and every i, doubt in was.doubts { preserves_doubt(doubt, now.doubts[i]) }
}

// A wording may be as long as the text, so this starts with the newest, and splits them into words
// only if it has to.
fn are_wordings(take texts: Set<Text>, passage: Passage) -> Bool {
  for wording in reverse passage.wordings {
    if texts.is_empty() { return true }
    _ = texts.swap_remove(passage.text_of(wording))
  }

  var others = Set.of(texts.map(text => copy Words(text).keys))
  for wording in reverse passage.wordings {
    if others.is_empty() { return true }
    _ = others.swap_remove(Words(passage.text_of(wording)).keys)
  }

  others.is_empty()
}

// Each place still reads as it did, apart from signs at its ends, or as one of the passage's
// wordings. One may only be missing if its paragraph has changed, and a new doubt says that the
// passage couldn't be placed.
fn preserves_places(
  was: Passage,
  now: Passage,
  old_text: Str,
  new_text: Str,
  unchanged: [Span],
) -> Bool {
  places = Map.of(now.places, place => (place.number, place.span))
  says_lost =
    now.doubts[was.doubts.size..].any(doubt => doubt.reason is :lost and doubt.typed_by is none)
  var respelled = Set<Text>()
  for place in was.places {
    if places.get(place.number) is some(span) {
      text = new_text.slice(span.start, span.end) else return false
      if signs.trimmed(text) != signs.trimmed(place.span.of(old_text)) { respelled.add(text) }
    } else if not says_lost or spans.find_covering(unchanged, place.span) is not none {
      return false
    }
  }

  are_wordings(respelled, now)
}

fn preserves_terms(was: Passage, now: Passage) -> Bool {
  (now.number, now.name, now.kind, now.open_to) == (was.number, was.name, was.kind, was.open_to)
    and now.label == was.label
    and now.wordings.first_items(was.wordings.size) == was.wordings
    and now.reviewed == was.reviewed
}

fn preserves_passage(
  was: Passage,
  now: Passage,
  old_text: Str,
  new_text: Str,
  unchanged: [Span],
) -> Bool {
  preserves_terms(was, now)
    and now.cleared.size <= was.cleared.size
    and preserves_doubts(was, now)
    and preserves_places(was, now, old_text, new_text, unchanged)
}

// The check of any correction, whoever may see its passages.
pub fn preserves_restrictions(before: Document, after: Document) -> Bool {
  if after.passages.size != before.passages.size { return false }

  unchanged = unchanged_paragraphs(before.text, after.text)
  every i, was in before.passages {
    preserves_passage(was, after.passages[i], before.text, after.text, unchanged)
  }
}

fn brings_back(then: Passage, now: Passage) -> Bool {
  now.places.first_items(then.places.size) == then.places
    and now.doubts.first_items(then.doubts.size) == then.doubts
    and now.cleared == then.cleared
}

// The check of going back to `earlier`, which has to bring back what its own passages hid.
pub fn restores_restrictions(before: Document, after: Document, earlier: Version) -> Bool {
  if after.text != earlier.text or after.passages.size != before.passages.size { return false }

  unchanged = unchanged_paragraphs(before.text, after.text)
  every i, was in before.passages {
    now = after.passages[i]
    if earlier.passage(was.number) is some(then) {
      preserves_terms(was, now) and brings_back(then, now)
    } else {
      preserves_passage(was, now, before.text, after.text, unchanged)
    }
  }
}

fn hidden_texts(document: Document, reader: Str) -> List<Str> {
  view.gaps(document, reader).map(gap => gap.of(document.text))
}

// `after`, without the doubts about repeats that earlier rules had missed in `before`.
//
// A doubt doesn't record that it's one of those. But a draft raises them before any other, and
// doubts are numbered as they're raised. So this finds how many there are by catching up again,
// and they're the ones that have that many numbers after the last of `before`.
fn without_missed_repeats(before: Document, after: Document, assistant: Str) -> Document {
  // Other writers wait for this search, so it leaves out the passages that have gained no doubt.
  var caught_up = Document { ..before, passages: [] }, rest = copy after
  for i, was in before.passages {
    if after.passages[i].doubts.size > was.doubts.size { caught_up.passages.push(was) }
  }

  restricting.catch_up(edit caught_up, Transcript(before.text), assistant)
  for edit passage in rest.passages {
    passage.doubts.retain(doubt => not (before.doubts_made < doubt.number <= caught_up.doubts_made))
  }

  rest
}

// A draft may hide more from its author only by closing repeats that the stored text already had.
fn hides_the_same(before: Document, after: Document, assistant: Str) -> Bool {
  hidden = hidden_texts(before, assistant)
  hidden_texts(after, assistant) == hidden
    or hidden_texts(without_missed_repeats(before, after, assistant), assistant) == hidden
}

// The check of every change that the lawyer didn't make. It has to be a correction that an
// assistant with a live link could have sent.
pub fn is_fair_correction(before: Document, after: Document, now: Moment) -> Bool {
  name = after.corrected_by else return false
  before.readers.any(
    it => it.name == name
      and it.role is :assistant
      and it.link is some(link)
      and now < link.expires_at
  )
    and after.readers == before.readers
    and after.title == before.title
    and preserves_restrictions(before, after)
    and hides_the_same(before, after, name)
}
