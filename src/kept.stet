// The store's check that a correction has kept every restriction, whoever may see the passage. It
// doesn't align the texts, which would hold up other writers, and would repeat any mistake in that.
import ./document { Document }
import ./paragraphs { Paragraphs }
import ./passage { Doubt, Passage }
import ./signs
import ./spans { Span }
import ./versions { Version }
import ./words { Words }

fn paragraph_counts(text: Str) -> Map<Text, Int> {
  var counts = Map<Text, Int>()
  for span in Paragraphs(text).spans { counts.increment(span.of(text)) }
  counts
}

// The paragraphs of the old text that are in each text just once.
fn unchanged_paragraphs(old_text: Str, new_text: Str) -> List<Span> {
  (had, has) = (paragraph_counts(old_text), paragraph_counts(new_text))
  Paragraphs(old_text).spans
    .filter(span => had.get(span.of(old_text)) == 1 and has.get(span.of(old_text)) == 1)
}

fn keeps_doubt(was: Doubt, now: Doubt) -> Bool {
  now.number == was.number
    and (now.typed_by is none or now.typed_by == was.typed_by)
    and (now.is_adrift or not was.is_adrift)
    and now.closed.size() > 0
    and now.closed.covers(now.words)
}

fn keeps_doubts(was: Passage, now: Passage) -> Bool {
  was.doubts.size <= now.doubts.size
    and every i, doubt in was.doubts { keeps_doubt(doubt, now.doubts[i]) }
}

// A wording may be as long as the text, so this starts with the newest, and splits them into words
// only if it has to.
fn are_wordings(take texts: Set<Text>, passage: Passage) -> Bool {
  for wording in reverse passage.wordings {
    if texts.is_empty() { return true }
    _ = texts.swap_remove(passage.text_of(wording))
  }

  var others = Set.of(texts.map(text => copy Words(text).keys))
  for wording in reverse passage.wordings {
    if others.is_empty() { return true }
    _ = others.swap_remove(Words(passage.text_of(wording)).keys)
  }

  others.is_empty()
}

// Each place still reads as it did, apart from signs at its ends, or as one of the passage's
// wordings. One may only be missing if its paragraph has changed, and a new doubt says that the
// passage couldn't be placed.
fn keeps_places(
  was: Passage,
  now: Passage,
  old_text: Str,
  new_text: Str,
  unchanged: [Span],
) -> Bool {
  places = Map.of(now.places, place => (place.number, place.span))
  says_lost =
    now.doubts[was.doubts.size..].any(doubt => doubt.reason is :lost and doubt.typed_by is none)
  var respelled = Set<Text>()
  for place in was.places {
    if places.get(place.number) is some(span) {
      text = new_text.slice(span.start, span.end) else return false
      if signs.trimmed(text) != signs.trimmed(place.span.of(old_text)) { respelled.add(text) }
    } else if not says_lost or spans.find_covering(unchanged, place.span) is not none {
      return false
    }
  }

  are_wordings(respelled, now)
}

fn keeps_terms(was: Passage, now: Passage) -> Bool {
  (now.number, now.name, now.kind, now.open_to) == (was.number, was.name, was.kind, was.open_to)
    and now.label == was.label
    and now.wordings.first_items(was.wordings.size) == was.wordings
    and now.reviewed == was.reviewed
}

fn keeps_passage(
  was: Passage,
  now: Passage,
  old_text: Str,
  new_text: Str,
  unchanged: [Span],
) -> Bool {
  keeps_terms(was, now)
    and now.cleared.size <= was.cleared.size
    and keeps_doubts(was, now)
    and keeps_places(was, now, old_text, new_text, unchanged)
}

pub fn keeps_restrictions(before: Document, after: Document) -> Bool {
  if after.passages.size != before.passages.size { return false }

  unchanged = unchanged_paragraphs(before.text, after.text)
  every i, was in before.passages {
    keeps_passage(was, after.passages[i], before.text, after.text, unchanged)
  }
}

fn brings_back(then: Passage, now: Passage) -> Bool {
  now.places.first_items(then.places.size) == then.places
    and now.doubts.first_items(then.doubts.size) == then.doubts
    and now.cleared == then.cleared
}

// The same check for going back to `earlier`, which has to bring back what its own passages hid.
pub fn restores_restrictions(before: Document, after: Document, earlier: Version) -> Bool {
  if after.text != earlier.text or after.passages.size != before.passages.size { return false }

  unchanged = unchanged_paragraphs(before.text, after.text)
  every i, was in before.passages {
    now = after.passages[i]
    if earlier.passage(was.number) is some(then) {
      keeps_terms(was, now) and brings_back(then, now)
    } else {
      keeps_passage(was, now, before.text, after.text, unchanged)
    }
  }
}
