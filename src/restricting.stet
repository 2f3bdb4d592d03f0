// Deals with the repeats that repeats.stet finds. One that is word for word is withheld. One that
// is only like the wording, or is only a part of it, is a doubt for the lawyer.
import ./document { Document }
import ./passage { Passage }
import ./repeats { Exact }
import ./spans { Span }
import ./transcript { Transcript }
import ./words { Run }

// The text that is withheld as this passage, or that the lawyer has said isn't it.
fn settled(passage: Passage) -> List<Span> {
  passage.places.map(place => place.span) + passage.cleared
}

fn new_exact(
  passage: Passage,
  transcript: Transcript,
  exact: Set<Exact>,
  by_outsider: Bool,
) -> List<Span> {
  // A guess stays a doubt, since a place would be hidden from its author too. And what is in doubt
  // already isn't an outsider's new guess.
  doubts = passage.doubts.filter(doubt => by_outsider or doubt.typed_by is not none)
  known = spans.merged(settled(passage) + doubts.map(doubt => doubt.words))
  found = exact.filter(it => spans.find_covering(known, transcript.words.span_of(it.run)) is none)
  spans.merged(found.map(it => it.span))
}

fn dealt_with(passage: Passage) -> List<Span> {
  spans.merged(settled(passage) + passage.doubts.map(doubt => doubt.words))
}

fn new_suspects(passage: Passage, transcript: Transcript, runs: [Run]) -> List<Span> {
  known = dealt_with(passage)
  found = runs.map(run => transcript.words.span_of(run))
  spans.merged(found.filter(span => spans.find_covering(known, span) is none))
}

// Each of `cores`, which are in order, joined with the `others` that overlap it.
fn widened(cores: [Span], others: [Span]) -> List<Span> {
  joined = spans.merged(cores + others)
  var found = cores.map(
    core => joined[spans.find_covering(joined, core) else panic("merging covers every span")]
  )
  found.dedup()
  found
}

// Deals with each repeat of the passage at `index` that hasn't been dealt with yet. `typed_by` is
// the text's author, if that's an assistant who mustn't see the passage.
pub fn restrict(
  edit document: Document,
  index: Size,
  transcript: Transcript,
  typed_by: Str? = none,
) {
  spec was = (old document).passages[index]
  claim document.differs_only_at(index, old document) and document.passages[index].extends(was)
  claim document.passages[index].has_raised(was.doubts.size, transcript.paragraphs, typed_by)

  // A place would be hidden from its author, and so confirm a guess.
  claim typed_by is none or document.passages[index].places == was.places

  found = repeats.find(transcript, document.passages[index])
  for span in new_exact(document.passages[index], transcript, found.exact, typed_by is not none) {
    if typed_by is none {
      document.passages[index].add_place(span)
    } else {
      document.raise_doubt(index, :typed_repeat, span, transcript.paragraphs, typed_by)
    }
  }

  (near, wider, partial) = (found.near.keys(), found.wider.keys(), found.partial.keys())
  for span in widened(
    new_suspects(document.passages[index], transcript, near),
    new_suspects(document.passages[index], transcript, wider),
  ) {
    document.raise_doubt(index, :near_repeat, span, transcript.paragraphs, typed_by)
  }

  for span in new_suspects(document.passages[index], transcript, partial + wider) {
    document.raise_doubt(index, :partial_repeat, span, transcript.paragraphs, typed_by)
  }

  document.passages[index].searched_under = repeats.edition
}

// The repeats that earlier rules didn't find.
fn missed(passage: Passage, transcript: Transcript) -> List<Span> {
  if passage.searched_under == repeats.edition { return [] }

  found = repeats.find(transcript, passage)
  new_suspects(passage, transcript, found.exact.map(it => it.run) + found.inexact())
}

pub fn is_caught_up(document: Document, transcript: Transcript) -> Bool {
  document.passages.all(passage => missed(passage, transcript).is_empty())
}

// A text that was stored under earlier rules may have some repeats that aren't in doubt yet.
// This raises those of the passages that are withheld from `reader`, and in any other text nothing.
pub fn catch_up(edit document: Document, transcript: Transcript, reader: Str) {
  claim document.differs_only_in_passages(old document)
  claim if is_caught_up(old document, transcript) returns true { identical(document, old document) }
  claim every i, was in (old document).passages {
    document.passages[i].extends(was)
      and document.passages[i].places == was.places
      and document.passages[i].has_raised(was.doubts.size, transcript.paragraphs, none)
  }

  claim every i, was in (old document).passages {
    not was.open_to.has(reader) or identical(document.passages[i], was)
  }

  for index in 0..document.passages.size {
    passage = document.passages[index]
    if not passage.is_withheld_from(reader) { continue }

    for span in missed(passage, transcript) {
      document.raise_doubt(index, :partial_repeat, span, transcript.paragraphs, none)
    }
  }
}
