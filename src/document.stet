// A case document, and the limits on its parts.
import error
import json { Json }
import server/store
import ./earlier { DocumentV1 }
import ./paragraphs { Paragraphs }
import ./passage { Doubt, Passage, Reason }
import ./spans { Span }

pub const max_text_bytes = 1_000_000
const max_readers = 100

// A document's title or a passage's name, which is read aloud as part of one line.
pub type Title = Text where it.size <= 300 and not it.is_blank() and not it.has_controls()

// The text of a new document.
pub type Transcription = Text where it.size <= max_text_bytes and paragraphs.has_any(it)

// The text of the lawyer's correction, whose limit is in `Document.check_size`.
pub type CorrectedText = Text where paragraphs.has_any(it)

// A reader's name, which is also part of a path.
pub type Name = Text
  where is_name(it), "must be 1 to 100 bytes, with no slash, and no space at either end"

fn is_name(text: Str) -> Bool {
  1 <= text.size <= 100
    and text == text.trim()
    and not text.has_controls()
    and not text.has('/')
    and text != "."
    and text != ".."
}

pub type Role = assistant | expert | client
pub Role is Json

pub data Link { token_hash: Text, expires_at: Moment }

// Readers are never removed, so a name can't come to mean someone else.
pub data Reader { name: Name, role: Role, link: Link? = none }

pub data Document {
  title: Title,
  text: Text,
  version: Int = 1,            // Each correction adds one.
  corrected_by: Text? = none,  // The assistant who sent this version, unless the lawyer did.
  revision: Int = 0,           // Each change of any kind adds one.
  readers: List<Reader> = [],
  passages: List<Passage> = [],
  passages_made: Int = 0,
  doubts_made: Int = 0,
  saved_at: Moment? = none,  // When this version was saved. Earlier builds didn't record it.
  // The version that she went back to, if that's how she made this one.
  restored_from: Int? = none,
}

pub Document is store.Row {
  version = 2
  fn upgrade(take old: DocumentV1) -> Document { earlier.upgraded(old) }
}

pub fn Document.has_reader(self, name: Str) -> Bool { @readers.any(reader => reader.name == name) }

pub fn Document.add_reader(edit self, take reader: Reader) {
  claim identical(self, Document { ..old self, readers: @readers })
  claim @readers == if succeeds { old @readers + [reader] } else { old @readers }
  claim if (old self).has_reader(reader.name) { fails }

  if @has_reader(reader.name) {
    fail error.conflict("A reader already has that name.", code: "name_taken")
  }

  if @readers.size >= max_readers {
    fail error.conflict("This document has too many readers.", code: "too_many")
  }

  @readers.push(reader)
}

// A reader has one link, so this ends their earlier one.
pub fn Document.set_link(edit self, name: Str, take link: Link?) {
  claim identical(self, Document { ..old self, readers: @readers })
  claim succeeds == (old self).has_reader(name)
  claim @readers.size == old @readers.size
  claim every i, was in old @readers {
    is_named = (old @readers).find_where(it => it.name == name) == i
    @readers[i] == if is_named { Reader { ..was, link } } else { was }
  }

  edit reader = @readers.first_where(it => it.name == name) else fail error.not_found()
  reader.link = link
}

pub fn Document.passage_index(self, number: Int) -> Size {
  error.found(@passages.find_where(it => it.number == number))
}

// The names of the readers who mustn't see the passage.
pub fn Document.withheld_from(self, passage: Passage) -> List<Text> {
  @readers.filter(reader => passage.is_withheld_from(reader.name)).map(reader => reader.name)
}

// Its passages may have changed, but not how many there are, the text or the readers.
pub spec fn Document.differs_only_in_passages(self, before: Document) -> Bool {
  @text == before.text and @readers == before.readers and @passages.size == before.passages.size
}

// The passage at `index` may have changed, but not the text, the readers or another passage.
pub spec fn Document.differs_only_at(self, index: Size, before: Document) -> Bool {
  @differs_only_in_passages(before)
    and index < @passages.size
    and every i in 0..@passages.size { i == index or identical(@passages[i], before.passages[i]) }
}

// Closes the paragraphs around `words`, which may be the passage at `index`.
pub fn Document.raise_doubt(
  edit self,
  index: Size,
  reason: Reason,
  words: Span,
  paragraphs: Paragraphs,
  typed_by: Str?,
  is_adrift: Bool = false,
  has_stand_in: Bool = false,
) {
  spec was = (old self).passages[index]
  claim @differs_only_at(index, old self)
  claim @passages[index].extends(was) and @passages[index].places == was.places
  claim @passages[index].doubts.size == was.doubts.size + 1
  claim @passages[index].has_raised(was.doubts.size, paragraphs, typed_by)
  claim @passages[index].doubts[was.doubts.size].reason == reason
  claim @passages[index].doubts[was.doubts.size].closed.covers(words)

  @doubts_made += 1
  @passages[index].doubts.push(Doubt {
    number: @doubts_made,
    reason,
    words,
    closed: paragraphs.around(words),
    typed_by,
    is_adrift,
    has_stand_in,
  })
}

pub fn Document.doubt_count(self) -> Int { @passages.sum(it => it.doubts.size) }

pub fn Document.check_version(self, version: Int) {
  if version != @version { fail out_of_date() }
}

// A draft can take the text a little past the limit, and she has to be able to correct that too.
pub fn Document.check_size(self, corrected: Str) {
  claim succeeds == (corrected.size <= 1_000_000 or corrected.size <= @text.size)

  if corrected.size > max(max_text_bytes, @text.size) {
    fail error.with_field(error.bad_request("is too long"), "text")
  }
}

pub fn out_of_date() -> error.Error {
  error.conflict("The text has changed since then. Fetch it again.", code: "out_of_date")
}
