// A document's versions, and which of them are kept.
import json { Json }
import ./document { Document }
import ./passage { Passage }

const newest_kept = 20

// A version's number, and how it came about. The fields are those of a Document.
pub data Stamp is Json { version: Int, corrected_by: Text?, saved_at: Moment?, restored_from: Int? }

// A text, and its passages as they stood when it was replaced.
pub data Version { stamp: Stamp, text: Text, passages: List<Passage> }

// Returns none if the passage was marked after this version was replaced.
pub fn Version.passage(self, number: Int) -> read Passage? {
  claim (result is none) == every other in @passages { other.number != number }
  claim if result is some(found) { found.number == number and @passages.has(found) }

  @passages.first_where(it => it.number == number)
}

pub fn stamp_of(document: Document) -> Stamp {
  Stamp {
    version: document.version,
    corrected_by: document.corrected_by,
    saved_at: document.saved_at,
    restored_from: document.restored_from,
  }
}

pub fn current(take document: Document) -> Version {
  Version { stamp: stamp_of(document), text: document.text, passages: document.passages }
}

pub fn Version.is_copy_of(self, document: Document) -> Bool {
  @stamp == stamp_of(document) and @text == document.text and @passages == document.passages
}

// `all` is the document's versions, including the current one.
pub fn is_kept(stamp: Stamp, all: [Stamp]) -> Bool {
  claim result
    == (all.count(it => it.version > stamp.version) < 20
      or (every other in all { stamp.version <= other.version })
      or every other in all {
        other.corrected_by != stamp.corrected_by or other.version <= stamp.version
      })

  // Whatever anyone else sends, only a later version by its own author can displace it.
  claim result or any other in all {
    other.corrected_by == stamp.corrected_by and other.version > stamp.version
  }

  later = all.filter(it => it.version > stamp.version)
  later.size < newest_kept
    or not all.any(it => it.version < stamp.version)
    or not later.any(it => it.corrected_by == stamp.corrected_by)
}
