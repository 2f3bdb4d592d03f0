// What the lawyer has readers call a passage, such as "Witness A".
import unicode
import ./passage { Kind }
import ./repeats { Sought }
import ./transcript { Transcript }
import ./wording { Wording }
import ./words { Words }

// It has no bracket, full stop or line break, so it can't end a notice or start another.
pub type Label = Text
  where is_label(it),
    "must be 1 to 40 letters, digits, spaces, apostrophes or hyphens, and start and end with a letter or a digit"

// A mark is an accent or a vowel sign, without which many alphabets can't be written.
type CharKind = letter | mark | digit | joiner | other

fn kind_of(c: Char) -> CharKind {
  if unicode.is_default_ignorable(c) { return :other }
  if c is ' ' | '\'' | '’' | '-' | '\u{2010}' | '\u{2011}' { return :joiner }
  if unicode.is_letter(c) { return :letter }

  match unicode.category(c) {
    :nonspacing_mark | :spacing_mark => :mark
    :decimal_number => :digit
    else => :other
  }
}

// With no `previous`, the character is the first.
table may_follow(previous: CharKind?, next: CharKind) -> Bool {
  _                            | :letter or :digit => true
  some(:letter) or some(:mark) | :mark             => true
  some(_)                      | :joiner           => true
  _                            | _                 => false
}

fn is_label(text: Str) -> Bool {
  if text.char_count() > 40 { return false }

  var previous: CharKind? = none
  for c in text.chars {
    if not may_follow(previous, kind_of(c)) { return false }
    previous = kind_of(c)
  }

  previous is some(:letter | :mark | :digit)
}

// As a paragraph of the text, the label would hold a repeat of the wording, or raise a doubt.
spec fn repeats_one(label: Str, wording: Wording, all: [Wording], kind: Kind?) -> Bool {
  if wording.text(all) returns text
      and Sought(text, kind) returns sought
      and Transcript(label) returns spoken
      and sought.is_in(spoken) returns is_repeated {
    is_repeated
  }
}

pub spec fn gives_away(label: Str, wordings: [Wording], kind: Kind?) -> Bool {
  any wording in wordings { repeats_one(label, wording, wordings, kind) }
}

// The label has the whole of one of the wordings in it, word for word. This doesn't rely on the
// search for repeats.
pub spec fn spells_out(label: Str, wordings: [Wording]) -> Bool {
  any wording in wordings {
    if wording.text(wordings) returns text { not Words(label).find(Words(text)).is_empty() }
  }
}

// A wording may be as long as the text, so each is made ready just once, and is then dropped.
pub fn labels_repeating(labels: [Str], wordings: [Wording], kind: Kind?) -> List<Str> {
  claim every label: Str {
    result.has(label) == (labels.has(label) and gives_away(label, wordings, kind))
  }

  claim every label in labels { result.has(label) or not spells_out(label, wordings) }

  if labels.is_empty() { return [] }

  spoken = labels.map(label => Transcript(label))
  var found = List<Str>()
  for done, wording in wordings {
    invariant every label: Str {
      found.has(label)
        == (labels.has(label)
          and any i in 0..done { repeats_one(label, wordings[i], wordings, kind) })
    }

    sought = Sought(wording.text(wordings), kind)
    spec earlier = found
    for at, next in labels {
      invariant every label: Str {
        found.has(label)
          == (earlier.has(label)
            or (labels[..at].has(label) and repeats_one(label, wording, wordings, kind)))
      }

      if sought.is_in(spoken[at]) { found.push_unique(next) }
    }
  }

  found
}
