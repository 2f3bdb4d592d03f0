// What the lawyer has readers call a passage, such as "Witness A".
import unicode
import ./passage { Kind }
import ./repeats { Sought }
import ./transcript { Transcript }
import ./wording { Wording }

// It has no bracket, full stop or line break, so it can't end a notice or start another.
pub type Label = Text
  where is_label(it),
    "must be 1 to 40 letters, digits, spaces, apostrophes or hyphens, and start and end with a letter or a digit"

// A mark is an accent or a vowel sign, without which many alphabets can't be written.
type CharKind = letter | mark | digit | joiner | other

fn kind_of(c: Char) -> CharKind {
  if unicode.is_default_ignorable(c) { return :other }
  if c is ' ' | '\'' | '’' | '-' | '\u{2010}' | '\u{2011}' { return :joiner }
  if unicode.is_letter(c) { return :letter }

  match unicode.category(c) {
    :nonspacing_mark | :spacing_mark => :mark
    :decimal_number => :digit
    else => :other
  }
}

// With no `previous`, the character is the first.
table may_follow(previous: CharKind?, next: CharKind) -> Bool {
  _                            | :letter or :digit => true
  some(:letter) or some(:mark) | :mark             => true
  some(_)                      | :joiner           => true
  _                            | _                 => false
}

fn is_label(text: Str) -> Bool {
  if text.char_count() > 40 { return false }

  var previous: CharKind? = none
  for c in text.chars {
    if not may_follow(previous, kind_of(c)) { return false }
    previous = kind_of(c)
  }

  previous is some(:letter | :mark | :digit)
}

// As a paragraph of the text, the label would hold a repeat of one of the wordings, or raise a
// doubt.
pub spec fn gives_away(label: Str, wordings: [Wording], kind: Kind?) -> Bool {
  any wording in wordings {
    Sought(wording.text(wordings), kind).is_in(Transcript(label))
  }
}

// A wording may be as long as the text, so each is made ready just once, and isn't kept.
pub fn labels_repeating(labels: [Str], wordings: [Wording], kind: Kind?) -> List<Str> {
  claim every label: Str {
    result.has(label) == (labels.has(label) and gives_away(label, wordings, kind))
  }

  if labels.is_empty() { return [] }

  spoken = labels.map(label => Transcript(label))
  var found = List<Str>()
  for wording in wordings {
    sought = Sought(wording.text(wordings), kind)
    for at, next in labels {
      if sought.is_in(spoken[at]) { found.push_unique(next) }
    }
  }

  found
}
