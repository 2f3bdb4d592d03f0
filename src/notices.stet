// The words that stand in a gap. A notice is one short sentence, so that a screen reader pauses
// after it, and has no run of blocks or stars to spell out.
import ./paragraphs { Paragraphs }
import ./passage { Kind }
import ./words { Words }

pub const opening = "[Gap "

// Why some text is hidden.
pub type Cause = passage(kind: Kind?, label: Str?) | doubt

fn Cause.has_kind(self, kind: Kind) -> Bool { self is :passage(some(its), _) and its == kind }

fn Cause.has_label(self, label: Str) -> Bool { self is :passage(_, some(its)) and its == label }

// An exact length would help a reader to guess, so this is rough.
pub table Amount | spoken: Str {
  word           | "a word is"
  few_words      | "a few words are"
  sentence       | "about a sentence is"
  sentences      | "several sentences are"
  long_passage   | "a long passage is"
}

pub table amount(word_count: Size) -> Amount {
  0..=1    => :word
  2..=7    => :few_words
  8..=35   => :sentence
  36..=150 => :sentences
  else     => :long_passage
}

// All that a reader is told about a gap. Nothing in it is taken from the hidden words.
pub type Missing = closed(paragraph_count: Size) | labeled(Str) | known(Kind) | roughly(Amount)

// A gap has several causes if passages overlap in it. `barred` is the labels that can't be used.
pub fn missing(causes: [Cause], hidden: Str, barred: [Str]) -> Missing {
  claim if result is :closed(count) { count == Paragraphs(hidden).spans.size }
  claim if result is :known(kind) {
    any cause in causes { cause.has_kind(kind) }
  }

  claim every label: Text {
    (result == :labeled(label))
      == (causes.size > 0
        and not barred.has(label)
        and every cause in causes { cause is :passage(_, some(its)) and its == label })
  }

  claim if result is :roughly(size) { size == amount(Words(hidden).count()) }

  if causes.has(:doubt) { return :closed(Paragraphs(hidden).spans.size) }
  if causes.first() is some(:passage(kind, label)) {
    if label is some(first) and causes.all(it => it.has_label(first)) and not barred.has(first) {
      return :labeled(first)
    }

    if kind is some(first) and causes.all(it => it.has_kind(first)) { return :known(first) }
  }

  :roughly(amount(Words(hidden).count()))
}

pub proof fn order_is_ignored(
  a: [Cause],
  b: [Cause],
  hidden: Str,
  barred_a: [Str],
  barred_b: [Str],
) {
  require every cause: Cause { a.has(cause) == b.has(cause) }
  require every label: Str { barred_a.has(label) == barred_b.has(label) }

  claim if missing(a, hidden, barred_a) returns of_a and missing(b, hidden, barred_b) returns of_b {
    of_a == of_b
  }
}

pub fn notice(number: Int, what: Missing) -> Text {
  sentence = match what {
    :closed(1) => "one paragraph is closed for review"
    :closed(count) => "{count} paragraphs are closed for review"
    :labeled(label) => "{label} is withheld"
    :known(kind) => "{kind.spoken} is withheld"
    :roughly(size) => "{size.spoken} withheld"
  }

  "{opening}{number}: {sentence}.]"
}

expect notice(1, missing([:passage(:address, none)], "12 Elm Road", []))
  == "[Gap 1: an address is withheld.]"

expect notice(2, missing([:passage(none, none)], "Lopez", [])) == "[Gap 2: a word is withheld.]"

expect notice(3, missing([:passage(:name, none), :passage(none, none)], "Lopez fell", []))
  == "[Gap 3: a few words are withheld.]"

expect notice(4, missing([:passage(none, none)], "so on ".repeat(99), []))
  == "[Gap 4: a long passage is withheld.]"

expect notice(5, missing([:passage(none, none), :doubt], "A\n\nB", []))
  == "[Gap 5: 2 paragraphs are closed for review.]"
