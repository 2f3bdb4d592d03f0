// The words that stand in a gap. A notice is one short sentence, so that a screen reader pauses
// after it, and has no run of blocks or stars to spell out.
import ./paragraphs { Paragraphs }
import ./passage { Kind }
import ./words { Words }

pub const opening = "[Gap "

// Why some text is hidden.
pub type Cause = known(Kind) | unnamed | doubt

// An exact length would help a reader to guess, so this is rough.
table amount(word_count: Size) -> Str {
  0..=1    => "a word is"
  2..=7    => "a few words are"
  8..=35   => "about a sentence is"
  36..=150 => "several sentences are"
  else     => "a long passage is"
}

fn paragraphs_are(count: Size) -> Text {
  if count == 1 { "one paragraph is" } else { "{count} paragraphs are" }
}

// `causes` has no duplicates. A gap has several if passages overlap in it.
pub fn notice(number: Int, causes: [Cause], hidden: Str) -> Text {
  sentence = match causes {
    _ if causes.has(:doubt) => "{paragraphs_are(Paragraphs(hidden).spans.size)} closed for review"
    [:known(kind)] => "{kind.spoken} is withheld"
    else => "{amount(Words(hidden).count())} withheld"
  }

  "{opening}{number}: {sentence}.]"
}

expect notice(1, [:known(:address)], "12 Elm Road") == "[Gap 1: an address is withheld.]"
expect notice(2, [:unnamed], "Lopez") == "[Gap 2: a word is withheld.]"
expect notice(3, [:known(:name), :unnamed], "Lopez fell") == "[Gap 3: a few words are withheld.]"
expect notice(4, [:unnamed], "so on ".repeat(99)) == "[Gap 4: a long passage is withheld.]"
expect notice(5, [:unnamed, :doubt], "A\n\nB") == "[Gap 5: 2 paragraphs are closed for review.]"
