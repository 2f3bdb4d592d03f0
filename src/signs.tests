// Which signs a correction withholds along with a passage.
import ./correction { correct }
import ./document { Document }
import ./examples { case_withholding, corrected, seen_by, send }
import ./view

test "signs at the edge of a passage stay withheld when they're corrected" {
  result = corrected("He is HIV+ now.", "HIV+", "He is HIV + now.")
  expect seen_by(result, "Sam") == "He is # now."

  screen = corrected("Drug screen ✓ ✓ ✗\n\nEnd.", "screen ✓ ✓ ✗", "Drug screen ✓ ✗ ✗\n\nEnd.")
  expect seen_by(screen, "Sam") == "Drug #\n\nEnd."

  row = corrected("Screen\n\n✓ ✓ ✗\n\nEnd.", "Screen\n\n✓ ✓ ✗", "Screen\n\n✓ ✗ ✗\n\nEnd.")
  expect seen_by(row, "Sam") == "#\n\nEnd."
}

// One or more signs on one side of a word, each with what lies on its inner side.
data Signs { first: (u8, u8), more: List<(u8, u8)> }

fn Signs.applied_to(self, word: Str, is_before: Bool) -> Text {
  var text = "{word}"
  for (sign_pick, space_pick) in [@first] + @more.first_items(3) {
    sign = ["+", "−", "✓", "✗", "£"][Int(sign_pick) % 5]
    space = ["", " ", "\u{a0}", "\n"][Int(space_pick) % 4]
    text = if is_before { "{sign}{space}{text}" } else { "{text}{space}{sign}" }
  }

  text
}

test "however a passage's signs are changed or spaced, they're withheld with it, and no more is" (
  was: Signs,
  now: Signs,
  is_before: Bool,
  is_kit: Bool,
) {
  (front, back) = each(("Test: ", " (twice)."), ("* * *\n\n", "\n\n* * *"), ("", ""))
  (quote, changed) = (was.applied_to("HIV", is_before), now.applied_to("HIV", is_before))
  var case = case_withholding("{front}{quote}{back}", quote)
  send(edit case, "{front}{changed}{back}", is_kit)

  // Of the signs that are added beyond the passage's own, only "+" and "£" are among those that are
  // withheld, and only while they touch it.
  var shown = if changed.contains(quote) { changed.replace(quote, "#") } else { "#" }
  for _ in changed.chars {
    for touching in ["+#", "#+", "£#", "#£"] { shown = shown.replace(touching, "#") }
  }

  expect seen_by(case, "Sam") == "{front}{shown}{back}"
}

table Sign | text: Str {
  plus     | "+"
  minus    | "-"
  percent  | "%"
  dollar   | "$"
  pound    | "£"
  euro     | "€"
  hash     | "#"
  less     | "<"
  greater  | ">"
}

fn written(signs: [Sign]) -> Text { signs.map(sign => sign.text).join("") }

// The signs on each side of some wording, with no space between.
data Ends { front: List<Sign>, back: List<Sign> }

fn Ends.around(self, wording: Str) -> Text { "{written(@front)}{wording}{written(@back)}" }

// The reader's text around their gaps, since `seen_by` writes a gap as one of the signs.
fn stretches_for(case: Document, reader: Str) -> List<Text> {
  view.view_for(case, reader).stretches
}

test "signs that are added to a place are withheld at once, and what was open around it stays so" (
  own: Ends,
  added: Ends,
  open: Ends,
  is_kit: Bool,
) {
  (front, back) = each(("It is ", " now."), ("Was (", "), then."), ("a + *", "✓+ b"), ("", ""))

  quote = own.around("4,000")
  var case = case_withholding("Intro.\n\n{front}{open.around(quote)}{back}", quote)
  shown = stretches_for(case, "Eve")
  expect shown == ["Intro.\n\n{front}{written(open.front)}", "{written(open.back)}{back}"]

  changed = added.around(own.around(each("4,000", "4,OO9")))
  send(edit case, "Intro.\n\n{front}{open.around(changed)}{back}", is_kit)
  expect stretches_for(case, "Eve") == shown and case.doubt_count() == 0

  send(edit case, "Preface.\n\n{case.text}", not is_kit)
  expect case.passages[0].places.map(it => it.span.of(case.text)) == [changed[..]]
}

test "signs that touch a new repeat are withheld with it" (added: Ends, is_kit: Bool) {
  var case = case_withholding("He is HIV now.", "HIV")
  send(edit case, "He is HIV now.\n\nShe is ({added.around("HIV")}), too.", is_kit)
  expect stretches_for(case, "Eve") == ["He is ", " now.\n\nShe is (", "), too."]
  expect case.doubt_count() == 0
}

test "only signs that are new, on the list and touching a place are taken into it" {
  (was, now, shown) = each(
    ("HIV positive", "HIV-positive", "#positive"),
    ("HIV-related", "HIV-relaled", "#-relaled"),
    ("HIV-related", "HIV+-related", "#-related"),
    ("HIV--then", "HIV-then", "#-then"),
    ("HIV-", "HIV+", "#"),
    ("$HIV", "-$HIV", "#"),
    ("HIV +", "HIV+", "#"),
    ("HIV", "HIV +", "# +"),
    ("HIV", "HIV,+", "#,+"),
    ("HIV", "¥HIV−", "¥#−"),
  )
  case = corrected("Was {was} then.", "HIV", "Was {now} then.")
  expect seen_by(case, "Sam") == "Was {shown} then." and case.doubt_count() == 0
}

test "a repeat in an unchanged paragraph keeps its signs open when a correction reveals it" {
  var case =
    corrected("Ask Lqpxz.\n\nIt was Lopez-led.", "Lqpxz", "Ask Lopez.\n\nIt was Lopez-led.")
  expect seen_by(case, "Sam") == "Ask #.\n\nIt was #-led."
}

test "a sign can be added to a place that is two wordings in one, or to one of twenty" {
  var case = case_withholding("Account 7001 7002.", "7001 7002")
  for number in 7003..=7020 { correct(edit case, "Account 7001 {number}.") }
  correct(edit case, "Account 7002 7020.")
  correct(edit case, "Account 7002 7020.\n\nOr 7001 7002 7020.")
  expect case.passages[0].wordings.size == 20 and seen_by(case, "Sam") == "Account #.\n\nOr #."

  send(edit case, "Account -7002 7020.\n\nOr 7001 7002 7020%.", each(true, false))
  expect seen_by(case, "Sam") == "Account #.\n\nOr #." and case.doubt_count() == 0
}
