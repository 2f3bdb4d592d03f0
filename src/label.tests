test "a label may be in any alphabet, with spaces, apostrophes and hyphens inside it" {
  expect is_label(
    each(
      "A",
      "7",
      "Témoin 2",
      "Te\u{301}moin",
      "the child's step-father",
      "l’expert",
      "co\u{2011}owner",
      "Свидетель Б",
      "الشاهد ٢",
      "साक्षी",
      "证人甲",
    )
  )
}

test "a label has at most 40 characters, however many bytes they take" {
  letter = each("a", "é", "𐐀")
  expect is_label(letter.repeat(40)) and not is_label(letter.repeat(41))
}

test "a label starts and ends with a letter or a digit" {
  expect not is_label(each("", " ", " A", "A ", "-A", "A-", "'A", "A’", "\u{301}A", "A \u{301}"))
}

test "a label has no other ASCII character" {
  byte = u8(each(0..128))
  is_allowed = byte.is_letter() or byte.is_digit() or byte is ' ' | '\'' | '-'
  expect is_label("A{Char(byte)}B") == is_allowed
}

test "a label has no break, space, sign or invisible character from outside ASCII" {
  other =
    each("\u{85}", "\u{2028}", "\u{a0}", "—", "½", "€", "🙂", "\u{202e}", "\u{3164}", "\u{fe0f}")
  expect not is_label("A{other}B")
}
