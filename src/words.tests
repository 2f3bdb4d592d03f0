fn found(text: Str, phrase: Str) -> List<Str> {
  all = Words(text)
  all.find(Words(phrase)).map(run => all.span_of(run).of(text))
}

test "a phrase is found whatever its case, accents, spacing and punctuation" {
  text = "MARÍA LÓPEZ met Maria\n Lopez, and Mari\u{301}a Lo\u{ad}pez."
  expect found(text, "maria, lopez") == ["MARÍA LÓPEZ", "Maria\n Lopez", "Mari\u{301}a Lo\u{ad}pez"]
  expect found("the ﬁnal Straße", "final strasse") == ["ﬁnal Straße"]
}

test "only whole words are found" {
  expect found("Anna and Joann", "ann").is_empty()
  expect found("Ann's and Ann-Marie", "ann") == ["Ann", "Ann"]
  expect found("Ann!", "!").is_empty()
}

expect found("证人王小明说", "王小明") == ["王小明"]

test "each word of any text is found where it stands" (text: Text) {
  all = Words(text)
  for index, span in all.spans {
    expect all.find(Words(span.of(text))).has(Run { start: index, end: index + 1 })
  }
}
