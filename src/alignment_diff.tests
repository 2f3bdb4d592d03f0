fn paired(old_text: Str, new_text: Str) -> List<Text> {
  (before, after) = (Transcript(old_text), Transcript(new_text))
  pairs(before, after).map(
    pair => "{before.words.span_of(pair.before).of(old_text)}>{after.words.span_of(pair.after).of(new_text)}"
  )
}

test "words that were respelled, split or joined are paired" {
  expect paired("Tbe wit ness sawMarla", "The witness saw Maria")
    == ["Tbe>The", "wit ness>witness", "sawMarla>saw Maria"]
}

test "words that were added, dropped or replaced aren't paired" {
  expect paired("He qq mct Marla", "He visited young Maria") == ["He>He", "Marla>Maria"]
  expect paired("Ida Johnson", "aJohnson") == ["Johnson>aJohnson"]
  expect paired("", "Maria").is_empty() and paired("Maria", "...").is_empty()
}

expect paired("Maria saw it", "Marta saw it, Maria") == ["saw>saw", "it>it"]

test "pairs keep the order of both texts, and use no word twice" (a: Text, b: Text, c: Text) {
  found = pairs(Transcript("{a} {b}{c}"), Transcript("{c}{a} {b}"))
  for i in 1..found.size {
    expect found[i - 1].before.end <= found[i].before.start
    expect found[i - 1].after.end <= found[i].after.start
  }
}
