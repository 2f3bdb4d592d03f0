fn align(old_text: Str, new_text: Str) -> Alignment {
  Alignment(Transcript(old_text), Transcript(new_text))
}

fn first_span(text: Str, part: Str) -> Span {
  start = text.bytes.find_bytes(part) else panic("the example has no such part")
  Span { start, end: start + part.size }
}

// The new text, with the part's place in [] if it's sure, and in () if it's lost.
fn placed(old_text: Str, part: Str, new_text: Str) -> Text {
  placement = align(old_text, new_text).place(first_span(old_text, part))
  span = placement.span()
  (open, close) = if placement is :sure(_) { ("[", "]") } else { ("(", ")") }
  "{new_text[..span.start]}{open}{span.of(new_text)}{close}{new_text[span.end..]}"
}

fn beside(old_text: Str, part: Str, new_text: Str) -> List<Str> {
  (alignment, span) = (align(old_text, new_text), first_span(old_text, part))
  alignment.added_beside(span, alignment.place(span).span()).map(it => it.of(new_text))
}

test "a span follows its words through respellings, splits and new paragraphs" {
  expect placed("I savv Marla Lo pez go", "Marla Lo pez", "Then I saw\n\nMaria Lopez go")
    == "Then I saw\n\n[Maria Lopez] go"
  expect placed("Ask Maria Lopez.", "Maria Lopez", "Ask Maria Elena Lopez.")
    == "Ask [Maria Elena Lopez]."
  expect placed("Pay $5OO now", "$5OO", "Pay £500 now") == "Pay [£500] now"
}

expect placed("A saw X.\n\nIt was a dark night.", "X", "It was a dark night.\n\nA saw X.")
  == "It was a dark night.\n\nA saw [X]."

test "a span is lost if a word of it is rewritten or dropped, or many are put into it" {
  expect placed("I saw Mxqzj go", "Mxqzj", "I saw Maria go") == "I saw (Maria) go"
  expect placed("I saw Maria Lopez go", "Maria Lopez", "I saw Maria go") == "I saw (Maria) go"
  expect placed("Tom Brown", "Tom Brown", "Tom wore a coat that was brown")
    == "(Tom wore a coat that was brown)"
}

test "a span that has gone is at a point in its own paragraph" {
  expect placed("I saw Maria\n\nThen", "Maria", "I saw\n\nThen") == "I saw()\n\nThen"
  expect placed("I saw\n\nMaria then", "Maria", "I saw\n\nthen") == "I saw\n\n()then"
  expect placed("Maria", "Maria", "...") == "()..."
}

test "words that are added in the same paragraph are beside a span, unless they replace others" {
  expect beside("I saw Maria go", "Maria", "I saw Ana Maria de Silva go") == ["Ana", "de Silva"]
  expect beside("I met Maria.", "Maria", "I visited Maria. She left.") == ["She left"]
  expect beside("I met Marla.", "Marla", "I visited Maria.") == ["visited"]
  expect beside("Maria", "Maria", "Title\n\nMaria").is_empty()
}

test "added words are beside a span even if they're like its old neighbors" {
  expect beside("Ask Maria. He left.", "Maria", "Ask Maria. He sat. He left.") == ["He sat"]
  expect beside("Maria at noon.\n\nSnow.", "Maria", "Maria at at noon.") == ["at"]
  expect beside("Pay 250.\n\n75 came.", "250", "Pay 250.75.\n\n75 came.") == ["75"]
  expect beside("Pay 250.\n\n15 men came.", "250", "Pay 250.75.") == ["75"]
}

test "additions leave out respellings, and paragraphs that only moved" {
  new_text = "The long dark night is over.\n\nOne.\n\nQuite new."
  additions = align("One.\n\nTbe long dark night over.", new_text).additions()
  expect additions.map(it => it.of(new_text)) == ["is", "Quite new"]
}
