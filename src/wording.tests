// "é", "è" and "©" have a byte in common, at one end or the other.
type Piece = long | acute | grave | sign | letter

table piece_text(piece: Piece) -> Str {
  :long   => "so é on "
  :acute  => "é"
  :grave  => "è"
  :sign   => "©"
  :letter => "s"
}

fn text_of(pieces: [Piece]) -> Text {
  pieces.map(piece => piece_text(piece).repeat(if piece is :long { 100 } else { 1 })).join("")
}

test "each wording reads back as it was, whatever comes before and after it" (
  drawn: List<List<Piece>>,
) {
  texts = drawn.map(pieces => text_of(pieces))
  var all = List<Wording>()
  for text in texts { all.push(Wording(text, all)) }

  expect all.map(wording => wording.text(all)) == texts
}

test "of a long wording, only what has changed since the last long one is stored" {
  filler = text_of([:long])
  var all = List<Wording>()
  for text in ["{filler}é{filler}", "{filler}è{filler}", "Short", "{filler}è{filler}!"] {
    all.push(Wording(text, all))
  }

  expect all[1..].map(wording => wording.middle) == ["è", "Short", "!"]
}
