fn found(text: Str, phrase: Str) -> List<Str> {
  all = Words(text)
  all.find(Words(phrase)).map(run => all.span_of(run).of(text))
}

test "a phrase is found whatever its case, accents, spacing and punctuation" {
  text = "MARÍA LÓPEZ met Maria\n Lopez, and Mari\u{301}a Lo\u{ad}pez."
  expect found(text, "maria, lopez") == ["MARÍA LÓPEZ", "Maria\n Lopez", "Mari\u{301}a Lo\u{ad}pez"]
  expect found("the ﬁnal Straße", "final strasse") == ["ﬁnal Straße"]
}

test "only whole words are found" {
  expect found("Anna and Joann", "ann").is_empty()
  expect found("Ann's and Ann-Marie", "ann") == ["Ann", "Ann"]
  expect found("Ann!", "!").is_empty()
}

expect found("证人王小明说", "王小明") == ["王小明"]

test "each word of any text is found where it stands" (text: Text) {
  all = Words(text)
  for index, span in all.spans {
    expect all.find(Words(span.of(text))).has(Run { start: index, end: index + 1 })
  }
}

test "every letter is the same word in upper and in lower case" {
  for code in u32(0)..0x2_0000 {
    c = Char.of(code) else continue
    if not (unicode.is_lower(c) or unicode.is_upper(c)) { continue }

    for other in [unicode.upper("{c}"), unicode.lower("{c}")] {
      expect Words("x{other}").keys == Words("x{c}").keys
    }
  }
}

// Each letter, and then those that Unicode's names give as it with a stroke or a bar. Eth is here
// because its capital is written just as Đ is.
const families: List<Text> = [
  "aⱥ", "bƀ", "cȼꞓ", "dđðꟈ", "eɇꬳ", "fꞙ", "gǥꞡ", "hħ", "iıİɨ", "jɉ", "kꝁꝃꝅꞣ", "lłƚⱡꝉ", "nꞥ",
  "oøǿɵꝋ", "pᵽꝑ", "qꝗꝙ", "rɍꞧ", "sꞩꟊ", "tŧⱦ", "uʉꞹ", "vꝟ", "yɏ", "zƶ", "гғ", "кҟҝ", "оө", "үұ",
  "хӿ", "чҹ",
]

test "a letter with a stroke is that letter and no other, in either case and with any accent" {
  accent = each("", "\u{301}", "\u{323}\u{302}")
  for family in families {
    plain = "{family.char_list()[0]}"
    for c in family.chars {
      for letter in ["{c}", unicode.upper("{c}")] {
        expect Words("x{letter}{accent}x").keys == " x{plain}x "
      }
    }
  }
}
