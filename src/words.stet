// A text's words, compared as they sound: without case, accents, spacing or punctuation.
import unicode
import ./spans { Span }

// The words from index `start` up to `end`.
pub data Run { start: Size, end: Size } where start <= end

pub fn Run.size(self) -> Size { @end - @start }

pub type Words {
  pub readonly spans: List<Span>,
  pub readonly keys: Text,  // Each word's key between spaces, as in " maria lopez ".
  spaces: List<Size>,       // Where each of those spaces is.
}

type CharKind = letter | whole_word | attached | separator

fn kind_of(c: Char) -> CharKind {
  if Int(c) < 128 {
    return if c is 'a'..='z' | 'A'..='Z' | '0'..='9' { :letter } else { :separator }
  }

  if unicode.is_default_ignorable(c) { return :attached }

  match unicode.category(c).label[0] {
    'M' => :attached
    // These scripts put no spaces between words, so a passage may start at any character.
    'L' if unicode.script(c) is :han | :hiragana | :katakana | :thai | :lao | :khmer => :whole_word
    'L' | 'N' => :letter
    else => :separator
  }
}

fn word_spans(text: Str) -> List<Span> {
  var found = List<Span>(), previous = CharKind.separator
  for (start, c) in unicode.char_indices(text) {
    end = start + c.utf8_size()
    kind = kind_of(c)
    match (previous, kind) {
      (_, :separator) | (:separator, :attached) => {}
      (:letter, :letter) | (_, :attached) => found[found.size - 1].end = end
      (_, :letter | :whole_word) => found.push(Span { start, end })
    }

    if kind is not :attached { previous = kind }
  }

  found
}

// Unicode doesn't split a stroke from its letter as it does other accents, nor fold "ı" as it does
// its capital. These are all in lower case.
table plain_letter(c: Char) -> Char {
  'ⱥ'                      => 'a'
  'ƀ'                      => 'b'
  'ȼ' or 'ꞓ'               => 'c'
  'đ' or 'ð' or 'ꟈ'        => 'd'
  'ɇ' or 'ꬳ'               => 'e'
  'ꞙ'                      => 'f'
  'ǥ' or 'ꞡ'               => 'g'
  'ħ'                      => 'h'
  'ı' or 'ɨ'               => 'i'
  'ɉ'                      => 'j'
  'ꝁ' or 'ꝃ' or 'ꝅ' or 'ꞣ' => 'k'
  'ł' or 'ƚ' or 'ⱡ' or 'ꝉ' => 'l'
  'ꞥ'                      => 'n'
  'ø' or 'ɵ' or 'ꝋ'        => 'o'
  'ᵽ' or 'ꝑ'               => 'p'
  'ꝗ' or 'ꝙ'               => 'q'
  'ɍ' or 'ꞧ'               => 'r'
  'ꞩ' or 'ꟊ'               => 's'
  'ŧ' or 'ⱦ'               => 't'
  'ʉ' or 'ꞹ'               => 'u'
  'ꝟ'                      => 'v'
  'ɏ'                      => 'y'
  'ƶ'                      => 'z'
  'ғ'                      => 'г'
  'ҟ' or 'ҝ'               => 'к'
  'ө'                      => 'о'
  'ұ'                      => 'ү'
  'ӿ'                      => 'х'
  'ҹ'                      => 'ч'
  else                     => c
}

fn key_of(word: Str) -> Text {
  if word.bytes.is_ascii() { return word.lower_ascii() }

  var key = ""
  for c in unicode.fold_full(unicode.nfkd(word)).chars {
    if kind_of(c) is :letter | :whole_word { key.push_char(plain_letter(c)) }
  }

  if key.is_empty() { word } else { key }
}

pub fn Words.new(text: Str) -> Words {
  found = word_spans(text)
  var keys = " ", spaces: List<Size> = [0]
  for span in found {
    keys.add(key_of(span.of(text)))
    spaces.push(keys.size)
    keys.push(' ')
  }

  Words { spans: found, keys, spaces }
}

pub fn Words.count(self) -> Size { @spans.size }

pub fn Words.key(self, index: Size) -> Str { @keys[@spaces[index] + 1..@spaces[index + 1]] }

pub fn Words.keys_of(self, run: Run) -> Str { @keys[@spaces[run.start]..@spaces[run.end]] }

// From the first letter of the run to its last.
pub fn Words.span_of(self, run: Run) -> Span {
  require run.start < run.end

  Span { start: @spans[run.start].start, end: @spans[run.end - 1].end }
}

// The words that the span has any part of.
pub fn Words.run_in(self, span: Span) -> Run {
  start = @spans.partition_point(word => word.end <= span.start)
  Run { start, end: max(start, @spans.partition_point(word => word.start < span.end)) }
}

// Where the phrase's words occur, in order and without overlapping.
pub fn Words.find(self, phrase: Words) -> List<Run> {
  var found = List<Run>(), from = 0
  if phrase.count() == 0 { return found }

  while @keys.bytes[from..].find_bytes(phrase.keys) is some(offset) {
    start = @spaces.partition_point(space => space < from + offset)
    found.push(Run { start, end: start + phrase.count() })
    from = @spaces[start + phrase.count()]
  }

  found
}

// Each word that has this key in it, or is it.
pub fn Words.containing(self, key: Str) -> List<Run> {
  require not key.is_empty()

  var found = List<Run>(), from = 0
  while @keys.bytes[from..].find_bytes(key) is some(offset) {
    end = @spaces.partition_point(space => space < from + offset)
    found.push(Run { start: end - 1, end })
    from = @spaces[end]
  }

  found
}

// The keys of a text's words with nothing between them, since a scan loses spaces and adds them.
pub type Unspaced { pub readonly keys: Text, starts: List<Size> }

pub fn Unspaced.new(words: Words) -> Unspaced {
  var keys = "", starts: List<Size> = [0]
  for index in 0..words.count() {
    keys.add(words.key(index))
    starts.push(keys.size)
  }

  Unspaced { keys, starts }
}

// The whole words in which the wording starts or ends partway through one.
pub fn Unspaced.find_run_on(self, wording: Unspaced) -> List<Run> {
  require not wording.keys.is_empty()

  var found = List<Run>(), from = 0
  while @keys.bytes[from..].find_bytes(wording.keys) is some(offset) {
    (first, past) = (from + offset, from + offset + wording.keys.size)
    run = Run {
      start: @starts.partition_point(start => start <= first) - 1,
      end: @starts.partition_point(start => start < past),
    }

    if @starts[run.start] < first or @starts[run.end] > past { found.push(run) }
    from = past
  }

  found
}

// For quoting a part of a text inside a sentence.
pub fn on_one_line(text: Str) -> Text { unicode.words(text).join(" ") }
