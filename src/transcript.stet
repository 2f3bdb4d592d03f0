// One version of a text, split up once for everything that looks through it.
import unicode
import ./paragraphs { Paragraphs }
import ./spans { Span }
import ./spelling { Letters, Reading }
import ./words { Run, Unspaced, Words }

pub type Transcript {
  pub readonly text: Text,
  pub readonly words: Words,
  pub readonly unspaced: Unspaced,
  pub readonly letters: Letters,
  letters_apart: Letters,
  pub readonly paragraphs: Paragraphs,
}

pub fn Transcript.new(text: Str) -> Transcript {
  claim result.text == text and identical(result.paragraphs, Paragraphs(text))
  claim identical(result.words, Words(text))

  found = Words(text)
  Transcript {
    text,
    unspaced: Unspaced(found),
    letters: Letters(found, :rn_as_m),
    letters_apart: Letters(found, :rn_apart),
    words: found,
    paragraphs: Paragraphs(text),
  }
}

pub fn Transcript.letters_in(self, reading: Reading) -> read Letters {
  match reading {
    :rn_as_m => @letters
    :rn_apart => @letters_apart
  }
}

// The near repeats of a `part` of the wording. If that has no "rn", the two readings differ only
// where this text has one, so the second looks only there.
pub fn Transcript.find_near(self, wording: Transcript, part: Run, reading: Reading) -> List<Run> {
  wanted = wording.letters_in(reading).of(part)
  only_at_rn = reading is :rn_apart and wanted == wording.letters.of(part)
  @letters_in(reading).find_near(wanted, only_at_rn)
}

// The index of the paragraph that has the word at `index`.
pub fn Transcript.paragraph_of(self, index: Size) -> Size {
  @paragraphs.number_at(@words.spans[index].start) - 1
}

pub fn Transcript.paragraph_words(self, index: Size) -> Run {
  @words.run_in(@paragraphs.spans[index])
}

// The spaces and punctuation before the word at `index`, which may be one past the last word.
fn Transcript.separator_before(self, index: Size) -> Str {
  start = if index > 0 { @words.spans[index - 1].end } else { 0 }
  end = if index < @words.count() { @words.spans[index].start } else { @text.size }
  @text[start..end]
}

fn Transcript.has_paragraph_break_before(self, index: Size) -> Bool {
  @separator_before(index).count("\n") >= 2
}

pub fn Transcript.has_sentence_break_before(self, index: Size) -> Bool {
  @has_paragraph_break_before(index)
    or @separator_before(index).bytes.any(c => c is '.' | '!' | '?')
}

// The runs of words that spaces separate, or the dot that stands for one in a name such as
// "マリア・ロドリゲス".
pub fn Transcript.parts(self) -> List<Run> {
  var found = List<Run>()
  for index in 0..@words.count() {
    is_new =
      index == 0 or @separator_before(index).chars.any(c => c.is_space() or c is '・' | '･' | '·')
    if is_new {
      found.push(Run { start: index, end: index + 1 })
    } else {
      found[found.size - 1].end = index + 1
    }
  }

  found
}

// The punctuation that a span starts and ends with, as "$500" and "HIV+" do.
pub data Edges {
  lead: Str,
  tail: Str,
  // Some of it is in another paragraph than the words, as a row of ticks may be.
  stand_apart: Bool,
}

// The span has to have a word in it.
pub fn Transcript.edges(self, span: Span) -> Edges {
  bare = @words.span_of(@words.run_in(span))
  lead = @text[min(span.start, bare.start)..bare.start].trim_start()
  tail = @text[bare.end..max(span.end, bare.end)].trim_end()
  whole = Span { start: bare.start - lead.size, end: bare.end + tail.size }
  Edges { lead, tail, stand_apart: not @paragraphs.around(bare).covers(whole) }
}

// The part of what lies before a run that stands for `lead`. Other punctuation belongs to the word
// before, if it touches only that.
fn lead_in(before: Str, lead: Str, follows_word: Bool) -> Str {
  (on_word, rest) = unicode.split_prefix_where(before, c => not c.is_space())
  belongs_to_word = follows_word and not rest.is_empty() and on_word != lead
  unicode.split_prefix_where(if belongs_to_word { rest } else { before }, c => c.is_space()).1
}

fn tail_in(after: Str, tail: Str, precedes_word: Bool) -> Str {
  (rest, on_word) = unicode.split_suffix_where(after, c => not c.is_space())
  belongs_to_word = precedes_word and not rest.is_empty() and on_word != tail
  unicode.split_suffix_where(if belongs_to_word { rest } else { after }, c => c.is_space()).0
}

// The span of a run that stands for some wording. On a side where that had punctuation, the span
// takes in the same, or else whatever is there instead.
pub fn Transcript.span_with(self, run: Run, edges: Edges) -> Span {
  bare = @words.span_of(run)
  reach = if edges.stand_apart {
    Span { start: 0, end: @text.size }
  } else {
    @paragraphs.around(bare)
  }

  before = @separator_before(run.start)
  lead = if before.ends_with(edges.lead) {
    edges.lead
  } else {
    room = bare.start - reach.start
    lead_in(before.last_bytes(room), edges.lead, follows_word: room > before.size)
  }

  after = @separator_before(run.end)
  tail = if after.starts_with(edges.tail) {
    edges.tail
  } else {
    room = reach.end - bare.end
    tail_in(after.first_bytes(room), edges.tail, precedes_word: room > after.size)
  }

  Span { start: bare.start - lead.size, end: bare.end + tail.size }
}

pub fn Transcript.span_like(self, run: Run, wording: Transcript) -> Span {
  @span_with(run, wording.edges(Span { start: 0, end: wording.text.size }))
}
