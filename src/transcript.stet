// One version of a text, split up once for everything that looks through it.
import unicode
import ./paragraphs { Paragraphs }
import ./spans { Span }
import ./spelling { Letters }
import ./words { Run, Words }

pub type Transcript {
  pub readonly text: Text,
  pub readonly words: Words,
  pub readonly letters: Letters,
  pub readonly paragraphs: Paragraphs,
}

pub fn Transcript.new(text: Str) -> Transcript {
  found = Words(text)
  Transcript { text, letters: Letters(found), words: found, paragraphs: Paragraphs(text) }
}

// The spaces and punctuation before the word at `index`, which may be one past the last word.
pub fn Transcript.separator_before(self, index: Size) -> Str {
  start = if index > 0 { @words.spans[index - 1].end } else { 0 }
  end = if index < @words.count() { @words.spans[index].start } else { @text.size }
  @text[start..end]
}

// The span of a run that stands for `wording`. If that starts or ends with punctuation, as "$500"
// and "HIV+" do, the span takes in the run's punctuation on that side.
pub fn Transcript.span_like(self, run: Run, wording: Transcript) -> Span {
  lead = wording.separator_before(0).trim_start()
  before = @separator_before(run.start)
  left = if lead.is_empty() or before.ends_with(lead) {
    lead
  } else {
    unicode.split_suffix_where(before, c => not c.is_space()).1
  }

  tail = wording.separator_before(wording.words.count()).trim_end()
  after = @separator_before(run.end)
  right = if tail.is_empty() or after.starts_with(tail) {
    tail
  } else {
    unicode.split_prefix_where(after, c => not c.is_space()).0
  }

  bare = @words.span_of(run)
  Span { start: bare.start - left.size, end: bare.end + right.size }
}
