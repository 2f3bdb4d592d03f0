// Looks through a text for repeats of a passage's wordings. It changes nothing, and leaves what to
// do about them to restricting.stet.
import unicode
import ./passage { Kind, Passage }
import ./spans { Span }
import ./spelling { Letters, Reading, max_pattern_size }
import ./transcript { Transcript }
import ./words { Run }

// Add one whenever the rules come to find more, so that stored texts are looked through again.
pub const edition = 1

// This many words in a row from a longer passage count as a part of it.
const phrase_words = 6
const address_phrase_words = 2

// The most words that a name has, if she gave it that kind and if it's only capitalized.
const max_name_words = 12
const max_name_words_without_kind = 6

// A shorter word of a name doesn't count by itself.
const min_name_letters = 3

// Anything shorter than this is inside too many ordinary words.
const min_run_on_letters = 5

// Words in a name that don't identify anyone.
const common_words: List<Text> = ["the", "and", "for", "mrs", "miss", "sir", "ltd", "inc", "llc"]

// The whole wording if it fits in one pattern, and otherwise its opening and its closing words.
fn patterns(wording: Letters, count: Size) -> List<Run> {
  var opening = Run { start: 0, end: 0 }, closing = Run { start: count, end: count }
  while opening.end < count and fits(wording, Run { ..opening, end: opening.end + 1 }) {
    opening.end += 1
  }

  while closing.start > 0 and fits(wording, Run { ..closing, start: closing.start - 1 }) {
    closing.start -= 1
  }

  var runs: List<Run> = [opening]
  runs.push_unique(closing)
  runs.filter(run => run.size() > 0)
}

fn fits(wording: Letters, run: Run) -> Bool { wording.of(run).size <= max_pattern_size }

// Some words of a text, and the word of the wording that they repeat from, unless it could be
// several.
data Piece { run: Run, from: Size? }

fn runs_of(pieces: [Piece]) -> List<Run> { pieces.map(piece => piece.run) }

// Each run of `size` words in a wording, if that's longer, and where it starts.
type Phrases { size: Size, starts: Map<Text, Size?> }

fn Phrases.new(wording: Transcript, size: Size) -> Phrases {
  var starts = Map<Text, Size?>()
  if wording.words.count() <= size { return Phrases { size, starts } }

  for end in size..=wording.words.count() {
    keys = wording.words.keys_of(Run { start: end - size, end })
    starts[keys] = if starts.has(keys) { none } else { end - size }
  }

  Phrases { size, starts }
}

fn Phrases.find_in(self, transcript: Transcript) -> List<Piece> {
  var found = List<Piece>()
  if @starts.is_empty() { return found }

  for end in @size..=transcript.words.count() {
    run = Run { start: end - @size, end }
    if @starts.get(transcript.words.keys_of(run)) is some(from) { found.push(Piece { run, from }) }
  }

  found
}

fn is_long(wording: Transcript) -> Bool {
  not fits(wording.letters, Run { start: 0, end: wording.words.count() })
}

fn letters_before(transcript: Transcript, index: Size) -> Int {
  transcript.letters.of(Run { start: 0, end: index }).size
}

// How many letters a copy may gain or lose, in a stretch that had this many.
fn leeway(letters: Int) -> Int { 20 + letters / 5 }

// A long wording is found in pieces. Those that are about as far apart as they are in the wording
// are one copy of it, along with whatever is misread between them.
fn copies(transcript: Transcript, wording: Transcript, pieces: [Piece]) -> List<Run> {
  var found = List<Run>(), last_in_text = 0, last_in_wording = 0
  if not is_long(wording) { return found }

  for piece in pieces.sorted_by(it => it.run.start) {
    in_wording = letters_before(wording, piece.from else continue)
    in_text = letters_before(transcript, piece.run.start)
    (expected, actual) = (in_wording - last_in_wording, in_text - last_in_text)
    if found.last() is some(last) and (actual - expected).abs() <= leeway(expected) {
      found[found.size - 1].end = max(last.end, piece.run.end)
    } else {
      found.push(piece.run)
    }

    last_in_text = in_text
    last_in_wording = in_wording
  }

  found
}

fn is_lower_case(transcript: Transcript, index: Size) -> Bool {
  var word = transcript.words.spans[index].of(transcript.text)
  word.next_char() is some(first) and unicode.is_lower(first)
}

fn is_name(wording: Transcript, words: [Run], kind: Kind?) -> Bool {
  if kind is some(given) { return given is :name and 2 <= words.size <= max_name_words }
  2 <= words.size <= max_name_words_without_kind
    and words.all(
      run => unicode.is_upper(wording.words.span_of(run).of(wording.text).char_list()[0])
    )
}

// The words of a name that count by themselves, or none if the wording isn't a name. A part such as
// "สมชาย" or "Ji-ho" is several words to a search, but is one word of a name.
fn words_of_name(wording: Transcript, kind: Kind?) -> List<Transcript> {
  parts = wording.parts()
  singles = List.filled_by(wording.words.count(), index => Run { start: index, end: index + 1 })
  if not (is_name(wording, singles, kind) or is_name(wording, parts, kind)) { return [] }

  (singles + parts.filter(run => run.size() > 1))
    .map(run => Transcript(wording.words.span_of(run).of(wording.text)))
    .filter(word => is_telling(word.unspaced.keys))
}

fn is_telling(key: Str) -> Bool {
  key.char_count() >= min_name_letters and not common_words.has(key)
}

// Leaves out a match such as "Anne-Marie", whose words are each found by themselves.
fn not_found_singly(transcript: Transcript, word: Transcript, runs: [Run]) -> List<Run> {
  if word.words.count() == 1 { return runs }

  telling = word.words.keys.words().filter(is_telling)
  runs.filter(run => not transcript.words.keys_of(run).words().any(key => telling.has(key)))
}

// Finds "Ms Lopes" for Maria Lopez, but not "grown" for Ann Brown.
fn near_name_word(transcript: Transcript, word: Transcript) -> List<Run> {
  var found = List<Run>()
  whole = Run { start: 0, end: word.words.count() }
  for reading in Reading.all {
    size = word.letters_in(reading).of(whole).size
    if not (min_name_letters <= size <= max_pattern_size) { continue }

    for run in transcript.find_near(word, whole, reading) {
      if is_lower_case(word, 0) or not is_lower_case(transcript, run.start) { found.push(run) }
    }
  }

  not_found_singly(transcript, word, found)
}

fn run_on_repeats(transcript: Transcript, wording: Transcript) -> List<Run> {
  if wording.unspaced.keys.char_count() < min_run_on_letters { return [] }
  transcript.unspaced.find_run_on(wording.unspaced)
}

// Finds "lopez" and "mlopez" for Maria Lopez, and "a brown coat" for Ann Brown, but not "annual".
fn exact_name_word(transcript: Transcript, word: Transcript) -> List<Run> {
  key = word.unspaced.keys
  may_run_on = key.char_count() >= min_run_on_letters
  var found = transcript.words.containing(key)
  found.retain(run => may_run_on or transcript.words.key(run.start) == key)
  if word.words.count() > 1 { found.append(transcript.words.find(word.words)) }
  not_found_singly(transcript, word, found)
}

// One wording, made ready to be looked for.
pub type Sought {
  pub readonly wording: Transcript,
  phrases: Phrases,
  address_phrases: Phrases?,
  name_words: List<Transcript>,
}

pub fn Sought.new(text: Str, kind: Kind?) -> Sought {
  claim identical(result.wording, Transcript(text))

  wording = Transcript(text)
  Sought {
    phrases: Phrases(wording, phrase_words),
    address_phrases: if kind is some(:address) {
      Phrases(wording, address_phrase_words)
    } else {
      none
    },
    name_words: words_of_name(wording, kind),
    wording,
  }
}

// A word-for-word repeat, and its span with the signs at the wording's edges.
pub data Exact { run: Run, span: Span }

// Where a text may repeat some wordings. These are sets, since like wordings mostly match alike.
pub data Repeats {
  exact: Set<Exact> = Set(),
  near: Set<Run> = Set(),
  wider: Set<Run> = Set(),  // Those that make one doubt with a near repeat that they overlap.
  partial: Set<Run> = Set(),
}

pub fn Repeats.inexact(self) -> List<Run> { @near.keys() + @wider.keys() + @partial.keys() }

// Looks through one text for one wording after another.
type Search {
  transcript: read Transcript,
  found: Repeats = Repeats {},

  // The near matches of each pattern of the last wording. A long passage's wordings mostly open and
  // close alike, and in a repetitive text those are slow to find.
  last_matches: Map<(Reading, List<Char>), List<Run>> = Map(),
}

fn Search.near_repeats(edit self, wording: Transcript) -> List<Piece> {
  var pieces = List<Piece>()
  earlier = replace(edit @last_matches, Map())
  for reading in Reading.all {
    letters = wording.letters_in(reading)
    for part in patterns(letters, wording.words.count()) {
      key = (reading, copy letters.of(part))
      runs = earlier.get(key) else @transcript.find_near(wording, part, reading)
      for run in runs { pieces.push(Piece { run, from: part.start }) }
      @last_matches[key] = runs
    }
  }

  pieces
}

fn Search.look_for(edit self, sought: Sought) {
  claim not @found.exact.is_empty() or (old @transcript).words.find(sought.wording.words).is_empty()

  wording = sought.wording
  for run in @transcript.words.find(wording.words) {
    @found.exact.add(Exact { run, span: @transcript.span_like(run, wording) })
  }

  near = @near_repeats(wording)
  phrases = sought.phrases.find_in(@transcript)
  @found.near.extend(runs_of(near))
  @found.partial.extend(runs_of(phrases))
  @found.wider.extend(copies(@transcript, wording, near + phrases))
  @found.wider.extend(run_on_repeats(@transcript, wording))
  if sought.address_phrases is some(pairs) {
    @found.wider.extend(runs_of(pairs.find_in(@transcript)))
  }

  for word in sought.name_words {
    @found.wider.extend(exact_name_word(@transcript, word))
    @found.partial.extend(near_name_word(@transcript, word))
  }
}

// A wording may be as long as the text, and takes many times that to look for, so only one is made
// ready at a time.
pub fn find(transcript: Transcript, passage: Passage) -> Repeats {
  var search = Search { transcript }
  for wording in passage.wordings {
    search.look_for(Sought(passage.text_of(wording), passage.kind))
  }

  search.found
}

// Whether a text by itself would hold a repeat of the wording, or raise a doubt about it.
pub fn Sought.is_in(self, transcript: Transcript) -> Bool {
  claim result or transcript.words.find(@wording.words).is_empty()

  var search = Search { transcript }
  search.look_for(self)
  not (search.found.exact.is_empty() and search.found.inexact().is_empty())
}

// Every repeat of the passage, whether or not it has been dealt with. Those that overlap are
// joined.
pub fn all_in(transcript: Transcript, passage: Passage) -> List<Span> {
  found = find(transcript, passage)
  spans.merged(
    found.exact.map(it => it.span) + found.inexact().map(run => transcript.words.span_of(run))
  )
}
