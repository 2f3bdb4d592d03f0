// How alike two spellings are, allowing for the mistakes that a scanner makes.
import ./words { Run, Words }

// A text's words run together, so that "Lo-pez" is "Lopez", and with characters that look alike
// made the same, so that "L0pcz" is too.
pub type Letters {
  all: List<Char>,
  starts: List<Size>,
  with_rn: List<Size>,  // The words that have "rn" in them.
}

table shape(c: Char) -> Char {
  '0'        => 'o'
  '1' or 'i' => 'l'
  '5'        => 's'
  '8' or 'h' => 'b'
  'c'        => 'e'
  else       => c
}

// Whether "rn" is read as the "m" that it looks like. That brings some spellings closer, and takes
// others further apart, such as "Turner" and "Tur-ner". So a search has to try both.
pub type Reading = rn_as_m | rn_apart

pub fn Letters.new(words: Words, reading: Reading = :rn_as_m) -> Letters {
  var all = List<Char>(), starts: List<Size> = [0], with_rn = List<Size>()
  for index in 0..words.count() {
    var previous: Char = ' '
    for c in words.key(index).chars {
      is_rn = previous == 'r' and c == 'n'
      if is_rn { with_rn.push(index) }
      if is_rn and reading is :rn_as_m { all[all.size - 1] = 'm' } else { all.push(shape(c)) }
      previous = c
    }

    starts.push(all.size)
  }

  Letters { all, starts, with_rn }
}

pub fn Letters.of(self, run: Run) -> [Char] { @all[@starts[run.start]..@starts[run.end]] }

// A pattern's letters are the bits of one u64.
pub const max_pattern_size = 64

// For each letter, the positions at which the pattern has it.
type Pattern { size: Int, ascii: [u64; 128] = [0; 128], others: Map<Char, u64> = Map() }
  where 1 <= size <= max_pattern_size

fn Pattern.new(letters: [Char]) -> Pattern {
  var pattern = Pattern { size: letters.size }
  for position, c in letters {
    bit = u64(1) << position
    if Int(c) < 128 {
      pattern.ascii[Int(c)] |= bit
    } else {
      pattern.others.get_or_insert(c, 0) |= bit
    }
  }

  pattern
}

// One column of the edit distance table, in Myers's bit-parallel form. `rises` and `falls` have the
// rows that are one more or one less than the row above, and `distance` is the last row.
type Column { rises: u64 = u64.max_value(), falls: u64 = 0, distance: Int }

// Takes in the text's next letter. Unless the match is anchored, it may start anywhere.
fn Column.advance(edit self, pattern: Pattern, c: Char, is_anchored: Bool) {
  equal = if Int(c) < 128 { pattern.ascii[Int(c)] } else { pattern.others.get(c) else 0 }
  diagonal = (((equal & @rises) +% @rises) ^ @rises) | equal | @falls
  grew = @falls | ~(diagonal | @rises)
  shrank = @rises & diagonal
  @distance += Int((grew >> (pattern.size - 1)) & 1) - Int((shrank >> (pattern.size - 1)) & 1)

  grew_above = (grew <<% 1) | if is_anchored { 1 } else { 0 }
  @rises = (shrank <<% 1) | ~(diagonal | grew_above)
  @falls = grew_above & diagonal
}

fn Pattern.distance_to(self, letters: [Char]) -> Int {
  var column = Column { distance: @size }
  for c in letters { column.advance(self, c, is_anchored: true) }
  column.distance
}

// The fewest letters to add, drop or change to turn `a` into `b`.
pub fn distance(a: [Char], b: [Char]) -> Int {
  require 1 <= a.size <= max_pattern_size

  Pattern(a).distance_to(b)
}

data Hit { run: Run, distance: Int }

// Of the runs that end at word `end`, the nearest to the pattern, if that's within the allowance.
fn Letters.nearest_ending_at(self, end: Size, pattern: Pattern, allowance: Int) -> Hit? {
  var best: Hit? = none
  for start in reverse 0..end {
    run = Run { start, end }
    letters = @of(run)
    if letters.size > pattern.size + allowance { break }
    if letters.size < pattern.size - allowance { continue }

    edits = pattern.distance_to(letters)
    if edits < (best?.distance else (allowance + 1)) { best = Hit { run, distance: edits } }
  }

  best
}

// The words within `reach` letters of one that has "rn", in order.
fn Letters.around_rn(self, reach: Size) -> List<Run> {
  var found = List<Run>()
  for index in @with_rn {
    start = @starts.partition_point(at => at < @starts[index] - reach)
    end = @starts.partition_point(at => at <= @starts[index + 1] + reach) - 1
    found.push(Run { start: max(start, found.last()?.end else 0), end })
  }

  found
}

// The runs of whole words that differ from `wanted` in at most one letter in five. Of runs that
// overlap, only the nearest is given. With `only_at_rn`, those that have no "rn" may be left out.
pub fn Letters.find_near(self, wanted: [Char], only_at_rn: Bool = false) -> List<Run> {
  require 1 <= wanted.size <= max_pattern_size

  (pattern, allowance) = (Pattern(wanted), wanted.size / 5)
  stretches: List<Run> = if only_at_rn {
    @around_rn(wanted.size + allowance)
  } else {
    [Run { start: 0, end: @starts.size - 1 }]
  }

  var hits = List<Hit>(), column = Column { distance: pattern.size }
  for stretch in stretches {
    for end in stretch.start + 1..=stretch.end {
      for c in @of(Run { start: end - 1, end }) { column.advance(pattern, c, is_anchored: false) }
      if column.distance > allowance { continue }

      hit = @nearest_ending_at(end, pattern, allowance) else continue
      if hits.last() is some(last) and hit.run.start < last.run.end {
        if hit.distance < last.distance { hits[hits.size - 1] = hit }
      } else {
        hits.push(hit)
      }
    }
  }

  hits.map(hit => hit.run)
}
