// The diff behind the list of changes (changes.stet). It matches the words that two texts have in
// common, exactly as they're written, keeping their order.
//
// Past 500 changed words, the library's diff trusts any word that occurs once in each text. In a
// repetitive one, a single such word that has moved, or one long cut, can make it miss nearly every
// match. So its answer is compared with an exact count, and if it falls short, the texts are halved
// at a point that loses no match, and each half is tried again.
import diff

// The library's diff is the shortest possible if it has no more changed words than this.
const max_trusted = 500

// A word's index in each text.
pub data Match { before: Size, after: Size }

pub fn matches(before: [Str], after: [Str]) -> List<Match> {
  proposed = diff.items(before, after).filter_map(item => {
    :same(i, j) = item else return none
    some(Match { before: i, after: j })
  })

  changed = before.size + after.size - 2 * proposed.size
  if changed <= max_trusted or min(before.size, after.size) < 2 { return proposed }

  Cut { first, second, common } = best_cut(before, after, proposed.size)
  if common == proposed.size { return proposed }

  // allow(may-not-terminate): each call halves the shorter text, which has at least two words.
  matches(before[..first], after[..second])
    + matches(before[first..], after[second..])
      .map(it => Match { before: first + it.before, after: second + it.after })
}

// Where to cut each of two texts, and how many words can then be matched in all.
data Cut { first: Size, second: Size, common: Int }

// Halves the shorter text. The two are known to have `at_least` matches.
fn best_cut(a: [Str], b: [Str], at_least: Size) -> Cut {
  if a.size > b.size {
    // allow(may-not-terminate): once they're swapped, `a` is the shorter.
    swapped = best_cut(b, a, at_least)
    return Cut { ..swapped, first: swapped.second, second: swapped.first }
  }

  middle = a.size / 2
  drift = Drift { behind: a.size - at_least, ahead: b.size - at_least }
  front = common_counts(a[..middle], b, drift)
  back = common_counts(a[middle..].reversed(), b.reversed(), drift).reversed()

  // Of two cuts that are as good, the one where the texts go on alike is less likely to scatter
  // matches through a long removal.
  best = List
      .filled_by(b.size + 1, j => (front[j] + back[j], likeness(a[middle..], b[j..])))
      .find_max_by(score => score)
    else panic("there's a score for each cut")
  Cut { first: middle, second: best, common: front[best] + back[best] }
}

// How many of their first few words are the same.
fn likeness(a: [Str], b: [Str]) -> Int {
  var same = 0
  for i, word in a.first_items(8) {
    if b.get(i) == word { same += 1 }
  }

  same
}

// How far a word's index can be from its match's, given how many words are left without one.
data Drift { behind: Size, ahead: Size }

// For each j, the length of the longest common subsequence of `a` and `b[..j]`. This is the usual
// table, worked out for 64 words of `a` at a time by Crochemore's bit-parallel method.
fn common_counts(a: [Str], b: [Str], drift: Drift) -> List<Int> {
  var ids = Map<Text, Size>()
  b_ids = b.map(word => {
    next = ids.size
    ids.get_or_insert(word, next)
  })

  var positions = List.filled(ids.size, u64(0))  // Where each word is among those 64.
  var gains = List.filled(b.size, u8(0))  // Whether each word of `b` lengthens the subsequence.
  for start in 0..a.size by 64 {
    strip = a[start..].first_items(64).map(word => ids.get(word))
    for bit, id in strip { positions[id else continue] |= u64(1) << bit }

    var column = u64.max_value()
    for j in max(start - drift.behind, 0)..min(start + 64 + drift.ahead, b.size) {
      matched = column & positions[b_ids[j]]
      sum = column +% matched +% u64(gains[j])
      gains[j] = u8((matched | (column & ~sum)) >> 63)  // This is the carry out of that sum.
      column = sum | (column ^ matched)
    }

    for id in strip { positions[id else continue] = 0 }
  }

  var counts: List<Int> = [0]
  for j, gain in gains { counts.push(counts[j] + gain) }
  counts
}
