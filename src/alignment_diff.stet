// The diff behind the alignment (alignment.stet). It pairs the words of a text with those of its
// corrected version, even if they were respelled, keeping their order.
import diff
import ./spelling { max_pattern_size }
import ./transcript { Transcript }
import ./words { Run }

// Words that are the same in both texts, or that have only been respelled, split or joined.
pub data Pair { before: Run, after: Run }

// How many old words may have become how many new ones.
const shapes = [(1, 1), (1, 2), (2, 1), (1, 3), (3, 1), (2, 2)]

// How many old and new words to pass over in looking for the next pair.
const skips = [(0, 0), (1, 1), (1, 0), (0, 1), (2, 0), (0, 2), (2, 1), (1, 2), (2, 2)]

fn Pair.without(self, old_count: Size, new_count: Size) -> Pair? {
  if old_count >= @before.size() or new_count >= @after.size() { return none }
  Pair {
    before: Run { ..@before, start: @before.start + old_count },
    after: Run { ..@after, start: @after.start + new_count },
  }
}

// The number of letters that were changed, if it's few enough for a respelling, which is half of a
// word's. Words that are split or joined have to keep their letters, or a short word that was
// dropped could pass as joined to its neighbor.
fn edits_if_respelled(before: Transcript, after: Transcript, pair: Pair) -> Int? {
  (a, b) = (before.letters.of(pair.before), after.letters.of(pair.after))
  if a == b { return 0 }
  if pair.before.size() > 1 or pair.after.size() > 1 or a.size > max_pattern_size { return none }

  edits = spelling.distance(a, b)
  if edits <= max(a.size, b.size) / 2 { edits } else { none }
}

// The closest respelling that starts at the front of both sides of `rest`.
fn respelling_at(before: Transcript, after: Transcript, rest: Pair) -> Pair? {
  var best: Pair? = none, fewest = Int.max_value()
  for (old_count, new_count) in shapes {
    if old_count > rest.before.size() or new_count > rest.after.size() { continue }

    pair = Pair {
      before: Run { ..rest.before, end: rest.before.start + old_count },
      after: Run { ..rest.after, end: rest.after.start + new_count },
    }

    if edits_if_respelled(before, after, pair) is some(edits) and edits < fewest {
      best = pair
      fewest = edits
    }
  }

  best
}

fn next_respelling(before: Transcript, after: Transcript, rest: Pair) -> Pair? {
  for (old_count, new_count) in skips {
    if respelling_at(before, after, rest.without(old_count, new_count) else continue)
        is some(pair) {
      return pair
    }
  }

  none
}

// `changed` is some old words, and the new ones that the diff found in their place.
fn add_respellings(edit found: List<Pair>, before: Transcript, after: Transcript, changed: Pair) {
  var left = changed.without(0, 0)
  while left is some(rest) {
    if next_respelling(before, after, rest) is some(pair) {
      found.push(pair)
      left = rest.without(pair.before.end - rest.before.start, pair.after.end - rest.after.start)
    } else {
      left = rest.without(1, 1)
    }
  }
}

fn keys(transcript: Transcript) -> List<Str> {
  List.filled_by(transcript.words.count(), index => transcript.words.key(index))
}

fn nothing_at(old_index: Size, new_index: Size) -> Pair {
  Pair {
    before: Run { start: old_index, end: old_index },
    after: Run { start: new_index, end: new_index },
  }
}

fn pairs_in_order(before: Transcript, after: Transcript) -> List<Pair> {
  var found = List<Pair>(), changed = nothing_at(0, 0)
  for change in diff.items(keys(before), keys(after)) {
    match change {
      :removed(_) => changed.before.end += 1
      :added(_) => changed.after.end += 1
      :same(i, j) => {
        add_respellings(edit found, before, after, changed)
        found.push(Pair {
          before: Run { start: i, end: i + 1 },
          after: Run { start: j, end: j + 1 },
        })

        changed = nothing_at(i + 1, j + 1)
      }
    }
  }

  add_respellings(edit found, before, after, changed)
  found
}

fn unpaired_keys(after: Transcript, found: [Pair]) -> Set<Text> {
  var unpaired = Set<Text>(), reached = 0
  for pair in found {
    for index in reached..pair.after.start { unpaired.add(after.words.key(index)) }
    reached = pair.after.end
  }

  for index in reached..after.words.count() { unpaired.add(after.words.key(index)) }

  unpaired
}

// A word isn't taken as respelled if it's new somewhere else, since it may have moved there.
pub fn pairs(before: Transcript, after: Transcript) -> List<Pair> {
  found = pairs_in_order(before, after)
  new_words = unpaired_keys(after, found)
  found.filter(pair => {
    before.letters.of(pair.before) == after.letters.of(pair.after)
      or not before.words.keys_of(pair.before).words().any(key => new_words.has(key))
  })
}
