import random

// The length of the longest common subsequence, by the plain table.
fn most_in_common(a: [Str], b: [Str]) -> Int {
  var row = List.filled(b.size + 1, 0)
  for word in a {
    above = copy row
    for j, other in b {
      row[j + 1] = if word == other { above[j] + 1 } else { max(above[j + 1], row[j]) }
    }
  }

  row[b.size]
}

const vocabulary = ["I", "did", "not", "sign", "it", "on", "that", "day."]

fn prose(edit rng: random.Rng, count: Size) -> List<Str> {
  List.filled_by(count, _ => vocabulary[rng.below(vocabulary.size)])
}

test "a cut loses no match, however many are known beforehand" (
  seed: u32,
  a_size: u8,
  b_size: u8,
  unknown: u8,
) {
  var rng = random.new(seed)
  (a, b) = (prose(edit rng, a_size), prose(edit rng, b_size))
  most = most_in_common(a, b)
  Cut { first, second, common } = best_cut(a, b, max(most - Int(unknown), 0))
  expect common == most
  expect most_in_common(a[..first], b[..second]) + most_in_common(a[first..], b[second..]) == most
}

type Upset = nothing_else | moved_word | long_cut | long_addition | moved_half

test "scattered edits to a repetitive text lose no match, whatever else has changed" (
  seed: u32,
  period: u8,
  upset: Upset,
) {
  var rng = random.new(seed)
  unit = prose(edit rng, 1 + 4 * Int(period))
  var before = List.filled_by(1_000, i => unit[i % unit.size])
  var after = before.map(word => if rng.below(8) == 0 { "savv" } else { word })
  match upset {
    :nothing_else => {}
    :moved_word => {
      before.insert(20, "Lopez")
      after.insert(980, "Lopez")
    }
    :long_cut => after.remove_range(100, 600)
    :long_addition => before.remove_range(100, 600)
    :moved_half => after = after[400..] + after[..400]
  }

  found = matches(before, after)
  expect found.size == most_in_common(before, after)
  for i, it in found {
    expect before[it.before] == after[it.after]
    expect i == 0 or (found[i - 1].before < it.before and found[i - 1].after < it.after)
  }
}
