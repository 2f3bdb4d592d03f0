fn near(text: Str, wanted: Str) -> List<Str> {
  found = Words(text)
  Letters(found).find_near(Letters(Words(wanted)).all).map(run => found.span_of(run).of(text))
}

test "a scanner's mistakes are found" {
  misread =
    each("Marla Lopcz", "rnaria L0pez", "Maria Lo-\npez", "MariaLopez", "Mara Lopes", "Мaria Lopez")
  expect near("I saw a {misread} a lot", "Maria Lopez") == [misread]
}

test "other words, and parts of words, aren't found as near repeats" {
  expect near("Marco Lorenzo and Annamaria Lopezina", "Maria Lopez").is_empty()
  expect near("And Anna, an heir", "Ann").is_empty()
}

expect near("Maria Lopez Marta Lopez", "Maria Lopez") == ["Maria Lopez", "Marta Lopez"]

// The textbook table, a row at a time.
fn plain_distance(a: [Char], b: [Char]) -> Int {
  var row = List.filled_by(b.size + 1, j => Int(j))
  for i, x in a {
    var next: List<Int> = [i + 1]
    for j, y in b {
      next.push(min(min(row[j + 1], next[j]) + 1, row[j] + if x == y { 0 } else { 1 }))
    }

    row = next
  }

  row[b.size]
}

type Letter = Char where it is 'a' | 'b' | 'é'

test "the distance is the textbook's" (a: List<Letter>, b: List<Letter>) {
  padding = List.filled(each(1, 30, 64), Char('a'))
  pattern = (a.map(c => Char(c)) + padding).first_items(max_pattern_size)
  text = padding + b.map(c => Char(c))
  expect distance(pattern, text) == plain_distance(pattern, text)
}

type Pick = Int where 0 <= it < 5

const syllables = ["ta", "tata", "a", "tan", "nana"]

test "something is found exactly when a run of words is near enough" (
  picks: List<Pick>,
  wanted_picks: [Pick; 3],
) {
  found = Words(picks.map(pick => syllables[pick]).join(" "))
  letters = Letters(found)
  wanted = wanted_picks.map(pick => syllables[pick]).join("").char_list()
  var is_near = false
  for end in 0..=found.count() {
    for start in 0..end {
      if plain_distance(wanted, letters.of(Run { start, end })) * 5 <= wanted.size {
        is_near = true
      }
    }
  }

  runs = letters.find_near(wanted)
  expect runs.is_empty() != is_near
  expect runs.all(run => plain_distance(wanted, letters.of(run)) * 5 <= wanted.size)
}

const with_rn = ["ta", "rn", "a", "tarna", "r", "n", "xxxxxxxxxxxx"]

test "a search that looks only around rn misses no near run that has one" (
  picks: List<u8>,
  wanted_picks: [u8; 4],
) {
  found = Words(picks.map(pick => with_rn[Int(pick) % 7]).join(" "))
  letters = Letters(found, :rn_apart)
  wanted = wanted_picks.map(pick => with_rn[Int(pick) % 6]).join("").char_list()
  runs = letters.find_near(wanted, only_at_rn: true)
  for run in letters.find_near(wanted) {
    if found.keys_of(run).contains("rn") {
      expect runs.any(it => it.start < run.end and run.start < it.end)
    }
  }
}
