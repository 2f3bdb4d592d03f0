// Some of a text's words, by their indexes. It counts those in a run at once, however long that is.
import ./words { Run }

// For each word and for the end of the text, how many earlier words are in the set.
pub type WordSet { counts: List<u32> }

pub fn WordSet.new(is_in: [Bool]) -> WordSet {
  var counts = List.filled(is_in.size + 1, u32(0))
  for index, is_one in is_in {
    counts[index + 1] = counts[index] + if is_one { 1 } else { 0 }
  }

  WordSet { counts }
}

pub fn WordSet.has(self, index: Size) -> Bool { @counts[index + 1] > @counts[index] }

pub fn WordSet.count_in(self, run: Run) -> Int { @counts[run.end] - @counts[run.start] }

test "a set has and counts just the words that it was given" (is_in: List<Bool>) {
  set = WordSet(is_in)
  for start in 0..is_in.size {
    expect set.has(start) == is_in[start]
    for end in start..=is_in.size {
      expect set.count_in(Run { start, end }) == is_in[start..end].count(it => it)
    }
  }
}
