// What changed between two versions, in plain sentences that read well aloud.
import unicode
import ./changes_diff { Match }
import ./paragraphs { Paragraphs }
import ./versions { Version }
import ./words { Run }

const max_listed = 200
const max_quoted_words = 20
const words_at_each_end = 5

pub type ChangeNumber = Int where it >= 1

// A text's words as they're written. Here a word is whatever lies between white space.
type Written { words: List<Str>, paragraph_starts: List<Size> }

fn Written.new(text: Str) -> Written {
  var found = List<Str>(), paragraph_starts = List<Size>()
  for paragraph in Paragraphs(text).spans {
    paragraph_starts.push(found.size)
    found.append(unicode.words(paragraph.of(text)))
  }

  Written { words: found, paragraph_starts }
}

// The number of the paragraph that has the run's first word.
fn Written.paragraph_of(self, run: Run) -> Int {
  @paragraph_starts.partition_point(start => start <= run.start)
}

fn quoted(run: [Str]) -> Text { "\"{run.join(" ")}\"" }

fn Written.spoken(self, run: Run) -> Text {
  all = @words[run.start..run.end]
  if all.size <= max_quoted_words { return quoted(all) }

  (first, last) = (all.first_items(words_at_each_end), all.last_items(words_at_each_end))
  "{all.size.with_noun("word")}, from {quoted(first)} to {quoted(last)}"
}

// Some old words, and the new ones that took their place. One of the two may be empty.
data Change { removed: Run, added: Run }

// Both lists have the same words before the first change, between each two, and from the last up to
// these ends.
spec fn leaves_nothing_out(
  changes: [Change],
  before: [Str],
  after: [Str],
  old_end: Int,
  new_end: Int,
) -> Bool {
  every i in 0..=changes.size {
    old_from = if i == 0 { 0 } else { changes[i - 1].removed.end }
    new_from = if i == 0 { 0 } else { changes[i - 1].added.end }
    old_to = if i == changes.size { old_end } else { changes[i].removed.start }
    new_to = if i == changes.size { new_end } else { changes[i].added.start }
    old_from <= old_to <= before.size
      and new_from <= new_to <= after.size
      and before[old_from..old_to] == after[new_from..new_to]
  }
}

// The search for matching words isn't proved, so each match is checked here.
fn changes_between(before: [Str], after: [Str]) -> List<Change> {
  claim leaves_nothing_out(result, before, after, before.size, after.size)

  var found = List<Change>(), old_at: Size = 0, new_at: Size = 0
  for pair in changes_diff.matches(before, after) {
    invariant leaves_nothing_out(found, before, after, old_at, new_at)

    Match { before: i, after: j } = pair
    if before[i] != after[j] { panic("only equal words are matched") }

    if i != old_at or j != new_at {
      found.push(Change {
        removed: Run { start: old_at, end: i },
        added: Run { start: new_at, end: j },
      })
    }

    old_at = i + 1
    new_at = j + 1
  }

  if old_at < before.size or new_at < after.size {
    found.push(Change {
      removed: Run { start: old_at, end: before.size },
      added: Run { start: new_at, end: after.size },
    })
  }

  found
}

fn entry(change: Change, before: Written, after: Written) -> Text {
  Change { removed, added } = change
  if added.size() == 0 {
    return "in old paragraph {before.paragraph_of(removed)}. Removed {before.spoken(removed)}."
  }

  opening = if removed.size() == 0 { "Added" } else { "{before.spoken(removed)} became" }
  "in paragraph {after.paragraph_of(added)}. {opening} {after.spoken(added)}."
}

pub fn read_out(since: Version, until: Version, from: ChangeNumber) -> Text {
  (before, after) = (Written(since.text), Written(until.text))
  all = changes_between(before.words, after.words)
  summary = if all.is_empty() { "No words changed" } else { all.size.with_noun("change") }
  var list = "{summary} from version {since.stamp.version} to version {until.stamp.version}.\n"
  if from > all.size { return list }

  for i, change in all[from - 1..].first_items(max_listed) {
    list.add("\nChange {from + i}, {entry(change, before, after)}\n")
  }

  list
}
