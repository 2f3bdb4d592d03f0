// Tells whether two runs of words say the same, in one text or in two.
//
// A paragraph may have thousands of long runs that overlap, and reading each would take too long.
// So runs that overlap make one stretch, which is written out once, and a run is known by its
// stretch and its part of that. If "negative" is left out of the comparison, then the stretch
// "Flu: negative, Monday" is written " flu# monday", and the run "Monday" is bytes 5 to 12 of it.
import ./spans { Span }
import ./words { Run, Words }

// What one run says. Two are equal if they're the same part of stretches that are written alike.
pub type Excerpt { stretch: StretchId, part: Span }

type StretchId = Size

// The stretches of one text, which are in order, and for each of its words whether it's compared.
pub data Source { words: read Words, stretches: [Run], is_compared: [Bool] }

// `offsets` is where each word starts in the written stretch, and where the last one ends.
data Stretch { run: Run, id: StretchId, offsets: List<Size> }

pub type Excerpts { stretches: List<Stretch> }

// The keys of the words that are compared, with a # for each run of others, and the offsets.
fn Source.write_out(self, stretch: Run) -> (Text, List<Size>) {
  var written = "", offsets: List<Size> = [0]
  for index in stretch.start..stretch.end {
    if @is_compared[index] {
      written.add(@words.keys_of(Run { start: index, end: index + 1 }))
    } else if not written.ends_with("#") {
      written.push('#')
    }

    offsets.push(written.size)
  }

  (written, offsets)
}

fn Source.excerpts(self, edit ids: Map<Text, StretchId>) -> Excerpts {
  var stretches = List<Stretch>()
  for run in @stretches {
    (written, offsets) = @write_out(run)
    stretches.push(Stretch { run, id: ids.get_or_insert(written, ids.size), offsets })
  }

  Excerpts { stretches }
}

// Stretches that are written alike get the same id, whichever text they're in.
pub fn of_both(before: Source, after: Source) -> (Excerpts, Excerpts) {
  var ids = Map<Text, StretchId>()
  (before.excerpts(edit ids), after.excerpts(edit ids))
}

// The run has to be in one of the stretches.
pub fn Excerpts.of(self, run: Run) -> Excerpt {
  stretch = @stretches[@stretches.partition_point(it => it.run.start <= run.start) - 1]
  (start, end) = (run.start - stretch.run.start, run.end - stretch.run.start)
  Excerpt {
    stretch: stretch.id,
    part: Span { start: stretch.offsets[start], end: stretch.offsets[end] },
  }
}

test "runs say the same if their stretches differ only in words that aren't compared" {
  (was, now) = (Words("Flu: negative, Monday"), Words("FLU not known Monday. Mumps Monday"))
  (before, after) = of_both(
    Source { words: was, stretches: [Run { start: 0, end: 3 }], is_compared: [true, false, true] },
    Source {
      words: now,
      stretches: [Run { start: 0, end: 4 }, Run { start: 4, end: 6 }],
      is_compared: [true, false, false, true, true, true],
    },
  )

  monday = before.of(Run { start: 2, end: 3 })
  expect monday.part == Span { start: 5, end: 12 }
  expect after.of(Run { start: 3, end: 4 }) == monday
  expect after.of(Run { start: 5, end: 6 }) != monday
}
