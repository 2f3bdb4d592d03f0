// Proves that after a draft is saved, its author's gaps are just their old ones, moved. So they get
// back what they sent, whether or not it has a right guess in it. Only proofs use this.
import ./alignment { Alignment }
import ./carried
import ./correction { Assistant }
import ./document { Document }
import ./notices { Cause }
import ./passage { Passage }
import ./spans { Span }
import ./transcript { Transcript }
import ./view { Hidden }

// The gaps are what comes of joining the parts that overlap, and none of those is empty.
pub spec fn is_merging(gaps: [Span], parts: [Span]) -> Bool {
  spans.in_order(gaps)
    and (every part in parts { part.start < part.end and spans.is_covered(part, gaps) })
    and every gap in gaps { spans.is_made_of(gap, parts) }
}

proof fn gap_is_within_one(gap: Span, others: [Span], parts: [Span]) {
  require is_merging(others, parts) and spans.is_made_of(gap, parts)

  claim spans.is_covered(gap, others)

  // If the other gap stopped short, a part that bridges its end would be in no gap.
  first = parts.first_where(part => part.start == gap.start and gap.covers(part)) else return
  other = others.first_where(it => it.covers(first)) else return
  prove if other.end < gap.end { spans.is_bridged(other.end, gap, parts) }
}

proof fn gap_is_in_both(gap: Span, a: [Span], b: [Span], parts: [Span]) {
  require is_merging(a, parts) and is_merging(b, parts) and a.has(gap)

  claim b.has(gap)

  gap_is_within_one(gap, b, parts)
  if b.first_where(other => other.covers(gap)) is some(other) { gap_is_within_one(other, a, parts) }
}

proof fn same_gaps_are_in_same_order(a: [Span], b: [Span]) {
  require spans.in_order(a) and every gap in a { gap.start < gap.end and b.has(gap) }
  require spans.in_order(b) and every gap in b { gap.start < gap.end and a.has(gap) }

  claim a == b

  if a.size > 0 and b.size > 0 {
    // Both start with the earliest gap.
    prove a[0] == b[0]
    same_gaps_are_in_same_order(a[1..], b[1..])
  }
}

proof fn merging_is_unique(a: [Span], b: [Span], parts: [Span]) {
  require is_merging(a, parts) and is_merging(b, parts)

  claim a == b

  // Each gap of one list is in the other.
  prove every gap in a { b.has(gap) } by { gap_is_in_both(gap, a, b, parts) }

  // The same holds the other way round.
  prove every gap in b { a.has(gap) } by { gap_is_in_both(gap, b, a, parts) }

  // There's only one way to put those gaps in order.
  same_gaps_are_in_same_order(a, b)
}

// The author's new gaps are in order, and are as long as the old ones.
pub spec fn has_moved_gaps(author: Assistant) -> Bool {
  spans.in_order(author.new_gaps)
    and author.new_gaps.size == author.old_gaps.size
    and every i, gap in author.old_gaps { author.new_gaps[i].size() == gap.size() }
}

pub spec fn is_moved(was: Hidden, now: Hidden, author: Assistant) -> Bool {
  now.cause == was.cause and carried.is_shifted(was.span, now.span, author)
}

// Each hidden part has moved with its gap, and there are no others.
pub spec fn are_shifted(was: [Hidden], now: [Hidden], author: Assistant) -> Bool {
  (every a in was {
    any b in now { is_moved(a, b, author) }
  })
    and every b in now {
      any a in was { is_moved(a, b, author) }
    }
}

proof fn moved_gap_is_made_of(i: Size, was: [Hidden], now: [Hidden], author: Assistant) {
  require has_moved_gaps(author) and are_shifted(was, now, author) and i < author.old_gaps.size
  require is_merging(author.old_gaps, was.map(part => part.span))

  claim spans.is_made_of(author.new_gaps[i], now.map(part => part.span))

  (from, to) = (author.old_gaps[i], author.new_gaps[i])

  prove every at in to.start + 1..to.end {
    spans.is_bridged(at, to, now.map(part => part.span))
  } by {
    prove spans.is_bridged(at - to.start + from.start, from, was.map(part => part.span))
  }
}

pub proof fn gaps_have_only_moved(was: [Hidden], now: [Hidden], author: Assistant, gaps: [Span]) {
  require has_moved_gaps(author) and are_shifted(was, now, author)
  require is_merging(author.old_gaps, was.map(part => part.span))
  require spans.in_order(gaps)
    and (every part in now { spans.is_covered(part.span, gaps) })
    and every gap in gaps { spans.is_made_of(gap, now.map(part => part.span)) }

  claim gaps == author.new_gaps and every part in now { part.span.size() > 0 }

  prove every i in 0..author.new_gaps.size {
    spans.is_made_of(author.new_gaps[i], now.map(part => part.span))
  } by {
    moved_gap_is_made_of(i, was, now, author)
  }

  merging_is_unique(gaps, author.new_gaps, now.map(part => part.span))
}

// Each of the passage's new doubts is open to the author.
pub spec fn are_guesses(was: Passage, now: Passage, author: Assistant) -> Bool {
  every i in was.doubts.size..now.doubts.size { now.doubts[i].typed_by == author.name }
}

proof fn passage_has_only_moved(
  was: Passage,
  now: Passage,
  alignment: Alignment,
  author: Assistant,
) {
  require carried.is_carried(was, now, alignment, author)
  require was.open_to.has(author.name)
    or (are_guesses(was, now, author) and view.is_withheld_in(was, author.name, author.old_gaps))
  require spans.in_order(author.old_gaps)

  claim every a: Hidden {
    if view.hides(was, author.name, a) {
      any b: Hidden { view.hides(now, author.name, b) and is_moved(a, b, author) }
    }
  }

  claim every b: Hidden {
    if view.hides(now, author.name, b) {
      any a: Hidden { view.hides(was, author.name, a) and is_moved(a, b, author) }
    }
  }

  if was.open_to.has(author.name) { return }
  cause = view.cause_of(was)
  prove every i, place in was.places {
    (a, b) = (Hidden { span: place.span, cause }, Hidden { span: now.places[i].span, cause })
    view.hides(was, author.name, a) and view.hides(now, author.name, b) and is_moved(a, b, author)
  }

  prove every i, doubt in was.doubts {
    (a, b) = (
      Hidden { span: doubt.closed, cause: :doubt },
      Hidden { span: now.doubts[i].closed, cause: :doubt },
    )
    doubt.typed_by == author.name
      or (view.hides(was, author.name, a)
        and view.hides(now, author.name, b)
        and is_moved(a, b, author))
  }
}

// Each passage has been carried, and nothing new is closed to the author.
pub spec fn has_only_guesses_added(
  before: Document,
  after: Document,
  alignment: Alignment,
  author: Assistant,
) -> Bool {
  after.passages.size == before.passages.size and every i, was in before.passages {
    carried.is_carried(was, after.passages[i], alignment, author)
      and (was.open_to.has(author.name) or are_guesses(was, after.passages[i], author))
  }
}

// The new text is the stretches around the assistant's gaps, and nothing new is closed to them.
pub spec fn is_put_around(
  before: Document,
  after: Document,
  assistant: Str,
  stretches: [Text],
) -> Bool {
  old_gaps = view.gaps(before, assistant)
  spliced = spans.splice(before.text, old_gaps, stretches)
  author = Assistant { name: assistant, old_gaps, new_gaps: spliced.gaps }
  after.text == spliced.text
    and has_only_guesses_added(
      before,
      after,
      Alignment(Transcript(before.text), Transcript(after.text)),
      author,
    )
}

pub proof fn hidden_parts_have_only_moved(
  before: Document,
  after: Document,
  was: [Hidden],
  now: [Hidden],
  alignment: Alignment,
  author: Assistant,
) {
  require every part: Hidden { was.has(part) == view.is_hidden(before, author.name, part) }
  require every part: Hidden { now.has(part) == view.is_hidden(after, author.name, part) }
  require spans.in_order(author.old_gaps)
    and has_only_guesses_added(before, after, alignment, author)
  require every passage in before.passages {
    view.is_withheld_in(passage, author.name, author.old_gaps)
  }

  claim are_shifted(was, now, author)

  prove every a in was {
    any b in now { is_moved(a, b, author) }
  } by {
    if before.passages.find_where(it => view.hides(it, author.name, a)) is some(i) {
      passage_has_only_moved(before.passages[i], after.passages[i], alignment, author)
    }
  }

  prove every b in now {
    any a in was { is_moved(a, b, author) }
  } by {
    if after.passages.find_where(it => view.hides(it, author.name, b)) is some(i) {
      passage_has_only_moved(before.passages[i], after.passages[i], alignment, author)
    }
  }
}

pub proof fn causes_have_only_moved(was: [Hidden], now: [Hidden], author: Assistant) {
  require has_moved_gaps(author) and are_shifted(was, now, author)
  require is_merging(author.old_gaps, was.map(part => part.span))

  claim every i in 0..author.old_gaps.size {
    every cause: Cause {
      view.has_cause(author.old_gaps[i], was, cause)
        == view.has_cause(author.new_gaps[i], now, cause)
    }
  }
}

// A draft changes no label, and no wording that is withheld from its author.
pub proof fn same_labels_are_barred(before: Document, after: Document, author: Str) {
  require after.passages.size == before.passages.size
  require every i, was in before.passages {
    after.passages[i].restricts_as(was)
      and (was.open_to.has(author) or after.passages[i].wordings == was.wordings)
  }

  claim every label: Str {
    view.is_barred(label, before, author) == view.is_barred(label, after, author)
  }
}
