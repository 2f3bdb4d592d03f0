import tasks
import ./examples { case_withholding, doubt_numbers, release, retype, seen_by, send }
import ./store_checks
import ./marking { Selection }
import ./review { Review }

fn go_back(edit case: Document, earlier: Version) {
  before = copy case
  restore(edit case, earlier)
  expect store_checks.restores_restrictions(before, case, earlier)
}

fn withhold_doubts(edit case: Document, take at: Selection? = none) {
  doubts = doubt_numbers(case)
  expect not doubts.is_empty()
  review.decide(edit case, Review { version: case.version, doubts, decision: :withhold, at })
}

const coat = "I saw Ann Brown.\n\nHe wore a brown coat."

test "going back opens a repeat that was released then, unless she has withheld it in a review since" {
  var case = case_withholding(coat, "Ann Brown", :name)
  release(edit case, [1])
  first = versions.current(case)
  send(edit case, "I saw Ann Brown.\n\nThen young brown left quickly.", is_kit: true)

  is_withheld = each(false, true)
  if is_withheld { withhold_doubts(edit case) }
  go_back(edit case, first)
  expect seen_by(case, "Eve")
    == "I saw #.\n\nHe wore a {if is_withheld { "#" } else { "brown" }} coat."
  expect case.doubt_count() == 0
}

test "going back withholds what she has withheld in a review since, even if that was no new wording" {
  var case = case_withholding("May left.\n\nWe may call.", "May")
  marking.release_place(edit case, 1, 2)
  first = versions.current(case)
  retype(edit case, "Sam", "# left.\n\nAsk young may about it.")
  withhold_doubts(edit case)
  go_back(edit case, first)
  expect seen_by(case, "Eve") == "# left.\n\nWe # call."
}

test "going back keeps a release that came after the review that withheld the same words" {
  var case = case_withholding(coat, "Ann Brown", :name)
  withhold_doubts(edit case)
  marking.release_place(edit case, 1, 2)
  first = versions.current(case)
  send(edit case, "Gone.", is_kit: true)
  go_back(edit case, first)
  expect seen_by(case, "Eve") == "I saw #.\n\nHe wore a brown coat."
}

test "on going back, a wording that came from a correction doesn't undo a release" {
  var case = case_withholding("Maria left.\n\nMario cooked.", "Maria")
  release(edit case, [1])
  first = versions.current(case)
  send(edit case, "Mario left.\n\nMario cooked.", is_kit: true)
  go_back(edit case, first)
  expect case.passages[0].wordings.map(it => case.passages[0].text_of(it)) == ["Maria", "Mario"]
  expect seen_by(case, "Eve") == "# left.\n\nMario cooked."
}

test "a guess that going back returns is open to its author, unless she has withheld it since" {
  var case = case_withholding("I saw Lopez.\n\nIt rained.", "Lopez")
  retype(edit case, "Sam", "I saw #.\n\nIt rained.\n\nAsk Lopez.")
  second = versions.current(case)
  send(edit case, case.text.replace("rained", "snowed"), is_kit: true)

  is_withheld = each(false, true)
  if is_withheld { withhold_doubts(edit case) }
  go_back(edit case, second)
  expect doubt_numbers(case) == [1] and seen_by(case, "Eve") == "I saw #.\n\nIt rained.\n\n#"
  expect seen_by(case, "Sam").ends_with(if is_withheld { "Ask #." } else { "Ask Lopez." })
}

test "going back withholds a sign that she has quoted in a review since" {
  var case = case_withholding("He is HIV+ now.\n\nAsk about HIV, then.", "HIV")
  first = versions.current(case)
  retype(edit case, "Sam", "He is #+ now.\n\nAsk about #, then.\n\nHIV")
  withhold_doubts(edit case, Selection { quote: "HIV+" })
  go_back(edit case, first)
  expect seen_by(case, "Eve") == "He is # now.\n\nAsk about #, then."
}

type Work = kits_draft | sams_draft | first_draft_under_new_rules | correction | review | going_back

fn do_work(edit case: Document, work: Work, first: Version) {
  if work is :first_draft_under_new_rules { case.passages[0].searched_under = 0 }
  match work {
    :kits_draft => send(edit case, case.text.replace("raincd", "rained"), is_kit: true)
    :sams_draft | :first_draft_under_new_rules =>
      retype(edit case, "Sam", seen_by(case, "Sam").replace("raincd", "rained"))
    :correction => send(edit case, case.text.replace("ward", "word"), is_kit: false)
    :review => withhold_doubts(edit case)
    :going_back => go_back(edit case, first)
  }
}

// The passage has 10,000 bytes. It would take 600,000 just to hold a copy of each wording that
// it's given here, and of each that she withholds.
test "however often a long passage is corrected, each kind of work on it fits in a fixed memory" {
  set_time_limit(120s)
  entries =
    List.filled_by(200, number => "Entry {number}. The paticnt slept well on the ward today.")
  var case = examples.case_of("It raincd.\n\nBEGIN\n\n{entries.join("\n\n")}\n\nEND")
  examples.withhold(edit case, Selection { quote: "BEGIN", through: "END" }, :medical)
  first = versions.current(case)
  for _ in 0..40 {
    if case.doubt_count() > 0 { withhold_doubts(edit case) }
    send(edit case, case.text.replace_first("paticnt", "patient"), is_kit: true)
  }

  for work in Work.all {
    shown = tasks.isolated(limits: tasks.Limits { memory: 1_500_000 }, () => {
      var changed = copy case
      do_work(edit changed, work, first)
      seen_by(changed, "Eve")
    })

    expect shown.starts_with("It rain") and shown.ends_with("d.\n\n#")
  }
}
