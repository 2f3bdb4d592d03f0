// The rule about nearest words, which closes a corrected passage that the alignment would miss, and
// has to leave open the paragraphs that only had typos.
import server/scenarios
import ./matter { Matter, with_server }

with scenarios

const name_gap = "[Gap 1: a name is withheld.]"

// A document with one passage, after Kit has corrected it.
fn corrected(old_text: Str, kind: Str, quote: Str, new_text: Str) -> Matter {
  matter = Matter.withholding(old_text, kind, quote)
  expect matter.kit.rewrite(new_text).status() == 200
  matter
}

test "a result that is only corrected is withheld, with no doubt" {
  with_server(() => {
    matter =
      corrected("HIV test result: negative", "medical", "negative", "HIV test result: positive")
    expect matter.doubt_count() == 0
    expect matter.eve.reads() == "HIV test result: [Gap 1: a medical detail is withheld.]"
  })
}

test "a corrected result isn't read beside a like line that has the old one" {
  with_server(() => {
    (flu, hiv) = ("Flu test result: negative", "HIV test result: positive")
    text = each("{flu} / {hiv}", "{hiv} / {flu}")
    matter = corrected("HIV test result: negative", "medical", "negative", text)
    expect matter.eve.count("positive") == 0 and matter.eve.count("negative") == 0
    expect matter.get("/doubts").contains(
      `"positive" now stands between the words that were around it. Closed to Sam and Eve.`
    )
  })
}

test "a corrected name isn't read beside a like line that has the old one" {
  with_server(() => {
    old_text = "Intro. / The informant is Maria Lopez. / End."
    matter = Matter.withholding(old_text, "name", "Maria Lopez")
    text = "Intro. / The driver is Maria Lopez. / The informant is Anne Quigley. / End."
    expect matter.correct(1, text).status() == 200
    expect matter.eve.reads()
      == "Intro. / The driver is {name_gap}. / [Gap 2: one paragraph is closed for review.] / End."
  })
}

test "a corrected result isn't read when its line is swapped with a like line" {
  with_server(() => {
    (urine, screen) = ("Urine sample: negative", "Drug screen was:")
    matter = Matter("Lab report. / {urine} / {screen} negative / Signed.")
    expect matter.mark("medical", "negative", paragraph: 3).status() == 201
    expect matter.kit.rewrite("Lab report. / {screen} positive / {urine} / Signed.").status() == 200
    expect matter.eve.count("positive") == 0 and matter.eve.count("negative") == 0
  })
}

test "a corrected result isn't read when its old word gains a heading, or headings are exchanged" {
  with_server(() => {
    (old_text, result, text) = each(
      (
        "Intro. / negative / End.",
        "negative",
        "Intro. / Flu test result: negative / positive / End.",
      ),
      (
        "Sample 101: negative / Sample 102: positive",
        "negative",
        "Sample 102: negative / Sample 101: positive",
      ),
      (
        "Sample 101 test result was: negative",
        "negative",
        "Sample 100 test result was: negative / Sample 101 test result was: positive",
      ),
      (
        "Ann's HIV test result: positive / Bob's HIV test result: negative",
        "positive",
        "Bob's HIV test result: positive / Ann's HIV test result: reactive",
      ),
    )
    matter = corrected(old_text, "medical", result, text)
    for word in ["negative", "positive", "reactive"] {
      expect not matter.eve.reads().contains(word) and matter.eve.count(word) == 0
    }
  })
}

test "like lines stay open while a place's own paragraph is unchanged" {
  with_server(() => {
    lines = "Flu test result: positive / HIV test result: negative"
    text = "{lines} / Mumps test result: unclear / Signed."
    matter = corrected("{lines} / Signcd.", "medical", "negative", text)
    shown = text.replace("negative", "[Gap 1: a medical detail is withheld.]")
    expect matter.doubt_count() == 0 and matter.eve.reads() == shown

    ending = "Signed. / HIV test result: pending"
    expect matter.sam.fix("Signed.", ending).status() == 200 and matter.doubt_count() == 0
    for reader in [matter.sam, matter.eve] {
      expect reader.reads() == shown.replace("Signed.", ending)
    }
  })
}

test "correcting a name that has a paragraph to itself closes no other paragraph" {
  with_server(() => {
    matter = Matter.withholding("Maria Lopcz / It ralned. / We wcnt home.", "name", "Maria Lopcz")
    rest = "It rained. / {each("We went home.", "We went straight home.")}"
    text = "Maria Lopez / {rest}"
    reply = if each(true, false) { matter.kit.rewrite(text) } else { matter.correct(1, text) }
    expect reply.status() == 200 and matter.doubt_count() == 0
    expect matter.eve.reads() == "{name_gap} / {rest}"
  })
}

test "correcting the punctuation after a name closes no other paragraph" {
  with_server(() => {
    text = "Maria Lopez. / It rained."
    matter = corrected("Maria Lopez, / It ralned.", "name", "Maria Lopez", text)
    expect matter.doubt_count() == 0 and matter.eve.reads() == "{name_gap}. / It rained."
  })
}

test "a hundred typos that are corrected along with a name raise no doubt" {
  with_server(() => {
    entries = List.filled_by(100, index => "Entry {index + 1}. The paticnt slept well.").join(" / ")
    text = "Maria Lopez / {entries.replace("paticnt", "patient")}"
    matter = corrected("Maria Lopcz / {entries}", "name", "Maria Lopcz", text)
    expect matter.doubt_count() == 0
    expect matter.eve.count("patient") == 100 and matter.eve.count("Lopez") == 0
  })
}

test "correcting a name that follows one common word closes no other paragraph with that word" {
  with_server(() => {
    (old_text, text) = each(
      ("To: Maria Lopcz / We drove to the dcpot.", "To: Maria Lopez / We drove to the depot."),
      (
        "Q. Who? / A. Maria Lopcz. / Q. When? / A. On Mondav.",
        "Q. Who? / A. Maria Lopez. / Q. When? / A. On Monday.",
      ),
    )
    matter = corrected(old_text, "name", "Maria Lopcz", text)
    expect matter.doubt_count() == 0
    expect matter.eve.reads() == text.replace("Maria Lopez", name_gap)
  })
}

test "taking the one word from before a name closes a line that gains words after that word" {
  with_server(() => {
    (old_text, text) =
      ("To: Maria Lopez / We drove to the depot.", "Maria Lopez / We drove to the old depot.")
    matter = corrected(old_text, "name", "Maria Lopez", text)
    expect matter.doubt_count() == 1
    expect matter.get("/doubts").contains(`Doubt 1, in paragraph 2, about Secret. "the old depot"`)
    expect matter.eve.reads() == "{name_gap} / [Gap 2: one paragraph is closed for review.]"
  })
}

test "correcting whole paragraphs of advice closes no other paragraph" {
  with_server(() => {
    matter = Matter("It ralned. / Our claim is wcak. / She should settle. / We wcnt home.")
    expect matter.mark("advice", "Our claim", "settle.").status() == 201
    text = "It rained. / Our claim is weak. / She should settle. / We went home."
    expect matter.kit.rewrite(text).status() == 200 and matter.doubt_count() == 0
    expect matter.eve.reads() == "It rained. / [Gap 1: legal advice is withheld.] / We went home."
  })
}

test "advice that can't be placed closes its own paragraph, and none that only had typos" {
  with_server(() => {
    (was, now, old_rest, rest) = each(
      ("It ralned. / ", "It rained. / ", "We wcnt home.", "We went home."),
      ("Q. Why? / A. ", "Q. Why? / A. ", "Q. When? / A. On Mondav.", "Q. When? / A. On Monday."),
    )
    quote = "Our claim is xqzj now."
    text = "{now}Our claim is weak now. / {rest}"
    matter = corrected("{was}{quote} / {old_rest}", "advice", quote, text)
    expect matter.get("/doubts").body
      .starts_with("1 doubt to review in version 2.\n\nDoubt 1, in paragraph 2,")
    expect matter.eve.reads()
      == "{now.cut_text(" / ").0} / [Gap 1: one paragraph is closed for review.] / {rest}"
  })
}
