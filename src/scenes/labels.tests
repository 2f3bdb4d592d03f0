// Labels, which readers hear in place of a passage's kind.
import json
import tasks
import server/scenarios { Reply, kill, start }
import /src/examples { parted }
import ./matter { Matter, with_server }

with scenarios

fn Matter.set_label(self, number: Int, label: Str) -> Reply {
  @put("/passages/{number}/label", json.object().put("label", label).finish())
}

fn Matter.remove_label(self, number: Int) -> Reply { @delete("/passages/{number}/label") }

fn with_witness(text: Str) -> Matter {
  Matter.withholding(text, "name", "Maria Lopez", label: "Witness A")
}

test "a passage is marked and listed with its label, and a bad label marks nothing" {
  with_server(() => {
    matter = Matter("I saw Maria Lopez.")
    for label in ["", " A", "A-", "Dr. A", "A]", "A\nB", "a".repeat(41)] {
      refused = matter.mark("name", "Maria Lopez", label: label)
      expect refused.status() == 400 and refused.text_at("field") == "label"
    }

    expect matter.passage_count() == 0
    marked = matter.mark("name", "Maria Lopez", label: "Témoin 2")
    expect marked.status() == 201 and marked.text_at("label") == "Témoin 2"
    expect matter.get("/passages").text_at("passages.0.label") == "Témoin 2"
    expect not matter.mark("name", "saw").contains("label")
  })
}

test "only she can set or remove a label, and a bad one changes nothing" {
  with_server(() => {
    matter = Matter.withholding("I saw Maria Lopez.", "name", "Maria Lopez", label: "Témoin 2")
    for body in [`{"label":"A]"}`, `{"label":""}`, `{"label":null}`, `{}`] {
      expect matter.put("/passages/1/label", body).status() == 400
    }

    expect matter.set_label(9, "A").status() == 404 and matter.remove_label(9).status() == 404
    stranger = matter.as_stranger()
    expect stranger.set_label(1, "A").status() == 404 and stranger.remove_label(1).status() == 404
    expect matter.eve.reads() == "I saw [Gap 1: Témoin 2 is withheld.]."

    for label in ["the child's step-father", "é".repeat(40)] {
      expect matter.set_label(1, label).status() == 200
      expect matter.eve.reads() == "I saw [Gap 1: {label} is withheld.]."
    }
  })
}

test "a label is in each notice of its passage at once, and makes no new version" {
  with_server(() => {
    text = "Maria Lopez met Derek Shaw. / Then Derek Shaw rang Maria Lopez."
    matter = with_witness(text)
    expect matter.mark("name", "Derek Shaw").status() == 201
    expected = "[Gap 1: Witness A is withheld.] met [Gap 2: a name is withheld.]. / Then [Gap 3: a name is withheld.] rang [Gap 4: Witness A is withheld.]."
    expect matter.eve.reads() == expected and matter.sam.draft().text == expected
    expect matter.get("/readers/Eve/preview").body == parted(expected)

    labeled = matter.set_label(2, "the manager")
    expect labeled.status() == 200 and labeled.text_at("label") == "the manager"
    expect labeled.body == matter.get("/passages").json_at("passages.1")
    expect matter.eve.reads() == expected.replace("a name", "the manager")
    expect matter.kit.reads() == text
    expect matter.eve.count("Witness") == 0
    expect matter.kept_versions() == [1]
  })
}

test "words that she withholds in a review get the label, until she removes it" {
  with_server(() => {
    matter = with_witness("I saw Maria Lopez. / Ms Lopez left.")
    expect matter.eve.reads()
      == "I saw [Gap 1: Witness A is withheld.]. / [Gap 2: one paragraph is closed for review.]"
    expect matter.review(1, [1], "withhold").status() == 200
    expected = "I saw [Gap 1: Witness A is withheld.]. / Ms [Gap 2: Witness A is withheld.] left."
    expect matter.eve.reads() == expected

    for _ in 0..2 {
      removed = matter.remove_label(1)
      expect removed.status() == 200
      expect removed.body == matter.get("/passages").json_at("passages.0")
    }

    expect matter.eve.reads() == expected.replace("Witness A", "a name")
    expect not matter.get("/passages").contains("label") and matter.kept_versions() == [1]
  })
}

test "two people with one surname get their own labels once she releases the doubts between them" {
  with_server(() => {
    matter = with_witness("Maria Lopez struck Ana Lopez.")
    expect matter.mark("name", "Ana Lopez", label: "Witness B").status() == 201
    expect matter.doubt_count() == 2
    expect matter.eve.reads() == "[Gap 1: one paragraph is closed for review.]"

    expect matter.review(1, [1, 2], "release").int_at("doubts") == 0
    expect matter.eve.reads()
      == "[Gap 1: Witness A is withheld.] struck [Gap 2: Witness B is withheld.]."
  })
}

test "a gap with several passages has a label only if they all have the same one" {
  with_server(() => {
    matter = with_witness("Intro. / He told Maria Lopez to settle today.")
    expect matter.mark("advice", "He told", "settle", label: "Item 2").status() == 201
    expect matter.withhold_from(2, ["Eve"]).status() == 200
    expect matter.sam.reads() == "Intro. / He told [Gap 1: Witness A is withheld.] to settle today."
    expect matter.eve.reads() == "Intro. / [Gap 1: a few words are withheld.] today."

    expect matter.set_label(1, "Item 2").status() == 200
    expect matter.eve.reads() == "Intro. / [Gap 1: Item 2 is withheld.] today."
  })
}

test "a label that names someone isn't read out to those who mustn't know the name" {
  with_server(() => {
    matter = Matter("Maria Lopez saw Dr Quigley.")
    expect matter.mark("name", "Maria Lopez", withheld_from: ["Eve"]).status() == 201
    label = each("Ms Lopez's doctor", "Lopez Maria", "MariaLopez", "Maria Lopes")
    expect matter.mark("name", "Quigley", label: label).status() == 201
    expect matter.eve.reads() == "[Gap 1: a name is withheld.] saw Dr [Gap 2: a name is withheld.]."
    expect matter.sam.reads() == "Maria Lopez saw Dr [Gap 1: {label} is withheld.]."
    expect matter.get("/passages").text_at("passages.1.label") == label
    expect matter.doubt_count() == 0

    expect matter.set_label(2, "the doctor").status() == 200
    expect matter.eve.reads().ends_with("[Gap 2: the doctor is withheld.].")
  })
}

test "a draft can't change a label, and is out of date once she has" {
  with_server(() => {
    matter = with_witness("I savv Maria Lopez. / It rained.")
    draft = matter.sam.draft()
    expect matter.sam.send(draft.replacing("Witness A", "Witness B")).status() == 422

    expect matter.set_label(1, "Witness C").status() == 200
    expect matter.sam.send(draft).status() == 409
    expect matter.sam.fix("savv", "saw").status() == 200
    expect matter.eve.reads() == "I saw [Gap 1: Witness C is withheld.]. / It rained."
  })
}

test "a label that is set as a draft arrives isn't lost, and only outdates a draft with its notice" {
  with_server(() => {
    matter = with_witness("I savv Maria Lopez.")
    is_sam = each(true, false)
    author = if is_sam { matter.sam } else { matter.kit }
    draft = author.draft().replacing("savv", "saw")
    statuses = simulate(only: [], () => tasks.map_index(2, i => match i {
      0 => matter.set_label(1, "Witness B").status()
      else => author.send(draft).status()
    }))

    expect statuses == [200, 200] or (statuses == [200, 409] and is_sam)
    verb = if statuses[1] == 200 { "saw" } else { "savv" }
    expect matter.eve.reads() == "I {verb} [Gap 1: Witness B is withheld.]."
  })
}

test "today's label outlasts going back, and a restart" {
  with_server(() => {
    matter = with_witness("I saw Maria Lopez. / It rained.")
    expect matter.kit.fix("rained", "snowed").status() == 200
    expect matter.set_label(1, "Witness B").status() == 200
    expect matter.go_back(1, based_on: 2).status() == 200
    expected = "I saw [Gap 1: Witness B is withheld.]. / It rained."
    expect matter.eve.reads() == expected

    kill()
    start([])
    expect matter.eve.reads() == expected
  })
}
