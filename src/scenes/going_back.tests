// Going back to an earlier version.
import tasks
import server/scenarios { kill, start }
import ./matter { Draft, Matter, with_server }

with scenarios

test "going back undoes a draft that wiped the text, and its doubt returns with its own version" {
  with_server(() => {
    matter = Matter.withholding("I saw Maria Lopez. / It rained.", "name", "Maria Lopez")
    expect matter.kit.rewrite("Gone.").status() == 200
    doubts = matter.get("/doubts").body
    expect doubts.starts_with("1 doubt to review in version 2.\n\nDoubt 1,")

    restored = matter.go_back(1, based_on: 2)
    expect restored.status() == 200
    expect restored.int_at("version") == 3 and restored.int_at("doubts") == 0
    expect matter.eve.reads() == "I saw [Gap 1: a name is withheld.]. / It rained."

    expect matter.go_back(2, based_on: 3).int_at("version") == 4
    expect matter.text() == "Gone."
    expect matter.eve.reads() == "[Gap 1: one paragraph is closed for review.]"
    expect matter.get("/doubts").body == doubts.replace("version 2", "version 4")
  })
}

test "going back leaves today's passages, readers and links as they are" {
  with_server(() => {
    matter =
      Matter.withholding("I saw Maria Lopez. / He paid $500. / It rained.", "name", "Maria Lopez")
    expect matter.sam.fix("rained", "snowed").status() == 200
    expect matter.mark("amount", "$500").status() == 201
    expect matter.withhold_from(1, ["Sam", "Kit", "Eve"]).status() == 200
    joe = matter.invite("Joe", "client")
    expect matter.withdraw_link("Sam").status() == 204

    expect matter.go_back(1, based_on: 2).int_at("doubts") == 0
    for reader in [matter.eve, joe] {
      expect reader.reads()
        == "I saw [Gap 1: a name is withheld.]. / He paid [Gap 2: an amount is withheld.]. / It rained."
    }

    expect matter.kit.reads() == "I saw [Gap 1: a name is withheld.]. / He paid $500. / It rained."
    expect matter.sam.get().status() == 404
  })
}

test "a passage that was marked since a version is carried back into it as by a correction" {
  with_server(() => {
    matter = Matter("Intro. / He met Dr. Qvxqlcv at noon.")
    expect matter.correct(1, "Intro. / He met Dr. Quigley at noon.").status() == 200
    expect matter.mark("name", "Quigley").status() == 201
    expect matter.go_back(1, based_on: 2).int_at("doubts") == 1
    expect matter.eve.reads() == "Intro. / [Gap 1: one paragraph is closed for review.]"
  })
}

test "going back looks in the earlier text for a wording that was gained since" {
  with_server(() => {
    text = "He met Dr. Lopez at noon. / Quigley rang."
    matter = Matter.withholding(text, "name", "Lopez")
    expect matter.correct(1, text.replace("Lopez", "Quigley")).int_at("doubts") == 1
    expect matter.review(2, [1], "withhold").status() == 200
    expect matter.go_back(1, based_on: 2).int_at("doubts") == 0
    expect matter.eve.reads()
      == "He met Dr. [Gap 1: a name is withheld.] at noon. / [Gap 2: a name is withheld.] rang."
  })
}

test "going back brings back a doubt that was released since, but not a lifted passage" {
  with_server(() => {
    matter = Matter("I saw Ann Brown. / He wore a brown coat. / It rained.")
    expect matter.mark("name", "Ann Brown").int_at("doubts") == 1
    expect matter.kit.fix("rained", "snowed").status() == 200
    expect matter.review(2, [1], "release").int_at("doubts") == 0

    expect matter.go_back(1, based_on: 2).int_at("doubts") == 1
    expect matter.get("/doubts").body.contains("Doubt 1, in paragraph 2,")
    expect matter.eve.reads()
      == "I saw [Gap 1: a name is withheld.]. / [Gap 2: one paragraph is closed for review.] / It rained."

    expect matter.delete("/passages/1").status() == 204
    expect matter.go_back(2, based_on: 3).int_at("doubts") == 0
    expect matter.eve.reads() == "I saw Ann Brown. / He wore a brown coat. / It snowed."
  })
}

test "her list doesn't say that a guess is open to its author once going back has withheld it" {
  with_server(() => {
    matter = Matter.withholding("I saw Lopez. / It rainde.", "name", "Lopez")
    expect matter.sam.fix("rainde.", "rainde. / Ask Lopez.").status() == 200
    expect matter.get("/doubts").contains("Closed to Eve. Still open to Sam, who typed it.")

    expect matter.kit.fix("rainde", "rained").status() == 200
    expect matter.review(3, [1], "withhold").status() == 200
    expect matter.go_back(2, based_on: 3).status() == 200
    expect matter.eve.reads().ends_with("[Gap 2: one paragraph is closed for review.]")
    expect matter.sam.reads().ends_with("Ask [Gap 2: a name is withheld.].")
    expect matter.get("/doubts").body
      .ends_with("Doubt 1, in paragraph 3, about Secret. \"Lopez\" repeats it. Closed to Eve.\n")
  })
}

test "going back looks for the version before it sees that the request is out of date" {
  with_server(() => {
    matter = Matter("It ralned.")
    expect matter.correct(1, "It rained.").int_at("version") == 2
    expect matter.go_back(9, based_on: 1).status() == 404
    expect matter.go_back(2, based_on: 1).status() == 409
  })
}

fn newest_from(current: Int) -> List<Int> { List.filled_by(20, i => current - i) }

test "she can go back to Kit's version after a long run of Sam's drafts" {
  with_server(() => {
    matter = Matter("Text 1.")
    for number in 2..=27 {
      author = if number == 2 { matter.kit } else { matter.sam }
      expect author.fix("{number - 1}", "{number}").status() == 200
    }

    expect matter.kept_versions() == newest_from(27) + [2, 1]
    expect matter.get("?version=7").status() == 404
    expect matter.go_back(7, based_on: 27).status() == 404
    expect matter.go_back(27, based_on: 27).status() == 422
    expect matter.go_back(2, based_on: 26).status() == 409
    expect matter.as_stranger().go_back(2, based_on: 27).status() == 404
    expect matter.go_back(2, based_on: 27).status() == 200

    expect matter.kept_versions() == newest_from(28) + [2, 1]
    listed = matter.get("/versions")
    expect listed.int_at("versions.0.restored_from") == 2
    expect not listed.json_at("versions.0").contains("corrected_by")
    kill()
    start([])
    expect matter.get("/versions").body == listed.body

    expect matter.sam.fix("2", "29").status() == 200
    expect not matter.get("/versions").json_at("versions.0").contains("restored_from")
    expect matter.get("/versions").json_at("versions.1") == listed.json_at("versions.0")
  })
}

test "if she goes back as a draft and a mark arrive, one version is saved, and the mark isn't lost" {
  with_server(() => {
    matter = Matter("I savv Maria go.")
    based_on = matter.kit.fix("savv", "saw").text_at("based_on")
    statuses = simulate(only: [], () => tasks.map_index(3, i => match i {
      0 => matter.go_back(1, based_on: 2).status()
      1 => matter.kit.send(Draft { based_on, text: "I saw Maria run." }).status()
      else => matter.mark("name", "Maria").status()
    }))

    expect statuses is [200, 409, 201] | [409, 200, 201]
    expected = if statuses[0] == 200 { "I savv Maria go." } else { "I saw Maria run." }
    expect matter.eve.reads() == expected.replace("Maria", "[Gap 1: a name is withheld.]")
    expect matter.kept_versions() == [3, 2, 1]
  })
}

test "whatever fails, going back makes one version, and keeps the one that it replaces" {
  with_server(() => {
    matter = Matter("Maria left.")
    expect matter.kit.fix("Maria left", "Gone").status() == 200
    reply = simulate(() => matter.retrying().go_back(1, based_on: 2))
    if reply.end is :status(200) { expect matter.eve.reads() == "Maria left." }

    expect matter.retrying().go_back(1, based_on: 2).int_at("version") == 3
    expect matter.kept_versions() == [3, 2, 1]
    expect matter.get("?version=2").text_at("text") == "Gone."
  })
}
