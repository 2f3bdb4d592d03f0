// Who may send a draft, what it tells them, and how it fares among other requests and faults.
import json
import tasks
import server/scenarios { anonymous, day, wait }
import server/two_worlds
import ./matter { Draft, Matter, Visitor, with_server }

with scenarios

fn Visitor.retrying(self) -> Visitor {
  Visitor { ..self, client: @client.with_header("idempotency-key", "a key that is long enough") }
}

test "only an assistant with a live link can correct the text" {
  with_server(() => {
    matter = Matter("I savv Marla go.")
    other = matter.invite("Joe", each("client", "expert"))
    expect matter.mark("name", "Marla", withheld_from: none).status() == 201
    expect matter.sam.fix("a name", "Maria").text_at("error") == "gaps_changed"
    based_on = matter.sam.fix("savv", "saw").text_at("based_on")
    expect matter.text() == "I saw Marla go." and matter.get().text_at("corrected_by") == "Sam"

    next = Draft { based_on, text: matter.sam.reads().replace("go", "leave") }
    expect other.get("/draft").status() == 403 and other.send(next).status() == 403
    wait(day)
    expect matter.sam.send(next).status() == 404
    expect matter.get().int_at("version") == 2
  })
}

test "an assistant can note a gap in a recording, but can't add a notice" {
  with_server(() => {
    matter =
      Matter.withholding("I saw Maria Lopez. / [Gap in tape] It rained.", "name", "Maria Lopez")
    noted = "It rained. [Gap in recording]"
    expect matter.sam.fix("[Gap in tape] It rained.", noted).status() == 200
    expect matter.eve.reads() == "I saw [Gap 1: a name is withheld.]. / {noted}"
    expect matter.text() == "I saw Maria Lopez. / {noted}"

    expect matter.sam.fix(noted, "{noted} [Gap 2: a name is withheld.]").status() == 422
    (wrong, right) = each((" [Gap in recording]", ""), ("I saw", "[Gap in tape] I saw"))
    expect matter.sam.fix(wrong, right).status() == 200
  })
}

// This runs in two worlds, with a different name in each. Sam guesses the same name in both, and
// the test fails if he's sent anything different, by these or by any other requests.
test "an assistant can't tell which name is withheld" {
  two_worlds.run(with_server, worlds => {
    matter = Matter("I saw Marta go.")
    expect matter.mark("name", "Marta", withheld_from: none).status() == 201
    _ = worlds.secretly_either(
      owner: matter.lawyer,
      outsiders: [matter.sam.client],
      () => matter.correct(1, "I saw Maria go."),
      () => matter.correct(1, "I saw Bertha go."),
    )
    expect matter.sam.fix("go.", "go. / Was it Maria or Mario?").status() == 200
    expect matter.sam.reads() == "I saw [Gap 1: a name is withheld.] go. / Was it Maria or Mario?"
    link = matter.sam.link
    worlds.also_get(["{link}/search?q=Maria", "{link}/search?q=Bertha", "{link}/draft"])
  })
}

test "one address may send 600 drafts at once, and no more" {
  with_server(() => {
    (sam, stale) = (Matter("I saw her go.").sam, Draft { based_on: "stale", text: "A guess." })
    for _ in 0..600 { expect sam.send(stale).status() == 409 }

    expect sam.send(stale).status() == 429
  })
}

test "of two drafts that are sent at once, one is saved, and a new restriction isn't lost" {
  with_server(() => {
    matter = Matter("I savv Maria go.")
    based_on = matter.sam.draft().based_on
    texts = ["I saw Maria go.", "Then I saw Maria go."]
    statuses = simulate(only: [], () => tasks.map_index(3, i => match i {
      0 => matter.sam.send(Draft { based_on, text: texts[0] }).status()
      1 => matter.kit.send(Draft { based_on, text: texts[1] }).status()
      else => matter.mark("name", "Maria", withheld_from: none).status()
    }))

    expect statuses is [200, 409, 201] | [409, 200, 201] | [409, 409, 201]
    expected = if statuses.find(200) is some(winner) { texts[winner] } else { "I savv Maria go." }
    expect matter.text() == expected
    expect matter.sam.reads() == expected.replace("Maria", "[Gap 1: a name is withheld.]")
  })
}

test "a draft that is sent as its link is withdrawn doesn't bring the link back" {
  with_server(() => {
    matter = Matter("I savv her go.")
    draft = matter.sam.draft().replacing("savv", "saw")
    statuses = simulate(only: [], () => tasks.map_index(2, i => match i {
      0 => matter.sam.send(draft).status()
      else => matter.withdraw_link("Sam").status()
    }))

    expect statuses is [200, 204] | [404, 204]
    expect matter.get().int_at("version") == if statuses[0] == 200 { 2 } else { 1 }
    expect matter.sam.get().status() == 404
  })
}

test "a draft isn't saved if its link expires while it's being sent" {
  with_server(() => {
    matter = Matter("I savv her go.")
    draft = matter.sam.draft().replacing("savv", "saw")
    wait(day - 10s)
    (sending, status, version) = each((5s, 200, 2), (20s, 404, 1))
    sam = Visitor { ..matter.sam, client: anonymous().with_slow_body(sending) }
    expect sam.send(draft).status() == status
    expect matter.get().int_at("version") == version
  })
}

test "a saved draft that is resent after its link has ended changes nothing, and shows no text" {
  with_server(() => {
    matter = Matter("I savv her go.")
    (sam, draft) = (matter.sam.retrying(), matter.sam.draft().replacing("savv", "saw"))
    wait(day - 1m)
    first = sam.send(draft)
    expect first.body == json.object().put("based_on", first.text_at("based_on")).finish()
    expect matter.correct(2, "I saw her leave.").status() == 200

    match each(0..3) {
      0 => expect matter.issue_link("Sam").status() == 200
      1 => expect matter.withdraw_link("Sam").status() == 204
      else => wait(1m)
    }

    stored = matter.get().body
    expect sam.send(draft).body == first.body
    expect sam.send(draft.replacing("her", "him")).text_at("error") == "key_reused"
    expect matter.get().body == stored
  })
}

test "whatever fails, a correction is saved with its restrictions or not at all" {
  with_server(() => {
    matter = Matter.withholding("Maria left.", "name", "Maria")
    (sam, fetched) = (matter.sam.retrying(), matter.sam.draft())
    draft = Draft { ..fetched, text: "At noon {fetched.text}" }
    reply = simulate(() => sam.send(draft))
    shown = matter.sam.reads()
    expect shown == draft.text or (reply.end is not :status(200) and shown == fetched.text)

    expect sam.send(draft).status() == 200
    expect matter.text() == "At noon Maria left." and matter.get().int_at("version") == 2
  })
}
