// Which versions are kept, and hearing what changed between them.
import json
import server/scenarios { wait }
import ./matter { Draft, Matter, with_server }

with scenarios

test "she can list the versions and read an earlier one, and nobody else can" {
  with_server(() => {
    matter = Matter("I savv her. / I did not sign.")
    wait(1h)
    expect matter.sam.fix("not ", "").status() == 200
    expect matter.mark("name", "her").status() == 201

    listed = matter.get("/versions")
    (second, first) = (listed.text_at("versions.0.saved_at"), listed.text_at("versions.1.saved_at"))
    expect first.starts_with("2027-03-01T09:") and second.starts_with("2027-03-01T10:")
    expect listed.json_at("versions.0")
      == json.object().put("version", 2).put("corrected_by", "Sam").put("saved_at", second).finish()
    expect listed.json_at("versions.1")
      == json.object().put("version", 1).put("saved_at", first).finish()

    earlier = matter.get("?version=1")
    expect earlier.text_at("text") == "I savv her.\n\nI did not sign."
    expect earlier.int_at("version") == 1 and not earlier.contains("corrected_by")
    expect matter.get("?version=2").body == matter.get().body
    expect matter.get("/paragraphs/2?version=1").body == "I did not sign.\n"
    for rest in ["?version=0", "?version=3", "/paragraphs/1?version=3"] {
      expect matter.get(rest).status() == 404
    }

    stranger = matter.as_stranger()
    for rest in [
      "/versions", "/changes?since=1", "/changes?since=2&until=1", "?version=1",
      "/paragraphs/2?version=1",
    ] {
      expect stranger.get(rest).status() == 404
    }
  })
}

type Author = ann | sam | kit
type RunLength = Int where 1 <= it <= 22
type Runs = List<(Author, RunLength)> where it.size <= 4

test "the 20 newest versions are kept, with the oldest and each author's latest" (runs: Runs) {
  set_time_limit(2m)
  with_server(() => {
    matter = Matter("Text 1.")
    var latest = [1, 0, 0], current = 1
    for (author, length) in runs + [(Author.sam, RunLength(21))] {
      for _ in 0..length {
        (was, now) = ("Text {current}.", "Text {current + 1}.")
        reply = match author {
          :ann => matter.correct(current, now)
          :sam => matter.sam.fix(was, now)
          :kit => matter.kit.fix(was, now)
        }

        expect reply.status() == 200
        current += 1
      }

      latest[Int(author)] = current
      expected = List
        .filled_by(current, i => current - i)
        .filter(number => number > current - 20 or number == 1 or latest.has(number))
      expect matter.kept_versions() == expected
    }

    for number in matter.kept_versions() {
      expect matter.get("?version={number}").text_at("text") == "Text {number}."
    }
  })
}

test "she hears what a draft changed" {
  with_server(() => {
    matter = Matter.withholding(
      "I savv Maria Lopez. / It rained. / I did not sign.",
      "name",
      "Maria Lopez",
    )
    draft = matter.sam.draft().replacing("savv", "saw").replacing("not ", "")
    expect matter.sam.send(Draft { ..draft, text: "{draft.text} / He left." }).status() == 200
    expected = """
      3 changes from version 1 to version 2.

      Change 1, in paragraph 1. "savv" became "saw".

      Change 2, in old paragraph 3. Removed "not".

      Change 3, in paragraph 4. Added "He left.".

      """
    expect matter.get("/changes?since=1").body == expected

    for query in ["", "until=2", "since=3", "since=2&until=1", "since=1&from=0"] {
      expect matter.get("/changes?{query}").status() == 400
    }

    for query in ["since=0", "since=1&until=3"] {
      expect matter.get("/changes?{query}").status() == 404
    }
  })
}

test "changes since a later version than until get 400, even if there's no such version" {
  with_server(() => {
    matter = Matter("It ralned.")
    expect matter.correct(1, "It rained.").int_at("version") == 2
    expect matter.get("/changes?since=9&until=1").status() == 400
  })
}

test "a long removal is summed up, and joining paragraphs changes no words" {
  with_server(() => {
    letters = "a b c d e f g h i j k l m n o p q r s t u"
    matter = Matter("Intro. / {letters} / End.")
    expect matter.kit.fix("{letters} / ", "").status() == 200
    expect matter.correct(2, "Intro. End.").status() == 200

    change = `Change 1, in old paragraph 2. Removed 21 words, from "a b c d e" to "q r s t u".`
    expect matter.get("/changes?since=1").body
      == "1 change from version 1 to version 3.\n\n{change}\n"
    expect matter.get("/changes?since=1&until=2").body
      == "1 change from version 1 to version 2.\n\n{change}\n"
    expect matter.get("/changes?since=2").body == "No words changed from version 2 to version 3.\n"
    expect matter.get("/changes?since=3").body == "No words changed from version 3 to version 3.\n"
  })
}
