// Marking passages, and what that hides from reading and from search.
import tasks
import server/scenarios { day, wait }
import ./matter { Matter, with_server }

with scenarios

test "a lawyer marks a passage, changes who may read it, and lifts it" {
  with_server(() => {
    matter = Matter("May left. / We may call.")
    expect matter.mark("name", "June").status() == 422
    marked = matter.mark("name", "May", withheld_from: none)
    expect marked.status() == 201 and marked.json_at("withheld_from") == `["Sam","Kit","Eve"]`
    expect marked.json_at("places.1") == `{"number":2,"paragraph":2,"text":"may"}`

    expect matter.delete("/passages/1/places/2").status() == 200
    expect matter.withhold_from(1, ["Sam"]).status() == 200
    expect matter.sam.reads() == "[Gap 1: a name is withheld.] left. / We may call."
    expect matter.kit.reads() == "May left. / We may call."
    expect matter.get("/readers/Sam/preview").body == matter.sam.get().body

    expect matter.delete("/passages/1").status() == 204
    expect matter.sam.reads() == matter.kit.reads()
  })
}

test "a long passage ends at the first copy of its closing words" {
  with_server(() => {
    matter = Matter("I advised her to settle. She admitted it, so she has to settle.")
    expect matter.mark("advice", "I advised", "to settle").status() == 201
    expect matter.eve.reads()
      == "[Gap 1: legal advice is withheld.]. She admitted it, so she has to settle."
  })
}

test "a search numbers the paragraphs of the reader's own text" {
  with_server(() => {
    matter = Matter("One. / Our claim is weak. / She should settle. / It rained.")
    expect matter.mark("advice", "Our claim", "settle.").status() == 201
    expect matter.eve.search("rained").body
      == `{"count":1,"matches":[{"paragraph":3,"excerpt":"It rained"}]}`
    expect matter.kit.search("rained").int_at("matches.0.paragraph") == 4
  })
}

test "a search for a withheld word is answered as one for a word that isn't there" {
  with_server(() => {
    matter = Matter("I saw Maria leave.")
    client = matter.invite("Joe", "client")
    expect matter.mark("name", "Maria", withheld_from: none).status() == 201
    expect client.count("leave") == 1
    expect client.search("Maria").body == client.search("Julia").body

    wait(day)
    expect client.search("leave").status() == 404
  })
}

const advice = "Intro. / Counsel said to settle. The claim was weak."
const reworded = "Intro. / Counsel said the claim was weak, and to settle. The claim was weak."

test "a mark that names a version is refused once the text has been corrected" {
  with_server(() => {
    matter = Matter(advice)
    expect matter.kit.fix(advice, reworded).status() == 200
    refused = matter.mark("advice", "Counsel said", "was weak", version: 1)
    expect refused.status() == 409 and refused.text_at("error") == "out_of_date"
    expect matter.passage_count() == 0

    expect matter.mark("advice", "Counsel said", "settle", version: 2).status() == 201
    expect matter.eve.reads() == "Intro. / [Gap 1: legal advice is withheld.]. The claim was weak."
  })
}

test "a mark and a draft that are sent at once never leave the mark on another version's text" {
  with_server(() => {
    matter = Matter(advice)
    draft = matter.kit.draft().replacing(advice, reworded)
    statuses = simulate(only: [], () => tasks.map_index(2, i => match i {
      0 => matter.mark("advice", "Counsel said", "was weak", version: 1).status()
      else => matter.kit.send(draft).status()
    }))

    expect statuses is [201, 200] | [409, 200]
    expect matter.eve.reads()
      == if statuses[0] == 201 { "Intro. / [Gap 1: legal advice is withheld.]." } else { reworded }
  })
}

test "passages that are marked while a link is withdrawn are all saved, and the link stays dead" {
  with_server(() => {
    names = ["Maria", "Chen", "Abdul"]
    matter = Matter(names.join(" met "))
    statuses = simulate(only: [], () => tasks.map_index(4, i => match i {
      3 => matter.withdraw_link("Sam").status()
      else => matter.mark("name", names[i]).status()
    }))

    expect statuses == [201, 201, 201, 204]
    expect matter.passage_count() == 3
    expect matter.sam.get().status() == 404
  })
}

// This runs many times, with a crash, a power loss, a full disk or a failed sync at each write.
test "whatever fails, an acknowledged restriction is saved, and a retry doesn't mark it twice" {
  with_server(() => {
    matter = Matter("I saw Maria leave.")
    reply = simulate(() => matter.retrying().mark("name", "Maria"))
    if reply.end is :status(201) { expect not matter.sam.get().contains("Maria") }

    expect matter.retrying().mark("name", "Maria").status() == 201
    expect matter.passage_count() == 1
  })
}
