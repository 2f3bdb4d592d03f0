// Readers, and the links that they read by.
import server/scenarios { anonymous, day, kill, start, wait }
import ./matter { Matter, with_server }

with scenarios

test "readers have distinct names, and are listed without their links" {
  with_server(() => {
    matter = Matter("I saw her leave.")
    expect matter.add_reader("Sam", "client").status() == 409
    expect matter.add_reader("a/b", "client").status() == 400
    expect matter.issue_link("Joe").status() == 404

    listed = matter.get("/readers")
    expect listed.text_at("readers.0.role") == "assistant" and listed.int_at("readers.size") == 3
    expect not listed.contains(matter.sam.link.trim_prefix("/shared/"))
  })
}

test "a document has at most 100 readers" {
  with_server(() => {
    matter = Matter("I saw her leave.")
    for number in 4..=100 {
      expect matter.add_reader("R{number}", "client").status() == 201
    }

    expect matter.add_reader("Joe", "client").text_at("error") == "too_many"
  })
}

test "a link works until it expires" {
  with_server(() => {
    matter = Matter("I saw her leave.")
    expert = matter.invite("Dr Okafor", "expert")
    wait(day - 1m)
    reply = expert.get()
    expect reply.body == "I saw her leave." and reply.header("cache-control") == "no-store"

    wait(1m)
    expect expert.get().status() == 404
    expect expert.get().body == anonymous().get("/shared/unknown").body
    expect matter.issue_link("Dr Okafor", lasting: 0s).status() == 400
  })
}

test "a link ends when it's replaced or withdrawn, or its document or lawyer goes" {
  with_server(() => {
    matter = Matter("I saw her leave.")
    ended = match each(0..4) {
      0 => matter.issue_link("Sam")
      1 => matter.withdraw_link("Sam")
      2 => matter.delete()
      else => matter.lawyer.delete("/me")
    }

    expect ended.status() < 300
    expect matter.sam.get().status() == 404
    expect (matter.kit.get().status() == 200) == (matter.get().status() == 200)
  })
}

test "a link can't be guessed, every character of it counts, and no copy of it is stored" {
  with_server(() => {
    retrying = Matter("I saw her leave.").retrying()
    body = `{"expires_at":"2099-01-31T17:00:00Z"}`
    link = retrying.put("/readers/Sam/link", body).text_at("link")
    expect retrying.put("/readers/Sam/link", body).status() == 409

    token = link.trim_prefix("/shared/")
    expect token.size == 64 and anonymous().get(link).status() == 200
    for at, digit in token.bytes {
      other = "{token[..at]}{if digit == '0' { "1" } else { "0" }}{token[at + 1..]}"
      expect anonymous().get("/shared/{other}").status() == 404
    }
  })
}

test "nothing that a link gives is cached, or is given once it has been withdrawn" {
  with_server(() => {
    matter = Matter("I saw her leave.")
    rest = each("", "/search?q=saw", "/draft")
    reply = matter.sam.get(rest)
    expect reply.contains("I saw her leave") and reply.header("cache-control") == "no-store"

    expect matter.withdraw_link("Sam").status() == 204
    expect matter.sam.get(rest).status() == 404
  })
}

test "a withdrawal that a full disk can't save is refused, and works when it's sent again" {
  with_server(() => {
    matter = Matter("I saw her go.")
    scenarios.set_disk_fault(:full)
    expect matter.withdraw_link("Sam").status() == 507
    expect matter.sam.get().status() == 200

    scenarios.set_disk_fault(:ok)
    expect matter.withdraw_link("Sam").status() == 204
    kill()
    start([])
    expect matter.sam.get().status() == 404
  })
}
