// Adding, listing, reading and deleting documents.
import server/scenarios { anonymous }
import ./matter { Matter, post_document, sign_up, with_server }

with scenarios

test "a document is added once for each idempotency key" {
  with_server(() => {
    ann = sign_up("ann").with_header("idempotency-key", "k")
    first = post_document(ann, "I saw her leave.")
    expect first.status() == 201 and first.int_at("version") == 1
    expect post_document(ann, "I saw her leave.").text_at("id") == first.text_at("id")
  })
}

test "a document needs a signed-in lawyer, and a text within the limit" {
  with_server(() => {
    ann = sign_up("ann")
    expect post_document(anonymous(), "Text").status() == 401
    expect post_document(ann, " \n").status() == 400
    expect post_document(ann, "a".repeat(1_000_001)).status() == 400
  })
}

test "a lawyer lists, reads and deletes her own documents, and nobody else's" {
  with_server(() => {
    matter = Matter("I saw her leave.")
    stranger = matter.as_stranger()
    expect stranger.get().status() == 404 and stranger.delete().status() == 404
    expect stranger.lawyer.get("/documents").int_at("documents.size") == 0
    expect matter.lawyer.get("/documents").text_at("documents.0.title") == "ann's case"
    expect matter.text() == "I saw her leave."
    expect matter.delete().status() == 204
    expect matter.get().status() == 404
  })
}

test "documents are listed a page at a time, with 1 to 200 on a page" {
  with_server(() => {
    ann = sign_up("ann")
    ids = ["One.", "Two.", "Three."].map(text => post_document(ann, text).text_at("id"))
    first = ann.get("/documents?limit=2")
    second = ann.get("/documents?limit=2&from={first.text_at("next").percent_encode()}")
    expect first.int_at("documents.size") == 2 and second.int_at("documents.size") == 1
    expect not second.contains(`"next"`)

    listed = [
      first.text_at("documents.0.id"),
      first.text_at("documents.1.id"),
      second.text_at("documents.0.id"),
    ]
    expect listed.sorted() == ids.sorted()
    for (limit, status) in [(200, 200), (0, 400), (201, 400)] {
      expect ann.get("/documents?limit={limit}").status() == status
    }
  })
}

test "a lawyer can listen to one paragraph" {
  with_server(() => {
    matter = Matter("One\nline on. / Two.")
    expect matter.get("/paragraphs/1").body == "One\nline on.\n"
    expect matter.get("/paragraphs/0").status() == 404
    expect matter.get("/paragraphs/3").status() == 404
  })
}
