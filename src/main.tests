// These tests run the real server on a simulated network, disk and clock.
import json
import server/access_test { Customer }
import server/request_search
import server/scenarios { Reply, TestClient, anonymous, as_user, day, wait }

with scenarios

fn with_server(scenario: fn()) { scenarios.run(main, scenario) }

fn sign_up(name: Str) -> TestClient {
  as_user(name).with_login(anonymous().post("/join", "name={name}&password={name}+password", :form))
}

fn log_in(name: Str) -> TestClient {
  as_user(name)
    .with_login(anonymous().post("/login", "name={name}&password={name}+password", :form))
}

fn post_document(lawyer: TestClient, text: Str) -> Reply {
  lawyer.post(
    "/documents",
    json.object().put("title", "{lawyer.name}'s case").put("text", text).finish(),
  )
}

test "a document is added once for each idempotency key" {
  with_server(() => {
    ann = sign_up("ann").with_header("idempotency-key", "k")
    first = post_document(ann, "I saw her leave.")
    expect first.status() == 201 and first.int_at("version") == 1
    expect post_document(ann, "I saw her leave.").text_at("id") == first.text_at("id")
  })
}

test "a document needs a signed-in lawyer, and a text within the limit" {
  with_server(() => {
    ann = sign_up("ann")
    expect post_document(anonymous(), "Text").status() == 401
    expect post_document(ann, " \n").status() == 400
    expect post_document(ann, "a".repeat(1_000_001)).status() == 400
  })
}

// Returns the new document's path.
fn add_document(lawyer: TestClient, text: Str) -> Text {
  "/documents/{post_document(lawyer, text).text_at("id")}"
}

test "a lawyer lists, reads and deletes her own documents, and nobody else's" {
  with_server(() => {
    (ann, bo) = (sign_up("ann"), sign_up("bo"))
    path = add_document(ann, "I saw her leave.")
    expect bo.get(path).status() == 404 and bo.delete(path).status() == 404
    expect bo.get("/documents").int_at("documents.size") == 0
    expect ann.get("/documents").text_at("documents.0.title") == "ann's case"
    expect ann.get(path).text_at("text") == "I saw her leave."
    expect ann.delete(path).status() == 204
    expect ann.get(path).status() == 404
  })
}

test "a lawyer can listen to one paragraph" {
  with_server(() => {
    ann = sign_up("ann")
    path = add_document(ann, "One\nline on.\n\nTwo.")
    expect ann.get("{path}/paragraphs/1").body == "One\nline on.\n"
    expect ann.get("{path}/paragraphs/0").status() == 404
    expect ann.get("{path}/paragraphs/3").status() == 404
  })
}

test "an old session needs the password to delete the account" {
  with_server(() => {
    ann = sign_up("ann")
    wait(day)
    expect ann.delete("/me").status() == 403
    expect ann.call("DELETE", "/me", `{"password":"ann password"}`).status() == 204
  })
}

// The next two tests find each route by themselves, and copy the requests that are sent here.
fn set_up_customer(name: Str) -> Customer {
  (owner, spare) = (sign_up(name), log_in(name))
  _ = add_document(owner, "{name} saw Maria Lopez leave.")
  Customer { people: [owner], leavers: [(spare, spare.new_request("POST", "/logout", ""))] }
}

test "each route keeps lawyers apart" {
  set_time_limit(5m)
  access_test.run(with_server, set_up_customer)
}

test "no sequence of requests breaks a rule, panics or gets a 500" (seed: request_search.Seed) {
  request_search.run(with_server, seed, set_up_customer)
}
