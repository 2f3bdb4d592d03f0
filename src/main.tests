// These tests run the real server on a simulated network, disk and clock.
import json
import tasks
import server/access_test { Customer }
import server/request_search
import server/scenarios {
  Reply, TestClient, anonymous, as_user, checkpoint, count_writes_containing, day, kill, start,
  start_command, wait,
}

with scenarios

fn with_server(scenario: fn()) { scenarios.run(main, scenario) }

fn sign_up(name: Str) -> TestClient {
  as_user(name).with_login(anonymous().post("/join", "name={name}&password={name}+password", :form))
}

fn log_in(name: Str) -> TestClient {
  as_user(name)
    .with_login(anonymous().post("/login", "name={name}&password={name}+password", :form))
}

fn post_document(lawyer: TestClient, text: Str) -> Reply {
  lawyer.post(
    "/documents",
    json.object().put("title", "{lawyer.name}'s case").put("text", text).finish(),
  )
}

// Returns the new document's path.
fn add_document(lawyer: TestClient, text: Str) -> Text {
  "/documents/{post_document(lawyer, text).text_at("id")}"
}

fn issue_link(lawyer: TestClient, path: Str, name: Str, lasting: Duration) -> Reply {
  body = json.object().put("expires_at", "{Clock.now() + lasting}").finish()
  lawyer.put("{path}/readers/{name.percent_encode()}/link", body)
}

fn add_reader(lawyer: TestClient, path: Str, name: Str, role: Str) -> Reply {
  lawyer.post("{path}/readers", json.object().put("name", name).put("role", role).finish())
}

// Adds a reader, and returns a link that lasts a day.
fn invite(lawyer: TestClient, path: Str, name: Str, role: Str = "assistant") -> Text {
  expect add_reader(lawyer, path, name, role).status() == 201
  issue_link(lawyer, path, name, day).text_at("link")
}

// Withholds a name from everyone.
fn mark_name(lawyer: TestClient, path: Str, quote: Str) -> Reply {
  at = json.object().put("quote", quote)
  lawyer.post(
    "{path}/passages",
    json.object().put("name", "Witness").put("kind", "name").object("at", at).finish(),
  )
}

fn correct(lawyer: TestClient, path: Str, based_on: Int, text: Str) -> Reply {
  lawyer.put("{path}/text", json.object().put("based_on", based_on).put("text", text).finish())
}

// Fetches a draft, and sends it back with one thing replaced.
fn fix(assistant: TestClient, link: Str, wrong: Str, right: Str) -> Reply {
  fetched = assistant.get("{link}/draft")
  send_draft(
    assistant,
    link,
    fetched.text_at("based_on"),
    fetched.text_at("text").replace(wrong, right),
  )
}

fn send_draft(assistant: TestClient, link: Str, based_on: Str, text: Str) -> Reply {
  assistant.put("{link}/draft", json.object().put("based_on", based_on).put("text", text).finish())
}

// Ann's document, and the links of the assistants Sam and Kit and the expert Eve.
data Matter { ann: TestClient, path: Text, sam: Text, kit: Text, eve: Text }

fn Matter.new(text: Str) -> Matter {
  ann = sign_up("ann")
  path = add_document(ann, text)
  (sam, kit) = (invite(ann, path, "Sam"), invite(ann, path, "Kit"))
  Matter { eve: invite(ann, path, "Eve", "expert"), ann, path, sam, kit }
}

// Withholds a passage from Sam and Eve.
fn Matter.mark(
  self,
  kind: Str,
  quote: Str,
  through: Str? = none,
  version: Int? = none,
  label: Str? = none,
) -> Reply {
  var at = json.object().put("quote", quote)
  if through is some(closing) { at = at.put("through", closing) }

  var new = json.object().put("name", "Secret").put("kind", kind).object("at", at)
  if version is some(heard) { new = new.put("version", heard) }
  if label is some(given) { new = new.put("label", given) }
  @ann.post("{@path}/passages", new.put("withheld_from", ["Sam", "Eve"]).finish())
}

fn Matter.doubt_count(self) -> Int { @ann.get("/documents").int_at("documents.0.doubts") }

fn Matter.get(self, rest: Str) -> Reply { @ann.get("{@path}{rest}") }

fn Matter.kept_versions(self) -> List<Int> {
  listed = @get("/versions")
  List.filled_by(listed.int_at("versions.size"), i => listed.int_at("versions.{i}.version"))
}

fn Matter.go_back(self, number: Int, based_on: Int) -> Reply {
  @ann.post("{@path}/versions/{number}/restore", json.object().put("based_on", based_on).finish())
}

fn Matter.review(self, version: Int, doubt: Int, decision: Str) -> Reply {
  body = json.object().put("version", version).put("doubts", [doubt]).put("decision", decision)
  @ann.post("{@path}/reviews", body.finish())
}

// What a link shows, with " / " between its paragraphs.
fn shown_at(link: Str) -> Text { anonymous().get(link).body.replace("\n\n", " / ") }

const join_code = "correct-horse-battery"

fn join(name: Str, code: Str?) -> Reply {
  login = json.object().put("name", name).put("password", "{name} password")
  body = if code is some(given) { login.put("code", given) } else { login }
  anonymous().post("/join", body.finish())
}

test "once a join code is set a new account needs it, and existing accounts and links don't" {
  with_server(() => {
    ann = sign_up("ann")
    path = add_document(ann, "I saw her leave.")
    link = invite(ann, path, "Sam")
    since = checkpoint()
    start(["JOIN_CODE={join_code}"])

    refusals = [join("bob", none), join("bob", "correct-horse"), join("ann", "correct-horse")]
    expect refusals.all(reply => reply.status() == 403 and reply.body == refusals[0].body)
    joined = join("bob", join_code)
    expect post_document(as_user("bob").with_login(joined), "A note.").status() == 201
    expect join("ann", join_code).status() == 409

    expect log_in("ann").get(path).status() == 200
    expect anonymous().get(link).body == "I saw her leave."
    expect not joined.contains(join_code) and not refusals[0].contains(join_code)
    expect since.places_reached(join_code).is_empty() and count_writes_containing(join_code) == 0
  })
}

test "only the very code makes an account, however the request is put" {
  code = "sixteen é letter"
  scenarios.run(main, settings: ["JOIN_CODE={code}"], () => {
    for wrong in ["", code.upper_ascii(), "{code} ", "{code}\0", code.repeat(2)] {
      expect join("bob", wrong).status() == 403
    }

    for value in ["null", "16", "true", `["sixteen é letter"]`, "\{"] {
      body = `{"name":"bob","password":"bob password","code":` + "{value}\}"
      expect anonymous().post("/join", body).status() == 403
    }

    form = "name=bob&password=bob+password"
    expect anonymous().post("/join?code={code.percent_encode()}", form, :form).status() == 403
    expect anonymous().post("/login", form, :form).status() == 401
    expect anonymous().post("/join", "{form}&code={code.percent_encode()}", :form).status() == 200
  })
}

test "with no join code set, anyone may join, whatever code they send" {
  with_server(() => { expect join("bob", each("wrong", "\0")).status() == 200 })
}

test "the server doesn't start with a join code of under 16 characters, and doesn't repeat it" {
  scenarios.run(main, autostart: false, () => {
    code = each("short", "fifteen-letters", "é".repeat(15), "")
    since = checkpoint()
    server = start_command("JOIN_CODE={code} PORT=8090")
    expect server.wait_for_exit(10s) == 2
    expect server.stderr().contains("JOIN_CODE")
    expect code.is_empty() or not (since.was_logged(code) or server.stdout().contains(code))
  })
}

test "an old session needs the password to delete the account" {
  with_server(() => {
    ann = sign_up("ann")
    wait(day)
    expect ann.delete("/me").status() == 403
    expect ann.call("DELETE", "/me", `{"password":"ann password"}`).status() == 204
  })
}

// The next two tests find each route by themselves, and copy the requests that are sent here.
fn set_up_customer(name: Str) -> Customer {
  (owner, spare) = (sign_up(name), log_in(name))
  path = add_document(owner, "{name} saw Maria Lopez leave.\n\nMs Lopez rang.\n\nMarta came.")
  link = invite(owner, path, "Sam")
  expect mark_name(owner, path, "Maria Lopez").status() == 201
  expect owner.put("{path}/passages/1/withheld-from", `{"readers":["Sam"]}`).status() == 200
  expect owner.put("{path}/passages/1/label", `{"label":"Witness A"}`).status() == 200
  review = `{"version":1,"doubts":[1],"decision":"withhold","at":{"quote":"Ms","through":"Lopez","paragraph":2}}`
  expect owner.post("{path}/reviews", review).status() == 200
  expect owner.post("{path}/reviews", `{"version":1,"doubts":[2],"decision":"release"}`).status()
    == 200
  long =
    `{"name":"Sighting","label":"Item 2","at":{"quote":"Maria","through":"leave","paragraph":1}}`
  expect owner.post("{path}/passages", long).status() == 201
  expect fix(owner, link, "came", "arrived").status() == 200
  expect owner.get("{link}/search?q=saw").int_at("count") == 1
  expect owner.get("{path}/changes?since=1").status() == 200
  expect owner.get("{path}?version=1").status() == 200
  expect owner.post("{path}/versions/1/restore", `{"based_on":2}`).status() == 200
  Customer { people: [owner], leavers: [(spare, spare.new_request("POST", "/logout", ""))] }
}

test "each route keeps lawyers apart" {
  set_time_limit(5m)

  // A link works for whoever has it.
  access_test.run(with_server, set_up_customer, [
    :shared_input("/shared/*", "token"),
    :outlives_removal("/shared/*"),
  ])
}

test "no sequence of requests breaks a rule, panics or gets a 500" (seed: request_search.Seed) {
  set_time_limit(5m)
  request_search.run(with_server, seed, set_up_customer)
}
