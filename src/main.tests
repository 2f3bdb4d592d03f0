// These tests run the real server on a simulated network, disk and clock.
import json
import tasks
import server/access_test { Customer }
import server/request_search
import server/scenarios {
  Reply, TestClient, anonymous, as_user, checkpoint, count_writes_containing, day, kill, start,
  start_command, wait,
}
import ./examples { parted }

with scenarios

fn with_server(scenario: fn()) { scenarios.run(main, scenario) }

fn sign_up(name: Str) -> TestClient {
  as_user(name).with_login(anonymous().post("/join", "name={name}&password={name}+password", :form))
}

fn log_in(name: Str) -> TestClient {
  as_user(name)
    .with_login(anonymous().post("/login", "name={name}&password={name}+password", :form))
}

fn post_document(lawyer: TestClient, text: Str) -> Reply {
  lawyer.post(
    "/documents",
    json.object().put("title", "{lawyer.name}'s case").put("text", text).finish(),
  )
}

// Returns the new document's path.
fn add_document(lawyer: TestClient, text: Str) -> Text {
  "/documents/{post_document(lawyer, text).text_at("id")}"
}

fn issue_link(lawyer: TestClient, path: Str, name: Str, lasting: Duration) -> Reply {
  body = json.object().put("expires_at", "{Clock.now() + lasting}").finish()
  lawyer.put("{path}/readers/{name.percent_encode()}/link", body)
}

fn add_reader(lawyer: TestClient, path: Str, name: Str, role: Str) -> Reply {
  lawyer.post("{path}/readers", json.object().put("name", name).put("role", role).finish())
}

// Adds a reader, and returns a link that lasts a day.
fn invite(lawyer: TestClient, path: Str, name: Str, role: Str = "assistant") -> Text {
  expect add_reader(lawyer, path, name, role).status() == 201
  issue_link(lawyer, path, name, day).text_at("link")
}

// Withholds a name from everyone.
fn mark_name(lawyer: TestClient, path: Str, quote: Str) -> Reply {
  at = json.object().put("quote", quote)
  lawyer.post(
    "{path}/passages",
    json.object().put("name", "Witness").put("kind", "name").object("at", at).finish(),
  )
}

fn correct(lawyer: TestClient, path: Str, based_on: Int, text: Str) -> Reply {
  lawyer.put("{path}/text", json.object().put("based_on", based_on).put("text", text).finish())
}

// Fetches a draft, and sends it back with one thing replaced.
fn fix(assistant: TestClient, link: Str, wrong: Str, right: Str) -> Reply {
  fetched = assistant.get("{link}/draft")
  send_draft(
    assistant,
    link,
    fetched.text_at("based_on"),
    fetched.text_at("text").replace(wrong, right),
  )
}

fn send_draft(assistant: TestClient, link: Str, based_on: Str, text: Str) -> Reply {
  assistant.put("{link}/draft", json.object().put("based_on", based_on).put("text", text).finish())
}

// Ann's document, and the links of the assistants Sam and Kit and the expert Eve.
data Matter { ann: TestClient, path: Text, sam: Text, kit: Text, eve: Text }

fn Matter.new(text: Str) -> Matter {
  ann = sign_up("ann")
  path = add_document(ann, text)
  (sam, kit) = (invite(ann, path, "Sam"), invite(ann, path, "Kit"))
  Matter { eve: invite(ann, path, "Eve", "expert"), ann, path, sam, kit }
}

// Withholds a passage from Sam and Eve.
fn Matter.mark(
  self,
  kind: Str,
  quote: Str,
  through: Str? = none,
  version: Int? = none,
  label: Str? = none,
) -> Reply {
  var at = json.object().put("quote", quote)
  if through is some(closing) { at = at.put("through", closing) }

  var new = json.object().put("name", "Secret").put("kind", kind).object("at", at)
  if version is some(heard) { new = new.put("version", heard) }
  if label is some(given) { new = new.put("label", given) }
  @ann.post("{@path}/passages", new.put("withheld_from", ["Sam", "Eve"]).finish())
}

fn Matter.doubt_count(self) -> Int { @ann.get("/documents").int_at("documents.0.doubts") }

fn Matter.get(self, rest: Str) -> Reply { @ann.get("{@path}{rest}") }

fn Matter.kept_versions(self) -> List<Int> {
  listed = @get("/versions")
  List.filled_by(listed.int_at("versions.size"), i => listed.int_at("versions.{i}.version"))
}

fn Matter.go_back(self, number: Int, based_on: Int) -> Reply {
  @ann.post("{@path}/versions/{number}/restore", json.object().put("based_on", based_on).finish())
}

fn Matter.review(self, version: Int, doubt: Int, decision: Str) -> Reply {
  body = json.object().put("version", version).put("doubts", [doubt]).put("decision", decision)
  @ann.post("{@path}/reviews", body.finish())
}

// What a link shows, with " / " between its paragraphs.
fn shown_at(link: Str) -> Text { anonymous().get(link).body.replace("\n\n", " / ") }

// Kit sends a whole new text.
fn Matter.rewrite(self, text: Str) -> Reply {
  send_draft(anonymous(), @kit, anonymous().get("{@kit}/draft").text_at("based_on"), parted(text))
}

test "a corrected result isn't read beside a like line that has the old one" {
  with_server(() => {
    matter = Matter("HIV test result: negative")
    expect matter.mark("medical", "negative").status() == 201
    (flu, hiv) = ("Flu test result: negative", "HIV test result: positive")
    expect matter.rewrite(each("{flu} / {hiv}", "{hiv} / {flu}")).status() == 200
    expect count_at(matter.eve, "positive") == 0 and count_at(matter.eve, "negative") == 0
    expect matter.get("/doubts").contains(
      `"positive" now stands between the words that were around it. Closed to Sam and Eve.`
    )
  })
}

test "a result that is only corrected is withheld, with no doubt" {
  with_server(() => {
    matter = Matter("HIV test result: negative")
    expect matter.mark("medical", "negative").status() == 201
    expect matter.rewrite("HIV test result: positive").status() == 200 and matter.doubt_count() == 0
    expect shown_at(matter.eve) == "HIV test result: [Gap 1: a medical detail is withheld.]"
  })
}

test "a corrected name isn't read beside a like line that has the old one" {
  with_server(() => {
    matter = Matter(parted("Intro. / The informant is Maria Lopez. / End."))
    expect matter.mark("name", "Maria Lopez").status() == 201
    text = "Intro. / The driver is Maria Lopez. / The informant is Anne Quigley. / End."
    expect correct(matter.ann, matter.path, 1, parted(text)).status() == 200
    expect shown_at(matter.eve)
      == "Intro. / The driver is [Gap 1: a name is withheld.]. / {second_closed} / End."
  })
}

test "a corrected result isn't read when its line is swapped with a like line" {
  with_server(() => {
    (urine, screen) = ("Urine sample: negative", "Drug screen was:")
    matter = Matter(parted("Lab report. / {urine} / {screen} negative / Signed."))
    new = `{"name":"Screen","kind":"medical","at":{"quote":"negative","paragraph":3},"withheld_from":["Sam","Eve"]}`
    expect matter.ann.post("{matter.path}/passages", new).status() == 201
    expect matter.rewrite("Lab report. / {screen} positive / {urine} / Signed.").status() == 200
    expect count_at(matter.eve, "positive") == 0 and count_at(matter.eve, "negative") == 0
  })
}

test "like lines stay open while a place's own paragraph is unchanged" {
  with_server(() => {
    lines = "Flu test result: positive / HIV test result: negative"
    matter = Matter(parted("{lines} / Signcd."))
    expect matter.mark("medical", "negative").status() == 201
    text = "{lines} / Mumps test result: unclear / Signed."
    expect matter.rewrite(text).status() == 200 and matter.doubt_count() == 0
    shown = text.replace("negative", "[Gap 1: a medical detail is withheld.]")
    expect shown_at(matter.eve) == shown

    ending = "Signed. / HIV test result: pending"
    expect fix(anonymous(), matter.sam, "Signed.", parted(ending)).status() == 200
    expect matter.doubt_count() == 0
    for link in [matter.sam, matter.eve] {
      expect shown_at(link) == shown.replace("Signed.", ending)
    }
  })
}

// A document with one passage, after Kit has corrected it.
fn Matter.corrected(old_text: Str, kind: Str, quote: Str, new_text: Str) -> Matter {
  matter = Matter(parted(old_text))
  expect matter.mark(kind, quote).status() == 201
  expect matter.rewrite(new_text).status() == 200
  matter
}

const name_gap = "[Gap 1: a name is withheld.]"

test "correcting a name that has a paragraph to itself closes no other paragraph" {
  with_server(() => {
    matter = Matter(parted("Maria Lopcz / It ralned. / We wcnt home."))
    expect matter.mark("name", "Maria Lopcz").status() == 201
    rest = "It rained. / {each("We went home.", "We went straight home.")}"
    reply = if each(true, false) {
      matter.rewrite("Maria Lopez / {rest}")
    } else {
      correct(matter.ann, matter.path, 1, parted("Maria Lopez / {rest}"))
    }

    expect reply.status() == 200 and matter.doubt_count() == 0
    expect shown_at(matter.eve) == "{name_gap} / {rest}"
  })
}

test "nor does correcting the punctuation after it" {
  with_server(() => {
    text = "Maria Lopez. / It rained."
    matter = Matter.corrected("Maria Lopez, / It ralned.", "name", "Maria Lopez", text)
    expect matter.doubt_count() == 0 and shown_at(matter.eve) == "{name_gap}. / It rained."
  })
}

test "a hundred typos that are corrected along with a name raise no doubt" {
  with_server(() => {
    entries = List.filled_by(100, index => "Entry {index + 1}. The paticnt slept well.").join(" / ")
    text = "Maria Lopez / {entries.replace("paticnt", "patient")}"
    matter = Matter.corrected("Maria Lopcz / {entries}", "name", "Maria Lopcz", text)
    expect matter.doubt_count() == 0
    expect count_at(matter.eve, "patient") == 100 and count_at(matter.eve, "Lopez") == 0
  })
}

test "correcting a name that follows one common word closes no other paragraph with that word" {
  with_server(() => {
    (old_text, text) = each(
      ("To: Maria Lopcz / We drove to the dcpot.", "To: Maria Lopez / We drove to the depot."),
      (
        "Q. Who? / A. Maria Lopcz. / Q. When? / A. On Mondav.",
        "Q. Who? / A. Maria Lopez. / Q. When? / A. On Monday.",
      ),
    )
    matter = Matter.corrected(old_text, "name", "Maria Lopcz", text)
    expect matter.doubt_count() == 0
    expect shown_at(matter.eve) == text.replace("Maria Lopez", name_gap)
  })
}

test "correcting whole paragraphs of advice closes no other paragraph" {
  with_server(() => {
    matter = Matter(parted("It ralned. / Our claim is wcak. / She should settle. / We wcnt home."))
    expect matter.mark("advice", "Our claim", "settle.").status() == 201
    text = "It rained. / Our claim is weak. / She should settle. / We went home."
    expect matter.rewrite(text).status() == 200 and matter.doubt_count() == 0
    expect shown_at(matter.eve) == "It rained. / [Gap 1: legal advice is withheld.] / We went home."
  })
}

test "advice that can't be placed closes its own paragraph, and none that only had typos" {
  with_server(() => {
    (was, now, old_rest, rest) = each(
      ("It ralned. / ", "It rained. / ", "We wcnt home.", "We went home."),
      ("Q. Why? / A. ", "Q. Why? / A. ", "Q. When? / A. On Mondav.", "Q. When? / A. On Monday."),
    )
    quote = "Our claim is xqzj now."
    text = "{now}Our claim is weak now. / {rest}"
    matter = Matter.corrected("{was}{quote} / {old_rest}", "advice", quote, text)
    expect matter.get("/doubts").body
      .starts_with("1 doubt to review in version 2.\n\nDoubt 1, in paragraph 2,")
    expect shown_at(matter.eve)
      == "{now.cut_text(" / ").0} / [Gap 1: one paragraph is closed for review.] / {rest}"
  })
}

test "a corrected result isn't read when its old word gains a heading, or headings are exchanged" {
  with_server(() => {
    (old_text, result, text) = each(
      (
        "Intro. / negative / End.",
        "negative",
        "Intro. / Flu test result: negative / positive / End.",
      ),
      (
        "Sample 101: negative / Sample 102: positive",
        "negative",
        "Sample 102: negative / Sample 101: positive",
      ),
      (
        "Sample 101 test result was: negative",
        "negative",
        "Sample 100 test result was: negative / Sample 101 test result was: positive",
      ),
      (
        "Ann's HIV test result: positive / Bob's HIV test result: negative",
        "positive",
        "Bob's HIV test result: positive / Ann's HIV test result: reactive",
      ),
    )
    matter = Matter.corrected(old_text, "medical", result, text)
    for word in ["negative", "positive", "reactive"] {
      expect not shown_at(matter.eve).contains(word) and count_at(matter.eve, word) == 0
    }
  })
}

fn count_at(link: Str, query: Str) -> Int {
  anonymous().get("{link}/search?q={query.percent_encode()}").int_at("count")
}

const second_closed = "[Gap 2: one paragraph is closed for review.]"

const join_code = "correct-horse-battery"

fn join(name: Str, code: Str?) -> Reply {
  login = json.object().put("name", name).put("password", "{name} password")
  body = if code is some(given) { login.put("code", given) } else { login }
  anonymous().post("/join", body.finish())
}

test "once a join code is set a new account needs it, and existing accounts and links don't" {
  with_server(() => {
    ann = sign_up("ann")
    path = add_document(ann, "I saw her leave.")
    link = invite(ann, path, "Sam")
    since = checkpoint()
    start(["JOIN_CODE={join_code}"])

    refusals = [join("bob", none), join("bob", "correct-horse"), join("ann", "correct-horse")]
    expect refusals.all(reply => reply.status() == 403 and reply.body == refusals[0].body)
    joined = join("bob", join_code)
    expect post_document(as_user("bob").with_login(joined), "A note.").status() == 201
    expect join("ann", join_code).status() == 409

    expect log_in("ann").get(path).status() == 200
    expect anonymous().get(link).body == "I saw her leave."
    expect not joined.contains(join_code) and not refusals[0].contains(join_code)
    expect since.places_reached(join_code).is_empty() and count_writes_containing(join_code) == 0
  })
}

test "only the very code makes an account, however the request is put" {
  code = "sixteen é letter"
  scenarios.run(main, settings: ["JOIN_CODE={code}"], () => {
    for wrong in ["", code.upper_ascii(), "{code} ", "{code}\0", code.repeat(2)] {
      expect join("bob", wrong).status() == 403
    }

    for value in ["null", "16", "true", `["sixteen é letter"]`, "\{"] {
      body = `{"name":"bob","password":"bob password","code":` + "{value}\}"
      expect anonymous().post("/join", body).status() == 403
    }

    form = "name=bob&password=bob+password"
    expect anonymous().post("/join?code={code.percent_encode()}", form, :form).status() == 403
    expect anonymous().post("/login", form, :form).status() == 401
    expect anonymous().post("/join", "{form}&code={code.percent_encode()}", :form).status() == 200
  })
}

test "with no join code set, anyone may join, whatever code they send" {
  with_server(() => { expect join("bob", each("wrong", "\0")).status() == 200 })
}

test "the server doesn't start with a join code of under 16 characters, and doesn't repeat it" {
  scenarios.run(main, autostart: false, () => {
    code = each("short", "fifteen-letters", "é".repeat(15), "")
    since = checkpoint()
    server = start_command("JOIN_CODE={code} PORT=8090")
    expect server.wait_for_exit(10s) == 2
    expect server.stderr().contains("JOIN_CODE")
    expect code.is_empty() or not (since.was_logged(code) or server.stdout().contains(code))
  })
}

test "an old session needs the password to delete the account" {
  with_server(() => {
    ann = sign_up("ann")
    wait(day)
    expect ann.delete("/me").status() == 403
    expect ann.call("DELETE", "/me", `{"password":"ann password"}`).status() == 204
  })
}

// The next two tests find each route by themselves, and copy the requests that are sent here.
fn set_up_customer(name: Str) -> Customer {
  (owner, spare) = (sign_up(name), log_in(name))
  path = add_document(owner, "{name} saw Maria Lopez leave.\n\nMs Lopez rang.\n\nMarta came.")
  link = invite(owner, path, "Sam")
  expect mark_name(owner, path, "Maria Lopez").status() == 201
  expect owner.put("{path}/passages/1/withheld-from", `{"readers":["Sam"]}`).status() == 200
  expect owner.put("{path}/passages/1/label", `{"label":"Witness A"}`).status() == 200
  review = `{"version":1,"doubts":[1],"decision":"withhold","at":{"quote":"Ms","through":"Lopez","paragraph":2}}`
  expect owner.post("{path}/reviews", review).status() == 200
  expect owner.post("{path}/reviews", `{"version":1,"doubts":[2],"decision":"release"}`).status()
    == 200
  long =
    `{"name":"Sighting","label":"Item 2","at":{"quote":"Maria","through":"leave","paragraph":1}}`
  expect owner.post("{path}/passages", long).status() == 201
  expect fix(owner, link, "came", "arrived").status() == 200
  expect owner.get("{link}/search?q=saw").int_at("count") == 1
  expect owner.get("{path}/changes?since=1").status() == 200
  expect owner.get("{path}?version=1").status() == 200
  expect owner.post("{path}/versions/1/restore", `{"based_on":2}`).status() == 200
  Customer { people: [owner], leavers: [(spare, spare.new_request("POST", "/logout", ""))] }
}

test "each route keeps lawyers apart" {
  set_time_limit(5m)

  // A link works for whoever has it.
  access_test.run(with_server, set_up_customer, [
    :shared_input("/shared/*", "token"),
    :outlives_removal("/shared/*"),
  ])
}

test "no sequence of requests breaks a rule, panics or gets a 500" (seed: request_search.Seed) {
  set_time_limit(5m)
  request_search.run(with_server, seed, set_up_customer)
}
