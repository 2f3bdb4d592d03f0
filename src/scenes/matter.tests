// What the scenes in this folder share. A scene runs the real server on a simulated network, disk
// and clock. Each text that these helpers take or return has " / " between its paragraphs.
import json
import server/scenarios { Reply, TestClient, anonymous, as_user, day }
import /src/examples { parted, slashed }
import /src/main

pub fn with_server(scene: fn()) { scenarios.run(main.main, scene) }

pub fn sign_up(name: Str) -> TestClient {
  as_user(name).with_login(anonymous().post("/join", "name={name}&password={name}+password", :form))
}

pub fn log_in(name: Str) -> TestClient {
  as_user(name)
    .with_login(anonymous().post("/login", "name={name}&password={name}+password", :form))
}

pub fn post_document(lawyer: TestClient, text: Str) -> Reply {
  body = json.object().put("title", "{lawyer.name}'s case").put("text", parted(text))
  lawyer.post("/documents", body.finish())
}

// Someone who holds a link.
pub data Visitor { link: Text, client: TestClient }

pub fn Visitor.get(self, rest: Str = "") -> Reply { @client.get("{@link}{rest}") }

pub fn Visitor.reads(self) -> Text { slashed(@get().body) }

pub fn Visitor.search(self, query: Str) -> Reply { @get("/search?q={query.percent_encode()}") }

pub fn Visitor.count(self, query: Str) -> Int { @search(query).int_at("count") }

pub data Draft { based_on: Text, text: Text }

pub fn Draft.replacing(self, wrong: Str, right: Str) -> Draft {
  Draft { ..self, text: @text.replace(wrong, right) }
}

pub fn Visitor.draft(self) -> Draft {
  fetched = @get("/draft")
  Draft { based_on: fetched.text_at("based_on"), text: slashed(fetched.text_at("text")) }
}

pub fn Visitor.send(self, draft: Draft) -> Reply {
  body = json.object().put("based_on", draft.based_on).put("text", parted(draft.text))
  @client.put("{@link}/draft", body.finish())
}

// Fetches a draft, and sends back a whole new text.
pub fn Visitor.rewrite(self, text: Str) -> Reply { @send(Draft { ..@draft(), text }) }

// Fetches a draft, and sends it back with one thing replaced.
pub fn Visitor.fix(self, wrong: Str, right: Str) -> Reply {
  @send(@draft().replacing(wrong, right))
}

// A lawyer's document, with the assistants Sam and Kit and the expert Eve. Their links last a day.
pub data Matter { lawyer: TestClient, path: Text, sam: Visitor, kit: Visitor, eve: Visitor }

pub fn Matter.new(text: Str, lawyer_name: Str = "ann") -> Matter {
  lawyer = sign_up(lawyer_name)
  path = "/documents/{post_document(lawyer, text).text_at("id")}"
  nobody = Visitor { link: "", client: anonymous() }
  var matter = Matter { lawyer, path, sam: nobody, kit: nobody, eve: nobody }
  matter.sam = matter.invite("Sam", "assistant")
  matter.kit = matter.invite("Kit", "assistant")
  matter.eve = matter.invite("Eve", "expert")
  matter
}

// These send the lawyer's requests, to a path that follows the document's.
pub fn Matter.get(self, rest: Str = "") -> Reply { @lawyer.get("{@path}{rest}") }

pub fn Matter.post(self, rest: Str, body: Str) -> Reply { @lawyer.post("{@path}{rest}", body) }

pub fn Matter.put(self, rest: Str, body: Str) -> Reply { @lawyer.put("{@path}{rest}", body) }

pub fn Matter.delete(self, rest: Str = "") -> Reply { @lawyer.delete("{@path}{rest}") }

// The same requests, from another account.
pub fn Matter.as_stranger(self) -> Matter { Matter { ..self, lawyer: sign_up("bo") } }

// The same requests, all under one idempotency key.
pub fn Matter.retrying(self) -> Matter {
  Matter { ..self, lawyer: @lawyer.with_header("idempotency-key", "k") }
}

pub fn Matter.text(self) -> Text { slashed(@get().text_at("text")) }

pub fn Matter.add_reader(self, name: Str, role: Str) -> Reply {
  @post("/readers", json.object().put("name", name).put("role", role).finish())
}

pub fn Matter.issue_link(self, name: Str, lasting: Duration = day) -> Reply {
  // The store's clock counts whole milliseconds.
  body = json.object().put("expires_at", "{Moment.from_ms(Clock.now().ms()) + lasting}").finish()
  @put("/readers/{name.percent_encode()}/link", body)
}

pub fn Matter.withdraw_link(self, name: Str) -> Reply { @delete("/readers/{name}/link") }

pub fn Matter.invite(self, name: Str, role: Str) -> Visitor {
  expect @add_reader(name, role).status() == 201
  Visitor { link: @issue_link(name).text_at("link"), client: anonymous() }
}

// With none for `withheld_from`, the request leaves that out, so it's withheld from everyone.
pub fn Matter.mark(
  self,
  kind: Str,
  quote: Str,
  through: Str? = none,
  paragraph: Int? = none,
  version: Int? = none,
  label: Str? = none,
  withheld_from: List<Text>? = ["Sam", "Eve"],
) -> Reply {
  var at = json.object().put("quote", quote)
  if through is some(closing) { at = at.put("through", closing) }
  if paragraph is some(number) { at = at.put("paragraph", number) }

  var new = json.object().put("name", "Secret").put("kind", kind).object("at", at)
  if version is some(heard) { new = new.put("version", heard) }
  if label is some(given) { new = new.put("label", given) }
  if withheld_from is some(names) { new = new.put("withheld_from", names) }
  @post("/passages", new.finish())
}

// A new document, with one passage that is withheld from Sam and Eve.
pub fn Matter.withholding(text: Str, kind: Str, quote: Str, label: Str? = none) -> Matter {
  matter = Matter(text)
  expect matter.mark(kind, quote, label: label).status() == 201
  matter
}

pub fn Matter.withhold_from(self, passage: Int, take readers: List<Text>) -> Reply {
  @put("/passages/{passage}/withheld-from", json.object().put("readers", readers).finish())
}

pub fn Matter.passage_count(self) -> Int { @get("/passages").int_at("passages.size") }

pub fn Matter.doubt_count(self) -> Int { @lawyer.get("/documents").int_at("documents.0.doubts") }

pub fn Matter.review(self, version: Int, take doubts: List<Int>, decision: Str) -> Reply {
  body = json.object().put("version", version).put("doubts", doubts).put("decision", decision)
  @post("/reviews", body.finish())
}

pub fn Matter.correct(self, based_on: Int, text: Str) -> Reply {
  @put("/text", json.object().put("based_on", based_on).put("text", parted(text)).finish())
}

pub fn Matter.kept_versions(self) -> List<Int> {
  listed = @get("/versions")
  List.filled_by(listed.int_at("versions.size"), i => listed.int_at("versions.{i}.version"))
}

pub fn Matter.go_back(self, number: Int, based_on: Int) -> Reply {
  @post("/versions/{number}/restore", json.object().put("based_on", based_on).finish())
}
