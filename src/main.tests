// These tests find each route by themselves. Those about one subject are in src/scenes/.
import server/access_test { Customer }
import server/request_search
import server/scenarios
import ./scenes/matter { Matter, Visitor, log_in, with_server }

with scenarios

// Both tests copy the requests that are sent here.
fn set_up_customer(name: Str) -> Customer {
  matter = Matter("{name} saw Maria Lopez leave. / Ms Lopez rang. / Marta came.", lawyer_name: name)
  (owner, spare) = (matter.lawyer, log_in(name))
  expect matter.mark("name", "Maria Lopez", withheld_from: none).status() == 201
  expect matter.withhold_from(1, ["Sam"]).status() == 200
  expect matter.put("/passages/1/label", `{"label":"Witness A"}`).status() == 200
  review = `{"version":1,"doubts":[1],"decision":"withhold","at":{"quote":"Ms","through":"Lopez","paragraph":2}}`
  expect matter.post("/reviews", review).status() == 200
  expect matter.review(1, [2], "release").status() == 200
  long =
    `{"name":"Sighting","label":"Item 2","at":{"quote":"Maria","through":"leave","paragraph":1}}`
  expect matter.post("/passages", long).status() == 201

  sam = Visitor { ..matter.sam, client: owner }
  expect sam.fix("came", "arrived").status() == 200 and sam.count("saw") == 1
  expect matter.get("/changes?since=1").status() == 200
  expect matter.get("?version=1").status() == 200
  expect matter.go_back(1, based_on: 2).status() == 200
  Customer { people: [owner], leavers: [(spare, spare.new_request("POST", "/logout", ""))] }
}

test "each route keeps lawyers apart" {
  set_time_limit(5m)

  // A link works for whoever has it.
  access_test.run(with_server, set_up_customer, [
    :shared_input("/shared/*", "token"),
    :outlives_removal("/shared/*"),
  ])
}

test "no sequence of requests breaks a rule, panics or gets a 500" (seed: request_search.Seed) {
  set_time_limit(5m)
  request_search.run(with_server, seed, set_up_customer)
}
