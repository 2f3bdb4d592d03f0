// The routes for whoever holds a link. They never have a Document, only what access.stet shows
// them.
import json { Json }
import server/http { Anyone, Request, Response }
import server/rate
import server/rules
import server/verbs { Verbs }
import /src/access
import /src/draft
import /src/search
import /src/state { database }
import ./revising

// An assistant isn't signed in, so this gives a draft the time that a lawyer's correction has.
const whole_draft = http.Options { ..revising.whole_text, cpu: 10s }

pub fn add_routes(edit router: http.Router<Text>) {
  router.read("GET /shared/:token", read_text)
  router.read("GET /shared/:token/search", search_text)
  router.read("GET /shared/:token/draft", read_draft)
  router.with(whole_draft, group => group.write("PUT /shared/:token/draft", submit_draft))
}

// A cached copy would outlive the link.
fn uncached(take response: Response) -> Response { response.header("cache-control", "no-store") }

fn read_text(_: Anyone, request: Request, token: Str) -> Response {
  (lawyers, now) = (database.members(), Clock.now())
  text = database.read(request, state => access.visit(state, lawyers, token, now).view().text())
  uncached(http.text(200, text))
}

data Query is http.Query { q: Text }

fn search_text(_: Anyone, request: Request, token: Str, query: Query) -> Response {
  (lawyers, now) = (database.members(), Clock.now())
  results = database.read(
    request,
    state => search.search(access.visit(state, lawyers, token, now).view(), query.q),
  )
  uncached(http.json_of(200, results))
}

// An assistant fetches this, edits its text and sends it back.
data Draft is Json { based_on: Text, text: Text }

fn read_draft(_: Anyone, request: Request, token: Str) -> Response {
  (lawyers, now) = (database.members(), Clock.now())
  fetched = database.read(request, state => {
    visit = access.visit(state, lawyers, token, now)
    visit.permit_correction()
    shown = visit.view()
    Draft { based_on: draft.fingerprint(shown), text: shown.text() }
  })

  uncached(http.json_of(200, fetched))
}

type Corrections {}
Corrections is http.Limit { rate = rate.Rate { name: "corrections", n: 600, per: 1h } }

// This says nothing about repeats or doubts, which would tell an assistant about withheld words.
data Saved is Json { based_on: Text }

fn submit_draft(_: Anyone<Corrections>, request: Request, token: Str, sent: Draft) -> Response {
  revising.with_retries(() => {
    (lawyers, now) = (database.members(), Clock.now())
    corrected = database.read(
      request,
      state => access.visit(state, lawyers, token, now).corrected(sent.based_on, sent.text),
    ) catch refusal {
      return revising.refuse(request, rules.no_caller(), refusal)
    }

    database.write(request, rules.no_caller(), (state, tx) => {
      access.visit(state, tx.members, token, tx.now).save(edit state, edit tx, corrected)
      http.json_of(200, Saved { based_on: corrected.fingerprint })
    })
  })
}
