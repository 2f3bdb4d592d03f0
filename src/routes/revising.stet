// Saves a change that takes long to work out. Other writers wait for a change to the store, so the
// work is done first, and is saved only if the document hasn't changed meanwhile.
import error
import json { Json }
import server/http { Request, Response, SignedIn }
import server/saved_state
import /src/access
import /src/document { Document }
import /src/state { database, State }

// For routes that take or go through a whole text. JSON may spell a character with several bytes,
// so the body's limit is well over the text's. Saving a version also writes the one before it,
// which takes the memory a quarter over the default.
pub const whole_text = http.Options { max_body: 8_000_000, memory: 320 << 20 }

const max_attempts = 5

// Runs `attempt` again while other changes overtake it.
pub fn with_retries(attempt: fn() -> Response fails error.Error) -> Response {
  for _ in 1..max_attempts {
    return attempt() catch error.Error { code: "overtaken", .. } { continue }
  }

  attempt()
}

// Fails with `refusal`, unless this repeats a request that was saved. The store then sends the
// first response instead.
pub fn refuse(request: Request, by: any saved_state.Author, refusal: error.Error) -> Response {
  database.write(request, by, (_, _) => fail refusal)
}

// Runs `work` on one of the caller's documents, and replies with its result.
pub fn revise<R: Json + Copy + Owned>(
  caller: SignedIn<Text>,
  request: Request,
  id: Str,
  status: u16,
  work: pure fn(edit Document) -> R fails error.Error,
) -> Response {
  revise_with_state(caller, request, id, status, (document, _) => work(edit document))
}

// The same, for work that reads more than the document.
pub fn revise_with_state<R: Json + Copy + Owned>(
  caller: SignedIn<Text>,
  request: Request,
  id: Str,
  status: u16,
  work: pure fn(edit Document, State) -> R fails error.Error,
) -> Response {
  with_retries(() => {
    (revised, reply) = database.read(request, state => {
      var document = access.lawyer_reading(caller).document(state, id)
      reply = work(edit document, state)
      (document, reply)
    }) catch refusal {
      return refuse(request, caller, refusal)
    }

    database.write(request, caller, (state, tx) => {
      access.lawyer_changing(tx).save(edit state, edit tx, id, revised)
      http.json_of(status, reply)
    })
  })
}
