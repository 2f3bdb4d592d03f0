// Signing up, logging in and leaving.
import settings
import server/account
import server/http { Anyone, NoLimit, Request, Response, SignedIn }
import server/members
import server/verbs { Verbs }
import /src/access { JoinCode }
import /src/state { database, State }

pub fn add_routes(edit router: http.Router<Text>) {
  router.write("POST /logout", log_out)

  // These hash a password, so they get a longer time limit.
  router.with(members.slow, group => {
    group.write("POST /join", join)
    group.write("POST /login", log_in)
    group.write("DELETE /me", leave)
  })

  members.on_removed(edit router, database, State.remove_member)
}

// server/members limits sign-ups and logins itself. Give any other route that lets anyone write a
// rate limit (`stet doc http.Limit`).
fn join(_: Anyone<NoLimit>, request: Request) -> Response {
  // This comes first, or a 409 would tell a stranger which names are taken. A code that can't be
  // read counts as missing.
  code = account.text_if_sent(request, "code") catch _ { none }
  settings.Given<JoinCode>.get().permit_joining(code)
  members.sign_up_by_name(request, database)
}

fn log_in(_: Anyone<NoLimit>, request: Request) -> Response {
  members.log_in_by_name(request, database)
}

fn log_out(caller: SignedIn<Text>, request: Request) -> Response {
  members.log_out(request, caller, database)
}

// Ten minutes after logging in, a member has to send their password to do this.
fn leave(caller: SignedIn<Text>, request: Request) -> Response {
  password = account.password_if_sent(request)
  members.delete_account(request, caller, password, database, password_grace: 600s)
}
