// A service that shares case documents with passages withheld. NOTES.md has the rules that must
// always hold, and README.md says what checks each of them.

import cores
import settings
import system
import server/account
import server/auth
import server/config
import server/http
import server/members
import server/private_rows
import server/saved_state
import ./access
import ./privacy
import ./routes/accounts
import ./routes/documents
import ./routes/doubts
import ./routes/history
import ./routes/passages
import ./routes/readers
import ./routes/shared as shared_routes
import ./state { database }

// A saved document can only be opened by these functions, each of which has a claim about for whom.
claim never uses private_rows.read_as except [
  access.lawyer_reading,
  access.lawyer_changing,
  access.visit,
  state.State.rules,
]

// Only one route makes an account, and only once the join code has let its caller in.
claim before members.sign_up_by_name(_, _) inside accounts.join {
  access.JoinCode.permit_joining returned _
}

claim never uses account.sign_up_with_rules except [members.sign_up_by_name]
claim never uses members.add_account
claim never uses members.sign_up_as_guest
claim never uses members.sign_up_with_identity

fn add_routes(edit router: http.Router<Text>) {
  accounts.add_routes(edit router)
  documents.add_routes(edit router)
  doubts.add_routes(edit router)
  history.add_routes(edit router)
  passages.add_routes(edit router)
  readers.add_routes(edit router)
  shared_routes.add_routes(edit router)
  router.health("/healthz", () => true)
}

fn sign_in(request: http.SignInRequest) -> auth.SignIn<Text> {
  members.identify_caller(request, database.members())
}

// HOSTS lists the names that the server answers to, DATA is the folder for its data, and JOIN_CODE
// is what a newcomer has to send.
fn main() {
  system.private_file_modes()  // so that this machine's other users can't read what it saves
  host = settings.host("HOST") else "127.0.0.1"
  port = settings.port("PORT") else 8080

  http_config = http.Config {
    max_body: 65_536,
    logged_params: ["id"],  // The log shows each write's :id, so it mustn't be a secret.
  }

  // Check the settings first, since opening the data may upgrade it, and that can't be undone.
  http_config.validate(host)
  join_code = access.JoinCode.from_settings()
  with saved_state.Store = database.open(), settings.Given = settings.give(join_code) {
    // Up to four cores serve requests. They share what's provided above, and each has its own
    // copy of anything that's created inside this call (`stet doc SERVICE.cores`).
    cores.each(config.core_count(port), _ => {
      http.serve(
        host,
        port,
        http_config,
        sign_in,
        http.coded_errors,
        add_routes,
        store: database.upkeep(),
      )
    })
  }
}
