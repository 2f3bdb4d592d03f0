// Joining, with or without a code, and leaving.
import json
import server/scenarios {
  Reply, anonymous, as_user, checkpoint, count_writes_containing, day, start, start_command, wait,
}
import /src/main
import ./matter { Matter, log_in, post_document, sign_up, with_server }

with scenarios

const join_code = "correct-horse-battery"

fn join(name: Str, code: Str?) -> Reply {
  login = json.object().put("name", name).put("password", "{name} password")
  body = if code is some(given) { login.put("code", given) } else { login }
  anonymous().post("/join", body.finish())
}

test "once a join code is set a new account needs it, and existing accounts and links don't" {
  with_server(() => {
    matter = Matter("I saw her leave.")
    since = checkpoint()
    start(["JOIN_CODE={join_code}"])

    refusals = [join("bob", none), join("bob", "correct-horse"), join("ann", "correct-horse")]
    expect refusals.all(reply => reply.status() == 403 and reply.body == refusals[0].body)
    joined = join("bob", join_code)
    expect post_document(as_user("bob").with_login(joined), "A note.").status() == 201
    expect join("ann", join_code).status() == 409

    expect log_in("ann").get(matter.path).status() == 200
    expect matter.sam.reads() == "I saw her leave."
    expect not joined.contains(join_code) and not refusals[0].contains(join_code)
    expect since.places_reached(join_code).is_empty() and count_writes_containing(join_code) == 0
  })
}

test "only the very code makes an account, however the request is put" {
  code = "sixteen é letter"
  scenarios.run(main.main, settings: ["JOIN_CODE={code}"], () => {
    for wrong in ["", code.upper_ascii(), "{code} ", "{code}\0", code.repeat(2)] {
      expect join("bob", wrong).status() == 403
    }

    for value in ["null", "16", "true", `["sixteen é letter"]`, "\{"] {
      body = `{"name":"bob","password":"bob password","code":` + "{value}\}"
      expect anonymous().post("/join", body).status() == 403
    }

    form = "name=bob&password=bob+password"
    expect anonymous().post("/join?code={code.percent_encode()}", form, :form).status() == 403
    expect anonymous().post("/login", form, :form).status() == 401
    expect anonymous().post("/join", "{form}&code={code.percent_encode()}", :form).status() == 200
  })
}

test "with no join code set, anyone may join, whatever code they send" {
  with_server(() => { expect join("bob", each("wrong", "\0")).status() == 200 })
}

test "the server doesn't start with a join code of under 16 characters, and doesn't repeat it" {
  scenarios.run(main.main, autostart: false, () => {
    code = each("short", "fifteen-letters", "é".repeat(15), "")
    since = checkpoint()
    server = start_command("JOIN_CODE={code} PORT=8090")
    expect server.wait_for_exit(10s) == 2
    expect server.stderr().contains("JOIN_CODE")
    expect code.is_empty() or not (since.was_logged(code) or server.stdout().contains(code))
  })
}

test "an old session needs the password to delete the account" {
  with_server(() => {
    ann = sign_up("ann")
    wait(day)
    expect ann.delete("/me").status() == 403
    expect ann.call("DELETE", "/me", `{"password":"ann password"}`).status() == 204
  })
}
