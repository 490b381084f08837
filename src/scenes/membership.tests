// Joining, and logging in and out.
import server/scenarios {
  anonymous, as_user, checkpoint, count_writes_containing, send_sigterm, start,
}
import /src/main { with_join_code, with_server, with_stopped_server }
import ./bodies { credentials }
import ./requests { join, log_in, new_member }

const platform_code = "platform-code-2027"

test "joining needs exactly the platform's code, and a refusal doesn't say if the name is taken"
    with scenarios {
  wrong: Str? = each(none, "", "platform-code-202", "platform-code-20277", "PLATFORM-CODE-2027")
  with_join_code(platform_code, () => {
    refused = join("mina", wrong)
    expect refused.status() == 403 and refused.text_at("error") == "bad_join_code"
    expect anonymous().post("/login", credentials("mina")).status() == 401

    mina = new_member("mina", platform_code)
    expect mina.get("/episodes").status() == 200

    again = join("mina", wrong)
    expect again.status() == 403 and again.body == refused.body
  })
}

test "without the code, nothing else about a request to join changes its refusal" with scenarios {
  with_join_code(platform_code, () => {
    keyed = anonymous().with_header("idempotency-key", "k")
    expect join("mina", platform_code, client: keyed).status() == 200

    refused = join("joon")
    for reply in [
      join("mina", client: keyed),
      join("joon", client: log_in("mina")),
      anonymous().post("/join", "name=joon&password=joon+password", :form),
      anonymous().post("/join", "not JSON"),
      anonymous().post("/join", `{"name":"joon","password":"short"}`),
    ] {
      expect reply.status() == 403 and reply.body == refused.body
    }
  })
}

test "a new join code shuts out the old one, and no member" with scenarios {
  with_join_code(platform_code, () => {
    mina = new_member("mina", platform_code)
    start(["JOIN_CODE=another-code-for-2028"])
    expect mina.get("/episodes").status() == 200
    expect log_in("mina").get("/episodes").status() == 200

    expect join("joon", platform_code).status() == 403
    joon = new_member("joon", "another-code-for-2028")
    expect joon.get("/episodes").status() == 200
  })
}

test "with no join code, the header is ignored" with scenarios {
  with_server(() => expect join("mina", "whatever").status() == 200)
}

test "a join code may have 16 to 200 of any printable characters" with scenarios {
  printable = List.filled_by(94, i => "{Char(u8(33 + i))}").join("")
  code = each("x".repeat(16), "x".repeat(200), printable)
  with_join_code(code, () => {
    expect join("mina", code.first_bytes(code.size - 1)).status() == 403
    expect join("mina", code).status() == 200
  })
}

test "the join code is never in a reply, the log or the saved data" with scenarios {
  with_stopped_server(() => {
    since = checkpoint()
    start(["JOIN_CODE={platform_code}"])
    for sent in [none, "{platform_code}7", platform_code, platform_code] {
      expect not join("mina", sent).contains(platform_code)
    }

    send_sigterm()
    expect since.was_logged("/join") and since.places_reached(platform_code).is_empty()
    expect not since.output().contains(platform_code)
    expect count_writes_containing("mina") > 0 and count_writes_containing(platform_code) == 0
  })
}

test "a member may join and log in with a form in place of JSON" with scenarios {
  with_join_code(platform_code, () => {
    form = "name=mina&password=mina+password"
    joined = anonymous().with_header("Join-Code", platform_code).post("/join", form, :form)
    for reply in [joined, anonymous().post("/login", form, :form)] {
      expect as_user("mina").with_login(reply).get("/episodes").status() == 200
    }
  })
}

test "logging out ends one session, and leaves the member's others" with scenarios {
  with_server(() => {
    expect join("mina").status() == 200
    (first, second) = (log_in("mina"), log_in("mina"))
    expect first.post("/logout", "").status() == 204
    expect first.get("/episodes").status() == 401
    expect second.get("/episodes").status() == 200
  })
}
