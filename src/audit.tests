import tasks
import server/scenarios { anonymous, checkpoint, set_disk_fault, wait }
import ./scenes { logged_in, with_site }

with scenarios

test "10,000 keepalives stay out of the log, and the removal after them doesn't" {
  set_time_limit(5m)
  with_site(site => {
    site.bring_alive("oslo")
    for _ in 0..10 {
      replies = tasks.map_index(1_000, max_tasks: 64, _ => site.keepalive("oslo").status())
      expect replies.all(status => status == 200)
      wait(5s)
    }

    expect site.since.log_lines().size < 20
    expect site.admin.delete("/peers/oslo").status() == 204
    expect site.since.was_logged("{site.admin_id()} removed peer oslo")
  })
}

test "no accepted report gets a line of its own" {
  with_site(site => {
    wait(2s)  // The line about the admin's login is written a little late.
    since = checkpoint()
    site.bring_alive("oslo")
    expect site.answer_probe("oslo").status() == 200
    wait(2s)
    expect since.log_lines() == []
  })
}

test "each change by an operator leaves one line that says who did what, and to which" {
  with_site(site => {
    admin = site.admin_id()
    ann = scenes.add_operator(site.admin, "ann")
    key = site.admin.post("/keys", `{"label":"spare","password":"admin password"}`)
    expect site.admin.delete("/keys/{key.text_at("id")}").status() == 204
    site.keepalive("oslo")
    expect logged_in("ann").post("/peers/oslo/check", "").status() == 200
    expect logged_in("ann").put("/peers/oslo/quiet", `{"seconds":60,"reason":"work"}`).status()
      == 200
    expect site.end_quiet("oslo").status() == 204
    expect logged_in("ann").delete("/peers/oslo/quiet").status() == 204
    expect logged_in("ann").delete("/peers/oslo").status() == 204
    expect logged_in("ann").post("/logout", "").status() == 204
    expect logged_in("ann")
        .put("/password", `{"password":"ann password","new_password":"only hers now"}`)
        .status()
      == 200
    expect site.admin.delete("/operators/{ann}").status() == 204

    deeds: List<Text> = [
      "{admin} added operator {ann} named ann",
      "{admin} added key {key.text_at("id")}",
      "{admin} removed key {key.text_at("id")}",
      "{ann} checked peer oslo",
      "{ann} made peer oslo quiet",
      "{admin} ended any quiet of peer oslo",
      "{ann} ended any quiet of peer oslo",
      "{ann} removed peer oslo",
      "{ann} logged out",
      "{ann} changed the password of operator {ann} named ann",
      "{admin} removed operator {ann} named ann",
    ]

    for deed in deeds { expect site.times_logged("audit: {deed}") == 1 }
    for secret in [key.text_at("key"), "ann password", "only hers now"] {
      expect not site.since.was_logged(secret)
    }
  })
}

test "a change that isn't saved isn't logged as done" {
  with_site(site => {
    for path in ["/peers/nobody", "/operators/nobody", "/keys/nothing"] {
      expect site.admin.delete(path).status() == 404
    }

    expect site.admin.delete("/operators/{site.admin_id()}").status() == 403
    set_disk_fault(:error)
    expect site.admin.post("/operators", `{"name":"bo","password":"bo password"}`).status() >= 500
    expect site.times_logged(" removed ") + site.times_logged(" added ") == 0
  })
}

test "a caller with a bad token or key is logged" {
  with_site(site => {
    expect site.admin.delete("/keys/{site.admin.get("/keys").text_at("keys.0.id")}").status() == 204
    stranger = anonymous().with_header("authorization", "Bearer {"x".repeat(40)}")
    since = checkpoint()
    expect site.keepalive("oslo").status() == 401 and stranger.get("/peers").status() == 401
    wait(2s)
    for route in ["POST /keepalives", "GET /peers"] {
      expect since.was_logged("unknown_caller \"{route}\" status 401")
    }
  })
}

test "a wrong echo or password is logged, without what was sent" {
  with_site(site => {
    token = site.get_challenged("oslo")
    _ = site.get_challenged("lima")
    site.echo("lima", token)
    site.echo(token, "oslo")
    _ = site.admin.post("/keys", `{"label":"spare","password":"a wrong one"}`)
    _ = site.admin.put("/password", `{"password":"a wrong one","new_password":"quite another"}`)

    for refusal in [
      "POST /echoes with 409",
      "POST /echoes with 400",
      "POST /keys with 403",
      "PUT /password with 403",
    ] {
      expect site.times_logged("was refused {refusal}") == 1
    }

    expect not site.since.was_logged(token) and not site.since.was_logged("a wrong one")
  })
}
