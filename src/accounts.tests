import json
import server/scenarios { Reply, anonymous, as_user, start }
import ./scenes { logged_in, with_server, with_site }

with scenarios

test "only the admin adds, lists and removes operators" {
  with_server(() => {
    admin = logged_in("admin")
    id = scenes.add_operator(admin, "ann")
    ann = logged_in("ann")
    expect admin.get("/operators").text_at("operators.1.name") == "ann"

    for (outsider, status) in [(ann, 403), (anonymous(), 401)] {
      expect outsider.post("/operators", `{"name":"bo","password":"bo password"}`).status()
        == status
      expect outsider.get("/operators").status() == status
      expect outsider.delete("/operators/{id}").status() == status
    }

    expect admin.delete("/operators/{id}").status() == 204
    expect ann.post("/logout", "").status() == 401
  })
}

test "the admin can't be removed, even by themselves" {
  with_server(() => {
    admin = logged_in("admin")
    id = admin.get("/operators").text_at("operators.0.id")
    expect admin.delete("/operators/{id}").status() == 403
  })
}

test "an operator can replace the password that the admin gave them" {
  with_server(() => {
    _ = scenes.add_operator(logged_in("admin"), "ann")
    change = `{"password":"ann password","new_password":"only hers now"}`
    expect logged_in("ann").put("/password", change).status() == 200
    expect anonymous().post("/login", "name=ann&password=ann+password", :form).status() == 401
    expect anonymous().post("/login", "name=ann&password=only+hers+now", :form).status() == 200
  })
}

fn restart_as(name: Str) {
  start(["ADMIN_NAME={name}", "ADMIN_PASSWORD={name} password"])
}

fn try_login(name: Str, password: Str) -> Reply {
  anonymous().post("/login", json.object().put("name", name).put("password", password).finish())
}

fn id_of(name: Str) -> Text { try_login(name, "{name} password").text_at("id") }

test "a new admin takes the board back from a stolen account" {
  with_site(site => {
    stolen = id_of("admin")
    _ = scenes.add_operator(site.admin, "ann")
    change = `{"password":"admin password","new_password":"only the thief's"}`
    thief = as_user("thief").with_login(site.admin.put("/password", change))

    restart_as("admin2")
    (admin2, second) = (logged_in("admin2"), id_of("admin2"))
    board = thief.stream("/board")
    expect board.next(1s).header("event") == "snapshot"
    for admin in [thief, admin2] { expect admin.delete("/operators/{second}").status() == 403 }

    expect admin2.delete("/operators/{stolen}").status() == 204
    expect site.since.was_logged("audit: {second} removed operator {stolen} named admin")
    expect board.wait_for_close(20s) is not none and thief.get("/peers").status() == 401
    expect site.keepalive("oslo").status() == 200 and logged_in("ann").get("/peers").status() == 200

    for _ in 0..2 {
      for password in ["admin password", "only the thief's"] {
        expect try_login("admin", password).status() == 401
      }

      restart_as("admin")
    }

    restart_as("admin3")
    expect admin2.delete("/operators/{id_of("admin3")}").status() == 403
    expect logged_in("admin3").delete("/operators/{second}").status() == 204
  })
}
