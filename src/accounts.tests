import json
import server/scenarios { Reply, TestClient, anonymous, as_user, start, wait }
import ./scenes { logged_in, with_server, with_site }

with scenarios

test "only the admin adds, lists and removes operators" {
  with_server(() => {
    admin = logged_in("admin")
    id = scenes.add_operator(admin, "ann")
    ann = logged_in("ann")
    expect admin.get("/operators").text_at("operators.1.name") == "ann"

    for (outsider, status) in [(ann, 403), (anonymous(), 401)] {
      expect outsider.post("/operators", `{"name":"bo","password":"bo password"}`).status()
        == status
      expect outsider.get("/operators").status() == status
      expect outsider.delete("/operators/{id}").status() == status
    }

    expect admin.delete("/operators/{id}").status() == 204
    expect ann.post("/logout", "").status() == 401
  })
}

test "the admin can't be removed, even by themselves" {
  with_server(() => {
    admin = logged_in("admin")
    id = admin.get("/operators").text_at("operators.0.id")
    expect admin.delete("/operators/{id}").status() == 403
  })
}

test "an operator can replace the password that the admin gave them" {
  with_server(() => {
    _ = scenes.add_operator(logged_in("admin"), "ann")
    change = `{"password":"ann password","new_password":"only hers now"}`
    expect logged_in("ann").put("/password", change).status() == 200
    expect anonymous().post("/login", "name=ann&password=ann+password", :form).status() == 401
    expect anonymous().post("/login", "name=ann&password=only+hers+now", :form).status() == 200
  })
}

test "an operator's 21st login ends their first session, and no other" {
  with_site(site => {
    _ = scenes.add_operator(site.admin, "ann")
    sessions = List.filled_by(21, _ => logged_in("ann"))
    expect sessions.map(ann => ann.get("/peers").status()) == [401] + List.filled(20, 200)
    expect site.admin.get("/peers").status() == 200
  })
}

test "a session ends 30 days after its login, however often it's used" {
  with_server(() => {
    _ = scenes.add_operator(logged_in("admin"), "ann")
    monitor = logged_in("ann")
    for _ in 0..29 {
      wait(24h)
      expect monitor.get("/mail").status() == 200
    }

    wait(24h - 1m)
    expect monitor.get("/mail").status() == 200
    wait(24h + 1m)
    expect monitor.get("/mail").status() == 401 and logged_in("ann").get("/mail").status() == 200
  })
}

fn restart_as(name: Str) {
  start(["ADMIN_NAME={name}", "ADMIN_PASSWORD={name} password"])
}

fn try_login(name: Str, password: Str) -> Reply {
  anonymous().post("/login", json.object().put("name", name).put("password", password).finish())
}

fn id_of(name: Str) -> Text { try_login(name, "{name} password").text_at("id") }

test "a new admin takes the board back from a stolen account" {
  with_site(site => {
    stolen = id_of("admin")
    _ = scenes.add_operator(site.admin, "ann")
    change = `{"password":"admin password","new_password":"only the thief's"}`
    thief = as_user("thief").with_login(site.admin.put("/password", change))

    restart_as("admin2")
    (admin2, second) = (logged_in("admin2"), id_of("admin2"))
    board = scenes.open_board(thief)
    for admin in [thief, admin2] { expect admin.delete("/operators/{second}").status() == 403 }

    expect admin2.delete("/operators/{stolen}").status() == 204
    expect site.since.was_logged("audit: {second} removed operator {stolen} named admin")
    expect board.wait_for_close(20s) is not none and thief.get("/peers").status() == 401
    expect site.keepalive("oslo").status() == 200 and logged_in("ann").get("/peers").status() == 200

    for _ in 0..2 {
      for password in ["admin password", "only the thief's"] {
        expect try_login("admin", password).status() == 401
      }

      restart_as("admin")
    }

    restart_as("admin3")
    expect admin2.delete("/operators/{id_of("admin3")}").status() == 403
    expect logged_in("admin3").delete("/operators/{second}").status() == 204
  })
}

test "the new admin can go through the keys and operators that a removed one added" {
  with_site(site => {
    (stolen, ann) = (id_of("admin"), scenes.add_operator(site.admin, "ann"))
    restart_as("admin2")
    admin2 = logged_in("admin2")
    expect admin2.delete("/operators/{stolen}").status() == 204

    key = admin2.get("/keys").text_at("keys.0.id")
    expect admin2.delete("/keys/{key}").status() == 204 and site.keepalive("oslo").status() == 401

    expect admin2.get("/operators").text_at("operators.0.id") == ann
    expect admin2.delete("/operators/{ann}").status() == 204
    expect try_login("ann", "ann password").status() == 401
  })
}

type Name = admin | ann | bo | cy
type Deed = start_as(Name) | add_operator(by: Name, new: Name) | remove(by: Name, other: Name)
type Deeds = List<Deed> where it.size <= 12

// `rank` is 0 for an operator, and counts the admins up from 1 in the order that they were added.
type Account { id: Text, client: TestClient, rank: Int }
type Roster { accounts: Map<Name, Account> = Map(), admins_added: Set<Name> = Set() }

fn Roster.add(edit self, name: Name, rank: Int) {
  @accounts[name] = Account { id: id_of(name.name), client: logged_in(name.name), rank }
}

fn Roster.act(edit self, deed: Deed) {
  match deed {
    :start_as(name) => {
      restart_as(name.name)
      if not @accounts.has(name) and @admins_added.add(name) { @add(name, @admins_added.size) }
    }
    :add_operator(by, new) => {
      caller = @accounts.get(by) else return
      body = json.object().put("name", new.name).put("password", "{new} password").finish()
      status = caller.client.post("/operators", body).status()
      expect status == if caller.rank == 0 { 403 } else if @accounts.has(new) { 409 } else { 201 }
      if status == 201 { @add(new, 0) }
    }
    :remove(by, other) => {
      (some(caller), some(target)) = (@accounts.get(by), @accounts.get(other)) else return
      status = caller.client.delete("/operators/{target.id}").status()
      expect status == if caller.rank > target.rank { 204 } else { 403 }
      expect target.client.get("/peers").status() == if status == 204 { 401 } else { 200 }
      if status == 204 { _ = @accounts.swap_remove(other) }
    }
  }
}

test "whatever was done before, a start with a new name can shut everyone else out" (deeds: Deeds) {
  set_time_limit(5m)
  with_server(() => {
    var roster = Roster {}
    for deed in [Deed.start_as(:admin)] + deeds { roster.act(deed) }

    restart_as("owner")
    (owner, id) = (logged_in("owner"), id_of("owner"))
    expect owner.get("/operators").int_at("operators.size") == roster.accounts.size + 1
    for _, account in roster.accounts {
      expect account.client.delete("/operators/{id}").status() == 403
      expect owner.delete("/operators/{account.id}").status() == 204
      expect account.client.get("/peers").status() == 401
    }
  })
}

test "an admin can be replaced again and again" {
  with_server(() => {
    var earlier = id_of("admin")
    for number in 0..30 {
      restart_as("admin{number}")
      expect logged_in("admin{number}").delete("/operators/{earlier}").status() == 204
      earlier = id_of("admin{number}")
    }
  })
}
