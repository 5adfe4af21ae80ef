import server/scenarios { TestClient, anonymous }
import ./scenes { logged_in, new_collector, with_server }

with scenarios

fn keepalive_status(client: TestClient) -> Int {
  client.post("/keepalives", `{"peer":"oslo"}`).status()
}

test "only a collector's key reports, and only until it's revoked" {
  with_server(() => {
    admin = logged_in("admin")
    collector = new_collector(admin)
    expect keepalive_status(collector) == 200
    expect keepalive_status(admin) == 401
    expect keepalive_status(anonymous()) == 401

    id = admin.get("/keys").text_at("keys.0.id")
    expect admin.delete("/keys/{id}").status() == 204
    expect keepalive_status(collector) == 401
  })
}

test "making a key takes the admin and their password" {
  with_server(() => {
    admin = logged_in("admin")
    _ = scenes.add_operator(admin, "ann")
    expect admin.post("/keys", `{"label":"a","password":"a wrong one"}`).status() == 403
    expect logged_in("ann").post("/keys", `{"label":"a","password":"ann password"}`).status() == 403
    expect new_collector(admin).get("/keys").status() == 401
  })
}

test "a key outlasts the admin's password" {
  with_server(() => {
    admin = logged_in("admin")
    collector = new_collector(admin)
    change = `{"password":"admin password","new_password":"quite another"}`
    expect admin.put("/password", change).status() == 200
    expect keepalive_status(collector) == 200
  })
}
