import server/scenarios { anonymous }
import ./scenes { logged_in, with_server }

with scenarios

test "only the admin adds, lists and removes operators" {
  with_server(() => {
    admin = logged_in("admin")
    id = scenes.add_operator(admin, "ann")
    ann = logged_in("ann")
    expect admin.get("/operators").text_at("operators.1.name") == "ann"

    for (outsider, status) in [(ann, 403), (anonymous(), 401)] {
      expect outsider.post("/operators", `{"name":"bo","password":"bo password"}`).status()
        == status
      expect outsider.get("/operators").status() == status
      expect outsider.delete("/operators/{id}").status() == status
    }

    expect admin.delete("/operators/{id}").status() == 204
    expect ann.post("/logout", "").status() == 401
  })
}

test "the admin can't be removed, even by themselves" {
  with_server(() => {
    admin = logged_in("admin")
    id = admin.get("/operators").text_at("operators.0.id")
    expect admin.delete("/operators/{id}").status() == 403
  })
}

test "an operator can replace the password that the admin gave them" {
  with_server(() => {
    _ = scenes.add_operator(logged_in("admin"), "ann")
    change = `{"password":"ann password","new_password":"only hers now"}`
    expect logged_in("ann").put("/password", change).status() == 200
    expect anonymous().post("/login", "name=ann&password=ann+password", :form).status() == 401
    expect anonymous().post("/login", "name=ann&password=only+hers+now", :form).status() == 200
  })
}
