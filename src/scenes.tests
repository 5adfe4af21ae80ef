// Helpers for the tests that run the real server on a simulated network, disk and clock.
import json
import server/scenarios { Reply, TestClient, anonymous, as_user }
import ./main

pub fn with_server(scene: fn()) {
  scenarios.run(main.main, settings: ["ADMIN_NAME=admin", "ADMIN_PASSWORD=admin password"], scene)
}

pub fn logged_in(name: Str) -> TestClient {
  as_user(name)
    .with_login(anonymous().post("/login", "name={name}&password={name}+password", :form))
}

// Returns the new operator's id.
pub fn add_operator(admin: TestClient, name: Str) -> Text {
  body = json.object().put("name", name).put("password", "{name} password").finish()
  admin.post("/operators", body).text_at("id")
}

pub fn new_collector(admin: TestClient) -> TestClient {
  key = admin.post("/keys", `{"label":"hub","password":"admin password"}`).text_at("key")
  as_user("collector").with_header("authorization", "Bearer {key}")
}

// A running board, with an operator and a collector.
pub data Site { admin: TestClient, collector: TestClient }

pub fn with_site(scene: fn(Site)) {
  with_server(() => {
    admin = logged_in("admin")
    scene(Site { admin, collector: new_collector(admin) })
  })
}

pub fn Site.keepalive(self, peer: Str) -> ignorable Reply {
  @collector.post("/keepalives", json.object().put("peer", peer).finish())
}

pub fn Site.answer_probe(self, peer: Str) -> ignorable Reply {
  @collector.post("/probe-answers", json.object().put("peer", peer).finish())
}

pub fn Site.status(self, peer: Str) -> Text { @admin.get("/peers/{peer}").text_at("status") }
