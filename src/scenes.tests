// Helpers for the tests that run the real server on a simulated network, disk and clock.
import json
import tasks
import server/scenarios {
  OpenStream, Reply, TestClient, Checkpoint, anonymous, as_user, becomes_true, checkpoint,
  last_as_reply, mail_relay_address, peer_address,
}
import ./main

pub fn with_server(scene: fn()) { with_server_on([], scene) }

pub fn with_server_on(files: [(Str, [u8])], scene: fn()) {
  scenarios.run(
    main.main,
    settings: [
      "ADMIN_NAME=admin",
      "ADMIN_PASSWORD=admin password",
      "COLLECTOR_URL={peer_address("collector")}/send",
      "COLLECTOR_TOKEN=board-to-collector",
      "SMTP={mail_relay_address("smtp")}",
      "MAIL_FROM=board@example.com",
      "ON_CALL=pager@example.com",
    ],
    files: files,
    scene,
  )
}

// The fake relay is on this machine, so it takes a login to make the board use TLS with it.
pub const relay_login = "SMTP_LOGIN=board:secret@127.0.0.1"

// From now on, a new peer goes down a second after its keepalive, and an alive one stays so.
pub fn start_with_quick_outages(more: [Text] = []) {
  scenarios.start(["FIRST_WAIT=1s", "MAX_MISSES=1", "SILENCE=24h"] + more)
}

pub fn logged_in(name: Str) -> TestClient {
  as_user(name)
    .with_login(anonymous().post("/login", "name={name}&password={name}+password", :form))
}

// Returns the new operator's id.
pub fn add_operator(admin: TestClient, name: Str) -> Text {
  body = json.object().put("name", name).put("password", "{name} password").finish()
  admin.post("/operators", body).text_at("id")
}

pub fn new_collector(admin: TestClient) -> TestClient {
  key = admin.post("/keys", `{"label":"hub","password":"admin password"}`).text_at("key")
  as_user("collector").with_header("authorization", "Bearer {key}")
}

// A running board, with an operator and a collector.
pub data Site { admin: TestClient, collector: TestClient, since: Checkpoint }

pub fn with_site(scene: fn(Site)) { with_server(() => scene(new_site())) }

// Starts on the files of a data folder that an earlier build wrote.
pub fn with_site_on(saved: [(Str, [u8])], scene: fn(Site)) {
  paths = saved.map(((name, _)) => "data/{name}")
  files = List.filled_by(saved.size, at => (paths[at][..], saved[at].1[..]))
  with_server_on(files, () => scene(Site { ..new_site(), since: Checkpoint {} }))
}

pub fn new_site() -> Site {
  admin = logged_in("admin")
  Site { admin, collector: new_collector(admin), since: checkpoint() }
}

pub fn Site.keepalive(self, peer: Str) -> ignorable Reply {
  @collector.post("/keepalives", json.object().put("peer", peer).finish())
}

pub fn Site.answer_probe(self, peer: Str) -> ignorable Reply {
  @collector.post("/probe-answers", json.object().put("peer", peer).finish())
}

pub fn Site.status(self, peer: Str) -> Text { @admin.get("/peers/{peer}").text_at("status") }

pub fn Site.echo(self, peer: Str, token: Str) -> ignorable Reply {
  @collector.post("/echoes", json.object().put("peer", peer).put("token", token).finish())
}

pub fn Site.check(self, peer: Str) -> ignorable Reply { @admin.post("/peers/{peer}/check", "") }

pub fn Site.make_quiet(
  self,
  peer: Str,
  seconds: Int,
  reason: Str = "new router",
) -> ignorable Reply {
  @admin.put(
    "/peers/{peer}/quiet",
    json.object().put("seconds", seconds).put("reason", reason).finish(),
  )
}

pub fn Site.end_quiet(self, peer: Str) -> ignorable Reply { @admin.delete("/peers/{peer}/quiet") }

// The requests of one kind that the collector has been sent for a peer, oldest first.
pub fn Site.sent(self, peer: Str, kind: Str) -> List<Reply> {
  @since.outgoing_calls("POST /send").map(call => last_as_reply([call])).filter(sent => {
    sent.text_at("peer") == peer and sent.text_at("kind") == kind
  })
}

// Sends a keepalive for a peer that's new, suspect or down, and returns its challenge's token.
pub fn Site.get_challenged(self, peer: Str) -> Text {
  earlier = @sent(peer, "challenge").size
  @keepalive(peer)
  expect becomes_true(1s, () => @sent(peer, "challenge").size > earlier)
  @sent(peer, "challenge")[earlier].text_at("token")
}

pub fn Site.bring_alive(self, peer: Str) {
  expect @echo(peer, @get_challenged(peer)).text_at("status") == "alive"
}

// Adds the peers NAME-0, NAME-1 and so on, either all at once or a time `apart`.
pub fn Site.add_crowd(self, name: Str, count: Size, apart: Duration? = none) {
  _ = tasks.map_index(count, max_tasks: if apart is none { 64 } else { 1 }, number => {
    @keepalive("{name}-{number}")
    if apart is some(gap) { scenarios.wait(gap) }
  })
}

// Adds a crowd whose peers each echo any challenge within half a second of its reaching the
// collector. They all have to come alive within `limit`.
pub fn Site.bring_crowd_alive(self, name: Str, count: Size, limit: Duration) {
  @add_crowd(name, count)

  var handled = 0
  for _ in 0..limit.ms() / 500 {
    scenarios.wait(500ms)
    calls = @since.outgoing_calls("POST /send")
    _ = tasks.map(calls[handled..], max_tasks: 64, call => {
      sent = last_as_reply([call])
      if sent.text_at("peer").starts_with(name) and sent.text_at("kind") == "challenge" {
        @echo(sent.text_at("peer"), sent.text_at("token"))
      }
    })

    handled = calls.size
    if @admin.get("/peers").body.count(`"alive"`) == count { return }
  }

  panic("some of the crowd never came alive")
}

// The mail that the on-call operator has been sent, oldest first.
pub fn Site.mails(self) -> List<Reply> {
  @since.outgoing_calls("MAIL pager@example.com").map(call => last_as_reply([call]))
}

pub fn Site.subjects(self) -> List<Text> { @mails().map(mail => mail.header("subject")) }

pub fn Site.admin_id(self) -> Text { @admin.get("/operators").text_at("operators.0.id") }

pub fn Site.times_logged(self, text: Str) -> Int {
  @since.log_lines().count(logged => logged.contains(text))
}

// Returns a board that has been read as far as its snapshot.
pub fn open_board(operator: TestClient) -> OpenStream {
  board = operator.stream("/board")
  expect board.next(1s).header("event") == "snapshot"
  board
}

// What a new board begins with.
pub fn Site.snapshot(self) -> Reply {
  board = @admin.stream("/board")
  first = board.next(1s)
  board.close()
  first
}

// The names in GET /outages.
pub fn Site.outages(self) -> List<Text> {
  listed = @admin.get("/outages")
  List.filled_by(listed.int_at("outages.size"), at => listed.text_at("outages.{at}.peer"))
}

// Each item that has been mailed, oldest first, as in "oslo down" or "oslo back".
pub fn Site.items(self) -> List<Text> { @mails().flat_map(mail => items_in(mail)) }

pub fn items_in(mail: Reply) -> List<Text> {
  subject = mail.header("subject")
  if subject.strip_prefix("Peer ") is some(one) { return [one.replace(" is ", " ")] }
  if not subject.starts_with("Peers: ") { return [] }
  mail.body.trim().lines().map(line => Text(line.cut_text(" at ").0))
}

const scene_start = Moment.from_ms(1_803_891_600_000)  // 2027-03-01T09:00:00Z

// A time on a test's own clock, whose zero is ten minutes into the scene.
pub fn clock(minutes: Int, seconds: Int = 0) -> Moment {
  scene_start + (10 + minutes) * 1m + seconds * 1s
}

pub fn now() -> Moment { Moment.from_ms(checkpoint().at) }

pub fn wait_until(time: Moment) {
  left = time - now()
  expect left >= 0s
  scenarios.wait(left)
}

// Adds a peer that stays silent, so that with the default settings it goes down just after `time`.
pub fn Site.go_down_at(self, peer: Str, time: Moment) {
  wait_until(time - 80s)
  @keepalive(peer)
}

// Sends a keepalive every 10 seconds, and a last one at `time`. The peer has to stay alive.
pub fn Site.keep_alive_until(self, peer: Str, time: Moment) {
  while now() < time - 10s {
    scenarios.wait(10s)
    expect @keepalive(peer).text_at("status") == "alive"
  }

  wait_until(time)
  expect @keepalive(peer).text_at("status") == "alive"
}

// Expects just these mails so far, each within a second after its time.
pub fn Site.expect_mails(self, expected: [(Str, Moment)]) {
  expect @subjects() == expected.map(((subject, _)) => Text(subject))
  for at, time in @mail_times() { expect 0s <= time - expected[at].1 < 1s }
}

pub fn Site.mail_times(self) -> List<Moment> {
  @since.outgoing_calls("MAIL").map(call => scene_start + call.at * 1ms)
}

// An event in a word or two, as in "down" or "not quiet".
pub fn words(event: Reply) -> Text {
  match event.header("event") {
    "change" => event.text_at("status")
    "quiet" if event.json_at("quiet") == "null" => "not quiet"
    else => event.header("event")
  }
}
