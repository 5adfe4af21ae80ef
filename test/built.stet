// What the scripts share: starting and stopping the built server, and calling it.
import exec
import json { Json }
import net
import settings
import tasks
import web
import server/auth
import server/http { Anyone, NoLimit }
import server/verbs { Verbs }

pub const peer_count = 20_000
pub const log_path: Path = "server.log"

data Session is Json { token: Text }
data Key is Json { key: Text }
pub data Quiet is Json { reason: Text }
pub data Peer is Json { peer: Text, status: Text, quiet: Quiet? }
pub data Peers is Json { peers: List<Peer> }
pub data FailedMail is Json { peer: Text? }
pub data Unsent is Json { waiting: Int, failing: List<FailedMail>, gathered: Int }

// Each name is as long as a name can be.
pub fn report(number: Int) -> Text { json.object().put("peer", number.zero_pad(64)).finish() }

// By default no wait ends during the run, however slow the machine is.
pub data Timings {
  silence: Setting = "1h",
  first_wait: Setting = "5m",
  max_misses: Setting = "5",
  collector_wait: Setting = "1h",
  mail_every: Setting = "1h",
}

// The running server, with its admin and a collector logged in. It posts to `collector_port`.
pub type Board {
  server: exec.Child,
  pub readonly collector_port: net.Port,
  pub readonly admin: web.Client,
  pub readonly collector: web.Client,
}

pub fn start(timings: Timings = Timings {}) -> Board {
  url = settings.url("URL") else panic("URL isn't set")
  port = settings.port("PORT") else panic("PORT isn't set")
  collector_port = net.Port.of(port.number() + 1) else panic("PORT is the last port")
  server = start_server(collector_port, timings)
  (admin, collector) = log_in(url)
  Board { server, collector_port, admin, collector }
}

pub fn Board.kill_and_restart(edit self, timings: Timings = Timings {}) {
  _ = exec.stop(@server, :kill, 0s)
  @server = start_server(@collector_port, timings)
}

pub fn Board.stop(self) {
  if exec.stop(@server, :term, 30s) is not :exited(0) { panic("the server didn't stop cleanly") }
}

// Waits until the server says that it's ready.
fn start_server(collector_port: net.Port, timings: Timings) -> exec.Child {
  program = settings.program("PROGRAM") else panic("PROGRAM isn't set")
  options = exec.Start {
    output: :pipe,
    error: :file(log_path, :append),
    overrides: exec.any_environment(),
    env: [
      exec.Variable {
        name: "COLLECTOR_URL",
        value: "http://127.0.0.1:{collector_port.number()}/send",
      },
    ],
    settings: [
      exec.EnvVar { name: "ADMIN_NAME", value: "admin" },
      exec.EnvVar { name: "ADMIN_PASSWORD", value: "a long password" },
      exec.EnvVar { name: "COLLECTOR_TOKEN", value: "board-to-collector" },
      exec.EnvVar { name: "COLLECTOR_WAIT", value: timings.collector_wait },
      exec.EnvVar { name: "SMTP", value: "127.0.0.1:1" },  // Mail stays where GET /mail shows it.
      exec.EnvVar { name: "MAIL_FROM", value: "board@example.com" },
      exec.EnvVar { name: "ON_CALL", value: "pager@example.com" },
      exec.EnvVar { name: "SILENCE", value: timings.silence },
      exec.EnvVar { name: "FIRST_WAIT", value: timings.first_wait },
      exec.EnvVar { name: "MAX_MISSES", value: timings.max_misses },
      exec.EnvVar { name: "MAIL_EVERY", value: timings.mail_every },
    ],
  }

  :started(server) = exec.start(program, options) else panic("the server didn't start")
  if Exec.stream(server, :output)?.next() is none { panic("the server didn't start") }
  server
}

fn signed_in(url: Url, token: Str) -> web.Client {
  web.Client { site: web.site(url), auth: web.bearer_from_secret(copy token, url) }
}

// Returns the admin, and a collector.
fn log_in(url: Url) -> (web.Client, web.Client) {
  login = `{"name":"admin","password":"a long password"}`
  admin =
    signed_in(url, web.Client { site: web.site(url) }.post_json<Session>("/login", login).token)
  key = admin.post_json<Key>("/keys", `{"label":"hub","password":"a long password"}`).key
  (admin, signed_in(url, key))
}

// Makes `calls` to the board while `collector` answers what the board posts.
pub fn with_collector<E: Shown>(
  collector: concurrent fn() fails E,
  calls: concurrent fn() fails E,
) {
  _ = tasks.race(
    () => calls() catch e { panic("a call to the board failed: {e}") },
    () => collector() catch e { panic("the collector failed: {e}") },
  )
}

data Sent is Json { peer: Text, kind: Text, token: Text? }

// Plays a collector whose peers are all healthy.
pub fn echo_challenges(port: net.Port, collector: web.Client) {
  http.serve("127.0.0.1", port, http.Config {}, auth.no_sign_in, http.coded_errors, router => {
    router.write("POST /send", (_: Anyone<NoLimit>, sent: Sent) => {
      echo = json.object().put("peer", sent.peer).put("token", sent.token else "").finish()
      _ = collector.post("/echoes", :json(echo))
    })
  })
}

pub fn Peers.count_alive(self) -> Int { @peers.count(peer => peer.status == "alive") }

pub fn await_all_alive(admin: web.Client) {
  await_true(
    "every peer was alive",
    () => admin.get_json<Peers>("/peers").count_alive() == peer_count,
  )
}

// This needs a collector that echoes their challenges.
pub fn fill_board(admin: web.Client, collector: web.Client) {
  _ = tasks.map_index(peer_count, max_tasks: 128, number => {
    collector.post("/keepalives", :json(report(number))).status
  })

  await_all_alive(admin)
}

pub fn read_snapshot(admin: web.Client) -> Peers {
  var call = admin.open("/board", web.Request { max_body: 1 << 26 }, time_limit: 30s)
  var received = List<u8>(), piece = List<u8>()
  while call.next(edit piece) {
    received.extend(piece)
    if not piece.has('\n') { continue }
    if received.cut_bytes("data: ").1?.cut('\n') is some((line, some(_))) {
      return json.decode<Peers>(line)
    }
  }

  panic("the board ended before its snapshot")
}

pub fn await_true<E>(what: Str, condition: fn() -> Bool fails E) {
  for _ in 0..240 {
    if condition() { return }
    _ = tasks.sleep(500ms)
  }

  panic("it never happened that {what}")
}
