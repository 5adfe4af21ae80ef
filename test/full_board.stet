// Runs the built server with as many peers as it allows. This script plays the collector, on the
// next port up: it posts a keepalive for each peer, and echoes each challenge that it's sent.
// At the end it hangs, as if its host had died.
import client
import exec
import json { Json }
import net
import settings
import tasks
import web
import server/auth
import server/http { Anyone, NoLimit }
import server/verbs { Verbs }

const peer_count = 20_000

data Session is Json { token: Text }
data Key is Json { key: Text }
data Sent is Json { peer: Text, kind: Text, token: Text? }
data Peer is Json { peer: Text, status: Text }
data Peers is Json { peers: List<Peer> }
data FailedMail is Json { peer: Text? }
data Unsent is Json { waiting: Int, failing: List<FailedMail> }

// Each name is as long as a name can be.
fn report(number: Int) -> Text { json.object().put("peer", number.zero_pad(64)).finish() }

// Starts the server, and waits until it says that it's ready. No wait ends during the run, however
// slow the machine is, unless `patience` is short.
fn start(collector_port: net.Port, patience: Setting = "1h") -> exec.Child {
  program = settings.program("PROGRAM") else panic("PROGRAM isn't set")
  options = exec.Start {
    output: :pipe,
    overrides: exec.any_environment(),
    env: [
      exec.Variable {
        name: "COLLECTOR_URL",
        value: "http://127.0.0.1:{collector_port.number()}/send",
      },
    ],
    settings: [
      exec.EnvVar { name: "ADMIN_NAME", value: "admin" },
      exec.EnvVar { name: "ADMIN_PASSWORD", value: "a long password" },
      exec.EnvVar { name: "COLLECTOR_TOKEN", value: "board-to-collector" },
      exec.EnvVar { name: "COLLECTOR_WAIT", value: patience },
      exec.EnvVar { name: "SMTP", value: "127.0.0.1:1" },  // Mail stays where GET /mail shows it.
      exec.EnvVar { name: "MAIL_FROM", value: "board@example.com" },
      exec.EnvVar { name: "ON_CALL", value: "pager@example.com" },
      exec.EnvVar { name: "SILENCE", value: patience },
      exec.EnvVar { name: "FIRST_WAIT", value: "5m" },
    ],
  }

  :started(server) = exec.start(program, options) else panic("the server didn't start")
  if Exec.stream(server, :output)?.next() is none { panic("the server didn't start") }
  server
}

fn signed_in(url: Url, token: Str) -> web.Client {
  web.Client { site: web.site(url), auth: web.bearer_from_secret(copy token, url) }
}

fn echo_challenges(port: net.Port, collector: web.Client) {
  http.serve("127.0.0.1", port, http.Config {}, auth.no_sign_in, http.coded_errors, router => {
    router.write("POST /send", (_: Anyone<NoLimit>, sent: Sent) => {
      echo = json.object().put("peer", sent.peer).put("token", sent.token else "").finish()
      _ = collector.post("/echoes", :json(echo))
    })
  })
}

fn count_alive(listed: Peers) -> Int { listed.peers.count(peer => peer.status == "alive") }

fn fill_board(admin: web.Client, collector: web.Client) {
  _ = tasks.map_index(peer_count, max_tasks: 32, number => {
    collector.post("/keepalives", :json(report(number))).status
  })

  extra =
    collector.send("/keepalives", web.Request { method: "POST", body: :json(report(peer_count)) })
  if extra.status() != 409 { panic("a peer past the limit wasn't refused") }

  for _ in 0..240 {
    if count_alive(admin.get_json<Peers>("/peers")) == peer_count { return }
    _ = tasks.sleep(500ms)
  }

  panic("some peers never came alive")
}

// Many HTTP clients give every POST an idempotency key. This is a minute of a full board's reports.
fn keep_alive_with_keys(collector: web.Client) {
  _ = tasks.map_index(6 * peer_count, max_tasks: 128, number => {
    keepalive = web.Request {
      method: "POST",
      body: :json(report(number % peer_count)),
      headers: [("idempotency-key", "keepalive-{number}")],
    }

    collector.request("/keepalives", keepalive).status
  })
}

fn read_snapshot(admin: web.Client) -> Peers {
  var call = admin.open("/board", web.Request { max_body: 1 << 24 }, time_limit: 30s)
  var received = List<u8>(), piece = List<u8>()
  while call.next(edit piece) {
    received.extend(piece)
    if received.cut_bytes("data: ").1?.cut('\n') is some((line, some(_))) {
      return json.decode<Peers>(line)
    }
  }

  panic("the board ended before its snapshot")
}

fn hang(port: net.Port) {
  http.serve("127.0.0.1", port, http.Config {}, auth.no_sign_in, http.coded_errors, router => {
    router.write("POST /send", (_: Anyone<NoLimit>) => { _ = tasks.sleep(6s) })
  })
}

// It takes over 20 minutes for a full board's probes to be tried once, so this can't wait for them.
fn await_mail_about_collector(admin: web.Client) {
  for _ in 0..240 {
    unsent = admin.get_json<Unsent>("/mail")
    if unsent.failing.any(mail => mail.peer is none) {
      if unsent.waiting != 1 { panic("there's more mail than the one about the collector") }
      return
    }

    _ = tasks.sleep(500ms)
  }

  panic("the dead collector wasn't reported")
}

fn main() {
  url = settings.url("URL") else panic("URL isn't set")
  port = settings.port("PORT") else panic("PORT isn't set")
  collector_port = net.Port.of(port.number() + 1) else panic("PORT is the last port")
  var server = start(collector_port)
  with Http = client.new_pool() {
    login = `{"name":"admin","password":"a long password"}`
    admin =
      signed_in(url, web.Client { site: web.site(url) }.post_json<Session>("/login", login).token)
    key = admin.post_json<Key>("/keys", `{"label":"hub","password":"a long password"}`).key
    collector = signed_in(url, key)
    _ = tasks.race(
      () => fill_board(admin, collector) catch e { panic("a call to the board failed: {e}") },
      () => echo_challenges(collector_port, collector) catch e {
        panic("the collector failed: {e}")
      },
    )

    keep_alive_with_keys(collector)

    // The peers are really on the disk, and a board gets them all.
    _ = exec.stop(server, :kill, 0s)
    server = start(collector_port)
    if count_alive(read_snapshot(admin)) != peer_count { panic("the snapshot lacks some peers") }

    _ = exec.stop(server, :kill, 0s)
    server = start(collector_port, patience: "1s")
    _ = tasks.race(
      () => await_mail_about_collector(admin) catch e { panic("a call to the board failed: {e}") },
      () => hang(collector_port) catch e { panic("the collector failed: {e}") },
    )
  }

  if exec.stop(server, :term, 30s) is not :exited(0) { panic("the server didn't stop cleanly") }
}
