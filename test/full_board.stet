// Runs the built server with as many peers as it allows. This script plays the collector, on the
// next port up: it posts a keepalive for each peer, and echoes each challenge that it's sent.
// At the end it hangs, as if its host had died.
import client
import exec
import io
import net
import settings
import tasks
import web
import server/auth
import server/http { Anyone, NoLimit }
import server/verbs { Verbs }
import ./built { Peers, Unsent, echo_challenges, peer_count, read_snapshot, report, start }

fn count_alive(listed: Peers) -> Int { listed.peers.count(peer => peer.status == "alive") }

fn fill_board(admin: web.Client, collector: web.Client) {
  _ = tasks.map_index(peer_count, max_tasks: 32, number => {
    collector.post("/keepalives", :json(report(number))).status
  })

  for _ in 0..240 {
    if count_alive(admin.get_json<Peers>("/peers")) == peer_count { return }
    _ = tasks.sleep(500ms)
  }

  panic("some peers never came alive")
}

// This leaves out the line that only a development build writes for every request.
fn logged_lines() -> Int {
  _ = tasks.sleep(2s)  // Some lines are written a little late.
  io.read(built.log_path).utf8_lossy().lines().count(line => not line.contains("Z POST /"))
}

fn refuse_one_more(collector: web.Client) {
  earlier = logged_lines()
  keepalive = web.Request { method: "POST", body: :json(report(peer_count)) }
  statuses =
    tasks.map_index(3_000, max_tasks: 32, _ => collector.send("/keepalives", keepalive).status())
  if statuses.any(status => status != 409) { panic("a peer past the limit wasn't refused") }
  added = logged_lines() - earlier
  if added != 0 {
    panic("the refused keepalives added {added} lines to the log")
  }
}

fn replace_a_peer(admin: web.Client, collector: web.Client) {
  _ = admin.request("/peers/{0.zero_pad(64)}", web.Request { method: "DELETE" })
  _ = collector.post("/keepalives", :json(report(peer_count)))
}

// Many HTTP clients give every POST an idempotency key. This is a minute of a full board's reports.
fn keep_alive_with_keys(collector: web.Client) {
  _ = tasks.map_index(6 * peer_count, max_tasks: 128, number => {
    keepalive = web.Request {
      method: "POST",
      body: :json(report(number % peer_count)),
      headers: [("idempotency-key", "keepalive-{number}")],
    }

    collector.request("/keepalives", keepalive).status
  })
}

fn hang(port: net.Port) {
  http.serve("127.0.0.1", port, http.Config {}, auth.no_sign_in, http.coded_errors, router => {
    router.write("POST /send", (_: Anyone<NoLimit>) => { _ = tasks.sleep(6s) })
  })
}

// It takes over 20 minutes for a full board's probes to be tried once, so this can't wait for them.
fn await_mail_about_collector(admin: web.Client) {
  for _ in 0..240 {
    unsent = admin.get_json<Unsent>("/mail")
    if unsent.failing.any(mail => mail.peer is none) {
      if unsent.waiting != 1 { panic("there's more mail than the one about the collector") }
      return
    }

    _ = tasks.sleep(500ms)
  }

  panic("the dead collector wasn't reported")
}

fn main() {
  url = settings.url("URL") else panic("URL isn't set")
  port = settings.port("PORT") else panic("PORT isn't set")
  collector_port = net.Port.of(port.number() + 1) else panic("PORT is the last port")
  var server = start(collector_port)
  with Http = client.new_pool() {
    (admin, collector) = built.log_in(url)
    _ = tasks.race(
      () => fill_board(admin, collector) catch e { panic("a call to the board failed: {e}") },
      () => echo_challenges(collector_port, collector) catch e {
        panic("the collector failed: {e}")
      },
    )

    refuse_one_more(collector)
    keep_alive_with_keys(collector)

    // The peers are really on the disk, and a board gets them all.
    _ = exec.stop(server, :kill, 0s)
    server = start(collector_port)
    if count_alive(read_snapshot(admin)) != peer_count { panic("the snapshot lacks some peers") }

    _ = exec.stop(server, :kill, 0s)
    server = start(collector_port, patience: "1s")
    _ = tasks.race(
      () => await_mail_about_collector(admin) catch e { panic("a call to the board failed: {e}") },
      () => hang(collector_port) catch e { panic("the collector failed: {e}") },
    )

    replace_a_peer(admin, collector)
  }

  if exec.stop(server, :term, 30s) is not :exited(0) { panic("the server didn't stop cleanly") }
}
