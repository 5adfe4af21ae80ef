// Runs the built server with as many peers as it allows. This script plays the collector, on the
// next port up: it posts a keepalive for each peer, and echoes each challenge that it's sent.
// At the end it hangs, as if its host had died.
import client
import io
import net
import tasks
import web
import server/auth
import server/http { Anyone, NoLimit }
import server/verbs { Verbs }
import ./built { Timings, Unsent, await_true, peer_count, read_snapshot, report, with_collector }

// This leaves out the line that only a development build writes for every request.
fn logged_lines() -> Int {
  _ = tasks.sleep(2s)  // Some lines are written a little late.
  io.read(built.log_path).utf8_lossy().lines().count(line => not line.contains("Z POST /"))
}

fn refuse_one_more(collector: web.Client) {
  earlier = logged_lines()
  keepalive = web.Request { method: "POST", body: :json(report(peer_count)) }
  statuses =
    tasks.map_index(3_000, max_tasks: 32, _ => collector.send("/keepalives", keepalive).status())
  if statuses.any(status => status != 409) { panic("a peer past the limit wasn't refused") }
  added = logged_lines() - earlier
  if added != 0 {
    panic("the refused keepalives added {added} lines to the log")
  }
}

fn replace_a_peer(admin: web.Client, collector: web.Client) {
  _ = admin.request("/peers/{0.zero_pad(64)}", web.Request { method: "DELETE" })
  _ = collector.post("/keepalives", :json(report(peer_count)))
}

// Many HTTP clients give every POST an idempotency key. This is a minute of a full board's reports.
fn keep_alive_with_keys(collector: web.Client) {
  _ = tasks.map_index(6 * peer_count, max_tasks: 128, number => {
    keepalive = web.Request {
      method: "POST",
      body: :json(report(number % peer_count)),
      headers: [("idempotency-key", "keepalive-{number}")],
    }

    collector.request("/keepalives", keepalive).status
  })
}

fn hang(port: net.Port) {
  http.serve("127.0.0.1", port, http.Config {}, auth.no_sign_in, http.coded_errors, router => {
    router.write("POST /send", (_: Anyone<NoLimit>) => { _ = tasks.sleep(6s) })
  })
}

// It takes over 20 minutes for a full board's probes to be tried once, so this can't wait for them.
fn await_mail_about_collector(admin: web.Client) {
  await_true("the dead collector was reported", () => {
    admin.get_json<Unsent>("/mail").failing.any(mail => mail.peer is none)
  })

  if admin.get_json<Unsent>("/mail").waiting != 1 {
    panic("there's more mail than the one about the collector")
  }
}

fn main() {
  with Http = client.new_pool() {
    var board = built.start()
    (admin, collector, port) = (copy board.admin, copy board.collector, board.collector_port)
    with_collector(
      () => built.echo_challenges(port, collector),
      () => built.fill_board(admin, collector),
    )
    refuse_one_more(collector)
    keep_alive_with_keys(collector)

    // The peers are really on the disk, and a board gets them all.
    board.kill_and_restart()
    if read_snapshot(admin).count_alive() != peer_count { panic("the snapshot lacks some peers") }

    board.kill_and_restart(Timings { silence: "1s", collector_wait: "1s" })
    with_collector(() => hang(port), () => await_mail_about_collector(admin))
    replace_a_peer(admin, collector)
    board.stop()
  }
}
