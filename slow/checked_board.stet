// Runs the built server with as many peers as it allows, and checks them all. Then it checks one
// peer from many callers at once. This script plays the collector, on the next port up.
// It can take over a minute, so the gate doesn't run it. After `stet build`, run:
//
//     DATA=$(mktemp -d) PROGRAM=tmp/main PORT=8080 URL=http://127.0.0.1:8080 \
//       stet run slow/checked_board.stet
import client
import exec
import json
import net
import settings
import tasks
import web
import /test/built { Peer, Peers, await_true, echo_challenges, peer_count, report, start }

fn await_all_alive(admin: web.Client) {
  await_true("every peer was alive", () => {
    admin.get_json<Peers>("/peers").peers.count(peer => peer.status == "alive") == peer_count
  })
}

fn check(admin: web.Client, number: Int) {
  reply = admin.request("/peers/{number.zero_pad(64)}/check", web.Request { method: "POST" })
  if json.decode<Peer>(reply.body).status != "half-open" { panic("a check left a peer alive") }
}

fn fill_and_check(admin: web.Client, collector: web.Client) {
  _ = tasks.map_index(peer_count, max_tasks: 128, number => {
    collector.post("/keepalives", :json(report(number))).status
  })

  await_all_alive(admin)
  _ = tasks.map_index(peer_count, max_tasks: 128, number => check(admin, number))
  await_all_alive(admin)
  _ = tasks.map_index(peer_count, max_tasks: 128, _ => check(admin, 0))
  await_all_alive(admin)
}

fn main() {
  url = settings.url("URL") else panic("URL isn't set")
  port = settings.port("PORT") else panic("PORT isn't set")
  collector_port = net.Port.of(port.number() + 1) else panic("PORT is the last port")
  server = start(collector_port)
  with Http = client.new_pool() {
    (admin, collector) = built.log_in(url)
    _ = tasks.race(
      () => fill_and_check(admin, collector) catch e { panic("a call to the board failed: {e}") },
      () => echo_challenges(collector_port, collector) catch e {
        panic("the collector failed: {e}")
      },
    )
  }

  if exec.stop(server, :term, 30s) is not :exited(0) { panic("the server didn't stop cleanly") }
}
