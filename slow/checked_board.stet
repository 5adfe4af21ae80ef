// Runs the built server with as many peers as it allows, and checks them all. Then it checks one
// peer from many callers at once. This script plays the collector, on the next port up.
// It can take over a minute, so the gate doesn't run it. After `stet build`, run:
//
//     DATA=$(mktemp -d) PROGRAM=tmp/main PORT=8080 URL=http://127.0.0.1:8080 \
//       stet run slow/checked_board.stet
import client
import json
import tasks
import web
import /test/built { Peer, await_all_alive, peer_count }

fn check(admin: web.Client, number: Int) {
  reply = admin.request("/peers/{number.zero_pad(64)}/check", web.Request { method: "POST" })
  if json.decode<Peer>(reply.body).status != "half-open" { panic("a check left a peer alive") }
}

fn fill_and_check(admin: web.Client, collector: web.Client) {
  built.fill_board(admin, collector)
  _ = tasks.map_index(peer_count, max_tasks: 128, number => check(admin, number))
  await_all_alive(admin)
  _ = tasks.map_index(peer_count, max_tasks: 128, _ => check(admin, 0))
  await_all_alive(admin)
}

fn main() {
  with Http = client.new_pool() {
    board = built.start()
    built.with_collector(
      () => built.echo_challenges(board.collector_port, board.collector),
      () => fill_and_check(board.admin, board.collector),
    )

    board.stop()
  }
}
