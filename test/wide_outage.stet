// Runs the built server with as many peers as it allows. They all go down while they're quiet, and
// then their news is gathered and raised.
import client
import json { Json }
import tasks
import web
import ./built { Peer, Timings, Unsent, await_true, peer_count, read_snapshot, report }

data Outages is Json { outages: List<Peer> }

fn list_outages(admin: web.Client) -> List<Peer> {
  json.decode<Outages>(admin.request("/outages", web.Request { max_body: 1 << 26 }).body).outages
}

// JSON spends six bytes on each character of this reason, so none is longer.
const reason = "\u{1}".repeat(200)

fn add_quiet_peers(admin: web.Client, collector: web.Client) {
  quiet = json.object().put("seconds", 604_800).put("reason", reason).finish()
  _ = tasks.map_index(peer_count, max_tasks: 128, number => {
    _ = collector.post("/keepalives", :json(report(number)))
    put = web.Request { method: "PUT", body: :json(quiet) }
    admin.request("/peers/{number.zero_pad(64)}/quiet", put).status
  })
}

fn end_quiets(admin: web.Client) {
  _ = tasks.map_index(peer_count, max_tasks: 128, number => {
    admin.request("/peers/{number.zero_pad(64)}/quiet", web.Request { method: "DELETE" }).status
  })
}

fn expect_mail(admin: web.Client, waiting: Int, gathered: Int) {
  unsent = admin.get_json<Unsent>("/mail")
  if (unsent.waiting, unsent.gathered) != (waiting, gathered) {
    panic("{unsent.waiting} mails are waiting, and {unsent.gathered} items are gathered")
  }
}

fn main() {
  with Http = client.new_pool() {
    var board = built.start(Timings { first_wait: "10s", max_misses: "1000" })
    (admin, collector) = (copy board.admin, copy board.collector)
    add_quiet_peers(admin, collector)

    board.kill_and_restart(Timings { max_misses: "1" })
    await_true("every peer was down", () => list_outages(admin).size == peer_count)
    if read_snapshot(admin).peers.count(peer => peer.quiet?.reason == reason) != peer_count {
      panic("the snapshot lacks some quiets")
    }

    expect_mail(admin, waiting: 0, gathered: 0)
    end_quiets(admin)
    expect_mail(admin, waiting: 1, gathered: peer_count - 1)

    board.kill_and_restart(Timings { mail_every: "1s" })
    await_true("the news was raised", () => admin.get_json<Unsent>("/mail").gathered == 0)
    expect_mail(admin, waiting: 21, gathered: 0)
    board.stop()
  }
}
