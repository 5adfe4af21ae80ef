// Runs the built server with as many peers as it allows. They all go down while they're quiet, and
// then their news is gathered and raised.
import client
import exec
import json { Json }
import net
import settings
import tasks
import web
import ./built { Peer, Unsent, await_true, peer_count, read_snapshot, report, start }

data Outages is Json { outages: List<Peer> }

fn list_outages(admin: web.Client) -> List<Peer> {
  json.decode<Outages>(admin.request("/outages", web.Request { max_body: 1 << 26 }).body).outages
}

// JSON spends six bytes on each character of this reason, so none is longer.
const reason = "\u{1}".repeat(200)

fn add_quiet_peers(admin: web.Client, collector: web.Client) {
  quiet = json.object().put("seconds", 604_800).put("reason", reason).finish()
  _ = tasks.map_index(peer_count, max_tasks: 128, number => {
    _ = collector.post("/keepalives", :json(report(number)))
    put = web.Request { method: "PUT", body: :json(quiet) }
    admin.request("/peers/{number.zero_pad(64)}/quiet", put).status
  })
}

fn end_quiets(admin: web.Client) {
  _ = tasks.map_index(peer_count, max_tasks: 128, number => {
    admin.request("/peers/{number.zero_pad(64)}/quiet", web.Request { method: "DELETE" }).status
  })
}

fn expect_mail(admin: web.Client, waiting: Int, gathered: Int) {
  unsent = admin.get_json<Unsent>("/mail")
  if (unsent.waiting, unsent.gathered) != (waiting, gathered) {
    panic("{unsent.waiting} mails are waiting, and {unsent.gathered} items are gathered")
  }
}

fn main() {
  url = settings.url("URL") else panic("URL isn't set")
  port = settings.port("PORT") else panic("PORT isn't set")
  unused_port = net.Port.of(port.number() + 1) else panic("PORT is the last port")
  var server = start(unused_port, first_wait: "10s", max_misses: "1000")
  with Http = client.new_pool() {
    (admin, collector) = built.log_in(url)
    add_quiet_peers(admin, collector)

    _ = exec.stop(server, :kill, 0s)
    server = start(unused_port, max_misses: "1")
    await_true("every peer was down", () => list_outages(admin).size == peer_count)
    if read_snapshot(admin).peers.count(peer => peer.quiet?.reason == reason) != peer_count {
      panic("the snapshot lacks some quiets")
    }

    expect_mail(admin, waiting: 0, gathered: 0)
    end_quiets(admin)
    expect_mail(admin, waiting: 1, gathered: peer_count - 1)

    _ = exec.stop(server, :kill, 0s)
    server = start(unused_port, mail_every: "1s")
    await_true("the news was raised", () => admin.get_json<Unsent>("/mail").gathered == 0)
    expect_mail(admin, waiting: 21, gathered: 0)
  }

  if exec.stop(server, :term, 30s) is not :exited(0) { panic("the server didn't stop cleanly") }
}
