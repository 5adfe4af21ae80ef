// Tests of what operators are shown of an outage.
import server/scenarios { start, wait }
import ./scenes { with_site }

with scenarios

test "a peer that answers every probe and no challenge stays in one outage, until it echoes" {
  set_time_limit(5m)
  with_site(site => {
    site.keepalive("oslo")
    board = site.admin.stream("/board")
    expect board.next(1s).json_at("peers.0.down_since") == "null"
    while site.status("oslo") != "down" {
      expect site.admin.get("/peers/oslo").json_at("down_since") == "null"
      site.answer_probe("oslo")
      wait(5.5s)
    }

    var earlier = board.read_for(1s)
    went_down = earlier.pop() else panic("the board got no change")
    since = went_down.text_at("at")
    expect earlier.all(change => change.json_at("down_since") == "null")
    expect went_down.text_at("status") == "down" and went_down.text_at("down_since") == since

    for _ in 0..60 {
      site.answer_probe("oslo")
      for status in ["half-open", "down"] {
        for shown in [site.admin.get("/peers"), site.snapshot()] {
          expect shown.text_at("peers.0.status") == status
          expect shown.text_at("peers.0.down_since") == since
        }

        expect site.admin.get("/outages").json_at("outages")
          == site.admin.get("/peers").json_at("peers")
        change = board.next(1s)
        expect change.text_at("status") == status and change.text_at("down_since") == since
        wait(30s)
      }
    }

    expect site.mails().size == 1
    site.bring_alive("oslo")
    [_, alive] = board.read_for(1s) else panic("the board didn't get two changes")
    expect alive.text_at("status") == "alive" and alive.json_at("down_since") == "null"
    expect site.admin.get("/outages").body == `{"outages":[]}`
    expect site.subjects() == ["Peer oslo is down", "Peer oslo is back"]
  })
}

test "outages are listed oldest first, until their peers are removed" {
  with_site(site => {
    start(["MAX_MISSES=1", "SILENCE=1h"])
    site.bring_alive("healthy")
    for peer in ["zagreb", "alta", "oslo", "bergen"] {
      site.keepalive(peer)
      wait(6s)
    }

    site.keepalive("newcomer")
    expect site.outages() == ["zagreb", "alta", "oslo", "bergen"]
    expect site.admin.delete("/peers/alta").status() == 204
    expect site.outages() == ["zagreb", "oslo", "bergen"]
  })
}
