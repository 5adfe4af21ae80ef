import server/scenarios { set_peer, wait }
import ./scenes { clock, wait_until, with_site }

with scenarios

test "a removed peer leaves the board, and is neither probed nor reported" {
  with_site(site => {
    set_peer("collector", :down)
    site.keepalive("oslo")
    board = site.admin.stream("/board")
    expect board.next(1s).int_at("peers.size") == 1
    expect site.collector.delete("/peers/oslo").status() == 401
    expect site.admin.delete("/peers/oslo").status() == 204
    expect site.admin.delete("/peers/oslo").status() == 404

    event = board.next(1s)
    expect event.header("event") == "removed" and event.text_at("peer") == "oslo"
    set_peer("collector", :ok)
    wait(4m)
    expect site.since.outgoing_calls("POST").is_empty() and site.mails().is_empty()
  })
}

test "a peer that's removed and comes back has to answer a new challenge" {
  with_site(site => {
    earlier = site.get_challenged("oslo")
    expect site.admin.delete("/peers/oslo").status() == 204
    expect site.get_challenged("oslo") != earlier
    expect site.echo("oslo", earlier).status() == 409
  })
}

test "a peer that's removed while it's down is never mailed as back" {
  with_site(site => {
    site.go_down_at("oslo", clock(1, 20))
    wait_until(clock(1, 30))
    expect site.admin.delete("/peers/oslo").status() == 204
    wait_until(clock(1, 40))
    site.bring_alive("oslo")
    site.keep_alive_until("oslo", clock(3, 20))

    shown = site.admin.get("/peers/oslo")
    expect shown.text_at("status") == "alive" and shown.json_at("down_since") == "null"
    site.expect_mails([("Peer oslo is down", clock(1, 20))])
  })
}

test "outages that began together are listed by name" {
  policy = liveness.Policy { max_misses: 1 }
  silent = liveness.first_heard(Moment.epoch(), policy, 7).peer
  var state = State()
  for (name, hours) in [("oslo", 2), ("zagreb", 1), ("alta", 2), ("bergen", 2), ("aarhus", 3)] {
    state.put_peer(
      name,
      liveness.step(silent, :timeout, Moment.epoch() + hours * 1h, policy, 8).peer,
    )
  }

  expect outages_in(state).map(view => view.peer) == ["zagreb", "alta", "bergen", "oslo", "aarhus"]
}
