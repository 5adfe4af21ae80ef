import server/scenarios { set_peer, wait }
import ./scenes { with_site }

with scenarios

test "a removed peer leaves the board, and is neither probed nor reported" {
  with_site(site => {
    set_peer("collector", :down)
    site.keepalive("oslo")
    board = site.admin.stream("/board")
    expect board.next(1s).int_at("peers.size") == 1
    expect site.collector.delete("/peers/oslo").status() == 401
    expect site.admin.delete("/peers/oslo").status() == 204
    expect site.admin.delete("/peers/oslo").status() == 404

    event = board.next(1s)
    expect event.header("event") == "removed" and event.text_at("peer") == "oslo"
    set_peer("collector", :ok)
    wait(4m)
    expect site.since.outgoing_calls("POST").is_empty() and site.mails().is_empty()
  })
}

test "a peer that's removed and comes back has to answer a new challenge" {
  with_site(site => {
    earlier = site.get_challenged("oslo")
    expect site.admin.delete("/peers/oslo").status() == 204
    expect site.get_challenged("oslo") != earlier
    expect site.echo("oslo", earlier).status() == 409
  })
}
