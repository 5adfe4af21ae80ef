// Tests of POST /peers/:name/check.
import tasks
import server/scenarios { Reply, anonymous, becomes_true, checkpoint, set_peer, start, wait }
import ./scenes { Site, clock, open_board, wait_until, with_site, words }

with scenarios

fn checks_logged(site: Site) -> Int {
  site.times_logged("audit: {site.admin_id()} checked peer oslo")
}

fn distinct_keys(sent: [Reply]) -> Int {
  Set.of(sent.map(message => message.header("idempotency-key"))).size
}

test "a healthy peer that's checked is half-open until it echoes a new challenge" {
  with_site(site => {
    used = site.get_challenged("oslo")
    expect site.echo("oslo", used).text_at("status") == "alive"
    last_heard = site.admin.get("/peers/oslo").text_at("last_heard")
    board = open_board(site.admin)
    wait(10s)

    reply = site.check("oslo")
    expect reply.status() == 200 and reply.text_at("status") == "half-open"
    expect reply.int_at("misses") == 0 and reply.json_at("down_since") == "null"
    expect reply.text_at("last_heard") == last_heard

    wait(1s)
    [_, challenge] = site.sent("oslo", "challenge") else panic("there isn't one new challenge")
    token = challenge.text_at("token")
    expect token != used and not reply.contains(token) and not reply.contains("token")
    expect site.echo("oslo", used).status() == 409
    expect site.keepalive("oslo").text_at("status") == "half-open"
    expect site.echo("oslo", token).text_at("status") == "alive"

    expect board.read_for(20s).map(event => words(event)) == ["half-open", "alive"]
    expect site.sent("oslo", "probe").is_empty() and site.mails().is_empty()
    expect checks_logged(site) == 1 and site.since.places_reached(token) == [:peer("collector")]
  })
}

// oslo has to be alive, and is checked at 0:00. It goes on sending keepalives and answering probes,
// but echoes nothing. Returns the check's reply.
fn check_a_peer_that_drops_traffic(site: Site) -> Reply {
  board = open_board(site.admin)
  wait_until(clock(0))
  reply = site.check("oslo")
  for misses in 1..=5 {
    expect words(board.next(1s)) == "half-open"
    if misses % 2 == 1 { site.keepalive("oslo") }
    expect words(board.next(6s)) == if misses < 5 { "suspect" } else { "down" }
    expect 0s <= scenes.now() - clock(0, 5 * misses) < 1s
    wait(20ms)
    expect site.admin.get("/peers/oslo").int_at("misses") == misses
    expect site.sent("oslo", "probe").size == misses
    if misses < 5 { site.answer_probe("oslo") }
  }

  reply
}

test "one check gets a peer that drops traffic reported" {
  with_site(site => {
    wait_until(clock(0, -5))
    site.bring_alive("oslo")
    expect check_a_peer_that_drops_traffic(site).json_at("quiet") == "null"
    wait(5m)
    site.expect_mails([("Peer oslo is down", clock(0, 25))])
  })
}

test "a quiet peer is checked like any other, and stays quiet" {
  with_site(site => {
    wait_until(clock(-1, -1))
    site.bring_alive("oslo")
    wait_until(clock(-1))
    quiet = site.make_quiet("oslo", 600).json_at("quiet")
    site.keep_alive_until("oslo", clock(-1, 40))

    expect check_a_peer_that_drops_traffic(site).json_at("quiet") == quiet
    wait_until(clock(10))
    site.expect_mails([("Peer oslo is down", clock(9))])
  })
}

test "a down peer that has been mended is probed at once" {
  with_site(site => {
    site.go_down_at("oslo", clock(1, 20))
    wait_until(clock(6))
    (shown, probes) = (site.admin.get("/peers/oslo"), site.sent("oslo", "probe").size)
    reply = site.check("oslo")
    expect reply.body == shown.body and reply.text_at("status") == "down"
    expect reply.int_at("misses") == 7
    expect reply.text_at("down_since").starts_with("2027-03-01T09:11:20")

    wait(100ms)
    expect site.sent("oslo", "probe").size == probes + 1
    expect distinct_keys(site.sent("oslo", "probe")) == probes + 1
    site.answer_probe("oslo")
    wait(100ms)
    token = site.sent("oslo", "challenge")[1].text_at("token")
    expect site.echo("oslo", token).text_at("status") == "alive"
    wait(1s)
    site.expect_mails([("Peer oslo is down", clock(1, 20)), ("Peer oslo is back", clock(6))])
  })
}

test "a challenge that was lost is sent again, under another key" {
  with_site(site => {
    token = site.get_challenged("oslo")
    board = open_board(site.admin)
    wait(2s)
    shown = site.admin.get("/peers/oslo")
    expect site.check("oslo").body == shown.body
    expect board.read_for(1s).is_empty()

    sent = site.sent("oslo", "challenge")
    expect sent.map(message => message.text_at("token")) == [token, token]
    expect distinct_keys(sent) == 2
    expect site.echo("oslo", token).text_at("status") == "alive"
    expect site.admin.get("/peers/oslo").int_at("misses") == 0
  })
}

test "a challenge that's sent again has only the rest of its time" {
  with_site(site => {
    wait_until(clock(0))
    token = site.get_challenged("oslo")
    wait_until(clock(0, 4))
    site.check("oslo")
    wait_until(clock(0, 6))
    expect site.sent("oslo", "challenge").map(sent => sent.text_at("token")) == [token, token]
    expect site.echo("oslo", token).status() == 409

    shown = site.admin.get("/peers/oslo")
    expect shown.text_at("status") == "suspect" and shown.int_at("misses") == 1
  })
}

test "a check while the collector is away sends a healthy peer down" {
  with_site(site => {
    wait_until(clock(0, -5))
    for peer in ["oslo", "rome"] { site.bring_alive(peer) }
    board = open_board(site.admin)
    wait_until(clock(0))
    set_peer("collector", :status(503))
    site.check("oslo")
    for seconds in 8..90 by 10 {
      wait_until(clock(0, seconds))
      site.keepalive("oslo")
      expect site.keepalive("rome").text_at("status") == "alive"
    }

    wait_until(clock(1, 30))
    expect site.subjects() == ["Peer oslo is down", "The collector is not answering"]
    expect board.read_for(1s).all(event => event.text_at("peer") == "oslo")
  })
}

test "a check that's refused does nothing" {
  with_site(site => {
    site.bring_alive("oslo")
    board = open_board(site.admin)
    (before, since) = (site.admin.get("/peers").body, checkpoint())

    expect site.check("lima").status() == 404
    for outsider in [site.collector, anonymous()] {
      expect outsider.post("/peers/oslo/check", "").status() == 401
    }

    expect board.read_for(5s).is_empty() and site.admin.get("/peers").body == before
    expect since.outgoing_calls("POST").is_empty() and not since.was_logged("checked peer")
  })
}

test "a request that repeats an idempotency key is another check" {
  with_site(site => {
    site.bring_alive("oslo")
    script = site.admin.with_header("idempotency-key", "the only key")
    for round in 1..=2 {
      expect script.post("/peers/oslo/check", "").status() == 200
      wait(1s)
      expect site.status("oslo") == "half-open" and checks_logged(site) == round
      site.echo("oslo", site.sent("oslo", "challenge")[round].text_at("token"))
    }
  })
}

test "a dead peer that's checked every second goes down on time, whatever the collector does" {
  with_site(site => {
    is_working = each(true, false)
    if not is_working { set_peer("collector", each(:stall, :status(503), :down)) }
    site.go_down_at("oslo", clock(0))
    for seconds in -79..0 {
      wait_until(clock(0, seconds))
      expect site.check("oslo").json_at("down_since") == "null"
    }

    wait_until(clock(0, 1))
    expect site.admin.get("/peers/oslo").int_at("misses") == 5 and site.items() == ["oslo down"]
    expect site.subjects().has("The collector is not answering") == not is_working
    expect checks_logged(site) == 79
  })
}

test "a check doesn't wait for a call that hangs, or for a refused message's next try" {
  with_site(site => {
    start(["FIRST_WAIT=5m"])
    set_peer("collector", each(:stall, :status(503)))
    site.keepalive("oslo")
    wait(each(1s, 20s))
    set_peer("collector", :ok)
    since = checkpoint()
    site.check("oslo")
    wait(100ms)
    expect since.outgoing_calls("POST").size == 1
    wait(1m)
    expect since.outgoing_calls("POST").size == 1
  })
}

test "a stream of checks doesn't keep a peer's message at the back of a busy queue" {
  with_site(site => {
    start(["SILENCE=1h"])
    site.bring_alive("oslo")
    set_peer("collector", :stall)
    site.add_crowd("hung", 200)

    // 64 calls are cut off every 5 seconds, so oslo's turn comes after 15.
    for _ in 0..17 {
      site.check("oslo")
      wait(1s)
    }

    expect site.sent("oslo", "challenge").size > 1
  })
}

test "however checks, a keepalive and an old echo fall together, one new token revives the peer" {
  set_time_limit(5m)
  with_site(site => {
    used = site.get_challenged("oslo")
    site.echo("oslo", used)
    statuses = simulate(only: [], () => tasks.map_index(4, at => match at {
      0 => site.keepalive("oslo").status()
      1 => site.echo("oslo", used).status()
      else => site.check("oslo").status()
    }))

    wait(1s)
    expect statuses == [200, 409, 200, 200] and checks_logged(site) == 2
    sent = site.sent("oslo", "challenge")
    token = sent[1].text_at("token")
    expect token != used and sent[1..].all(message => message.text_at("token") == token)
    expect distinct_keys(sent) == sent.size and site.status("oslo") == "half-open"
    expect site.echo("oslo", token).text_at("status") == "alive"
  })
}

test "whatever fails, a check that's acknowledged reaches the collector, under a new key" {
  set_time_limit(5m)
  with_site(site => {
    start(["SILENCE=1h", "FIRST_WAIT=1h", "MAX_WAIT=1h"])
    if each(true, false) { site.bring_alive("oslo") } else { _ = site.get_challenged("oslo") }
    reply = simulate(() => {
      checked = site.check("oslo")
      wait(100ms)
      checked
    })

    if reply.end is not :status(200) { expect site.check("oslo").status() == 200 }
    expect becomes_true(2m, () => distinct_keys(site.sent("oslo", "challenge")) > 1)
    expect site.status("oslo") == "half-open"
  })
}
