import server/scenarios { OpenStream, anonymous, kill, set_disk_fault, start, wait }
import ./scenes { Site, clock, open_board, wait_until, with_site, words }

with scenarios

test "a quiet is shown everywhere, replaced and ended" {
  with_site(site => {
    start(["SILENCE=1h"])
    site.bring_alive("oslo")
    board = site.admin.stream("/board")
    expect board.next(1s).json_at("peers.0.quiet") == "null"
    unquiet = site.admin.get("/peers/oslo")
    expect unquiet.json_at("quiet") == "null"

    for (seconds, reason) in [(604_800, "🛠".repeat(200)), (600, Text("a \"new\"\nrouter"))] {
      reply = site.make_quiet("oslo", seconds, reason)
      expect reply.status() == 200 and reply.body == site.admin.get("/peers/oslo").body
      expect reply.is_time_near("quiet.until", seconds * 1s)
        and reply.text_at("quiet.reason") == reason
      for listed in [site.admin.get("/peers"), site.snapshot()] {
        expect listed.json_at("peers.0.quiet") == reply.json_at("quiet")
      }

      event = board.next(1s)
      expect event.header("event") == "quiet" and event.text_at("peer") == "oslo"
      expect event.json_at("quiet") == reply.json_at("quiet") and event.is_time_near("at", 0s)
    }

    expect site.end_quiet("oslo").status() == 204
    expect site.admin.get("/peers/oslo").body == unquiet.body
    expect board.read_for(11m).map(event => words(event)) == ["not quiet"]
  })
}

test "a request about quiet that's refused, or has nothing to end, changes nothing" {
  with_site(site => {
    site.bring_alive("oslo")
    board = open_board(site.admin)
    before = site.admin.get("/peers").body

    for seconds in [0, 604_801, -1] { expect site.make_quiet("oslo", seconds).status() == 400 }
    for reason in [Text(""), "x".repeat(201)] {
      expect site.make_quiet("oslo", 600, reason).status() == 400
    }

    for body in [`{"seconds":1.5,"reason":"x"}`, `{"seconds":600}`, `{"reason":"x"}`] {
      expect site.admin.put("/peers/oslo/quiet", body).status() == 400
    }

    expect site.make_quiet("lima", 600).status() == 404 and site.end_quiet("lima").status() == 404
    for outsider in [site.collector, anonymous()] {
      expect outsider.put("/peers/oslo/quiet", `{"seconds":600,"reason":"x"}`).status() == 401
      expect outsider.delete("/peers/oslo/quiet").status() == 401
    }

    expect site.end_quiet("oslo").status() == 204
    expect site.admin.get("/peers").body == before and board.read_for(1s).is_empty()
  })
}

test "a quiet that has run out ends before the peer's next change, however late its timer is" {
  with_site(site => {
    start(["SILENCE=1h"])
    site.bring_alive("oslo")
    site.make_quiet("oslo", 60)
    id = site.snapshot().header("id")
    set_disk_fault(:full)
    wait(10m)
    set_disk_fault(:ok)
    is_removed = each(true, false)
    _ = if is_removed { site.admin.delete("/peers/oslo") } else { site.make_quiet("oslo", 600) }

    events = site.admin.with_header("last-event-id", id).stream("/board").read_for(2m)
    expect events.map(event => words(event))
      == ["not quiet", if is_removed { "removed" } else { "quiet" }]
  })
}

// oslo is alive when it's made quiet for ten minutes, and then falls silent and goes down at 4:00.
fn fail_while_quiet(site: Site) -> OpenStream {
  wait_until(clock(0, -5))
  site.bring_alive("oslo")
  board = open_board(site.admin)
  wait_until(clock(0))
  site.make_quiet("oslo", 600)
  site.keep_alive_until("oslo", clock(0, 55))

  wait_until(clock(3, 59))
  expect site.outages().is_empty()
  wait_until(clock(4, 1))
  board
}

test "an outage that begins and ends in a quiet is shown, and never mailed" {
  with_site(site => {
    board = fail_while_quiet(site)
    wait_until(clock(8))
    site.bring_alive("oslo")
    site.keep_alive_until("oslo", clock(11))

    events = board.read_for(1s)
    expect events.map(event => words(event))
      == ["quiet", "suspect", "down", "half-open", "alive", "not quiet"]
    expect events[5].text_at("at").starts_with("2027-03-01T09:20:00")

    again = site.admin.with_header("last-event-id", events[0].header("id")).stream("/board")
    expect again.read_for(1s).map(event => event.body) == events[1..].map(event => event.body)
    expect site.mails().is_empty() and site.admin.get("/mail").int_at("gathered") == 0
  })
}

type Ending = runs_out | deleted | extended | while_stopped

test "an outage that outlasts its quiet is mailed as the quiet ends" {
  with_site(site => {
    _ = fail_while_quiet(site)
    listed = site.admin.get("/outages")
    expect listed.text_at("outages.0.quiet.reason") == "new router"
    expect site.admin.get("/mail").body == `{"waiting":0,"failing":[],"gathered":0}`

    mailed_at = match each(Ending.all) {
      :runs_out => clock(10)
      :deleted => {
        wait_until(clock(6))
        site.end_quiet("oslo")
        clock(6)
      }
      :extended => {
        wait_until(clock(9))
        site.make_quiet("oslo", 600)
        clock(19)
      }
      :while_stopped => {
        wait_until(clock(9))
        kill()
        wait_until(clock(30))
        start([])
        clock(30)
      }
    }

    wait_until(mailed_at + 5s)
    wait(15m)
    site.expect_mails([("Peer oslo is down", mailed_at)])
    expect site.mails()[0].contains("declared down at 2027-03-01T09:14:00")
  })
}

test "quiet holds back neither a gathered item nor the end of an outage that was news" {
  with_site(site => {
    site.go_down_at("oslo", clock(0))
    site.go_down_at("bergen", clock(0, 10))
    wait_until(clock(0, 20))
    for peer in ["oslo", "bergen"] { site.make_quiet(peer, 600) }
    wait_until(clock(3))
    site.bring_alive("oslo")
    site.keep_alive_until("oslo", clock(13))

    site.expect_mails([
      ("Peer oslo is down", clock(0)),
      ("Peer bergen is down", clock(1)),
      ("Peer oslo is back", clock(3)),
    ])
  })
}

test "removing a peer drops its quiet, and the outage that was held back" {
  with_site(site => {
    site.keepalive("oslo")
    site.make_quiet("oslo", 3_600)
    wait_until(clock(0))
    expect site.outages() == ["oslo"] and site.admin.delete("/peers/oslo").status() == 204

    comes_back = each(true, false)
    if comes_back {
      site.keepalive("oslo")
      shown = site.admin.get("/peers/oslo")
      expect shown.json_at("quiet") == "null" and shown.json_at("down_since") == "null"
    }

    wait(2m)
    wait(1h)
    if comes_back {
      site.expect_mails([("Peer oslo is down", clock(1, 20))])
    } else {
      site.expect_mails([])
    }
  })
}

type Next = echo | removal | new_quiet

test "an outage that outlasts its quiet is mailed, whatever comes before a late timer" {
  with_site(site => {
    site.keepalive("oslo")
    site.make_quiet("oslo", 120)
    wait(90s)
    start(["FIRST_WAIT=1h", "MAX_WAIT=1h", "SILENCE=1h"])
    token = site.get_challenged("oslo")
    set_disk_fault(:full)
    wait(10m)
    set_disk_fault(:ok)
    expect site.admin.get("/peers/oslo").json_at("quiet") != "null"

    next = each(Next.all)
    _ = match next {
      :echo => site.echo("oslo", token)
      :removal => site.admin.delete("/peers/oslo")
      :new_quiet => site.make_quiet("oslo", 600)
    }

    wait(3m)
    expect site.items().join(", ")
      == if next is :echo { "oslo down, oslo back" } else { "oslo down" }
  })
}
