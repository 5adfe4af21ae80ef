// Tests of how news about peers is gathered into mails.
import server/scenarios { becomes_true, kill, move_clock, set_disk_fault, set_peer, start, wait }
import ./scenes { Site, clock, start_with_quick_outages, wait_until, with_site }

with scenarios

test "the first item is mailed at once, and those in the next minute go together" {
  with_site(site => {
    site.go_down_at("oslo", clock(0))
    site.go_down_at("bergen", clock(0, 10))
    site.go_down_at("alta", clock(0, 20))
    wait_until(clock(0, 40) + 200ms)
    site.bring_alive("oslo")

    wait_until(clock(0, 45))
    expect site.admin.get("/mail").body == `{"waiting":0,"failing":[],"gathered":3}`
    expect site.outages() == ["bergen", "alta"]
    began = [0, 1].map(at => site.admin.get("/outages").text_at("outages.{at}.down_since"))
    back_at = site.admin.get("/peers/oslo").text_at("last_heard")

    wait_until(clock(0, 50))
    if each(false, true) {
      kill()
      start([])
    }

    site.keep_alive_until("oslo", clock(4, 40))
    wait_until(clock(5) + 200ms)
    site.bring_alive("bergen")
    wait(1m)
    site.expect_mails([
      ("Peer oslo is down", clock(0)),
      ("Peers: 2 down, 1 back", clock(1)),
      ("Peer bergen is back", clock(5)),
    ])

    expect site.mails()[1].body.trim().lines().map(line => Text(line)) == [
      "bergen down at {began[0]}",
      "alta down at {began[1]}",
      "oslo back at {back_at} after 40 s",
    ]

    expect site.mails()[2].contains("after 290 s")
  })
}

fn take_down(site: Site, peers: [Str]) {
  for peer in peers {
    site.keepalive(peer)
    wait(2s)
  }
}

test "2,500 outages in 20 seconds make four mails" {
  set_time_limit(5m)
  with_site(site => {
    start(["FIRST_WAIT=1m", "MAX_MISSES=1"])
    wait_until(clock(-1))
    site.keepalive("oslo")
    wait(1s)
    site.add_crowd("peer", 2_499)
    wait_until(clock(0, 21))
    expect site.admin.get("/mail").int_at("gathered") == 2_499

    wait_until(clock(1, 5))
    site.expect_mails([
      ("Peer oslo is down", clock(0)),
      ("Peers: 1000 down, 0 back", clock(1)),
      ("Peers: 1000 down, 0 back", clock(1)),
      ("Peers: 499 down, 0 back", clock(1)),
    ])

    expect site.items().sorted()
      == ["oslo down"] + List.filled_by(2_499, number => "peer-{number} down").sorted()
  })
}

test "a gathered mail starts the time again, and a removal withdraws nothing" {
  with_site(site => {
    start_with_quick_outages(["MAIL_EVERY=30s"])
    wait_until(clock(0, -1))
    take_down(site, ["oslo", "bergen"])
    expect site.admin.delete("/peers/bergen").status() == 204
    wait_until(clock(0, 40))
    take_down(site, ["alta"])
    wait(10m)
    site.expect_mails([
      ("Peer oslo is down", clock(0)),
      ("Peer bergen is down", clock(0, 30)),
      ("Peer alta is down", clock(1)),
    ])
  })
}

test "a failing mail is listed under its first item, and the time runs from when it was raised" {
  with_site(site => {
    start_with_quick_outages()
    set_peer("smtp", :status(550))
    take_down(site, ["oslo"])
    began = site.admin.get("/peers/oslo").text_at("down_since")
    site.bring_alive("oslo")
    take_down(site, ["bergen"])
    wait(1m)

    unsent = site.admin.get("/mail")
    expect unsent.int_at("waiting") == 2 and unsent.int_at("gathered") == 0
    for at in 0..2 {
      expect unsent.text_at("failing.{at}.peer") == "oslo"
      expect unsent.text_at("failing.{at}.down_at") == began
    }
  })
}

test "the mail about the collector isn't gathered, and delays nothing" {
  with_site(site => {
    start_with_quick_outages(["COLLECTOR_WAIT=5s"])
    set_peer("collector", :status(503))
    wait_until(clock(0, -1))
    take_down(site, ["oslo", "bergen"])
    wait(20s)
    expect site.subjects() == ["Peer oslo is down", "The collector is not answering"]
    wait_until(clock(1, 1))
    expect site.items() == ["oslo down", "bergen down"]
  })
}

test "what's gathered isn't stranded by a clock that's set back, or a lower setting" {
  with_site(site => {
    start_with_quick_outages(["MAIL_EVERY=1h"])
    take_down(site, ["oslo", "bergen"])
    wait(2m)
    expect site.items() == ["oslo down"]
    if each(true, false) { move_clock(-24h) } else { start(["MAIL_EVERY=1m"]) }
    wait(11s)
    expect site.items() == ["oslo down", "bergen down"]
  })
}

test "a higher setting applies to what's already gathered" {
  with_site(site => {
    start_with_quick_outages()
    wait_until(clock(0, -1))
    take_down(site, ["oslo", "bergen"])
    start(["MAIL_EVERY=5m"])
    wait(6m)
    site.expect_mails([("Peer oslo is down", clock(0)), ("Peer bergen is down", clock(5))])
  })
}

test "what's gathered waits out a disk that's full or failing" {
  with_site(site => {
    start_with_quick_outages()
    take_down(site, ["oslo", "bergen", "alta"])
    fault: scenarios.DiskFault = each(:full, :error)
    set_disk_fault(fault)
    wait(3m)
    if fault is :full { expect site.admin.get("/mail").int_at("gathered") == 2 }

    set_disk_fault(:ok)
    wait(2m)
    expect site.subjects() == ["Peer oslo is down", "Peers: 2 down, 0 back"]
    expect site.since.exit_codes().all(code => code == 0)
  })
}
