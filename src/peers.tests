import server/scenarios { anonymous, kill, move_clock, set_disk_fault, set_peer, start, wait }
import ./scenes { Site, with_site }

with scenarios

test "a keepalive adds its peer as half-open, which survives a crash" {
  with_site(site => {
    expect site.keepalive("oslo").text_at("status") == "half-open"

    kill()
    start([])
    listed = site.admin.get("/peers")
    expect listed.int_at("peers.size") == 1 and listed.text_at("peers.0.status") == "half-open"
  })
}

test "a peer that stays silent goes down, and an answer makes it half-open" {
  with_site(site => {
    site.keepalive("oslo")
    wait(6s)
    expect site.status("oslo") == "suspect"
    wait(73s)
    expect site.status("oslo") == "suspect"
    wait(2s)
    expect site.status("oslo") == "down"
    expect site.answer_probe("oslo").text_at("status") == "half-open"
  })
}

test "a report about a bad or unknown name adds no peer" {
  with_site(site => {
    expect site.keepalive("a b").status() == 400
    expect site.answer_probe("oslo").status() == 404
    expect site.admin.get("/peers/oslo").status() == 404
    expect site.admin.get("/peers").int_at("peers.size") == 0
  })
}

test "only an operator sees the peers" {
  with_site(site => {
    site.keepalive("oslo")
    for outsider in [site.collector, anonymous()] {
      for path in ["/peers", "/peers/oslo", "/outages"] {
        expect outsider.get(path).status() == 401
      }
    }
  })
}

test "only a change of status goes into the history" {
  with_site(site => {
    site.bring_alive("oslo")
    site.keepalive("oslo")
    wait(5m)

    // Half-open, alive, suspect and down.
    expect scenarios.stored_rows("history.changes").size == 4
  })
}

test "a board that was stopped for a day counts one miss, and reports nobody" {
  with_site(site => {
    site.bring_alive("oslo")
    site.keepalive("lima")
    kill()
    wait(24h)
    start([])
    wait(1s)
    for (peer, misses) in [("oslo", 0), ("lima", 1)] {
      expect site.status(peer) == "suspect" and site.sent(peer, "probe").size == 1
      expect site.admin.get("/peers/{peer}").int_at("misses") == misses
    }

    expect site.mails().is_empty()
  })
}

test "a peer that was silent for too long is challenged, though its timer hasn't run" {
  with_site(site => {
    site.bring_alive("oslo")
    set_disk_fault(:full)
    wait(10m)
    set_disk_fault(:ok)
    expect site.keepalive("oslo").text_at("status") == "half-open"
  })
}

test "a peer that dies is reported, though the clock has been set back a day" {
  with_site(site => {
    site.bring_alive("oslo")
    move_clock(-24h)
    wait(4m)
    expect site.status("oslo") == "down" and site.mails().size == 1
  })
}

type Hours = Int where 0 <= it < 24 * 365
type Stage = half_open | alive | suspect

test "a dead peer is reported in ten minutes, whatever the clock or the settings used to be" (
  stage: Stage,
  clock_was_ahead: Hours,
  waits_were: Hours,
) {
  set_time_limit(5m)
  with_site(site => {
    old_wait = waits_were * 3600 + 30
    start(["SILENCE={old_wait}s", "FIRST_WAIT={min(old_wait, 24 * 3600)}s", "MAX_WAIT=24h"])
    if stage is :alive { site.bring_alive("oslo") } else { site.keepalive("oslo") }
    if stage is :suspect {
      move_clock(25h)
      wait(3s)
    }

    expect site.status("oslo") == stage.name.replace("_", "-")
    start(["SILENCE=30s", "FIRST_WAIT=5s", "MAX_WAIT=30s"])
    move_clock(clock_was_ahead * -1h)
    wait(10m)
    expect site.mails().size == 1 and site.keepalive("oslo").text_at("status") == "half-open"
  })
}

test "setting the clock back doesn't let a late echo count" {
  with_site(site => {
    token = site.get_challenged("oslo")
    wait(1s)
    move_clock(-1h)
    wait(20s)
    expect site.status("oslo") == "suspect"
    wait(99s)
    expect site.echo("oslo", token).status() == 409 and site.status("oslo") != "alive"
  })
}

// Gives the collector so much to do that a message which is issued now queues for 45 seconds.
fn fill_queue(site: Site) {
  set_peer("collector", :slow(4s))
  site.add_crowd("peer", 800)
}

test "nor does a check that has queued the challenge again" {
  set_time_limit(5m)
  with_site(site => {
    start(["FIRST_WAIT=20s"])
    token = site.get_challenged("oslo")
    fill_queue(site)
    expect site.check("oslo").text_at("status") == "half-open"
    move_clock(-1h)
    wait(35s)
    expect site.sent("oslo", "challenge").size == 1 and site.echo("oslo", token).status() == 409
  })
}

test "a challenge that's still queued when the clock is set back keeps its time to queue" {
  set_time_limit(5m)
  with_site(site => {
    fill_queue(site)
    site.keepalive("oslo")
    move_clock(-1h)
    wait(40s)
    expect site.sent("oslo", "challenge").is_empty() and site.status("oslo") == "half-open"
  })
}
