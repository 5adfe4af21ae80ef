import server/scenarios { becomes_true, set_peer, start, wait }
import ./scenes { with_site }

with scenarios

test "a silent peer's probes reach the collector at doubling intervals, up to the cap" {
  with_site(site => {
    site.bring_alive("oslo")
    for earlier, seconds in [30, 5, 10, 20, 40, 80, 160, 300, 300] {
      wait(seconds * 1s - 1s)
      expect site.sent("oslo", "probe").size == earlier
      expect becomes_true(1.5s, () => site.sent("oslo", "probe").size == earlier + 1)
    }

    expect site.sent("oslo", "probe")[0].header("authorization") == "Bearer [REDACTED]"
  })
}

test "a challenge is sent again if the collector misses it" {
  with_site(site => {
    set_peer("collector", :down)
    site.keepalive("oslo")
    wait(500ms)
    set_peer("collector", :ok)
    expect becomes_true(2s, () => site.sent("oslo", "challenge").size == 1)
    expect site.echo("oslo", site.sent("oslo", "challenge")[0].text_at("token")).status() == 200
  })
}

test "a collector that comes back gets only each peer's latest message" {
  with_site(site => {
    set_peer("collector", :down)
    site.keepalive("oslo")
    wait(200s)
    set_peer("collector", :ok)
    wait(60s)
    expect site.sent("oslo", "challenge").is_empty() and site.sent("oslo", "probe").size == 1
  })
}

test "healthy peers aren't reported for the time that their challenges queue for the collector" {
  with_site(site => {
    start(["MAX_MISSES=1"])
    set_peer("collector", :slow(2s))
    site.bring_crowd_alive("healthy", 200, limit: 1m)
    expect site.mails().is_empty()
  })
}

type Crowd = Int where 0 <= it <= 200
type Seconds = Int where 0 <= it <= 3

test "a peer that echoes in time misses nothing, whatever is ahead of its challenge" (
  healthy: Crowd,
  hung: Crowd,
  delay: Seconds,
) {
  set_time_limit(5m)
  with_site(site => {
    start(["SILENCE=1h", "FIRST_WAIT=1s"])
    set_peer("collector", :stall, optional: true)
    site.add_crowd("hung", hung)
    wait(100ms)

    set_peer("collector", :slow(delay * 1s), optional: true)
    site.bring_crowd_alive("healthy", healthy, limit: 1m)
    for call in site.since.outgoing_calls("POST /send") {
      expect not (call.body.contains("healthy") and call.body.contains("probe"))
    }
  })
}

test "every silent peer is reported, though the collector hangs" {
  with_site(site => {
    set_peer("collector", :stall)
    site.add_crowd("silent", 100)
    wait(2m)
    expect site.outages().size == 100
    wait(1m)
    expect site.items().sorted() == List.filled_by(100, number => "silent-{number} down").sorted()

    // the collector's
    expect site.subjects().count(subject => not subject.starts_with("Peer")) == 1
  })
}

test "a challenge that has been echoed isn't sent again" {
  with_site(site => {
    set_peer("collector", :status(500))
    site.bring_alive("oslo")
    wait(20s)
    expect site.sent("oslo", "challenge").size == 1
  })
}

test "however a call went wrong, nothing more is sent for a peer that's alive or removed" {
  with_site(site => {
    start(["SILENCE=1h"])
    set_peer("collector", each(:status(500), :status(429), :status(400), :drop, :stall, :slow(1m)))
    token = site.get_challenged("oslo")
    ended = if each(true, false) {
      site.echo("oslo", token)
    } else {
      site.admin.delete("/peers/oslo")
    }

    expect ended.status() is 200 | 204

    since = scenarios.checkpoint()
    wait(2m)
    expect since.outgoing_calls("POST").is_empty()
  })
}
