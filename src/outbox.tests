import server/scenarios { becomes_true, set_peer, wait }
import ./scenes { with_site }

with scenarios

test "a silent peer's probes reach the collector at doubling intervals, up to the cap" {
  with_site(site => {
    site.bring_alive("oslo")
    for earlier, seconds in [30, 5, 10, 20, 40, 80, 160, 300, 300] {
      wait(seconds * 1s - 1s)
      expect site.sent("oslo", "probe").size == earlier
      expect becomes_true(1.5s, () => site.sent("oslo", "probe").size == earlier + 1)
    }

    expect site.sent("oslo", "probe")[0].header("authorization") == "Bearer [REDACTED]"
  })
}

test "a challenge is sent again if the collector misses it" {
  with_site(site => {
    set_peer("collector", :down)
    site.keepalive("oslo")
    wait(500ms)
    set_peer("collector", :ok)
    expect becomes_true(2s, () => site.sent("oslo", "challenge").size == 1)
    expect site.echo("oslo", site.sent("oslo", "challenge")[0].text_at("token")).status() == 200
  })
}

test "a collector that comes back gets only each peer's latest message" {
  with_site(site => {
    set_peer("collector", :down)
    site.keepalive("oslo")
    wait(200s)
    set_peer("collector", :ok)
    wait(60s)
    expect site.sent("oslo", "challenge").is_empty() and site.sent("oslo", "probe").size == 1
  })
}
