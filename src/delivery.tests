// Tests of when the relay is given each mail.
import server/scenarios { becomes_true, set_peer, start, wait }
import ./relay { Relay, Script, dawdles, hangs, takes, with_relay }
import ./scenes { Site, clock, wait_until }

with scenarios, Relay = Script()

const down = "Peer oslo is down"

test "a mail that the relay hasn't confirmed in a minute is failing, and is tried again" {
  with_relay(site => {
    Relay.answer_all(hangs)
    site.go_down_at("oslo", clock(0))
    wait_until(clock(0, 59))
    expect site.admin.get("/mail").int_at("failing.size") == 0 and relay.given() == [down]

    Relay.answer_all(takes)
    wait_until(clock(1) + 900ms)
    expect site.admin.get("/mail").text_at("failing.0.peer") == "oslo"
    wait(10s)
    expect relay.given() == [down, down] and Relay.tries()[0].id == Relay.tries()[1].id
    expect site.admin.get("/mail").int_at("waiting") == 0
  })
}

// Raises one mail, about a peer or about the collector.
fn raise_each_kind(site: Site) {
  if each(true, false) {
    start(["MAX_MISSES=1"])
  } else {
    start(["MAX_MISSES=1000", "COLLECTOR_WAIT=1ms"])
    set_peer("collector", :status(503))
  }

  site.keepalive("oslo")
  expect becomes_true(10s, () => site.admin.get("/mail").int_at("waiting") == 1)
}

test "wherever the relay stalls on any kind of mail, it's soon failing, and then goes" {
  (command, reply, limit): (Text?, Str, Duration) = each(
    (some("EHLO"), takes, 20s),
    (some("MAIL"), takes, 20s),
    (some("RCPT"), takes, 20s),
    (some("DATA"), takes, 20s),
    (none, hangs, 1m),
    (none, dawdles, 2m),
  )

  with_relay(site => {
    Relay.ignore(command)
    Relay.answer_all(reply)
    raise_each_kind(site)
    wait(limit + 500ms)
    expect site.admin.get("/mail").int_at("failing.size") == 1

    Relay.ignore(none)
    Relay.answer_all(takes)
    wait(limit + 10s)
    expect site.admin.get("/mail").int_at("waiting") == 0 and relay.taken().size == 1
    expect Set.of(Relay.tries().map(tried => tried.id)).size == 1
  })
}

test "a relay that confirms within the minute gets no copy" {
  with_relay(site => {
    Relay.set_delay(59s)
    raise_each_kind(site)
    wait(3m)
    expect relay.given().size == 1 and site.admin.get("/mail").int_at("waiting") == 0
  })
}
