// Tests of when the relay is given each mail.
import server/scenarios { becomes_true, kill, set_peer, start, wait }
import ./relay { Relay, Script, dawdles, defers, hangs, rejects, takes, with_relay }
import ./scenes { Site, clock, wait_until, with_site }

with scenarios, Relay = Script()

const down = "Peer oslo is down"
const back = "Peer oslo is back"

test "a mail that the relay hasn't confirmed in a minute is failing, and is tried again" {
  with_relay(site => {
    Relay.answer_all(hangs)
    site.go_down_at("oslo", clock(0))
    wait_until(clock(0, 59))
    expect site.admin.get("/mail").int_at("failing.size") == 0 and relay.given() == [down]

    Relay.answer_all(takes)
    wait_until(clock(1) + 900ms)
    expect site.admin.get("/mail").text_at("failing.0.peer") == "oslo"
    wait(10s)
    expect relay.given() == [down, down] and Relay.tries()[0].id == Relay.tries()[1].id
    expect site.admin.get("/mail").int_at("waiting") == 0
  })
}

// Raises one mail, about a peer or about the collector.
fn raise_each_kind(site: Site) {
  if each(true, false) {
    start(["MAX_MISSES=1"])
  } else {
    start(["MAX_MISSES=1000", "COLLECTOR_WAIT=1ms"])
    set_peer("collector", :status(503))
  }

  site.keepalive("oslo")
  expect becomes_true(10s, () => site.admin.get("/mail").int_at("waiting") == 1)
}

test "wherever the relay stalls on any kind of mail, it's soon failing, and then goes" {
  (command, reply, limit): (Text?, Str, Duration) = each(
    (some("EHLO"), takes, 20s),
    (some("MAIL"), takes, 20s),
    (some("RCPT"), takes, 20s),
    (some("DATA"), takes, 20s),
    (none, hangs, 1m),
    (none, dawdles, 2m),
  )

  with_relay(site => {
    Relay.ignore(command)
    Relay.answer_all(reply)
    raise_each_kind(site)
    wait(limit + 500ms)
    expect site.admin.get("/mail").int_at("failing.size") == 1

    Relay.ignore(none)
    Relay.answer_all(takes)
    wait(limit + 10s)
    expect site.admin.get("/mail").int_at("waiting") == 0 and relay.taken().size == 1
    expect Set.of(Relay.tries().map(tried => tried.id)).size == 1
  })
}

test "a relay that confirms within the minute gets no copy" {
  with_relay(site => {
    Relay.set_delay(59s)
    raise_each_kind(site)
    wait(3m)
    expect relay.given().size == 1 and site.admin.get("/mail").int_at("waiting") == 0
  })
}

// Expects that many mails to be waiting, and just one about oslo's outage to be failing.
fn expect_oslo_failing(site: Site, waiting: Int) {
  unsent = site.admin.get("/mail")
  expect unsent.int_at("waiting") == waiting and unsent.int_at("failing.size") == 1
  expect unsent.text_at("failing.0.peer") == "oslo"
}

fn keep_alive_until(site: Site, peer: Str, time: Moment) {
  while scenes.now() < time - 20s {
    wait(20s)
    site.keepalive(peer)
  }

  wait_until(time)
}

test "mails that have waited for the relay, and through a crash, reach it in order" {
  with_site(site => {
    set_peer("smtp", :down)
    site.go_down_at("oslo", clock(0))
    wait_until(clock(2))
    site.bring_alive("oslo")
    wait_until(clock(10))
    kill()
    start([])
    expect site.admin.get("/mail").int_at("waiting") == 3

    wait_until(clock(20, each(0, 15, 30, 45)))
    set_peer("smtp", :ok)
    wait_until(clock(23))
    expect site.subjects() == [down, back, down] and site.admin.get("/mail").int_at("waiting") == 0
    expect site.mail_times()[2] - site.mail_times()[0] < 1s
  })
}

test "a mail that's deferred holds up the next" {
  with_relay(site => {
    Relay.answer(down, defers)
    site.go_down_at("oslo", clock(0))
    wait_until(clock(0, 30))
    site.bring_alive("oslo")
    keep_alive_until(site, "oslo", clock(4))
    expect not relay.given().has(back)
    expect_oslo_failing(site, waiting: 2)

    keep_alive_until(site, "oslo", clock(5))
    Relay.answer_all(takes)
    keep_alive_until(site, "oslo", clock(8))
    expect relay.taken() == [down, back]
  })
}

test "a mail that's rejected holds up no other, and is still tried" {
  with_relay(site => {
    Relay.answer(down, each(rejects, "554 no", "550 5.7.1 spam"))
    site.go_down_at("oslo", clock(0))
    site.go_down_at("rome", clock(2))
    wait_until(clock(2, 1))
    expect relay.taken() == ["Peer rome is down"]
    wait_until(clock(4))
    expect_oslo_failing(site, waiting: 1)
    expect site.admin.get("/mail").text_at("failing.0.error").starts_with("the mail was refused")

    Relay.answer_all(takes)
    wait(61s)
    expect relay.taken() == ["Peer rome is down", down]
    expect Set.of(Relay.tries().map(tried => tried.id)).size == 2
    expect scenarios.stored_rows("news.items").is_empty()
  })
}

test "a mail that isn't confirmed keeps its place" {
  with_relay(site => {
    Relay.answer_all(hangs)
    site.go_down_at("oslo", clock(0))
    wait_until(clock(0, 30))
    site.bring_alive("oslo")
    keep_alive_until(site, "oslo", clock(1, 30))
    expect_oslo_failing(site, waiting: 2)

    keep_alive_until(site, "oslo", clock(2))
    Relay.answer_all(takes)
    keep_alive_until(site, "oslo", clock(6))
    expect relay.given() == [down, down, down, back] and relay.taken() == [down, back]
    expect Set.of(Relay.tries()[..3].map(tried => tried.id)).size == 1
  })
}
