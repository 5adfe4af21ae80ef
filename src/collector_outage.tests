// Tests of the mail that says that the collector is away.
import json
import tasks
import server/scenarios {
  FakeResponse, PeerRequest, Peers, becomes_true, move_clock, power_loss, send_sigterm, set_peer,
  start, wait,
}
import ./scenes { Site, clock, wait_until, with_site }

with scenarios

const subject = "The collector is not answering"

fn mails_about_collector(site: Site) -> Int { site.subjects().count(sent => sent == subject) }

test "README.md's example, where no collector listens, ends in two mails" {
  with_site(site => {
    set_peer("collector", :down)
    wait_until(clock(0))
    site.keepalive("oslo")
    for (seconds, status) in [(3, "half-open"), (7, "suspect"), (77, "suspect"), (83, "down")] {
      wait_until(clock(0, seconds))
      expect site.status("oslo") == status
    }

    expect site.subjects() == [subject, "Peer oslo is down"]
  })
}

data RefusesOslo {}

RefusesOslo is Peers {
  fn respond(self, request: PeerRequest) -> FakeResponse {
    FakeResponse { status: if request.body.contains("oslo") { 502 } else { 200 } }
  }
}

test "a collector that refuses the only peer with messages is reported"
    with Peers = RefusesOslo {} {
  with_site(site => {
    wait_until(clock(0, -5))
    site.bring_alive("rome")
    board = scenes.open_board(site.admin)
    wait_until(clock(0))
    site.keepalive("oslo")
    site.keep_alive_until("rome", clock(1, 30))
    expect site.subjects() == [subject, "Peer oslo is down"]
    expect board.read_for(1s).all(event => event.text_at("peer") == "oslo")
  })
}

test "a collector that dies under 5,000 peers is reported within two minutes" {
  set_time_limit(5m)
  with_site(site => {
    site.bring_crowd_alive("peer", 5_000, limit: 2s)
    set_peer("collector", :stall)
    wait(2m)
    expect site.subjects() == [subject]
  })
}

type Crowd = Int where 1 <= it <= 80  // The board makes 64 calls at a time.
type Death = hangs | too_slow | refuses_connections | disconnects | replies(BadStatus)
type BadStatus = Int where 300 <= it <= 599

test "however the collector dies, and under however many peers, it's reported in two minutes" (
  death: Death,
  crowd: Crowd,
) {
  set_time_limit(5m)
  with_site(site => {
    site.bring_crowd_alive("peer", crowd, limit: 2s)
    set_peer("collector", match death {
      :hangs => :stall
      :too_slow => :slow(6s)
      :refuses_connections => :down
      :disconnects => :drop
      :replies(status) => :status(status)
    })

    wait(2m)
    expect site.subjects() == [subject]
  })
}

// A crowd that's added this far apart goes down one by one, so with the least MAIL_EVERY each of
// its peers has a mail of its own.
const stagger = 50ms

test "the mail about the collector doesn't queue behind the mail about its peers" {
  set_time_limit(5m)
  with_site(site => {
    start(["MAX_MISSES=1", "MAIL_EVERY=1ms"])
    set_peer("smtp", :slow(10s))
    set_peer("collector", :status(503))
    site.add_crowd("peer", 200, apart: stagger)
    wait(2m)
    expect mails_about_collector(site) == 1 and site.mails().size < 200
  })
}

// A collector that works out for itself, from the tries that it gets, how often it has been away.
shared type Witness {
  accepts: Bool = true,
  failed_at: List<Moment> = [],  // These are since the last try that it accepted.
  is_away: Bool = false,
  times_away: Int = 0,
}

// Tries are whole seconds apart, so none is on the edge of this.
const patience = 20.5s

Witness is Peers {
  fn respond(edit self, request: PeerRequest) -> FakeResponse {
    if @accepts {
      @failed_at.clear()
      @is_away = false
      return FakeResponse {}
    }

    if not @is_away and @failed_at.any(earlier => request.at - earlier >= patience) {
      @is_away = true
      @times_away += 1
    }

    @failed_at.push(request.at)
    FakeResponse { status: 503 }
  }
}

fn Witness.set_accepts(edit self, accepts: Bool) { @accepts = accepts }

type Seconds = Int where 1 <= it <= 45
type Spell { accepts: Bool, seconds: Seconds }
type Spells = List<Spell> where it.size <= 8

test "there's one mail each time that the collector goes away, and no other" (spells: Spells)
    with Peers = Witness {} {
  set_time_limit(5m)
  with_site(site => {
    start(["COLLECTOR_WAIT={patience.ms()}ms", "MAX_WAIT=10s"])
    _ = tasks.map(["oslo", "lima", "pune"], peer => site.keepalive(peer))
    wait(500ms)
    for spell in spells {
      Peers.set_accepts(spell.accepts)
      wait(spell.seconds * 1s)
      expect mails_about_collector(site) == Peers.times_away
    }
  })
}

test "a collector that keeps refusing is reported once, and again only after it has been back" {
  with_site(site => {
    set_peer("collector", :status(503))
    site.keepalive("oslo")
    wait(55s)
    expect site.mails().is_empty()
    wait(35s)
    expect site.subjects() == [subject, "Peer oslo is down"]

    mail = site.mails()[0]
    expect mail.contains("The first try failed at: 2027-03-01T09:00:00")
    expect mail.contains("declared away at 2027-03-01T09:01:18")
    expect mail.contains("replied 503") and mail.contains("reported down meanwhile may be healthy")

    wait(1h)
    power_loss()
    start([])
    wait(1h)
    expect site.mails().size == 2

    accept_next_try(site)
    wait(10m)
    expect site.subjects() == [subject, "Peer oslo is down", subject]
  })
}

// Has the collector accept oslo's next probe, and then go back to replying 503.
fn accept_next_try(site: Site) {
  tries = site.sent("oslo", "probe").size
  set_peer("collector", :ok)
  expect becomes_true(6m, () => site.sent("oslo", "probe").size > tries)
  wait(100ms)
  set_peer("collector", :status(503), optional: true)
}

test "one accepted try begins the count again" {
  with_site(site => {
    set_peer("collector", :status(503))
    site.keepalive("oslo")
    wait(30s)
    accept_next_try(site)
    wait(30s)
    set_peer("collector", :ok)
    wait(1h)
    expect mails_about_collector(site) == 0
  })
}

test "a board with nothing to post raises no mail" {
  with_site(site => {
    site.bring_alive("oslo")
    set_peer("collector", :down, optional: true)
    site.keep_alive_until("oslo", scenes.now() + 1h)
    expect site.status("oslo") == "alive" and site.mails().is_empty()
  })
}

test "a collector's reports neither put off its outage nor end it" {
  with_site(site => {
    set_peer("collector", :status(503))
    for round in 1..=60 {
      site.keepalive("oslo")
      wait(10s)
      if round >= 7 { expect mails_about_collector(site) == 1 }
    }
  })
}

test "the mail says how the latest try failed" {
  (fault, how): (scenarios.PeerResponse, Str) = each(
    (:status(401), "the collector replied 401"),
    (:down, "the board couldn't connect"),
    (:stall, "the call was cut off with no reply"),
  )

  with_site(site => {
    set_peer("collector", :status(503))
    site.keepalive("oslo")
    wait(30s)
    set_peer("collector", fault)
    wait(1m)
    mail = site.mails().first_where(sent => sent.header("subject") == subject)
    expect mail?.contains("How the latest try failed: {how}") == true
  })
}

test "the mail about the collector waits for a relay that's away" {
  with_site(site => {
    set_peer("collector", :status(503))
    set_peer("smtp", :down)
    site.keepalive("oslo")
    wait(2m)

    unsent = site.admin.get("/mail")
    expect unsent.int_at("waiting") == 2 and unsent.int_at("failing.size") == 2
    expect unsent.json_at("failing.0.peer") == "null" and unsent.text_at("failing.1.peer") == "oslo"
    expect unsent.text_at("failing.0.down_at").starts_with("2027-03-01T09:01:18")

    set_peer("smtp", :ok)
    wait(10m)
    expect site.subjects().sorted() == ["Peer oslo is down", subject]
    expect site.admin.get("/mail").int_at("waiting") == 0
  })
}

test "the peers' failing mail doesn't crowd the collector's out of the list" {
  set_time_limit(5m)
  with_site(site => {
    start(["MAIL_EVERY=1ms"])
    set_peer("collector", :status(503))
    set_peer("smtp", :status(550))
    site.add_crowd("peer", 110, apart: stagger)
    expect becomes_true(10m, () => site.admin.get("/mail").int_at("failing.size") == 100)
    wait(2m)

    unsent = site.admin.get("/mail")
    expect unsent.int_at("waiting") == 111 and unsent.int_at("failing.size") == 100
    expect unsent.json_at("failing.0.peer") == "null"
  })
}

test "a call that a shutdown cuts short isn't held against the collector" {
  with_site(site => {
    start(["COLLECTOR_WAIT=1ms"])
    set_peer("collector", :slow(4s))
    site.keepalive("oslo")
    for _ in 0..3 {
      wait(1s)
      send_sigterm()
      start([])
    }

    wait(10s)
    expect mails_about_collector(site) == 0
  })
}

test "a collector that dies as the clock is set back is still reported" {
  with_site(site => {
    set_peer("collector", :status(503))
    site.keepalive("oslo")
    wait(10s)
    move_clock(-24h)
    wait(10m)
    expect mails_about_collector(site) == 1
  })
}

test "whatever fails, a collector that goes away is reported, by one mail" {
  set_time_limit(5m)
  with_site(site => {
    start(["COLLECTOR_WAIT=2s", "MAX_MISSES=1000", scenes.relay_login])
    set_peer("collector", :status(503))
    _ = tasks.map(["oslo", "lima"], peer => site.keepalive(peer))
    simulate(() => wait(4s))

    expect becomes_true(20m, () => not site.mails().is_empty())
    wait(1m)
    first = site.mails()[0].header("message-id")
    expect site.mails().all(sent => sent.header("message-id") == first)
  })
}

// A collector whose errors repeat all that it was sent.
data Parrot {}

Parrot is Peers {
  fn respond(self, request: PeerRequest) -> FakeResponse {
    sent = "{request.header("authorization") else ""} {request.body}"
    body = json.object().put("error", sent).put("code", sent).put("message", sent).finish()
    FakeResponse { status: 400, headers: [("www-authenticate", sent), ("location", sent)], body }
  }
}

test "a token that the collector's error repeats goes no further" with Peers = Parrot {} {
  with_site(site => {
    start(["FIRST_WAIT=5m"])  // so that every try is of the challenge
    set_peer("smtp", :status(550))
    token = site.get_challenged("oslo")
    wait(2m)
    unsent = site.admin.get("/mail")
    expect unsent.int_at("failing.size") == 1
    set_peer("smtp", :ok)
    expect becomes_true(2m, () => site.admin.get("/mail").int_at("waiting") == 0)

    for secret in [token, "board-to-collector"] {
      expect site.since.places_reached(secret) == [:peer("collector")]
      expect not unsent.contains(secret)
    }
  })
}
