import tasks
import server/scenarios { FakeResponse, PeerRequest, Peers, last_as_reply, set_peer, start, wait }
import ./scenes { Site, with_site }

with scenarios

const subject = "The collector is not answering"

fn subjects(site: Site) -> List<Text> { site.mails().map(mail => mail.header("subject")) }

fn mails_about_collector(site: Site) -> Int { subjects(site).count(sent => sent == subject) }

fn bring_many_alive(site: Site, count: Size) {
  _ = tasks.map_index(count, max_tasks: 64, number => site.keepalive("peer-{number}"))
  wait(2s)
  _ = tasks.map(site.since.outgoing_calls("POST /send"), max_tasks: 64, call => {
    sent = last_as_reply([call])
    site.echo(sent.text_at("peer"), sent.text_at("token"))
  })

  expect site.admin.get("/peers").body.count(`"alive"`) == count
}

test "a collector that dies under 5,000 peers is reported within two minutes" {
  set_time_limit(5m)
  with_site(site => {
    bring_many_alive(site, 5_000)
    set_peer("collector", :stall)
    wait(2m)
    expect subjects(site) == [subject]
  })
}

type Crowd = Int where 1 <= it <= 300
type Death = hangs | too_slow | refuses_connections | disconnects | replies(BadStatus)
type BadStatus = Int where 300 <= it <= 599

test "however the collector dies, and under however many peers, it's reported in two minutes" (
  death: Death,
  crowd: Crowd,
) {
  set_time_limit(5m)
  with_site(site => {
    bring_many_alive(site, crowd)
    set_peer("collector", match death {
      :hangs => :stall
      :too_slow => :slow(6s)
      :refuses_connections => :down
      :disconnects => :drop
      :replies(status) => :status(status)
    })

    wait(2m)
    expect subjects(site) == [subject]
  })
}

test "the mail about the collector doesn't queue behind the mail about its peers" {
  with_site(site => {
    start(["MAX_MISSES=1"])
    set_peer("smtp", :slow(10s))
    set_peer("collector", :status(503))
    _ = tasks.map_index(200, max_tasks: 64, number => site.keepalive("peer-{number}"))
    wait(2m)
    expect mails_about_collector(site) == 1 and site.mails().size < 200
  })
}

// A collector that works out for itself, from the tries that it gets, how often it has been away.
shared type Witness {
  accepts: Bool = true,
  failed_at: List<Moment> = [],  // These are since the last try that it accepted.
  is_away: Bool = false,
  times_away: Int = 0,
}

// Tries are whole seconds apart, so none is on the edge of this.
const patience = 20.5s

Witness is Peers {
  fn respond(edit self, request: PeerRequest) -> FakeResponse {
    if @accepts {
      @failed_at.clear()
      @is_away = false
      return FakeResponse {}
    }

    if not @is_away and @failed_at.any(earlier => request.at - earlier >= patience) {
      @is_away = true
      @times_away += 1
    }

    @failed_at.push(request.at)
    FakeResponse { status: 503 }
  }
}

fn Witness.set_accepts(edit self, accepts: Bool) { @accepts = accepts }

type Seconds = Int where 1 <= it <= 45
type Spell { accepts: Bool, seconds: Seconds }
type Spells = List<Spell> where it.size <= 8

test "there's one mail each time that the collector goes away, and no other" (spells: Spells)
    with Peers = Witness {} {
  set_time_limit(5m)
  with_site(site => {
    start(["COLLECTOR_WAIT={patience.ms()}ms", "MAX_WAIT=10s"])
    _ = tasks.map(["oslo", "lima", "pune"], peer => site.keepalive(peer))
    wait(500ms)
    for spell in spells {
      Peers.set_accepts(spell.accepts)
      wait(spell.seconds * 1s)
      expect mails_about_collector(site) == Peers.times_away
    }
  })
}
