// Tests of the whole server under faults, and under requests that nobody thought of.
import json
import tasks
import server/access_test { Customer }
import server/request_search
import server/scenarios { anonymous, becomes_true, checkpoint, set_disk_fault, start, wait }
import server/two_worlds
import ./scenes { Site, logged_in, with_server, with_site }

with scenarios

test "whatever fails, a peer that goes down is reported, and the board gets each change once" {
  set_time_limit(5m)
  with_site(site => {
    start(["SILENCE=2s", "FIRST_WAIT=1s", "MAX_MISSES=2", scenes.relay_login])
    site.bring_alive("oslo")
    id = site.admin.stream("/board").next(1s).header("id")
    simulate(() => wait(6s))

    expect becomes_true(20m, () => not site.mails().is_empty())
    first = site.mails()[0].header("message-id")
    expect site.mails().all(sent => sent.header("message-id") == first)

    board = site.admin.with_header("last-event-id", id).stream("/board")
    expect board.read_for(1s).map(change => change.text_at("status")) == ["suspect", "down"]
  })
}

test "whatever fails, an acknowledged echo is kept, and a wrong one revives nobody" {
  set_time_limit(5m)
  with_site(site => {
    start(["SILENCE=1h", "FIRST_WAIT=1h", "MAX_WAIT=1h"])
    token = site.get_challenged("oslo")
    _ = site.get_challenged("lima")
    replies = simulate(() => tasks.map(["oslo", "lima"], peer => site.echo(peer, token)))

    if replies[0].end is :status(200) { expect site.status("oslo") == "alive" }
    site.echo("oslo", token)
    expect site.status("oslo") == "alive" and site.status("lima") == "half-open"
  })
}

// A mail that's sent again has the same id, and isn't a second one.
fn items_of_distinct_mails(site: Site) -> List<Text> {
  var mails = site.mails().sorted_by(mail => mail.header("message-id"))
  mails.dedup_by(mail => mail.header("message-id"))
  mails.flat_map(mail => scenes.items_in(mail)).sorted()
}

test "whatever fails, each item is in one mail, whether it's sent at once, gathered or held back" {
  set_time_limit(5m)
  with_site(site => {
    start(["FIRST_WAIT=2s", "MAX_MISSES=1", "MAIL_EVERY=2s", scenes.relay_login])
    for peer in ["alta", "bergen", "lima", "oslo"] { site.keepalive(peer) }
    site.make_quiet("lima", 3)
    site.make_quiet("oslo", 604_800)
    wait(1s)
    simulate(() => wait(4s))

    expect becomes_true(20m, () => items_of_distinct_mails(site).size >= 3)
    wait(1m)
    expect items_of_distinct_mails(site) == ["alta down", "bergen down", "lima down"]
  })
}

test "however operators, an echo and a quiet's end fall together, a recovery follows its outage" {
  set_time_limit(5m)
  with_site(site => {
    start(["FIRST_WAIT=2s", "MAX_MISSES=1", "MAIL_EVERY=1s"])
    site.keepalive("oslo")
    site.make_quiet("oslo", 600)
    wait(3s)
    token = site.get_challenged("oslo")
    id = site.snapshot().header("id")
    _ = simulate(only: [], () => tasks.map_index(4, at => match at {
      0 => site.echo("oslo", token)
      1 => site.make_quiet("oslo", 600)
      else => site.end_quiet("oslo")
    }))

    events = site.admin.with_header("last-event-id", id).stream("/board").read_for(5s)
    first = events.map(event => scenes.words(event)).first_where(word => word != "quiet")
    expect site.status("oslo") == "alive"
    expect site.items().join(", ") == if first == "alive" { "" } else { "oslo down, oslo back" }
  })
}

test "the health check fails while a full disk keeps a dead peer alive" {
  with_site(site => {
    site.bring_alive("oslo")
    set_disk_fault(:full)
    wait(10m)
    expect site.status("oslo") == "alive" and site.mails().is_empty()
    expect anonymous().get("/healthz").status() == 503
  })
}

test "whatever stops the timers, the health check fails until they've caught up" {
  with_site(site => {
    if each(true, false) { site.bring_alive("oslo") } else { site.keepalive("oslo") }
    wait(each(1s, 40s, 3m))
    expect anonymous().get("/healthz").status() == 200

    set_disk_fault(each(:full, :error, :slow(20m)))
    wait(10m)
    expect anonymous().get("/healthz").end is not :status(200)

    set_disk_fault(:ok)
    expect becomes_true(30m, () => anonymous().get("/healthz").end is :status(200))
    expect becomes_true(10m, () => site.mails().size == 1)
  })
}

// All the operators share one board, so what has to be kept apart is the roles.
fn set_up(name: Str) -> Customer {
  admin = logged_in("admin")
  _ = scenes.add_operator(admin, name)
  operator = logged_in(name)
  site = Site { admin, collector: scenes.new_collector(admin), since: checkpoint() }
  site.bring_alive("{name}-peer")
  site.answer_probe("{name}-peer")
  site.make_quiet("{name}-peer", 600)
  site.check("{name}-peer")
  Customer {
    people: [admin, operator, site.collector],
    refused: [
      (operator, "/* except /peers/* /outages /board /mail /login /logout /password /healthz"),
      (site.collector, "/* except /keepalives /probe-answers /echoes /login /healthz"),
    ],
  }
}

test "each role is refused the routes that aren't its own" {
  set_time_limit(5m)
  access_test.run(with_server, set_up, [:shared("/*")])
}

test "no sequence of requests breaks a rule" (seed: request_search.Seed) {
  request_search.run(with_server, seed, set_up)
}

// Each start makes a new secret, so the two worlds have different tokens. The key's label is only
// there because the owner of a secret has to be able to tell the worlds apart.
test "no reply depends on a peer's token" {
  set_time_limit(5m)
  two_worlds.run(with_server, worlds => {
    admin = logged_in("admin")
    _ = scenes.add_operator(admin, "ann")
    operator = logged_in("ann")
    site = Site { admin, collector: scenes.new_collector(admin), since: checkpoint() }
    _ = worlds.secretly_either(
      owner: admin,
      outsiders: [operator, site.collector, scenarios.anonymous()],
      () => restart_and_add_key(admin, 1),
      () => restart_and_add_key(admin, 2),
    )

    expect site.keepalive("oslo").text_at("status") == "half-open"
    guess = `{"peer":"oslo","token":"0000000000000000"}`
    for (outsider, status) in [
      (site.collector, 409),
      (operator, 401),
      (scenarios.anonymous(), 401),
    ] {
      expect outsider.post("/echoes", guess).status() == status
    }

    expect operator.get("/peers/oslo").text_at("status") == "half-open"
    expect operator.stream("/board").next(1s).contains("half-open")
  })
}

fn restart_and_add_key(admin: scenarios.TestClient, starts: Int) -> scenarios.Reply {
  for _ in 0..starts { start(["FIRST_WAIT=5m"]) }
  admin.post(
    "/keys",
    json.object().put("label", "key {starts}").put("password", "admin password").finish(),
  )
}
