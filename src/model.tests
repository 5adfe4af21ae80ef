// Runs generated reports on the server and on a plain model of SPEC.md, README.md and NOTES.md. The
// model shares no code with the server, and counts time in whole minutes.
import server/scenarios { kill, start, wait }
import ./scenes { Site, with_site, words }

with scenarios

const timings: List<Text> = [
  "SILENCE=2m", "FIRST_WAIT=1m", "MAX_WAIT=3m", "MAX_MISSES=2", "MAIL_EVERY=150s",
]

type Name = oslo | lima
type Minutes = Int where 1 <= it <= 4

type Action =
  | keepalive(Name)
  | answer_probe(Name)
  | echo_latest(Name)
  | echo_earlier(Name)
  | check(Name)
  | remove(Name)
  | make_quiet(Name, Minutes)
  | end_quiet(Name)
  | pass(Minutes)
  | crash

type Actions = List<Action> where it.size <= 12

type Model {
  status: Text = "removed",  // A peer starts out as unknown as a removed one.
  minutes_left: Int = 0,
  wait: Int = 0,
  misses: Int = 0,
  is_in_outage: Bool = false,
  is_reported: Bool = false,
  quiet_minutes: Int = 0,  // A quiet runs out halfway through its last minute.
  probes: Int = 0,
  challenges: Int = 0,
  repeats: Int = 0,  // How many times its latest challenge has been sent again.
  news: List<Text> = [],
  shown: List<Text> = [],
}

fn Model.enter(edit self, status: Str, wait: Int) {
  if status != @status { @shown.push(status) }
  @status = status
  @wait = wait
  @minutes_left = wait
  if status == "alive" and @is_reported { @news.push("back") }
  if status == "removed" { @quiet_minutes = 0 }
  if status == "down" { @is_in_outage = true }
  if status is "alive" | "removed" {
    @misses = 0
    @is_in_outage = false
    @is_reported = false
  }

  @report()
}

fn Model.report(edit self) {
  if @is_in_outage and not @is_reported and @quiet_minutes == 0 {
    @is_reported = true
    @news.push("down")
  }
}

fn Model.end_quiet(edit self) {
  if @quiet_minutes > 0 { @shown.push("not quiet") }
  @quiet_minutes = 0
  @report()
}

fn Model.challenge(edit self) {
  @enter("half-open", 1)
  @challenges += 1
  @repeats = 0
}

fn Model.check(edit self) {
  match @status {
    "alive" => @challenge()
    "half-open" => {
      @challenges += 1
      @repeats += 1
    }
    "suspect" | "down" => @probes += 1
    else => {}
  }
}

fn Model.pass_minute(edit self) {
  if @quiet_minutes > 1 { @quiet_minutes -= 1 } else { @end_quiet() }
  @minutes_left -= 1
  if @status == "removed" or @minutes_left > 0 { return }
  @probes += 1
  if @status != "alive" { @misses += 1 }
  wait = if @status is "suspect" | "down" { min(2 * @wait, 3) } else { 1 }
  @enter(if @misses >= 2 { "down" } else { "suspect" }, wait)
}

// Echoes the challenge that's `back` from the peer's latest, if it has had that many.
fn echo(site: Site, edit model: Model, name: Name, back: Int) {
  at = model.challenges - 1 - model.repeats - back
  sent = site.sent(name.name, "challenge").get(at) else return
  revives = back == 0 and model.status == "half-open"
  expect site.echo(name.name, sent.text_at("token")).status()
    == if revives { 200 } else if model.status == "removed" { 404 } else { 409 }
  if revives { model.enter("alive", 2) }
}

fn act(site: Site, edit models: [Model], action: Action) {
  match action {
    :keepalive(name) => {
      edit model = models[Int(name)]
      if model.status is "removed" | "suspect" | "down" { model.challenge() }
      if model.status == "alive" { model.enter("alive", 2) }
      expect site.keepalive(name.name).text_at("status") == model.status
    }
    :answer_probe(name) => {
      edit model = models[Int(name)]
      if model.status is "suspect" | "down" { model.challenge() }
      expect site.answer_probe(name.name).status()
        == if model.status == "removed" { 404 } else { 200 }
    }
    :echo_latest(name) => echo(site, edit models[Int(name)], name, 0)
    :echo_earlier(name) => echo(site, edit models[Int(name)], name, 1)
    :check(name) => {
      edit model = models[Int(name)]
      model.check()
      reply = site.check(name.name)
      expect reply.status() == if model.status == "removed" { 404 } else { 200 }
      if model.status != "removed" { expect reply.text_at("status") == model.status }
    }
    :remove(name) => {
      edit model = models[Int(name)]
      expect site.admin.delete("/peers/{name}").status()
        == if model.status == "removed" { 404 } else { 204 }
      model.enter("removed", 0)
    }
    :make_quiet(name, minutes) => {
      edit model = models[Int(name)]
      is_known = model.status != "removed"
      expect site.make_quiet(name.name, minutes * 60 - 30).status()
        == if is_known { 200 } else { 404 }
      if is_known {
        model.quiet_minutes = minutes
        model.shown.push("quiet")
      }
    }
    :end_quiet(name) => {
      edit model = models[Int(name)]
      expect site.end_quiet(name.name).status() == if model.status == "removed" { 404 } else { 204 }
      model.end_quiet()
    }
    :pass(minutes) => {
      wait(minutes * 1m)
      for _ in 0..minutes {
        for edit model in models { model.pass_minute() }
      }
    }
    :crash => {
      kill()
      start([])
    }
  }

  wait(500ms)  // so that what's due is sent
}

fn expect_agreement(site: Site, name: Name, model: Model) {
  reply = site.admin.get("/peers/{name}")
  if model.status == "removed" {
    expect reply.status() == 404
  } else {
    expect reply.text_at("status") == model.status and reply.int_at("misses") == model.misses
    expect (reply.json_at("down_since") != "null") == model.is_in_outage
    expect (reply.json_at("quiet") != "null") == (model.quiet_minutes > 0)
  }

  expect site.sent(name.name, "probe").size == model.probes
  expect site.sent(name.name, "challenge").size == model.challenges
  expect site.outages().has(name.name) == model.is_in_outage

  mailed = site.items().filter_map(item => item.strip_prefix("{name} ").map(word => Text(word)))
  expect mailed == model.news.first_items(mailed.size)
}

// Mails are MAIL_EVERY apart, and whatever isn't in one is gathered behind a recent one.
fn expect_pacing(site: Site, models: [Model]) {
  gathered = site.admin.get("/mail").int_at("gathered")
  expect site.items().size + gathered == models.sum(model => model.news.size)

  times = site.mail_times()
  for at in 1..times.size { expect times[at] - times[at - 1] > 149.9s }
  if gathered > 0 {
    expect times.last() is some(last) and scenes.now() - last < 150s
  }
}

fn play(actions: [Action]) {
  with_site(site => {
    start(timings)
    var models = [Model {}, Model {}]
    act(site, edit models, :keepalive(:oslo))
    first_id = site.admin.stream("/board").next(1s).header("id")
    models[0].shown.clear()

    for action in actions {
      act(site, edit models, action)
      for name in Name.all { expect_agreement(site, name, models[Int(name)]) }
      expect_pacing(site, models)
    }

    events = site.admin.with_header("last-event-id", first_id).stream("/board").read_for(1s)
    for name in Name.all {
      shown = events.filter(event => event.text_at("peer") == name.name).map(event => words(event))
      expect shown == models[Int(name)].shown
    }
  })
}

test "the server agrees with a plain model" (actions: Actions) {
  set_time_limit(5m)
  play(actions)
}

// Generated actions seldom get this far.
test "the server agrees with the model through two outages and a removal" {
  play([
    :echo_latest(:oslo),
    :pass(1),
    :answer_probe(:oslo),
    :pass(1),
    :keepalive(:oslo),
    :echo_earlier(:oslo),
    :pass(4),
    :crash,
    :pass(4),
    :answer_probe(:oslo),
    :pass(1),
    :keepalive(:oslo),
    :echo_latest(:oslo),
    :pass(1),
    :keepalive(:oslo),
    :pass(1),
    :pass(4),
    :remove(:oslo),
    :echo_latest(:oslo),
    :keepalive(:oslo),
    :pass(2),
  ])
}

test "the server agrees with the model through outages in and out of quiet" {
  play([
    :make_quiet(:oslo, 4),
    :keepalive(:lima),
    :pass(2),
    :make_quiet(:lima, 2),
    :keepalive(:oslo),
    :echo_latest(:oslo),
    :keepalive(:lima),
    :echo_latest(:lima),
    :make_quiet(:oslo, 4),
    :pass(3),
    :make_quiet(:oslo, 3),
    :crash,
    :pass(2),
    :make_quiet(:oslo, 2),
    :pass(2),
    :keepalive(:oslo),
    :echo_latest(:oslo),
    :remove(:lima),
    :keepalive(:lima),
    :make_quiet(:lima, 4),
    :pass(3),
    :end_quiet(:lima),
    :pass(4),
  ])
}

test "the server agrees with the model through checks of each status" {
  play([
    :check(:lima),
    :check(:oslo),
    :echo_latest(:oslo),
    :check(:oslo),
    :check(:oslo),
    :crash,
    :echo_earlier(:oslo),
    :pass(1),
    :check(:oslo),
    :make_quiet(:oslo, 4),
    :pass(1),
    :check(:oslo),
    :pass(1),
    :check(:oslo),
    :pass(1),
    :answer_probe(:oslo),
    :check(:oslo),
    :pass(1),
    :keepalive(:oslo),
    :check(:oslo),
    :echo_latest(:oslo),
    :pass(4),
  ])
}
