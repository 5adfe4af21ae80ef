// Runs generated reports on the server and on a plain model of SPEC.md and NOTES.md. The model
// shares no code with the server, and counts time in whole minutes.
import server/scenarios { kill, start, wait }
import ./scenes { Site, with_site }

with scenarios

const timings: List<Text> = [
  "SILENCE=2m", "FIRST_WAIT=1m", "MAX_WAIT=3m", "MAX_MISSES=2", "MAIL_EVERY=1ms",
]

type Name = oslo | lima
type Minutes = Int where 1 <= it <= 4

type Action =
  | keepalive(Name)
  | answer_probe(Name)
  | echo_latest(Name)
  | echo_earlier(Name)
  | remove(Name)
  | pass(Minutes)
  | crash

type Actions = List<Action> where it.size <= 12

type Model {
  status: Text = "removed",  // A peer starts out as unknown as a removed one.
  minutes_left: Int = 0,
  wait: Int = 0,
  misses: Int = 0,
  is_reported: Bool = false,
  probes: Int = 0,
  challenges: Int = 0,
  mails: Int = 0,
  recoveries: Int = 0,
  shown: List<Text> = [],
}

fn Model.enter(edit self, status: Str, wait: Int) {
  if status != @status { @shown.push(status) }
  @status = status
  @wait = wait
  @minutes_left = wait
  if status == "alive" and @is_reported { @recoveries += 1 }
  if status is "alive" | "removed" {
    @misses = 0
    @is_reported = false
  }
}

fn Model.challenge(edit self) {
  @enter("half-open", 1)
  @challenges += 1
}

fn Model.pass_minute(edit self) {
  @minutes_left -= 1
  if @status == "removed" or @minutes_left > 0 { return }
  @probes += 1
  if @status != "alive" { @misses += 1 }
  wait = if @status is "suspect" | "down" { min(2 * @wait, 3) } else { 1 }
  @enter(if @misses >= 2 { "down" } else { "suspect" }, wait)
  if @status == "down" and not @is_reported {
    @is_reported = true
    @mails += 1
  }
}

// Echoes the challenge that's `back` from the peer's latest, if it has had that many.
fn echo(site: Site, edit model: Model, name: Name, back: Int) {
  sent = site.sent(name.name, "challenge").get(model.challenges - 1 - back) else return
  revives = back == 0 and model.status == "half-open"
  expect site.echo(name.name, sent.text_at("token")).status()
    == if revives { 200 } else if model.status == "removed" { 404 } else { 409 }
  if revives { model.enter("alive", 2) }
}

fn act(site: Site, edit models: [Model], action: Action) {
  match action {
    :keepalive(name) => {
      edit model = models[Int(name)]
      if model.status is "removed" | "suspect" | "down" { model.challenge() }
      if model.status == "alive" { model.enter("alive", 2) }
      expect site.keepalive(name.name).text_at("status") == model.status
    }
    :answer_probe(name) => {
      edit model = models[Int(name)]
      if model.status is "suspect" | "down" { model.challenge() }
      expect site.answer_probe(name.name).status()
        == if model.status == "removed" { 404 } else { 200 }
    }
    :echo_latest(name) => echo(site, edit models[Int(name)], name, 0)
    :echo_earlier(name) => echo(site, edit models[Int(name)], name, 1)
    :remove(name) => {
      edit model = models[Int(name)]
      expect site.admin.delete("/peers/{name}").status()
        == if model.status == "removed" { 404 } else { 204 }
      model.enter("removed", 0)
    }
    :pass(minutes) => {
      wait(minutes * 1m)
      for _ in 0..minutes {
        for edit model in models { model.pass_minute() }
      }
    }
    :crash => {
      kill()
      start([])
    }
  }

  wait(500ms)  // so that what's due is sent
}

fn expect_agreement(site: Site, name: Name, model: Model) {
  reply = site.admin.get("/peers/{name}")
  if model.status == "removed" {
    expect reply.status() == 404
  } else {
    expect reply.text_at("status") == model.status and reply.int_at("misses") == model.misses
  }

  expect site.sent(name.name, "probe").size == model.probes
  expect site.sent(name.name, "challenge").size == model.challenges
  expect site.items().count(item => item == "{name} down") == model.mails
  expect site.items().count(item => item == "{name} back") == model.recoveries
}

fn play(actions: [Action]) {
  with_site(site => {
    start(timings)
    var models = [Model {}, Model {}]
    act(site, edit models, :keepalive(:oslo))
    first_id = site.admin.stream("/board").next(1s).header("id")
    models[0].shown.clear()

    for action in actions {
      act(site, edit models, action)
      for name in Name.all { expect_agreement(site, name, models[Int(name)]) }
    }

    events = site.admin.with_header("last-event-id", first_id).stream("/board").read_for(1s)
    for name in Name.all {
      shown = events.filter(event => event.text_at("peer") == name.name).map(event => {
        if event.header("event") == "removed" { Text("removed") } else { event.text_at("status") }
      })

      expect shown == models[Int(name)].shown
    }
  })
}

test "the server agrees with a plain model" (actions: Actions) {
  set_time_limit(5m)
  play(actions)
}

// Generated actions seldom get this far.
test "the server agrees with the model through two outages and a removal" {
  play([
    :echo_latest(:oslo),
    :pass(1),
    :answer_probe(:oslo),
    :pass(1),
    :keepalive(:oslo),
    :echo_earlier(:oslo),
    :pass(4),
    :crash,
    :pass(4),
    :answer_probe(:oslo),
    :pass(1),
    :keepalive(:oslo),
    :echo_latest(:oslo),
    :pass(1),
    :keepalive(:oslo),
    :pass(1),
    :pass(4),
    :remove(:oslo),
    :echo_latest(:oslo),
    :keepalive(:oslo),
    :pass(2),
  ])
}
