import error
import settings
import ./collector_mail
import ./history { Change }
import ./line { Mail }
import ./liveness { Event, Policy }
import ./news { Item }
import ./outbox
import ./peers
import ./quiet
import ./tokens
import ./tracking { Tracking }
import ./turns

with settings.Given = settings.give(Tracking {
  policy: Policy {},
  secret: tokens.Secret.random(),
  collector_wait: 1m,
  mail_every: 1m,
})

test "a peer's name is short and plain" {
  expect PeerName.of(each("a", "7", "oslo-1.eu_west", "fd00::1", "a".repeat(64))) is not none
  expect PeerName.of(each("", "..", "-a", "a b", "a/b", "a\r\nb", "å", "a".repeat(65))) is none
}

// Returns the rule that a change from `before` would break, if it queued nothing.
fn broken_by(before: State, change: fn(edit State), by: Str = "key:hub") -> Text? {
  broken_with_jobs(before, (state, _) => change(edit state), by)
}

fn broken_with_jobs(
  before: State,
  change: fn(edit State, edit saved_state.Tx),
  by: Str = "key:hub",
) -> Text? {
  var after = copy before, tx = saved_state.fake_tx(by, Moment.epoch())
  change(edit after, edit tx)
  saved_state.run_rules(before, after, edit tx)
  tx.broken_rule.map(broken => "{broken.text()}")
}

// When a challenge that was never sent runs out.
const lapse = 5m + 5s

fn challenged(at: Moment = Moment.epoch()) -> Peer { liveness.first_heard(at, Policy {}, 7).peer }

fn after_event(event: Event, at: Moment) -> Peer {
  liveness.step(challenged(), event, at, Policy {}, 8).peer
}

fn save(edit state: State, name: Str, peer: Peer) {
  state.peers.put(name, peer)
  state.history.add(Change.of_status(name, peer, Moment.epoch()))
}

fn add_peer(edit state: State, name: Str) {
  fresh = tracking.get().secret.token(name, state.challenges_issued)
  save(edit state, name, liveness.first_heard(Moment.epoch(), Policy {}, fresh).peer)
  state.challenges_issued += 1
}

// The whole of a fair change that adds a peer.
fn hear_from(edit state: State, edit tx: saved_state.Tx, name: Str) {
  _ = peers.apply(edit state, edit tx, name, :keepalive) catch e { panic("{e}") }
}

fn state_with(peer: Peer) -> State {
  var state = State {}
  save(edit state, "oslo", peer)
  state
}

fn revive(edit state: State, echoed_by: Str, token: liveness.Token) {
  state.echoes.note(echoed_by, token)
  save(edit state, "oslo", after_event(:echo(7), Moment.epoch()))
}

const not_echoed = "a peer comes alive only by the echo of its open challenge"

test "a peer comes alive only from an open challenge" {
  expect broken_by(state_with(challenged()), state => revive(edit state, "oslo", 7)) is none

  suspect = after_event(:timeout, Moment.epoch() + lapse)
  lapsed = challenged(Moment.epoch() - lapse)
  for before in [State {}, state_with(suspect), state_with(lapsed)] {
    expect broken_by(before, state => revive(edit state, "oslo", 7)) == not_echoed
  }
}

test "an open challenge revives nobody without that peer's echo of that token" {
  before = state_with(challenged())
  alive = after_event(:echo(7), Moment.epoch())
  expect broken_by(before, state => save(edit state, "oslo", alive)) == not_echoed
  expect broken_by(before, state => revive(edit state, "oslo", 8)) == not_echoed
  expect broken_by(before, state => revive(edit state, "lima", 7)) == not_echoed
}

// Has a keepalive keep a peer alive, that long after it was last heard.
fn broken_by_keepalive_after(silence: Duration) -> Text? {
  before = state_with(after_event(:echo(7), Moment.epoch() - silence))
  broken_by(before, state => state.peers.put("oslo", after_event(:echo(7), Moment.epoch())))
}

test "a keepalive that's too late gives a peer no more time alive" {
  expect broken_by_keepalive_after(29s) is none
  expect broken_by_keepalive_after(30s) == "a peer that was silent too long gets no more time alive"
}

const wrong_caller = "only a collector reports on a peer, and only an operator removes one"

test "neither a timer nor an operator can add, revive or hear from a peer" {
  by = each("", "ann")
  expect broken_by(State {}, state => add_peer(edit state, "oslo"), by) == wrong_caller

  before = state_with(challenged())
  expect broken_by(before, state => revive(edit state, "oslo", 7), by) == wrong_caller

  heard = after_event(:keepalive, Moment.epoch() + 1s)
  expect broken_by(before, state => state.peers.put("oslo", heard), by) == wrong_caller
}

fn remove_peer(edit state: State, name: Str) {
  state.peers.remove(name)
  state.history.add(Change { peer: name, what: :removed, at: Moment.epoch() })
}

test "only an operator removes a peer" {
  before = state_with(challenged())
  expect broken_by(before, state => remove_peer(edit state, "oslo"), by: "ann") is none
  expect broken_by(before, state => remove_peer(edit state, "oslo"), by: each("", "key:hub"))
    == wrong_caller
}

test "a failing peer can't be started afresh, or have its deadline put off" {
  lapsed = challenged(Moment.epoch() - lapse)
  expect broken_by(state_with(lapsed), state => state.peers.put("oslo", challenged()))
    == "a deadline moves only as the backoff says"

  suspect = after_event(:timeout, Moment.epoch() + lapse)
  expect broken_by(state_with(suspect), state => add_peer(edit state, "oslo"))
    == "each miss counts until the peer is alive"
}

test "each challenge uses up a count" {
  expect broken_by(State {}, state => save(edit state, "oslo", challenged()))
    == "each challenge uses up a count"
}

test "a challenge can't have a token that was chosen some other way" {
  broken = broken_by(State {}, state => {
    save(edit state, "oslo", challenged())
    state.challenges_issued += 1
  })

  expect broken == "a token comes from the secret, the peer and the count"
}

const not_sent = "the collector is sent what a peer has to answer"

fn broken_by_queueing(to: Str, message: liveness.Message) -> Text? {
  broken_with_jobs(State {}, (state, tx) => {
    add_peer(edit state, "oslo")
    outbox.add(edit tx, to, message)
  })
}

test "a peer can't hold a token other than the one that's queued for it" {
  token = tracking.get().secret.token("oslo", 0)
  expect broken_by_queueing("oslo", :challenge(token)) is none
  expect broken_by_queueing("oslo", each(:probe, :challenge(token ^ 1))) == not_sent
  expect broken_by_queueing("lima", :challenge(token)) == not_sent
  expect broken_by(State {}, state => add_peer(edit state, "oslo")) == not_sent
}

// A peer that's alive, half-open or suspect, and has no message queued.
fn each_checkable() -> Peer {
  suspect = after_event(:timeout, Moment.epoch() + lapse)
  peer = each(after_event(:echo(7), Moment.epoch() - 1s), challenged(), suspect)
  liveness.step(peer, :sent, Moment.epoch(), Policy {}, 8).peer
}

fn broken_by_check(peer: Peer, by: Str, queues: Bool = true) -> Text? {
  fresh = tracking.get().secret.token("oslo", 0)
  step = liveness.step(peer, :check, Moment.epoch(), Policy {}, fresh)
  broken_with_jobs(state_with(peer), (state, tx) => {
    if peer.phase is :alive {
      save(edit state, "oslo", step.peer)
      state.challenges_issued += 1
    } else {
      state.peers.put("oslo", step.peer)
    }

    if queues {
      outbox.add(edit tx, "oslo", step.message else panic("nothing was queued"))
    }
  }, by)
}

test "only an operator checks a peer, and not without its message" {
  peer = each_checkable()
  expect broken_by_check(peer, by: "ann") is none
  expect broken_by_check(peer, by: "ann", queues: false) == not_sent
  expect broken_by_check(peer, by: "key:hub") == "only an operator checks a peer"
  expect broken_by_check(peer, by: "")
    == if peer.phase is :alive { wrong_caller } else { "only an operator checks a peer" }
}

test "an operator can neither answer for a peer, nor have a check count as word from it" {
  peer =
    each(after_event(:echo(7), Moment.epoch() - 1h), after_event(:timeout, Moment.epoch() + lapse))
  answered = liveness.step(peer, :probe_answer, Moment.epoch(), Policy {}, 8).peer
  expect broken_by(state_with(peer), state => save(edit state, "oslo", answered), by: "ann")
    == wrong_caller
}

test "a row from before checks keeps its time to queue, until its message has been tried" {
  // As in such a row, it has its whole time left, and isn't marked as queued.
  unmarked = after_event(:sent, Moment.epoch() + 5m)
  var state = state_with(unmarked), tx = saved_state.fake_tx("", Moment.epoch())
  outbox.add(edit tx, "oslo", :challenge(7))
  peers.recheck(edit state, edit tx, "oslo")
  expect state.peers.get("oslo")?.due == Moment.epoch() + lapse

  outbox.cancel(edit tx, "oslo")
  peers.recheck(edit state, edit tx, "oslo")
  expect state.peers.get("oslo")?.due == Moment.epoch() + 5s
}

// A peer that has one miss left, and whose wait has run out.
fn failing() -> Peer {
  var peer = challenged(Moment.epoch() - 1h)
  for _ in 0..4 {
    peer = liveness.step(peer, :timeout, peer.due, Policy {}, 8).peer
  }

  peer
}

fn gone_down(at: Moment = Moment.epoch()) -> Peer {
  liveness.step(failing(), :timeout, at, Policy {}, 8).peer
}

fn down_item(peer: Str, down_at: Moment = Moment.epoch()) -> Item {
  Item { peer, down_at, kind: :down(failing().last_heard, 5) }
}

// Times that peer out, as a timer would.
fn broken_by_last_miss(probes: Bool, tell: fn(edit News, edit saved_state.Tx)) -> Text? {
  broken_with_jobs(state_with(failing()), (state, tx) => {
    save(edit state, "oslo", gone_down())
    if probes { outbox.add(edit tx, "oslo", :probe) }
    tell(edit state.news, edit tx)
  }, by: "")
}

fn broken_by_telling(items: [Item], probes: Bool = true) -> Text? {
  broken_by_last_miss(probes, (news, tx) => {
    for item in items { news.add(item) }
  })
}

const not_told = "an outage's beginning and its end are news"
const not_once = "an item is added once, and kept until it's in a mail"

test "a peer can't go down without its probe and its mail" {
  expect broken_by_telling([down_item("oslo")]) is none
  expect broken_by_telling([down_item("oslo")], probes: false) == not_sent
  expect broken_by_telling([]) == not_told and broken_by_telling([down_item("lima")]) == not_told

  unqueued = broken_by_last_miss(true, (news, _) => {
    news.add(down_item("oslo"))
    news.mark_raised(Moment.epoch())
  })

  expect unqueued == "an item that's raised has mail waiting"
}

test "a mail can't wait with no job to send it" {
  mail = Mail { key: "k", peer: "oslo", down_at: Moment.epoch(), holds: :items(1, 1) }
  expect broken_by(State {}, state => state.line.add(mail)) == "the front mail has a job to send it"
  expect broken_with_jobs(State {}, (state, tx) => turns.line_up(edit state.line, edit tx, mail))
    is none
}

test "the mail about an earlier outage doesn't do for a new one" {
  expect broken_by_telling([down_item("oslo", Moment.epoch() - 24h)]) == not_told
}

test "an item isn't repeated, made up or dropped" {
  expect broken_by_telling([down_item("oslo"), down_item("oslo")]) == not_once

  var before = state_with(gone_down())
  expect broken_by(before, state => state.news.add(down_item("oslo"))) == not_once
  before.news.add(down_item("oslo"))
  expect broken_by(before, state => state.news = News()) == not_once
}

const not_paced = "news is gathered for MAIL_EVERY, and no longer"

// Changes the news when one item is gathered, that long after the last mail.
fn broken_after_mail(ago: Duration, change: fn(edit News)) -> Text? {
  var before = State {}
  before.news.mark_raised(Moment.epoch() - ago)
  before.news.add(down_item("oslo"))
  broken_by(before, state => change(edit state.news))
}

test "gathered news is neither mailed early nor left waiting" {
  expect broken_after_mail(59s, news => news.set_due(Moment.epoch() + 1s)) is none
  expect broken_after_mail(59s, news => news.mark_raised(Moment.epoch())) == not_paced
  expect broken_after_mail(each(59s, 1m), news => news.set_due(Moment.epoch() + 2s)) == not_paced

  // A change can't get this far, since `add_to_change` would raise the item first.
  var unraised = News()
  unraised.add(down_item("oslo"))
  expect not news_rules.is_paced_by(1m, News(), unraised, Moment.epoch())
}

test "a peer can't come back from an outage unannounced" {
  answered = liveness.step(gone_down(), :keepalive, Moment.epoch(), Policy {}, 7).peer
  expect broken_by(state_with(answered), state => revive(edit state, "oslo", 7)) == not_told
}

// Has the collector go away, with mail about the outage that began at `mailed`, if any.
fn broken_by_going_away(mailed: Moment?) -> Text? {
  broken_with_jobs(State {}, (state, tx) => {
    state.set_collector(:away(Moment.epoch() - 1m))
    if mailed is some(since) { collector_mail.add(edit tx, since, :cut_off) }
  }, by: "")
}

test "the collector can't go away without mail about that outage" {
  expect broken_by_going_away(Moment.epoch() - 1m) is none
  expect broken_by_going_away(each(none, some(Moment.epoch() - 1h)))
    == "a collector that goes away has mail waiting"
}

test "the history and the peers change together" {
  before = state_with(challenged())
  expect broken_by(before, state => state.peers.remove("oslo"), by: "ann")
    == "each change of status goes at the end of the history"

  made_up = Change {
    peer: "oslo",
    what: :became(each(:down, :half_open), none),
    at: Moment.epoch(),
  }

  expect broken_by(before, state => state.history.add(made_up))
    == "the history gains only what has just happened"
}

fn quiet_for(time: Duration) -> Quiet { Quiet { until: Moment.epoch() + time, reason: "work" } }

fn save_quiet(edit state: State, name: Str, wanted: Quiet?) {
  if wanted is some(quiet) {
    state.quiets.put(name, QuietRow { quiet })
  } else {
    state.quiets.remove(name)
  }

  state.history.add(Change { peer: name, what: :quiet(wanted), at: Moment.epoch() })
}

fn quiet_state(peer: Peer, left: Duration) -> State {
  var state = state_with(peer)
  save_quiet(edit state, "oslo", quiet_for(left))
  state
}

test "only an operator sets a peer's quiet, or ends it early" {
  refusal = "only an operator sets a quiet, or ends one early"
  before = quiet_state(challenged(), 1s)
  wanted = each(none, some(quiet_for(1h)))
  expect broken_by(before, state => save_quiet(edit state, "oslo", wanted), by: "ann") is none
  expect broken_by(before, state => save_quiet(edit state, "oslo", wanted), by: each("", "key:hub"))
    == refusal
  expect broken_by(before, state => save_quiet(edit state, "lima", quiet_for(1h)), by: "ann")
    == refusal
  expect broken_by(
    quiet_state(challenged(), 0s),
    state => save_quiet(edit state, "oslo", none),
    by: "",
  ) is none
}

test "a quiet outlasts neither its time nor its peer" {
  refusal = "a quiet outlasts neither its time nor its peer"
  expect broken_by(
    quiet_state(challenged(), 1h),
    state => remove_peer(edit state, "oslo"),
    by: "ann",
  ) == refusal
  expect broken_by(quiet_state(challenged(), 0s), state => revive(edit state, "oslo", 7)) == refusal
}

const not_held = "an outage is held back for just as long as its peer is quiet"

fn set_held(edit state: State, holds_outage: Bool) {
  _ = state.quiets.update("oslo", row => { row.holds_outage = holds_outage })
}

test "an outage is held back if it begins while its peer is quiet, and not otherwise" {
  (holds, tells) = (each(true, false), each(true, false))
  broken = broken_with_jobs(quiet_state(failing(), 1h), (state, tx) => {
    save(edit state, "oslo", gone_down())
    outbox.add(edit tx, "oslo", :probe)
    set_held(edit state, holds)
    if tells { state.news.add(down_item("oslo")) }
  })

  expect broken
    == if not holds { some(Text(not_told)) } else if tells { some(Text(not_once)) } else { none }
  expect broken_by(quiet_state(gone_down(), 1h), state => set_held(edit state, true)) == not_held
}

test "an outage that's held back is neither forgotten nor held past its quiet" {
  var before = quiet_state(gone_down(), each(0s, 1h))
  set_held(edit before, true)
  expect broken_by(before, state => set_held(edit state, false)) == not_held
  expect broken_by(before, state => save_quiet(edit state, "oslo", none), by: "ann") == not_held
  expect broken_by(before, state => state.news.add(down_item("oslo"))) == not_once
}

test "the history and the quiets change together" {
  expect broken_by(quiet_state(challenged(), 1h), state => state.quiets.remove("oslo"), by: "ann")
    == "each change of quiet goes in the history"

  made_up = Change {
    peer: "oslo",
    what: :quiet(each(none, some(quiet_for(1h)))),
    at: Moment.epoch(),
  }

  expect broken_by(state_with(challenged()), state => state.history.add(made_up), by: "ann")
    == "the history gains only what has just happened"
}

test "the history loses a change only when 100,000 have come after it" {
  var before = state_with(challenged())
  expect broken_by(before, state => state.history = History())
    == "the history keeps the last 100,000 changes"

  for _ in 1..100_000 { save(edit before, "oslo", challenged()) }
  expect broken_with_jobs(before, (state, tx) => hear_from(edit state, edit tx, "lima")) is none
}

test "the board has at most 20,000 peers" {
  var before = State {}
  for number in 1..20_000 { add_peer(edit before, "p{number}") }

  expect broken_with_jobs(before, (state, tx) => hear_from(edit state, edit tx, "last")) is none
  add_peer(edit before, "last")
  expect broken_by(before, state => add_peer(edit state, "more"))
    == "the board never grows past 20,000 peers"

  var tx = saved_state.fake_tx("key:hub", Moment.epoch())
  expect peers.apply(edit before, edit tx, "more", :keepalive) fails error.Error { status: 409, .. }
  expect peers.apply(edit before, edit tx, "more", :probe_answer) fails error.Error {
    status: 404,
    ..,
  }
}
