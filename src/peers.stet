// Runs the state machine on the stored peers.
import error
import tasks
import server/jobs
import server/rules
import server/saved_state { Tx }
import ./audit
import ./callers
import ./history { Change }
import ./liveness { Event, Peer, Policy, Step, Token }
import ./news { Item }
import ./news_rules
import ./outbox
import ./peer_rules
import ./quiet
import ./state { State, database, max_peers }
import ./tracking

// Returns the peer as the event leaves it. Only a keepalive adds a peer that isn't known.
pub fn apply(edit state: State, edit tx: Tx, name: Str, event: Event) -> Peer {
  spec was = (old state).peers.row(name)

  // The peer is what the state machine makes of it, and that's told nothing of quiet or of mail.
  claim if succeeds {
    last step_for(stepped, on, now, _, _) returned taken
      and (stepped, on, now) == (was, event, tx.now)
      and result == taken.peer
  }

  // It queues just the message that the stored change calls for.
  claim if succeeds { state.peers.row(name) == result }
  claim if succeeds {
    match peer_rules.message_owed(was, result) {
      some(owed) => last outbox.add(_, to, message) returned _ and to == name and message == owed
      none => outbox.add never called
    }
  }

  // State.rules asks this of every change, and its proof is much shorter here.
  claim if succeeds { news_rules.holds_back_fairly(old state, state, name, tx.now) }

  // This covers a check that shares a queued message too, which leaves State.rules nothing to see.
  claim if succeeds and event is :check { callers.is_operator(tx) }

  is_allowed = match event {
    :keepalive | :probe_answer | :echo(_) => callers.is_collector(tx)
    :check => callers.is_operator(tx)
    :timeout | :sent | :recheck => true
  }

  if not is_allowed { fail error.forbidden() }
  if event is :keepalive { check_room_for(state, name) }
  given = tracking.get()
  fresh = given.secret.token(name, state.challenges_issued)
  before = state.peers.get(name)
  step = step_for(before, event, tx.now, given.policy, fresh)
  quiet.end_if_run_out(edit state, name, tx.now)
  state.put_peer(name, step.peer)
  if before?.status() != step.peer.status() {
    state.history.add(Change.of_status(name, step.peer, tx.now))
  }

  if step.message is some(:challenge(_)) { state.challenges_issued += 1 }
  if step.message is some(message) { outbox.add(edit tx, name, message) }
  if step.begins_outage {
    quiet.tell_or_hold(edit state, Item.of_outage(name, step.peer))
  } else if before?.down_since is some(down_at) and step.peer.phase is :alive {
    quiet.tell_or_hold(edit state, Item { peer: name, down_at, kind: :back(tx.now) })
  }

  step.peer
}

fn check_room_for(state: State, name: Str) {
  if state.peers.size() >= max_peers and not state.peers.has(name) {
    fail error.conflict("The board has no room for another peer.")
  }
}

// Runs the state machine, or refuses the report.
pub fn step_for(before: Peer?, event: Event, now: Moment, policy: Policy, fresh: Token) -> Step {
  // State.rules asks these of every change, and their proof is much shorter here.
  claim if succeeds { peer_rules.backs_off(before, result.peer, now, policy) }
  claim if succeeds { peer_rules.counts_misses(before, result.peer, now, policy) }

  // No fair report is refused. That's only one about an unknown peer, or a wrong or late echo.
  claim succeeds == match (before, event) {
    (none, _) => event is :keepalive
    (some(peer), :echo(token)) => peer.phase == :half_open(token) and now < peer.due
    (some(_), _) => true
  }

  peer = before else {
    if event is not :keepalive { fail no_such_peer() }
    return liveness.first_heard(now, policy, fresh)
  }

  if event is :echo(token) and not peer.accepts(token, now) {
    fail error.conflict("that isn't the peer's open challenge", code: "wrong_token")
  }

  liveness.step(peer, event, now, policy, fresh)
}

pub fn check(edit state: State, edit tx: Tx, name: Str) {
  _ = apply(edit state, edit tx, name, :check)
  audit.record(edit tx, "checked peer {name}")
}

// News that's gathered or waiting is still sent, since the peer did go down.
pub fn remove(edit state: State, edit tx: Tx, name: Str) {
  check_operator_and_peer(state, tx, name)
  quiet.end_if_run_out(edit state, name, tx.now)
  state.remove_peer(name)
  state.history.add(Change { peer: name, what: :removed, at: tx.now })
  outbox.cancel(edit tx, name)
  audit.record(edit tx, "removed peer {name}")
}

pub fn check_operator_and_peer(state: State, tx: Tx, name: Str) {
  if not callers.is_operator(tx) { fail error.forbidden() }
  if not state.peers.has(name) { fail no_such_peer() }
}

fn no_such_peer() -> error.Error { error.not_found("there's no such peer") }

pub fn run_timers() {
  jobs.when_due(database, state => state.peers.times(it => it.due), time_out)
}

// A timer can't run while nothing can be saved, and then a dead peer is neither shown nor reported.
pub fn are_timers_on_time() -> Bool {
  database.state().peers.all_by(it => it.due.index).before(Clock.now() - 1m).limit(1).count() == 0
}

fn time_out(edit state: State, edit tx: Tx, name: Str) {
  _ = apply(edit state, edit tx, name, :timeout)
}

// A deadline is a date, so it's left too far off if the clock is set back, or if the board is
// restarted with shorter waits. No timer would notice that.
pub fn recheck_deadlines() {
  while tasks.sleep(10s) is :woke {
    _ = tasks.map(due_too_late(database.state(), Clock.now()), max_tasks: 64, name => {
      database.change(rules.no_caller(), (state, tx) => recheck(edit state, edit tx, name))
    })
  }
}

// The state machine goes by the row, so one that's wrong about its message is left as it is until
// that has been tried. Otherwise it would lose its time to queue.
pub fn recheck(edit state: State, edit tx: Tx, name: Str) {
  peer = state.peers.get(name) else return
  if peer.queueing == outbox.queueing_of(tx, name, peer) {
    _ = apply(edit state, edit tx, name, :recheck)
  }
}

fn due_too_late(state: State, now: Moment) -> List<Text> {
  policy = tracking.get().policy
  var names = List<Text>()
  for row in state.peers.all() {
    peer = row.value()
    if peer.due > peer.latest_due(now, policy) { names.push(row.key()) }
  }

  names
}
