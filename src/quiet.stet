// Quiet for planned work. It's kept apart from the peers' rows, and the state machine never sees
// it.
import json { Json }
import server/jobs
import server/saved_state { Tx }
import server/store
import ./audit
import ./history { Change }
import ./news { Item }
import ./peers
import ./state { State, database }

pub data Quiet is Json { until: Moment, reason: Text }

// A peer's row in `State.quiets`. `holds_outage` says that it's in an outage that isn't yet news.
pub data QuietRow { quiet: Quiet, holds_outage: Bool = false }

pub data QuietRowIndexes { ends: store.Due }

pub QuietRowIndexes is store.Indexes<Text, QuietRow> {
  fn add_keys(edit self, _name: Text, row: QuietRow) { @ends.add(row.quiet.until) }
}

// This replaces any quiet that the peer has, and goes on holding what that did.
pub fn set(edit state: State, edit tx: Tx, name: Str, quiet: Quiet) {
  claim identical(state.peers, (old state).peers)

  peers.check_operator_and_peer(state, tx, name)
  end_if_run_out(edit state, name, tx.now)
  holds_outage = state.quiets.get(name)?.holds_outage == true
  state.quiets.put(name, QuietRow { quiet, holds_outage })
  state.history.add(Change { peer: name, what: :quiet(quiet), at: tx.now })
  audit.record(edit tx, "made peer {name} quiet until {quiet.until}")
}

pub fn cancel(edit state: State, edit tx: Tx, name: Str) {
  claim identical(state.peers, (old state).peers)

  peers.check_operator_and_peer(state, tx, name)
  end(edit state, name, tx.now)
  audit.record(edit tx, "ended any quiet of peer {name}")
}

// The timer may run late, so every change to a peer or its quiet begins with this.
pub fn end_if_run_out(edit state: State, name: Str, now: Moment) {
  claim identical(state.peers, (old state).peers)

  if state.quiets.get(name) is some(row) and row.quiet.until <= now { end(edit state, name, now) }
}

fn end(edit state: State, name: Str, now: Moment) {
  row = state.quiets.get(name) else return
  state.quiets.remove(name)
  state.history.add(Change { peer: name, what: :quiet(none), at: now })
  if row.holds_outage {
    peer = state.peers.get(name) else panic("a quiet goes with its peer")
    state.news.add(Item.of_outage(name, peer))
  }
}

// Makes news of an outage's beginning or end, unless the peer has been quiet for all of it so far.
pub fn tell_or_hold(edit state: State, item: Item) {
  begins = item.kind is :down(_, _)
  if state.quiets.get(item.peer) is some(row) and (begins or row.holds_outage) {
    state.quiets.put(item.peer, QuietRow { ..row, holds_outage: begins })
  } else {
    state.news.add(item)
  }
}

pub fn run_timers() {
  jobs.when_due(
    database,
    state => state.quiets.times(it => it.ends),
    (state, tx, name) => end_if_run_out(edit state, name, tx.now),
  )
}
