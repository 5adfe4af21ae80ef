// Quiet for planned work. It's kept apart from the peers' rows, and the state machine never sees
// it.
import json { Json }
import server/jobs
import server/saved_state { Tx }
import server/store
import ./audit
import ./history { Change }
import ./peers
import ./state { State, database }

pub data Quiet is Json { until: Moment, reason: Text }

// A peer's row in `State.quiets`.
pub data Spell { quiet: Quiet }

pub data SpellIndexes { ends: store.Due }

pub SpellIndexes is store.Indexes<Text, Spell> {
  fn add_keys(edit self, _name: Text, spell: Spell) { @ends.add(spell.quiet.until) }
}

// This replaces any quiet that the peer has.
pub fn set(edit state: State, edit tx: Tx, name: Str, quiet: Quiet) {
  peers.check_operator_and_peer(state, tx, name)
  end_if_run_out(edit state, edit tx, name)
  state.quiets.put(name, Spell { quiet })
  state.history.add(Change { peer: name, what: :quiet(quiet), at: tx.now })
  audit.record(edit tx, "made peer {name} quiet until {quiet.until}")
}

pub fn cancel(edit state: State, edit tx: Tx, name: Str) {
  peers.check_operator_and_peer(state, tx, name)
  end(edit state, edit tx, name)
  audit.record(edit tx, "ended any quiet of peer {name}")
}

// The timer may run late, so every change to a peer or its quiet begins with this.
pub fn end_if_run_out(edit state: State, edit tx: Tx, name: Str) {
  if state.quiets.get(name) is some(spell) and spell.quiet.until <= tx.now {
    end(edit state, edit tx, name)
  }
}

fn end(edit state: State, edit tx: Tx, name: Str) {
  if not state.quiets.has(name) { return }
  state.quiets.remove(name)
  state.history.add(Change { peer: name, what: :quiet(none), at: tx.now })
}

pub fn run_timers() {
  jobs.when_due(database, state => state.quiets.times(it => it.ends), end_if_run_out)
}
