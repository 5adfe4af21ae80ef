// The stored rules on who sets a quiet, and how long it lasts. news_rules.stet has what it holds
// back.
import server/saved_state { Tx }
import ./callers
import ./state { State }

pub fn enforce(before: State, after: State, edit tx: Tx) {
  kept_callers = tx.keeps_rule(
    "only an operator sets a quiet, or ends one early",
    only_an_operator_sets_or_cancels(before, after, tx),
  )
  proved require kept_callers

  kept_ending = tx.keeps_rule(
    "a quiet outlasts neither its time nor its peer",
    a_quiet_ends_with_its_time_or_its_peer(before, after, tx.now),
  )
  proved require kept_ending
}

fn only_an_operator_sets_or_cancels(before: State, after: State, tx: Tx) -> Bool {
  after.quiets.all_changes(before.quiets, (name, was, is_now) => {
    was?.quiet == is_now?.quiet
      or (callers.is_operator(tx) and (is_now is none or after.peers.has(name)))
      or (is_now is none and was is some(row) and row.quiet.until <= tx.now)
  })
}

fn a_quiet_ends_with_its_time_or_its_peer(before: State, after: State, now: Moment) -> Bool {
  after.peers.all_changes(before.peers, (name, _, is_now) => {
    row = after.quiets.get(name) else return true
    is_now is not none and now < row.quiet.until
  })
}
