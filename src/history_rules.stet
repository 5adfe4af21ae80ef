// The stored rules on the history that boards are sent.
import server/saved_state { Tx }
import ./history { Change, What }
import ./liveness { Peer }
import ./state { State }

pub fn enforce(before: State, after: State, edit tx: Tx) {
  kept_statuses = tx.keeps_rule(
    "each change of status goes at the end of the history",
    each_change_of_status_is_recorded(before, after, tx.now),
  )
  proved require kept_statuses

  kept_quiets = tx.keeps_rule(
    "each change of quiet goes in the history",
    each_change_of_quiet_is_recorded(before, after, tx.now),
  )
  proved require kept_quiets

  kept_nothing_else = tx.keeps_rule(
    "the history gains only what has just happened",
    nothing_else_is_recorded(before, after, tx.now),
  )
  proved require kept_nothing_else

  kept_length = tx.keeps_rule(
    "the history keeps the last 100,000 changes",
    recent_changes_are_kept(before, after),
  )
  proved require kept_length
}

fn each_change_of_status_is_recorded(before: State, after: State, now: Moment) -> Bool {
  after.peers.all_changes(before.peers, (name, was, is_now) => {
    was?.status() == is_now?.status()
      or (after.history.latest > before.history.latest
        and after.history.changes.get(after.history.latest)
          == Change { peer: name, what: as_shown(is_now), at: now })
  })
}

fn each_change_of_quiet_is_recorded(before: State, after: State, now: Moment) -> Bool {
  after.quiets.all_changes(before.quiets, (name, was, is_now) => {
    if was?.quiet == is_now?.quiet or not after.peers.has(name) { return true }
    number = if is_now is none { before.history.latest + 1 } else { after.history.latest }
    after.history.latest > before.history.latest
      and after.history.changes.get(number)
        == Change { peer: name, what: :quiet(is_now?.quiet), at: now }
  })
}

// A row may leave the history, but it's never edited or put in among the others.
fn nothing_else_is_recorded(before: State, after: State, now: Moment) -> Bool {
  after.history.changes.all_changes(before.history.changes, (number, was, is_now) => {
    change = is_now else return true
    was is none and has_just_happened(before, after, number, change, now)
  })
}

fn recent_changes_are_kept(before: State, after: State) -> Bool {
  after.history.changes.all_changes(before.history.changes, (number, _, is_now) => {
    is_now is not none or number <= after.history.latest - 100_000
  })
}

// A change adds one row to the history, or two if it first ends a quiet that has run out.
fn has_just_happened(
  before: State,
  after: State,
  number: Int,
  change: Change,
  now: Moment,
) -> Bool {
  name = change.peer
  is_first = number == before.history.latest + 1
  is_last = number == after.history.latest and (is_first or number == before.history.latest + 2)
  match change.what {
    :quiet(none) => is_first
      and before.quiet_of(name) is some(ended)
      and (after.quiet_of(name) is none or ended.until <= now)
    :quiet(some(quiet)) => is_last and after.quiet_of(name) == quiet
    :became(_, _) | :removed => is_last
      and change.what == as_shown(after.peers.get(name))
      and before.peers.get(name)?.status() != after.peers.get(name)?.status()
  }
}

fn as_shown(stored: Peer?) -> What {
  peer = stored else return :removed
  :became(peer.status(), peer.down_since)
}
