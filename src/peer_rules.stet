// The stored rules on peers. They don't call the state machine, so that a slip there can't change
// them too. `was` is a peer's row before the change, and `is_now` or `peer` is its row after it.
import server/saved_state { Tx }
import ./callers
import ./liveness { Message, Peer, Policy }
import ./state { State, max_peers }

pub fn enforce(before: State, after: State, edit tx: Tx, policy: Policy) {
  kept_echo = tx.keeps_rule(
    "a peer comes alive only by the echo of its open challenge",
    only_an_echo_revives(before, after, tx.now),
  )
  proved require kept_echo

  kept_silence = tx.keeps_rule(
    "a peer that was silent too long gets no more time alive",
    a_late_keepalive_gives_no_time(before, after, tx.now),
  )
  proved require kept_silence

  kept_callers = tx.keeps_rule(
    "only a collector reports on a peer, and only an operator removes one",
    only_the_right_caller_reports_or_removes(before, after, tx),
  )
  proved require kept_callers

  kept_checks =
    tx.keeps_rule("only an operator checks a peer", only_an_operator_checks(before, after, tx))
  proved require kept_checks

  kept_backoff = tx.keeps_rule(
    "a deadline moves only as the backoff says",
    deadlines_follow_the_backoff(before, after, tx.now, policy),
  )
  proved require kept_backoff

  kept_misses = tx.keeps_rule(
    "each miss counts until the peer is alive",
    every_miss_counts(before, after, tx.now, policy),
  )
  proved require kept_misses

  kept_limit = tx.keeps_rule(
    "the board never grows past 20,000 peers",
    the_board_stays_within_its_limit(before, after),
  )
  proved require kept_limit
}

fn only_an_echo_revives(before: State, after: State, now: Moment) -> Bool {
  after.peers.all_changes(before.peers, (name, was, is_now) => {
    is_now?.status() != :alive
      or (was is some(peer)
        and (peer.phase is :alive
          or (peer.phase is :half_open(token)
            and after.echoes.has(name, token)
            and now < peer.due)))
  })
}

// A timer may run late, so this goes by the deadline and not by whether it has run.
fn a_late_keepalive_gives_no_time(before: State, after: State, now: Moment) -> Bool {
  after.peers.all_changes(before.peers, (_, was, is_now) => {
    (some(earlier), some(peer)) = (was, is_now) else return true
    peer.phase is not :alive or peer.due <= earlier.due or now < earlier.due
  })
}

fn only_the_right_caller_reports_or_removes(before: State, after: State, tx: Tx) -> Bool {
  after.peers.all_changes(before.peers, (_, was, is_now) => {
    peer = is_now else return was is none or callers.is_operator(tx)
    callers.is_collector(tx)
      or not needs_report(was, peer)
      or (callers.is_operator(tx) and challenges_unheard(was, peer))
  })
}

fn only_an_operator_checks(before: State, after: State, tx: Tx) -> Bool {
  after.peers.all_changes(before.peers, (_, was, is_now) => {
    callers.is_operator(tx) or not needs_check(was, is_now else return true, tx.now)
  })
}

fn deadlines_follow_the_backoff(before: State, after: State, now: Moment, policy: Policy) -> Bool {
  after.peers.all_changes(before.peers, (_, was, is_now) => {
    backs_off(was, is_now else return true, now, policy)
  })
}

fn every_miss_counts(before: State, after: State, now: Moment, policy: Policy) -> Bool {
  after.peers.all_changes(before.peers, (_, was, is_now) => {
    counts_misses(was, is_now else return true, now, policy)
  })
}

fn the_board_stays_within_its_limit(before: State, after: State) -> Bool {
  after.peers.size() <= max(max_peers, before.peers.size())
}

// What the collector has to be sent, since the peer will be judged by its answer.
pub fn message_owed(was: Peer?, peer: Peer) -> Message? {
  if not starts_wait(was, peer) and not repeats_message(was, peer) { return none }
  if peer.phase is :half_open(token) { :challenge(token) } else { :probe }
}

// Whether the change gives the peer a new probe or challenge to answer.
fn starts_wait(was: Peer?, peer: Peer) -> Bool {
  peer.phase is not :alive and not is_same_wait(was, peer)
}

// Whether the change queues a message again, after it has been tried.
fn repeats_message(was: Peer?, peer: Peer) -> Bool {
  peer.phase is not :alive
    and is_same_wait(was, peer)
    and was?.queueing == :not_queued
    and peer.queueing is :untried | :repeated
}

// Whether the change challenges an alive peer without having heard from it.
fn challenges_unheard(was: Peer?, peer: Peer) -> Bool {
  was?.phase == :alive and peer.phase is :half_open(_) and was?.last_heard == peer.last_heard
}

fn is_same_wait(was: Peer?, peer: Peer) -> Bool {
  was is some(earlier)
    and (earlier.phase, earlier.wait, earlier.misses) == (peer.phase, peer.wait, peer.misses)
    and peer.due <= earlier.due
}

pub fn backs_off(was: Peer?, peer: Peer, now: Moment, policy: Policy) -> Bool {
  if is_same_wait(was, peer) and was?.due == peer.due { return true }
  if peer.phase is :alive { return peer.due == now + policy.silence }

  // A new wait allows five minutes for its message to be sent. A deadline that's brought in still
  // leaves the whole wait, or the cap if that has been lowered, and those five minutes until then.
  if is_same_wait(was, peer) {
    capped = min(peer.wait, policy.max_wait)
    if peer.queueing is :untried { return peer.due == now + 5m + capped }
    return peer.due == now + peer.wait or peer.due == now + capped
  }

  peer.wait == next_wait(was, peer, now, policy) and peer.due == now + 5m + peer.wait
}

// Returns none if no wait may start now.
fn next_wait(was: Peer?, peer: Peer, now: Moment, policy: Policy) -> Duration? {
  if peer.phase is :half_open(_) {
    return if may_be_challenged(was, now) or challenges_unheard(was, peer) {
      policy.first_wait
    } else {
      none
    }
  }

  earlier = try was
  if now < earlier.due { return none }
  match earlier.phase {
    :alive | :half_open(_) => policy.first_wait
    :suspect | :down => min(earlier.wait + earlier.wait, policy.max_wait)
  }
}

fn may_be_challenged(was: Peer?, now: Moment) -> Bool {
  earlier = was else return true
  earlier.phase is :suspect | :down or (earlier.phase is :alive and earlier.due <= now)
}

pub fn counts_misses(was: Peer?, peer: Peer, now: Moment, policy: Policy) -> Bool {
  if peer.phase is :alive { return true }
  earlier = was else return peer.misses == 0 and peer.down_since is none

  is_miss =
    earlier.phase is not :alive and peer.phase is :suspect | :down and starts_wait(was, peer)
  if not is_miss {
    return peer.misses == earlier.misses and peer.down_since == earlier.down_since
  }

  begins_outage = earlier.down_since is none and peer.misses >= policy.max_misses
  earlier.due <= now
    and peer.misses == earlier.misses.checked_add(1)
    and peer.down_since == if begins_outage { some(now) } else { earlier.down_since }
}

// Whether the change takes anyone's word that the peer has been heard from. A timeout doesn't.
fn needs_report(was: Peer?, peer: Peer) -> Bool {
  was?.last_heard != peer.last_heard
    or (peer.phase is :alive | :half_open(_) and not is_same_wait(was, peer))
}

// Whether the change sends the peer a message that only a check calls for.
fn needs_check(was: Peer?, peer: Peer, now: Moment) -> Bool {
  earlier = was else return false
  repeats_message(was, peer)
    or (earlier.phase is :alive and now < earlier.due and peer.phase is :half_open(_))
}
