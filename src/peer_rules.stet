// How one change may take a stored peer from `was` to `peer`. State.rules applies these to every
// row. They don't call the state machine, so that a slip there can't change them too.
import ./liveness { Message, Peer, Policy }

// What the collector has to be sent, since the peer will be judged by its answer.
pub fn message_owed(was: Peer?, peer: Peer) -> Message? {
  if not starts_wait(was, peer) and not repeats_message(was, peer) { return none }
  if peer.phase is :half_open(token) { :challenge(token) } else { :probe }
}

// Whether the change gives the peer a new probe or challenge to answer.
fn starts_wait(was: Peer?, peer: Peer) -> Bool {
  peer.phase is not :alive and not is_same_wait(was, peer)
}

// Whether the change queues a message again, after it has been tried.
fn repeats_message(was: Peer?, peer: Peer) -> Bool {
  peer.phase is not :alive
    and is_same_wait(was, peer)
    and was?.queueing == :not_queued
    and peer.queueing is :untried | :repeated
}

// Whether the change challenges an alive peer without having heard from it.
pub fn challenges_unheard(was: Peer?, peer: Peer) -> Bool {
  was?.phase == :alive and peer.phase is :half_open(_) and was?.last_heard == peer.last_heard
}

fn is_same_wait(was: Peer?, peer: Peer) -> Bool {
  was is some(earlier)
    and (earlier.phase, earlier.wait, earlier.misses) == (peer.phase, peer.wait, peer.misses)
    and peer.due <= earlier.due
}

pub fn backs_off(was: Peer?, peer: Peer, now: Moment, policy: Policy) -> Bool {
  if is_same_wait(was, peer) and was?.due == peer.due { return true }
  if peer.phase is :alive { return peer.due == now + policy.silence }

  // A new wait allows five minutes for its message to be sent. A deadline that's brought in still
  // leaves the whole wait, or the cap if that has been lowered, and those five minutes until then.
  if is_same_wait(was, peer) {
    capped = min(peer.wait, policy.max_wait)
    if peer.queueing is :untried { return peer.due == now + 5m + capped }
    return peer.due == now + peer.wait or peer.due == now + capped
  }

  peer.wait == next_wait(was, peer, now, policy) and peer.due == now + 5m + peer.wait
}

// Returns none if no wait may start now.
fn next_wait(was: Peer?, peer: Peer, now: Moment, policy: Policy) -> Duration? {
  if peer.phase is :half_open(_) {
    return if may_be_challenged(was, now) or challenges_unheard(was, peer) {
      policy.first_wait
    } else {
      none
    }
  }

  earlier = try was
  if now < earlier.due { return none }
  match earlier.phase {
    :alive | :half_open(_) => policy.first_wait
    :suspect | :down => min(earlier.wait + earlier.wait, policy.max_wait)
  }
}

fn may_be_challenged(was: Peer?, now: Moment) -> Bool {
  earlier = was else return true
  earlier.phase is :suspect | :down or (earlier.phase is :alive and earlier.due <= now)
}

pub fn counts_misses(was: Peer?, peer: Peer, now: Moment, policy: Policy) -> Bool {
  if peer.phase is :alive { return true }
  earlier = was else return peer.misses == 0 and peer.down_since is none

  is_miss =
    earlier.phase is not :alive and peer.phase is :suspect | :down and starts_wait(was, peer)
  if not is_miss {
    return peer.misses == earlier.misses and peer.down_since == earlier.down_since
  }

  begins_outage = earlier.down_since is none and peer.misses >= policy.max_misses
  earlier.due <= now
    and peer.misses == earlier.misses.checked_add(1)
    and peer.down_since == if begins_outage { some(now) } else { earlier.down_since }
}

// Whether the change takes anyone's word that the peer has been heard from. A timeout doesn't.
pub fn needs_report(was: Peer?, peer: Peer) -> Bool {
  was?.last_heard != peer.last_heard
    or (peer.phase is :alive | :half_open(_) and not is_same_wait(was, peer))
}

// Whether the change sends the peer a message that only a check calls for.
pub fn needs_check(was: Peer?, peer: Peer, now: Moment) -> Bool {
  earlier = was else return false
  repeats_message(was, peer)
    or (earlier.phase is :alive and now < earlier.due and peer.phase is :half_open(_))
}
