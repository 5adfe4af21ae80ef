// One peer's state machine. It's given the time and a fresh token, and says what to send.
//
//     from              on                         to
//     (unknown)         a keepalive                half-open, and it's challenged
//     alive             silence                    suspect, and it's probed
//     alive             a check                    half-open, and it's challenged
//     suspect, down     a keepalive or an answer   half-open, and it's challenged
//     half-open         the echo of its challenge  alive
//     any but alive     the end of its wait        suspect or down, and it's probed
//     any but alive     a check                    the same, and its message is sent again
//
// A wait runs from when its message is sent, which is later than when it's issued if other peers'
// are ahead of it. An alive peer whose silence has run out is treated as suspect, even if the
// timeout hasn't come yet.
part old_peers

import json { Json }
import server/store

pub data Policy {
  silence: Duration = 30s,    // How long an alive peer may go without a keepalive.
  first_wait: Duration = 5s,  // The wait for the answer to a first probe, or for an echo.
  max_wait: Duration = 5m,    // The cap on the wait between probes.
  max_misses: Int = 5,        // How many unanswered probes and challenges make a peer down.
} where 0s < silence and 0s < first_wait <= max_wait and 1 <= max_misses

// How long a message may queue for the collector before its wait begins anyway. Without a limit, a
// collector that hangs could keep a dead peer from being reported for hours.
pub const max_queued = 5m

pub type Token = u64

// Only a half-open peer has a challenge, so none can be left over from before it was last alive.
pub type Phase = alive | suspect | half_open(Token) | down

// A phase as the board shows it, which is without its token.
pub type Status = alive | suspect | half_open | down
pub Status is Json { half_open as "half-open" }

// Whether a peer's latest probe or challenge is waiting to be posted to the collector.
pub type Queueing =
  | untried     // It's waiting for its first try, so the peer's wait hasn't begun.
  | not_queued  // It has been tried, or the peer is alive.
  | repeated    // It has been tried, and a check has queued it again. The wait is still running.

// Other modules can't build or edit a Peer, so each one has come from `first_heard` or `step`.
pub type Peer {
  pub readonly phase: Phase,
  pub readonly last_heard: Moment,
  pub readonly due: Moment,      // When it's been silent too long, or its wait ends.
  pub readonly wait: Duration,   // What it's given to answer its latest probe or challenge.
  pub readonly misses: Int = 0,  // Unanswered probes and challenges since it was last alive.

  // When its outage began, which is when it first went down since it was last alive.
  pub readonly down_since: Moment? = none,
  pub readonly queueing: Queueing = :not_queued,
}
  claim if @phase is :alive { @misses == 0 and @down_since is none }
  claim if @phase is :down { @down_since is not none }
  claim if @phase is :suspect { @down_since is none }

pub Peer is store.Row {
  version = 3
  fn upgrade(take old: PeerV2) -> Peer { old.upgraded() }  // See old_peers.stet.
}

pub fn Peer.is_in_outage(self) -> Bool { @down_since is not none }

pub fn Peer.status(self) -> Status {
  claim (result is :alive) == (@phase is :alive) and (result is :down) == (@phase is :down)
  claim (result is :suspect) == (@phase is :suspect)

  match @phase {
    :alive => :alive
    :suspect => :suspect
    :half_open(_) => :half_open
    :down => :down
  }
}

// `check` is when an operator asks for the peer to be sent a message now.
// `sent` is when the board begins a try at giving the collector the peer's latest message.
// `recheck` is when its deadline may be too far off, as after the clock has been set back.
pub type Event = keepalive | probe_answer | echo(Token) | check | timeout | sent | recheck
pub type Message = probe | challenge(Token)

// The peer after an event, what to send it, and whether that event has begun an outage.
pub data Step { peer: Peer, message: Message? = none, begins_outage: Bool = false }

// A peer that the board hasn't heard of has to answer a challenge like any other.
pub fn first_heard(now: Moment, policy: Policy, fresh: Token) -> Step {
  claim result.peer.phase == :half_open(fresh) and result.message == :challenge(fresh)
  claim result.peer.wait == policy.first_wait
  claim result.peer.due == now + max_queued + policy.first_wait
  claim result.peer.misses == 0 and result.peer.down_since is none and not result.begins_outage
  claim result.peer.last_heard == now and result.peer.queueing is :untried

  wait = policy.first_wait
  due = due_if_unsent(now, wait)
  peer = Peer { phase: :half_open(fresh), last_heard: now, due, wait, queueing: :untried }
  Step { peer, message: :challenge(fresh) }
}

// `fresh` is the token to use if this event leads to a challenge.
pub fn step(peer: Peer, event: Event, now: Moment, policy: Policy, fresh: Token) -> Step {
  spec next = result.peer
  spec timed_out = event is :timeout and peer.due <= now
  spec is_silent = peer.phase is :alive and peer.due <= now
  spec answered =
    event is :keepalive | :probe_answer and (peer.phase is :suspect | :down or is_silent)
  spec challenged = answered or (event is :check and peer.phase is :alive)
  spec repeated = event is :check and peer.phase is not :alive and peer.queueing is :not_queued
  spec echoed = event is :echo(token) and peer.phase == :half_open(token) and now < peer.due

  // Only the echo of its open challenge revives a peer, and only silence makes it suspect.
  // Apart from timeouts and new challenges, nothing else changes its phase or puts off its
  // deadline. Sending its message starts its wait, and a recheck leaves it no more than that wait,
  // or time to queue as well if the wait hasn't begun.
  claim (next.phase is :alive)
    == if peer.phase is :alive { not timed_out and not challenged } else { echoed }
  claim if peer.phase is :alive and timed_out { next.phase is :suspect }
  claim if echoed or (peer.phase is :alive and event is :keepalive and not is_silent) {
    next.due == now + policy.silence
  } else if not timed_out and not challenged {
    latest = match (event, peer.phase) {
      (:sent, :suspect | :half_open(_) | :down) => now + peer.wait
      (:recheck, :alive) => now + policy.silence
      (:recheck, _) if peer.queueing is :untried =>
        now + max_queued + min(peer.wait, policy.max_wait)
      (:recheck, _) => now + min(peer.wait, policy.max_wait)
      else => peer.due
    }

    next.due == min(peer.due, latest) and next.wait == peer.wait and next.phase == peer.phase
  }

  // A peer is probed at each timeout, and challenged when it answers or is checked while alive.
  // Any other check repeats its message, unless that's still queued. Nothing else is sent.
  claim (result.message == :probe) == (timed_out or (repeated and peer.phase is :suspect | :down))
  claim (result.message is some(:challenge(_)))
    == (challenged or (repeated and peer.phase is :half_open(_)))
  claim if challenged {
    result.message == :challenge(fresh) and next.phase == :half_open(fresh)
  }

  claim if repeated and peer.phase is :half_open(token) { result.message == :challenge(token) }

  // A message counts as queued from when it's issued until its first try.
  claim if next.phase is not :alive {
    if repeated {
      next.queueing is :repeated
    } else if result.message is not none {
      next.queueing is :untried
    } else if event is :sent {
      next.queueing is :not_queued
    } else {
      next.queueing == peer.queueing
    }
  }

  // The wait doubles after an unanswered probe, up to the cap, and resets at an answer.
  claim if timed_out or challenged {
    next.due == now + max_queued + next.wait and next.wait <= policy.max_wait
  }

  claim if timed_out and peer.phase is :suspect | :down {
    next.wait == min(peer.wait + peer.wait, policy.max_wait)
  } else if timed_out or challenged {
    next.wait == policy.first_wait
  }

  // An outage starts with no misses, since the silence itself isn't one. Short of an echo, a
  // failing peer can't shed a miss, so answering probes won't save it from going down.
  claim if peer.phase is :alive or echoed {
    next.misses == 0
  } else {
    next.misses == peer.misses + (if timed_out { 1 } else { 0 })
  }

  claim if peer.phase is not :alive and timed_out {
    if peer.is_in_outage() or next.misses >= policy.max_misses {
      next.phase is :down
    } else {
      next.phase is :suspect
    }
  }

  // An outage begins when a peer that isn't in one goes down, and only then. It keeps that time
  // until the peer is alive.
  claim result.begins_outage == (next.phase is :down and not peer.is_in_outage())
  claim if next.phase is not :alive {
    next.down_since == if result.begins_outage { some(now) } else { peer.down_since }
  }

  // No timeout, check or wrong echo counts as hearing from the peer.
  claim next.last_heard
    == if event is :keepalive | :probe_answer or echoed { now } else { peer.last_heard }

  heard = Peer { ..peer, last_heard: now }
  match (event, peer.phase) {
    (:timeout, _) if now < peer.due => Step { peer }
    (:timeout, :alive) => suspect(peer.last_heard, now, policy.first_wait)
    (:timeout, :half_open(_)) => miss(peer, now, policy, policy.first_wait)
    (:timeout, :suspect | :down) => miss(peer, now, policy, min(peer.wait * 2, policy.max_wait))

    (:sent, :alive) => Step { peer }
    (:sent, _) => Step {
      peer: Peer { ..peer, due: min(peer.due, now + peer.wait), queueing: :not_queued },
    }
    (:recheck, _) => Step {
      peer: Peer { ..peer, due: min(peer.due, peer.latest_due(now, policy)) },
    }

    // A failing peer keeps its deadline, or a stream of checks could put that off for ever. And a
    // message that's queued keeps its place, or they could keep it from being sent.
    (:check, :alive) => challenge(peer, now, policy, fresh)
    (:check, _) if peer.queueing is :untried | :repeated => Step { peer }
    (:check, :half_open(token)) => repeat(peer, :challenge(token))
    (:check, :suspect | :down) => repeat(peer, :probe)

    (:echo(token), _) if peer.accepts(token, now) => alive_from(now, policy)
    (:echo(_), _) => Step { peer }

    (:keepalive | :probe_answer, :alive) if peer.due <= now => challenge(heard, now, policy, fresh)
    (:keepalive, :alive) => alive_from(now, policy)
    (:keepalive | :probe_answer, :suspect | :down) => challenge(heard, now, policy, fresh)

    // A probe's answer doesn't show that traffic gets through, so it can't keep a peer alive. And a
    // half-open peer keeps its challenge and its deadline, or a stream of keepalives could outrun
    // each echo, or put off the deadline for ever.
    (:probe_answer, :alive) | (:keepalive | :probe_answer, :half_open(_)) => Step { peer: heard }
  }
}

// The deadline is checked here too, since the timer that acts on it may run late.
pub fn Peer.accepts(self, token: Token, now: Moment) -> Bool {
  @phase == :half_open(token) and now < @due
}

// The furthest off that its deadline should be.
pub fn Peer.latest_due(self, now: Moment, policy: Policy) -> Moment {
  if @phase is :alive { return now + policy.silence }
  wait = min(@wait, policy.max_wait)
  if @queueing is :untried { due_if_unsent(now, wait) } else { now + wait }
}

fn due_if_unsent(now: Moment, wait: Duration) -> Moment { now + max_queued + wait }

fn alive_from(now: Moment, policy: Policy) -> Step {
  peer = Peer { phase: :alive, last_heard: now, due: now + policy.silence, wait: policy.first_wait }
  Step { peer }
}

fn challenge(peer: Peer, now: Moment, policy: Policy, token: Token) -> Step {
  wait = policy.first_wait
  due = due_if_unsent(now, wait)
  Step {
    peer: Peer { ..peer, phase: :half_open(token), due, wait, queueing: :untried },
    message: :challenge(token),
  }
}

fn repeat(peer: Peer, message: Message) -> Step {
  Step { peer: Peer { ..peer, queueing: :repeated }, message }
}

// Here and in `miss`, the wait runs from now and not from the last deadline, so that a board that
// has been stopped doesn't count misses for probes that it never sent.
fn suspect(last_heard: Moment, now: Moment, wait: Duration) -> Step {
  due = due_if_unsent(now, wait)
  Step {
    peer: Peer { phase: :suspect, last_heard, due, wait, queueing: :untried },
    message: :probe,
  }
}

fn miss(peer: Peer, now: Moment, policy: Policy, wait: Duration) -> Step {
  misses = peer.misses + 1
  is_down = peer.is_in_outage() or misses >= policy.max_misses
  phase: Phase = if is_down { :down } else { :suspect }
  begins_outage = is_down and not peer.is_in_outage()
  down_since = if begins_outage { some(now) } else { peer.down_since }
  due = due_if_unsent(now, wait)
  Step {
    peer: Peer { ..peer, phase, due, wait, misses, down_since, queueing: :untried },
    message: :probe,
    begins_outage,
  }
}

// This judges a revival by what was sent and heard. `sent` is the last challenge that the peer has
// been sent since it was last alive. `first_heard` makes the `require` true, and the second claim
// keeps it true, so the first holds at every step of a peer's life.
pub proof fn revival_takes_the_latest_challenge(
  peer: Peer,
  sent: Token?,
  event: Event,
  now: Moment,
  policy: Policy,
  fresh: Token,
) {
  require holds_only(peer, sent)
  claim if peer.phase is not :alive and step(peer, event, now, policy, fresh).peer.phase is :alive {
    event is :echo(token) and sent == token
  }

  claim {
    taken = step(peer, event, now, policy, fresh)
    holds_only(taken.peer, sent_after(taken, sent))
  }
}

spec fn holds_only(peer: Peer, sent: Token?) -> Bool {
  if peer.phase is :half_open(token) { sent == token }
}

spec fn sent_after(taken: Step, sent: Token?) -> Token? {
  if taken.peer.phase is :alive { return none }
  if taken.message is some(:challenge(token)) { token } else { sent }
}

// An operator can check as often as they like without hiding a dead peer or reporting a sound one.
// The peer is never left alive, or without a message on its way.
pub proof fn a_check_only_asks(peer: Peer, now: Moment, policy: Policy, fresh: Token) {
  claim {
    taken = step(peer, :check, now, policy, fresh)
    next = taken.peer
    (peer.queueing is :untried | :repeated or taken.message is not none)
      and not taken.begins_outage
      and (next.last_heard, next.misses, next.down_since)
        == (peer.last_heard, peer.misses, peer.down_since)
      and if peer.phase is :alive {
        next.phase == :half_open(fresh) and taken.message == :challenge(fresh)
      } else {
        (next.phase, next.due, next.wait) == (peer.phase, peer.due, peer.wait)
      }
  }
}

// No mix of events keeps a failing peer from being reported. Until it's revived or reported, each
// message that no check asked for, and each deadline that passes or is put off, uses up one of a
// fixed number of chances.
pub proof fn a_failing_peer_runs_out_of_chances(
  peer: Peer,
  event: Event,
  now: Moment,
  policy: Policy,
  fresh: Token,
) {
  require peer.phase is not :alive and not peer.is_in_outage()
  claim {
    taken = step(peer, event, now, policy, fresh)
    uses_one = (taken.message is not none and event is not :check)
      or taken.peer.due > peer.due
      or (event is :timeout and peer.due <= now)
    left = chances(taken.peer, policy)
    taken.peer.phase is :alive
      or taken.begins_outage
      or (not taken.peer.is_in_outage()
        and 0 < left <= chances(peer, policy) - if uses_one { 1 } else { 0 })
  }
}

// There's a probe and a challenge for each miss that the peer has left.
spec fn chances(peer: Peer, policy: Policy) -> Int {
  2 * max(policy.max_misses - peer.misses, 1) - if peer.phase is :half_open(_) { 1 } else { 0 }
}

// However far the clock is set back, a peer is allowed time for its message to queue only until
// that's first tried. No check gives it that time again, and nothing else takes it away.
pub proof fn only_an_untried_message_gets_time_to_queue(
  peer: Peer,
  event: Event,
  now: Moment,
  set_back_to: Moment,
  policy: Policy,
  fresh: Token,
) {
  claim first_heard(now, policy, fresh).peer.latest_due(set_back_to, policy)
    == set_back_to + 5m + policy.first_wait
  claim {
    taken = step(peer, event, now, policy, fresh)
    is_new = taken.message is not none and (event is not :check or peer.phase is :alive)
    wait = min(taken.peer.wait, policy.max_wait)
    taken.peer.phase is :alive
      or taken.peer.latest_due(set_back_to, policy)
        == if is_new {
          set_back_to + 5m + wait
        } else if event is :sent {
          set_back_to + wait
        } else {
          peer.latest_due(set_back_to, policy)
        }
  }
}
