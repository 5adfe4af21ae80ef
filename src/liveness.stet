// One peer's state machine. It's given the time and a fresh token, and says what to send.
//
//     from              on                         to
//     (unknown)         a keepalive                half-open, and it's challenged
//     alive             silence                    suspect, and it's probed
//     suspect, down     a keepalive or an answer   half-open, and it's challenged
//     half-open         the echo of its challenge  alive
//     any but alive     the end of its wait        suspect or down, and it's probed
import json { Json }
import server/store

pub data Policy {
  silence: Duration = 30s,    // How long an alive peer may go without a keepalive.
  first_wait: Duration = 5s,  // The wait for the answer to a first probe, or for an echo.
  max_wait: Duration = 5m,    // The cap on the wait between probes.
  max_misses: Int = 5,        // How many unanswered probes and challenges make a peer down.
} where 0s < silence and 0s < first_wait <= max_wait and 1 <= max_misses

pub type Token = u64

// Only a half-open peer has a challenge, so none can be left over from before it was last alive.
pub type Phase = alive | suspect | half_open(Token) | down

// A phase as the board shows it, which is without its token.
pub type Status = alive | suspect | half_open | down
pub Status is Json { half_open as "half-open" }

// Other modules can't build or edit a Peer, so each one has come from `first_heard` or `step`.
pub type Peer {
  pub readonly phase: Phase,
  pub readonly last_heard: Moment,
  pub readonly due: Moment,             // When it's been silent too long, or its wait ends.
  pub readonly wait: Duration,          // What it's given to answer its latest probe or challenge.
  pub readonly misses: Int = 0,         // Unanswered probes and challenges since it was last alive.
  pub readonly was_down: Bool = false,  // Whether it has been down since it was last alive.
}

pub Peer is store.Row

pub fn Peer.status(self) -> Status {
  match @phase {
    :alive => :alive
    :suspect => :suspect
    :half_open(_) => :half_open
    :down => :down
  }
}

pub type Event = keepalive | probe_answer | echo(Token) | timeout
pub type Message = probe | challenge(Token)

// The peer after an event, what to send it, and whether to mail the on-call operator.
pub data Step { peer: Peer, message: Message? = none, alerts: Bool = false }

// A peer that the board hasn't heard of has to answer a challenge like any other.
pub fn first_heard(now: Moment, policy: Policy, fresh: Token) -> Step {
  wait = policy.first_wait
  peer = Peer { phase: :half_open(fresh), last_heard: now, due: now + wait, wait }
  Step { peer, message: :challenge(fresh) }
}

// `fresh` is the token to use if this event leads to a challenge.
pub fn step(peer: Peer, event: Event, now: Moment, policy: Policy, fresh: Token) -> Step {
  heard = Peer { ..peer, last_heard: now }
  match (event, peer.phase) {
    (:timeout, _) if now < peer.due => Step { peer }
    (:timeout, :alive) => probe(peer, :suspect, now, policy.first_wait)
    (:timeout, :half_open(_)) => miss(peer, now, policy, policy.first_wait)
    (:timeout, :suspect | :down) => miss(peer, now, policy, min(peer.wait * 2, policy.max_wait))

    (:echo(token), _) if peer.accepts(token, now) => alive_from(now, policy)
    (:echo(_), _) => Step { peer }

    (:keepalive, :alive) => alive_from(now, policy)
    (:keepalive | :probe_answer, :suspect | :down) => challenge(heard, now, policy, fresh)

    // A probe's answer doesn't show that traffic gets through, so it can't keep a peer alive. And a
    // half-open peer keeps its challenge and its deadline, or a stream of keepalives could outrun
    // each echo, or put off the deadline for ever.
    (:probe_answer, :alive) | (:keepalive | :probe_answer, :half_open(_)) => Step { peer: heard }
  }
}

// The deadline is checked here too, since the timer that acts on it may run late.
pub fn Peer.accepts(self, token: Token, now: Moment) -> Bool {
  @phase == :half_open(token) and now < @due
}

fn alive_from(now: Moment, policy: Policy) -> Step {
  peer = Peer { phase: :alive, last_heard: now, due: now + policy.silence, wait: policy.first_wait }
  Step { peer }
}

fn challenge(peer: Peer, now: Moment, policy: Policy, token: Token) -> Step {
  wait = policy.first_wait
  Step {
    peer: Peer { ..peer, phase: :half_open(token), due: now + wait, wait },
    message: :challenge(token),
  }
}

// The wait runs from now and not from the last deadline, so that a board that has been stopped
// doesn't count misses for probes that it never sent.
fn probe(peer: Peer, phase: Phase, now: Moment, wait: Duration) -> Step {
  Step { peer: Peer { ..peer, phase, due: now + wait, wait }, message: :probe }
}

fn miss(peer: Peer, now: Moment, policy: Policy, next_wait: Duration) -> Step {
  misses = peer.misses + 1
  is_down = peer.was_down or misses >= policy.max_misses
  missed = Peer { ..peer, misses, was_down: is_down }
  probed = probe(missed, if is_down { :down } else { :suspect }, now, next_wait)
  Step { ..probed, alerts: is_down and not peer.was_down }
}
