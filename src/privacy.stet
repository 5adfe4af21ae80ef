// Proves that a token can't be learned from the board, but only from the challenge that carries it.
// Nothing calls this code.
import error
import server/http
import ./board
import ./collector
import ./liveness { Event, Peer, Policy, Queueing, Status, Token }
import ./peers
import ./quiet { Quiet }

// The reply to a report, and what an operator is then shown of that peer.
type Outcome = accepted(http.Response, board.PeerView) | refused(error.Error)

fn outcome(
  name: Str,
  peer: Peer?,
  quiet: Quiet?,
  event: Event,
  now: Moment,
  policy: Policy,
  fresh: Token,
) -> Outcome {
  step = peers.step_for(peer, event, now, policy, fresh) catch refusal { return :refused(refusal) }
  :accepted(collector.receipt(name, step.peer), board.peer_view(name, step.peer, quiet))
}

// The two peers may hold different tokens, and be about to get different ones. Only an echo of one
// of those that they hold tells them apart.
pub fn no_reply_depends_on_a_token(
  name: Str,
  one: Peer?,
  other: Peer?,
  quiet: Quiet?,
  event: Event,
  now: Moment,
  policy: Policy,
  fresh: (Token, Token),
) -> ProofOnly<Bool> fails nothing {
  claim result

  if one.map(peer => all_but_token(peer)) != other.map(peer => all_but_token(peer)) {
    return proof_only(true)
  }

  if event is :echo(token)
      and (one?.phase == :half_open(token) or other?.phase == :half_open(token)) {
    return proof_only(true)
  }

  first = outcome(name, one, quiet, event, now, policy, fresh.0)
  second = outcome(name, other, quiet, event, now, policy, fresh.1)
  proof_only(identical(first, second))
}

// Every field of a Peer, with its status in place of its phase.
data AllButToken {
  status: Status,
  last_heard: Moment,
  due: Moment,
  wait: Duration,
  misses: Int,
  down_since: Moment?,
  queueing: Queueing,
}

fn all_but_token(peer: Peer) -> AllButToken {
  Peer { last_heard, due, wait, misses, down_since, queueing, .. } = peer
  AllButToken { status: peer.status(), last_heard, due, wait, misses, down_since, queueing }
}
