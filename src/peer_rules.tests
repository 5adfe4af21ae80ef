import ./liveness { Event }

const usual = Policy {}

fn at(seconds: Int) -> Moment { Moment.epoch() + seconds * 1s }

fn stepped(peer: Peer, event: Event, seconds: Int, policy: Policy = usual) -> Peer {
  liveness.step(peer, event, at(seconds), policy, 8).peer
}

// These are one peer at 0, 305 and 610 seconds, if its messages are never sent.
fn new_peer() -> Peer { liveness.first_heard(at(0), usual, 7).peer }
fn missed_once() -> Peer { stepped(new_peer(), :timeout, 305) }
fn missed_twice() -> Peer { stepped(missed_once(), :timeout, 610) }

test "a wait doubles only when it has run out, and no further than the cap" {
  expect backs_off(missed_once(), missed_twice(), at(610), usual)
  expect not backs_off(missed_once(), missed_twice(), at(610), Policy { max_wait: 9s })
  expect not backs_off(missed_once(), missed_twice(), at(611), usual)

  reset = stepped(new_peer(), :timeout, 920)
  expect backs_off(new_peer(), reset, at(920), usual)
  expect not backs_off(missed_twice(), reset, at(920), usual)

  unhurried = liveness.first_heard(at(1), usual, 7).peer
  expect not backs_off(unhurried, missed_once(), at(305), usual)
}

test "only a peer that's new or being probed is challenged, and it gets the first wait" {
  answered = stepped(missed_twice(), :probe_answer, 612)
  expect backs_off(none, answered, at(612), usual)
  expect backs_off(missed_twice(), answered, at(612), usual)
  expect not backs_off(missed_twice(), answered, at(612), Policy { first_wait: 4s })
  expect not backs_off(new_peer(), answered, at(612), usual)
  expect not backs_off(none, missed_once(), at(305), usual)
}

test "word from an alive peer gets it challenged only once its silence has run out" {
  alive = stepped(new_peer(), :echo(7), 1)
  expect backs_off(alive, stepped(alive, each(:keepalive, :probe_answer), 31), at(31), usual)
  expect not backs_off(alive, liveness.first_heard(at(30), usual, 8).peer, at(30), usual)
}

test "a check gives an alive peer the first wait, and owes a failing one its message again" {
  alive = stepped(new_peer(), :echo(7), 1)
  expect backs_off(alive, stepped(alive, :check, 2), at(2), usual)
  expect not backs_off(alive, stepped(alive, :check, 2), at(2), Policy { first_wait: 4s })

  for (queued, message) in [(new_peer(), Message.challenge(7)), (missed_once(), Message.probe)] {
    sent = stepped(queued, :sent, 306)
    expect message_owed(sent, stepped(sent, :check, 307)) == message
    expect message_owed(queued, stepped(queued, :check, 307)) is none
  }
}

test "sending a message leaves the peer its whole wait, and owes it no other" {
  sent = stepped(new_peer(), :sent, 60)
  expect backs_off(new_peer(), sent, at(60), usual) and message_owed(new_peer(), sent) is none
  expect not backs_off(new_peer(), sent, at(61), usual)
  expect not backs_off(sent, stepped(new_peer(), :sent, 61), at(61), usual)
}

test "a deadline that's brought in leaves five more minutes just for a message that's untried" {
  sent = stepped(new_peer(), :sent, 0)
  (queued, tried) = (stepped(new_peer(), :recheck, -60), stepped(sent, :recheck, -60))
  expect backs_off(new_peer(), queued, at(-60), usual) and backs_off(sent, tried, at(-60), usual)
  expect not backs_off(new_peer(), queued, at(240), usual)
  expect not backs_off(sent, tried, at(-360), usual)
}

test "an alive peer gets no more than the silence" {
  alive = stepped(new_peer(), :echo(7), 1)
  expect backs_off(alive, stepped(alive, :keepalive, 2), at(2), usual)
  expect not backs_off(alive, stepped(alive, :keepalive, 2, Policy { silence: 1h }), at(2), usual)
}

test "a miss is neither shed, skipped nor made up" {
  expect counts_misses(missed_once(), missed_twice(), at(610), usual)
  expect not counts_misses(missed_once(), missed_twice(), at(609), usual)
  expect not counts_misses(missed_once(), new_peer(), at(306), usual)
  expect not counts_misses(missed_once(), stepped(new_peer(), :timeout, 610), at(610), usual)
  expect not counts_misses(new_peer(), missed_twice(), at(610), usual)
  expect not counts_misses(none, stepped(missed_once(), :keepalive, 306), at(306), usual)
}

test "a peer is down at the last miss, and stays in that outage" {
  strict = Policy { max_misses: 2 }
  down = stepped(missed_once(), :timeout, 610, strict)
  expect counts_misses(missed_once(), down, at(610), strict)
  expect not counts_misses(missed_once(), down, at(610), usual)
  expect not counts_misses(missed_once(), missed_twice(), at(610), strict)
  expect not counts_misses(down, stepped(missed_twice(), :keepalive, 611), at(611), strict)
}

test "an outage is dated by the miss that began it" {
  strict = Policy { max_misses: 2 }
  (down, later) =
    (stepped(missed_once(), :timeout, 610, strict), stepped(missed_once(), :timeout, 611, strict))
  expect not counts_misses(missed_once(), later, at(610), strict)
  expect counts_misses(down, stepped(down, :keepalive, 612), at(612), strict)
  expect not counts_misses(down, stepped(later, :keepalive, 612), at(612), strict)
}
