import ./liveness { Event }

const usual = Policy {}

fn at(seconds: Int) -> Moment { Moment.epoch() + seconds * 1s }

fn stepped(peer: Peer, event: Event, seconds: Int, policy: Policy = usual) -> Peer {
  liveness.step(peer, event, at(seconds), policy, 8).peer
}

// These are one peer at 0, 5 and 10 seconds, if it never answers.
fn new_peer() -> Peer { liveness.first_heard(at(0), usual, 7).peer }
fn missed_once() -> Peer { stepped(new_peer(), :timeout, 5) }
fn missed_twice() -> Peer { stepped(missed_once(), :timeout, 10) }

test "a wait doubles only when it has run out, and no further than the cap" {
  expect backs_off(missed_once(), missed_twice(), at(10), usual)
  expect not backs_off(missed_once(), missed_twice(), at(10), Policy { max_wait: 9s })
  expect not backs_off(missed_once(), missed_twice(), at(11), usual)

  reset = stepped(new_peer(), :timeout, 20)
  expect backs_off(new_peer(), reset, at(20), usual)
  expect not backs_off(missed_twice(), reset, at(20), usual)

  unhurried = liveness.first_heard(at(1), usual, 7).peer
  expect not backs_off(unhurried, missed_once(), at(5), usual)
}

test "only a peer that's new or being probed is challenged, and it gets the first wait" {
  answered = stepped(missed_twice(), :probe_answer, 12)
  expect backs_off(none, answered, at(12), usual)
  expect backs_off(missed_twice(), answered, at(12), usual)
  expect not backs_off(missed_twice(), answered, at(12), Policy { first_wait: 4s })
  expect not backs_off(new_peer(), answered, at(12), usual)
  expect not backs_off(none, missed_once(), at(5), usual)
}

test "an alive peer gets no more than the silence" {
  alive = stepped(new_peer(), :echo(7), 1)
  expect backs_off(alive, stepped(alive, :keepalive, 2), at(2), usual)
  expect not backs_off(alive, stepped(alive, :keepalive, 2, Policy { silence: 1h }), at(2), usual)
}

test "a miss is neither shed, skipped nor made up" {
  expect counts_misses(missed_once(), missed_twice(), at(10), usual)
  expect not counts_misses(missed_once(), missed_twice(), at(9), usual)
  expect not counts_misses(missed_once(), new_peer(), at(6), usual)
  expect not counts_misses(missed_once(), stepped(new_peer(), :timeout, 10), at(10), usual)
  expect not counts_misses(new_peer(), missed_twice(), at(10), usual)
  expect not counts_misses(none, stepped(missed_once(), :keepalive, 6), at(6), usual)
}

test "a peer is down at the last miss, and stays in that outage" {
  strict = Policy { max_misses: 2 }
  down = stepped(missed_once(), :timeout, 10, strict)
  expect counts_misses(missed_once(), down, at(10), strict)
  expect not counts_misses(missed_once(), down, at(10), usual)
  expect not counts_misses(missed_once(), missed_twice(), at(10), strict)
  expect not counts_misses(down, stepped(missed_twice(), :keepalive, 11), at(11), strict)
}
