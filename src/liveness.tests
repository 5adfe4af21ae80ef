// One peer under the default policy, with a clock and a record of what it was sent. Each message
// goes out at once.
type Run { peer: Peer, now: Moment, tokens: Token = 1, sent: List<Message> = [], outages: Int = 0 }

fn Run.on(edit self, event: Event) {
  @tokens += 1
  taken = step(@peer, event, @now, Policy {}, @tokens)
  if taken.begins_outage { @outages += 1 }
  @peer = taken.peer
  if taken.message is some(message) {
    @sent.push(message)
    @on(:sent)
  }
}

// Goes to the peer's deadline, and returns how long that took.
fn Run.time_out(edit self) -> ignorable Duration {
  waited = @peer.due - @now
  @now = @peer.due
  @on(:timeout)
  waited
}

fn Run.challenge(self) -> Token {
  some(:challenge(token)) = @sent.last() else panic("no challenge was sent")
  token
}

fn alive_peer() -> Run {
  var run = Run { peer: first_heard(Moment.epoch(), Policy {}, 1).peer, now: Moment.epoch() }
  run.on(:echo(1))
  expect run.peer.phase == :alive
  run
}

test "probes back off to the cap, and the fifth miss is down" {
  var run = alive_peer()
  for seconds in [30, 5, 10, 20, 40] {
    expect run.time_out() == seconds * 1s
    expect run.peer.phase == :suspect and run.outages == 0
  }

  for seconds in [80, 160, 300, 300] {
    expect run.time_out() == seconds * 1s
    expect run.peer.phase == :down and run.outages == 1
  }

  expect run.sent == List.filled(9, Message.probe)
}

test "an answer resets the wait, but only an echo revives" {
  var run = alive_peer()
  for _ in 0..each(3, 9) { run.time_out() }
  run.on(each(:keepalive, :probe_answer))
  first = run.challenge()
  expect run.peer.phase == :half_open(first)
  for seconds in [5, 5, 10] { expect run.time_out() == seconds * 1s }

  run.on(:probe_answer)
  run.on(:echo(first))
  expect run.peer.phase is :half_open(_)
  run.on(:echo(run.challenge()))
  expect run.peer.phase == :alive and run.peer.misses == 0
}

test "keepalives keep a peer alive, and answers to probes don't" {
  var run = alive_peer()
  run.now += 20s
  run.on(:keepalive)
  run.now += 20s
  run.on(:probe_answer)
  run.on(:timeout)
  expect run.peer.phase == :alive
  expect run.time_out() == 10s
}

test "a challenge ends at its deadline, however many keepalives come" {
  var run = alive_peer()
  run.time_out()
  for _ in 0..5 {
    run.on(:keepalive)
    run.now += 1s
  }

  expect run.sent.size == 2
  run.on(:echo(run.challenge()))
  expect run.peer.phase is :half_open(_)
}

test "a peer that answers every probe and no challenge is reported, once for each outage" {
  var run = alive_peer()
  for outage in 1..=2 {
    run.time_out()
    for misses in 1..=20 {
      run.on(:probe_answer)
      run.time_out()
      expect run.peer.phase == if misses < 5 { :suspect } else { :down }
    }

    expect run.outages == outage
    run.on(:probe_answer)
    run.on(:echo(run.challenge()))
  }
}

test "a wait runs from the first try at sending its message, or from five minutes on" {
  var run = Run { peer: first_heard(Moment.epoch(), Policy {}, 1).peer, now: Moment.epoch() }
  expect run.peer.due == run.now + 5m + 5s

  run.now += 1m
  run.on(:sent)
  run.now += 1s
  run.on(:sent)
  expect run.time_out() == 4s and run.peer.misses == 1
}

test "each message is queued until its first try" {
  var peer = first_heard(Moment.epoch(), Policy {}, 1).peer
  for event in [Event.timeout, :probe_answer, :timeout, :timeout] {
    expect peer.queueing is :untried
    peer = step(peer, :sent, Moment.epoch(), Policy {}, 2).peer
    expect peer.queueing is :not_queued
    peer = step(peer, event, peer.due, Policy {}, 2).peer
  }
}

test "an alive peer that's checked has to echo the new challenge, whatever else it sends" {
  var run = alive_peer()
  run.now += each(0s, 29s, 1h)
  run.on(:check)
  expect run.peer.last_heard == Moment.epoch() and run.peer.due == run.now + 5s
  for event in [Event.keepalive, :probe_answer, :echo(1), :check] {
    run.on(event)
    expect run.peer.phase == :half_open(run.challenge())
  }

  run.on(:echo(run.challenge()))
  expect run.peer.phase == :alive
}

test "checking a failing peer repeats its message, and changes nothing else" {
  var run = alive_peer()
  for _ in 0..each(1, 3, 9) { run.time_out() }
  if each(true, false) { run.on(:probe_answer) }
  (before, sent) = (run.peer, copy run.sent)
  run.now += each(0s, 4s, 1h)
  run.on(:check)
  expect run.peer == before and run.sent == sent + sent.last_items(1)
}

test "a check shares a message that's still queued" {
  peer = first_heard(Moment.epoch(), Policy {}, 1).peer
  expect step(peer, :check, Moment.epoch() + 1m, Policy {}, 2) == Step { peer }
}

test "a row that had two flags for its message keeps what they said, and all else" {
  (is_queued, is_repeated, queueing) = each(
    (false, false, Queueing.not_queued),
    (true, false, Queueing.untried),
    (true, true, Queueing.repeated),
  )

  (last_heard, down_since, due) = (Moment.epoch(), Moment.epoch() + 1m, Moment.epoch() + 2m)
  (phase, wait, misses) = (Phase.half_open(7), 5s, 6)
  saved = PeerV2 { phase, last_heard, due, wait, misses, down_since, is_queued, is_repeated }
  expect saved.upgraded() == Peer { phase, last_heard, due, wait, misses, down_since, queueing }
}
