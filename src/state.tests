test "a peer's name is short and plain" {
  expect PeerName.of(each("a", "7", "oslo-1.eu_west", "fd00::1", "a".repeat(64))) is not none
  expect PeerName.of(each("", "..", "-a", "a b", "a/b", "a\r\nb", "å", "a".repeat(65))) is none
}

// Returns the rule that a change from `before` would break.
fn broken_by(before: State, change: fn(edit State)) -> Text? {
  var after = copy before, tx = saved_state.fake_tx("", Moment.epoch())
  change(edit after)
  saved_state.run_rules(before, after, edit tx)
  tx.broken_rule.map(broken => "{broken.text()}")
}

fn add_peer(edit state: State, name: Str) {
  state.peers.put(name, liveness.first_heard(Moment.epoch(), liveness.Policy {}, 7).peer)
  state.history.add(history.Change { peer: name, status: :half_open, at: Moment.epoch() })
  state.challenges_issued += 1
}

test "the board has at most 20,000 peers" {
  var before = State {}
  for number in 1..20_000 { add_peer(edit before, "p{number}") }

  expect broken_by(before, state => add_peer(edit state, "last")) is none
  add_peer(edit before, "last")
  expect broken_by(before, state => add_peer(edit state, "more"))
    == "The board has no room for another peer."
}
