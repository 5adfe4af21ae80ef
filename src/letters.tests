fn at(ms: Int) -> Moment { Moment.epoch() + ms * 1ms }

test "an outage's length is in whole seconds, rounded down, and never negative" {
  for (back_at, seconds) in [(5_999, 0), (6_000, 1), (45_999, 40), (3_605_000, 3_600), (0, 0)] {
    letter = about_one(Item { peer: "oslo", down_at: at(5_000), kind: :back(at(back_at)) })
    expect letter.subject == "Peer oslo is back" and letter.text.contains(" after {seconds} s.")
  }
}
