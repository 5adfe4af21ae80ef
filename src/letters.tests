fn at(ms: Int) -> Moment { Moment.epoch() + ms * 1ms }

test "an outage's length is in whole seconds, rounded down, and never negative" {
  for (back_at, seconds) in [(5_999, 0), (6_000, 1), (45_999, 40), (3_605_000, 3_600), (0, 0)] {
    letter = about_one(Item { peer: "oslo", down_at: at(5_000), kind: :back(at(back_at)) })
    expect letter.subject == "Peer oslo is back" and letter.text.contains(" after {seconds} s.")
  }
}

test "a mail of several items counts them, and has a line for each" {
  letter = about_several([
    Item { peer: "oslo", down_at: at(1_500), kind: :down(at(0), 5) },
    Item { peer: "oslo", down_at: at(1_500), kind: :back(at(42_000)) },
    Item { peer: "oslo", down_at: at(59_000), kind: :down(at(42_000), 5) },
  ])

  expect letter.subject == "Peers: 2 down, 1 back"
  expect letter.text == """
    oslo down at 1970-01-01T00:00:01.500Z
    oslo back at 1970-01-01T00:00:42.000Z after 40 s
    oslo down at 1970-01-01T00:00:59.000Z
    """
}
