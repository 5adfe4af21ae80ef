fn mail(key: Str, seconds: Int, holds: Contents) -> Mail {
  Mail { key, peer: "oslo", down_at: Moment.epoch() + seconds * 1s, holds }
}

test "mails leave in the order that they were raised, whichever joined first" {
  outage = Contents.outage(Moment.epoch(), 5)
  raised = [
    mail("d", 8, outage),
    mail("c", 9, outage),
    mail("b", 2, :items(1, 9)),
    mail("a", 1, :items(10, 10)),
  ]

  var line = Line()
  for at in each([0, 1, 2, 3], [3, 2, 1, 0], [2, 0, 3, 1]) { line.add(raised[at]) }
  for expected in raised {
    expect line.front() == expected
    line.remove(expected)
  }

  expect line.front() is none
}
