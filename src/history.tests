fn change(number: Int) -> Change {
  Change { peer: "p{number}", what: :became(:down, Moment.epoch()), at: Moment.epoch() }
}

fn history_of(count: Int) -> History {
  var history = History {}
  for number in 1..=count { history.add(change(number)) }

  history
}

test "changes are read in order, a batch at a time" {
  history = history_of(5)
  expect history.after(0, 2) == some([change(1), change(2)])
  expect history.after(3, 100) == some([change(4), change(5)])
  expect history.after(5, 100) == some([])
  expect history.after(each(Int.min_value(), -1, 6, Int.max_value()), 100) is none
}

test "a reader that's behind the oldest change is told so" {
  history = history_of(100_002)
  expect history.changes.size() == 100_000
  expect history.after(1, 100) is none
  expect history.after(2, 1) == some([change(3)])
}
