const start = Moment.epoch()

test "the collector is away at exactly the wait, and not just before" {
  failing = Contact.answering.after_try(false, start, 1m)
  expect failing.after_try(false, start + 1m - 1ms, 1m) == :failing(start)
  expect failing.after_try(false, start + 1m, 1m) == :away(start)
}

test "the status alone says whether a try was accepted" {
  expect failure_of(web.reply(each(200, 204, 299))) is none
  expect failure_of(web.reply(303)) == :replied(303)
}
