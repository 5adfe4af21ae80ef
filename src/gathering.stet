// Gathers the news about peers, and raises it as mail at most once in MAIL_EVERY.
import tasks
import server/jobs
import server/rules
import server/saved_state { Tx }
import ./line { Line, Mail }
import ./news { Item, News }
import ./state { database }
import ./tracking
import ./turns

const max_items = 1_000  // in one mail

// Raises all that's gathered, or sets the timer if the last mail was too recent. A mail holds only
// its items' numbers, so this is a small change however many there are. It's inline so that the
// proof of the rule on MAIL_EVERY can see into it.
pub inline fn raise_when_due(edit news: News, edit line: Line, edit tx: Tx) {
  // Whatever it marks as raised has been queued, once.
  claim raise_gathered.calls.size == if news.raised == (old news).raised { 0 } else { 1 }

  if news.gathered() <= 0 { return }
  if news.paused_until(tx.now, tracking.get().mail_every) is some(due) { return news.set_due(due) }
  raise_gathered(edit line, edit tx, news)
  news.mark_raised(tx.now)
}

fn raise_gathered(edit line: Line, edit tx: Tx, news: News) {
  // Each item is in one mail, in order, and every mail but the last has 1,000.
  claim news.latest <= news.raised + 1_000 * raise.calls.size
  claim before raise(_, _, _, first, last) {
    first == news.raised + 1_000 * raise.calls.size + 1
      and first <= last
      and last == min(first + 999, news.latest)
  }

  var first = news.raised + 1
  while first <= news.latest {
    raise(edit line, edit tx, news, first, min(first + max_items - 1, news.latest))
    first += max_items
  }
}

fn raise(edit line: Line, edit tx: Tx, news: News, first: Int, last: Int) {
  Item { peer, down_at, .. } = news.item(first)
  key = tx.new_id()
  turns.line_up(edit line, edit tx, Mail { key, peer, down_at, holds: :items(first, last) })
}

pub fn run_timer() {
  jobs.when_due(
    database,
    state => state.news.timer.times(it => it.due),
    (state, tx, _) => raise_when_due(edit state.news, edit state.line, edit tx),
  )
}

// The timer is left too far off if the clock is set back, or MAIL_EVERY is lowered.
pub fn recheck_timer() {
  while tasks.sleep(10s) is :woke {
    if is_timer_off(database.state().news, Clock.now()) {
      database.change(
        rules.no_caller(),
        (state, tx) => raise_when_due(edit state.news, edit state.line, edit tx),
      )
    }
  }
}

fn is_timer_off(news: News, now: Moment) -> Bool {
  news.gathered() > 0 and news.due() != news.paused_until(now, tracking.get().mail_every)
}
