// What the on-call operator is told about peers, numbered in the order that it became news. An item
// stays here until the relay has taken its mail.
import server/store
import ./liveness { Peer }

pub type Kind = down(last_heard: Moment, misses: Int) | back(at: Moment)

// `down_at` is when the outage began.
pub data Item { peer: Text, down_at: Moment, kind: Kind }

pub fn Item.of_outage(name: Str, peer: Peer) -> Item {
  down_at = peer.down_since else panic("the peer is in an outage")
  Item { peer: name, down_at, kind: :down(peer.last_heard, peer.misses) }
}

pub data TimerIndexes { due: store.Due }

pub TimerIndexes is store.Indexes<Int, Moment> {
  fn add_keys(edit self, _key: Int, due: Moment) { @due.add(due) }
}

const timer_key = 0

pub type News {
  pub readonly items: store.Table<Int, Item> = store.Table(),
  pub readonly latest: Int = 0,  // The number of the latest item. The first is 1.
  // The number of the latest item that's in a mail. The rest are gathered.
  pub readonly raised: Int = 0,
  pub readonly last_raised_at: Moment? = none,

  // When to mail what's gathered. It has one row or none, and is a table since timers run on rows.
  pub readonly timer: store.Table<Int, Moment, store.InMemory, TimerIndexes> = store.Table(),
}

pub News is store.Tables

pub fn News.new() -> News { News {} }

pub fn News.add(edit self, take item: Item) {
  @latest += 1
  @items.insert(@latest, item)
}

pub fn News.gathered(self) -> Int { @latest - @raised }

// Returns when the next mail may be raised, unless that's now. If the clock has been set back to
// before the last one, there's no telling how long ago that was, so the next doesn't wait.
pub fn News.paused_until(self, now: Moment, mail_every: Duration) -> Moment? {
  // Whatever the clock has done, no item is told to wait longer than `mail_every`.
  claim if result is some(until) { now < until <= now + mail_every }

  raised_at = try @last_raised_at
  if raised_at <= now < raised_at + mail_every { raised_at + mail_every } else { none }
}

pub fn News.due(self) -> Moment? { @timer.get(timer_key) }

pub fn News.set_due(edit self, due: Moment) {
  if @due() != due { @timer.put(timer_key, due) }
}

pub fn News.mark_raised(edit self, now: Moment) {
  @raised = @latest
  @last_raised_at = now
  @timer.remove(timer_key)
}

pub fn News.item(self, number: Int) -> Item {
  @items.get(number) else panic("an item is kept until its mail has gone")
}

// main.stet proves that only the queue that has sent these items calls this.
pub fn News.forget(edit self, first: Int, last: Int) {
  require last <= @raised

  for number in first..=last { @items.remove(number) }
}
