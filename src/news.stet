// What the on-call operator is told about peers, numbered in the order that it became news. An item
// stays here until the relay has taken its mail.
import server/store

pub type Kind = down(last_heard: Moment, misses: Int) | back(at: Moment)

// `down_at` is when the outage began.
pub data Item { peer: Text, down_at: Moment, kind: Kind }

pub type News {
  pub readonly items: store.Table<Int, Item> = store.Table(),
  pub readonly latest: Int = 0,  // The number of the latest item. The first is 1.
  pub readonly raised: Int = 0,  // The number of the latest item that's in a mail.
}

pub News is store.Tables

pub fn News.new() -> News { News {} }

pub fn News.add(edit self, take item: Item) {
  @latest += 1
  @items.insert(@latest, item)
}

pub fn News.mark_raised(edit self) { @raised = @latest }

pub fn News.item(self, number: Int) -> Item {
  @items.get(number) else panic("an item is kept until its mail has gone")
}

// main.stet proves that this is only called once the relay has taken these items' mail.
pub fn News.forget(edit self, first: Int, last: Int) {
  require last <= @raised

  for number in first..=last { @items.remove(number) }
}
