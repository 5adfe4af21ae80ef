// The mails about peers that are waiting their turn, in the order that they were raised. Only the
// front one is given to the relay, and it leaves once the relay has taken it or rejected it.
import json { Json }
import server/store
import ./news { News }

// `key` makes its Message-ID. `peer` and `down_at` are those of its first item.
pub data Mail { key: Text, peer: Text, down_at: Moment, holds: Contents }
pub Mail is Json { is_saved = true }

// A mail has the items of news from `first` to `last`, unless it's from before there were items.
pub type Contents = items(first: Int, last: Int) | outage(last_heard: Moment, misses: Int)

// This is for once the relay has taken the mail.
pub fn Mail.forget_items(self, edit news: News) {
  if @holds is :items(first, last) { news.forget(first, last) }
}

// Items are numbered from 1, so the mails that have none come first, in order of time.
type Place = (Int, Moment, Text)

fn Mail.place(self) -> Place {
  (if @holds is :items(first, _) { first } else { 0 }, @down_at, @key)
}

pub type Line { mails: store.Table<Place, Mail> = store.Table() }

pub Line is store.Tables

pub fn Line.new() -> Line { Line {} }

pub fn Line.size(self) -> Size { @mails.size() }

pub fn Line.front(self) -> Mail? { @mails.all().limit(1).values().first() }

pub fn Line.beginning_with(self, item: Int) -> Mail? { @mails.all().under(item).values().first() }

pub fn Line.add(edit self, take mail: Mail) { @mails.insert(mail.place(), mail) }

// main.stet proves that only the queue that has given this mail to the relay calls this.
pub fn Line.remove(edit self, mail: Mail) { @mails.remove(mail.place()) }
