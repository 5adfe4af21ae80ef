// The stored rules on what one change owes the on-call operator, and when that's mailed. They don't
// call the code that makes the news, so that a slip there can't change them too.
import server/saved_state { Tx }
import ./news { Item, News }
import ./state { State }

pub fn enforce(before: State, after: State, edit tx: Tx, mail_every: Duration) {
  kept_outages = tx.keeps_rule(
    "an outage's beginning and its end are news",
    outages_and_recoveries_are_news(before, after, tx.now),
  )
  proved require kept_outages

  kept_holding_back = tx.keeps_rule(
    "an outage is held back for just as long as its peer is quiet",
    an_outage_is_held_just_while_quiet(before, after, tx.now),
  )
  proved require kept_holding_back

  kept_items = tx.keeps_rule(
    "an item is added once, and kept until it's in a mail",
    each_item_is_owed_and_kept(before, after, tx.now),
  )
  proved require kept_items

  kept_pace = tx.keeps_rule(
    "news is gathered for MAIL_EVERY, and no longer",
    is_paced_by(mail_every, before.news, after.news, tx.now),
  )
  proved require kept_pace
}

fn outages_and_recoveries_are_news(before: State, after: State, now: Moment) -> Bool {
  after.peers.all_changes(before.peers, (name, _, _) => {
    is_told_or_held(before, after, name, now)
  })
}

fn an_outage_is_held_just_while_quiet(before: State, after: State, now: Moment) -> Bool {
  after.quiets.all_changes(before.quiets, (name, _, _) => {
    holds_back_fairly(before, after, name, now)
  })
}

fn each_item_is_owed_and_kept(before: State, after: State, now: Moment) -> Bool {
  after.news.items.all_changes(before.news.items, (number, was, is_now) => {
    item = is_now else return number <= before.news.raised
    was is none and is_owed(before, after, number, item, now)
  })
}

// Whether an outage that this change begins or ends is the latest item, or else is rightly held.
fn is_told_or_held(before: State, after: State, name: Str, now: Moment) -> Bool {
  item = turn_of(before, after, name, now) else return true
  if is_hushed(before, item, now) { return is_held(after, name) == (item.kind is :down(_, _)) }
  after.news.latest > before.news.latest and after.news.items.get(after.news.latest) == item
}

// A quiet takes hold of an outage only as it begins, and lets it go only as news or as it ends.
pub fn holds_back_fairly(before: State, after: State, name: Str, now: Moment) -> Bool {
  if released(before, after, name, now) is some(item) {
    return not is_held(after, name)
      and after.news.latest > before.news.latest
      and after.news.items.get(before.news.latest + 1) == item
  }

  match (is_held(before, name), is_held(after, name)) {
    (false, true) => turn_of(before, after, name, now) is some(item)
      and item.kind is :down(_, _)
      and is_hushed(before, item, now)
    (true, false) => after.peers.get(name)?.down_since is none
    else => true
  }
}

// A change adds one item, or two if it first releases an outage that was held back.
fn is_owed(before: State, after: State, number: Int, item: Item, now: Moment) -> Bool {
  is_release = released(before, after, item.peer, now) is not none
  if is_release and number == before.news.latest + 1 {
    return released(before, after, item.peer, now) == item and not is_held(after, item.peer)
  }

  number == after.news.latest
    and number == before.news.latest + (if is_release { 2 } else { 1 })
    and turn_of(before, after, item.peer, now) == item
    and not is_hushed(before, item, now)
}

// The beginning or the end of an outage, if the change makes one. A removal is neither.
fn turn_of(before: State, after: State, name: Str, now: Moment) -> Item? {
  peer = try after.peers.get(name)
  if before.peers.get(name)?.down_since is some(down_at) {
    return if peer.phase is :alive { Item { peer: name, down_at, kind: :back(now) } } else { none }
  }

  if peer.phase is not :down { return none }
  Item { peer: name, down_at: now, kind: :down(peer.last_heard, peer.misses) }
}

// Whether the peer has been quiet from that outage's beginning until now.
fn is_hushed(before: State, item: Item, now: Moment) -> Bool {
  row = before.quiets.get(item.peer) else return false
  now < row.quiet.until and (item.kind is :down(_, _) or row.holds_outage)
}

// The beginning that was held back, if its quiet has run out or this change ends it.
fn released(before: State, after: State, name: Str, now: Moment) -> Item? {
  (row, peer) = (try before.quiets.get(name), try before.peers.get(name))
  is_over = row.quiet.until <= now or (after.peers.has(name) and not after.quiets.has(name))
  if not (row.holds_outage and is_over) { return none }
  Item { peer: name, down_at: try peer.down_since, kind: :down(peer.last_heard, peer.misses) }
}

fn is_held(state: State, name: Str) -> Bool { state.quiets.get(name)?.holds_outage == true }

// No mail is raised within `mail_every` of the last, and what's left has a timer for just then.
pub fn is_paced_by(mail_every: Duration, before: News, news: News, now: Moment) -> Bool {
  raises_fairly = if news.raised == before.raised {
    news.last_raised_at == before.last_raised_at
  } else {
    before.raised < news.raised <= news.latest
      and news.last_raised_at == now
      and not (before.last_raised_at is some(earlier) and earlier <= now < earlier + mail_every)
  }

  is_as_before =
    (news.latest, news.raised, news.due()) == (before.latest, before.raised, before.due())
  waits_fairly = news.last_raised_at is some(last)
    and last <= now < last + mail_every
    and news.due() == last + mail_every

  raises_fairly and (is_as_before or news.latest <= news.raised or waits_fairly)
}
