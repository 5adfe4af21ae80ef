// The stored rules on the jobs that a change has to leave waiting. A proof can't see into the
// queues, so these are only checked as the board runs. The claims on `peers.apply`,
// `gathering.raise_when_due` and `outbox.count_try` prove that they add those jobs.
import server/saved_state { Tx }
import ./collector_mail
import ./line { Line }
import ./outbox
import ./peer_rules
import ./state { State }
import ./turns

pub fn enforce(before: State, after: State, edit tx: Tx) {
  each_owed_message_is_queued(before, after, edit tx)
  each_raised_item_is_in_the_line(before, after, edit tx)
  the_front_mail_has_a_turn(before, after, edit tx)
  an_absent_collector_has_mail(before, after, edit tx)
}

fn each_owed_message_is_queued(before: State, after: State, edit tx: Tx) {
  is_obeyed = after.peers.all_changes(before.peers, (name, was, is_now) => {
    owed = peer_rules.message_owed(was, is_now else return true) else return true
    outbox.waiting_for(tx, name) == owed
  })

  tx.guard_rule("the collector is sent what a peer has to answer", is_obeyed)
}

fn each_raised_item_is_in_the_line(before: State, after: State, edit tx: Tx) {
  is_obeyed = has_mails_for(after.line, before.news.raised, after.news.raised)
  tx.guard_rule("an item that's raised has mail waiting", is_obeyed)
}

fn the_front_mail_has_a_turn(before: State, after: State, edit tx: Tx) {
  if after.line.size() != before.line.size() and after.line.size() > 0 {
    tx.guard_rule("the front mail has a job to send it", turns.has_turn(tx))
  }
}

fn an_absent_collector_has_mail(before: State, after: State, edit tx: Tx) {
  if after.collector is :away(since) and after.collector != before.collector {
    is_obeyed = collector_mail.is_waiting_for(tx, since)
    tx.guard_rule("a collector that goes away has mail waiting", is_obeyed)
  }
}

// Whether the items after number `earlier`, up to `latest`, are waiting in mails of at most 1,000.
fn has_mails_for(line: Line, earlier: Int, latest: Int) -> Bool {
  var covered = earlier
  while covered < latest {
    some(:items(first, last)) = line.beginning_with(covered + 1)?.holds else return false
    if not 0 <= last - first < 1_000 { return false }
    covered = last
  }

  covered == latest
}
