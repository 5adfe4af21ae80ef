// Whether the collector is accepting what the board posts to it. Only the board's own tries count,
// since a collector can go on reporting while it passes nothing on.
import json { Json }
import web

// `since` is when the first try failed, of those since the last one that was accepted.
pub type Contact = answering | failing(since: Moment) | away(since: Moment)

// How a try failed. It can hold no text, so a token that the collector repeats can't get into mail.
pub type Failure = replied(u16) | no_connection | cut_off
pub Failure is Json

// Returns none if the try was accepted.
pub fn failure_of(sent: web.SendResult) -> Failure? {
  claim (result is none) == (sent.status() is some(200..=299))

  match sent.status() {
    some(200..=299) => none
    some(status) => :replied(status)
    none => if sent is :not_sent(_) | :invalid(_) { :no_connection } else { :cut_off }
  }
}

// `wait` is how long tries may fail before the collector is away.
pub fn Contact.after_try(self, is_accepted: Bool, now: Moment, wait: Duration) -> Contact {
  // An accepted try ends an outage, and nothing else does.
  claim (result is :answering) == is_accepted
  claim if self is :away(_) and not is_accepted { result == self }

  // A count starts at a failure, and the collector isn't away before the whole wait has passed.
  claim if result is :failing(since) { since == now or result == self }
  claim if result is :away(since) and self is not :away(_) {
    self == :failing(since) and now - since >= wait
  }

  if is_accepted { return :answering }
  match self {
    :answering => :failing(now)
    :failing(since) if now - since >= wait => :away(since)
    :failing(since) => :failing(min(since, now))  // The clock may have been set back.
    :away(_) => self
  }
}

// No run of failures puts the alarm off. `earlier` is any try that has failed since the last one
// was accepted. The first claim makes `counts_from` true of it, and the second keeps that true.
pub proof fn failing_for_the_whole_wait_is_away(
  contact: Contact,
  earlier: Moment,
  now: Moment,
  wait: Duration,
) {
  claim counts_from(contact.after_try(false, earlier, wait), earlier)
  claim if counts_from(contact, earlier) {
    next = contact.after_try(false, now, wait)
    counts_from(next, earlier) and (next is :away(_) or now - earlier < wait)
  }
}

spec fn counts_from(contact: Contact, failed_at: Moment) -> Bool {
  contact is :away(_) or (contact is :failing(since) and since <= failed_at)
}
