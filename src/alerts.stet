// Mails the on-call operator when a peer goes down or comes back, or the collector goes away.
import error
import json { Json }
import tasks
import server/jobs
import server/mail
import server/rules
import server/saved_state { Tx }
import ./contact { Failure }
import ./letters { Letter }
import ./line { Line, Mail }
import ./mailer { Addresses, send }
import ./news { Item, News }
import ./old_mail
import ./state { State, database }
import ./tracking
import ./unsent { FailedMail, Unsent }

const max_items = 1_000  // in one mail

// While the line has mail, this has one job, which is to send the front one.
data Turns {}
Turns is jobs.Queue { name = "mail_turns" }

const line_owner = "line"

data Rejection { mail: Mail, reason: Text }
Rejection is Json { is_saved = true }

// The mails that the relay has rejected. They're tried apart from the line, and never hold it up.
data Rejections {}

Rejections is jobs.Queue {
  name = "rejected_mails"
  Value = Rejection
}

// Raises all that's gathered, or sets the timer if the last mail was too recent. A mail holds only
// its items' numbers, so this is a small change however many there are.
pub fn raise_when_due(edit news: News, edit line: Line, edit tx: Tx) {
  // Whatever it marks as raised has been queued, once.
  claim raise_gathered.calls.size == if news.raised == (old news).raised { 0 } else { 1 }

  if news.gathered() <= 0 { return }
  if news.paused_until(tx.now, tracking.get().mail_every) is some(due) { return news.set_due(due) }
  raise_gathered(edit line, edit tx, news)
  news.mark_raised(tx.now)
}

fn raise_gathered(edit line: Line, edit tx: Tx, news: News) {
  // Each item is in one mail, in order, and every mail but the last has 1,000.
  claim news.latest <= news.raised + 1_000 * raise.calls.size
  claim before raise(_, _, _, first, last) {
    first == news.raised + 1_000 * raise.calls.size + 1
      and first <= last
      and last == min(first + 999, news.latest)
  }

  var first = news.raised + 1
  while first <= news.latest {
    raise(edit line, edit tx, news, first, min(first + max_items - 1, news.latest))
    first += max_items
  }
}

fn raise(edit line: Line, edit tx: Tx, news: News, first: Int, last: Int) {
  Item { peer, down_at, .. } = news.item(first)
  key = tx.new_id()
  line_up(edit line, edit tx, Mail { key, peer, down_at, holds: :items(first, last) })
}

pub fn line_up(edit line: Line, edit tx: Tx, take mail: Mail) {
  if line.size() == 0 { add_turn(edit tx) }
  line.add(mail)
}

fn add_turn(edit tx: Tx) { Turns {}.add(edit tx, line_owner, "") }

pub fn has_turn(tx: Tx) -> Bool { Turns {}.count_for(tx, line_owner) > 0 }

pub fn run_timer() {
  jobs.when_due(
    database,
    state => state.news.timer.times(it => it.due),
    (state, tx, _) => raise_when_due(edit state.news, edit state.line, edit tx),
  )
}

// The timer is left too far off if the clock is set back, or MAIL_EVERY is lowered.
pub fn recheck_timer() {
  while tasks.sleep(10s) is :woke {
    if is_timer_off(database.state().news, Clock.now()) {
      database.change(
        rules.no_caller(),
        (state, tx) => raise_when_due(edit state.news, edit state.line, edit tx),
      )
    }
  }
}

fn is_timer_off(news: News, now: Moment) -> Bool {
  news.gathered() > 0 and news.due() != news.paused_until(now, tracking.get().mail_every)
}

// Whether the items after number `earlier`, up to `latest`, are waiting in mails of at most 1,000.
pub fn is_waiting_for(line: Line, earlier: Int, latest: Int) -> Bool {
  var covered = earlier
  while covered < latest {
    some(:items(first, last)) = line.beginning_with(covered + 1)?.holds else return false
    if not 0 <= last - first < 1_000 { return false }
    covered = last
  }

  covered == latest
}

data CollectorOutage { first_failed_at: Moment, away_at: Moment, latest: Failure }
CollectorOutage is Json { is_saved = true }

// This has a queue of its own, or it could wait behind the thousands of mails that it explains.
data CollectorAlerts {}

CollectorAlerts is jobs.Queue {
  name = "collector_alerts"
  Value = CollectorOutage
}

pub fn add_for_collector(edit tx: Tx, first_failed_at: Moment, latest: Failure) {
  outage = CollectorOutage { first_failed_at, away_at: tx.now, latest }
  CollectorAlerts {}.add(edit tx, "{first_failed_at.ms()}", outage)
}

pub fn is_waiting_for_collector(tx: Tx, first_failed_at: Moment) -> Bool {
  CollectorAlerts {}.count_for(tx, "{first_failed_at.ms()}") > 0
}

const retries = jobs.Options { waits: [1s, 5s, 15s, 1m], give_up: :not_ever }

pub fn run(relay: mail.Relay, addresses: Addresses) {
  Turns {}.run(
    database,
    :one_peer,
    _ => offer_front(relay, addresses),
    (state, tx, _, ending) => end_turn(edit state, edit tx, ending),
    retries,
  )
}

type Ending = taken(Mail) | rejected(Rejection)

fn offer_front(relay: mail.Relay, addresses: Addresses) -> Ending {
  // Any of that mail may belong at the front.
  if old_mail.count(database.jobs()) > 0 { fail jobs.again_in(1s) }

  front = database.state().line.front() else panic("the line has mail while it has a turn")
  match mailer.offer(relay, addresses, front.key, letter_of(front)) {
    :taken => :taken(front)
    :rejected(refusal) => :rejected(Rejection { mail: front, reason: refusal.operator_message() })
  }
}

fn end_turn(edit state: State, edit tx: Tx, ending: Ending) {
  tx.allow_when_full()  // It adds the next turn, but the mail that's waiting still has to go.
  match ending {
    :taken(mail) => {
      state.line.remove(mail)
      forget_items(edit state.news, mail)
    }
    :rejected(rejection) => {
      state.line.remove(rejection.mail)
      Rejections {}.add(edit tx, rejection.mail.key, rejection)
    }
  }

  if state.line.size() > 0 { add_turn(edit tx) }
}

pub fn run_for_rejected(relay: mail.Relay, addresses: Addresses) {
  // allow(mass-assignment): only end_turn writes these jobs
  Rejections {}.run(
    database,
    :one_peer,
    job => {
      // The job's first failure stands for the try in the line, so it's listed and waits its time.
      if job.earlier_tries == 0 {
        fail error.other("the relay rejected it: {job.value.reason}")
      }

      send(relay, addresses, job.value.mail.key, letter_of(job.value.mail))
    },
    (state, _, sent, _) => forget_items(edit state.news, sent.mail),
    retries,
  )
}

fn forget_items(edit news: News, mail: Mail) {
  if mail.holds is :items(first, last) { news.forget(first, last) }
}

pub fn run_for_collector(relay: mail.Relay, addresses: Addresses) {
  CollectorAlerts {}.run_calls(
    database,
    :one_peer,
    job => send(relay, addresses, job.idempotency_key, job.value.letter()),
    retries,
  )
}

fn letter_of(mail: Mail) -> Letter {
  news = database.state().news
  match mail.holds {
    :items(first, last) if first == last => letters.about_one(news.item(first))
    :items(first, last) =>
      letters.about_several(List.filled_by(last - first + 1, at => news.item(first + at)))
    :outage(last_heard, misses) => letters.about_one(Item {
      peer: mail.peer,
      down_at: mail.down_at,
      kind: :down(last_heard, misses),
    })
  }
}

fn CollectorOutage.letter(self) -> Letter {
  how: Text = match @latest {
    :replied(status) => "the collector replied {status}"
    :no_connection => "the board couldn't connect"
    :cut_off => "the call was cut off with no reply"
  }

  Letter {
    subject: "The collector is not answering",
    text: """
      The collector was declared away at {@away_at}, since it isn't
      accepting the board's probes and challenges.

      The first try failed at: {@first_failed_at}
      How the latest try failed: {how}

      Peers that are reported down meanwhile may be healthy. The board is still
      trying, and won't mail about the collector again until it has accepted a try.
      """,
  }
}

pub fn report_for_collector(edit unsent: Unsent, queued: jobs.Snapshot) {
  unsent.add_queue(queued, CollectorAlerts {}, job => {
    FailedMail { peer: none, down_at: job.value.away_at, error: job.last_error }
  })
}

// All of the line's mails are waiting, but only the front one can be failing.
pub fn report(edit unsent: Unsent, queued: jobs.Snapshot, line: Line) {
  unsent.waiting += line.size()
  front = line.front() else return
  unsent.list_failing(queued, Turns {}, job => FailedMail.of(front, job.last_error))
}

pub fn report_rejected(edit unsent: Unsent, queued: jobs.Snapshot) {
  // allow(mass-assignment): only end_turn writes these jobs
  unsent.add_queue(queued, Rejections {}, job => {
    Rejection { mail, reason } = job.value
    FailedMail.of(mail, if job.earlier_tries > 1 { job.last_error } else { reason })
  })
}
