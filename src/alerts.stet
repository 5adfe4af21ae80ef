// Mails the on-call operator when a peer goes down or comes back, or the collector goes away.
import json { Json }
import tasks
import server/http { Request, SignedIn }
import server/jobs
import server/mail
import server/rules
import server/saved_state { Tx }
import server/verbs { Verbs }
import ./contact { Failure }
import ./letters { Letter }
import ./mailer { Addresses, send }
import ./news { Item, News }
import ./state { database }
import ./tracking

const max_items = 1_000  // in one mail

// A mail of the items from `first` to `last`. `peer` and `down_at` are those of the first.
data PeerMail { first: Int, last: Int, peer: Text, down_at: Moment }
PeerMail is Json { is_saved = true }

data PeerMails {}

PeerMails is jobs.Queue {
  name = "peer_mails"
  Value = PeerMail
}

// Raises all that's gathered, or sets the timer if the last mail was too recent. A job holds only
// its items' numbers, so this is a small change however many there are.
pub fn raise_when_due(edit news: News, edit tx: Tx) {
  // Whatever it marks as raised has been queued, once.
  claim raise_gathered.calls.size == if news.raised == (old news).raised { 0 } else { 1 }

  if news.gathered() <= 0 { return }
  if news.paused_until(tx.now, tracking.get().mail_every) is some(due) { return news.set_due(due) }
  raise_gathered(edit tx, news)
  news.mark_raised(tx.now)
}

fn raise_gathered(edit tx: Tx, news: News) {
  // Each item is in one mail, in order, and every mail but the last has 1,000.
  claim news.latest <= news.raised + 1_000 * raise.calls.size
  claim before raise(_, _, first, last) {
    first == news.raised + 1_000 * raise.calls.size + 1
      and first <= last
      and last == min(first + 999, news.latest)
  }

  var first = news.raised + 1
  while first <= news.latest {
    raise(edit tx, news, first, min(first + max_items - 1, news.latest))
    first += max_items
  }
}

fn raise(edit tx: Tx, news: News, first: Int, last: Int) {
  Item { peer, down_at, .. } = news.item(first)
  PeerMails {}.add(edit tx, "{first}", PeerMail { first, last, peer, down_at })
}

pub fn run_timer() {
  jobs.when_due(
    database,
    state => state.news.timer.times(it => it.due),
    (state, tx, _) => raise_when_due(edit state.news, edit tx),
  )
}

// The timer is left too far off if the clock is set back, or MAIL_EVERY is lowered.
pub fn recheck_timer() {
  while tasks.sleep(10s) is :woke {
    if is_timer_off(database.state().news, Clock.now()) {
      database.change(rules.no_caller(), (state, tx) => raise_when_due(edit state.news, edit tx))
    }
  }
}

fn is_timer_off(news: News, now: Moment) -> Bool {
  news.gathered() > 0 and news.due() != news.paused_until(now, tracking.get().mail_every)
}

// Whether the items after number `earlier`, up to `latest`, are waiting in mails of at most 1,000.
pub fn is_waiting_for(tx: Tx, earlier: Int, latest: Int) -> Bool {
  var covered = earlier
  while covered < latest {
    job = PeerMails {}.first_for(tx, "{covered + 1}") catch _ { panic("a new job can be read") }
    mail = job?.value else return false
    if mail.first != covered + 1 or not 0 <= mail.last - mail.first < 1_000 { return false }
    covered = mail.last
  }

  covered == latest
}

data Outage { peer: Text, down_at: Moment, last_heard: Moment, misses: Int }
Outage is Json { is_saved = true }

// Nothing is added to this queue. It sends the mail that an earlier build left waiting.
data Alerts {}

Alerts is jobs.Queue {
  name = "alerts"
  Value = Outage
}

fn Outage.item(self) -> Item {
  Item { peer: @peer, down_at: @down_at, kind: :down(@last_heard, @misses) }
}

data CollectorOutage { first_failed_at: Moment, away_at: Moment, latest: Failure }
CollectorOutage is Json { is_saved = true }

// This has a queue of its own, or it could wait behind the thousands of mails that it explains.
data CollectorAlerts {}

CollectorAlerts is jobs.Queue {
  name = "collector_alerts"
  Value = CollectorOutage
}

pub fn add_for_collector(edit tx: Tx, first_failed_at: Moment, latest: Failure) {
  outage = CollectorOutage { first_failed_at, away_at: tx.now, latest }
  CollectorAlerts {}.add(edit tx, "{first_failed_at.ms()}", outage)
}

pub fn is_waiting_for_collector(tx: Tx, first_failed_at: Moment) -> Bool {
  CollectorAlerts {}.count_for(tx, "{first_failed_at.ms()}") > 0
}

const retries = jobs.Options { waits: [1s, 5s, 15s, 1m], give_up: :not_ever }

pub fn run(relay: mail.Relay, addresses: Addresses) {
  PeerMails {}.run(
    database,
    :one_peer,
    job => send(relay, addresses, job.idempotency_key, job.value.letter(database.state().news)),
    (state, _, sent, _) => state.news.forget(sent.first, sent.last),
    retries,
  )
}

pub fn run_for_earlier_build(relay: mail.Relay, addresses: Addresses) {
  Alerts {}.run_calls(
    database,
    :one_peer,
    job => send(relay, addresses, job.idempotency_key, letters.about_one(job.value.item())),
    retries,
  )
}

pub fn run_for_collector(relay: mail.Relay, addresses: Addresses) {
  CollectorAlerts {}.run_calls(
    database,
    :one_peer,
    job => send(relay, addresses, job.idempotency_key, job.value.letter()),
    retries,
  )
}

fn PeerMail.letter(self, news: News) -> Letter {
  if @first == @last { return letters.about_one(news.item(@first)) }
  letters.about_several(List.filled_by(@last - @first + 1, at => news.item(@first + at)))
}

fn CollectorOutage.letter(self) -> Letter {
  how: Text = match @latest {
    :replied(status) => "the collector replied {status}"
    :no_connection => "the board couldn't connect"
    :cut_off => "the call was cut off with no reply"
  }

  Letter {
    subject: "The collector is not answering",
    text: """
      The collector was declared away at {@away_at}, since it isn't
      accepting the board's probes and challenges.

      The first try failed at: {@first_failed_at}
      How the latest try failed: {how}

      Peers that are reported down meanwhile may be healthy. The board is still
      trying, and won't mail about the collector again until it has accepted a try.
      """,
  }
}

pub fn add_routes(edit router: http.Router<Text>) { router.read("GET /mail", show_unsent) }

// Mail about the collector has no `peer`.
data FailedMail { peer: Text?, down_at: Moment, error: Text }
FailedMail is Json { writes_null = true }

data Unsent is Json { waiting: Int, failing: List<FailedMail>, gathered: Int }

const max_listed = 100

// Mail can't report that mail isn't going out, so this gives a monitor something to ask.
fn show_unsent(_: SignedIn<Text>, request: Request) -> Unsent {
  // This is read first, so that items which are raised just now aren't missing from both counts.
  gathered = database.state().news.gathered()
  queued = database.jobs()
  database.read(request, _ => {
    var failing = queued.stuck(CollectorAlerts {}, most: max_listed).map(job => {
      FailedMail { peer: none, down_at: job.value.away_at, error: job.last_error }
    })

    failing += queued.stuck(Alerts {}, most: max_listed - failing.size).map(job => {
      FailedMail { peer: job.value.peer, down_at: job.value.down_at, error: job.last_error }
    })

    failing += queued.stuck(PeerMails {}, most: max_listed - failing.size).map(job => {
      FailedMail { peer: job.value.peer, down_at: job.value.down_at, error: job.last_error }
    })

    waiting =
      queued.count(CollectorAlerts {}) + queued.count(Alerts {}) + queued.count(PeerMails {})
    Unsent { waiting, failing, gathered }
  })
}
