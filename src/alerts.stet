// Sends the mails about peers.
import error
import json { Json }
import server/jobs
import server/mail
import server/saved_state { Tx }
import ./letters { Letter }
import ./line { Line, Mail }
import ./mailer { Addresses, send }
import ./news { Item, News }
import ./old_mail
import ./state { State, database }
import ./unsent { FailedMail, Unsent }

// While the line has mail, this has one job, which is to send the front one.
data Turns {}
Turns is jobs.Queue { name = "mail_turns" }

const line_owner = "line"

data Rejection { mail: Mail, reason: Text }
Rejection is Json { is_saved = true }

// The mails that the relay has rejected. They're tried apart from the line, and never hold it up.
data Rejections {}

Rejections is jobs.Queue {
  name = "rejected_mails"
  Value = Rejection
}

pub fn line_up(edit line: Line, edit tx: Tx, take mail: Mail) {
  if line.size() == 0 { add_turn(edit tx) }
  line.add(mail)
}

fn add_turn(edit tx: Tx) { Turns {}.add(edit tx, line_owner, "") }

pub fn has_turn(tx: Tx) -> Bool { Turns {}.count_for(tx, line_owner) > 0 }

pub fn run(relay: mail.Relay, addresses: Addresses) {
  Turns {}.run(
    database,
    :one_peer,
    _ => offer_front(relay, addresses),
    (state, tx, _, ending) => end_turn(edit state, edit tx, ending),
    mailer.retries,
  )
}

type Ending = taken(Mail) | rejected(Rejection)

fn offer_front(relay: mail.Relay, addresses: Addresses) -> Ending {
  // Any of that mail may belong at the front.
  if old_mail.count(database.jobs()) > 0 { fail jobs.again_in(1s) }

  front = database.state().line.front() else panic("the line has mail while it has a turn")
  match mailer.offer(relay, addresses, front.key, letter_of(front)) {
    :taken => :taken(front)
    :rejected(refusal) => :rejected(Rejection { mail: front, reason: refusal.operator_message() })
  }
}

fn end_turn(edit state: State, edit tx: Tx, ending: Ending) {
  tx.allow_when_full()  // It adds the next turn, but the mail that's waiting still has to go.
  match ending {
    :taken(mail) => {
      state.line.remove(mail)
      forget_items(edit state.news, mail)
    }
    :rejected(rejection) => {
      state.line.remove(rejection.mail)
      Rejections {}.add(edit tx, rejection.mail.key, rejection)
    }
  }

  if state.line.size() > 0 { add_turn(edit tx) }
}

pub fn run_for_rejected(relay: mail.Relay, addresses: Addresses) {
  // allow(mass-assignment): only end_turn writes these jobs
  Rejections {}.run(
    database,
    :one_peer,
    job => {
      // The job's first failure stands for the try in the line, so it's listed and waits its time.
      if job.earlier_tries == 0 {
        fail error.other("the relay rejected it: {job.value.reason}")
      }

      send(relay, addresses, job.value.mail.key, letter_of(job.value.mail))
    },
    (state, _, sent, _) => forget_items(edit state.news, sent.mail),
    mailer.retries,
  )
}

fn forget_items(edit news: News, mail: Mail) {
  if mail.holds is :items(first, last) { news.forget(first, last) }
}

fn letter_of(mail: Mail) -> Letter {
  news = database.state().news
  match mail.holds {
    :items(first, last) if first == last => letters.about_one(news.item(first))
    :items(first, last) =>
      letters.about_several(List.filled_by(last - first + 1, at => news.item(first + at)))
    :outage(last_heard, misses) => letters.about_one(Item {
      peer: mail.peer,
      down_at: mail.down_at,
      kind: :down(last_heard, misses),
    })
  }
}

// All of the line's mails are waiting, but only the front one can be failing.
pub fn report(edit unsent: Unsent, queued: jobs.Snapshot, line: Line) {
  unsent.waiting += line.size()
  front = line.front() else return
  unsent.list_failing(queued, Turns {}, job => FailedMail.of(front, job.last_error))
}

pub fn report_rejected(edit unsent: Unsent, queued: jobs.Snapshot) {
  // allow(mass-assignment): only end_turn writes these jobs
  unsent.add_queue(queued, Rejections {}, job => {
    Rejection { mail, reason } = job.value
    FailedMail.of(mail, if job.earlier_tries > 1 { job.last_error } else { reason })
  })
}
