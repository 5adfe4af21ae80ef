// The mails about peers that the relay has rejected outright. They're tried apart from the line,
// and never hold it up.
import error
import json { Json }
import server/jobs
import server/mail
import server/saved_state { Tx }
import ./letters
import ./line { Mail }
import ./mailer { Addresses }
import ./state { database }
import ./unsent { FailedMail, Unsent }

// `reason` is what the relay said when the mail had its turn in the line.
pub data Rejection { mail: Mail, reason: Text }
pub Rejection is Json { is_saved = true }

data Rejections {}

Rejections is jobs.Queue {
  name = "rejected_mails"
  Value = Rejection
}

pub fn add(edit tx: Tx, rejection: Rejection) {
  Rejections {}.add(edit tx, rejection.mail.key, rejection)
}

// The mail has just failed in the line, so it should be listed as failing, and wait before it's
// tried again. But a job can't be added as one that has failed. So its first try stands in for the
// one in the line, and fails without calling the relay.
const stand_in_tries = 1

fn try_again(relay: mail.Relay, addresses: Addresses, job: jobs.Job<Rejection>) {
  Rejection { mail, reason } = job.value
  if job.earlier_tries < stand_in_tries { fail error.other("the relay rejected it: {reason}") }
  mailer.send(relay, addresses, mail.key, letters.about_peers(mail, database.state().news))
}

// Why the relay last refused it, which the job's own error says only once it has had a real try.
fn latest_refusal(job: jobs.Job<Rejection>) -> Text {
  if job.earlier_tries > stand_in_tries { job.last_error } else { job.value.reason }
}

pub fn keep_trying(relay: mail.Relay, addresses: Addresses) {
  // allow(mass-assignment): only turns.end_turn adds these jobs
  Rejections {}.run(
    database,
    :one_peer,
    job => try_again(relay, addresses, job),
    (state, _, sent, _) => sent.mail.forget_items(edit state.news),
    mailer.retries,
  )
}

pub fn report(edit unsent: Unsent, queued: jobs.Snapshot) {
  // allow(mass-assignment): only turns.end_turn adds these jobs
  unsent.add_queue(queued, Rejections {}, job => FailedMail.of(job.value.mail, latest_refusal(job)))
}
