// Gives the relay the mails in the line, one at a time.
import server/jobs
import server/mail
import server/saved_state { Tx }
import ./letters
import ./line { Line, Mail }
import ./mailer { Addresses }
import ./old_mail
import ./rejected_mail { Rejection }
import ./state { State, database }
import ./unsent { FailedMail, Unsent }

// While the line has mail, this has one job, which is to send the front one.
data Turns {}
Turns is jobs.Queue { name = "mail_turns" }

const line_owner = "line"

pub fn line_up(edit line: Line, edit tx: Tx, take mail: Mail) {
  if line.size() == 0 { add_turn(edit tx) }
  line.add(mail)
}

fn add_turn(edit tx: Tx) { Turns {}.add(edit tx, line_owner, "") }

pub fn has_turn(tx: Tx) -> Bool { Turns {}.count_for(tx, line_owner) > 0 }

pub fn send_in_order(relay: mail.Relay, addresses: Addresses) {
  Turns {}.run(
    database,
    :one_peer,
    _ => offer_front(relay, addresses),
    (state, tx, _, ending) => end_turn(edit state, edit tx, ending),
    mailer.retries,
  )
}

type Ending = taken(Mail) | rejected(Rejection)

fn offer_front(relay: mail.Relay, addresses: Addresses) -> Ending {
  // Any of that mail may belong at the front.
  if old_mail.count(database.jobs()) > 0 { fail jobs.again_in(1s) }

  front = database.state().line.front() else panic("the line has mail while it has a turn")
  letter = letters.about_peers(front, database.state().news)
  match mailer.offer(relay, addresses, front.key, letter) {
    :taken => :taken(front)
    :rejected(refusal) => :rejected(Rejection { mail: front, reason: refusal.operator_message() })
  }
}

fn end_turn(edit state: State, edit tx: Tx, ending: Ending) {
  tx.allow_when_full()  // It adds the next turn, but the mail that's waiting still has to go.
  match ending {
    :taken(mail) => {
      state.line.remove(mail)
      mail.forget_items(edit state.news)
    }
    :rejected(rejection) => {
      state.line.remove(rejection.mail)
      rejected_mail.add(edit tx, rejection)
    }
  }

  if state.line.size() > 0 { add_turn(edit tx) }
}

// All of the line's mails are waiting, but only the front one can be failing.
pub fn report(edit unsent: Unsent, queued: jobs.Snapshot, line: Line) {
  unsent.waiting += line.size()
  front = line.front() else return
  unsent.list_failing(queued, Turns {}, job => FailedMail.of(front, job.last_error))
}
