// Mails the on-call operator when a peer goes down.
import json { Json }
import settings
import smtp
import server/http { Request, SignedIn }
import server/jobs
import server/mail
import server/saved_state { Tx }
import server/verbs { Verbs }
import ./liveness { Peer }
import ./state { database }

data Outage { peer: Text, down_at: Moment, last_heard: Moment, misses: Int }
Outage is Json { is_saved = true }

data Alerts {}

Alerts is jobs.Queue {
  name = "alerts"
  Value = Outage
}

pub fn add(edit tx: Tx, name: Str, peer: Peer) {
  outage = Outage { peer: name, down_at: tx.now, last_heard: peer.last_heard, misses: peer.misses }
  Alerts {}.add(edit tx, owner(name, peer), outage)
}

pub fn is_waiting_for(tx: Tx, name: Str, peer: Peer) -> Bool {
  Alerts {}.count_for(tx, owner(name, peer)) > 0
}

// A peer has echoed between any two of its outages, so when it was last heard tells them apart.
fn owner(name: Str, peer: Peer) -> Text { "{name} {peer.last_heard.ms()}" }

pub type Addresses { sender: smtp.Address, on_call: smtp.Address }

pub fn Addresses.from_settings() -> Addresses {
  sender = settings.parsed("MAIL_FROM", smtp.Address.parse, "an email address")
  on_call = settings.parsed("ON_CALL", smtp.Address.parse, "an email address")
  Addresses {
    sender: sender else fail settings.invalid("MAIL_FROM", "it isn't set"),
    on_call: on_call else fail settings.invalid("ON_CALL", "it isn't set"),
  }
}

pub fn run(relay: mail.Relay, addresses: Addresses) {
  options = jobs.Options { waits: [1s, 5s, 15s, 1m], give_up: :not_ever }
  Alerts {}.run_calls(database, :one_peer, job => send(relay, addresses, job), options)
}

fn send(relay: mail.Relay, addresses: Addresses, job: jobs.Job<Outage>) {
  outage = job.value
  message = smtp.Mail {
    sender: smtp.Mailbox { name: "Liveness board", address: addresses.sender },
    to: [smtp.Mailbox { name: "", address: addresses.on_call }],
    subject: "Peer {outage.peer} is down",
    text: """
      Peer {outage.peer} was declared down at {outage.down_at}.

      Last heard from: {outage.last_heard}
      Unanswered probes and challenges: {outage.misses}

      The board is still probing it, and won't mail again until it has been alive.
      """,
  }

  // A refusal isn't final here. It may be a sending limit that a wide outage has reached, or a
  // mistake in the settings, and the mail is still wanted once that's over.
  verdict = mail.try_send_smtp(relay, job.idempotency_key, message)
  if verdict is :give_up(refusal, _) { fail refusal }
  jobs.require_sent(verdict)
}

pub fn add_routes(edit router: http.Router<Text>) { router.read("GET /mail", show_unsent) }

data FailedMail is Json { peer: Text, down_at: Moment, error: Text }
data Unsent is Json { waiting: Int, failing: List<FailedMail> }

// Mail can't report that mail isn't going out, so this gives a monitor something to ask.
fn show_unsent(_: SignedIn<Text>, request: Request) -> Unsent {
  queued = database.jobs()
  database.read(request, _ => {
    failing = queued.stuck(Alerts {}, most: 100).map(job => {
      FailedMail { peer: job.value.peer, down_at: job.value.down_at, error: job.last_error }
    })

    Unsent { waiting: queued.count(Alerts {}), failing }
  })
}
