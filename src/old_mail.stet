// Earlier builds kept each mail about peers as a job. Nothing is added to those queues now, and as
// each of their jobs comes due, its mail is moved to its place in the line.
import json { Json }
import server/jobs
import ./line { Mail }
import ./state { database }
import ./turns
import ./unsent { FailedMail, Unsent }

data Outage { peer: Text, down_at: Moment, last_heard: Moment, misses: Int }
Outage is Json { is_saved = true }

fn from_outage(outage: Outage, key: Str) -> Mail {
  Outage { peer, down_at, last_heard, misses } = outage
  Mail { key, peer, down_at, holds: :outage(last_heard, misses) }
}

data Alerts {}

Alerts is jobs.Queue {
  name = "alerts"
  Value = Outage
}

data PeerMail { first: Int, last: Int, peer: Text, down_at: Moment }
PeerMail is Json { is_saved = true }

fn from_peer_mail(mail: PeerMail, key: Str) -> Mail {
  PeerMail { first, last, peer, down_at } = mail
  Mail { key, peer, down_at, holds: :items(first, last) }
}

data PeerMails {}

PeerMails is jobs.Queue {
  name = "peer_mails"
  Value = PeerMail
}

pub fn move_alerts() { move_to_line(Alerts {}, from_outage) }

pub fn move_peer_mails() { move_to_line(PeerMails {}, from_peer_mail) }

// A mail is given its job's key, so that it keeps its Message-ID.
fn move_to_line<Q: jobs.Queue>(queue: Q, to_mail: pure fn(Q.Value, Str) -> Mail) {
  queue.run(
    database,
    :exact,
    job => job.idempotency_key,
    (state, tx, saved, key) => turns.line_up(edit state.line, edit tx, to_mail(saved, key)),
    jobs.Options { waits: [1s], give_up: :not_ever },
  )
}

pub fn count(queued: jobs.Snapshot) -> Int { queued.count(Alerts {}) + queued.count(PeerMails {}) }

pub fn report(edit unsent: Unsent, queued: jobs.Snapshot) {
  report_queue(edit unsent, queued, Alerts {}, from_outage)
  report_queue(edit unsent, queued, PeerMails {}, from_peer_mail)
}

fn report_queue<Q: jobs.Queue>(
  edit unsent: Unsent,
  queued: jobs.Snapshot,
  queue: Q,
  to_mail: fn(Q.Value, Str) -> Mail,
) {
  unsent.add_queue(queued, queue, job => {
    FailedMail.of(to_mail(job.value, job.idempotency_key), job.last_error)
  })
}
