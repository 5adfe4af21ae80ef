// Earlier builds kept each mail about peers as a job. Nothing is added to those queues now, and as
// each of their jobs comes due, its mail is moved to its place in the line.
import json { Json }
import server/jobs
import ./alerts { FailedMail }
import ./line { Mail }
import ./state { State, database }

data Outage { peer: Text, down_at: Moment, last_heard: Moment, misses: Int }
Outage is Json { is_saved = true }

data Alerts {}

Alerts is jobs.Queue {
  name = "alerts"
  Value = Outage
}

data PeerMail { first: Int, last: Int, peer: Text, down_at: Moment }
PeerMail is Json { is_saved = true }

data PeerMails {}

PeerMails is jobs.Queue {
  name = "peer_mails"
  Value = PeerMail
}

const moves = jobs.Options { waits: [1s], give_up: :not_ever }

pub fn move_alerts() {
  Alerts {}.run(
    database,
    :exact,
    job => job.idempotency_key,
    (state, tx, outage, key) => {
      Outage { peer, down_at, last_heard, misses } = outage
      alerts.line_up(edit state.line, edit tx, Mail {
        key,
        peer,
        down_at,
        holds: :outage(last_heard, misses),
      })
    },
    moves,
  )
}

pub fn move_peer_mails() {
  PeerMails {}.run(
    database,
    :exact,
    job => job.idempotency_key,
    (state, tx, mail, key) => {
      PeerMail { first, last, peer, down_at } = mail
      alerts.line_up(edit state.line, edit tx, Mail {
        key,
        peer,
        down_at,
        holds: :items(first, last),
      })
    },
    moves,
  )
}

pub fn count(queued: jobs.Snapshot) -> Int { queued.count(Alerts {}) + queued.count(PeerMails {}) }

pub fn failing(queued: jobs.Snapshot, most: Int) -> List<FailedMail> {
  oldest = queued.stuck(Alerts {}, most).map(job => {
    FailedMail { peer: job.value.peer, down_at: job.value.down_at, error: job.last_error }
  })

  oldest + queued.stuck(PeerMails {}, most - oldest.size).map(job => {
    FailedMail { peer: job.value.peer, down_at: job.value.down_at, error: job.last_error }
  })
}
