// The mail that says that the collector is away. It has a queue of its own, or it could wait behind
// the thousands of mails that it explains.
import json { Json }
import server/jobs
import server/mail
import server/saved_state { Tx }
import ./contact { Failure }
import ./letters
import ./mailer { Addresses }
import ./state { database }
import ./unsent { FailedMail, Unsent }

data CollectorOutage { first_failed_at: Moment, away_at: Moment, latest: Failure }
CollectorOutage is Json { is_saved = true }

data CollectorAlerts {}

CollectorAlerts is jobs.Queue {
  name = "collector_alerts"
  Value = CollectorOutage
}

pub fn add(edit tx: Tx, first_failed_at: Moment, latest: Failure) {
  outage = CollectorOutage { first_failed_at, away_at: tx.now, latest }
  CollectorAlerts {}.add(edit tx, "{first_failed_at.ms()}", outage)
}

pub fn is_waiting_for(tx: Tx, first_failed_at: Moment) -> Bool {
  CollectorAlerts {}.count_for(tx, "{first_failed_at.ms()}") > 0
}

pub fn send_queued(relay: mail.Relay, addresses: Addresses) {
  CollectorAlerts {}.run_calls(database, :one_peer, job => {
    CollectorOutage { first_failed_at, away_at, latest } = job.value
    letter = letters.about_collector(first_failed_at, away_at, latest)
    mailer.send(relay, addresses, job.idempotency_key, letter)
  }, mailer.retries)
}

pub fn report(edit unsent: Unsent, queued: jobs.Snapshot) {
  unsent.add_queue(queued, CollectorAlerts {}, job => {
    FailedMail { peer: none, down_at: job.value.away_at, error: job.last_error }
  })
}
