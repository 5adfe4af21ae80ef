// Sends probes and challenges to the collector, which passes them on to the peers.
import json { Json }
import web
import server/jobs
import server/rules
import server/saved_state { Tx }
import ./collector_mail
import ./contact { Contact, Failure }
import ./liveness { Message, Peer, Queueing }
import ./peers
import ./state { State, database }
import ./tokens
import ./tracking

// Each job is a request's body, and its owner is the peer.
data Messages {}
Messages is jobs.Queue { name = "messages" }

data Body is Json { peer: Text, kind: Text, token: Text? = none }

// This replaces any message that's still waiting for that peer, since only the latest is of use.
pub fn add(edit tx: Tx, peer: Str, message: Message) {
  body = match message {
    :probe => Body { peer, kind: "probe" }
    :challenge(token) => Body { peer, kind: "challenge", token: tokens.to_text(token) }
  }

  cancel(edit tx, peer)
  Messages {}.add(edit tx, peer, json.encode(body))
}

pub fn cancel(edit tx: Tx, peer: Str) { Messages {}.remove_for(edit tx, peer) }

// Returns the peer's waiting message as the collector will read it, unless there isn't just one.
pub fn waiting_for(tx: Tx, peer: Str) -> Message? {
  if Messages {}.count_for(tx, peer) != 1 { return none }
  job = try first_job(tx, peer)
  body = try json.try_decode<Body>(job.value)
  if body.peer != peer { return none }
  match body.kind {
    "probe" if body.token is none => :probe
    "challenge" => :challenge(try tokens.from_text(try body.token))
    else => none
  }
}

// This is what the peer's row says, unless that's from before there were checks, when rows didn't
// say. Such a row's message is untried if no try at it has ended, and the deadline is still the one
// that it was issued with.
pub fn queueing_of(tx: Tx, name: Str, peer: Peer) -> Queueing {
  if peer.queueing is not :not_queued { return peer.queueing }
  job = first_job(tx, name) else return :not_queued
  has_all_its_time = peer.due == job.added_at + liveness.max_queued + peer.wait
  if job.earlier_tries == 0 and has_all_its_time { :untried } else { :not_queued }
}

fn first_job(tx: Tx, peer: Str) -> jobs.Job<Text>? {
  Messages {}.first_for(tx, peer) catch _ { panic("a job that holds text can be read") }
}

// The pace is exact, and a try is short, so that a message which the collector refuses or sits on
// doesn't hold up other peers'. A job is never given up, because the peer's next one replaces it.
pub fn run(collector: web.Client) {
  options = jobs.Options { waits: [1s, 2s, 5s, 30s], give_up: :not_ever, max_concurrent: 64 }

  Messages {}.run_calls(database, :exact, job => send(collector, job), options)
}

// The peer's wait starts before the call, so that it runs whether or not the collector is there.
fn send(collector: web.Client, job: jobs.Job<Text>) {
  body = json.try_decode<Body>(job.value) else panic("`add` made the job")
  is_wanted = database.change(rules.no_caller(), (state, tx) => {
    latest = Messages {}.first_for(tx, body.peer)
    if latest?.idempotency_key != job.idempotency_key { return false }
    peers.apply(edit state, edit tx, body.peer, :sent).phase is not :alive
  })

  if not is_wanted { return }

  // The time limit is on the call and not on the job, which still has to count a call that hangs.
  sent = collector.send("/", web.Request {
    method: "POST",
    body: :json(job.value),
    headers: [("idempotency-key", job.idempotency_key)],
    timeout: 5s,
    truncate_body: true,
  })

  // The usual try, which is accepted like the one before, needn't wait for a change. And one that
  // a shutdown cancels says nothing about the collector.
  failure = contact.failure_of(sent)
  is_usual = failure is none and database.state().collector is :answering
  if not is_usual and sent is not :canceled(_) {
    database.change(rules.no_caller(), (state, tx) => count_try(edit state, edit tx, failure))
  }

  _ = jobs.answer_to(sent)
}

// `failure` is none if the collector accepted the try.
pub fn count_try(edit state: State, edit tx: Tx, failure: Failure?) {
  spec was = (old state).collector

  // What it stores is what this try makes of the stored contact.
  claim last Contact.after_try(counted, is_accepted, now, _) returned next
    and counted == was
    and is_accepted == (failure is none)
    and now == tx.now
    and state.collector == next

  // It queues one mail as the collector goes away, and none at any other time.
  claim if state.collector is :away(since) and was is not :away(_) {
    collector_mail.add.calls.size == 1
      and last collector_mail.add(_, first, latest) returned _
      and first == since
      and latest == failure
  } else {
    collector_mail.add never called
  }

  next = state.collector.after_try(failure is none, tx.now, tracking.get().collector_wait)
  if next == state.collector { return }
  state.set_collector(next)
  if (next, failure) is (:away(since), some(latest)) { collector_mail.add(edit tx, since, latest) }
}
