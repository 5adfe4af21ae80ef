// Sends probes and challenges to the collector, which passes them on to the peers.
import json { Json }
import web
import server/jobs
import server/saved_state { Tx }
import ./liveness { Message }
import ./state { database }
import ./tokens

// Each job is a request's body, and its owner is the peer.
data Messages {}
Messages is jobs.Queue { name = "messages" }

data Body is Json { peer: Text, kind: Text, token: Text? = none }

// This replaces any message that's still waiting for that peer, since only the latest is of use.
pub fn add(edit tx: Tx, peer: Str, message: Message) {
  body = match message {
    :probe => Body { peer, kind: "probe" }
    :challenge(token) => Body { peer, kind: "challenge", token: tokens.to_text(token) }
  }

  cancel(edit tx, peer)
  Messages {}.add(edit tx, peer, json.encode(body))
}

pub fn cancel(edit tx: Tx, peer: Str) { Messages {}.remove_for(edit tx, peer) }

// Returns the peer's waiting message as the collector will read it, unless there isn't just one.
pub fn waiting_for(tx: Tx, peer: Str) -> Message? {
  if Messages {}.count_for(tx, peer) != 1 { return none }
  job = try (Messages {}.first_for(tx, peer) catch _ { panic("a job that holds text can be read") })
  body = try json.try_decode<Body>(job.value)
  if body.peer != peer { return none }
  match body.kind {
    "probe" if body.token is none => :probe
    "challenge" => :challenge(try tokens.from_text(try body.token))
    else => none
  }
}

// The pace is exact so that a message which the collector refuses doesn't delay other peers' past
// their deadlines. A job is never given up, because the peer's next message replaces it.
pub fn run(collector: web.Client) {
  options = jobs.Options { waits: [1s, 2s, 5s, 30s], give_up: :not_ever, max_concurrent: 64 }
  Messages {}.run_calls(database, :exact, job => { _ = jobs.post(collector, job) }, options)
}
