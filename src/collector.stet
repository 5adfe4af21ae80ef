// The routes by which a collector reports what it has heard from the peers.
import error
import json { Json }
import server/http { Request, Response, SignedIn }
import server/rules
import server/verbs { Verbs }
import ./audit
import ./echoes { Echoes }
import ./liveness { Event, Peer, Status }
import ./peers
import ./state { PeerName, database }
import ./tokens

// These take a collector's key and refuse an operator's session. A collector doesn't send a
// keepalive twice, so a busy server has to finish one and not drop it.
const for_collectors = http.Options { caller_kinds: ["team_key"], slow: :finish }

pub fn add_routes(edit router: http.Router<Text>) {
  router.with(for_collectors, group => {
    group.write("POST /keepalives", keepalive)
    group.write("POST /probe-answers", probe_answer)
    group.write("POST /echoes", echo)
  })
}

data Report is Json { peer: PeerName }
data Echo is Json { peer: PeerName, token: Text }
data Receipt is Json { peer: Text, status: Status }

fn keepalive(caller: SignedIn<Text>, request: Request, report: Report) -> Response {
  record(caller, request, report.peer, :keepalive)
}

fn probe_answer(caller: SignedIn<Text>, request: Request, report: Report) -> Response {
  record(caller, request, report.peer, :probe_answer)
}

fn echo(caller: SignedIn<Text>, request: Request, report: Echo) -> Response {
  // What's noted is what the collector sent, and never a token that the board has looked up.
  claim before Echoes.note(_, name, noted) {
    name == report.peer and tokens.from_text(report.token) == noted
  }

  audit.recording_refusal(caller.id, "POST /echoes", () => {
    token = error.check_field("token", tokens.from_text(report.token), "must be 16 hex digits")
    database.write(request, reporter(caller), (state, tx) => {
      state.echoes.note(report.peer, token)
      receipt(report.peer, peers.apply(edit state, edit tx, report.peer, :echo(token)))
    })
  })
}

fn record(caller: SignedIn<Text>, request: Request, name: Str, event: Event) -> Response {
  require event is :keepalive | :probe_answer

  database.write(
    request,
    reporter(caller),
    (state, tx) => receipt(name, peers.apply(edit state, edit tx, name, event)),
  )
}

// A report is harmless to repeat, and a collector sends far more in a day than the store would keep
// idempotency keys for.
fn reporter(caller: SignedIn<Text>) -> rules.Actor<Text> {
  rules.caller(caller).ignore_idempotency_key()
}

pub fn receipt(name: Str, peer: Peer) -> Response {
  http.json_of(200, Receipt { peer: name, status: peer.status() })
}
