// The routes by which a collector reports what it has heard from the peers.
import json { Json }
import server/http { Request, Response, SignedIn }
import server/verbs { Verbs }
import ./liveness { Event, Status }
import ./peers
import ./state { PeerName, database }

// These take a collector's key and refuse an operator's session. A collector doesn't send a
// keepalive twice, so a busy server has to finish one and not drop it.
const for_collectors = http.Options { caller_kinds: ["team_key"], slow: :finish }

pub fn add_routes(edit router: http.Router<Text>) {
  router.with(for_collectors, group => {
    group.write("POST /keepalives", keepalive)
    group.write("POST /probe-answers", probe_answer)
  })
}

data Report is Json { peer: PeerName }
data Receipt is Json { peer: Text, status: Status }

fn keepalive(caller: SignedIn<Text>, request: Request, report: Report) -> Response {
  record(caller, request, report.peer, :keepalive)
}

fn probe_answer(caller: SignedIn<Text>, request: Request, report: Report) -> Response {
  record(caller, request, report.peer, :probe_answer)
}

fn record(caller: SignedIn<Text>, request: Request, name: Str, event: Event) -> Response {
  database.write(request, caller, (state, tx) => {
    peer = peers.apply(edit state, edit tx, name, event)
    http.json_of(200, Receipt { peer: name, status: peer.status() })
  })
}
