// The routes by which a collector reports what it has heard from the peers.
import json { Json }
import server/http { Request, Response, SignedIn }
import server/verbs { Verbs }
import ./state { Peer, PeerName, database }

// These take a collector's key and refuse an operator's session. A collector doesn't send a
// keepalive twice, so a busy server has to finish one and not drop it.
const for_collectors = http.Options { caller_kinds: ["team_key"], slow: :finish }

pub fn add_routes(edit router: http.Router<Text>) {
  router.with(for_collectors, group => group.write("POST /keepalives", keepalive))
}

data Report is Json { peer: PeerName }

fn keepalive(caller: SignedIn<Text>, request: Request, report: Report) -> Response {
  database.write(request, caller, (state, tx) => {
    state.peers.put(report.peer, Peer { last_heard: tx.now })
    http.empty(204)
  })
}
