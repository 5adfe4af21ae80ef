// The routes by which a collector reports what it has heard from the peers.
import json { Json }
import server/http { Request, Response, SignedIn }
import server/verbs { Verbs }
import ./state { Peer, PeerName, database }

pub fn add_routes(edit router: http.Router<Text>) { router.write("POST /keepalives", keepalive) }

data Report is Json { peer: PeerName }

fn keepalive(caller: SignedIn<Text>, request: Request, report: Report) -> Response {
  database.write(request, caller, (state, tx) => {
    state.peers.put(report.peer, Peer { last_heard: tx.now })
    http.empty(204)
  })
}
