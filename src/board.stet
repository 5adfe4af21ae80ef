// The routes by which operators look at peers, and retire them.
import error
import json { Json }
import server/http { Request, Response, SignedIn }
import server/verbs { Verbs }
import ./liveness { Peer, Status }
import ./peers
import ./state { State, database }

pub fn add_routes(edit router: http.Router<Text>) {
  router.read("GET /peers", list)
  router.read("GET /peers/:name", show)
  router.write("DELETE /peers/:name", remove)
  router.read("GET /outages", list_outages)
}

// This leaves out the challenge's token, which only goes to the collector.
pub data PeerView {
  peer: Text,
  status: Status,
  last_heard: Moment,
  due: Moment,
  misses: Int,
  down_since: Moment?,
}

pub PeerView is Json { writes_null = true }

data PeerList is Json { peers: List<PeerView> }
data OutageList is Json { outages: List<PeerView> }

pub fn peer_view(name: Str, peer: Peer) -> PeerView {
  PeerView {
    peer: name,
    status: peer.status(),
    last_heard: peer.last_heard,
    due: peer.due,
    misses: peer.misses,
    down_since: peer.down_since,
  }
}

fn list(_: SignedIn<Text>, request: Request) -> PeerList {
  database.read(request, state => {
    PeerList { peers: state.peers.all().to_list().map(((name, peer)) => peer_view(name, peer)) }
  })
}

fn list_outages(_: SignedIn<Text>, request: Request) -> OutageList {
  database.read(request, state => OutageList { outages: outages_in(state) })
}

fn outages_in(state: State) -> List<PeerView> {
  var dated = List<(Moment, PeerView)>()
  for row in state.peers.all() {
    peer = row.value()
    if peer.down_since is some(since) { dated.push((since, peer_view(row.key(), peer))) }
  }

  dated.sort_by(((since, view)) => (since, view.peer[..]))
  dated.map(((_, view)) => view)
}

fn show(_: SignedIn<Text>, name: Str) -> PeerView {
  peer_view(name, error.found(database.state().peers.get(name)))
}

fn remove(caller: SignedIn<Text>, request: Request, name: Str) -> Response {
  database.write(request, caller, (state, tx) => {
    peers.remove(edit state, edit tx, name)
    http.empty(204)
  })
}
