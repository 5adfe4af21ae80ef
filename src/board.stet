// The routes by which operators look at peers, check them, make them quiet, and retire them.
import error
import json { Json }
import server/http { Request, Response, SignedIn }
import server/rules
import server/verbs { Verbs }
import ./liveness { Peer, Status }
import ./peers
import ./quiet { Quiet }
import ./state { State, database }

pub fn add_routes(edit router: http.Router<Text>) {
  router.read("GET /peers", list)
  router.read("GET /peers/:name", show)
  router.write("DELETE /peers/:name", remove)
  router.write("POST /peers/:name/check", check)
  router.write("PUT /peers/:name/quiet", make_quiet)
  router.write("DELETE /peers/:name/quiet", end_quiet)
  router.read("GET /outages", list_outages)
}

// This leaves out the challenge's token, which only goes to the collector.
pub data PeerView {
  peer: Text,
  status: Status,
  last_heard: Moment,
  due: Moment,
  misses: Int,
  down_since: Moment?,
  quiet: Quiet?,
}

pub PeerView is Json { writes_null = true }

data PeerList is Json { peers: List<PeerView> }
data OutageList is Json { outages: List<PeerView> }

pub fn peer_view(name: Str, peer: Peer, quiet: Quiet?) -> PeerView {
  PeerView {
    peer: name,
    status: peer.status(),
    last_heard: peer.last_heard,
    due: peer.due,
    misses: peer.misses,
    down_since: peer.down_since,
    quiet,
  }
}

fn list(_: SignedIn<Text>, request: Request) -> PeerList {
  database.read(request, state => {
    PeerList {
      peers: state.peers.all()
        .to_list()
        .map(((name, peer)) => peer_view(name, peer, state.quiet_of(name))),
    }
  })
}

fn list_outages(_: SignedIn<Text>, request: Request) -> OutageList {
  database.read(request, state => OutageList { outages: outages_in(state) })
}

fn outages_in(state: State) -> List<PeerView> {
  var dated = List<(Moment, PeerView)>()
  for row in state.peers.all() {
    (name, peer) = (row.key(), row.value())
    since = peer.down_since else continue
    dated.push((since, peer_view(name, peer, state.quiet_of(name))))
  }

  dated.sort_by(((since, view)) => (since, view.peer[..]))
  dated.map(((_, view)) => view)
}

fn show(_: SignedIn<Text>, name: Str) -> PeerView { view_of(database.state(), name) }

fn view_of(state: State, name: Str) -> PeerView {
  peer_view(name, error.found(state.peers.get(name)), state.quiet_of(name))
}

fn remove(caller: SignedIn<Text>, request: Request, name: Str) -> Response {
  database.write(request, caller, (state, tx) => {
    peers.remove(edit state, edit tx, name)
    http.empty(204)
  })
}

// A check is harmless to repeat, and the reply to an earlier one could be out of date. And a script
// may send more in a day than the store would keep idempotency keys for.
fn check(caller: SignedIn<Text>, request: Request, name: Str) -> Response {
  database.write(request, rules.caller(caller).ignore_idempotency_key(), (state, tx) => {
    peers.check(edit state, edit tx, name)
    http.json_of(200, view_of(state, name))
  })
}

type QuietSeconds = Int where 1 <= it <= 604_800
type Reason = Text where 1 <= it.char_count() <= 200, "must be 1 to 200 characters"
data NewQuiet is Json { seconds: QuietSeconds, reason: Reason }

fn make_quiet(caller: SignedIn<Text>, request: Request, name: Str, new: NewQuiet) -> Response {
  database.write(request, caller, (state, tx) => {
    wanted = Quiet { until: tx.now + new.seconds * 1s, reason: new.reason }
    quiet.set(edit state, edit tx, name, wanted)
    http.json_of(200, view_of(state, name))
  })
}

fn end_quiet(caller: SignedIn<Text>, request: Request, name: Str) -> Response {
  database.write(request, caller, (state, tx) => {
    quiet.cancel(edit state, edit tx, name)
    http.empty(204)
  })
}
