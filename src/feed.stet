// The live board: a stream that begins with every peer's status, and goes on with each change.
import json { Json }
import sse
import server/http { Request, SignedIn }
import server/rules
import server/updates
import server/verbs { Verbs }
import ./history { Change, History }
import ./liveness { Status }
import ./state { State, database }

const batch_size = 100

pub fn add_routes(edit router: http.Router<Text>) { router.stream("GET /board", watch) }

fn watch(caller: SignedIn<Text>, edit out: http.Stream, request: Request) {
  seen = resume_after(database.state().history, request.header("last-event-id") else "")
  updates.stream(
    request,
    rules.caller(caller),
    updates.Options {},
    edit out,
    seen,
    () => (database.state(), database.members()),
    next_events,
  )
}

// `seen` is the number of the last change that this board knows of. A board that's new, or further
// behind than the history goes, gets a snapshot.
fn next_events(state: State, edit seen: Int?, edit events: List<sse.Event>) -> updates.Next {
  if seen is some(last) and state.history.after(last, batch_size) is some(changes) {
    for at, change in changes { events.push(change_event(last + 1 + at, change)) }

    seen = last + changes.size
    return if seen == state.history.latest { :wait } else { :more }
  }

  events.push(snapshot_event(state))
  seen = state.history.latest
  :wait
}

data ChangeView is Json { peer: Text, status: Status?, at: Moment }

fn change_event(number: Int, change: Change) -> sse.Event {
  shown = ChangeView { peer: change.peer, status: change.status, at: change.at }
  name = if change.status is none { "removed" } else { "change" }
  sse.Event { name, id: event_id(number, change), data: json.encode(shown) }
}

data PeerStatus is Json { peer: Text, status: Status }
data Snapshot is Json { peers: List<PeerStatus> }

// It's one event, made from one State, so that no change falls between its parts.
fn snapshot_event(state: State) -> sse.Event {
  var peers = List<PeerStatus>()
  for row in state.peers.all() {
    peers.push(PeerStatus { peer: row.key(), status: row.value().status() })
  }

  latest = state.history.latest
  id = state.history.changes.get(latest).map(change => event_id(latest, change)) else "0"
  sse.Event { name: "snapshot", id, data: json.encode(Snapshot { peers }) }
}

// An id has the change's time as well as its number, since numbers are used again once a backup
// has been restored.
fn event_id(number: Int, change: Change) -> Text { "{number}-{change.at.ms()}" }

// Returns the number of the change that has this id, if the history holds it.
fn resume_after(history: History, id: Str) -> Int? {
  number = try id.cut('-').0.to_int()
  if event_id(number, try history.changes.get(number)) == id { number } else { none }
}
