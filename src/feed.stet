// The live board: a stream that begins with every peer's status, and goes on with each change.
import error
import json { Json }
import server/http { Request, SignedIn }
import server/slots
import server/verbs { Verbs }
import ./history { Change, History }
import ./liveness { Status }
import ./quiet { Quiet }
import ./state { State, database }

const batch_size = 100
const heartbeat = 15s
const id_before_any_change = "0"
const boards_per_operator = slots.Limit { name: "boards", max_per_key: 100 }

// With the longest reason for every peer's quiet, a snapshot takes nearly the usual CPU limit.
pub fn add_routes(edit router: http.Router<Text>) {
  router.with(http.Options { cpu: 1s }, group => group.stream("GET /board", watch))
}

fn watch(caller: SignedIn<Text>, edit out: http.Stream, request: Request) {
  seen = resume_after(database.state().history, request.header("last-event-id") else "")
  served = slots.try_run(boards_per_operator, caller.id, () => {
    out.send_with(http.events(), to => follow(edit to, seen))
  })

  if served is none {
    fail error.new(429, "you have too many boards open", code: "too_many")
  }
}

// Goes on until the client leaves or is signed out, or the server shuts down.
fn follow(edit to: http.BodyWriter, take seen: Int?) {
  to.end_at_shutdown()
  loop {
    // The session is checked after the read, so nobody is sent what was saved once it had ended.
    events = next_events(database.state(), edit seen)
    if to.still_signed_in() is not :yes { return }
    for event in events { to.add(event.encode()) }

    news = database.watch(state => seen != state.history.latest)
    if not to.wait_until(news.key, heartbeat, () => news.is_due()) { to.add(": ping\n\n") }
  }
}

// A server-sent event. No field has a line break, since the data is compact JSON.
data Event { name: Text, id: Text, data: Text }

fn Event.encode(self) -> Text { "id: {@id}\nevent: {@name}\ndata: {@data}\n\n" }

// `seen` is the number of the last change that this board knows of. A board that's new, or further
// behind than the history goes, gets a snapshot.
fn next_events(state: State, edit seen: Int?) -> List<Event> {
  spec history = state.history

  // A board gets the changes that follow its last one, in order, or else a snapshot.
  claim if old seen is some(last)
      and seen == last + result.size
      and are_changes(result, history, last) {
    result.size > 0 or last == history.latest
  } else {
    result == [snapshot_event(state)] and seen == history.latest
  }

  // It's never a snapshot for a board that's at most 100,000 changes behind.
  claim if old seen is some(last)
      and history.is_complete()
      and max(history.latest - 100_000, 0) <= last <= history.latest {
    seen == last + result.size and are_changes(result, history, last)
  }

  if seen is some(last) and state.history.after(last, batch_size) is some(changes) {
    seen = last + changes.size
    return List.filled_by(changes.size, at => change_event(last + 1 + at, changes[at]))
  }

  seen = state.history.latest
  [snapshot_event(state)]
}

spec fn are_changes(events: [Event], history: History, last: Int) -> Bool {
  every at in 0..events.size {
    history.changes.row(last + 1 + at) is some(change)
      and events[at] == change_event(last + 1 + at, change)
  }
}

data ChangeView { peer: Text, status: Status, at: Moment, down_since: Moment? }
ChangeView is Json { writes_null = true }

data QuietView { peer: Text, quiet: Quiet?, at: Moment }
QuietView is Json { writes_null = true }

data RemovalView is Json { peer: Text, at: Moment }

fn change_event(number: Int, change: Change) -> Event {
  Change { peer, what, at } = change
  (name, data) = match what {
    :became(status, down_since) =>
      ("change", json.encode(ChangeView { peer, status, at, down_since }))
    :removed => ("removed", json.encode(RemovalView { peer, at }))
    :quiet(quiet) => ("quiet", json.encode(QuietView { peer, quiet, at }))
  }

  Event { name, id: event_id(number, change), data }
}

data PeerStatus { peer: Text, status: Status, down_since: Moment?, quiet: Quiet? }
PeerStatus is Json { writes_null = true }

data Snapshot is Json { peers: List<PeerStatus> }

// It's one event, made from one State, so that no change falls between its parts.
fn snapshot_event(state: State) -> Event {
  var peers = List<PeerStatus>()
  for row in state.peers.all() {
    (name, peer) = (row.key(), row.value())
    quiet = state.quiet_of(name)
    peers.push(PeerStatus { peer: name, status: peer.status(), down_since: peer.down_since, quiet })
  }

  latest = state.history.latest
  id = state.history.changes.get(latest).map(change => event_id(latest, change))
    else id_before_any_change
  Event { name: "snapshot", id, data: json.encode(Snapshot { peers }) }
}

// An id has the change's time as well as its number, since numbers are used again once a backup
// has been restored.
fn event_id(number: Int, change: Change) -> Text { "{number}-{change.at.ms()}" }

// Returns the number of the change that has this id, if the history holds it.
fn resume_after(history: History, id: Str) -> Int? {
  // That board is empty, as every history begins, so it can follow this one even after a restore.
  if id == id_before_any_change { return 0 }

  number = try id.cut('-').0.to_int()
  if event_id(number, try history.changes.get(number)) == id { number } else { none }
}
