// The latest changes of every peer's status and quiet, numbered in the order that they happened.
// Boards read these and not the peers' rows, where they would miss a status that didn't last.
import server/store
import ./liveness { Peer, Status }
import ./quiet { Quiet }

pub type What = became(Status, down_since: Moment?) | removed | quiet(Quiet?)

pub data Change { peer: Text, what: What, at: Moment }

pub Change is store.Row {
  version = 2

  // The old row doesn't say whether its peer was in an outage.
  fn upgrade(take old: ChangeV1) -> Change {
    what: What = if old.status is some(status) { :became(status, none) } else { :removed }
    Change { peer: old.peer, what, at: old.at }
  }
}

data ChangeV1 { peer: Text, status: Status?, at: Moment }
pub ChangeV1 is store.Row

pub fn Change.of_status(name: Str, peer: Peer, at: Moment) -> Change {
  Change { peer: name, what: :became(peer.status(), peer.down_since), at }
}

pub const kept_changes = 100_000

pub type History {
  pub readonly changes: store.Table<Int, Change> = store.Table(),
  pub readonly latest: Int = 0,  // The number of the latest change. The first is 1.
}

pub History is store.Tables

pub fn History.new() -> History { History {} }

// Whether it has each of the last 100,000 changes. The number is the one that NOTES.md gives, and
// not `kept_changes`, so that a slip in that is caught.
pub spec fn History.is_complete(self) -> Bool {
  0 <= @latest and every number: Int {
    if max(@latest - 100_000, 0) < number <= @latest { @changes.row(number) is not none }
  }
}

pub fn History.add(edit self, take change: Change) {
  @latest += 1
  @changes.insert(@latest, change)
  @changes.remove(@latest - kept_changes)
}

// Returns the changes that come straight after number `seen`, up to `limit` of them. Returns none
// if the history doesn't have them, so that a reader never skips one without knowing.
pub fn History.after(self, seen: Int, limit: Size) -> List<Change>? {
  claim if result is some(changes) {
    changes.size == min(limit, @latest - seen)
      and every at in 0..changes.size { @changes.row(seen + 1 + at) == changes[at] }
  }

  claim if @is_complete() and max(@latest - 100_000, 0) <= seen <= @latest { result is not none }

  if not 0 <= seen <= @latest { return none }
  var found = List<Change>()
  for done in 0..min(limit, @latest - seen) { found.push(try @changes.get(seen + 1 + done)) }

  found
}
