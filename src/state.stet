// The stored data, and the rules that every change to it has to follow.
import server/saved_state
import server/store
import ./history { History }
import ./liveness { Peer }

// A name goes into paths, mail and the log, so it's kept to characters that are harmless there.
pub type PeerName = Text
  where is_peer_name(it),
    "must be 1 to 64 letters, digits and . _ : -, and begin with a letter or a digit"

fn is_peer_name(name: Str) -> Bool {
  1 <= name.size <= 64
    and (name[0].is_letter() or name[0].is_digit())
    and name.bytes.all(byte => byte.is_letter() or byte.is_digit() or byte is '.' | '_' | ':' | '-')
}

// This bounds what a faulty collector can store, and the size of a snapshot of the board.
const max_peers = 20_000

pub data PeerIndexes { due: store.Due }

pub PeerIndexes is store.Indexes<Text, Peer> {
  fn add_keys(edit self, _name: Text, peer: Peer) { @due.add(peer.due) }
}

pub type State {
  pub peers: store.Table<Text, Peer, store.InMemory, PeerIndexes> = store.Table(),
  pub history: History = History(),

  // One count for all the peers, so that one that's removed and added again gets new tokens.
  pub challenges_issued: u64 = 0,
}

pub State is store.Tables

pub const database = saved_state.Database<State>.new()

pub State is saved_state.Stored {
  keeps_members = true
  keeps_jobs = true

  fn rules(_before: State, after: State, edit tx: saved_state.Tx) {
    tx.guard_rule(
      "the board has at most 20,000 peers",
      after.peers.size() <= max_peers,
      message: "The board has no room for another peer.",
    )
  }
}
