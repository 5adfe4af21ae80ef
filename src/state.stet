// The stored data, and the rules that every change to it has to follow.
import server/saved_state
import server/store
import ./contact { Contact }
import ./echoes { Echoes }
import ./gathering
import ./history { History }
import ./history_rules
import ./line { Line }
import ./liveness { Peer }
import ./news { News }
import ./news_rules
import ./peer_rules
import ./queue_rules
import ./quiet { Quiet, QuietRow, QuietRowIndexes }
import ./quiet_rules
import ./token_rules
import ./tracking

// A name goes into paths, mail and the log, so it's kept to characters that are harmless there.
pub type PeerName = Text
  where is_peer_name(it),
    "must be 1 to 64 letters, digits and . _ : -, and begin with a letter or a digit"

fn is_peer_name(name: Str) -> Bool {
  1 <= name.size <= 64
    and (name[0].is_letter() or name[0].is_digit())
    and name.bytes.all(byte => byte.is_letter() or byte.is_digit() or byte is '.' | '_' | ':' | '-')
}

// This bounds what a faulty collector can store, and the size of a snapshot of the board.
pub const max_peers = 20_000

pub data PeerIndexes { due: store.Due }

pub PeerIndexes is store.Indexes<Text, Peer> {
  fn add_keys(edit self, _name: Text, peer: Peer) { @due.add(peer.due) }
}

pub type State {
  pub readonly peers: store.Table<Text, Peer, store.InMemory, PeerIndexes> = store.Table(),
  pub history: History = History(),
  pub echoes: Echoes = Echoes(),

  // One count for all the peers, so that one that's removed and added again gets new tokens.
  pub challenges_issued: u64 = 0,

  pub readonly collector: Contact = :answering,
  pub news: News = News(),
  pub line: Line = Line(),
  pub quiets: store.Table<Text, QuietRow, store.InMemory, QuietRowIndexes> = store.Table(),
}

pub State is store.Tables

pub fn State.new() -> State { State {} }

// main.stet proves that only `peers.apply` calls this, so no peer is saved without its message.
pub fn State.put_peer(edit self, name: Str, peer: Peer) { @peers.put(name, peer) }

pub fn State.remove_peer(edit self, name: Str) {
  @peers.remove(name)
  @echoes.forget(name)
  @quiets.remove(name)
}

pub fn State.quiet_of(self, name: Str) -> Quiet? { @quiets.get(name)?.quiet }

// main.stet proves that only `outbox.count_try` calls this, so the collector's reports don't count.
pub fn State.set_collector(edit self, take contact: Contact) { @collector = contact }

pub const database = saved_state.Database<State>.new()

pub State is saved_state.Stored {
  keeps_members = true
  keeps_jobs = true

  // News is mailed or gathered in the change that makes it.
  fn add_to_change(before: State, edit after: State, edit tx: saved_state.Tx) {
    if after.news.latest != before.news.latest {
      gathering.raise_when_due(edit after.news, edit after.line, edit tx)
    }
  }

  // These run after every change, whichever route or timer made it. A new table needs rules too.
  fn rules(before: State, after: State, edit tx: saved_state.Tx) {
    given = tracking.get()
    peer_rules.enforce(before, after, edit tx, given.policy)
    token_rules.enforce(before, after, edit tx, given.secret)
    quiet_rules.enforce(before, after, edit tx)
    history_rules.enforce(before, after, edit tx)
    news_rules.enforce(before, after, edit tx, given.mail_every)
    queue_rules.enforce(before, after, edit tx)

    // The history's rules look at one change. This adds them up, for `History.after` to rely on.
    // It has to be here, since a function passes its helpers' `proved require` lines on to the
    // routes only if it has one of its own.
    if not tx.skips_proof {
      proved require if before.history.is_complete() { after.history.is_complete() }
    }
  }
}

pub proof fn a_new_history_is_complete() { claim State {}.history.is_complete() }
