// The stored data, and the rules that every change to it has to follow.
import server/saved_state
import server/store
import ./callers
import ./collector_mail
import ./contact { Contact }
import ./echoes { Echoes }
import ./gathering
import ./history { Change, History, What }
import ./line { Line }
import ./liveness { Peer }
import ./news { News }
import ./news_rules
import ./outbox
import ./peer_rules
import ./quiet { Quiet, QuietRow, QuietRowIndexes }
import ./tracking
import ./turns

// A name goes into paths, mail and the log, so it's kept to characters that are harmless there.
pub type PeerName = Text
  where is_peer_name(it),
    "must be 1 to 64 letters, digits and . _ : -, and begin with a letter or a digit"

fn is_peer_name(name: Str) -> Bool {
  1 <= name.size <= 64
    and (name[0].is_letter() or name[0].is_digit())
    and name.bytes.all(byte => byte.is_letter() or byte.is_digit() or byte is '.' | '_' | ':' | '-')
}

// This bounds what a faulty collector can store, and the size of a snapshot of the board.
pub const max_peers = 20_000

pub data PeerIndexes { due: store.Due }

pub PeerIndexes is store.Indexes<Text, Peer> {
  fn add_keys(edit self, _name: Text, peer: Peer) { @due.add(peer.due) }
}

pub type State {
  pub readonly peers: store.Table<Text, Peer, store.InMemory, PeerIndexes> = store.Table(),
  pub history: History = History(),
  pub echoes: Echoes = Echoes(),

  // One count for all the peers, so that one that's removed and added again gets new tokens.
  pub challenges_issued: u64 = 0,

  pub readonly collector: Contact = :answering,
  pub news: News = News(),
  pub line: Line = Line(),
  pub quiets: store.Table<Text, QuietRow, store.InMemory, QuietRowIndexes> = store.Table(),
}

pub State is store.Tables

pub fn State.new() -> State { State {} }

// main.stet proves that only `peers.apply` calls this, so no peer is saved without its message.
pub fn State.put_peer(edit self, name: Str, peer: Peer) { @peers.put(name, peer) }

pub fn State.remove_peer(edit self, name: Str) {
  @peers.remove(name)
  @echoes.forget(name)
  @quiets.remove(name)
}

pub fn State.quiet_of(self, name: Str) -> Quiet? { @quiets.get(name)?.quiet }

// main.stet proves that only `outbox.count_try` calls this, so the collector's reports don't count.
pub fn State.set_collector(edit self, take contact: Contact) { @collector = contact }

pub const database = saved_state.Database<State>.new()

pub State is saved_state.Stored {
  keeps_members = true
  keeps_jobs = true

  // News is mailed or gathered in the change that makes it.
  fn add_to_change(before: State, edit after: State, edit tx: saved_state.Tx) {
    if after.news.latest != before.news.latest {
      gathering.raise_when_due(edit after.news, edit after.line, edit tx)
    }
  }

  // These run after every change, whichever route or timer made it.
  fn rules(before: State, after: State, edit tx: saved_state.Tx) {
    State { peers, history, echoes, challenges_issued, collector, news, line, quiets } = after
    given = tracking.get()

    revived_by_echo = peers.all_changes(before.peers, (name, was, is_now) => {
      is_now?.status() != :alive
        or (was is some(peer)
          and (peer.phase is :alive
            or (peer.phase is :half_open(token) and echoes.has(name, token) and tx.now < peer.due)))
    })

    kept_revived_by_echo =
      tx.keeps_rule("a peer comes alive only by the echo of its open challenge", revived_by_echo)
    proved require kept_revived_by_echo

    // A timer may run late, so this goes by the deadline and not by whether it has run.
    silence_counts = peers.all_changes(before.peers, (_, was, is_now) => {
      (some(earlier), some(peer)) = (was, is_now) else return true
      peer.phase is not :alive or peer.due <= earlier.due or tx.now < earlier.due
    })

    kept_silence_counts =
      tx.keeps_rule("a peer that was silent too long gets no more time alive", silence_counts)
    proved require kept_silence_counts

    by_right_caller = peers.all_changes(before.peers, (_, was, is_now) => {
      peer = is_now else return was is none or callers.is_operator(tx)
      callers.is_collector(tx)
        or not peer_rules.needs_report(was, peer)
        or (callers.is_operator(tx) and peer_rules.challenges_unheard(was, peer))
    })

    kept_by_right_caller = tx.keeps_rule(
      "only a collector reports on a peer, and only an operator removes one",
      by_right_caller,
    )
    proved require kept_by_right_caller

    checked_by_operator = peers.all_changes(before.peers, (_, was, is_now) => {
      callers.is_operator(tx) or not peer_rules.needs_check(was, is_now else return true, tx.now)
    })

    kept_checked_by_operator = tx.keeps_rule("only an operator checks a peer", checked_by_operator)
    proved require kept_checked_by_operator

    quieted_by_operator = quiets.all_changes(before.quiets, (name, was, is_now) => {
      was?.quiet == is_now?.quiet
        or (callers.is_operator(tx) and (is_now is none or peers.has(name)))
        or (is_now is none and was is some(row) and row.quiet.until <= tx.now)
    })

    kept_quieted_by_operator =
      tx.keeps_rule("only an operator sets a quiet, or ends one early", quieted_by_operator)
    proved require kept_quieted_by_operator

    quiet_is_dropped = peers.all_changes(before.peers, (name, _, is_now) => {
      row = quiets.get(name) else return true
      is_now is not none and tx.now < row.quiet.until
    })

    kept_quiet_is_dropped =
      tx.keeps_rule("a quiet outlasts neither its time nor its peer", quiet_is_dropped)
    proved require kept_quiet_is_dropped

    backs_off = peers.all_changes(before.peers, (_, was, is_now) => {
      peer_rules.backs_off(was, is_now else return true, tx.now, given.policy)
    })

    kept_backs_off = tx.keeps_rule("a deadline moves only as the backoff says", backs_off)
    proved require kept_backs_off

    counts_misses = peers.all_changes(before.peers, (_, was, is_now) => {
      peer_rules.counts_misses(was, is_now else return true, tx.now, given.policy)
    })

    kept_counts_misses = tx.keeps_rule("each miss counts until the peer is alive", counts_misses)
    proved require kept_counts_misses

    counted = peers.all_changes(before.peers, (_, was, is_now) => {
      is_now?.status() != :half_open
        or was?.phase == is_now?.phase
        or challenges_issued > before.challenges_issued
    })

    kept_counted = tx.keeps_rule(
      "each challenge uses up a count",
      counted and challenges_issued >= before.challenges_issued,
    )
    proved require kept_counted

    derived = peers.all_changes(before.peers, (name, was, is_now) => {
      some(:half_open(token)) = is_now?.phase else return true
      was?.phase == is_now?.phase or token == given.secret.token(name, before.challenges_issued)
    })

    kept_derived = tx.keeps_rule("a token comes from the secret, the peer and the count", derived)
    proved require kept_derived

    recorded = peers.all_changes(before.peers, (name, was, is_now) => {
      was?.status() == is_now?.status()
        or (history.latest > before.history.latest
          and history.changes.get(history.latest)
            == Change { peer: name, what: as_shown(is_now), at: tx.now })
    })

    kept_recorded = tx.keeps_rule("each change of status goes at the end of the history", recorded)
    proved require kept_recorded

    quiet_recorded = quiets.all_changes(before.quiets, (name, was, is_now) => {
      if was?.quiet == is_now?.quiet or not peers.has(name) { return true }
      number = if is_now is none { before.history.latest + 1 } else { history.latest }
      history.latest > before.history.latest
        and history.changes.get(number)
          == Change { peer: name, what: :quiet(is_now?.quiet), at: tx.now }
    })

    kept_quiet_recorded = tx.keeps_rule("each change of quiet goes in the history", quiet_recorded)
    proved require kept_quiet_recorded

    // A row may leave the history, but it's never edited or put in among the others.
    truthful = history.changes.all_changes(before.history.changes, (number, was, is_now) => {
      change = is_now else return true
      was is none and has_just_happened(before, after, number, change, tx.now)
    })

    kept_truthful = tx.keeps_rule("the history gains only what has just happened", truthful)
    proved require kept_truthful

    retained = history.changes.all_changes(before.history.changes, (number, _, is_now) => {
      is_now is not none or number <= history.latest - 100_000
    })

    kept_retained = tx.keeps_rule("the history keeps the last 100,000 changes", retained)
    proved require kept_retained

    // The rules above look at one change. This adds them up, for `History.after` to rely on.
    if not tx.skips_proof {
      proved require if before.history.is_complete() { history.is_complete() }
    }

    told =
      peers.all_changes(before.peers, (name, _, _) => news_rules.tells(before, after, name, tx.now))
    kept_told = tx.keeps_rule("an outage's beginning and its end are news", told)
    proved require kept_told

    holds = quiets.all_changes(
      before.quiets,
      (name, _, _) => news_rules.holds_fairly(before, after, name, tx.now),
    )
    kept_holds =
      tx.keeps_rule("an outage is held back for just as long as its peer is quiet", holds)
    proved require kept_holds

    is_true = news.items.all_changes(before.news.items, (number, was, is_now) => {
      item = is_now else return number <= before.news.raised
      was is none and news_rules.is_owed(before, after, number, item, tx.now)
    })

    kept_is_true = tx.keeps_rule("an item is added once, and kept until it's in a mail", is_true)
    proved require kept_is_true

    is_paced = news_rules.is_paced_by(given.mail_every, before.news, news, tx.now)
    kept_is_paced = tx.keeps_rule("news is gathered for MAIL_EVERY, and no longer", is_paced)
    proved require kept_is_paced

    fits = peers.size() <= max(max_peers, before.peers.size())
    kept_fits = tx.keeps_rule("the board never grows past 20,000 peers", fits)
    proved require kept_fits

    // A proof can't see into the queues, so these four are only checked. The claims on
    // `peers.apply`, `gathering.raise_when_due` and `outbox.count_try` prove that they add those
    // jobs.
    sent = peers.all_changes(before.peers, (name, was, is_now) => {
      owed = peer_rules.message_owed(was, is_now else return true) else return true
      outbox.waiting_for(tx, name) == owed
    })

    tx.guard_rule("the collector is sent what a peer has to answer", sent)

    mailed = gathering.is_waiting_for(line, before.news.raised, news.raised)
    tx.guard_rule("an item that's raised has mail waiting", mailed)

    if line.size() != before.line.size() and line.size() > 0 {
      tx.guard_rule("the front mail has a job to send it", turns.has_turn(tx))
    }

    if collector is :away(since) and collector != before.collector {
      is_mailed = collector_mail.is_waiting_for(tx, since)
      tx.guard_rule("a collector that goes away has mail waiting", is_mailed)
    }
  }
}

// A change adds one row to the history, or two if it first ends a quiet that has run out.
fn has_just_happened(
  before: State,
  after: State,
  number: Int,
  change: Change,
  now: Moment,
) -> Bool {
  name = change.peer
  is_first = number == before.history.latest + 1
  is_last = number == after.history.latest and (is_first or number == before.history.latest + 2)
  match change.what {
    :quiet(none) => is_first
      and before.quiet_of(name) is some(ended)
      and (after.quiet_of(name) is none or ended.until <= now)
    :quiet(some(quiet)) => is_last and after.quiet_of(name) == quiet
    :became(_, _) | :removed => is_last
      and change.what == as_shown(after.peers.get(name))
      and before.peers.get(name)?.status() != after.peers.get(name)?.status()
  }
}

fn as_shown(stored: Peer?) -> What {
  peer = stored else return :removed
  :became(peer.status(), peer.down_since)
}

pub proof fn a_new_history_is_complete() { claim State {}.history.is_complete() }
