// A peer's row as earlier builds saved it. The store upgrades these as it reads them.
part of liveness

// A row from before there were checks has neither flag, so it reads as not queued even if it is.
// An upgrade can't see the queue, so `outbox.queueing_of` is what tells.
type PeerV2 {
  phase: Phase,
  last_heard: Moment,
  due: Moment,
  wait: Duration,
  misses: Int = 0,
  down_since: Moment? = none,
  is_queued: Bool = false,
  is_repeated: Bool = false,
}
  claim if @phase is :alive { @misses == 0 and @down_since is none }
  claim if @phase is :down { @down_since is not none }
  claim if @phase is :suspect { @down_since is none }

fn PeerV2.upgraded(self) -> Peer {
  PeerV2 { phase, last_heard, due, wait, misses, down_since, is_queued, is_repeated } = self
  queueing: Queueing = match (is_queued, is_repeated) {
    (false, _) => :not_queued
    (true, false) => :untried
    (true, true) => :repeated
  }

  Peer { phase, last_heard, due, wait, misses, down_since, queueing }
}

pub PeerV2 is store.Row {
  version = 2

  // The old row doesn't say when its outage began, and this is the only past time that it has.
  fn upgrade(take old: PeerV1) -> PeerV2 {
    PeerV1 { phase, last_heard, due, wait, misses, was_down } = old
    down_since = if was_down { some(last_heard) } else { none }
    PeerV2 { phase, last_heard, due, wait, misses, down_since }
  }
}

type PeerV1 {
  phase: Phase,
  last_heard: Moment,
  due: Moment,
  wait: Duration,
  misses: Int = 0,
  was_down: Bool = false,
}
  claim if @phase is :alive { @misses == 0 and not @was_down }
  claim if @phase is :down { @was_down }
  claim if @phase is :suspect { not @was_down }

pub PeerV1 is store.Row
