import tasks
import server/scenarios { OpenStream, anonymous, kill, start, wait }
import ./scenes { logged_in, open_board, with_site }

// What the board is sent in the next second, as in "oslo down".
fn changes_on(board: OpenStream) -> List<Text> {
  board.read_for(1s).map(change => "{change.text_at("peer")} {change.text_at("status")}")
}

test "a board begins with every peer, and then gets each change" with scenarios {
  with_site(site => {
    site.bring_alive("oslo")
    board = site.admin.stream("/board")
    snapshot = board.next(1s)
    expect snapshot.header("event") == "snapshot"
    expect snapshot.body
      == `{"peers":[{"peer":"oslo","status":"alive","down_since":null,"quiet":null}]}`

    wait(190s)
    site.bring_alive("oslo")
    expect changes_on(board) == ["oslo suspect", "oslo down", "oslo half-open", "oslo alive"]
  })
}

test "a board that reconnects gets what it missed, even after a restart" with scenarios {
  with_site(site => {
    token = site.get_challenged("oslo")
    id = site.admin.stream("/board").next(1s).header("id")
    site.echo("oslo", token)
    kill()
    start([])
    site.keepalive("lima")
    board = site.admin.with_header("last-event-id", id).stream("/board")
    expect changes_on(board) == ["oslo alive", "lima half-open"]
  })
}

test "a board that began before the first change gets what it missed" with scenarios {
  with_site(site => {
    id = site.admin.stream("/board").next(1s).header("id")
    site.bring_alive("oslo")
    board = site.admin.with_header("last-event-id", id).stream("/board")
    expect changes_on(board) == ["oslo half-open", "oslo alive"]
  })
}

test "a board whose last event isn't in the history starts afresh" with scenarios {
  with_site(site => {
    site.bring_alive("oslo")
    for id in ["0-0", "1", "1-1000", "99-1000", "-1", "9223372036854775807-0", "nonsense"] {
      board = site.admin.with_header("last-event-id", id).stream("/board")
      expect board.next(1s).header("event") == "snapshot"
    }
  })
}

test "only an operator has a board, and it closes when they're removed" with scenarios {
  with_site(site => {
    for outsider in [site.collector, anonymous()] { expect outsider.get("/board").status() == 401 }

    id = scenes.add_operator(site.admin, "ann")
    board = logged_in("ann").stream("/board")
    expect board.next(1s).body == `{"peers":[]}`
    expect site.admin.delete("/operators/{id}").status() == 204
    site.keepalive("oslo")
    expect board.next(1s).is_closed()
  })
}

test "every board sees the same order when peers change at the same time" with scenarios {
  with_site(site => {
    boards = [open_board(site.admin), open_board(site.admin)]
    simulate(only: [], () => { _ = tasks.map_index(3, at => site.bring_alive("p{at}")) })
    shown = changes_on(boards[0])
    expect changes_on(boards[1]) == shown
    for at in 0..3 {
      expect shown.filter(line => line.starts_with("p{at}")) == ["p{at} half-open", "p{at} alive"]
    }
  })
}

test "an open board gets a long backlog at once, and stays open while it's quiet" with scenarios {
  with_site(site => {
    start(["FIRST_WAIT=5m"])
    site.keepalive("first")
    id = site.admin.stream("/board").next(1s).header("id")
    for number in 0..250 { site.keepalive("p{number}") }

    board = site.admin.with_header("last-event-id", id).stream("/board")
    expect changes_on(board) == List.filled_by(250, number => "p{number} half-open")
    wait(2m)
    site.keepalive("last")
    expect changes_on(board) == ["last half-open"]
  })
}

test "an operator has at most 100 boards, and they don't hold up a shutdown" with scenarios {
  with_site(site => {
    for _ in 0..100 { _ = open_board(site.admin) }
    expect site.admin.get("/board").status() == 429
    before = scenarios.checkpoint().at
    scenarios.send_sigterm()
    expect scenarios.checkpoint().at - before < 3_000
  })
}

fn state_with_changes(count: Int) -> State {
  var state = State()
  for number in 1..=count {
    state.history.add(Change {
      peer: "p{number}",
      what: :became(:down, Moment.epoch()),
      at: Moment.epoch(),
    })
  }

  state
}

test "a backlog is sent in batches, with nothing skipped" {
  state = state_with_changes(250)
  var seen: Int? = 10, events = List<Event>()
  for size in [100, 100, 40, 0] {
    batch = next_events(state, edit seen)
    expect batch.size == size
    events.append(batch)
  }

  expect events.size == 240
  for at, event in events {
    expect event.id == "{11 + at}-0" and event.data.contains(`"p` + "{11 + at}" + `"`)
  }
}

type Count = Int where 0 <= it <= 30

test "a board resumes from any event that it was sent" (earlier: Count, missed: Count) {
  (was, later) = (state_with_changes(earlier), state_with_changes(earlier + missed))
  expect resume_after(later.history, snapshot_event(was).id) == earlier

  var seen: Int? = 0
  for at, event in next_events(was, edit seen) {
    expect resume_after(later.history, event.id) == at + 1
  }
}

test "an open board that falls behind the history gets a new snapshot" {
  var seen: Int? = each(0, 1)
  events = next_events(state_with_changes(100_002), edit seen)
  expect events.size == 1 and events[0].name == "snapshot" and seen == 100_002
}
