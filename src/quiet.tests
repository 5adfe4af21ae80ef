import server/scenarios { Reply, anonymous, kill, set_disk_fault, start, wait }
import ./scenes { clock, wait_until, with_site }

with scenarios

// An event in a word or two, as in "down" or "not quiet".
fn words(event: Reply) -> Text {
  match event.header("event") {
    "change" => event.text_at("status")
    "quiet" if event.json_at("quiet") == "null" => "not quiet"
    else => event.header("event")
  }
}

test "a quiet is shown everywhere, replaced and ended" {
  with_site(site => {
    start(["SILENCE=1h"])
    site.bring_alive("oslo")
    board = site.admin.stream("/board")
    expect board.next(1s).json_at("peers.0.quiet") == "null"
    unquiet = site.admin.get("/peers/oslo")
    expect unquiet.json_at("quiet") == "null"

    for (seconds, reason) in [(604_800, "🛠".repeat(200)), (600, Text("a \"new\"\nrouter"))] {
      reply = site.make_quiet("oslo", seconds, reason)
      expect reply.status() == 200 and reply.body == site.admin.get("/peers/oslo").body
      expect reply.is_time_near("quiet.until", seconds * 1s)
        and reply.text_at("quiet.reason") == reason
      for listed in [site.admin.get("/peers"), site.snapshot()] {
        expect listed.json_at("peers.0.quiet") == reply.json_at("quiet")
      }

      event = board.next(1s)
      expect event.header("event") == "quiet" and event.text_at("peer") == "oslo"
      expect event.json_at("quiet") == reply.json_at("quiet") and event.is_time_near("at", 0s)
    }

    expect site.end_quiet("oslo").status() == 204
    expect site.admin.get("/peers/oslo").body == unquiet.body
    expect board.read_for(11m).map(event => words(event)) == ["not quiet"]
  })
}

test "a request about quiet that's refused, or has nothing to end, changes nothing" {
  with_site(site => {
    site.bring_alive("oslo")
    board = site.admin.stream("/board")
    expect board.next(1s).header("event") == "snapshot"
    before = site.admin.get("/peers").body

    for seconds in [0, 604_801, -1] { expect site.make_quiet("oslo", seconds).status() == 400 }
    for reason in [Text(""), "x".repeat(201)] {
      expect site.make_quiet("oslo", 600, reason).status() == 400
    }

    for body in [`{"seconds":1.5,"reason":"x"}`, `{"seconds":600}`, `{"reason":"x"}`] {
      expect site.admin.put("/peers/oslo/quiet", body).status() == 400
    }

    expect site.make_quiet("lima", 600).status() == 404 and site.end_quiet("lima").status() == 404
    for outsider in [site.collector, anonymous()] {
      expect outsider.put("/peers/oslo/quiet", `{"seconds":600,"reason":"x"}`).status() == 401
      expect outsider.delete("/peers/oslo/quiet").status() == 401
    }

    expect site.end_quiet("oslo").status() == 204
    expect site.admin.get("/peers").body == before and board.read_for(1s).is_empty()
  })
}

test "a quiet that has run out ends before the peer's next change, however late its timer is" {
  with_site(site => {
    start(["SILENCE=1h"])
    site.bring_alive("oslo")
    site.make_quiet("oslo", 60)
    id = site.snapshot().header("id")
    set_disk_fault(:full)
    wait(10m)
    set_disk_fault(:ok)
    is_removed = each(true, false)
    _ = if is_removed { site.admin.delete("/peers/oslo") } else { site.make_quiet("oslo", 600) }

    events = site.admin.with_header("last-event-id", id).stream("/board").read_for(2m)
    expect events.map(event => words(event))
      == ["not quiet", if is_removed { "removed" } else { "quiet" }]
  })
}
