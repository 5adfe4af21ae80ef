import json
import tasks
import server/scenarios { kill, start, wait }
import ./scenes { with_site }

with scenarios

test "keepalives keep a peer alive, and it's never probed" {
  with_site(site => {
    site.bring_alive("oslo")
    for _ in 0..5 {
      wait(29s)
      expect site.keepalive("oslo").text_at("status") == "alive"
    }

    expect site.sent("oslo", "probe").is_empty()
  })
}

test "only the token of the peer's own latest challenge revives it" {
  with_site(site => {
    used = site.get_challenged("oslo")
    expect site.echo("oslo", used).status() == 200
    wait(31s)
    expect site.echo("oslo", used).status() == 409

    lapsed = site.get_challenged("oslo")
    wait(6s)
    expect site.echo("oslo", lapsed).status() == 409

    (latest, others) = (site.get_challenged("oslo"), site.get_challenged("lima"))
    for token in [used, lapsed, others] { expect site.echo("oslo", token).status() == 409 }
    expect site.echo("oslo", "no token").status() == 400
    expect site.echo("nowhere", latest).status() == 404
    expect site.status("oslo") == "half-open"
    expect site.echo("oslo", latest).text_at("status") == "alive"
  })
}

test "an open challenge outlasts a restart" {
  with_site(site => {
    token = site.get_challenged("oslo")
    kill()
    start([])
    expect site.echo("oslo", token).text_at("status") == "alive"
  })
}

test "a token goes to the collector's address and nowhere else" {
  with_site(site => {
    token = site.get_challenged("oslo")
    for reply in [site.keepalive("oslo"), site.admin.get("/peers"), site.echo("lima", token)] {
      expect not reply.contains(token)
    }

    expect site.since.places_reached(token) == [:peer("collector")]
  })
}

test "reports at the same time lead to one challenge, and its token works once" {
  with_site(site => {
    statuses = simulate(only: [], () => {
      _ = tasks.map_index(3, _ => site.keepalive("oslo"))
      wait(100ms)
      token = site.sent("oslo", "challenge")[0].text_at("token")
      tasks.map_index(2, _ => site.echo("oslo", token).status())
    })

    expect statuses.sorted() == [200, 409]
    expect site.sent("oslo", "challenge").size == 1 and site.status("oslo") == "alive"
  })
}

test "a report leaves nothing stored for its idempotency key" {
  with_site(site => {
    token = site.get_challenged("oslo")
    (path, body) = each(
      ("/keepalives", json.object().put("peer", "oslo").finish()),
      ("/probe-answers", json.object().put("peer", "oslo").finish()),
      ("/echoes", json.object().put("peer", "oslo").put("token", token).finish()),
    )

    keyed = site.collector.with_header("idempotency-key", "the only key")
    expect keyed.post(path, body).status() == 200

    // A key that had been kept would be refused for a different request.
    expect keyed.post("/keepalives", `{"peer":"lima"}`).status() == 200
  })
}
