import tasks
import server/scenarios { last_as_reply, set_peer, wait }
import ./scenes { Site, with_site }

with scenarios

const subject = "The collector is not answering"

fn subjects(site: Site) -> List<Text> { site.mails().map(mail => mail.header("subject")) }

fn bring_many_alive(site: Site, count: Size) {
  _ = tasks.map_index(count, max_tasks: 64, number => site.keepalive("peer-{number}"))
  wait(2s)
  _ = tasks.map(site.since.outgoing_calls("POST /send"), max_tasks: 64, call => {
    sent = last_as_reply([call])
    site.echo(sent.text_at("peer"), sent.text_at("token"))
  })

  expect site.admin.get("/peers").body.count(`"alive"`) == count
}

test "a collector that dies under 5,000 peers is reported within two minutes" {
  set_time_limit(5m)
  with_site(site => {
    bring_many_alive(site, 5_000)
    set_peer("collector", :stall)
    wait(2m)
    expect subjects(site) == [subject]
  })
}
