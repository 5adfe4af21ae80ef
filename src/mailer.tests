import server/scenarios { becomes_true, power_loss, set_peer, start, wait }
import ./scenes { Site, with_site }

with scenarios

test "the on-call operator gets one mail as each outage begins, and one as it ends" {
  with_site(site => {
    for earlier in [0, 2] {
      site.bring_alive("oslo")
      wait(184s)
      expect site.mails().size == earlier
      wait(2s)
      expect site.mails().size == earlier + 1
      wait(180.5s)
      expect site.mails().size == earlier + 1
    }

    expect site.subjects() == ["Peer oslo is down", "Peer oslo is back", "Peer oslo is down"]
    expect site.mails()[1].contains("after 181 s")
    expect site.mails()[0].contains("declared down at 2027-03-01T09:03:")
    expect site.mails()[0].contains("Last heard from: 2027-03-01T09:00:")
  })
}

test "a peer that answers probes but drops its challenges is reported, once" {
  with_site(site => {
    site.bring_alive("oslo")
    wait(31s)
    for _ in 0..100 {
      expect site.answer_probe("oslo").text_at("status") == "half-open"
      wait(1s)
    }

    expect site.mails().size == 1
  })
}

test "the mail outlasts a relay that's away or refuses it, and a power failure" {
  with_site(site => {
    set_peer("smtp", each(:down, :status(550)))
    site.keepalive("oslo")
    wait(3m)
    power_loss()
    start([])
    tries = site.mails().size
    set_peer("smtp", :ok)
    expect becomes_true(6m, () => site.mails().size == tries + 1)
  })
}

test "a second outage gets its own mail, though the first one's is still waiting" {
  with_site(site => {
    set_peer("smtp", :down)
    for _ in 0..2 {
      site.bring_alive("oslo")
      wait(250s)
    }

    set_peer("smtp", :ok)
    expect becomes_true(6m, () => site.mails().size == 3)
    expect site.subjects() == ["Peer oslo is down", "Peer oslo is back", "Peer oslo is down"]
    expect Set.of(site.mails().map(mail => mail.header("message-id"))).size == 3
    wait(1s)
    expect scenarios.stored_rows("news.items").is_empty()
  })
}

test "mail goes through a relay that needs a login" {
  with_site(site => {
    start(["SMTP_LOGIN=board:secret@{scenarios.mail_relay_address("smtp").cut_last(':').0}"])
    site.keepalive("oslo")
    wait(82s)
    expect site.mails().size == 1
  })
}

// Plays a relay on port 2525 that doesn't offer STARTTLS, while oslo goes down. Returns all that
// the board says to it.
fn said_to_plain_relay(site: Site) -> Text {
  scenarios.listen_at("relay", 2525)
  site.keepalive("oslo")
  wait(81s)

  var said = ""
  for line in ["220 relay", "250 relay", "250 sender", "250 recipient", "354 go on", "250 queued"] {
    for reply in scenarios.write("relay", "{line}\r\n", 1s) { said.add(reply.body) }
  }

  said
}

test "mail goes through a relay on this machine that has no STARTTLS" {
  with_site(site => {
    start(["SMTP={each("127.0.0.1", "localhost")}:2525"])
    expect said_to_plain_relay(site).contains("Subject: Peer oslo is down")
  })
}

test "no mail goes in the clear to another machine, or with a login" {
  settings: List<Text> = each(["SMTP=192.0.2.1:2525"], ["SMTP=127.0.0.1:2525", scenes.relay_login])
  with_site(site => {
    start(settings)
    said = said_to_plain_relay(site)
    expect said.starts_with("EHLO") and not said.contains("AUTH") and not said.contains("MAIL FROM")
  })
}

test "an operator can see that mail isn't going out, and why" {
  with_site(site => {
    start(["SMTP=192.0.2.1:2525"])
    _ = said_to_plain_relay(site)
    unsent = site.admin.get("/mail")
    expect unsent.int_at("waiting") == 1 and unsent.text_at("failing.0.peer") == "oslo"
    expect unsent.text_at("failing.0.error").contains("the relay")
    for outsider in [site.collector, scenarios.anonymous()] {
      expect outsider.get("/mail").status() == 401
    }

    start(["SMTP={scenarios.mail_relay_address("smtp")}"])
    expect becomes_true(
      2m,
      () => site.admin.get("/mail").body == `{"waiting":0,"failing":[],"gathered":0}`,
    )
    expect site.mails().size == 1
  })
}
