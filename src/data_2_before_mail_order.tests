// Starts the board on a data folder that was written before mail went in order. It has two admins
// of the same role, and three mails about oslo that the relay had deferred.
import server/scenarios { wait }
import ./scenes

with scenarios

const saved = embed "data_2_before_mail_order/"

test "the mail that was waiting goes in order, and each has the Message-ID that it had" {
  scenes.with_site_on(saved, site => {
    wait(5s)
    expect site.subjects() == ["Peer oslo is down", "Peer oslo is back", "Peer oslo is down"]
    expect site.mails().map(mail => mail.header("message-id")) == [
      "<df7d19b0d226a72efb76c1f9bd10e8e9@example.com>",
      "<faa4e86af475b64dde943a5e1053dc90@example.com>",
      "<62f634180414dd444e79605a8b7148ef@example.com>",
    ]

    expect site.admin.get("/mail").int_at("waiting") == 0
  })
}

test "a new admin can remove both of the earlier ones" {
  scenes.with_site_on(saved, site => {
    for _ in 0..2 {
      earlier = site.admin.get("/operators").text_at("operators.0.id")
      expect site.admin.delete("/operators/{earlier}").status() == 204
    }
  })
}
