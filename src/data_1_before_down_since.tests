// Starts the board on a data folder that was written before peers had `down_since`. In it, oslo is
// down and its mail is waiting, lima is half-open, and alta has been removed.
import server/scenarios { becomes_true, checkpoint, kill, start }
import ./scenes { Site }

with scenarios

const saved = embed "data_1_before_down_since/"
const oslo_last_heard = "2027-01-07T14:50:19.768Z"

fn with_old_site(scene: fn(Site)) { scenes.with_site_on(saved, scene) }

test "an outage that was open is dated by when its peer was last heard" {
  with_old_site(site => {
    site.keepalive("oslo")
    kill()
    start([])
    expect site.admin.get("/peers/oslo").text_at("down_since") == oslo_last_heard
    expect site.admin.get("/peers/lima").json_at("down_since") == "null"
  })
}

test "the mail that was waiting is sent, and its outage isn't mailed again" {
  with_old_site(site => {
    expect site.admin.delete("/peers/lima").status() == 204
    scenarios.wait(10m)
    [mail] = site.mails() else panic("there isn't just one mail")
    expect mail.header("subject") == "Peer oslo is down"
    expect mail.contains("declared down at 2027-01-07T14:50:21.787Z")
  })
}

test "a board gets the changes that were saved" {
  with_old_site(site => {
    events = site.admin.with_header("last-event-id", "0").stream("/board").read_for(1s)
    expect events[2].header("event") == "removed" and events[2].text_at("peer") == "alta"
    expect events[4].body
      == `{"peer":"oslo","status":"down","at":"2027-01-07T14:50:21.787Z","down_since":null}`
  })
}

test "an outage that was open counts as mailed, so its end is news" {
  with_old_site(site => {
    site.bring_alive("oslo")
    expect becomes_true(2m, () => site.items().has("oslo back"))
  })
}

test "a peer that was saved before there were checks can be checked" {
  with_old_site(site => {
    scenarios.wait(2s)
    probes = site.sent("oslo", "probe").size
    expect site.check("oslo").text_at("down_since") == oslo_last_heard
    expect becomes_true(1s, () => site.sent("oslo", "probe").size == probes + 1)
  })
}

test "the admin that an earlier build added can be removed by a new one" {
  with_old_site(site => {
    earlier = site.admin.get("/operators").text_at("operators.0.id")
    expect site.admin.delete("/operators/{earlier}").status() == 204
  })
}
