// Tests of when the relay is given each mail.
import server/scenarios { set_peer, wait }
import ./relay { Relay, Script, hangs, takes, with_relay }
import ./scenes { clock, wait_until }

with scenarios, Relay = Script()

const down = "Peer oslo is down"

test "a mail that the relay hasn't confirmed in a minute is failing, and is tried again" {
  with_relay(site => {
    Relay.answer_all(hangs)
    site.go_down_at("oslo", clock(0))
    wait_until(clock(0, 59))
    expect site.admin.get("/mail").int_at("failing.size") == 0 and relay.given() == [down]

    Relay.answer_all(takes)
    wait_until(clock(1) + 900ms)
    expect site.admin.get("/mail").text_at("failing.0.peer") == "oslo"
    wait(10s)
    expect relay.given() == [down, down] and Relay.tries()[0].id == Relay.tries()[1].id
    expect site.admin.get("/mail").int_at("waiting") == 0
  })
}
