// These tests run the real server on a simulated network, disk and clock.
import server/scenarios { anonymous, as_user, kill, start, stored_rows }

test "a keepalive adds its peer, which survives a crash" with scenarios {
  scenarios.run(main, () => {
    joined = anonymous().post("/join", "name=ann&password=ann+password", :form)
    expect as_user("ann").with_login(joined).post("/keepalives", `{"peer":"oslo"}`).status() == 204

    kill()
    start([])
    expect stored_rows("peers").size == 1
  })
}
