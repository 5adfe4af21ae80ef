import server/scenarios { kill, start, stored_rows }
import ./scenes { logged_in, with_server }

with scenarios

test "a keepalive adds its peer, which survives a crash" {
  with_server(() => {
    collector = scenes.new_collector(logged_in("admin"))
    expect collector.post("/keepalives", `{"peer":"oslo"}`).status() == 204

    kill()
    start([])
    expect stored_rows("peers").size == 1
  })
}
