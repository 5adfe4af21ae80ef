import server/scenarios { kill, run_command, start, wait }
import ./scenes { with_server, with_site }

with scenarios

test "the settings change each timing" {
  with_site(site => {
    start(["SILENCE=10s", "FIRST_WAIT=2s", "MAX_WAIT=3s", "MAX_MISSES=2"])
    site.bring_alive("oslo")
    wait(9.5s)
    for (probes, status) in [
      (0, "alive"),
      (1, "suspect"),
      (2, "suspect"),
      (2, "suspect"),
      (3, "down"),
    ] {
      expect site.sent("oslo", "probe").size == probes and site.status("oslo") == status
      wait(1.5s)
    }
  })
}

test "a setting that makes no sense stops the server from starting" {
  with_server(() => {
    kill()
    bad = each(
      "SILENCE=0s",
      "FIRST_WAIT=6m",
      "MAX_WAIT=400d",
      "MAX_MISSES=0",
      "COLLECTOR_WAIT=0s",
      "COLLECTOR_WAIT=400d",
      "MAIL_EVERY=0s",
      "MAIL_EVERY=400d",
      "ON_CALL=nobody",
    )
    ended = run_command(bad)
    expect ended.exit_code == 2 and ended.stderr.contains(bad.cut('=').0)
  })
}
