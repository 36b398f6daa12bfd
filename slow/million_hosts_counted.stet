// Rebuilds a desktop under a new name until a rollout counts a million hosts, and then takes the
// patch through that ring.
import client
import tasks
import web
import ../test/support/reading { count_offers, show, Tally }
import ../test/support/service { check, enroll, report, wait_until }

fn main() {
  with Http = client.new_pool() {
    server = service.start()
    service.arrange(["test", "fleet"], soak_seconds: 0, quota_percent: 100)
    first = enroll("a1", "test")
    silent = tasks.map_index(45_000, 32, i => enroll("silent-{i}", "fleet"))
    manager = service.add_manager()
    id = service.roll_out(manager, "KB1")
    report(first, id, "succeeded")
    wait_until("the first ring passes", () => count_offers(silent[0]) > 0)

    for (rebuilt, soaked) in [(450_000, 450_000), (505_000, 955_000)] {
      _ = tasks.map_index(Size(rebuilt), 32, i => {
        name = "desktop-{soaked}-{i}"
        report(enroll(name, "fleet"), id, "succeeded")
        _ = service.admin().request("/hosts/{name}", web.Request { method: "DELETE" })
      })

      tally = show(manager, id).rings[1].tally
      check(tally == Tally { hosts: soaked + 45_000, soaked, silent: 45_000 }, "each is counted")
    }

    _ = tasks.map(silent, 32, token => report(token, id, "succeeded"))
    wait_until("the patch advances", period: 1s, () => show(manager, id).is_complete)
    service.stop(server)
  }
}
