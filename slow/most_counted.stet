// Rebuilds a desktop under a new name until a rollout counts a million hosts, and then takes the
// patch through that ring. It takes about ten minutes, so run it by hand, as most_recounts.stet
// says.
import client
import exec
import json { Json }
import tasks
import web
import ../test/support/service { check, enroll, report }

data Tally is Json { hosts: Int, soaked: Int, silent: Int }
data Ring is Json { tally: Tally }
data Shown is Json { is_complete: Bool, rings: List<Ring> }

const rings = `{"rings":[{"name":"test","soak_seconds":0,"quota_percent":100},{"name":"fleet","soak_seconds":0,"quota_percent":100}]}`

fn main() {
  with Http = client.new_pool() {
    server = service.start()
    _ = service.admin().request("/rings", web.Request { method: "PUT", body: :json(rings) })
    first = enroll("a1", "test")
    silent = tasks.map_index(45_000, 32, i => enroll("silent-{i}", "fleet"))
    manager = service.add_manager()
    id = service.roll_out(manager, "KB1")
    report(first, id, "succeeded")
    while service.count_offers(silent[0]) == 0 { _ = tasks.sleep(1s) }

    for (rebuilt, soaked) in [(450_000, 450_000), (505_000, 955_000)] {
      _ = tasks.map_index(Size(rebuilt), 32, i => {
        name = "desktop-{soaked}-{i}"
        report(enroll(name, "fleet"), id, "succeeded")
        _ = service.admin().request("/hosts/{name}", web.Request { method: "DELETE" })
      })

      tally = manager.get_json<Shown>("/rollouts/{id}").rings[1].tally
      check(tally == Tally { hosts: soaked + 45_000, soaked, silent: 45_000 }, "each is counted")
    }

    _ = tasks.map(silent, 32, token => report(token, id, "succeeded"))
    deadline = Clock.monotonic() + 120s
    while not manager.get_json<Shown>("/rollouts/{id}").is_complete {
      check(Clock.monotonic() < deadline, "the patch advances")
      _ = tasks.sleep(1s)
    }

    check(exec.stop(server, :term, 30s) is :exited(0), "the server stops cleanly")
  }
}
