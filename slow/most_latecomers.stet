// Takes a patch back to a ring that nearly the whole of the largest fleet joined after it passed.
// On a development build it takes over a minute, so run it by hand, as most_recounts.stet says.
import client
import exec
import json { Json }
import tasks
import web
import ../test/support/service { check, enroll, report }

data Tally is Json { hosts: Int }
data Ring is Json { tally: Tally }
data Shown is Json { rings: List<Ring> }

fn main() {
  with Http = client.new_pool() {
    server = service.start()
    service.arrange(["test", "fleet"])
    (first, last) = (enroll("first", "test"), enroll("last", "fleet"))
    manager = service.add_manager()
    id = service.roll_out(manager, "KB1")
    for _ in 0..2 {
      report(first, id, "succeeded")
      _ = tasks.sleep(2s)
    }

    check(service.count_offers(last) == 1, "the first ring has passed")
    _ = tasks.map_index(49_998, 32, i => {
      report(enroll("{i}".pad_start(253, 'x'), "test"), id, "succeeded")
    })

    report(first, id, "failed")
    deadline = Clock.monotonic() + 120s
    while manager.get_json<Shown>("/rollouts/{id}").rings[0].tally.hosts != 49_999 {
      check(Clock.monotonic() < deadline, "each latecomer comes to count")
      _ = tasks.sleep(1s)
    }

    check(exec.stop(server, :term, 30s) is :exited(0), "the server stops cleanly")
  }
}
