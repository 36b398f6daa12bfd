// Takes a patch back to a ring that nearly the whole of the largest fleet joined after it passed.
import client
import tasks
import ../test/support/reading { count_offers, show }
import ../test/support/service { check, enroll, report, wait_until }

fn main() {
  with Http = client.new_pool() {
    server = service.start()
    service.arrange(["test", "fleet"])
    (first, last) = (enroll("first", "test"), enroll("last", "fleet"))
    manager = service.add_manager()
    id = service.roll_out(manager, "KB1")
    for _ in 0..2 {
      report(first, id, "succeeded")
      _ = tasks.sleep(2s)
    }

    check(count_offers(last) == 1, "the first ring has passed")
    _ = tasks.map_index(49_998, 32, i => {
      report(enroll("{i}".pad_start(253, 'x'), "test"), id, "succeeded")
    })

    report(first, id, "failed")
    wait_until(
      "each host comes to count",
      period: 1s,
      () => show(manager, id).rings[0].tally.hosts == 49_999,
    )
    service.stop(server)
  }
}
