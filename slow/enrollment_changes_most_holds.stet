// Enrolls a host that changes why each of the most and largest rollouts is held.
import client
import tasks
import web
import ../test/support/reading { history }
import ../test/support/service { enroll, report, wait_until }
import ../test/support/set_ups

fn await_hold(manager: web.Client, id: Str, because: Str) {
  wait_until(
    "the history comes to have the reason for the hold",
    () => history(manager, id).last()?.because == some(because),
  )
}

fn main() {
  with Http = client.new_pool() {
    server = service.start()
    manager = service.add_manager()

    // One failure is too many for a first ring of nine hosts, but not for one of ten.
    fleet = set_ups.most_rings(first_hosts: 9)
    ids = set_ups.most_rollouts(manager)
    _ = tasks.map_index(ids.size, 8, i => report(fleet.first_agents[i % 9], ids[i], "failed"))
    for id in ids { await_hold(manager, id, "too_many_failures") }

    _ = enroll("tenth", fleet.rings[0])
    for id in ids { await_hold(manager, id, "awaiting_reports") }
    service.stop(server)
  }
}
