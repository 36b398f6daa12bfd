// Renames each host of the largest fleet during a rollout in the built server, to the longest name
// and into the opposite order, and then kills it.
import client
import tasks
import ./support/reading { count_offers, host_names, results }
import ./support/service { check, enroll, rename, report }

const fleet_size = 50_000

fn main() {
  with Http = client.new_pool() {
    var server = service.start()
    service.arrange(["fleet"])
    agents = tasks.map_index(fleet_size, 32, i => enroll("host-{i}", "fleet"))
    manager = service.add_manager()
    id = service.roll_out(manager, "KB1")
    report(agents[0], id, "failed")

    names = List.filled_by(fleet_size, i => i.zero_pad(5).pad_start(253, 'x'))
    _ = tasks.map_index(fleet_size, 32, i => rename("host-{i}", names[fleet_size - 1 - i]))
    service.crash(edit server)
    check(count_offers(agents[0]) == 1, "an agent carries on")

    check(host_names(manager) == names, "the list of hosts has each new name, in order")
    check(results(manager, id).map(it => copy it.host) == names, "so do the results")
    failed = results(manager, id, standing: "failed").map(it => copy it.host)
    check(failed == names.last_items(1), "a filter can pass over all but the last")
    service.stop(server)
  }
}
