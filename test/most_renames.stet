// Renames each host of the largest fleet during a rollout in the built server, to the longest name
// and into the opposite order, and then kills it.
import client
import exec
import json { Json }
import tasks
import web
import ./support/service { check, count_offers, enroll, rename, report }

const fleet_size = 50_000

data Listed is Json { name: Text?, host: Text? }
data Page is Json { items: List<Listed>, next: Text? }

// Returns the hosts on each page of a list.
fn names_in<E>(read_page: fn(Str) -> Page fails E) -> List<Text> {
  var names = List<Text>(), from = ""
  loop {
    page = read_page(from)
    names += page.items.filter_map(item => item.name else item.host)
    from = page.next else return names
  }
}

fn main() {
  with Http = client.new_pool() {
    var server = service.start()
    service.arrange(["fleet"])
    agents = tasks.map_index(fleet_size, 32, i => enroll("host-{i}", "fleet"))
    manager = service.add_manager()
    id = service.roll_out(manager, "KB1")
    report(agents[0], id, "failed")

    names = List.filled_by(fleet_size, i => i.zero_pad(5).pad_start(253, 'x'))
    _ = tasks.map_index(fleet_size, 32, i => rename("host-{i}", names[fleet_size - 1 - i]))
    _ = exec.stop(server, :kill, 0s)
    server = service.start()
    check(count_offers(agents[0]) == 1, "an agent carries on")

    hosts = names_in(from => manager.get_json<Page>("/hosts?limit=1000&from={from}"))
    check(hosts == names, "the list of hosts has each new name, in order")
    results =
      names_in(from => manager.get_json<Page>("/rollouts/{id}/results?limit=1000&from={from}"))
    check(results == names, "so do the results")
    failed =
      names_in(from => manager.get_json<Page>("/rollouts/{id}/results?standing=failed&from={from}"))
    check(failed == names.last_items(1), "a filter can pass over all but the last")
    check(exec.stop(server, :term, 30s) is :exited(0), "the server stops cleanly")
  }
}
