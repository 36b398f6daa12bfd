// Has every host of the largest fleet fail in the built server, which is killed on the way.
import client
import json
import tasks
import web
import ./reading { count_offers, history, results, show }
import ./service { check, report }
import ./set_ups

fn resume(manager: web.Client, id: Str, accepts: Bool) -> Int? {
  body = json.object().put("reason", "known").put("accept_failures", accepts).finish()
  manager.send("/rollouts/{id}/resume", web.Request { method: "POST", body: :json(body) }).status()
}

// Each ring has a limit, which the first ring's last host breaks.
pub fn run(ring_count: Size, name_size: Size) {
  wide_hosts = set_ups.first_ring_size(ring_count)
  with Http = client.new_pool() {
    var server = service.start()
    fleet = set_ups.largest_fleet(ring_count, name_size, max_failures: wide_hosts - 1)
    agents = fleet.first_agents
    manager = service.add_manager()
    id = service.roll_out(manager, "KB1")

    _ = tasks.map(agents[1..], 32, token => report(token, id, "failed"))
    check(count_offers(agents[0]) == 1, "the patch is on offer at its limit")
    report(agents[0], id, "failed")
    check(count_offers(agents[0]) == 0, "one more failure halts it at once")
    service.crash(edit server)
    check(show(manager, id).status == "halted", "it's still halted")

    check(resume(manager, id, accepts: false) == some(409), "a plain resumption is refused")
    check(resume(manager, id, accepts: true) == some(200), "the failures can be accepted")
    entries = history(manager, id)
    check(entries.filter_map(it => it.new_failures) == [wide_hosts], "the halt has them all")
    check(entries.filter_map(it => it.accepted_failures) == [wide_hosts], "so has the resumption")
    check(show(manager, id).rings[0].new_failures == some(0), "none is new")

    failed = results(manager, id, standing: "failed", ring: fleet.rings[0])
    check(failed.count(it => it.accepted) == wide_hosts, "the results have each")
    silent = results(manager, id, standing: "silent", ring: fleet.rings[0])
    check(silent.is_empty(), "a filter can pass over them all")
    service.stop(server)
  }
}
