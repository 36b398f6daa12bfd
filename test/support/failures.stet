// Has every host of the largest fleet fail in the built server, which is killed on the way.
import client
import exec
import json { Json }
import tasks
import web
import ./service { check, count_offers, enroll, report }

data Ring is Json { new_failures: Int }
data Shown is Json { status: Text, rings: List<Ring> }
data Entry is Json { event: Text, new_failures: Int?, accepted_failures: Int? }
data History is Json { items: List<Entry> }
data HostResult is Json { accepted: Bool = false }
data Results is Json { items: List<HostResult>, next: Text? }

fn resume(manager: web.Client, id: Str, accepts: Bool) -> Int? {
  body = json.object().put("reason", "known").put("accept_failures", accepts).finish()
  manager.send("/rollouts/{id}/resume", web.Request { method: "POST", body: :json(body) }).status()
}

fn count_accepted(manager: web.Client, id: Str, ring: Str, standing: Str) -> Int {
  var count = 0, from = ""
  loop {
    page = manager.get_json<Results>(
      "/rollouts/{id}/results?ring={ring}&standing={standing}&limit=1000&from={from}"
    )
    count += page.items.count(item => item.accepted)
    from = page.next else return count
  }
}

// Each ring but the first has one host, and each has a limit that the first ring's last host
// breaks.
pub fn run(ring_count: Size, name_size: Size) {
  wide_hosts = Size(50_000 - (ring_count - 1))
  with Http = client.new_pool() {
    var server = service.start()
    rings = List.filled_by(ring_count, i => "{i}".pad_start(name_size, 'x'))
    service.arrange(rings, max_failures: wide_hosts - 1)
    agents = tasks.map_index(wide_hosts, 32, i => enroll("{i}".pad_start(name_size, 'x'), rings[0]))
    for i in 1..rings.size { _ = enroll("later-{i}", rings[i]) }
    manager = service.add_manager()
    id = service.roll_out(manager, "KB1")

    _ = tasks.map(agents[1..], 32, token => report(token, id, "failed"))
    check(count_offers(agents[0]) == 1, "the patch is on offer at its limit")
    report(agents[0], id, "failed")
    check(count_offers(agents[0]) == 0, "one more failure halts it at once")
    _ = exec.stop(server, :kill, 0s)
    server = service.start()
    check(manager.get_json<Shown>("/rollouts/{id}").status == "halted", "it's still halted")

    check(resume(manager, id, accepts: false) == some(409), "a plain resumption is refused")
    check(resume(manager, id, accepts: true) == some(200), "the failures can be accepted")
    entries = manager.get_json<History>("/rollouts/{id}/history").items
    check(entries.filter_map(it => it.new_failures) == [wide_hosts], "the halt has them all")
    check(entries.filter_map(it => it.accepted_failures) == [wide_hosts], "so has the resumption")
    check(manager.get_json<Shown>("/rollouts/{id}").rings[0].new_failures == 0, "none is new")

    check(count_accepted(manager, id, rings[0], "failed") == wide_hosts, "the results have each")
    check(count_accepted(manager, id, rings[0], "silent") == 0, "a filter can pass over them all")
    check(exec.stop(server, :term, 30s) is :exited(0), "the server stops cleanly")
  }
}
