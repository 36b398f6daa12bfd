// Takes a patch through the largest fleet that the built server allows, and kills it on the way.
import client
import exec
import json { Json }
import tasks
import web
import ./service { check, count_offers, enroll, report }

data Shown is Json { ring: Text }

// Each ring but the first has one host.
pub fn run(ring_count: Size, name_size: Size) {
  wide_hosts = Size(50_000 - (ring_count - 1))
  needed = (wide_hosts * 90).ceil_div(100)
  with Http = client.new_pool() {
    var server = service.start()
    rings = List.filled_by(ring_count, i => "{i}".pad_start(name_size, 'x'))
    service.arrange(rings)
    agents = tasks.map_index(wide_hosts, 32, i => enroll("{i}".pad_start(name_size, 'x'), rings[0]))
    next_agent = enroll("next", rings[1])
    for i in 2..rings.size { _ = enroll("later-{i}", rings[i]) }
    manager = service.add_manager()
    id = service.roll_out(manager, "KB1")

    _ = tasks.map(agents[..needed], 32, token => report(token, id, "succeeded"))
    _ = tasks.sleep(1s)  // the soak
    _ = tasks.map(agents[1..needed], 32, token => report(token, id, "succeeded"))
    _ = exec.stop(server, :kill, 0s)
    server = service.start()
    check(count_offers(next_agent) == 0, "the next ring is closed, with one success too few")

    report(agents[0], id, "succeeded")
    deadline = Clock.monotonic() + 60s
    while manager.get_json<Shown>("/rollouts/{id}").ring == rings[0] {
      check(Clock.monotonic() < deadline, "the patch advances")
      _ = tasks.sleep(200ms)
    }

    check(count_offers(next_agent) == 1, "the next ring is offered the patch")
    report(agents[0], id, "failed")
    check(count_offers(next_agent) == 0, "a late failure closes the next ring at once")
    check(exec.stop(server, :term, 30s) is :exited(0), "the server stops cleanly")
  }
}
