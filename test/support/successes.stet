// Takes a patch through the largest fleet that the built server allows, and kills it on the way.
import client
import tasks
import ./reading { count_offers, show }
import ./service { check, report, wait_until }
import ./set_ups

pub fn run(ring_count: Size, name_size: Size) {
  with Http = client.new_pool() {
    var server = service.start()
    fleet = set_ups.largest_fleet(ring_count, name_size)
    (agents, next_agent) = (fleet.first_agents, fleet.later_agents[0])
    needed = (agents.size * 90).ceil_div(100)
    manager = service.add_manager()
    id = service.roll_out(manager, "KB1")

    _ = tasks.map(agents[..needed], 32, token => report(token, id, "succeeded"))
    _ = tasks.sleep(1s)  // the soak
    _ = tasks.map(agents[1..needed], 32, token => report(token, id, "succeeded"))
    service.crash(edit server)
    check(count_offers(next_agent) == 0, "the next ring is closed, with one success too few")

    report(agents[0], id, "succeeded")
    wait_until(
      "the patch advances",
      limit: 60s,
      () => show(manager, id).ring == some(fleet.rings[1]),
    )
    check(count_offers(next_agent) == 1, "the next ring is offered the patch")
    report(agents[0], id, "failed")
    check(count_offers(next_agent) == 0, "a late failure closes the next ring at once")
    service.stop(server)
  }
}
