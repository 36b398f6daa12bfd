// Enrolls and renames a host in the built server while it has as many rollouts, and as many rings,
// as it allows, and then ends the tokens that have the most saved under them.
import client
import web
import ./support/reading { count_offers }
import ./support/service { check, enroll }
import ./support/set_ups

fn main() {
  with Http = client.new_pool() {
    server = service.start()
    fleet = set_ups.most_rings()
    _ = set_ups.most_rollouts(service.add_manager())

    check(count_offers(fleet.later_agents[0]) == 0, "the second ring is offered nothing")
    agent = enroll("unnamed", fleet.rings[0])
    check(count_offers(agent) > 100, "a new host is offered the patches")
    service.rename("unnamed", "renamed")
    check(count_offers(agent) > 100, "it still is once it's renamed")

    admin = service.admin()
    _ = admin.request("/hosts/renamed/token", web.Request { method: "POST" })
    _ = admin.request("/hosts/renamed", web.Request { method: "DELETE" })
    _ = admin.request("/people/rita", web.Request { method: "DELETE" })
    service.stop(server)
  }
}
