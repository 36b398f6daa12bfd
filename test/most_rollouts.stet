// Enrolls and renames a host in the built server while it has as many rollouts, and as many rings,
// as it allows, and then ends the tokens that have the most saved under them.
import client
import exec
import tasks
import web
import ./support/service { check, count_offers, enroll }

fn main() {
  with Http = client.new_pool() {
    server = service.start()
    rings = List.filled_by(100, i => "{i}".pad_end(253, 'x'))
    service.arrange(rings)
    agents = List.filled_by(rings.size, i => enroll("host-{i}", rings[i]))
    manager = service.add_manager()
    _ = tasks.map_index(5_000, 8, i => service.roll_out(manager, "KB{i}"))

    check(count_offers(agents[1]) == 0, "the second ring is offered nothing")
    newcomer = enroll("unnamed", rings[0])
    check(count_offers(newcomer) > 100, "a new host is offered the patches")
    service.rename("unnamed", "newcomer")
    check(count_offers(newcomer) > 100, "it still is once it's renamed")

    admin = service.admin()
    _ = admin.request("/hosts/newcomer/token", web.Request { method: "POST" })
    _ = admin.request("/hosts/newcomer", web.Request { method: "DELETE" })
    _ = admin.request("/people/rita", web.Request { method: "DELETE" })
    check(exec.stop(server, :term, 30s) is :exited(0), "the server stops cleanly")
  }
}
