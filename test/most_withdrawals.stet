// Has each agent of the largest fleet poll the built server, after 4,000 rollouts were withdrawn.
import client
import tasks
import web
import ./support/reading { count_offers, count_rollouts }
import ./support/service { check, enroll }

fn time_calls(agents: [Text], path: Url) -> Duration {
  began = Clock.monotonic()
  _ = tasks.map(agents, 32, token => service.client(token).request(path, web.Request {}))
  Clock.monotonic() - began
}

fn main() {
  with Http = client.new_pool() {
    server = service.start()
    service.arrange(["test", "fleet"])
    var agents: List<Text> = [enroll("a1", "test"), enroll("f1", "fleet")]
    manager = service.add_manager()
    _ = service.roll_out(manager, "KB")
    _ = tasks.map_index(4_000, 8, i => {
      id = service.roll_out(manager, "KB{i}")
      manager.post("/rollouts/{id}/withdraw", :json(`{"reason":"retired"}`))
    })

    agents += tasks.map_index(49_998, 32, i => enroll("host-{i}", "fleet"))
    check(count_offers(agents[0]) == 1, "only the first rollout is offered")
    check(count_rollouts(manager) == 4_001, "each rollout is still listed")

    // The two take turns, so that a busy machine slows both alike.
    var polls = 0s, health_checks = 0s
    for batch in agents.chunks(500) {
      polls += time_calls(batch, "/agent/offers")
      health_checks += time_calls(batch, "/healthz")
    }

    Log.line("the polls took {polls}, and as many health checks {health_checks}")
    check(polls < health_checks * 5, "a poll costs little more than a health check")
    service.stop(server)
  }
}
