// Moves a host that has failed, without counting, on each of the most and largest rollouts. It then
// counts in their open ring, which holds each of them, or halts it if the ring has a limit.
import client
import exec
import tasks
import web
import ./reading { history, Entry }
import ./service { enroll, report, wait_until }
import ./set_ups

fn await_history(manager: web.Client, id: Str, is_awaited: fn(Entry) -> Bool) {
  wait_until("the history comes to have the entry", () => history(manager, id).any(is_awaited))
}

// A host may send only 600 reports a minute, and a restart is quicker than waiting.
fn report_on_each(edit server: exec.Child, agent: Str, ids: [Text], outcome: Str) {
  for batch in ids.chunks(600) {
    _ = tasks.map(batch, 8, id => report(agent, id, outcome))
    service.stop(server)
    server = service.start()
  }
}

pub fn run(max_failures: Int?) {
  with Http = client.new_pool() {
    var server = service.start()
    fleet = set_ups.most_rings(max_failures: max_failures)
    manager = service.add_manager()
    ids = set_ups.most_rollouts(manager)
    for _ in 0..2 {
      report_on_each(edit server, fleet.first_agents[0], ids, "succeeded")
    }

    for id in ids {
      await_history(manager, id, entry => entry.event == "advanced")
    }

    name = "x".repeat(253)
    report_on_each(edit server, enroll(name, fleet.rings[0]), ids, "failed")
    service.move(name, fleet.rings[1])
    for id in ids {
      await_history(manager, id, entry => {
        if max_failures is none {
          entry.because == some("too_many_failures")
        } else {
          entry.event == "halted"
        }
      })
    }

    service.stop(server)
  }
}
