// Moves a host that has reported, without counting, on each of the most and largest rollouts. On a
// development build it takes over a minute, so run it by hand, as most_recounts.stet says.
import client
import exec
import json { Json }
import tasks
import web
import ../test/support/service { check, enroll, report }

data Entry is Json { event: Text, because: Text = "" }
data History is Json { items: List<Entry> }

fn await_history(manager: web.Client, id: Str, is_awaited: fn(Entry) -> Bool) {
  deadline = Clock.monotonic() + 120s
  while not manager.get_json<History>("/rollouts/{id}/history").items.any(is_awaited) {
    check(Clock.monotonic() < deadline, "the history comes to have the entry")
    _ = tasks.sleep(200ms)
  }
}

// A host may send only 600 reports a minute, and a restart is quicker than waiting.
fn report_on_each(edit server: exec.Child, agent: Str, ids: [Text], outcome: Str) {
  for batch in ids.chunks(600) {
    _ = tasks.map(batch, 8, id => report(agent, id, outcome))
    check(exec.stop(server, :term, 30s) is :exited(0), "the server stops cleanly")
    server = service.start()
  }
}

fn main() { run(max_failures: none) }

pub fn run(max_failures: Int?) {
  with Http = client.new_pool() {
    var server = service.start()
    rings = List.filled_by(100, i => "{i}".pad_end(253, 'x'))
    service.arrange(rings, max_failures)
    agents = List.filled_by(rings.size, i => enroll("host-{i}", rings[i]))
    manager = service.add_manager()
    ids = tasks.map_index(5_000, 8, i => service.roll_out(manager, "KB{i}"))
    for _ in 0..2 { report_on_each(edit server, agents[0], ids, "succeeded") }
    for id in ids {
      await_history(manager, id, entry => entry.event == "advanced")
    }

    name = "x".repeat(253)
    report_on_each(edit server, enroll(name, rings[0]), ids, "failed")
    body = json.object().put("ring", rings[1]).finish()
    _ = service.admin()
      .request("/hosts/{name}/ring", web.Request { method: "PUT", body: :json(body) })
    for id in ids {
      await_history(manager, id, entry => {
        if max_failures is none {
          entry.because == "too_many_failures"
        } else {
          entry.event == "halted"
        }
      })
    }

    check(exec.stop(server, :term, 30s) is :exited(0), "the server stops cleanly")
  }
}
