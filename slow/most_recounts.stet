// Enrolls a host that changes why each of the most and largest rollouts is held. On a development
// build it takes over a minute, so the gate doesn't run it. After `stet build`, run it by:
//
//     export PROGRAM=tmp/main DATA=$(mktemp -d) PORT=8391 URL=http://127.0.0.1:8391
//     stet run slow/most_recounts.stet
import client
import exec
import json { Json }
import tasks
import web
import ../test/support/service { check, enroll, report }

data Entry is Json { because: Text = "" }
data History is Json { items: List<Entry> }

fn await_hold(manager: web.Client, id: Str, because: Str) {
  deadline = Clock.monotonic() + 120s
  while manager.get_json<History>("/rollouts/{id}/history").items.last()?.because != some(because) {
    check(Clock.monotonic() < deadline, "the history comes to have the reason for the hold")
    _ = tasks.sleep(200ms)
  }
}

fn main() {
  with Http = client.new_pool() {
    server = service.start()
    rings = List.filled_by(100, i => "{i}".pad_end(253, 'x'))
    service.arrange(rings)
    agents = List.filled_by(rings.size, i => enroll("host-{i}", rings[i]))
    manager = service.add_manager()

    // One failure is too many for a first ring of nine hosts, but not for one of ten.
    first_ring = [copy agents[0]] + List.filled_by(8, i => enroll("first-{i}", rings[0]))
    ids = tasks.map_index(5_000, 8, i => service.roll_out(manager, "KB{i}"))
    _ = tasks.map_index(5_000, 8, i => report(first_ring[i % 9], ids[i], "failed"))
    for id in ids { await_hold(manager, id, "too_many_failures") }

    _ = enroll("newcomer", rings[0])
    for id in ids { await_hold(manager, id, "awaiting_reports") }
    check(exec.stop(server, :term, 30s) is :exited(0), "the server stops cleanly")
  }
}
