// Removes a release manager who has used as many idempotency keys as the built server keeps for one
// caller, and gives their name to someone else.
import client
import json
import tasks
import web
import ./support/service { check }

fn add_patch(manager: web.Client, name: Str, key: Int) -> Int? {
  manager.send("/patches", web.Request {
    method: "POST",
    body: :json(json.object().put("name", name).put("artifact", "a".repeat(2_000)).finish()),
    headers: [("idempotency-key", "{key}".pad_end(200, 'k'))],
  }).status()
}

fn main() {
  with Http = client.new_pool() {
    server = service.start()
    manager = service.add_manager()

    // That leaves room for one more patch.
    statuses = tasks.map_index(99_999, 32, i => add_patch(manager, "KB{i}", key: i))
    check(statuses.all(status => status == some(201)), "each patch is added")

    removal = service.admin().send("/people/rita", web.Request { method: "DELETE" })
    check(removal.status() == some(204), "the manager is removed")
    check(add_patch(manager, "last", key: 0) == some(401), "their token has ended")

    successor = service.add_manager()
    check(add_patch(successor, "last", key: 99_998) == some(201), "the next rita has no old keys")
    service.stop(server)
  }
}
