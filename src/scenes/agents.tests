// What agents are offered, and the reports that they send. details.tests has a report's `detail`.
import tasks
import server/scenarios { wait }
import ./support/clients { admin, person, ring }
import ./support/scene { usual_rings, with_rollout }

with scenarios

// ## Offers

test "only the first ring's hosts are offered a new patch, or may report on it" {
  with_rollout(usual_rings(), scene => {
    offers = scene.agent("t1").get("/agent/offers")
    expect offers.text_at("items.0.rollout") == scene.id
    expect offers.text_at("items.0.artifact") == "KB1.deb"
    expect offers.int_at("items.0.stale_after_seconds") == 86_400
    expect scene.action("t1") == "install" and scene.action("p1") == ""
    expect scene.report("p1").text_at("error") == "ring_not_open"
  })
}

test "an offer says when a success goes stale only while the patch is in its host's ring" {
  with_rollout([ring("test", ["a1", "a2"], quota: 50), ring("fleet", ["f1"])], scene => {
    field = "items.0.stale_after_seconds"
    expect scene.agent("a2").get("/agent/offers").int_at(field) == 86_400

    scene.succeed(["a1"])
    expect scene.action("a2") == "install"
    expect not scene.agent("a2").get("/agent/offers").contains("stale_after_seconds")
    expect scene.agent("f1").get("/agent/offers").int_at(field) == 86_400
  })
}

test "offers come a page at a time, oldest first, and only from the rollouts that are running" {
  with_rollout(usual_rings(), first => {
    scenes = List.filled_by(5, i => first.started("KB{i + 2}"))
    for (i, verb) in [(0, "withdraw"), (1, "pause"), (2, "pause"), (2, "resume"), (4, "withdraw")] {
      expect scenes[i].steer(verb).status() == 200
    }

    page = first.agent("t1").get("/agent/offers?limit=2")
    last = first.agent("t1").get("/agent/offers?limit=2&from={page.text_at("next")}")
    expect page.text_at("items.0.patch") == "KB1" and page.text_at("items.1.patch") == "KB4"
    expect last.int_at("items.size") == 1 and last.text_at("items.0.patch") == "KB5"
    expect last.json_at("next") == "null"
  })
}

// ## Reports

test "a host counts once, by its latest report" {
  with_rollout(usual_rings(), scene => {
    for _ in 0..3 { expect scene.report("t1").status() == 204 }
    expect scene.show().int_at("rings.0.tally.soaking") == 1 and scene.action("t1") == "confirm"

    _ = scene.report("t1", "failed")
    expect scene.show().json_at("rings.0.tally")
      == `{"hosts":3,"needed":2,"soaked":0,"soaking":0,"unconfirmed":0,"stale":0,"failed":1,"silent":2}`
    expect scene.action("t1") == "retry"
  })
}

test "an idempotency key has no effect on a report" {
  with_rollout([ring("test", ["a1"]), ring("fleet", ["f1"])], first => {
    var scene = copy first
    scene.agents["a1"] = first.agent("a1").with_header("idempotency-key", "the-same")
    scene.succeed(["a1"])
    expect scene.ring() == "fleet"
    scene.fail_on(["a1"])
    expect scene.ring() == "test" and scene.action("f1") == ""
  })
}

test "nobody can report for another host" {
  with_rollout(usual_rings(), scene => {
    path = "/agent/reports/{scene.id}"
    expect scene.agent("t1").put(path, `{"outcome":"succeeded","host":"t2"}`).status() == 400
    for caller in [admin(), scene.manager, person("t2", "auditor")] {
      expect caller.put(path, `{"outcome":"succeeded"}`).status() == 403
    }

    expect admin().delete("/hosts/t3").status() == 204
    expect scene.report("t3").status() == 401
    expect scene.show().int_at("rings.0.tally.silent") == 3
  })
}

test "an agent that floods the server is slowed down, and no other is" {
  with_rollout(usual_rings(), scene => {
    expect List.filled_by(700, _ => scene.report("t1").status()).has(429)
    expect scene.report("t2").status() == 204
  })
}

// ## Races and faults

test "reports that arrive together count each host once" {
  with_rollout(usual_rings(), scene => {
    hosts = ["t1", "t1", "t2", "t1"]
    statuses = simulate(only: [], () => tasks.map_index(4, i => scene.report(hosts[i]).status()))
    expect statuses == [204, 204, 204, 204]
    expect scene.show().json_at("rings.0.tally")
      == `{"hosts":3,"needed":2,"soaked":0,"soaking":2,"unconfirmed":0,"stale":0,"failed":0,"silent":1}`
  })
}

test "whatever fails, an acknowledged report is kept" {
  set_time_limit(120s)
  with_rollout(usual_rings(), scene => {
    hosts = ["t1", "t2"]
    replies = simulate(() => tasks.map_index(2, i => scene.report(hosts[i])))
    for i, reply in replies {
      if reply.end is :status(204) { expect scene.action(hosts[i]) == "confirm" }
      expect scene.report(hosts[i]).status() == 204
    }

    wait(1h + 5s)
    scene.succeed(hosts)
    expect scene.ring() == "pilot"
  })
}
