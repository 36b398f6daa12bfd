// When a patch advances, and when it's held.
import sim
import server/scenarios { kill, start, wait }
import ./support/clients { admin, ring }
import ./support/scene { crash, numbered, usual_rings, with_rollout }

with scenarios

// ## Soak time and quota

test "a patch goes through each ring in turn" {
  with_rollout(usual_rings(), scene => {
    scene.soak(["t1", "t2"])
    expect scene.ring() == "pilot"
    expect ["t1", "t3", "p1", "f1"].map(host => scene.action(host))
      == ["", "install", "install", ""]

    scene.soak(["p1"])
    expect scene.ring() == "fleet" and scene.action("f1") == "install"
    scene.soak(["f1"])
    expect scene.ring() == "complete"
  })
}

test "only the open ring has a hold, and a complete rollout is in no ring" {
  with_rollout([ring("test", ["a1", "a2"], quota: 50), ring("fleet", ["f1"])], scene => {
    scene.succeed(["a1"])
    midway = scene.show()
    expect midway.text_at("rings.0.state") == "passed"
    expect not midway.json_at("rings.0").contains("hold")
    expect midway.text_at("rings.1.state") == "open"
    expect midway.text_at("rings.1.hold") == "awaiting_reports"

    scene.succeed(["f1"])
    complete = scene.show()
    expect [0, 1].all(i => complete.text_at("rings.{i}.state") == "passed")
    expect not complete.body.contains("hold") and complete.json_at("ring") == "null"
  })
}

test "time alone doesn't promote a patch, and the soak counts from each host's success" {
  with_rollout(usual_rings(), scene => {
    for _ in 0..3 { scene.soak(["t1"]) }
    expect scene.ring() == "test"

    _ = scene.report("t2")
    wait(59m)
    expect scene.ring() == "test" and scene.show().text_at("rings.0.hold") == "soaking"
    wait(65s)
    expect scene.ring() == "test"
    scene.succeed(["t2"])
    expect scene.ring() == "pilot"
  })
}

test "removing the silent hosts doesn't promote a patch" {
  with_rollout(usual_rings(), scene => {
    for host in ["t2", "t3"] { expect admin().delete("/hosts/{host}").status() == 204 }
    scene.soak(["t1"])
    expect scene.ring() == "test" and scene.action("p1") == ""
  })
}

test "a success that has gone stale counts only once it's confirmed" {
  with_rollout(usual_rings(), scene => {
    _ = scene.report("t1")
    wait(24h)
    scene.soak(["t2"])
    expect scene.ring() == "test" and scene.show().int_at("rings.0.tally.stale") == 1

    _ = scene.report("t1")
    wait(5s)
    expect scene.ring() == "pilot"
  })
}

test "a removed host's success counts until it goes stale" {
  with_rollout([ring("test", ["a1", "a2"], stale_after: 2s), ring("fleet", ["f1"])], scene => {
    scene.succeed(["a1"])
    expect admin().delete("/hosts/a1").status() == 204
    wait(100ms)
    expect scene.result_of("a1", "standing") == "soaked"

    wait(3s)
    scene.succeed(["a2"])
    expect scene.ring() == "test" and scene.show().text_at("rings.0.hold") == "awaiting_reports"
    expect scene.counts("test", ["soaked", "stale"]) == [1, 1]
  })
}

test "a soak goes on, and a report goes stale, while the server is down" {
  downtime = each(2h, 25h)
  with_rollout(usual_rings(), scene => {
    scene.soak(["t1"])
    _ = scene.report("t2")
    kill()
    wait(downtime)
    start([])
    wait(5s)
    expect scene.ring() == "test"
    scene.succeed(["t2"])
    expect scene.ring() == if downtime == 2h { "pilot" } else { "test" }
  })
}

// ## Hosts that have yet to confirm

test "a patch that kills each host after its first success stays in the first ring" {
  rings = [
    ring("test", numbered("t", 3), soak: 4s),
    ring("pilot", numbered("p", 10), soak: 4s),
    ring("fleet", numbered("f", 50), soak: 4s),
  ]
  with_rollout(rings, scene => {
    var reached = List<Text>()
    for _ in 0..3 {
      for host in scene.agents.keys() {
        if scene.action(host) != "install" { continue }
        expect scene.report(host).status() == 204
        reached.push(host)
      }

      wait(6s)
    }

    expect reached == ["t1", "t2", "t3"] and scene.ring() == "test"
    expect not scene.events().has("advanced")
  })
}

test "a ring waits for its unconfirmed hosts, and passes when the last of them reports" {
  rings = [ring("test", numbered("t", 3), soak: 4s), ring("fleet", ["f1"], soak: 4s)]
  with_rollout(rings, scene => {
    scene.succeed(["t1", "t2", "t3"])
    wait(2s)
    expect scene.show().text_at("rings.0.hold") == "soaking" and scene.count("test", "soaking") == 3

    wait(4s)
    expect scene.ring() == "test" and scene.show().text_at("rings.0.hold") == "awaiting_reports"
    expect scene.show().json_at("rings.0.tally")
      == `{"hosts":3,"needed":3,"soaked":0,"soaking":0,"unconfirmed":3,"stale":0,"failed":0,"silent":0}`
    expect scene.events().last_items(2) == ["soaking", "awaiting_reports"]
    results = scene.manager.get("/rollouts/{scene.id}/results")
    for i in 1..=3 {
      expect results.text_at("items.{i}.standing") == "unconfirmed"
    }

    expect scene.action("f1") == ""

    wait(1s)
    scene.succeed(["t1", "t2"])
    expect scene.ring() == "test"
      and scene.count("test", "soaked") == 2
      and scene.count("test", "unconfirmed") == 1

    wait(1s)
    scene.succeed(["t3"])
    expect scene.recorded("advanced", "tally.soaked") == 3 and scene.action("f1") == "install"
  })
}

test "an early success doesn't finish a soak, nor does one that follows a failure" {
  with_rollout([ring("test", ["t1"], soak: 4s), ring("fleet", ["f1"], soak: 4s)], scene => {
    for _ in 0..2 {
      scene.succeed(["t1"])
      wait(3s)
    }

    expect scene.count("test", "unconfirmed") == 1
    wait(1s)
    _ = scene.report("t1", "failed")
    for gap in [1s, 2s] {
      wait(gap)
      scene.succeed(["t1"])
    }

    wait(1s)
    expect scene.ring() == "test" and scene.count("test", "soaking") == 1
    wait(2s)
    scene.succeed(["t1"])
    expect scene.ring() == "fleet"
  })
}

test "a host that's removed just after its one success hasn't soaked, and starts again if it's back" {
  with_rollout([ring("test", ["t1"], soak: 4s), ring("fleet", ["f1"], soak: 4s)], first => {
    _ = first.report("t1")
    wait(1s)
    expect admin().delete("/hosts/t1").status() == 204
    wait(5s)
    expect first.ring() == "test"
      and first.count("test", "soaked") == 0
      and first.count("test", "unconfirmed") == 1

    wait(1s)
    scene = first.with_host("t1", "test")
    scene.succeed(["t1"])
    expect scene.ring() == "test" and scene.count("test", "soaking") == 1
    wait(5s)
    scene.succeed(["t1"])
    expect scene.ring() == "fleet"
  })
}

test "a stale host isn't also unconfirmed, and its next success can finish its soak" {
  rings = [
    ring("test", ["t1"], soak: 4s, stale_after: 2s),
    ring("fleet", ["f1"], soak: 4s, stale_after: 2s),
  ]
  with_rollout(rings, scene => {
    scene.succeed(["t1"])
    for _ in 0..2 {
      wait(3s)
      expect scene.count("test", "stale") == 1 and scene.count("test", "unconfirmed") == 0
    }

    wait(1s)
    scene.succeed(["t1"])
    expect scene.ring() == "fleet"
  })
}

test "with no soak time, one success is enough" {
  with_rollout([ring("test", ["t1"]), ring("fleet", ["f1"])], scene => {
    scene.succeed(["t1"])
    expect scene.ring() == "fleet" and scene.action("t1") == ""
  })
}

// ## Faults

// The faults begin just as the review that promotes the patch comes due. The pause puts that off
// until the reports are in the store's files and out of its cache, so that it has to read the disk.
fn expect_one_advance(despite_faults: fn()) {
  with_rollout(usual_rings(), scene => {
    _ = scene.steer("pause")
    scene.soak(["t1", "t2"])
    wait(2h)
    crash()
    wait(1m)
    expect scene.steer("resume").text_at("ring") == "test"
    despite_faults()
    wait(5m)
    expect scene.ring() == "pilot" and scene.events().count(event => event == "advanced") == 1
  })
}

test "a patch advances just once through crashes and power failures" {
  set_time_limit(120s)
  expect_one_advance(() => simulate(except: [:error], () => wait(5s)))
}

// The store ends a review whose read of the disk fails, and a simulation counts that as a panic.
// There's one for each try that's made while the disk is failing.
test "a patch advances just once through errors of the disk" {
  set_time_limit(120s)
  expect_one_advance(() => {
    sim.allow_panics(20)
    simulate(only: [:error], () => wait(5s))
  })
}
