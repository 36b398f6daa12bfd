// Which ring a host counts in, when it comes or moves during a rollout.
import tasks
import server/scenarios { wait }
import ./support/clients { add_host, admin, arrange, move_host, ring, RingPlan }
import ./support/model { ring_names }
import ./support/scene { crash, usual_rings, with_patch_in_pilot, with_rollout, Scene }

with scenarios

// ## Hosts that are enrolled midway

test "a new host counts in a ring that the patch has yet to pass" {
  with_rollout(usual_rings(), first => {
    scene = first.with_host("t4", "test").with_host("p2", "pilot")
    scene.soak(["t1", "t2"])
    expect scene.ring() == "test" and scene.action("p2") == ""
    scene.soak(["t4"])
    expect scene.ring() == "pilot" and scene.show().int_at("rings.1.tally.hosts") == 2
  })
}

// With a fourth host, "test" needs three successes. With a fifth it still does.
test "an arrival that changes the reason for a hold changes it in the history too" {
  has_crash = each(false, true)
  with_rollout(usual_rings(), scene => {
    scene.succeed(["t1", "t2"])
    expect scene.events().last() == "soaking"
    _ = add_host("t4", "test")
    wait(100ms)
    expect scene.events().last() == "awaiting_reports"

    for host in ["t1", "t2"] { _ = scene.report(host, "failed") }
    wait(100ms)
    expect scene.events().last() == "too_many_failures"
    _ = add_host("t5", "test")
    if has_crash { crash() }

    wait(5s)
    expect scene.events().last() == "awaiting_reports"
    expect scene.recorded("awaiting_reports", "tally.hosts") == 5
  })
}

test "an arrival adds no hold to a rollout that's stopped before its checkup" {
  (verb, event) = each(("pause", "paused"), ("withdraw", "withdrawn"))
  with_rollout(usual_rings(), scene => {
    scene.succeed(["t1", "t2"])
    _ = simulate(only: [], () => {
      tasks.map_index(2, i => if i == 0 { add_host("t4", "test") } else { scene.steer(verb) })
    })

    wait(5s)
    expect scene.events().last() == event
  })
}

test "a new host in a ring that has passed gets the patch, but doesn't count" {
  with_rollout(usual_rings(), first => {
    first.soak(["t1", "t2"])
    scene = first.with_host("t4", "test")
    expect scene.action("t4") == "install"
    expect scene.report("t4").status() == 204 and scene.action("t4") == ""
    expect scene.show().int_at("rings.0.tally.hosts") == 3
  })
}

// "test" passes with three hosts and is joined by three more, so it then needs four successes.
test "a ring doesn't pass again without the hosts that joined it while it was passed" {
  with_rollout(usual_rings(), first => {
    first.soak(["t1", "t2"])
    scene = first.with_host("t4", "test").with_host("t5", "test").with_host("t6", "test")
    for host in ["t4", "t1"] { _ = scene.report(host, "failed") }
    scene.soak(["t1", "t2"])
    expect scene.ring() == "test" and scene.action("p1") == ""
    expect scene.count("test", "hosts") == 6
      and scene.count("test", "silent") == 3
      and scene.count("test", "failed") == 1

    scene.soak(["t4", "t5"])
    expect scene.ring() == "pilot"
  })
}

test "each reopened ring counts the hosts that joined it, and removing them then doesn't help" {
  is_paused = each(false, true)
  with_rollout(usual_rings(), first => {
    for hosts in [["t1", "t2"][..], ["p1"], ["f1"]] { first.soak(hosts) }
    scene = first.with_host("t4", "test").with_host("p2", "pilot").with_host("f2", "fleet")
    if is_paused { _ = scene.steer("pause") }
    _ = scene.report("p1", "failed")
    wait(100ms)
    for host in ["p2", "f2"] { _ = admin().delete("/hosts/{host}") }
    expect [0, 1, 2].map(ring => scene.show().int_at("rings.{ring}.tally.hosts")) == [3, 2, 2]

    // An uncounted host that has reported counts too, if it's moved to a reopened ring.
    _ = scene.report("t4", "failed")
    _ = move_host("t4", "pilot")
    wait(100ms)
    expect scene.show().int_at("rings.1.tally.failed") == 2
  })
}

test "a host that's enrolled again counts once, and has to install and soak the patch again" {
  with_rollout(usual_rings(), first => {
    first.soak(["t1"])
    _ = admin().delete("/hosts/t1")
    scene = first.with_host("t1", "test")
    expect scene.action("t1") == "install"
    _ = scene.report("t1")
    expect scene.show().json_at("rings.0.tally")
      == `{"hosts":3,"needed":2,"soaked":0,"soaking":1,"unconfirmed":0,"stale":0,"failed":0,"silent":2}`
  })
}

test "a patch can advance on the old success of a host that's enrolled again" {
  with_rollout([ring("test", ["a1", "a2"]), ring("fleet", ["f1"])], first => {
    first.succeed(["a1"])
    expect admin().delete("/hosts/a1").status() == 204
    scene = first.with_host("a1", "test")
    wait(100ms)
    expect scene.action("a1") == "install" and scene.result_of("a1", "standing") == "soaked"

    scene.succeed(["a2"])
    expect scene.ring() == "fleet" and scene.recorded("advanced", "tally.hosts") == 2
    expect scene.recorded("advanced", "tally.soaked") == 2
  })
}

// ## Hosts that count, and are moved

test "a host that's moved on with the patch isn't counted a second time" {
  with_rollout(usual_rings(), scene => {
    scene.soak(["t1", "t2"])
    _ = move_host("t1", "pilot")
    scene.soak(["t1"])
    expect scene.ring() == "pilot" and scene.show().int_at("rings.1.tally.hosts") == 1
  })
}

test "a host that's moved to an open ring waits for the one that it counts in" {
  with_rollout(usual_rings(), scene => {
    _ = move_host("p1", "test")
    expect scene.action("p1") == "" and scene.report("p1").text_at("error") == "ring_not_open"
    scene.soak(["t1", "t2"])
    expect scene.action("p1") == "install" and scene.report("p1").status() == 204
  })
}

test "a host that's moved to a closed ring is offered nothing, but may report on what it has" {
  with_rollout(usual_rings(), scene => {
    _ = move_host("t1", "fleet")
    expect scene.action("t1") == "" and scene.report("t1", "failed").status() == 204
    expect scene.show().int_at("rings.0.tally.failed") == 1
  })
}

test "a host that's moved to a newer ring is offered nothing, and is still waited for" {
  with_rollout([ring("test", ["a1"]), ring("fleet", ["f1"])], scene => {
    expect arrange([ring("canary"), ring("test"), ring("fleet")]).status() == 200
    scene.move("a1", "canary")
    expect scene.action("a1") == "" and scene.counts("test", ["hosts", "silent"]) == [1, 1]
    scene.move("a1", "test")
    expect scene.action("a1") == "install"
  })
}

// ## Hosts that are set up in a passed ring, and then moved

// n1 has failed in "test" and been moved to "pilot", where p1 has succeeded.
fn with_failure_moved_to_pilot(steps: fn(Scene)) {
  with_patch_in_pilot(first => {
    scene = first.with_uncounted_host("failed")
    scene.move("n1", "pilot")
    scene.succeed(["p1"])
    steps(scene)
  })
}

test "a failing host that's moved to the open ring holds it until it succeeds" {
  with_failure_moved_to_pilot(scene => {
    expect scene.ring() == "pilot" and scene.events().last() == "too_many_failures"
    expect scene.show().text_at("rings.1.hold") == "too_many_failures"
    expect scene.counts("pilot", ["hosts", "needed", "soaked", "failed"]) == [2, 2, 1, 1]
    expect scene.result_of("n1", "counts_in") == "pilot" and scene.action("n1") == "retry"

    scene.succeed(["n1"])
    expect scene.ring() == "fleet" and scene.recorded("advanced", "tally.soaked") == 2
  })
}

test "it goes on counting there when it's moved again, and removed" {
  with_failure_moved_to_pilot(scene => {
    scene.move("n1", "fleet")
    expect admin().delete("/hosts/n1").status() == 204
    wait(100ms)
    expect scene.ring() == "pilot" and scene.counts("pilot", ["hosts", "failed"]) == [2, 1]
    expect scene.count("test", "hosts") == 1 and scene.count("fleet", "hosts") == 1
  })
}

test "a host that's moved to a closed ring counts there, and waits for it to open" {
  with_patch_in_pilot(first => {
    scene = first.with_uncounted_host("succeeded")
    scene.move("n1", "fleet")
    expect scene.counts("fleet", ["hosts", "soaked", "silent"]) == [2, 1, 1]

    expect scene.report("n1", "failed").status() == 204
    wait(100ms)
    expect scene.counts("fleet", ["failed", "silent"]) == [1, 1]
    expect scene.ring() == "pilot" and scene.action("n1") == ""
    expect scene.report("f1").status() == 409

    scene.succeed(["p1"])
    expect scene.action("n1") == "retry" and scene.action("f1") == "install"
  })
}

// Starts another rollout, in which "pilot" has other terms, and takes it to that ring.
fn Scene.with_pilot_terms(self, pilot: RingPlan) -> Scene {
  expect arrange([ring("test"), pilot, ring("fleet")]).status() == 200
  scene = @started("KB2")
  scene.succeed(["t1"])
  scene
}

test "a moved host's success is judged by its new ring's soak time" {
  with_patch_in_pilot(first => {
    scene = first.with_pilot_terms(ring("pilot", soak: 4s)).with_uncounted_host("succeeded")
    scene.succeed(["p1"])
    wait(1s)
    scene.move("n1", "pilot")
    wait(4s)
    scene.succeed(["p1"])
    wait(1s)
    expect scene.ring() == "pilot" and scene.events().last() == "awaiting_reports"
    expect scene.counts("pilot", ["soaked", "unconfirmed"]) == [1, 1]
      and scene.action("n1") == "confirm"

    wait(1s)
    scene.succeed(["n1"])
    expect scene.ring() == "fleet" and scene.recorded("advanced", "tally.soaked") == 2
  })
}

test "a moved host's success can meet its new ring's quota, unless it's stale there" {
  (age, reached) = each((50s, "fleet"), (70s, "pilot"))
  with_patch_in_pilot(first => {
    scene = first.with_pilot_terms(ring("pilot", quota: 50, stale_after: 1m))
      .with_uncounted_host("succeeded")
    wait(age)
    scene.move("n1", "pilot")
    expect scene.ring() == reached and scene.count("pilot", "hosts") == 2
  })
}

test "a failing host that's enrolled again in the open ring holds it until it succeeds" {
  with_patch_in_pilot(first => {
    _ = first.with_uncounted_host("failed")
    expect admin().delete("/hosts/n1").status() == 204
    scene = first.with_host("n1", "pilot")
    expect scene.action("n1") == "install"

    scene.succeed(["p1"])
    expect scene.ring() == "pilot"
      and scene.counts("pilot", ["hosts", "soaked", "failed"]) == [2, 1, 1]
    scene.succeed(["n1"])
    expect scene.ring() == "fleet"
  })
}

// The ring "newer" isn't one of the rollout's.
test "a host that has reported may go on until a withdrawal, wherever it goes" {
  (destination, is_enrolled_again) = (each("fleet", "newer"), each(false, true))
  with_patch_in_pilot(first => {
    _ = arrange([ring("test"), ring("pilot"), ring("fleet"), ring("newer")])
    var scene = first.with_uncounted_host("succeeded").with_host("n2", "test")
    if is_enrolled_again {
      expect admin().delete("/hosts/n1").status() == 204
      scene = scene.with_host("n1", destination)
    } else {
      scene.move("n1", destination)
    }

    expect scene.report("n1", "failed").status() == 204
    expect scene.result_of("n1", "report.outcome") == "failed" and scene.action("n1") == ""

    scene.move("n2", destination)
    expect scene.report("n2", "failed").text_at("error") == "ring_not_open"

    _ = scene.steer("withdraw")
    expect scene.report("n1").text_at("error") == "withdrawn"
  })
}

// ## Races

// The patch may leave "pilot" before n1 comes, but then n1 doesn't count there.
test "a failing host that's moved twice as a ring earns its pass counts once, and holds its ring" {
  with_patch_in_pilot(first => {
    scene = first.with_uncounted_host("failed")
    statuses = simulate(only: [], () => tasks.map_index(4, i => match i {
      0 => scene.report("p1").status()
      1 => move_host("n1", "pilot").status()
      2 => move_host("n1", "fleet").status()
      else => scene.report("n1", "failed").status()
    }))

    wait(5s)
    expect statuses == [204, 200, 200, 204]
    expect scene.result_of("n1", "counts_in") == scene.ring()
    expect ring_names.sum(ring => scene.count(ring, "failed")) == 1
  })
}
