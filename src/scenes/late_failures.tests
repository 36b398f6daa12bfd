// Failures in a ring that the patch has passed.
import server/scenarios { wait }
import ./support/clients { ring }
import ./support/scene { numbered, usual_rings, with_rollout, Scene }

with scenarios

// ## Falling back

test "a late failure that leaves a ring short closes the later rings, until it passes again" {
  with_rollout(usual_rings(), scene => {
    scene.soak(["t1", "t2"])
    scene.soak(["p1"])
    _ = scene.report("t1", "failed")
    expect scene.ring() == "test" and scene.action("f1") == "" and scene.action("t2") == "confirm"
    expect scene.events().last_items(2) == ["fell_back", "awaiting_reports"]

    // A host in a closed ring may already have been installing the patch.
    expect scene.report("f1", "failed").status() == 204

    _ = scene.report("t1")
    wait(59m)
    scene.succeed(["t1"])
    expect scene.ring() == "test"
    wait(2m)
    scene.succeed(["t1"])
    expect scene.ring() == "fleet" and scene.action("f1") == "retry"
  })
}

test "a late failure that the quota allows for changes nothing, nor does a passed ring's silence" {
  with_rollout(usual_rings(), scene => {
    scene.soak(["t1", "t2", "t3"])
    wait(48h)
    _ = scene.report("t1", "failed")
    expect scene.ring() == "pilot" and scene.action("p1") == "install"
  })
}

test "a late failure counts while a rollout is paused, and once it's complete" {
  is_paused = each(true, false)
  with_rollout(usual_rings(), scene => {
    for hosts in [["t1", "t2"][..], ["p1"], ["f1"]] { scene.soak(hosts) }
    if is_paused { _ = scene.steer("pause") }
    _ = scene.report("p1", "failed")
    expect scene.ring() == "pilot"
  })
}

// ## Hosts that have yet to confirm

// At 0 seconds t1 to t4 succeed, and at 5 t1 and t2 do again, which meets the quota of 50%.
fn with_half_confirmed(steps: fn(Scene)) {
  rings = [
    ring("test", numbered("t", 4), soak: 4s, quota: 50),
    ring("fleet", ["f1"], soak: 4s, quota: 50),
  ]
  with_rollout(rings, scene => {
    scene.succeed(["t1", "t2", "t3", "t4"])
    wait(5s)
    scene.succeed(["t1", "t2"])
    expect scene.ring() == "fleet"
    steps(scene)
  })
}

test "hosts that died while soaking don't hide the late failures of the others" {
  with_half_confirmed(scene => {
    for host in ["t1", "t2"] { _ = scene.report(host, "failed") }
    expect scene.ring() == "test" and scene.action("f1") == ""
  })
}

test "a late failure is judged without the hosts that have yet to confirm" {
  with_half_confirmed(scene => {
    expect ["t1", "t2", "t3", "t4"].map(host => scene.action(host))
      == ["", "", "confirm", "confirm"]
    wait(2s)
    _ = scene.report("t1", "failed")
    expect scene.ring() == "test" and scene.action("f1") == ""
    expect scene.recorded("fell_back", "succeeded") == 1
      and scene.recorded("fell_back", "needed") == 2
  })
}

test "a host that confirms after its ring has passed counts when a late failure is judged" {
  with_half_confirmed(scene => {
    wait(1s)
    scene.succeed(["t3"])
    expect scene.action("t3") == ""
    wait(1s)
    _ = scene.report("t1", "failed")
    expect scene.ring() == "fleet" and scene.action("f1") == "install"
  })
}
