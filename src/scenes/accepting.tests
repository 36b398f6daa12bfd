// A release manager accepts the failures that stand, and resumes the rollout.
import tasks
import server/scenarios { wait }
import ./support/clients { admin, person }
import ./support/scene { acceptance, crash, hosts_in, with_limited_pilot }

with scenarios

test "an accepted failure isn't new until its host has succeeded, and is still a failure" {
  with_limited_pilot(scene => {
    scene.fail_on(["p1", "p2"])
    tally = scene.show().json_at("rings.1.tally")
    expect admin().post("/rollouts/{scene.id}/resume", acceptance).status() == 403
    expect scene.accept() == 2 and scene.show().json_at("rings.1.tally") == tally
    expect scene.counts("pilot", ["failed", "needed"]) == [2, 3]
      and scene.new_failures("pilot") == 0
    expect scene.action("p1") == "retry"

    scene.fail_on(["p1", "p3"])
    expect scene.status() == "running" and scene.new_failures("pilot") == 1
    scene.succeed(["p2"])
    expect scene.accepted() == ["p1"]
    scene.fail_on(["p2"])
    expect scene.status() == "halted"
      and scene.new_failures("pilot") == 2
      and scene.accepted() == ["p1"]
    failed = scene.results("ring=pilot&standing=failed")
    expect hosts_in(failed) == ["p1", "p2", "p3"] and failed.json_at("items.0.accepted") == "true"

    crash()
    expect scene.accept() == 2 and scene.accepted() == ["p1", "p2", "p3"]
  })
}

test "accepted failures don't help a ring to pass, or to stay passed" {
  with_limited_pilot(scene => {
    scene.fail_on(["p1", "p2", "p3", "p4"])
    scene.succeed(["p5", "p6"])
    expect scene.accept() == 4
    wait(5s)
    expect scene.ring() == "pilot" and scene.events().last() == "too_many_failures"

    scene.succeed(["p4"])
    expect scene.ring() == "fleet"
    scene.fail_on(["p4"])
    expect scene.ring() == "pilot" and scene.status() == "running"
  })
}

test "a host that's enrolled again keeps its accepted failure, but its next one is new" {
  with_limited_pilot(first => {
    first.fail_on(["p1", "p2"])
    _ = first.accept()
    _ = admin().delete("/hosts/p1")
    scene = first.with_host("p1", "pilot")
    expect scene.new_failures("pilot") == 0 and scene.accepted() == ["p1", "p2"]
    scene.fail_on(["p1"])
    expect scene.new_failures("pilot") == 1 and scene.accepted() == ["p2"]
  })
}

test "an acceptance covers every ring, and a host that has yet to count, whatever the clock does" {
  with_limited_pilot(first => {
    first.succeed(["p1", "p2", "p3"])
    scene = first.with_uncounted_host("failed")
    scene.fail_on(["f1", "p4", "p5"])
    scenarios.move_clock(each(-1h, 1h))
    expect scene.accept() == 4 and scene.accepted() == ["f1", "n1", "p4", "p5"]

    scenarios.move_clock(-2h)
    scene.fail_on(["p1"])
    scene.move("n1", "pilot")
    expect scene.count("pilot", "failed") == 4 and scene.new_failures("pilot") == 1
    expect scene.status() == "running"
  })
}

test "any resumption may accept failures, and nothing else may" {
  with_limited_pilot(scene => {
    scene.fail_on(["p1"])
    path = "/rollouts/{scene.id}"
    expect scene.manager.post("{path}/resume", acceptance).text_at("error") == "same_status"
    for verb in ["pause", "withdraw"] {
      expect scene.manager.post("{path}/{verb}", acceptance).status() == 400
    }

    _ = scene.steer("pause")
    expect scene.manager.post("{path}/resume", acceptance.replace("true", "false")).status() == 200
    expect scene.new_failures("pilot") == 1 and not scene.history().contains("accepted_failures")
    for newly_accepted in [1, 0] {
      _ = scene.steer("pause")
      expect scene.accept() == newly_accepted and scene.new_failures("pilot") == 0
    }
  })
}

test "a failure that races with two acceptances is either accepted once or new" {
  with_limited_pilot(scene => {
    scene.fail_on(["p1", "p2"])
    managers = [scene.manager, person("rob", "release_manager")]
    replies = simulate(only: [], () => tasks.map_index(3, i => {
      if i == 2 { return scene.report("p3", "failed") }
      managers[i].post("/rollouts/{scene.id}/resume", acceptance)
    }))

    expect replies.map(reply => reply.status()).sorted() == [200, 204, 409]
    accepted = scene.recorded("resumed", "accepted_failures")
    expect scene.accepted().size == accepted and accepted + scene.new_failures("pilot") == 3
  })
}
