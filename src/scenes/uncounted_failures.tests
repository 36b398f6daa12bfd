// The failures of hosts that count nowhere, since they joined a ring that had passed.
import tasks
import server/scenarios { wait }
import ./support/clients { admin, arrange, move_host, ring }
import ./support/scene { crash, enlarge_fleet, hosts_in, with_rollout, Scene }

with scenarios

// The rollout is complete, and "fleet" allows one failure. n1, n2 and n3 have joined that ring.
fn with_new_hosts(steps: fn(Scene)) {
  with_rollout([ring("test", ["a1"]), ring("fleet", ["f1"], limit: 1)], scene => {
    for host in ["a1", "f1"] { scene.succeed([host]) }
    expect scene.ring() == "complete"
    steps(scene.with_host("n1", "fleet").with_host("n2", "fleet").with_host("n3", "fleet"))
  })
}

test "new hosts' failures halt a complete rollout at once, and are in the results but no tally" {
  with_new_hosts(scene => {
    scene.fail_on(["n1", "n1"])
    expect scene.status() == "running" and scene.new_failures("fleet") == 1

    expect scene.report("n2", "failed").status() == 204
    expect scene.status() == "halted" and scene.action("n3") == ""
    expect scene.recorded("halted", "new_failures") == 2
    expect scene.history().text_at("items.{scene.events().size - 1}.ring.name") == "fleet"
    expect scene.ring() == "complete"
    expect scene.counts("fleet", ["hosts", "soaked", "failed"]) == [1, 1, 0]
    for query in ["standing=failed", "standing=failed&ring=fleet"] {
      failed = scene.results(query)
      expect hosts_in(failed) == ["n1", "n2"] and not failed.body.contains("counts_in")
    }
  })
}

test "new hosts' failures are accepted like any others, and outlast their hosts" {
  with_new_hosts(scene => {
    scene.fail_on(["n1", "n1", "n2"])
    refused = scene.steer("resume")
    expect refused.status() == 409 and refused.text_at("error") == "over_failure_limit"
    expect scene.accept() == 2
    scene.fail_on(["n1"])
    expect scene.new_failures("fleet") == 0 and scene.action("n3") == "install"

    scene.fail_on(["n3"])
    expect admin().delete("/hosts/n3").status() == 204 and scene.new_failures("fleet") == 1
    crash()
    expect scene.new_failures("fleet") == 1
  })
}

test "a new host's failure never takes a patch back, and goes along when the host begins to count" {
  with_rollout([ring("test", ["a1"], limit: 5), ring("fleet", ["f1"], limit: 5)], first => {
    first.succeed(["a1"])
    scene = first.with_uncounted_host("failed")
    wait(100ms)
    expect scene.ring() == "fleet"
      and scene.new_failures("test") == 1
      and scene.new_failures("fleet") == 0

    scene.move("n1", "fleet")
    expect scene.new_failures("test") == 0 and scene.new_failures("fleet") == 1
    expect scene.counts("fleet", ["hosts", "failed", "silent"]) == [2, 1, 1]
  })
}

test "a new host's failure stays in the ring that it last reported from, until it succeeds" {
  with_rollout([ring("test", ["a1"], limit: 5), ring("fleet", ["f1"], limit: 5)], first => {
    for host in ["a1", "f1"] { first.succeed([host]) }
    moved = first.with_uncounted_host("failed")
    moved.move("n1", "fleet")
    expect moved.new_failures("test") == 1 and moved.new_failures("fleet") == 0
    expect hosts_in(moved.results("ring=test")) == ["a1", "n1"]

    moved.fail_on(["n1"])
    expect admin().delete("/hosts/n1").status() == 204
    scene = moved.with_host("n1", "test")
    expect scene.new_failures("test") == 0 and scene.new_failures("fleet") == 1

    scene.succeed(["n1"])
    expect scene.new_failures("test") == 0 and scene.new_failures("fleet") == 0
    expect hosts_in(scene.results(each("ring=test", "ring=fleet"))).size == 1
  })
}

// n1 leaves its failure in "fleet", which has to pass again, and n2 then brings a second.
test "a failure that's repeated from another ring doesn't avert a halt that's on its way" {
  with_rollout([ring("test", ["a1"]), ring("fleet", ["f1"], limit: 1)], first => {
    for host in ["a1", "f1"] { first.succeed([host]) }
    scene = first.with_host("n1", "fleet").with_host("n2", "test")
    scene.fail_on(["n1", "n2"])
    _ = arrange([ring("test"), ring("fleet"), ring("newer")])
    for host in ["n1", "n2"] { scene.move(host, "newer") }
    scene.fail_on(["a1"])
    enlarge_fleet()

    _ = move_host("n2", "fleet")
    expect scene.status() == "running" and scene.new_failures("fleet") == 2
    scene.fail_on(["n1"])
    expect scene.status() == "halted" and scene.new_failures("fleet") == 1
  })
}

test "a failure in a ring that's newer than the rollout is shown and accepted, but has no limit" {
  with_new_hosts(first => {
    _ = arrange(["test", "fleet", "newer"].map(name => ring(name, limit: 0)))
    scene = first.with_host("n4", "newer")
    scene.fail_on(["n4"])
    expect scene.status() == "running" and scene.new_failures("fleet") == 0
    expect hosts_in(scene.results("standing=failed")) == ["n4"]
    expect scene.steer("pause").status() == 200 and scene.accept() == 1
  })
}

test "new hosts' failures that arrive together halt a rollout once, before the second is answered" {
  with_new_hosts(first => {
    scene = first.with_host("n4", "fleet")
    offers = simulate(only: [], () => tasks.map_index(3, i => {
      expect scene.report("n{i + 1}", "failed").status() == 204
      scene.action("n4")
    }))

    expect offers.count(action => action == "install") <= 1
    expect scene.events().count(event => event == "halted") == 1
    expect scene.recorded("halted", "new_failures") == 2 and scene.new_failures("fleet") == 3
  })
}
