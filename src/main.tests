// These tests run the real server on a simulated network, disk and clock.
import json
import tasks
import server/scenarios { TestClient, wait }
import ./scenes/support/clients {
  add_host, admin, arrange, enroll, move_host, person, rename_host, ring, server_settings,
  with_token, RingPlan,
}
import ./scenes/support/model { Model, ring_names }
import ./scenes/support/scene {
  acceptance, crash, enlarge_fleet, enrolled, fill_disk, hosts_in, model_rings, rename, usual_rings,
  with_fleet, with_limited_pilot, with_patch_in_pilot, with_rollout, Scene,
}

with scenarios

pub fn with_server(scene: fn()) { scenarios.run(main, settings: server_settings(), scene) }

// ## Failure limits

test "a ring that has a limit shows its new failures, which count each host once" {
  with_limited_pilot(scene => {
    expect scene.new_failures("pilot") == 0 and scene.show().int_at("rings.1.max_failures") == 1
    scene.fail_on(["p1", "p1", "p1"])
    expect scene.new_failures("pilot") == 1
    scene.succeed(["p1"])
    expect scene.new_failures("pilot") == 0
    expect not scene.show().json_at(each("rings.0", "rings.2")).contains("_failures")
  })
}

// ## Halting

fn Scene.is_on_offer(self) -> Bool { @agents.keys().any(host => @action(host) != "") }

test "the failure that takes a ring over its limit halts the rollout at once, and just once" {
  with_limited_pilot(scene => {
    scene.fail_on(["p1", "p1", "p1"])
    expect scene.status() == "running" and scene.new_failures("pilot") == 1
    expect scene.action("p3") == "install"

    expect scene.report("p2", "failed").status() == 204
    expect scene.status() == "halted" and not scene.is_on_offer()
    expect scene.events().last() == "halted" and scene.recorded("halted", "new_failures") == 2
    entries = scene.history()
    expect entries.json_at("items.{scene.events().size - 1}").ends_with(
      `Z","ring":{"name":"pilot","soak_seconds":0,"quota_percent":50,"stale_after_seconds":86400,"max_failures":1},"new_failures":2}`
    )

    scene.fail_on(["p3"])
    expect scene.history().body == entries.body
    crash()
    expect scene.status() == "halted" and scene.steer("pause").status() == 409
    expect scene.steer("withdraw").status() == 200
    expect scene.steer("resume").text_at("error") == "withdrawn"
  })
}

test "a halted patch doesn't advance, and can be resumed once its ring is within the limit" {
  with_limited_pilot(scene => {
    scene.fail_on(["p1", "p2"])
    scene.succeed(["p3", "p4", "p5"])
    expect scene.ring() == "pilot"
    refused = scene.steer("resume")
    expect refused.status() == 409 and refused.text_at("error") == "over_failure_limit"
    expect refused.text_at("message") == "the ring pilot has new_failures 2, and max_failures 1"

    scene.succeed(["p1"])
    expect scene.status() == "halted" and scene.steer("resume").status() == 200
    wait(100ms)
    expect scene.ring() == "fleet"
  })
}

test "a paused rollout is halted too, and removing or moving the failed hosts doesn't help" {
  with_limited_pilot(scene => {
    scene.fail_on(["p1"])
    expect admin().delete("/hosts/p1").status() == 204 and scene.steer("pause").status() == 200
    scene.fail_on(["p2"])
    expect scene.status() == "halted" and scene.new_failures("pilot") == 2
    scene.move("p2", "fleet")
    expect scene.steer("resume").status() == 409
  })
}

test "one failure can take a patch back and then halt it" {
  is_paused = each(false, true)
  with_limited_pilot(scene => {
    scene.succeed(["p1", "p2", "p3"])
    scene.fail_on(["p4"])
    expect scene.ring() == "fleet" and scene.status() == "running"
    if is_paused { _ = scene.steer("pause") }

    _ = scene.report("p1", "failed")
    expect scene.ring() == "pilot" and scene.status() == "halted"
    wait(100ms)
    expect scene.events().last_items(2) == ["fell_back", "halted"]
    expect scene.recorded("fell_back", "succeeded") == 2
    expect scene.recorded("fell_back", "needed") == 3
    expect scene.recorded("halted", "new_failures") == 2
  })
}

test "a complete rollout can be halted, and a late failure still takes it back" {
  with_limited_pilot(first => {
    first.succeed(["p1", "p2", "p3"])
    first.succeed(["f1"])
    scene = first.with_host("n1", "pilot")
    scene.fail_on(["n1"])
    expect scene.ring() == "complete" and scene.new_failures("pilot") == 1
    scene.succeed(["n1"])

    scene.fail_on(["p4", "p5"])
    expect scene.status() == "halted" and scene.ring() == "complete"
    expect not scene.events().has("fell_back") and scene.action("p6") == ""

    scene.fail_on(["t1"])
    expect scene.status() == "halted" and scene.ring() == "test"
    expect scene.events().last_items(2) == ["halted", "fell_back"]
  })
}

test "a rollout keeps the limits that it started with, and its halt stops no other" {
  with_limited_pilot(scene => {
    expect arrange([ring("test"), ring("pilot", quota: 50, limit: 0), ring("fleet")]).status()
      == 200
    scene.fail_on(["p1"])
    expect scene.status() == "running"

    second = scene.started("KB2")
    second.succeed(["t1"])
    second.fail_on(["p1"])
    expect second.status() == "halted" and second.action("p2") == ""
    expect scene.action("p2") == "install"
  })
}

test "a closed ring halts a rollout, and a refusal names the earliest ring that's over" {
  with_limited_pilot(fleet_limit: 0, scene => {
    scene.succeed(["p1", "p2", "p3"])
    scene.fail_on(["p1", "f1"])
    expect scene.ring() == "pilot" and scene.status() == "halted"
    expect scene.recorded("halted", "ring.max_failures") == 0

    scene.fail_on(["p2"])
    expect scene.steer("resume").text_at("message").contains("pilot")
    scene.succeed(["p2"])
    expect scene.steer("resume").text_at("message").contains("fleet")
  })
}

// ## Failures that a host brings with it

test "a failing host that's moved to a ring, or enrolled again there, can halt the rollout" {
  (is_enrolled_again, is_paused) = (each(false, true), each(false, true))
  with_limited_pilot(first => {
    first.fail_on(["p1"])
    scene = first.with_latecomer("failed")
    wait(100ms)
    expect scene.status() == "running"
    if is_paused { _ = scene.steer("pause") }

    if is_enrolled_again { _ = admin().delete("/hosts/n1") }
    _ = if is_enrolled_again { add_host("n1", "pilot") } else { move_host("n1", "pilot") }
    wait(100ms)
    expect scene.status() == "halted" and scene.recorded("halted", "new_failures") == 2
    expect scene.count("pilot", "hosts") == 7 and scene.new_failures("pilot") == 2
  })
}

test "it halts the rollout from a closed ring, and even if the server crashes first" {
  has_crash = each(false, true)
  with_limited_pilot(fleet_limit: 0, first => {
    scene = first.with_latecomer("failed")
    _ = move_host("n1", "fleet")
    if has_crash { crash() }

    wait(if has_crash { 5s } else { 100ms })
    expect scene.status() == "halted" and scene.recorded("halted", "ring.max_failures") == 0
  })
}

test "the latecomers that a fall back counts can halt the rollout, which a withdrawal forestalls" {
  verb = each("resume", "pause", "withdraw")
  with_limited_pilot(first => {
    first.succeed(["p1", "p2", "p3"])
    scene = first.with_host("n1", "test").with_host("n2", "test")
    scene.fail_on(["n1", "n2"])
    for host in ["n1", "n2"] { scene.move(host, "pilot") }
    expect scene.status() == "running"
    enlarge_fleet()
    _ = scene.report("t1", "failed")
    _ = scene.steer(verb)
    wait(5s)
    expect scene.status() == if verb == "withdraw" { "withdrawn" } else { "halted" }
  })
}

test "until the halt comes, the patch doesn't advance or resume, and a success doesn't avert it" {
  next = each("advance", "resume", "recover")
  with_limited_pilot(fleet_limit: 0, first => {
    scene = first.with_latecomer("failed")
    enlarge_fleet()
    scene.succeed(["p1", "p2"])

    // The review that this asks for comes before the recount.
    if next == "advance" { _ = scene.report("p3") }
    if next == "resume" { _ = scene.steer("pause") }
    _ = move_host("n1", "fleet")
    expect scene.status() != "halted"
    if next == "resume" {
      expect scene.steer("resume").text_at("error") == "over_failure_limit"
    }

    if next == "recover" { _ = scene.report("n1") }

    wait(5s)
    expect scene.status() == "halted" and scene.ring() == "pilot"
    expect scene.events().count(event => event == "halted") == 1
    expect scene.recorded("halted", "new_failures") == 1
  })
}

// ## Accepting failures

test "an accepted failure isn't new until its host has succeeded, and is still a failure" {
  with_limited_pilot(scene => {
    scene.fail_on(["p1", "p2"])
    tally = scene.show().json_at("rings.1.tally")
    expect admin().post("/rollouts/{scene.id}/resume", acceptance).status() == 403
    expect scene.accept() == 2 and scene.show().json_at("rings.1.tally") == tally
    expect scene.counts("pilot", ["failed", "needed"]) == [2, 3]
      and scene.new_failures("pilot") == 0
    expect scene.action("p1") == "retry"

    scene.fail_on(["p1", "p3"])
    expect scene.status() == "running" and scene.new_failures("pilot") == 1
    scene.succeed(["p2"])
    expect scene.accepted() == ["p1"]
    scene.fail_on(["p2"])
    expect scene.status() == "halted"
      and scene.new_failures("pilot") == 2
      and scene.accepted() == ["p1"]
    failed = scene.results("ring=pilot&standing=failed")
    expect hosts_in(failed) == ["p1", "p2", "p3"] and failed.json_at("items.0.accepted") == "true"

    crash()
    expect scene.accept() == 2 and scene.accepted() == ["p1", "p2", "p3"]
  })
}

test "accepted failures don't help a ring to pass, or to stay passed" {
  with_limited_pilot(scene => {
    scene.fail_on(["p1", "p2", "p3", "p4"])
    scene.succeed(["p5", "p6"])
    expect scene.accept() == 4
    wait(5s)
    expect scene.ring() == "pilot" and scene.events().last() == "too_many_failures"

    scene.succeed(["p4"])
    expect scene.ring() == "fleet"
    scene.fail_on(["p4"])
    expect scene.ring() == "pilot" and scene.status() == "running"
  })
}

test "a host that's enrolled again keeps its accepted failure, but its next one is new" {
  with_limited_pilot(first => {
    first.fail_on(["p1", "p2"])
    _ = first.accept()
    _ = admin().delete("/hosts/p1")
    scene = first.with_host("p1", "pilot")
    expect scene.new_failures("pilot") == 0 and scene.accepted() == ["p1", "p2"]
    scene.fail_on(["p1"])
    expect scene.new_failures("pilot") == 1 and scene.accepted() == ["p2"]
  })
}

test "an acceptance covers every ring, and a host that has yet to count, whatever the clock does" {
  with_limited_pilot(first => {
    first.succeed(["p1", "p2", "p3"])
    scene = first.with_latecomer("failed")
    scene.fail_on(["f1", "p4", "p5"])
    scenarios.move_clock(each(-1h, 1h))
    expect scene.accept() == 4 and scene.accepted() == ["f1", "n1", "p4", "p5"]

    scenarios.move_clock(-2h)
    scene.fail_on(["p1"])
    scene.move("n1", "pilot")
    expect scene.count("pilot", "failed") == 4 and scene.new_failures("pilot") == 1
    expect scene.status() == "running"
  })
}

test "any resumption may accept failures, and nothing else may" {
  with_limited_pilot(scene => {
    scene.fail_on(["p1"])
    path = "/rollouts/{scene.id}"
    expect scene.manager.post("{path}/resume", acceptance).text_at("error") == "same_status"
    for verb in ["pause", "withdraw"] {
      expect scene.manager.post("{path}/{verb}", acceptance).status() == 400
    }

    _ = scene.steer("pause")
    expect scene.manager.post("{path}/resume", acceptance.replace("true", "false")).status() == 200
    expect scene.new_failures("pilot") == 1 and not scene.history().contains("accepted_failures")
    for newly_accepted in [1, 0] {
      _ = scene.steer("pause")
      expect scene.accept() == newly_accepted and scene.new_failures("pilot") == 0
    }
  })
}

// ## Failures of hosts that count nowhere

// The rollout is complete, and "fleet" allows one failure. n1, n2 and n3 have joined that ring.
fn with_new_hosts(steps: fn(Scene)) {
  with_rollout([ring("test", ["a1"]), ring("fleet", ["f1"], limit: 1)], scene => {
    for host in ["a1", "f1"] { scene.succeed([host]) }
    expect scene.ring() == "complete"
    steps(scene.with_host("n1", "fleet").with_host("n2", "fleet").with_host("n3", "fleet"))
  })
}

test "new hosts' failures halt a complete rollout at once, and are in the results but no tally" {
  with_new_hosts(scene => {
    scene.fail_on(["n1", "n1"])
    expect scene.status() == "running" and scene.new_failures("fleet") == 1

    expect scene.report("n2", "failed").status() == 204
    expect scene.status() == "halted" and scene.action("n3") == ""
    expect scene.recorded("halted", "new_failures") == 2
    expect scene.history().text_at("items.{scene.events().size - 1}.ring.name") == "fleet"
    expect scene.ring() == "complete"
    expect scene.counts("fleet", ["hosts", "soaked", "failed"]) == [1, 1, 0]
    for query in ["standing=failed", "standing=failed&ring=fleet"] {
      failed = scene.results(query)
      expect hosts_in(failed) == ["n1", "n2"] and not failed.body.contains("counts_in")
    }
  })
}

test "new hosts' failures are accepted like any others, and outlast their hosts" {
  with_new_hosts(scene => {
    scene.fail_on(["n1", "n1", "n2"])
    refused = scene.steer("resume")
    expect refused.status() == 409 and refused.text_at("error") == "over_failure_limit"
    expect scene.accept() == 2
    scene.fail_on(["n1"])
    expect scene.new_failures("fleet") == 0 and scene.action("n3") == "install"

    scene.fail_on(["n3"])
    expect admin().delete("/hosts/n3").status() == 204 and scene.new_failures("fleet") == 1
    crash()
    expect scene.new_failures("fleet") == 1
  })
}

test "a new host's failure never takes a patch back, and goes along when the host begins to count" {
  with_rollout([ring("test", ["a1"], limit: 5), ring("fleet", ["f1"], limit: 5)], first => {
    first.succeed(["a1"])
    scene = first.with_latecomer("failed")
    wait(100ms)
    expect scene.ring() == "fleet"
      and scene.new_failures("test") == 1
      and scene.new_failures("fleet") == 0

    scene.move("n1", "fleet")
    expect scene.new_failures("test") == 0 and scene.new_failures("fleet") == 1
    expect scene.counts("fleet", ["hosts", "failed", "silent"]) == [2, 1, 1]
  })
}

test "a new host's failure stays in the ring that it last reported from, until it succeeds" {
  with_rollout([ring("test", ["a1"], limit: 5), ring("fleet", ["f1"], limit: 5)], first => {
    for host in ["a1", "f1"] { first.succeed([host]) }
    moved = first.with_latecomer("failed")
    moved.move("n1", "fleet")
    expect moved.new_failures("test") == 1 and moved.new_failures("fleet") == 0
    expect hosts_in(moved.results("ring=test")) == ["a1", "n1"]

    moved.fail_on(["n1"])
    expect admin().delete("/hosts/n1").status() == 204
    scene = moved.with_host("n1", "test")
    expect scene.new_failures("test") == 0 and scene.new_failures("fleet") == 1

    scene.succeed(["n1"])
    expect scene.new_failures("test") == 0 and scene.new_failures("fleet") == 0
    expect hosts_in(scene.results(each("ring=test", "ring=fleet"))).size == 1
  })
}

// n1 leaves its failure in "fleet", which has to pass again, and n2 then brings a second.
test "a failure that's repeated from another ring doesn't avert a halt that's on its way" {
  with_rollout([ring("test", ["a1"]), ring("fleet", ["f1"], limit: 1)], first => {
    for host in ["a1", "f1"] { first.succeed([host]) }
    scene = first.with_host("n1", "fleet").with_host("n2", "test")
    scene.fail_on(["n1", "n2"])
    _ = arrange([ring("test"), ring("fleet"), ring("newer")])
    for host in ["n1", "n2"] { scene.move(host, "newer") }
    scene.fail_on(["a1"])
    enlarge_fleet()

    _ = move_host("n2", "fleet")
    expect scene.status() == "running" and scene.new_failures("fleet") == 2
    scene.fail_on(["n1"])
    expect scene.status() == "halted" and scene.new_failures("fleet") == 1
  })
}

test "a failure in a ring that's newer than the rollout is shown and accepted, but has no limit" {
  with_new_hosts(first => {
    _ = arrange(["test", "fleet", "newer"].map(name => ring(name, limit: 0)))
    scene = first.with_host("n4", "newer")
    scene.fail_on(["n4"])
    expect scene.status() == "running" and scene.new_failures("fleet") == 0
    expect hosts_in(scene.results("standing=failed")) == ["n4"]
    expect scene.steer("pause").status() == 200 and scene.accept() == 1
  })
}

// ## Renaming a host

fn rings_to_rename() -> List<RingPlan> {
  [ring("test", ["a1", "a2"], soak: 2s), ring("fleet", ["f1"])]
}

test "a renamed host keeps its ring and its token, and the routes know only its new name" {
  with_fleet(rings_to_rename(), scene => {
    reply = rename_host("a1", "b1")
    expect reply.status() == 200 and reply.body == `{"name":"b1","ring":"test"}`
    for _ in 0..2 {
      expect enrolled() == ["a2", "b1", "f1"]
      expect scene.agent("a1").get("/agent/offers").status() == 200
      expect move_host("a1", "fleet").status() == 404 and rename_host("a1", "c1").status() == 404
      expect admin().delete("/hosts/a1").status() == 404
      expect admin().post("/hosts/a1/token", "").status() == 404
      expect add_host("b1", "test").text_at("error") == "name_taken"
      crash()
    }

    moved = move_host("b1", "fleet")
    expect moved.status() == 200 and moved.body == `{"name":"b1","ring":"fleet"}`
    expect admin().post("/hosts/b1/token", "").text_at("name") == "b1"
    expect scene.agent("a1").get("/agent/offers").status() == 401
    expect admin().delete("/hosts/b1").status() == 204 and enrolled() == ["a2", "f1"]
  })
}

test "a rename that's refused changes nothing, nor does one to the same name" {
  with_fleet(rings_to_rename(), scene => {
    taken = rename_host("a1", "a2")
    expect taken.status() == 409 and taken.text_at("error") == "name_taken"
    for name in ["B1", "a b", "", "#1", "x".repeat(254)] {
      expect rename_host("a1", name).status() == 400
    }

    for name in ["b1", "zz", "a2"] { expect rename_host("zz", name).status() == 404 }
    for caller in [copy scene.manager, person("aud", "auditor"), scene.agent("a1")] {
      expect rename_host("a1", "b1", by: caller).status() == 403
    }

    same = rename_host("a1", "a1")
    expect same.status() == 200 and same.body == `{"name":"a1","ring":"test"}`
    expect enrolled() == ["a1", "a2", "f1"]
  })
}

test "a rollout that starts after a rename has the new name" {
  with_fleet(rings_to_rename(), first => {
    rename("a1", "b1")
    scene = first.started()
    expect hosts_in(scene.results(each("", "standing=silent"))) == ["a2", "b1", "f1"]
    expect scene.action("a1") == "install"
  })
}

test "a soak carries on through a rename" {
  with_rollout(rings_to_rename(), scene => {
    scene.succeed(["a1", "a2"])
    rename("a1", "b1")
    expect scene.action("a1") == "confirm"
    wait(3s)
    scene.succeed(["a1", "a2"])
    expect scene.ring() == "fleet" and scene.result_of("b1", "standing") == "soaked"
  })
}

test "a failure stays with its host through each rename" {
  with_rollout(rings_to_rename(), scene => {
    expect scene.report_detail("a1", "failed", `"disk full"`) == 204
    rename("a1", "b1")
    rename("b1", "c1")
    expect scene.action("a1") == "retry" and hosts_in(scene.results("standing=failed")) == ["c1"]
    expect scene.result_of("c1", "report.detail") == "disk full"
  })
}

test "another machine can be enrolled under the old name" {
  with_fleet(rings_to_rename(), first => {
    rename("a1", "b1")
    reply = add_host("a1", "fleet")
    expect reply.status() == 201 and enrolled() == ["a1", "a2", "b1", "f1"]
    var scene = first.started()
    scene.agents["new"] = with_token("new", reply.text_at("token"))
    expect scene.action("a1") == "install" and scene.action("new") == ""
  })
}

test "a machine that's enrolled under the old name midway counts too, and starts from nothing" {
  with_rollout(rings_to_rename(), first => {
    first.soak(["a1"])
    rename("a1", "b1")
    var scene = copy first
    scene.agents["new"] = enroll("a1", "test")
    expect scene.action("new") == "install" and scene.action("a1") == "confirm"

    scene.fail_on(["new"])
    expect scene.standings() == ["a1 failed", "a2 silent", "b1 soaked", "f1 silent"]
  })
}

test "a host that takes a removed host's name keeps its soak, and the other still counts" {
  has_failed = each(false, true)
  with_rollout(rings_to_rename(), scene => {
    if has_failed { scene.fail_on(["a2"]) }
    scene.succeed(["a1"])
    expect admin().delete("/hosts/a2").status() == 204
    rename("a1", "a2")
    expect scene.action("a1") == "confirm" and enrolled() == ["a2", "f1"]

    wait(3s)
    scene.succeed(["a1"])
    removed = if has_failed { "a2 failed" } else { "a2 silent" }
    expect scene.ring() == "test" and scene.standings() == [removed, "a2 soaked", "f1 silent"]

    // Once the name is free again, the removed host can come back as itself.
    rename("a2", "b1")
    scene.with_host("a2", "test").soak(["a2"])
    expect scene.ring() == "fleet" and scene.standings() == ["a2 soaked", "b1 soaked", "f1 silent"]
  })
}

test "a host that counts nowhere doesn't get the seat of the removed host whose name it takes" {
  with_limited_pilot(first => {
    first.fail_on(["p1"])
    expect admin().delete("/hosts/p1").status() == 204
    scene = first.with_host("n1", "test")
    rename("n1", "p1")
    expect scene.action("n1") == "install"
    scene.succeed(["n1"])
    expect scene.new_failures("pilot") == 1
      and scene.standings()[1..3] == ["p1 failed", "p1 uncounted"]
  })
}

test "a renamed host that's removed and enrolled again counts once" {
  with_rollout(rings_to_rename(), first => {
    first.soak(["a1"])
    rename("a1", "b1")
    expect admin().delete("/hosts/b1").status() == 204
    scene = first.with_host("b1", "test")
    expect scene.action("b1") == "install"
    scene.succeed(["b1"])
    expect scene.standings() == ["a2 silent", "b1 soaking", "f1 silent"]
  })
}

test "a rename neither lifts a host's limit on reports, nor leaves it to the next with its name" {
  with_rollout(usual_rings(), first => {
    for _ in 0..700 { _ = first.report("t1") }
    rename("t1", "u1")
    expect List.filled_by(20, _ => first.report("t1").status()).has(429)
    scene = first.with_host("t1", "test")
    expect List.filled_by(20, _ => scene.report("t1").status()).all(status => status == 204)
  })
}

test "a fall back names a host as it was called then" {
  with_patch_in_pilot(scene => {
    rename("t1", "u1")
    scene.fail_on(["t1"])
    rename("u1", "v1")
    expect scene.events().find("fell_back") is some(i)
      and scene.history().text_at("items.{i}.host") == "u1"
  })
}

// ## Data that the first release saved

// fixtures/record.sh says what happened to each of its rollouts. The test's clock is weeks later.
const first_release = embed "../fixtures/first_release/data/"
const told_by_first_release: [u8] = embed "../fixtures/first_release/told.json"

fn with_old_rollout(patch: Str, steps: fn(Scene)) {
  told = json.parse(told_by_first_release)
  paths = first_release.map(((name, _)) => "data/{name}")
  files = List.filled_by(paths.size, i => (paths[i][..], first_release[i].1))
  scenarios.run(main, settings: server_settings(), files: files, () => {
    var agents = Map<Text, TestClient>()
    for host in ["t1", "t2", "t3", "t4", "f1"] {
      agents[host] = with_token(host, told.at("tokens").at(host).text())
    }

    manager = with_token("rita", told.at("tokens").at("rita").text())
    wait(5s)
    steps(Scene { manager, agents, id: told.at(patch).at("id").text() })
  })
}

test "the first release's history keeps its figures, and has 0 for unconfirmed" {
  patch = each("KB1", "KB2", "KB3")
  with_old_rollout(patch, scene => {
    told = json.parse(told_by_first_release)
    entries = scene.manager.get("/rollouts/{scene.id}/history")
    old_entries = told.at(patch).at("history").at("items").list(entry => entry.json())
    expect old_entries.size >= 3 and not old_entries.any(entry => entry.contains("unconfirmed"))
    for i, entry in old_entries {
      expect entries.json_at("items.{i}") == entry.replace(`"stale":`, `"unconfirmed":0,"stale":`)
    }
  })
}

test "the first release's rings and rollouts have no limits" {
  with_old_rollout("KB1", scene => {
    expect not admin().get("/rings").contains("max_failures")
    for host in scene.agents.keys().reversed() { scene.fail_on([host]) }
    shown = scene.show()
    expect shown.text_at("status") == "running" and not shown.contains("new_failures")
  })
}

test "a ring that the first release passed on unconfirmed hosts stays passed until one fails" {
  with_old_rollout("KB2", scene => {
    expect scene.ring() == "fleet" and scene.count("test", "unconfirmed") == 4
    expect scene.action("f1") == "install" and scene.action("t1") == "confirm"

    _ = scene.report("t1", "failed")
    expect scene.ring() == "test" and scene.action("f1") == ""
    expect scene.recorded("fell_back", "succeeded") == 0
  })
}

// The first release's index of successes didn't say how long each had lasted.
test "soaks that were finished under the first release count when a late failure is judged" {
  with_old_rollout("KB1", scene => {
    _ = scene.report("t3", "failed")
    expect scene.ring() == "fleet" and scene.action("t1") == ""

    _ = scene.report("t1", "failed")
    expect scene.ring() == "test" and scene.recorded("fell_back", "succeeded") == 1
  })
}

test "a soak that began under the first release needs confirming, and then goes on to the end" {
  with_old_rollout("KB3", scene => {
    expect scene.ring() == "test"
      and scene.events().last_items(2) == ["soaking", "awaiting_reports"]
    expect scene.recorded("awaiting_reports", "tally.unconfirmed") == 2

    scene.succeed(["t1", "t2"])
    scene.soak(["f1"])
    crash()
    expect scene.ring() == "complete"
  })
}

test "a host that's enrolled again doesn't keep a soak that the first release saved" {
  with_old_rollout("KB1", first => {
    scenarios.move_clock(-24h * 365)
    expect first.action("t1") == ""
    _ = admin().delete("/hosts/t1")
    expect first.with_host("t1", "test").action("t1") == "install"
  })
}

test "a host that the first release saved can be renamed, and keeps its soak" {
  with_old_rollout("KB3", scene => {
    rename("t1", "u1")
    expect enrolled() == ["f1", "t2", "t3", "t4", "u1"] and scene.action("t1") == "confirm"
    scene.succeed(["t1", "t2"])
    expect scene.ring() == "fleet" and scene.result_of("u1", "standing") == "soaked"
  })
}

// ## Against the model

type Machine = a | b | c | d | e | f
type Position = Int where 0 <= it <= 2
type RingsPassed = Int where 0 <= it <= 3
type Hours = Int where 1 <= it <= 4

type Step =
  | report(Machine, Bool)
  | all_succeed
  | pass(Hours)
  | place(Machine, Position)
  // Host f reports from the first ring, and then goes to this one.
  | set_up_and_move(Bool, Position)
  // Host f goes to this ring, and fails there.
  | join_and_fail(Position)
  | remove(Machine)
  | rename(Machine, Machine)
  // The second host is removed, and the first is given its name.
  | take_over(Machine, Machine)
  | pause_or_resume
  | accept_failures
  | crash

type Steps = List<Step> where it.size <= 24

fn Scene.follow(edit self, edit plain: Model, step: Step) {
  match step {
    :report(host, is_success) => if @agents.has(host.name) {
      passed_before = plain.passed
      reply = @report(host.name, if is_success { "succeeded" } else { "failed" })
      expect reply.status() == plain.report(host.name, is_success)
      if plain.status == "halted" { expect @status() == "halted" }
      if plain.passed < passed_before {
        expect @recorded("fell_back", "succeeded") == plain.finished(plain.passed)
        expect @recorded("fell_back", "needed") == plain.needed(plain.passed)
      }
    }
    :all_succeed => for host in Machine.all {
      @follow(edit plain, :report(host, true))
      wait(1s)
      plain.promote()
    }
    :pass(hours) => {
      wait(1h * hours)
      plain.wait(60 * hours)
    }
    :place(host, position) => {
      ring = ring_names[position]
      if plain.is_enrolled(host.name) {
        expect move_host(host.name, ring).status() == 200
      } else {
        @agents[host.name] = enroll(host.name, ring)
      }

      plain.place(host.name, position)
    }
    :set_up_and_move(is_success, position) =>
      @follow_each(edit plain, [:place(:f, 0), :report(:f, is_success), :place(:f, position)])
    :join_and_fail(position) => @follow_each(edit plain, [:place(:f, position), :report(:f, false)])
    :remove(host) => if plain.is_enrolled(host.name) {
      expect admin().delete("/hosts/{host.name}").status() == 204
      plain.remove(host.name)
    }
    :rename(host, to) => {
      status = plain.rename(host.name, to.name)
      expect rename_host(host.name, to.name).status() == status
      if status == 200 and @agents.swap_remove(host.name) is some(agent) {
        @agents[to.name] = agent
      }
    }
    :take_over(host, to) => for part in [Step.remove(to), :rename(host, to)] {
      @follow(edit plain, part)
    }
    :pause_or_resume => if plain.status == "running" {
      expect @steer("pause").status() == 200
      plain.pause()
    } else {
      expect @steer("resume").status() == plain.resume()
    }
    :accept_failures => {
      if plain.status == "running" { @follow(edit plain, :pause_or_resume) }
      expect @accept() == plain.accept()
    }
    :crash => crash()
  }
}

fn Scene.follow_each(edit self, edit plain: Model, parts: [Step]) {
  for part in parts {
    @follow(edit plain, part)
    wait(1s)
    plain.promote()
  }
}

// An auditor is shown the model's figures, and the history ends with the present reason for a hold.
fn Scene.expect_same_account(self, plain: Model) {
  shown = @show()
  for ring in 0..ring_names.size {
    expect shown.json_at("rings.{ring}.tally") == plain.tally(ring)
    expect hosts_in(@results("standing=failed&ring={ring_names[ring]}")) == plain.failed(ring)
    if plain.max_failures is not none {
      expect shown.int_at("rings.{ring}.new_failures") == plain.new_failures(ring)
    }
  }

  expect shown.text_at("status") == plain.status and @accepted() == plain.accepted()
  expect @standings() == plain.standings()
  if plain.status != "running" or plain.passed == ring_names.size { return }

  entries = @history()
  expect entries.text_at("items.{entries.int_at("items.size") - 1}.because") == plain.hold()
}

// The first steps take the rollout as far as `head_start`, which chance alone would seldom do.
fn compare_with_model(max_failures: Int?, head_start: RingsPassed, steps: [Step]) {
  with_fleet(model_rings(max_failures), empty => {
    var scene = copy empty
    var plain = Model(max_failures)
    for (host, position) in [(Machine.a, 0), (:b, 0), (:c, 0), (:d, 1), (:e, 2)] {
      scene.follow(edit plain, :place(host, Position(position)))
    }

    scene = scene.started()
    first_steps =
      List.filled_by(3 * head_start, i => if i % 3 == 1 { Step.pass(2) } else { :all_succeed })
    for step in first_steps + steps {
      scene.follow(edit plain, step)
      wait(1s)
      plain.promote()
      expect scene.ring() == (ring_names.get(plain.passed) else "complete")
      scene.expect_same_account(plain)
      for host in scene.agents.keys() {
        if plain.is_enrolled(host) { expect scene.action(host) == plain.action(host) }
      }
    }
  })
}

test "the server agrees with a plain model" (head_start: RingsPassed, steps: Steps) {
  set_time_limit(5m)
  compare_with_model(none, head_start, steps)
}

// Each drawn step follows a failure, since chance alone would seldom reach a limit twice.
type Limit = Int where 0 <= it <= 1
type Troubles = List<(Machine, Step)> where it.size <= 12

test "it agrees when the rings have a limit too" (
  limit: Limit,
  head_start: RingsPassed,
  troubles: Troubles,
) {
  set_time_limit(5m)
  var steps = List<Step>()
  for (host, step) in troubles { steps.extend([Step.report(host, false), step]) }
  compare_with_model(limit, head_start, steps)
}

// ## Races and faults

test "failures that arrive together halt a rollout once, before the second is answered" {
  with_limited_pilot(scene => {
    offers = simulate(only: [], () => tasks.map_index(3, i => {
      expect scene.report("p{i + 1}", "failed").status() == 204
      scene.action("p6")
    }))

    expect offers.count(action => action == "install") <= 1
    expect scene.events().count(event => event == "halted") == 1
    expect scene.recorded("halted", "new_failures") == 2 and scene.new_failures("pilot") == 3
  })
}

test "new hosts' failures that arrive together halt a rollout once, before the second is answered" {
  with_new_hosts(first => {
    scene = first.with_host("n4", "fleet")
    offers = simulate(only: [], () => tasks.map_index(3, i => {
      expect scene.report("n{i + 1}", "failed").status() == 204
      scene.action("n4")
    }))

    expect offers.count(action => action == "install") <= 1
    expect scene.events().count(event => event == "halted") == 1
    expect scene.recorded("halted", "new_failures") == 2 and scene.new_failures("fleet") == 3
  })
}

test "a failure that races with two acceptances is either accepted once or new" {
  with_limited_pilot(scene => {
    scene.fail_on(["p1", "p2"])
    managers = [scene.manager, person("rob", "release_manager")]
    replies = simulate(only: [], () => tasks.map_index(3, i => {
      if i == 2 { return scene.report("p3", "failed") }
      managers[i].post("/rollouts/{scene.id}/resume", acceptance)
    }))

    expect replies.map(reply => reply.status()).sorted() == [200, 204, 409]
    accepted = scene.recorded("resumed", "accepted_failures")
    expect scene.accepted().size == accepted and accepted + scene.new_failures("pilot") == 3
  })
}

test "of two renames and an enrollment that race for a name, just one gets it" {
  with_fleet(rings_to_rename(), _ => {
    statuses = simulate(only: [], () => tasks.map_index(3, i => {
      if i == 0 { add_host("b1", "test").status() } else { rename_host("a{i}", "b1").status() }
    }))

    expected: List<Text> = match statuses {
      [201, 409, 409] => ["a1", "a2", "b1", "f1"]
      [409, 200, 409] => ["a2", "b1", "f1"]
      [409, 409, 200] => ["a1", "b1", "f1"]
      else => panic("just one gets the name")
    }

    expect enrolled() == expected
  })
}

test "a report is its own host's, even if another gets that host's name while it's being sent" {
  takes = each(0s, 200ms, 4s)
  with_fleet(rings_to_rename(), first => {
    var scene = first.started()
    scene.agents["a1"] = scene.agent("a1").with_slow_body(takes)
    _ = simulate(only: [], () => tasks.map_index(2, i => {
      if i == 0 {
        expect scene.report("a1", "failed").status() == 204
      } else {
        wait(takes / 2)
        rename("a1", "b1")
        rename("a2", "a1")
      }
    }))

    expect scene.standings() == ["a1 silent", "b1 failed", "f1 silent"]
  })
}

test "whatever fails, a rename is saved whole or not at all, and the agent carries on" {
  set_time_limit(120s)
  with_rollout(rings_to_rename(), scene => {
    scene.succeed(["a1"])
    reply = simulate(() => rename_host("a1", "a0"))
    wait(1m)
    name = if reply.end is :status(200) or enrolled().has("a0") { "a0" } else { "a1" }
    expect enrolled() == [name, "a2", "f1"] and hosts_in(scene.results("")) == [name, "a2", "f1"]
    expect scene.action("a1") == "confirm"
  })
}

test "whatever fails, the failure that's over the limit is saved with its halt" {
  set_time_limit(120s)
  with_limited_pilot(scene => {
    scene.fail_on(["p1"])
    reply = simulate(() => scene.report("p2", "failed"))
    wait(1m)
    shown = scene.show()
    is_saved = shown.int_at("rings.1.new_failures") == 2
    expect is_saved or reply.end is not :status(204)
    expect shown.text_at("status") == if is_saved { "halted" } else { "running" }
  })
}

test "a rename is refused when the disk is full" {
  with_fleet(rings_to_rename(), _ => {
    fill_disk()
    expect rename_host("a1", "b".repeat(253)).status() == 507 and enrolled() == ["a1", "a2", "f1"]
  })
}
