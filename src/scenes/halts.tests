// Failure limits, and the halts that they bring. uncounted_failures.tests and accepting.tests go on
// from here.
import tasks
import server/scenarios { wait }
import ./support/clients { add_host, admin, arrange, move_host, ring }
import ./support/scene { crash, enlarge_fleet, fill_disk, with_limited_pilot, Scene }

with scenarios

// ## Halting

test "a ring that has a limit shows its new failures, which count each host once" {
  with_limited_pilot(scene => {
    expect scene.new_failures("pilot") == 0 and scene.show().int_at("rings.1.max_failures") == 1
    scene.fail_on(["p1", "p1", "p1"])
    expect scene.new_failures("pilot") == 1
    scene.succeed(["p1"])
    expect scene.new_failures("pilot") == 0
    expect not scene.show().json_at(each("rings.0", "rings.2")).contains("_failures")
  })
}

fn Scene.is_on_offer(self) -> Bool { @agents.keys().any(host => @action(host) != "") }

test "the failure that takes a ring over its limit halts the rollout at once, and just once" {
  with_limited_pilot(scene => {
    scene.fail_on(["p1", "p1", "p1"])
    expect scene.status() == "running" and scene.new_failures("pilot") == 1
    expect scene.action("p3") == "install"

    expect scene.report("p2", "failed").status() == 204
    expect scene.status() == "halted" and not scene.is_on_offer()
    expect scene.events().last() == "halted" and scene.recorded("halted", "new_failures") == 2
    entries = scene.history()
    expect entries.json_at("items.{scene.events().size - 1}").ends_with(
      `Z","ring":{"name":"pilot","soak_seconds":0,"quota_percent":50,"stale_after_seconds":86400,"max_failures":1},"new_failures":2}`
    )

    scene.fail_on(["p3"])
    expect scene.history().body == entries.body
    crash()
    expect scene.status() == "halted" and scene.steer("pause").status() == 409
    expect scene.steer("withdraw").status() == 200
    expect scene.steer("resume").text_at("error") == "withdrawn"
  })
}

test "a halted patch doesn't advance, and can be resumed once its ring is within the limit" {
  with_limited_pilot(scene => {
    scene.fail_on(["p1", "p2"])
    scene.succeed(["p3", "p4", "p5"])
    expect scene.ring() == "pilot"
    refused = scene.steer("resume")
    expect refused.status() == 409 and refused.text_at("error") == "over_failure_limit"
    expect refused.text_at("message") == "the ring pilot has new_failures 2, and max_failures 1"

    scene.succeed(["p1"])
    expect scene.status() == "halted" and scene.steer("resume").status() == 200
    wait(100ms)
    expect scene.ring() == "fleet"
  })
}

test "a refused resumption has the same answer when it's repeated, or the disk is full" {
  with_limited_pilot(first => {
    first.fail_on(["p1", "p2"])
    scene = Scene { ..first, manager: first.manager.with_header("idempotency-key", "the-same") }
    if each(false, true) { fill_disk() }
    for _ in 0..2 {
      refused = scene.steer("resume")
      expect refused.status() == 409
      expect refused.body
        == `{"error":"over_failure_limit","message":"the ring pilot has new_failures 2, and max_failures 1"}`
    }
  })
}

test "a paused rollout is halted too, and removing or moving the failed hosts doesn't help" {
  with_limited_pilot(scene => {
    scene.fail_on(["p1"])
    expect admin().delete("/hosts/p1").status() == 204 and scene.steer("pause").status() == 200
    scene.fail_on(["p2"])
    expect scene.status() == "halted" and scene.new_failures("pilot") == 2
    scene.move("p2", "fleet")
    expect scene.steer("resume").status() == 409
  })
}

test "one failure can take a patch back and then halt it" {
  is_paused = each(false, true)
  with_limited_pilot(scene => {
    scene.succeed(["p1", "p2", "p3"])
    scene.fail_on(["p4"])
    expect scene.ring() == "fleet" and scene.status() == "running"
    if is_paused { _ = scene.steer("pause") }

    _ = scene.report("p1", "failed")
    expect scene.ring() == "pilot" and scene.status() == "halted"
    wait(100ms)
    expect scene.events().last_items(2) == ["fell_back", "halted"]
    expect scene.recorded("fell_back", "succeeded") == 2
    expect scene.recorded("fell_back", "needed") == 3
    expect scene.recorded("halted", "new_failures") == 2
  })
}

test "a complete rollout can be halted, and a late failure still takes it back" {
  with_limited_pilot(first => {
    first.succeed(["p1", "p2", "p3"])
    first.succeed(["f1"])
    scene = first.with_host("n1", "pilot")
    scene.fail_on(["n1"])
    expect scene.ring() == "complete" and scene.new_failures("pilot") == 1
    scene.succeed(["n1"])

    scene.fail_on(["p4", "p5"])
    expect scene.status() == "halted" and scene.ring() == "complete"
    expect not scene.events().has("fell_back") and scene.action("p6") == ""

    scene.fail_on(["t1"])
    expect scene.status() == "halted" and scene.ring() == "test"
    expect scene.events().last_items(2) == ["halted", "fell_back"]
  })
}

test "a rollout keeps the limits that it started with, and its halt stops no other" {
  with_limited_pilot(scene => {
    expect arrange([ring("test"), ring("pilot", quota: 50, limit: 0), ring("fleet")]).status()
      == 200
    scene.fail_on(["p1"])
    expect scene.status() == "running"

    second = scene.started("KB2")
    second.succeed(["t1"])
    second.fail_on(["p1"])
    expect second.status() == "halted" and second.action("p2") == ""
    expect scene.action("p2") == "install"
  })
}

test "a closed ring halts a rollout, and a refusal names the earliest ring that's over" {
  with_limited_pilot(fleet_limit: 0, scene => {
    scene.succeed(["p1", "p2", "p3"])
    scene.fail_on(["p1", "f1"])
    expect scene.ring() == "pilot" and scene.status() == "halted"
    expect scene.recorded("halted", "ring.max_failures") == 0

    scene.fail_on(["p2"])
    expect scene.steer("resume").text_at("message").contains("pilot")
    scene.succeed(["p2"])
    expect scene.steer("resume").text_at("message").contains("fleet")
  })
}

// ## Failures that a host brings with it

test "a failing host that's moved to a ring, or enrolled again there, can halt the rollout" {
  (is_enrolled_again, is_paused) = (each(false, true), each(false, true))
  with_limited_pilot(first => {
    first.fail_on(["p1"])
    scene = first.with_uncounted_host("failed")
    wait(100ms)
    expect scene.status() == "running"
    if is_paused { _ = scene.steer("pause") }

    if is_enrolled_again { _ = admin().delete("/hosts/n1") }
    _ = if is_enrolled_again { add_host("n1", "pilot") } else { move_host("n1", "pilot") }
    wait(100ms)
    expect scene.status() == "halted" and scene.recorded("halted", "new_failures") == 2
    expect scene.count("pilot", "hosts") == 7 and scene.new_failures("pilot") == 2
  })
}

test "it halts the rollout from a closed ring, and even if the server crashes first" {
  has_crash = each(false, true)
  with_limited_pilot(fleet_limit: 0, first => {
    scene = first.with_uncounted_host("failed")
    _ = move_host("n1", "fleet")
    if has_crash { crash() }

    wait(if has_crash { 5s } else { 100ms })
    expect scene.status() == "halted" and scene.recorded("halted", "ring.max_failures") == 0
  })
}

test "the hosts that a fall back counts can halt the rollout, which a withdrawal forestalls" {
  verb = each("resume", "pause", "withdraw")
  with_limited_pilot(first => {
    first.succeed(["p1", "p2", "p3"])
    scene = first.with_host("n1", "test").with_host("n2", "test")
    scene.fail_on(["n1", "n2"])
    for host in ["n1", "n2"] { scene.move(host, "pilot") }
    expect scene.status() == "running"
    enlarge_fleet()
    _ = scene.report("t1", "failed")
    _ = scene.steer(verb)
    wait(5s)
    expect scene.status() == if verb == "withdraw" { "withdrawn" } else { "halted" }
  })
}

test "until the halt comes, the patch doesn't advance or resume, and a success doesn't avert it" {
  next = each("advance", "resume", "recover")
  with_limited_pilot(fleet_limit: 0, first => {
    scene = first.with_uncounted_host("failed")
    enlarge_fleet()
    scene.succeed(["p1", "p2"])

    // The review that this asks for comes before the checkup.
    if next == "advance" { _ = scene.report("p3") }
    if next == "resume" { _ = scene.steer("pause") }
    _ = move_host("n1", "fleet")
    expect scene.status() != "halted"
    if next == "resume" {
      expect scene.steer("resume").text_at("error") == "over_failure_limit"
    }

    if next == "recover" { _ = scene.report("n1") }

    wait(5s)
    expect scene.status() == "halted" and scene.ring() == "pilot"
    expect scene.events().count(event => event == "halted") == 1
    expect scene.recorded("halted", "new_failures") == 1
  })
}

// ## Races and faults

test "failures that arrive together halt a rollout once, before the second is answered" {
  with_limited_pilot(scene => {
    offers = simulate(only: [], () => tasks.map_index(3, i => {
      expect scene.report("p{i + 1}", "failed").status() == 204
      scene.action("p6")
    }))

    expect offers.count(action => action == "install") <= 1
    expect scene.events().count(event => event == "halted") == 1
    expect scene.recorded("halted", "new_failures") == 2 and scene.new_failures("pilot") == 3
  })
}

test "whatever fails, the failure that's over the limit is saved with its halt" {
  set_time_limit(120s)
  with_limited_pilot(scene => {
    scene.fail_on(["p1"])
    reply = simulate(() => scene.report("p2", "failed"))
    wait(1m)
    shown = scene.show()
    is_saved = shown.int_at("rings.1.new_failures") == 2
    expect is_saved or reply.end is not :status(204)
    expect shown.text_at("status") == if is_saved { "halted" } else { "running" }
  })
}
