// Starting, pausing, resuming and withdrawing a rollout.
import json
import tasks
import server/scenarios { wait }
import ../main { with_server }
import ./support/clients { add_host, add_patch, admin, arrange, move_host, person, ring }
import ./support/scene { fill_disk, usual_rings, with_rollout, Scene }

with scenarios

// ## Starting

test "a rollout starts in the first ring, with every host silent" {
  with_rollout(usual_rings(), scene => {
    shown = scene.show()
    expect shown.text_at("status") == "running" and shown.text_at("ring") == "test"
    expect shown.text_at("rings.0.state") == "open" and shown.text_at("rings.1.state") == "closed"
    expect shown.text_at("rings.0.hold") == "awaiting_reports"
    expect shown.json_at("rings.0.tally")
      == `{"hosts":3,"needed":2,"soaked":0,"soaking":0,"unconfirmed":0,"stale":0,"failed":0,"silent":3}`
    expect admin().get("/rollouts").text_at("items.0.id") == scene.id
    expect admin().get("/rollouts/unknown").status() == 404
  })
}

test "a rollout needs a patch that has none yet, and hosts in every ring" {
  with_server(() => {
    manager = person("rita", "release_manager")
    body = `{"patch":"KB1"}`
    expect manager.post("/rollouts", body).text_at("error") == "unknown_patch"
    _ = add_patch(manager, "KB1")
    expect manager.post("/rollouts", body).text_at("error") == "no_rings"
    _ = arrange([ring("test"), ring("fleet")])
    _ = add_host("f1", "fleet")
    expect manager.post("/rollouts", body).text_at("error") == "empty_ring"
    _ = add_host("t1", "test")
    expect admin().post("/rollouts", body).status() == 403
    expect manager.post("/rollouts", body).status() == 201
    expect manager.post("/rollouts", body).text_at("error") == "already_started"
  })
}

test "the rollouts are listed newest first" {
  with_rollout([ring("test", ["a1"]), ring("fleet", ["f1"])], first => {
    (second, third) = (first.started("a"), first.started("z"))
    listed = json.parse(admin().get("/rollouts").body).at("items").list(it => it.at("id").text())
    expect listed == [third.id, second.id, first.id]
  })
}

test "removing or moving hosts, or easing the quota, doesn't change what a ring needs" {
  with_rollout(usual_rings(), scene => {
    before = scene.show().body
    expect admin().delete("/hosts/t2").status() == 204
    expect move_host("t3", "fleet").status() == 200
    expect arrange(["fleet", "pilot", "test"].map(name => ring(name, quota: 1))).status() == 200
    expect scene.show().body == before
  })
}

// ## Pausing and withdrawing

test "a paused patch is neither offered nor promoted, but it goes on soaking" {
  with_rollout(usual_rings(), scene => {
    expect scene.steer("resume").text_at("error") == "same_status"
    expect scene.steer("pause").text_at("status") == "paused"
    scene.soak(["t1", "t2"])
    expect scene.ring() == "test" and scene.action("t3") == ""

    expect scene.steer("resume").text_at("status") == "running"
    wait(5s)
    expect scene.ring() == "pilot" and scene.action("t3") == "install"
    expect scene.events().last_items(4) == ["paused", "resumed", "advanced", "awaiting_reports"]
  })
}

test "a withdrawal is final, and a new rollout of the patch starts from nothing" {
  with_rollout(usual_rings(), scene => {
    scene.soak(["t1", "t2"])
    expect scene.steer("withdraw").text_at("status") == "withdrawn"
    expect scene.action("p1") == "" and scene.report("p1").text_at("error") == "withdrawn"
    expect scene.steer("resume").text_at("error") == "withdrawn"
    expect scene.manager.get("/rollouts/{scene.id}/history").contains("ticket 7")

    again = scene.started("KB1")
    wait(2h)
    expect again.ring() == "test" and again.show().int_at("rings.0.tally.silent") == 3
  })
}

test "only a release manager steers a rollout, and has to say why" {
  with_rollout(usual_rings(), scene => {
    callers = [admin(), person("aud", "auditor"), scene.agent("t1")]
    for verb in ["pause", "resume", "withdraw"] {
      path = "/rollouts/{scene.id}/{verb}"
      expect callers.all(caller => caller.post(path, `{"reason":"no"}`).status() == 403)
      expect scene.manager.post(path, `{"reason":" "}`).status() == 400
    }
  })
}

test "a reason has at most 1,000 bytes" {
  with_rollout([ring("test", ["a1"]), ring("fleet", ["f1"])], scene => {
    for (size, status) in [(1_001, 400), (1_000, 200)] {
      body = json.object().put("reason", "r".repeat(size)).finish()
      expect scene.manager.post("/rollouts/{scene.id}/pause", body).status() == status
    }
  })
}

// ## Races and faults

test "when two managers start a patch as a host is enrolled, there's one rollout and it has the host" {
  with_rollout(usual_rings(), scene => {
    _ = add_patch(scene.manager, "KB2")
    managers = [scene.manager, person("rob", "release_manager")]
    replies = simulate(only: [], () => tasks.map_index(3, i => {
      if i == 2 { add_host("t4", "test") } else { managers[i].post("/rollouts", `{"patch":"KB2"}`) }
    }))

    expect replies[..2].map(reply => reply.status()).sorted() == [201, 409]
    id = scene.manager.get("/rollouts").text_at("items.0.id")
    expect Scene { ..scene, id }.show().int_at("rings.0.tally.hosts") == 4
  })
}

test "a patch never advances after a pause that raced with the report that it was waiting for" {
  with_rollout(usual_rings(), scene => {
    scene.soak(["t1"])
    wait(24h)
    scene.soak(["t2"])
    _ = simulate(only: [], () => {
      tasks.map_index(2, i => if i == 0 { scene.report("t1") } else { scene.steer("pause") })
    })

    wait(1h)
    expect scene.events().last() == "paused"
    expect scene.events().has("advanced") == (scene.ring() == "pilot")
  })
}

test "a patch can be paused or withdrawn when the disk is full" {
  verb = each("pause", "withdraw")
  with_rollout(usual_rings(), scene => {
    fill_disk()
    expect scene.steer(verb).status() == 200 and scene.action("t1") == ""
  })
}
