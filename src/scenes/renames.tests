// Renaming a host. A scene goes on knowing its agent by the name that it was enrolled under.
import tasks
import server/scenarios { wait }
import ./support/clients {
  add_host, admin, enroll, move_host, person, rename_host, ring, with_token, RingPlan,
}
import ./support/scene {
  crash, enrolled, fill_disk, hosts_in, rename, usual_rings, with_fleet, with_limited_pilot,
  with_patch_in_pilot, with_rollout,
}

with scenarios

fn rings_to_rename() -> List<RingPlan> {
  [ring("test", ["a1", "a2"], soak: 2s), ring("fleet", ["f1"])]
}

test "a renamed host keeps its ring and its token, and the routes know only its new name" {
  with_fleet(rings_to_rename(), scene => {
    reply = rename_host("a1", "b1")
    expect reply.status() == 200 and reply.body == `{"name":"b1","ring":"test"}`
    for _ in 0..2 {
      expect enrolled() == ["a2", "b1", "f1"]
      expect scene.agent("a1").get("/agent/offers").status() == 200
      expect move_host("a1", "fleet").status() == 404 and rename_host("a1", "c1").status() == 404
      expect admin().delete("/hosts/a1").status() == 404
      expect admin().post("/hosts/a1/token", "").status() == 404
      expect add_host("b1", "test").text_at("error") == "name_taken"
      crash()
    }

    moved = move_host("b1", "fleet")
    expect moved.status() == 200 and moved.body == `{"name":"b1","ring":"fleet"}`
    expect admin().post("/hosts/b1/token", "").text_at("name") == "b1"
    expect scene.agent("a1").get("/agent/offers").status() == 401
    expect admin().delete("/hosts/b1").status() == 204 and enrolled() == ["a2", "f1"]
  })
}

test "a rename that's refused changes nothing, nor does one to the same name" {
  with_fleet(rings_to_rename(), scene => {
    taken = rename_host("a1", "a2")
    expect taken.status() == 409 and taken.text_at("error") == "name_taken"
    for name in ["B1", "a b", "", "#1", "x".repeat(254)] {
      expect rename_host("a1", name).status() == 400
    }

    for name in ["b1", "zz", "a2"] { expect rename_host("zz", name).status() == 404 }
    for caller in [copy scene.manager, person("aud", "auditor"), scene.agent("a1")] {
      expect rename_host("a1", "b1", by: caller).status() == 403
    }

    same = rename_host("a1", "a1")
    expect same.status() == 200 and same.body == `{"name":"a1","ring":"test"}`
    expect enrolled() == ["a1", "a2", "f1"]
  })
}

test "a rollout that starts after a rename has the new name" {
  with_fleet(rings_to_rename(), first => {
    rename("a1", "b1")
    scene = first.started()
    expect hosts_in(scene.results(each("", "standing=silent"))) == ["a2", "b1", "f1"]
    expect scene.action("a1") == "install"
  })
}

test "a soak carries on through a rename" {
  with_rollout(rings_to_rename(), scene => {
    scene.succeed(["a1", "a2"])
    rename("a1", "b1")
    expect scene.action("a1") == "confirm"
    wait(3s)
    scene.succeed(["a1", "a2"])
    expect scene.ring() == "fleet" and scene.result_of("b1", "standing") == "soaked"
  })
}

test "a failure stays with its host through each rename" {
  with_rollout(rings_to_rename(), scene => {
    expect scene.report_detail("a1", "failed", `"disk full"`) == 204
    rename("a1", "b1")
    rename("b1", "c1")
    expect scene.action("a1") == "retry" and hosts_in(scene.results("standing=failed")) == ["c1"]
    expect scene.result_of("c1", "report.detail") == "disk full"
  })
}

test "another machine can be enrolled under the old name" {
  with_fleet(rings_to_rename(), first => {
    rename("a1", "b1")
    reply = add_host("a1", "fleet")
    expect reply.status() == 201 and enrolled() == ["a1", "a2", "b1", "f1"]
    var scene = first.started()
    scene.agents["new"] = with_token("new", reply.text_at("token"))
    expect scene.action("a1") == "install" and scene.action("new") == ""
  })
}

test "a machine that's enrolled under the old name midway counts too, and starts from nothing" {
  with_rollout(rings_to_rename(), first => {
    first.soak(["a1"])
    rename("a1", "b1")
    var scene = copy first
    scene.agents["new"] = enroll("a1", "test")
    expect scene.action("new") == "install" and scene.action("a1") == "confirm"

    scene.fail_on(["new"])
    expect scene.standings() == ["a1 failed", "a2 silent", "b1 soaked", "f1 silent"]
  })
}

test "a host that takes a removed host's name keeps its soak, and the other still counts" {
  has_failed = each(false, true)
  with_rollout(rings_to_rename(), scene => {
    if has_failed { scene.fail_on(["a2"]) }
    scene.succeed(["a1"])
    expect admin().delete("/hosts/a2").status() == 204
    rename("a1", "a2")
    expect scene.action("a1") == "confirm" and enrolled() == ["a2", "f1"]

    wait(3s)
    scene.succeed(["a1"])
    removed = if has_failed { "a2 failed" } else { "a2 silent" }
    expect scene.ring() == "test" and scene.standings() == [removed, "a2 soaked", "f1 silent"]

    // Once the name is free again, the removed host can come back as itself.
    rename("a2", "b1")
    scene.with_host("a2", "test").soak(["a2"])
    expect scene.ring() == "fleet" and scene.standings() == ["a2 soaked", "b1 soaked", "f1 silent"]
  })
}

test "a host that counts nowhere doesn't get the seat of the removed host whose name it takes" {
  with_limited_pilot(first => {
    first.fail_on(["p1"])
    expect admin().delete("/hosts/p1").status() == 204
    scene = first.with_host("n1", "test")
    rename("n1", "p1")
    expect scene.action("n1") == "install"
    scene.succeed(["n1"])
    expect scene.new_failures("pilot") == 1
      and scene.standings()[1..3] == ["p1 failed", "p1 uncounted"]
  })
}

test "a renamed host that's removed and enrolled again counts once" {
  with_rollout(rings_to_rename(), first => {
    first.soak(["a1"])
    rename("a1", "b1")
    expect admin().delete("/hosts/b1").status() == 204
    scene = first.with_host("b1", "test")
    expect scene.action("b1") == "install"
    scene.succeed(["b1"])
    expect scene.standings() == ["a2 silent", "b1 soaking", "f1 silent"]
  })
}

test "a machine that's enrolled under another name, and renamed to its old one, counts twice" {
  with_rollout([ring("test", ["a1", "a2"], quota: 60), ring("fleet", ["f1"])], first => {
    first.succeed(["a1"])
    expect admin().delete("/hosts/a1").status() == 204
    scene = first.with_host("tmp", "test")
    rename("tmp", "a1")
    scene.succeed(["tmp"])
    figures = ["hosts", "needed", "soaked", "silent"]
    expect figures.map(figure => scene.recorded("advanced", "tally.{figure}")) == [3, 2, 2, 1]
    expect scene.ring() == "fleet" and hosts_in(scene.results("")) == ["a1", "a1", "a2", "f1"]
  })
}

test "a rename neither lifts a host's limit on reports, nor leaves it to the next with its name" {
  with_rollout(usual_rings(), first => {
    for _ in 0..700 { _ = first.report("t1") }
    rename("t1", "u1")
    expect List.filled_by(20, _ => first.report("t1").status()).has(429)
    scene = first.with_host("t1", "test")
    expect List.filled_by(20, _ => scene.report("t1").status()).all(status => status == 204)
  })
}

test "a fall back names a host as it was called then" {
  with_patch_in_pilot(scene => {
    rename("t1", "u1")
    scene.fail_on(["t1"])
    rename("u1", "v1")
    expect scene.events().find("fell_back") is some(i)
      and scene.history().text_at("items.{i}.host") == "u1"
  })
}

// ## Races and faults

test "of two renames and an enrollment that race for a name, just one gets it" {
  with_fleet(rings_to_rename(), _ => {
    statuses = simulate(only: [], () => tasks.map_index(3, i => {
      if i == 0 { add_host("b1", "test").status() } else { rename_host("a{i}", "b1").status() }
    }))

    expected: List<Text> = match statuses {
      [201, 409, 409] => ["a1", "a2", "b1", "f1"]
      [409, 200, 409] => ["a2", "b1", "f1"]
      [409, 409, 200] => ["a1", "b1", "f1"]
      else => panic("just one gets the name")
    }

    expect enrolled() == expected
  })
}

test "a report is its own host's, even if another gets that host's name while it's being sent" {
  takes = each(0s, 200ms, 4s)
  with_fleet(rings_to_rename(), first => {
    var scene = first.started()
    scene.agents["a1"] = scene.agent("a1").with_slow_body(takes)
    _ = simulate(only: [], () => tasks.map_index(2, i => {
      if i == 0 {
        expect scene.report("a1", "failed").status() == 204
      } else {
        wait(takes / 2)
        rename("a1", "b1")
        rename("a2", "a1")
      }
    }))

    expect scene.standings() == ["a1 silent", "b1 failed", "f1 silent"]
  })
}

test "whatever fails, a rename is saved whole or not at all, and the agent carries on" {
  set_time_limit(120s)
  with_rollout(rings_to_rename(), scene => {
    scene.succeed(["a1"])
    reply = simulate(() => rename_host("a1", "a0"))
    wait(1m)
    name = if reply.end is :status(200) or enrolled().has("a0") { "a0" } else { "a1" }
    expect enrolled() == [name, "a2", "f1"] and hosts_in(scene.results("")) == [name, "a2", "f1"]
    expect scene.action("a1") == "confirm"
  })
}

test "a rename is refused when the disk is full" {
  with_fleet(rings_to_rename(), _ => {
    fill_disk()
    expect rename_host("a1", "b".repeat(253)).status() == 507 and enrolled() == ["a1", "a2", "f1"]
  })
}
