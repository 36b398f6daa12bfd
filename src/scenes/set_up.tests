// Setting up the rings, the hosts and the patches.
import json
import server/scenarios
import ../main { with_server }
import ./support/clients { add_host, add_patch, admin, arrange, move_host, person, ring, RingPlan }
import ./support/scene { crash, numbered, with_rollout }

with scenarios

// ## Rings

test "rings keep their order, and outlast a crash" {
  with_server(() => {
    expect arrange([ring("test"), ring("pilot"), ring("fleet")]).status() == 200
    expect arrange(["pilot", "canary"].map(name => ring(name, soak: 2h, quota: 90))).status() == 200
    crash()
    rings = admin().get("/rings")
    expect rings.int_at("rings.size") == 2 and rings.text_at("rings.1.name") == "canary"
    expect rings.json_at("rings.0")
      == `{"name":"pilot","soak_seconds":7200,"quota_percent":90,"stale_after_seconds":86400}`
  })
}

test "a ring needs a name of its own, and a quota and soak time that make sense" {
  with_server(() => {
    expect arrange([ring("test"), ring("test")]).status() == 400
    expect arrange([ring("a/b")]).status() == 400
    expect arrange([ring("test", quota: 0)]).status() == 400
    expect arrange([ring("test", quota: 101)]).status() == 400
    expect arrange([ring("test", soak: -1s)]).status() == 400
    expect admin().get("/rings").int_at("rings.size") == 0
  })
}

test "there are at most 100 rings, and their times are at most 365 days" {
  rings = [ring("test", ["a1"]), ring("fleet", ["f1"])]
  with_rollout(rings, _ => {
    for (more, status) in [(98, 200), (99, 400)] {
      expect arrange(rings + numbered("r", Size(more)).map(name => ring(name))).status() == status
    }

    year = 1s * 31_536_000
    for (time, status) in [(year, 200), (year + 1s, 400)] {
      expect arrange([ring("test", soak: time), ring("fleet")]).status() == status
    }

    for (time, status) in [(year, 200), (year + 1s, 400), (1s, 200), (0s, 400)] {
      expect arrange([ring("test", stale_after: time), ring("fleet")]).status() == status
    }
  })
}

// Returns a ring that has this JSON as its `max_failures`.
fn limited_to(name: Str, limit_json: Str) -> RingPlan {
  RingPlan {
    ..ring(name),
    max_failures: json.RawJson.read_json(limit_json) else panic("it's JSON"),
  }
}

test "a limit is a whole number up to 50,000, and is shown only when it's set" {
  with_server(() => {
    for limit in ["-1", "1.5", "50001", `"1"`, "true"] {
      expect arrange([limited_to("pilot", limit)]).status() == 400
    }

    valid = [limited_to("test", "null"), ring("pilot", limit: 0), ring("fleet", limit: 50_000)]
    expect arrange(valid).status() == 200
    rings = admin().get("/rings")
    expect not rings.json_at("rings.0").contains("max_failures")
    expect rings.int_at("rings.1.max_failures") == 0
    expect rings.int_at("rings.2.max_failures") == 50_000
  })
}

// ## Hosts

test "a host is in exactly one ring, which can't be dropped from under it" {
  with_server(() => {
    _ = arrange([ring("test"), ring("fleet")])
    expect add_host("a", "test").status() == 201
    expect add_host("a", "fleet").text_at("error") == "name_taken"
    expect add_host("A", "fleet").status() == 400
    expect add_host("b", "nowhere").text_at("error") == "unknown_ring"
    expect move_host("a", "nowhere").text_at("error") == "unknown_ring"
    expect arrange([ring("fleet")]).text_at("error") == "ring_in_use"

    expect move_host("a", "fleet").status() == 200
    expect admin().get("/hosts").json_at("items") == `[{"name":"a","ring":"fleet"}]`
    expect arrange([ring("fleet")]).status() == 200
  })
}

// ## Patches

test "a release manager adds a patch, whose name can't be used again" {
  with_server(() => {
    manager = person("rita", "release_manager")
    expect add_patch(admin(), "KB1").status() == 403
    expect add_patch(manager, "KB1").status() == 201
    expect add_patch(manager, "KB1").text_at("error") == "name_taken"
    expect admin().get("/patches").json_at("items") == `[{"name":"KB1","artifact":"KB1.deb"}]`
  })
}

test "an artifact has 1 to 2,000 bytes" {
  (size, status) = each((2_000, 201), (2_001, 400), (0, 400))
  with_rollout([ring("test", ["a1"]), ring("fleet", ["f1"])], scene => {
    body = json.object().put("name", "KB2").put("artifact", "a".repeat(size)).finish()
    expect scene.manager.post("/patches", body).status() == status
  })
}

// ## Lists

test "a list is read a page at a time" {
  with_server(() => {
    _ = arrange([ring("test")])
    for name in ["a", "b", "c"] { _ = add_host(name, "test") }
    first = admin().get("/hosts?limit=2")
    last = admin().get("/hosts?limit=2&from={first.text_at("next")}")
    expect first.int_at("items.size") == 2
    expect last.body == `{"items":[{"name":"c","ring":"test"}],"next":null}`
  })
}

test "a page has 100 items, unless 1 to 1,000 are asked for" {
  with_rollout([ring("test", ["a1"]), ring("fleet", ["f1"])], _ => {
    for name in numbered("n", 99) { expect add_host(name, "fleet").status() == 201 }
    first = admin().get("/hosts")
    expect first.int_at("items.size") == 100 and first.json_at("next") != "null"
    expect admin().get("/hosts?limit=1000").int_at("items.size") == 101
    for limit in [0, 1_001] { expect admin().get("/hosts?limit={limit}").status() == 400 }
  })
}
