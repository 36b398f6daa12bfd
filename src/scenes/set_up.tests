// Setting up the rings, the hosts and the patches.
import json
import server/scenarios
import ../main { with_server }
import ./support/clients { add_host, add_patch, admin, arrange, move_host, person, ring, RingPlan }
import ./support/scene { crash }

with scenarios

// ## Rings

test "rings keep their order, and outlast a crash" {
  with_server(() => {
    expect arrange([ring("test"), ring("pilot"), ring("fleet")]).status() == 200
    expect arrange(["pilot", "canary"].map(name => ring(name, soak: 2h, quota: 90))).status() == 200
    crash()
    rings = admin().get("/rings")
    expect rings.int_at("rings.size") == 2 and rings.text_at("rings.1.name") == "canary"
    expect rings.json_at("rings.0")
      == `{"name":"pilot","soak_seconds":7200,"quota_percent":90,"stale_after_seconds":86400}`
  })
}

test "a ring needs a name of its own, and a quota and soak time that make sense" {
  with_server(() => {
    expect arrange([ring("test"), ring("test")]).status() == 400
    expect arrange([ring("a/b")]).status() == 400
    expect arrange([ring("test", quota: 0)]).status() == 400
    expect arrange([ring("test", quota: 101)]).status() == 400
    expect arrange([ring("test", soak: -1s)]).status() == 400
    expect admin().get("/rings").int_at("rings.size") == 0
  })
}

// Returns a ring that has this JSON as its `max_failures`.
fn limited_to(name: Str, limit_json: Str) -> RingPlan {
  RingPlan {
    ..ring(name),
    max_failures: json.RawJson.read_json(limit_json) else panic("it's JSON"),
  }
}

test "a limit is a whole number up to 50,000, and is shown only when it's set" {
  with_server(() => {
    for limit in ["-1", "1.5", "50001", `"1"`, "true"] {
      expect arrange([limited_to("pilot", limit)]).status() == 400
    }

    valid = [limited_to("test", "null"), ring("pilot", limit: 0), ring("fleet", limit: 50_000)]
    expect arrange(valid).status() == 200
    rings = admin().get("/rings")
    expect not rings.json_at("rings.0").contains("max_failures")
    expect rings.int_at("rings.1.max_failures") == 0
    expect rings.int_at("rings.2.max_failures") == 50_000
  })
}

// ## Hosts

test "a host is in exactly one ring, which can't be dropped from under it" {
  with_server(() => {
    _ = arrange([ring("test"), ring("fleet")])
    expect add_host("a", "test").status() == 201
    expect add_host("a", "fleet").text_at("error") == "name_taken"
    expect add_host("A", "fleet").status() == 400
    expect add_host("b", "nowhere").text_at("error") == "unknown_ring"
    expect move_host("a", "nowhere").text_at("error") == "unknown_ring"
    expect arrange([ring("fleet")]).text_at("error") == "ring_in_use"

    expect move_host("a", "fleet").status() == 200
    expect admin().get("/hosts").json_at("items") == `[{"name":"a","ring":"fleet"}]`
    expect arrange([ring("fleet")]).status() == 200
  })
}

// ## Patches

test "a release manager adds a patch, whose name can't be used again" {
  with_server(() => {
    manager = person("rita", "release_manager")
    expect add_patch(admin(), "KB1").status() == 403
    expect add_patch(manager, "KB1").status() == 201
    expect add_patch(manager, "KB1").text_at("error") == "name_taken"
    expect admin().get("/patches").json_at("items") == `[{"name":"KB1","artifact":"KB1.deb"}]`
  })
}

// ## Lists

test "a list is read a page at a time" {
  with_server(() => {
    _ = arrange([ring("test")])
    for name in ["a", "b", "c"] { _ = add_host(name, "test") }
    first = admin().get("/hosts?limit=2")
    last = admin().get("/hosts?limit=2&from={first.text_at("next")}")
    expect first.int_at("items.size") == 2
    expect last.body == `{"items":[{"name":"c","ring":"test"}],"next":null}`
  })
}
