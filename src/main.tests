// These tests run the real server on a simulated network, disk and clock.
import server/scenarios { anonymous, kill, start }
import ./clients {
  add_host, add_patch, add_person, admin, arrange, enroll, move_host, person, server_settings,
  with_token,
}

with scenarios

fn with_server(scene: fn()) { scenarios.run(main, settings: server_settings(), scene) }

// ## Rings

test "rings keep their order, and outlast a crash" {
  with_server(() => {
    expect arrange(["test", "pilot", "fleet"]).status() == 200
    expect arrange(["pilot", "canary"], soak: 2h, quota: 90).status() == 200
    kill()
    start([])
    rings = admin().get("/rings")
    expect rings.int_at("rings.size") == 2 and rings.text_at("rings.1.name") == "canary"
    expect rings.json_at("rings.0")
      == `{"name":"pilot","soak_seconds":7200,"quota_percent":90,"stale_after_seconds":86400}`
  })
}

test "a ring needs a name of its own, and a quota and soak time that make sense" {
  with_server(() => {
    expect arrange(["test", "test"]).status() == 400
    expect arrange(["a/b"]).status() == 400
    expect arrange(["test"], quota: 0).status() == 400
    expect arrange(["test"], quota: 101).status() == 400
    expect arrange(["test"], soak: -1s).status() == 400
    expect admin().get("/rings").int_at("rings.size") == 0
  })
}

test "a caller needs a token that was issued" {
  with_server(() => {
    expect anonymous().get("/rings").status() == 401
    expect with_token("eve", "a-token-that-was-guessed").get("/rings").status() == 401
  })
}

// ## People

test "a person's token works until they're removed" {
  with_server(() => {
    auditor = person("aud", "auditor")
    expect auditor.get("/rings").status() == 200
    expect admin().get("/people").json_at("items") == `[{"name":"aud","role":"auditor"}]`
    expect add_person("aud", "release_manager").status() == 409

    expect admin().delete("/people/aud").status() == 204
    expect admin().delete("/people/aud").status() == 404
    expect add_person("aud", "auditor").status() == 201
    expect auditor.get("/rings").status() == 401
  })
}

test "only an administrator arranges rings and issues tokens, and never an administrator's" {
  with_server(() => {
    for role in ["auditor", "release_manager"] {
      caller = person(role, role)
      expect caller.put("/rings", `{"rings":[]}`).status() == 403
      expect caller.post("/people", `{"name":"bo","role":"auditor"}`).status() == 403
      expect caller.get("/people").status() == 403
    }

    expect add_person("bo", "admin").status() == 400
  })
}

// ## Hosts

test "a host is in exactly one ring, which can't be dropped from under it" {
  with_server(() => {
    _ = arrange(["test", "fleet"])
    expect add_host("a", "test").status() == 201
    expect add_host("a", "fleet").text_at("error") == "name_taken"
    expect add_host("A", "fleet").status() == 400
    expect add_host("b", "nowhere").text_at("error") == "unknown_ring"
    expect move_host("a", "nowhere").text_at("error") == "unknown_ring"
    expect arrange(["fleet"]).text_at("error") == "ring_in_use"

    expect move_host("a", "fleet").status() == 200
    expect admin().get("/hosts").json_at("items") == `[{"name":"a","ring":"fleet"}]`
    expect arrange(["fleet"]).status() == 200
  })
}

// A token that still signs in gets 403 here, since agents can't list the fleet.
test "an agent's token ends when it's replaced, or its host is removed" {
  with_server(() => {
    _ = arrange(["test"])
    first = enroll("a", "test")
    expect first.get("/hosts").status() == 403

    second = with_token("a", admin().post("/hosts/a/token", "").text_at("token"))
    expect first.get("/hosts").status() == 401 and second.get("/hosts").status() == 403

    expect admin().delete("/hosts/a").status() == 204
    expect second.get("/hosts").status() == 401
  })
}

test "a list is read a page at a time" {
  with_server(() => {
    _ = arrange(["test"])
    for name in ["a", "b", "c"] { _ = add_host(name, "test") }
    first = admin().get("/hosts?limit=2")
    last = admin().get("/hosts?limit=2&from={first.text_at("next")}")
    expect first.int_at("items.size") == 2
    expect last.body == `{"items":[{"name":"c","ring":"test"}],"next":null}`
  })
}

// ## Patches

test "a release manager adds a patch, whose name can't be used again" {
  with_server(() => {
    manager = person("rita", "release_manager")
    expect add_patch(admin(), "KB1").status() == 403
    expect add_patch(manager, "KB1").status() == 201
    expect add_patch(manager, "KB1").text_at("error") == "name_taken"
    expect admin().get("/patches").json_at("items") == `[{"name":"KB1","artifact":"KB1.deb"}]`
  })
}
