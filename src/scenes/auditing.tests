// What an auditor reads: a rollout's history and its results.
import server/scenarios { wait }
import ./support/clients { admin, arrange, person, ring }
import ./support/scene { hosts_in, usual_rings, with_limited_pilot, with_rollout }

with scenarios

// ## The history

test "an auditor reads why a patch was held, and why it advanced" {
  with_rollout(usual_rings(), scene => {
    for outcome in ["failed", "failed", "succeeded"] {
      wait(5s)
      for host in ["t1", "t2"] { _ = scene.report(host, outcome) }
    }

    wait(2h)
    scene.succeed(["t1", "t2"])
    expect scene.events() == [
      "started", "awaiting_reports", "too_many_failures", "soaking", "awaiting_reports", "advanced",
      "awaiting_reports",
    ]

    entries = person("aud", "auditor").get("/rollouts/{scene.id}/history")
    expect entries.text_at("items.0.by") == "person:rita"
    expect entries.text_at("items.5.ring.name") == "test"
    expect entries.int_at("items.5.ring.soak_seconds") == 3_600
    expect entries.json_at("items.5.tally")
      == `{"hosts":3,"needed":2,"soaked":2,"soaking":0,"unconfirmed":0,"stale":0,"failed":0,"silent":1}`
    expect scene.agent("t1").get("/rollouts/{scene.id}/history").status() == 403
  })
}

// ## The results

test "the results name each host, even one that has been removed" {
  with_rollout(usual_rings(), scene => {
    _ = scene.agent("t1")
      .put("/agent/reports/{scene.id}", `{"outcome":"failed","detail":"no disk"}`)
    _ = admin().delete("/hosts/t2")
    results = person("aud", "auditor").get("/rollouts/{scene.id}/results")
    expect results.text_at("items.2.host") == "t1"
      and results.text_at("items.2.standing") == "failed"
    expect results.text_at("items.2.report.detail") == "no disk"
    expect results.json_at("items.3") == `{"host":"t2","counts_in":"test","standing":"silent"}`
  })
}

test "the results can be narrowed to a standing, the ring that a host counts in, or both" {
  with_limited_pilot(first => {
    scene = first.with_uncounted_host("failed")
    scene.fail_on(["p3", "p1", "p2", "t1"])
    _ = admin().delete("/hosts/n1")
    scene.move("p2", "fleet")
    expect hosts_in(scene.results("ring=pilot&standing=failed")) == ["p1", "p2", "p3"]
    expect hosts_in(scene.results("ring=fleet")) == ["f1"]
    expect hosts_in(scene.results("ring=fleet&standing=failed")).is_empty()

    // The fall back has counted n1.
    expect hosts_in(scene.results("standing=failed")) == ["n1", "p1", "p2", "p3", "t1"]
  })
}

test "a host that counts nowhere is only in the whole list, unless it has failed" {
  outcome = each("succeeded", "failed")
  with_limited_pilot(first => {
    scene = first.with_uncounted_host(outcome)
    expect hosts_in(scene.results("")).has("n1")
    expect hosts_in(scene.results(each("ring=test", "standing=failed"))).has("n1")
      == (outcome == "failed")
    expect not hosts_in(scene.results(each("ring=pilot", "standing=soaked"))).has("n1")
  })
}

test "narrowed results are read a page at a time" {
  with_limited_pilot(scene => {
    scene.fail_on(["p1"])
    first = scene.results("standing=silent&limit=5")
    last = scene.results("standing=silent&limit=5&from={first.text_at("next")}")
    expect hosts_in(first) == ["f1", "p2", "p3", "p4", "p5"]
    expect hosts_in(last) == ["p6"] and last.json_at("next") == "null"
    expect scene.results("standing=failed&limit=1").json_at("next") == "null"
  })
}

// The ring "newer" isn't one of the rollout's.
test "the results refuse a standing or a ring that there isn't" {
  with_limited_pilot(scene => {
    _ = arrange([ring("test"), ring("pilot"), ring("fleet"), ring("newer")])
    for query in ["standing=broken", "standing=", "ring=nowhere", "ring=newer", "ring="] {
      expect scene.results(query).status() == 400
    }

    expect admin().get("/rollouts/unknown/results?ring=pilot").status() == 404
  })
}
