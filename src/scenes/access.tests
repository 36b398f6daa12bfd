// Who may do what, and how a token ends.
import tasks
import server/access_test { Customer }
import server/request_search
import server/scenarios { Reply, anonymous, wait }
import ../main { with_server }
import ./support/clients {
  add_host, add_patch, add_person, admin, arrange, enroll, move_host, person, ring, roll_out,
  with_token,
}
import ./support/scene { fill_disk, usual_rings, with_rollout, Scene }

with scenarios

// ## Signing in

test "a caller needs a token that was issued" {
  with_server(() => {
    expect anonymous().get("/rings").status() == 401
    expect with_token("eve", "a-token-that-was-guessed").get("/rings").status() == 401
  })
}

test "a person's token works until they're removed" {
  with_server(() => {
    auditor = person("aud", "auditor")
    expect auditor.get("/rings").status() == 200
    expect admin().get("/people").json_at("items") == `[{"name":"aud","role":"auditor"}]`
    expect add_person("aud", "release_manager").status() == 409

    expect admin().delete("/people/aud").status() == 204
    expect admin().delete("/people/aud").status() == 404
    expect add_person("aud", "auditor").status() == 201
    expect auditor.get("/rings").status() == 401
  })
}

test "only an administrator arranges rings and issues tokens, and never an administrator's" {
  with_server(() => {
    for role in ["auditor", "release_manager"] {
      caller = person(role, role)
      expect caller.put("/rings", `{"rings":[]}`).status() == 403
      expect caller.post("/people", `{"name":"bo","role":"auditor"}`).status() == 403
      expect caller.get("/people").status() == 403
    }

    expect add_person("bo", "admin").status() == 400
  })
}

// A token that still signs in gets 403 here, since agents can't list the fleet.
test "an agent's token ends when it's replaced, or its host is removed" {
  with_server(() => {
    _ = arrange([ring("test")])
    first = enroll("a", "test")
    expect first.get("/hosts").status() == 403

    second = with_token("a", admin().post("/hosts/a/token", "").text_at("token"))
    expect first.get("/hosts").status() == 401 and second.get("/hosts").status() == 403

    expect admin().delete("/hosts/a").status() == 204
    expect second.get("/hosts").status() == 401
  })
}

// ## Ending a token

type Ending = remove_person | remove_host | replace_token

fn Ending.send(self) -> Reply {
  match self {
    :remove_person => admin().delete("/people/rita")
    :remove_host => admin().delete("/hosts/t1")
    :replace_token => admin().post("/hosts/t1/token", "")
  }
}

// Makes a write, under an idempotency key, with the token that's to be ended.
fn Scene.use_token(self, ending: Ending, key: Int, takes: Duration = 0s) -> Reply {
  holder = if ending is :remove_person { @manager } else { @agent("t1") }
  caller = holder.with_header("idempotency-key", "key-{key}").with_slow_body(takes)
  if ending is :remove_person { return add_patch(caller, "patch-{key}") }
  caller.put("/agent/reports/{@id}", `{"outcome":"succeeded"}`)
}

test "a token can be ended whatever its holder has saved, even if the disk is full" {
  (ending, writes, is_full) = (each(Ending.all), each(0, 300), each(false, true))
  with_rollout(usual_rings(), scene => {
    for key in 0..writes { expect scene.use_token(ending, key).status() is 201 | 204 }
    if is_full { fill_disk() }
    expect ending.send().status() == if ending is :replace_token { 200 } else { 204 }
    expect scene.use_token(ending, key: 0).status() == 401
  })
}

// `check_caller` refuses the quicker one. The server library refuses the other before its handler
// starts.
test "a write is refused if its token ends while it's being sent" {
  ending = each(Ending.all)
  (takes, refusal) = each((200ms, 401), (4s, 503))
  with_rollout(usual_rings(), scene => {
    replies = tasks.map_index(2, i => {
      if i == 0 { return scene.use_token(ending, key: 0, takes: takes) }
      wait(takes / 2)
      ending.send()
    })

    expect replies[0].status() == refusal
  })
}

test "whoever is given a removed person's name doesn't get their idempotency keys" {
  with_rollout(usual_rings(), scene => {
    expect scene.use_token(:remove_person, key: 0).status() == 201
    expect Ending.remove_person.send().status() == 204
    successor = Scene { ..scene, manager: person("rita", "release_manager") }
    expect successor.use_token(:remove_person, key: 0).text_at("error") == "name_taken"
  })
}

test "a person keeps their idempotency keys when their name is refused to another" {
  with_rollout(usual_rings(), scene => {
    expect scene.use_token(:remove_person, key: 0).status() == 201
    expect add_person("rita", "auditor").text_at("error") == "name_taken"
    expect scene.use_token(:remove_person, key: 0).status() == 201
  })
}

// ## Every route, as every role

// There's one fleet, which all of its people share. The ring has no soak time, so that a few
// requests can take a rollout through it.
fn set_up_fleet(name: Str) -> Customer {
  _ = arrange(["test", "fleet"].map(it => ring(it, quota: 50, stale_after: 1h, limit: 1)))
  manager = person("{name}-manager", "release_manager")
  auditor = person("{name}-auditor", "auditor")
  agent = enroll("{name}-host".lower_ascii(), "test")
  _ = add_host("{name}-server".lower_ascii(), "fleet")
  scene = Scene {
    manager,
    agents: Map.of_pairs([("host", agent)]),
    id: roll_out(manager, "{name}-patch"),
  }

  for outcome in ["succeeded", "failed"] { _ = scene.report("host", outcome) }
  for verb in ["pause", "resume"] { _ = scene.steer(verb) }

  // The test makes up a list of just one ring, which mustn't leave a host without its own.
  _ = move_host("{name}-server".lower_ascii(), "test")
  Customer {
    people: [admin(), manager, auditor, agent],
    refused: [
      (admin(), "POST PUT DELETE /* except /people/* /rings /hosts/*"),
      (manager, "POST PUT DELETE /* except /patches /rollouts/*"),
      (auditor, "POST PUT DELETE /*"),
      (admin(), "/agent/*"),
      (manager, "/agent/*"),
      (manager, "/people/*"),
      (auditor, "/agent/*"),
      (auditor, "/people/*"),
      (agent, "/* except /agent/* /healthz"),
    ],
  }
}

test "each role is refused the other roles' routes" {
  set_time_limit(5m)
  access_test.run(with_server, set_up_fleet, [:shared("/*")])
}

test "no sequence of requests breaks a rule" (seed: request_search.Seed) {
  request_search.run(with_server, seed, set_up_fleet)
}
