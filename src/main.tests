// These tests run the real server on a simulated network, disk and clock.
import json
import tasks
import server/scenarios { TestClient, wait }
import ./scenes/support/clients {
  add_host, admin, enroll, move_host, person, rename_host, ring, server_settings, with_token,
  RingPlan,
}
import ./scenes/support/model { Model, ring_names }
import ./scenes/support/scene {
  crash, enrolled, fill_disk, hosts_in, model_rings, rename, usual_rings, with_fleet,
  with_limited_pilot, with_patch_in_pilot, with_rollout, Scene,
}

with scenarios

pub fn with_server(scene: fn()) { scenarios.run(main, settings: server_settings(), scene) }

// ## Renaming a host

fn rings_to_rename() -> List<RingPlan> {
  [ring("test", ["a1", "a2"], soak: 2s), ring("fleet", ["f1"])]
}

test "a renamed host keeps its ring and its token, and the routes know only its new name" {
  with_fleet(rings_to_rename(), scene => {
    reply = rename_host("a1", "b1")
    expect reply.status() == 200 and reply.body == `{"name":"b1","ring":"test"}`
    for _ in 0..2 {
      expect enrolled() == ["a2", "b1", "f1"]
      expect scene.agent("a1").get("/agent/offers").status() == 200
      expect move_host("a1", "fleet").status() == 404 and rename_host("a1", "c1").status() == 404
      expect admin().delete("/hosts/a1").status() == 404
      expect admin().post("/hosts/a1/token", "").status() == 404
      expect add_host("b1", "test").text_at("error") == "name_taken"
      crash()
    }

    moved = move_host("b1", "fleet")
    expect moved.status() == 200 and moved.body == `{"name":"b1","ring":"fleet"}`
    expect admin().post("/hosts/b1/token", "").text_at("name") == "b1"
    expect scene.agent("a1").get("/agent/offers").status() == 401
    expect admin().delete("/hosts/b1").status() == 204 and enrolled() == ["a2", "f1"]
  })
}

test "a rename that's refused changes nothing, nor does one to the same name" {
  with_fleet(rings_to_rename(), scene => {
    taken = rename_host("a1", "a2")
    expect taken.status() == 409 and taken.text_at("error") == "name_taken"
    for name in ["B1", "a b", "", "#1", "x".repeat(254)] {
      expect rename_host("a1", name).status() == 400
    }

    for name in ["b1", "zz", "a2"] { expect rename_host("zz", name).status() == 404 }
    for caller in [copy scene.manager, person("aud", "auditor"), scene.agent("a1")] {
      expect rename_host("a1", "b1", by: caller).status() == 403
    }

    same = rename_host("a1", "a1")
    expect same.status() == 200 and same.body == `{"name":"a1","ring":"test"}`
    expect enrolled() == ["a1", "a2", "f1"]
  })
}

test "a rollout that starts after a rename has the new name" {
  with_fleet(rings_to_rename(), first => {
    rename("a1", "b1")
    scene = first.started()
    expect hosts_in(scene.results(each("", "standing=silent"))) == ["a2", "b1", "f1"]
    expect scene.action("a1") == "install"
  })
}

test "a soak carries on through a rename" {
  with_rollout(rings_to_rename(), scene => {
    scene.succeed(["a1", "a2"])
    rename("a1", "b1")
    expect scene.action("a1") == "confirm"
    wait(3s)
    scene.succeed(["a1", "a2"])
    expect scene.ring() == "fleet" and scene.result_of("b1", "standing") == "soaked"
  })
}

test "a failure stays with its host through each rename" {
  with_rollout(rings_to_rename(), scene => {
    expect scene.report_detail("a1", "failed", `"disk full"`) == 204
    rename("a1", "b1")
    rename("b1", "c1")
    expect scene.action("a1") == "retry" and hosts_in(scene.results("standing=failed")) == ["c1"]
    expect scene.result_of("c1", "report.detail") == "disk full"
  })
}

test "another machine can be enrolled under the old name" {
  with_fleet(rings_to_rename(), first => {
    rename("a1", "b1")
    reply = add_host("a1", "fleet")
    expect reply.status() == 201 and enrolled() == ["a1", "a2", "b1", "f1"]
    var scene = first.started()
    scene.agents["new"] = with_token("new", reply.text_at("token"))
    expect scene.action("a1") == "install" and scene.action("new") == ""
  })
}

test "a machine that's enrolled under the old name midway counts too, and starts from nothing" {
  with_rollout(rings_to_rename(), first => {
    first.soak(["a1"])
    rename("a1", "b1")
    var scene = copy first
    scene.agents["new"] = enroll("a1", "test")
    expect scene.action("new") == "install" and scene.action("a1") == "confirm"

    scene.fail_on(["new"])
    expect scene.standings() == ["a1 failed", "a2 silent", "b1 soaked", "f1 silent"]
  })
}

test "a host that takes a removed host's name keeps its soak, and the other still counts" {
  has_failed = each(false, true)
  with_rollout(rings_to_rename(), scene => {
    if has_failed { scene.fail_on(["a2"]) }
    scene.succeed(["a1"])
    expect admin().delete("/hosts/a2").status() == 204
    rename("a1", "a2")
    expect scene.action("a1") == "confirm" and enrolled() == ["a2", "f1"]

    wait(3s)
    scene.succeed(["a1"])
    removed = if has_failed { "a2 failed" } else { "a2 silent" }
    expect scene.ring() == "test" and scene.standings() == [removed, "a2 soaked", "f1 silent"]

    // Once the name is free again, the removed host can come back as itself.
    rename("a2", "b1")
    scene.with_host("a2", "test").soak(["a2"])
    expect scene.ring() == "fleet" and scene.standings() == ["a2 soaked", "b1 soaked", "f1 silent"]
  })
}

test "a host that counts nowhere doesn't get the seat of the removed host whose name it takes" {
  with_limited_pilot(first => {
    first.fail_on(["p1"])
    expect admin().delete("/hosts/p1").status() == 204
    scene = first.with_host("n1", "test")
    rename("n1", "p1")
    expect scene.action("n1") == "install"
    scene.succeed(["n1"])
    expect scene.new_failures("pilot") == 1
      and scene.standings()[1..3] == ["p1 failed", "p1 uncounted"]
  })
}

test "a renamed host that's removed and enrolled again counts once" {
  with_rollout(rings_to_rename(), first => {
    first.soak(["a1"])
    rename("a1", "b1")
    expect admin().delete("/hosts/b1").status() == 204
    scene = first.with_host("b1", "test")
    expect scene.action("b1") == "install"
    scene.succeed(["b1"])
    expect scene.standings() == ["a2 silent", "b1 soaking", "f1 silent"]
  })
}

test "a rename neither lifts a host's limit on reports, nor leaves it to the next with its name" {
  with_rollout(usual_rings(), first => {
    for _ in 0..700 { _ = first.report("t1") }
    rename("t1", "u1")
    expect List.filled_by(20, _ => first.report("t1").status()).has(429)
    scene = first.with_host("t1", "test")
    expect List.filled_by(20, _ => scene.report("t1").status()).all(status => status == 204)
  })
}

test "a fall back names a host as it was called then" {
  with_patch_in_pilot(scene => {
    rename("t1", "u1")
    scene.fail_on(["t1"])
    rename("u1", "v1")
    expect scene.events().find("fell_back") is some(i)
      and scene.history().text_at("items.{i}.host") == "u1"
  })
}

// ## Data that the first release saved

// fixtures/record.sh says what happened to each of its rollouts. The test's clock is weeks later.
const first_release = embed "../fixtures/first_release/data/"
const told_by_first_release: [u8] = embed "../fixtures/first_release/told.json"

fn with_old_rollout(patch: Str, steps: fn(Scene)) {
  told = json.parse(told_by_first_release)
  paths = first_release.map(((name, _)) => "data/{name}")
  files = List.filled_by(paths.size, i => (paths[i][..], first_release[i].1))
  scenarios.run(main, settings: server_settings(), files: files, () => {
    var agents = Map<Text, TestClient>()
    for host in ["t1", "t2", "t3", "t4", "f1"] {
      agents[host] = with_token(host, told.at("tokens").at(host).text())
    }

    manager = with_token("rita", told.at("tokens").at("rita").text())
    wait(5s)
    steps(Scene { manager, agents, id: told.at(patch).at("id").text() })
  })
}

test "the first release's history keeps its figures, and has 0 for unconfirmed" {
  patch = each("KB1", "KB2", "KB3")
  with_old_rollout(patch, scene => {
    told = json.parse(told_by_first_release)
    entries = scene.manager.get("/rollouts/{scene.id}/history")
    old_entries = told.at(patch).at("history").at("items").list(entry => entry.json())
    expect old_entries.size >= 3 and not old_entries.any(entry => entry.contains("unconfirmed"))
    for i, entry in old_entries {
      expect entries.json_at("items.{i}") == entry.replace(`"stale":`, `"unconfirmed":0,"stale":`)
    }
  })
}

test "the first release's rings and rollouts have no limits" {
  with_old_rollout("KB1", scene => {
    expect not admin().get("/rings").contains("max_failures")
    for host in scene.agents.keys().reversed() { scene.fail_on([host]) }
    shown = scene.show()
    expect shown.text_at("status") == "running" and not shown.contains("new_failures")
  })
}

test "a ring that the first release passed on unconfirmed hosts stays passed until one fails" {
  with_old_rollout("KB2", scene => {
    expect scene.ring() == "fleet" and scene.count("test", "unconfirmed") == 4
    expect scene.action("f1") == "install" and scene.action("t1") == "confirm"

    _ = scene.report("t1", "failed")
    expect scene.ring() == "test" and scene.action("f1") == ""
    expect scene.recorded("fell_back", "succeeded") == 0
  })
}

// The first release's index of successes didn't say how long each had lasted.
test "soaks that were finished under the first release count when a late failure is judged" {
  with_old_rollout("KB1", scene => {
    _ = scene.report("t3", "failed")
    expect scene.ring() == "fleet" and scene.action("t1") == ""

    _ = scene.report("t1", "failed")
    expect scene.ring() == "test" and scene.recorded("fell_back", "succeeded") == 1
  })
}

test "a soak that began under the first release needs confirming, and then goes on to the end" {
  with_old_rollout("KB3", scene => {
    expect scene.ring() == "test"
      and scene.events().last_items(2) == ["soaking", "awaiting_reports"]
    expect scene.recorded("awaiting_reports", "tally.unconfirmed") == 2

    scene.succeed(["t1", "t2"])
    scene.soak(["f1"])
    crash()
    expect scene.ring() == "complete"
  })
}

test "a host that's enrolled again doesn't keep a soak that the first release saved" {
  with_old_rollout("KB1", first => {
    scenarios.move_clock(-24h * 365)
    expect first.action("t1") == ""
    _ = admin().delete("/hosts/t1")
    expect first.with_host("t1", "test").action("t1") == "install"
  })
}

test "a host that the first release saved can be renamed, and keeps its soak" {
  with_old_rollout("KB3", scene => {
    rename("t1", "u1")
    expect enrolled() == ["f1", "t2", "t3", "t4", "u1"] and scene.action("t1") == "confirm"
    scene.succeed(["t1", "t2"])
    expect scene.ring() == "fleet" and scene.result_of("u1", "standing") == "soaked"
  })
}

// ## Against the model

type Machine = a | b | c | d | e | f
type Position = Int where 0 <= it <= 2
type RingsPassed = Int where 0 <= it <= 3
type Hours = Int where 1 <= it <= 4

type Step =
  | report(Machine, Bool)
  | all_succeed
  | pass(Hours)
  | place(Machine, Position)
  // Host f reports from the first ring, and then goes to this one.
  | set_up_and_move(Bool, Position)
  // Host f goes to this ring, and fails there.
  | join_and_fail(Position)
  | remove(Machine)
  | rename(Machine, Machine)
  // The second host is removed, and the first is given its name.
  | take_over(Machine, Machine)
  | pause_or_resume
  | accept_failures
  | crash

type Steps = List<Step> where it.size <= 24

fn Scene.follow(edit self, edit plain: Model, step: Step) {
  match step {
    :report(host, is_success) => if @agents.has(host.name) {
      passed_before = plain.passed
      reply = @report(host.name, if is_success { "succeeded" } else { "failed" })
      expect reply.status() == plain.report(host.name, is_success)
      if plain.status == "halted" { expect @status() == "halted" }
      if plain.passed < passed_before {
        expect @recorded("fell_back", "succeeded") == plain.finished(plain.passed)
        expect @recorded("fell_back", "needed") == plain.needed(plain.passed)
      }
    }
    :all_succeed => for host in Machine.all {
      @follow(edit plain, :report(host, true))
      wait(1s)
      plain.promote()
    }
    :pass(hours) => {
      wait(1h * hours)
      plain.wait(60 * hours)
    }
    :place(host, position) => {
      ring = ring_names[position]
      if plain.is_enrolled(host.name) {
        expect move_host(host.name, ring).status() == 200
      } else {
        @agents[host.name] = enroll(host.name, ring)
      }

      plain.place(host.name, position)
    }
    :set_up_and_move(is_success, position) =>
      @follow_each(edit plain, [:place(:f, 0), :report(:f, is_success), :place(:f, position)])
    :join_and_fail(position) => @follow_each(edit plain, [:place(:f, position), :report(:f, false)])
    :remove(host) => if plain.is_enrolled(host.name) {
      expect admin().delete("/hosts/{host.name}").status() == 204
      plain.remove(host.name)
    }
    :rename(host, to) => {
      status = plain.rename(host.name, to.name)
      expect rename_host(host.name, to.name).status() == status
      if status == 200 and @agents.swap_remove(host.name) is some(agent) {
        @agents[to.name] = agent
      }
    }
    :take_over(host, to) => for part in [Step.remove(to), :rename(host, to)] {
      @follow(edit plain, part)
    }
    :pause_or_resume => if plain.status == "running" {
      expect @steer("pause").status() == 200
      plain.pause()
    } else {
      expect @steer("resume").status() == plain.resume()
    }
    :accept_failures => {
      if plain.status == "running" { @follow(edit plain, :pause_or_resume) }
      expect @accept() == plain.accept()
    }
    :crash => crash()
  }
}

fn Scene.follow_each(edit self, edit plain: Model, parts: [Step]) {
  for part in parts {
    @follow(edit plain, part)
    wait(1s)
    plain.promote()
  }
}

// An auditor is shown the model's figures, and the history ends with the present reason for a hold.
fn Scene.expect_same_account(self, plain: Model) {
  shown = @show()
  for ring in 0..ring_names.size {
    expect shown.json_at("rings.{ring}.tally") == plain.tally(ring)
    expect hosts_in(@results("standing=failed&ring={ring_names[ring]}")) == plain.failed(ring)
    if plain.max_failures is not none {
      expect shown.int_at("rings.{ring}.new_failures") == plain.new_failures(ring)
    }
  }

  expect shown.text_at("status") == plain.status and @accepted() == plain.accepted()
  expect @standings() == plain.standings()
  if plain.status != "running" or plain.passed == ring_names.size { return }

  entries = @history()
  expect entries.text_at("items.{entries.int_at("items.size") - 1}.because") == plain.hold()
}

// The first steps take the rollout as far as `head_start`, which chance alone would seldom do.
fn compare_with_model(max_failures: Int?, head_start: RingsPassed, steps: [Step]) {
  with_fleet(model_rings(max_failures), empty => {
    var scene = copy empty
    var plain = Model(max_failures)
    for (host, position) in [(Machine.a, 0), (:b, 0), (:c, 0), (:d, 1), (:e, 2)] {
      scene.follow(edit plain, :place(host, Position(position)))
    }

    scene = scene.started()
    first_steps =
      List.filled_by(3 * head_start, i => if i % 3 == 1 { Step.pass(2) } else { :all_succeed })
    for step in first_steps + steps {
      scene.follow(edit plain, step)
      wait(1s)
      plain.promote()
      expect scene.ring() == (ring_names.get(plain.passed) else "complete")
      scene.expect_same_account(plain)
      for host in scene.agents.keys() {
        if plain.is_enrolled(host) { expect scene.action(host) == plain.action(host) }
      }
    }
  })
}

test "the server agrees with a plain model" (head_start: RingsPassed, steps: Steps) {
  set_time_limit(5m)
  compare_with_model(none, head_start, steps)
}

// Each drawn step follows a failure, since chance alone would seldom reach a limit twice.
type Limit = Int where 0 <= it <= 1
type Troubles = List<(Machine, Step)> where it.size <= 12

test "it agrees when the rings have a limit too" (
  limit: Limit,
  head_start: RingsPassed,
  troubles: Troubles,
) {
  set_time_limit(5m)
  var steps = List<Step>()
  for (host, step) in troubles { steps.extend([Step.report(host, false), step]) }
  compare_with_model(limit, head_start, steps)
}

// ## Races and faults

test "of two renames and an enrollment that race for a name, just one gets it" {
  with_fleet(rings_to_rename(), _ => {
    statuses = simulate(only: [], () => tasks.map_index(3, i => {
      if i == 0 { add_host("b1", "test").status() } else { rename_host("a{i}", "b1").status() }
    }))

    expected: List<Text> = match statuses {
      [201, 409, 409] => ["a1", "a2", "b1", "f1"]
      [409, 200, 409] => ["a2", "b1", "f1"]
      [409, 409, 200] => ["a1", "b1", "f1"]
      else => panic("just one gets the name")
    }

    expect enrolled() == expected
  })
}

test "a report is its own host's, even if another gets that host's name while it's being sent" {
  takes = each(0s, 200ms, 4s)
  with_fleet(rings_to_rename(), first => {
    var scene = first.started()
    scene.agents["a1"] = scene.agent("a1").with_slow_body(takes)
    _ = simulate(only: [], () => tasks.map_index(2, i => {
      if i == 0 {
        expect scene.report("a1", "failed").status() == 204
      } else {
        wait(takes / 2)
        rename("a1", "b1")
        rename("a2", "a1")
      }
    }))

    expect scene.standings() == ["a1 silent", "b1 failed", "f1 silent"]
  })
}

test "whatever fails, a rename is saved whole or not at all, and the agent carries on" {
  set_time_limit(120s)
  with_rollout(rings_to_rename(), scene => {
    scene.succeed(["a1"])
    reply = simulate(() => rename_host("a1", "a0"))
    wait(1m)
    name = if reply.end is :status(200) or enrolled().has("a0") { "a0" } else { "a1" }
    expect enrolled() == [name, "a2", "f1"] and hosts_in(scene.results("")) == [name, "a2", "f1"]
    expect scene.action("a1") == "confirm"
  })
}

test "a rename is refused when the disk is full" {
  with_fleet(rings_to_rename(), _ => {
    fill_disk()
    expect rename_host("a1", "b".repeat(253)).status() == 507 and enrolled() == ["a1", "a2", "f1"]
  })
}
