// Compares the server with the plain model in support/model.tests, after each of many drawn steps.
import server/scenarios { wait }
import ./support/clients { admin, enroll, move_host, rename_host }
import ./support/model { Model, ring_names }
import ./support/scene { crash, hosts_in, model_rings, with_fleet, Scene }

with scenarios

type Machine = a | b | c | d | e | f
type Position = Int where 0 <= it <= 2
type RingsPassed = Int where 0 <= it <= 3
type Hours = Int where 1 <= it <= 4

type Step =
  | report(Machine, Bool)
  | all_succeed
  | pass(Hours)
  | place(Machine, Position)
  // Host f reports from the first ring, and then goes to this one.
  | set_up_and_move(Bool, Position)
  // Host f goes to this ring, and fails there.
  | join_and_fail(Position)
  | remove(Machine)
  | rename(Machine, Machine)
  // The second host is removed, and the first is given its name.
  | take_over(Machine, Machine)
  | pause_or_resume
  | accept_failures
  | crash

type Steps = List<Step> where it.size <= 24

fn Scene.follow(edit self, edit plain: Model, step: Step) {
  match step {
    :report(host, is_success) => if @agents.has(host.name) {
      passed_before = plain.passed
      reply = @report(host.name, if is_success { "succeeded" } else { "failed" })
      expect reply.status() == plain.report(host.name, is_success)
      if plain.status == "halted" { expect @status() == "halted" }
      if plain.passed < passed_before {
        expect @recorded("fell_back", "succeeded") == plain.finished(plain.passed)
        expect @recorded("fell_back", "needed") == plain.needed(plain.passed)
      }
    }
    :all_succeed => for host in Machine.all {
      @follow(edit plain, :report(host, true))
      wait(1s)
      plain.promote()
    }
    :pass(hours) => {
      wait(1h * hours)
      plain.wait(60 * hours)
    }
    :place(host, position) => {
      ring = ring_names[position]
      if plain.is_enrolled(host.name) {
        expect move_host(host.name, ring).status() == 200
      } else {
        @agents[host.name] = enroll(host.name, ring)
      }

      plain.place(host.name, position)
    }
    :set_up_and_move(is_success, position) =>
      @follow_each(edit plain, [:place(:f, 0), :report(:f, is_success), :place(:f, position)])
    :join_and_fail(position) => @follow_each(edit plain, [:place(:f, position), :report(:f, false)])
    :remove(host) => if plain.is_enrolled(host.name) {
      expect admin().delete("/hosts/{host.name}").status() == 204
      plain.remove(host.name)
    }
    :rename(host, to) => {
      status = plain.rename(host.name, to.name)
      expect rename_host(host.name, to.name).status() == status
      if status == 200 and @agents.swap_remove(host.name) is some(agent) {
        @agents[to.name] = agent
      }
    }
    :take_over(host, to) => for part in [Step.remove(to), :rename(host, to)] {
      @follow(edit plain, part)
    }
    :pause_or_resume => if plain.status == "running" {
      expect @steer("pause").status() == 200
      plain.pause()
    } else {
      expect @steer("resume").status() == plain.resume()
    }
    :accept_failures => {
      if plain.status == "running" { @follow(edit plain, :pause_or_resume) }
      expect @accept() == plain.accept()
    }
    :crash => crash()
  }
}

fn Scene.follow_each(edit self, edit plain: Model, parts: [Step]) {
  for part in parts {
    @follow(edit plain, part)
    wait(1s)
    plain.promote()
  }
}

// An auditor is shown the model's figures, and the history ends with the present reason for a hold.
fn Scene.expect_same_account(self, plain: Model) {
  shown = @show()
  for ring in 0..ring_names.size {
    expect shown.json_at("rings.{ring}.tally") == plain.tally(ring)
    expect hosts_in(@results("standing=failed&ring={ring_names[ring]}")) == plain.failed(ring)
    if plain.max_failures is not none {
      expect shown.int_at("rings.{ring}.new_failures") == plain.new_failures(ring)
    }
  }

  expect shown.text_at("status") == plain.status and @accepted() == plain.accepted()
  expect @standings() == plain.standings()
  if plain.status != "running" or plain.passed == ring_names.size { return }

  entries = @history()
  expect entries.text_at("items.{entries.int_at("items.size") - 1}.because") == plain.hold()
}

// The first steps take the rollout as far as `head_start`, which chance alone would seldom do.
fn compare_with_model(max_failures: Int?, head_start: RingsPassed, steps: [Step]) {
  with_fleet(model_rings(max_failures), empty => {
    var scene = copy empty
    var plain = Model(max_failures)
    for (host, position) in [(Machine.a, 0), (:b, 0), (:c, 0), (:d, 1), (:e, 2)] {
      scene.follow(edit plain, :place(host, Position(position)))
    }

    scene = scene.started()
    first_steps =
      List.filled_by(3 * head_start, i => if i % 3 == 1 { Step.pass(2) } else { :all_succeed })
    for step in first_steps + steps {
      scene.follow(edit plain, step)
      wait(1s)
      plain.promote()
      expect scene.ring() == (ring_names.get(plain.passed) else "complete")
      scene.expect_same_account(plain)
      for host in scene.agents.keys() {
        if plain.is_enrolled(host) { expect scene.action(host) == plain.action(host) }
      }
    }
  })
}

test "the server agrees with a plain model" (head_start: RingsPassed, steps: Steps) {
  set_time_limit(5m)
  compare_with_model(none, head_start, steps)
}

// Each drawn step follows a failure, since chance alone would seldom reach a limit twice.
type Limit = Int where 0 <= it <= 1
type Troubles = List<(Machine, Step)> where it.size <= 12

test "it agrees when the rings have a limit too" (
  limit: Limit,
  head_start: RingsPassed,
  troubles: Troubles,
) {
  set_time_limit(5m)
  var steps = List<Step>()
  for (host, step) in troubles { steps.extend([Step.report(host, false), step]) }
  compare_with_model(limit, head_start, steps)
}
