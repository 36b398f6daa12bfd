// A server whose clock is set back or forward.
import server/scenarios { kill, start, wait }
import ./support/clients { add_host, admin, move_host, ring, with_token }
import ./support/model { ring_names }
import ./support/scene {
  crash, enlarge_fleet, model_rings, usual_rings, with_fleet, with_limited_pilot, with_rollout,
}

with scenarios

// ## Enrollments

test "a host that's enrolled again after the clock is set back doesn't keep its old soak" {
  with_rollout(usual_rings(), first => {
    first.soak(["t1"])
    scenarios.move_clock(-10m)
    _ = admin().delete("/hosts/t1")
    scene = first.with_host("t1", "test")
    expect scene.action("t1") == "install"

    wait(15m)
    scene.succeed(["t1"])
    expect scene.count("test", "soaking") == 1 and scene.count("test", "soaked") == 0
  })
}

test "a host can soak a patch after the clock is set back past its enrollment" {
  with_rollout(usual_rings(), scene => {
    scenarios.move_clock(-24h)
    scene.soak(["t1", "t2"])
    expect scene.ring() == "pilot" and scene.action("t1") == ""
  })
}

type ClockShift = Int where -3 <= it <= 3  // in hours
type Happening = report(Bool) | enroll_again | move | new_token | move_clock(ClockShift) | crash
type Life = List<Happening> where it.size <= 16

// The other hosts are silent, so the patch stays in the first ring.
test "only a new enrollment makes a host start again, whatever the clock does" (life: Life) {
  with_rollout(usual_rings(), first => {
    var scene = copy first

    // what t1 has been reporting since it was enrolled, and from when
    var run: (Text, Text)? = none
    for happening in [Happening.report(true)] + life {
      match happening {
        :report(is_success) => {
          outcome: Text = if is_success { "succeeded" } else { "failed" }
          expect scene.report("t1", outcome).status() == 204
          results = scene.manager.get("/rollouts/{scene.id}/results")
          if run?.0 != some(outcome) { run = (outcome, results.text_at("items.2.report.at")) }
          expect run?.1 == some(results.text_at("items.2.report.since"))
        }
        :enroll_again => {
          expect admin().delete("/hosts/t1").status() == 204
          scene = scene.with_host("t1", "test")
          run = none
        }
        :move => expect move_host("t1", "test").status() == 200
        :new_token => {
          scene.agents["t1"] =
            with_token("t1", admin().post("/hosts/t1/token", "").text_at("token"))
        }
        :move_clock(hours) => scenarios.move_clock(1h * hours)
        :crash => crash()
      }

      expect scene.action("t1") == match run?.0 {
        none => "install"
        some("failed") => "retry"
        else => "confirm"
      }
    }
  })
}

// ## A clock that's put right

// Sets the clock back or forward, perhaps while the server is stopped.
fn set_clock(by: Duration, is_stopped: Bool = false) {
  if is_stopped { kill() }
  scenarios.move_clock(by)
  if is_stopped { start([]) }
}

test "a patch that was held while the clock was ahead advances once the clock is put right" {
  is_stopped = each(false, true)
  with_rollout([ring("test", ["a1"], soak: 2s), ring("fleet", ["f1"])], scene => {
    scene.succeed(["a1"])
    _ = scene.steer("pause")
    wait(3s)
    scene.succeed(["a1"])
    set_clock(48h)
    _ = scene.steer("resume")
    wait(2s)
    expect scene.events().last() == "awaiting_reports"

    set_clock(-48h, is_stopped)
    wait(1m)
    expect scene.ring() == "fleet" and scene.action("f1") == "install"
  })
}

test "the history gets the true reason for a hold once the clock is put right" {
  with_rollout([ring("test", ["a1"], soak: 1h), ring("fleet", ["f1"])], scene => {
    scene.succeed(["a1"])
    set_clock(2h)
    wait(5s)
    set_clock(-2h, is_stopped: each(false, true))
    wait(1m)
    expect scene.events().last_items(3) == ["soaking", "awaiting_reports", "soaking"]
  })
}

test "a halt that was on its way when the clock was set back still comes" {
  is_paused = each(false, true)
  with_limited_pilot(fleet_limit: 0, first => {
    scene = first.with_uncounted_host("failed")
    enlarge_fleet()
    if is_paused { _ = scene.steer("pause") }
    set_clock(48h)
    wait(5s)
    _ = move_host("n1", "fleet")
    set_clock(-48h)
    expect scene.status() != "halted"
    wait(1m)
    expect scene.status() == "halted"
  })
}

type Reporter = t1 | t2 | p1 | n1
type Position = Int where 0 <= it <= 2
type Hours = Int where 1 <= it <= 4

type Incident =
  | report(Reporter, Bool)
  | all_succeed
  | enroll_or_move_n1(Position)
  | pause_or_resume
  | pass(Hours)
  | restart

// The clock is put `ahead` before the incident, and `back` as soon as that's over, perhaps before
// its review.
data Upset {
  ahead: ClockShift,
  incident: Incident,
  is_reviewed: Bool,
  back: Hours,
  is_stopped: Bool,
}

type Upsets = List<Upset> where it.size <= 8

// The rings have the model's times, so no standing changes near the hour, when the test looks.
test "a minute after the clock is changed, no advance, halt or reason for a hold is missing" (
  upsets: Upsets,
) {
  set_time_limit(5m)
  with_fleet(model_rings(limit: 0), first => {
    var scene = first.with_host("t1", "test").with_host("t2", "test").with_host("p1", "pilot")
    for number in 0..100 { _ = add_host("f{number}", "fleet") }  // These lengthen the delay.
    scene = scene.started()
    scene.succeed(["t1"])
    for upset in upsets {
      set_clock(1h * upset.ahead)
      match upset.incident {
        :report(host, is_success) => if scene.agents.has(host.name) {
          _ = scene.report(host.name, if is_success { "succeeded" } else { "failed" })
        }
        :all_succeed => for host in scene.agents.keys() { _ = scene.report(host) }
        :enroll_or_move_n1(position) => if scene.agents.has("n1") {
          _ = move_host("n1", ring_names[position])
        } else {
          scene = scene.with_host("n1", "test")
        }
        :pause_or_resume =>
          _ = scene.steer(if scene.status() == "running" { "pause" } else { "resume" })
        :pass(hours) => wait(1h * hours)
        :restart => set_clock(0s, is_stopped: true)
      }

      if upset.is_reviewed { wait(2s) }
      set_clock(-1h * upset.back, upset.is_stopped)
      wait(1m)
      status = scene.status()
      expect status == "halted" or ring_names.all(name => scene.new_failures(name) == 0)
      if status == "running" and ring_names.find(scene.ring()) is some(open) {
        expect scene.events().last() == scene.show().text_at("rings.{open}.hold")
      }
    }
  })
}
