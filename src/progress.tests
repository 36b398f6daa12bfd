import ./gate { next_report, Outcome, Stamp }

fn after_passing(passed: Size) -> Rollout {
  rings = ["test", "fleet"].map(name => Ring { name, soak_seconds: 60, quota_percent: 100 })
  Rollout { patch: "p", rings, passed }
}

fn seat_in(position: Size, outcome: Outcome? = none) -> Seat {
  Seat { counts_in: position, report: outcome.map(it => gate.bare_report(it, Moment.epoch())) }
}

test "a host installs a patch once its ring opens, and even after the ring has passed" {
  expect after_passing(0).action_for("fleet", seat_in(1)) is none
  expect after_passing(each(1, 2)).action_for("fleet", seat_in(1)) == :install
  expect after_passing(each(1, 2)).action_for("fleet", seat_in(1, :failed)) == :retry
}

// Returns the seat of a host whose latest success came this long after its first.
fn confirmed_after(time: Duration) -> Seat {
  first = seat_in(0, :succeeded)
  stamp = Stamp { at: Moment.epoch() + time }
  Seat { ..first, report: next_report(first.report, :succeeded, "", stamp) }
}

test "a host confirms its success until its ring has passed and it has finished its soak" {
  expect after_passing(0).action_for("test", confirmed_after(each(0s, 60s))) == :confirm
  expect after_passing(each(1, 2)).action_for("test", confirmed_after(60s - 1us)) == :confirm
  expect after_passing(each(1, 2)).action_for("test", confirmed_after(60s)) is none
}

test "a host's soak is that of the ring that it counts in, and one that doesn't count has none" {
  var rollout = after_passing(2)
  rollout.rings[1].soak_seconds = 0
  expect rollout.action_for("fleet", confirmed_after(0s)) == :confirm
  expect rollout.action_for("test", seat_in(1, :succeeded)) is none
  expect rollout.action_for("test", Seat { ..confirmed_after(0s), counts_in: none }) is none
}

test "a host that was moved waits for both its rings" {
  expect after_passing(0).action_for("test", seat_in(1)) is none
  expect after_passing(0).action_for("fleet", seat_in(0)) is none
  expect after_passing(1).action_for("fleet", seat_in(0)) == :install
}

test "a ring that's newer than the rollout opens last" {
  expect after_passing(1).action_for("newer", none) is none
  expect after_passing(2).action_for("newer", none) == :install
}
