import ./gate { Outcome, next_report }

fn after_passing(passed: Size) -> Rollout {
  rings = ["test", "fleet"].map(name => Ring { name, soak_seconds: 60, quota_percent: 100 })
  Rollout { patch: "p", rings, passed }
}

fn seat_in(position: Size, outcome: Outcome? = none) -> Seat {
  Seat { counts_in: position, report: outcome.map(it => next_report(none, it, "", Moment.epoch())) }
}

test "a host installs a patch once its ring opens, and even after the ring has passed" {
  expect after_passing(0).action_for("fleet", seat_in(1)) is none
  expect after_passing(each(1, 2)).action_for("fleet", seat_in(1)) == :install
  expect after_passing(each(1, 2)).action_for("fleet", seat_in(1, :failed)) == :retry
}

test "a host confirms its success only until its ring has passed" {
  expect after_passing(0).action_for("test", seat_in(0, :succeeded)) == :confirm
  expect after_passing(1).action_for("test", seat_in(0, :succeeded)) is none
}

test "a host that was moved waits for both its rings" {
  expect after_passing(0).action_for("test", seat_in(1)) is none
  expect after_passing(0).action_for("fleet", seat_in(0)) is none
  expect after_passing(1).action_for("fleet", seat_in(0)) == :install
}

test "a ring that's newer than the rollout opens last" {
  expect after_passing(1).action_for("newer", none) is none
  expect after_passing(2).action_for("newer", none) == :install
}
