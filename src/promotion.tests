import server/saved_state
import ./gate { bare_report, Percent, Ring }
import ./seating { max_seated_at_once }
import ./state { Host }

type Machine = a | b | c | d | e | f
pub type Soak = Int where 0 <= it <= 3

// A report that comes this many half seconds after the one before it.
type Gap = Int where 0 <= it <= 4
data Said { host: Machine, gap: Gap, is_success: Bool }

// Hosts a to d count in the ring "test" of rollout "r", and e and f in the next. The patch has
// reached both, and is back in "test".
pub fn with_two_rings(soak_seconds: Soak, quota_percent: Percent) -> State {
  var state = State {}
  rings = ["test", "fleet"].map(name => Ring { name, soak_seconds, quota_percent })
  for host in Machine.all {
    position = if host is :e | :f { 1 } else { 0 }
    state.hosts.put(host.name, Host {
      ring: rings[position].name,
      token_hash: host.name,
      enrolled_at: Moment.epoch(),
    })

    state.seats.put(("r", host.name), Seat { counts_in: position })
  }

  state.rollouts.put("r", Rollout { patch: "p", rings, most_passed: 1 })
  state
}

fn say(edit state: State, host: Machine, outcome: Outcome, now: Moment) {
  record(edit state, saved_state.fake_tx("host:{host.name}", now), "r", host.name, outcome, "")
}

// Host "a" fails once "test" has passed, whatever its hosts have said before, and however long ago.
test "a late failure is judged by the hosts that finished their soak and haven't failed since" (
  soak: Soak,
  quota: Percent,
  earlier: List<Said>,
  is_much_later: Bool,
) {
  var state = with_two_rings(soak, quota), now = Moment.epoch()
  var successes = Map<Machine, List<Moment>>()  // since each host's last failure
  for said in earlier {
    now += 500ms * said.gap
    say(edit state, said.host, if said.is_success { :succeeded } else { :failed }, now)
    edit times = successes.get_or_insert(said.host, [])
    if said.is_success { times.push(now) } else { times.clear() }
  }

  _ = state.rollouts.update("r", rollout => rollout.passed = 1)
  say(edit state, :a, :failed, now + if is_much_later { 100h } else { 0s })

  finished = successes.count((host, times) => {
    host is :b | :c | :d and times.any(time => time >= times[0] + 1s * soak)
  })

  if finished * 100 >= 4 * quota {
    expect state.rollouts.get("r")?.passed == some(1)
  } else {
    expect state.rollouts.get("r")?.passed == some(0)
    expect state.history.get(("r", 0))?.event is some(:fell_back(step))
      and step.succeeded == finished
  }
}

type Job = review | checkup

// A review has to manage alone, since an earlier release took patches back without a checkup.
test "either job counts a reopened ring's uncounted hosts in batches, and doesn't pass it" {
  (job, uncounted) = (each(Job.all), each(1, max_seated_at_once + 1))
  var state = with_two_rings(0, 100), tx = saved_state.fake_tx("", Moment.epoch())
  for host in Machine.all { say(edit state, host, :succeeded, tx.now) }
  for i in 0..uncounted {
    state.hosts.put("{i}", Host { ring: "test", token_hash: "{i}", enrolled_at: tx.now })
  }

  if job is :review { review(edit state, edit tx, "r") } else { check_up(edit state, edit tx, "r") }
  expect state.count_hosts("r", 0) == 4 + min(uncounted, max_seated_at_once)

  if state.checkups.has("r") { check_up(edit state, edit tx, "r") }
  expect state.count_hosts("r", 0) == 4 + uncounted and not state.checkups.has("r")
  expect state.rollouts.get("r") is some(rollout)
    and rollout.passed == 0
    and rollout.last_hold == some(:awaiting_reports)
}

// An earlier release left such a host uncounted. The patch has passed "test", and is in "fleet" for
// the first time.
test "a review counts a host that reported and was then moved, if its ring has yet to pass" {
  (ring, counts_in, passed) = each(("test", none, 2), ("fleet", some(Size(1)), 1))
  var state = with_two_rings(0, 100), tx = saved_state.fake_tx("", Moment.epoch())
  for host in Machine.all { say(edit state, host, :succeeded, tx.now) }
  _ = state.rollouts.update("r", rollout => rollout.passed = 1)
  report = bare_report(:failed, tx.now, "no disk")
  state.hosts.put("moved", Host { ring: Name(ring), token_hash: "00", enrolled_at: tx.now })
  state.seats.put(("r", "moved"), Seat { counts_in: none, report })

  review(edit state, edit tx, "r")
  expect state.seats.get(("r", "moved")) == some(Seat { counts_in, report })
  expect state.rollouts.get("r")?.passed == some(Size(passed))
}

// The host is still uncounted after a fall back. "test" has earned its pass, even with that host.
test "a review that counts a failed host halts the rollout, and doesn't advance the patch" {
  var state = with_two_rings(0, 50), tx = saved_state.fake_tx("", Moment.epoch())
  for host in Machine.all { say(edit state, host, :succeeded, tx.now) }
  _ = state.rollouts.update("r", rollout => rollout.rings[0].max_failures = 0)
  state.hosts.put("moved", Host { ring: "test", token_hash: "00", enrolled_at: tx.now })
  report = bare_report(:failed, tx.now)
  state.seats.put(("r", "moved"), Seat { counts_in: none, report })

  review(edit state, edit tx, "r")
  expect state.rollouts.get("r") is some(rollout)
    and rollout.passed == 0
    and rollout.status is :halted
}

test "an uncounted failure that an earlier release saved is in no ring until it's repeated" {
  var state = with_two_rings(0, 100)
  _ = state.rollouts.update("r", rollout => {
    (rollout.passed, rollout.rings[0].max_failures) = (1, 0)
  })

  report = bare_report(:failed, Moment.epoch())
  state.seats.put(("r", "a"), Seat { counts_in: none, report })
  expect state.count_all_new_failures("r", 0) == 0

  say(edit state, :a, :failed, Moment.epoch())
  expect state.rollouts.get("r")?.status == some(:halted)
}
