// These tests break each rule in `State.rules` on purpose. The routes never do, so nothing else
// would notice if a rule were weakened or removed.

const test_ring = Ring { name: "test", soak_seconds: 60, quota_percent: 100 }

// Returns the name of the first rule that this edit breaks, or "" if it's allowed.
fn broken_rule(before: State, role: Role, by: Str = "someone", make_edit: fn(edit State)) -> Text {
  var after = copy before, tx = saved_state.fake_tx(by, Moment.epoch(), role.code)
  make_edit(edit after)
  saved_state.run_rules(before, after, edit tx)
  tx.broken_rule.map(rule => rule.text()) else ""
}

test "only an administrator arranges rings or lets people in" {
  role = each(Role.all)
  person = Person { role: :auditor, token_hash: "00" }
  expected = if role == :admin { "" } else { "only an administrator changes the set-up" }
  expect broken_rule(State {}, role, state => state.rings.put(0, test_ring)) == expected
  expect broken_rule(State {}, role, state => state.people.put("bo", person)) == expected
}

fn with_one_host() -> State {
  var state = State {}
  state.rings.put(0, test_ring)
  state.hosts.put("a", Host { ring: "test", token_hash: "0a", enrolled_at: Moment.epoch() })
  state
}

test "only an administrator removes a host" {
  role = each(Role.all)
  expect (broken_rule(with_one_host(), role, state => state.hosts.remove("a")) == "")
    == (role == :admin)
}

test "each host is in a ring" {
  rule = "each host is in a ring"
  stray = Host { ring: "nowhere", token_hash: "0b", enrolled_at: Moment.epoch() }
  expect broken_rule(with_one_host(), :admin, state => state.hosts.put("b", stray)) == rule
  expect broken_rule(with_one_host(), :admin, state => state.rings.remove(0)) == rule
}

test "a release manager adds a patch, and it never changes" {
  rule = "a release manager adds a patch, and it never changes"
  var before = State {}
  before.patches.put("p", Patch { artifact: "p.deb" })
  other = Patch { artifact: "other.deb" }
  expect broken_rule(before, :release_manager, state => state.patches.put("q", other)) == ""
  expect broken_rule(before, :admin, state => state.patches.put("q", other)) == rule
  expect broken_rule(before, :release_manager, state => state.patches.put("p", other)) == rule
}

// Rollout "r" is in the first of two rings, where host "a" counts.
fn with_a_rollout() -> State {
  var state = with_one_host()
  state.rollouts.put("r", Rollout {
    patch: "p",
    rings: [test_ring, Ring { ..test_ring, name: "fleet" }],
  })

  state.seats.put(("r", "a"), Seat { counts_in: 0 })
  state
}

fn broken_by_editing(before: State, role: Role, change: fn(edit Rollout)) -> Text {
  broken_rule(before, role, state => { _ = state.rollouts.update("r", change) })
}

test "only a release manager starts or stops a rollout" {
  role = each(Role.admin, :auditor, :agent)
  rule = "only a release manager starts or stops a rollout"
  another = Rollout { patch: "q", rings: [test_ring] }
  expect broken_rule(with_a_rollout(), role, state => state.rollouts.put("s", another)) == rule
  expect broken_by_editing(with_a_rollout(), role, rollout => rollout.status = :paused) == rule
}

test "a rollout keeps its patch and its rings' terms" {
  rule = "a rollout keeps its patch and its rings' terms"
  before = with_a_rollout()
  expect broken_by_editing(before, :admin, rollout => rollout.patch = "q") == rule
  expect broken_by_editing(before, :admin, rollout => rollout.rings[0].quota_percent = 1) == rule
}

fn broken_by_starting(take rings: List<Ring>) -> Text {
  broken_rule(with_one_host(), :release_manager, state => {
    state.rollouts.put("r", Rollout { patch: "p", rings, history_size: 1 })
    state.history.put(("r", 0), Entry {
      at: Moment.epoch(),
      event: :started(history.Started { by: "someone" }),
    })
  })
}

test "a rollout starts with the rings as they're arranged" {
  rule = "a rollout starts with the rings as they're arranged"
  expect broken_by_starting([test_ring]) == ""
  expect broken_by_starting([]) == rule
  expect broken_by_starting([Ring { ..test_ring, quota_percent: 1 }]) == rule
}

test "a host never stops counting in its ring" {
  rule = "a host never stops counting in its ring"
  before = with_a_rollout()
  expect broken_rule(before, :admin, state => state.seats.remove(("r", "a"))) == rule
  expect broken_rule(before, :admin, state => state.seats.put(("r", "a"), Seat { counts_in: 1 }))
    == rule
}

test "an agent speaks only for its own host" {
  before = with_a_rollout()
  speaker = each("host:a", "host:b", "person:a", "a", "")
  var after = copy before, tx = saved_state.fake_tx(speaker, Moment.epoch(), Role.agent.code)
  after.seats.put(("r", "a"), Seat { counts_in: 0, report: lasting(0s) })

  saved_state.run_rules(before, after, edit tx)
  expect (tx.broken_rule is none) == (speaker == "host:a")
}

// Host "a" has just reported a success, and its ring has this soak time.
fn with_a_success(soak_seconds: gate.SoakSeconds) -> State {
  var state = with_a_rollout()
  report = gate.bare_report(:succeeded, Moment.epoch())
  state.seats.put(("r", "a"), Seat { counts_in: 0, report })
  _ = state.rollouts.update("r", rollout => rollout.rings[0].soak_seconds = soak_seconds)
  state
}

type Excuse = advanced | held | nothing

// Moves rollout "r" out of its first ring, and puts this in its history.
fn advance(edit state: State, excuse: Excuse) {
  _ = state.rollouts.update("r", rollout => {
    (rollout.passed, rollout.most_passed, rollout.history_size) = (1, 1, 1)
  })

  ring = Ring { ..test_ring, soak_seconds: 0 }
  tally = state.survey("r", [ring, ring], Moment.epoch())[0].tally
  event: history.Event = match excuse {
    :advanced => :advanced(history.Advanced { ring, tally })
    :held => :held(history.Held { because: :soaking, ring, tally })
    :nothing => return
  }

  state.history.put(("r", 0), Entry { at: Moment.epoch(), event })
}

test "a patch advances only on soak time and quota, one ring at a time, and while it's running" {
  rule = "a patch advances only on soak time and quota"
  expect broken_rule(with_a_success(0), :admin, state => advance(edit state, :advanced)) == ""
  expect broken_by_editing(with_a_success(0), :admin, rollout => rollout.passed = 2) == rule
  expect broken_by_editing(with_a_success(1), :admin, rollout => rollout.passed = 1) == rule
  expect broken_by_editing(with_a_rollout(), :admin, rollout => rollout.passed = 1) == rule

  var paused = with_a_success(0)
  _ = paused.rollouts.update("r", rollout => rollout.status = :paused)
  expect broken_by_editing(paused, :admin, rollout => rollout.passed = 1) == rule

  head_start = Rollout { patch: "q", rings: [test_ring], passed: 1 }
  expect broken_rule(State {}, :release_manager, state => state.rollouts.put("s", head_start))
    == rule
}

test "each step of a rollout is in its history" {
  excuse = each(Excuse.held, :nothing)
  expect broken_rule(with_a_success(0), :admin, state => advance(edit state, excuse))
    == "each step of a rollout is in its history"
}

test "the history is never rewritten" {
  rule = "the history is never rewritten"
  var before = with_a_success(0)
  advance(edit before, :advanced)
  expect broken_rule(before, :admin, state => state.history.remove(("r", 0))) == rule
  expect broken_rule(before, :admin, state => advance(edit state, :held)) == rule
}

test "a withdrawn rollout never changes" {
  var before = with_a_rollout()
  _ = before.rollouts.update("r", rollout => rollout.status = :withdrawn)
  expect broken_by_editing(before, :release_manager, rollout => rollout.status = :running)
    == "a withdrawn rollout never changes"
}

// Returns whether host "a", which reported this outcome an hour ago, may now save this success.
fn may_save_success(earlier: gate.Outcome, at: Moment, since: Moment) -> Bool {
  var before = with_a_rollout()
  before.seats.put(("r", "a"), Seat {
    counts_in: 0,
    report: gate.bare_report(earlier, Moment.epoch()),
  })

  var after = copy before, tx = saved_state.fake_tx("host:a", Moment.epoch() + 1h, Role.agent.code)
  after.seats.put(("r", "a"), Seat {
    counts_in: 0,
    report: gate.Report { outcome: :succeeded, detail: "", at, since, enrollment: 0 },
  })

  saved_state.run_rules(before, after, edit tx)
  tx.broken_rule is none
}

test "a report is never backdated" {
  (then, now) = (Moment.epoch(), Moment.epoch() + 1h)
  expect may_save_success(:succeeded, now, since: then)
    and may_save_success(:failed, now, since: now)
  expect not may_save_success(:failed, now, since: then)
  expect not may_save_success(:succeeded, now, since: then - 1s)
  expect not may_save_success(:succeeded, now + 1s, since: then)
}

test "a ring opens only by an advance" {
  rule = "a ring opens only by an advance"
  expect broken_by_editing(with_a_rollout(), :admin, rollout => rollout.most_passed = 1) == rule
  expect broken_by_editing(with_a_success(0), :admin, rollout => rollout.passed = 1) == rule

  head_start = Rollout { patch: "q", rings: [test_ring], most_passed: 1 }
  expect broken_rule(State {}, :release_manager, state => state.rollouts.put("s", head_start))
    == rule
}

// Host "a" is in this ring, and counts in that one. Returns the rule that its next report breaks.
fn broken_by_reporting(
  start: State,
  ring: Name,
  counts_in: Size?,
  earlier: Report? = none,
) -> Text {
  var before = copy start
  _ = before.hosts.update("a", host => host.ring = ring)
  before.seats.put(("r", "a"), Seat { counts_in, report: earlier })
  report = lasting(0s)
  broken_rule(before, :agent, by: "host:a", state => {
    state.seats.put(("r", "a"), Seat { counts_in, report })
  })
}

test "a first report waits for its ring to open, and none comes after a withdrawal" {
  rule = "a first report waits for its ring to open"
  failure = lasting(0s, :failed)
  var before = with_a_rollout()
  expect broken_by_reporting(before, "fleet", 0) == ""
  expect broken_by_reporting(before, "test", none) == ""
  expect broken_by_reporting(before, "test", 1) == rule
  expect broken_by_reporting(before, "fleet", none) == rule
  expect broken_by_reporting(before, "fleet", 1, earlier: failure) == ""
  expect broken_by_reporting(before, "fleet", none, earlier: failure) == ""

  _ = before.rollouts.update("r", rollout => rollout.most_passed = 1)
  expect broken_by_reporting(before, "fleet", 1) == ""
  _ = before.rollouts.update("r", rollout => rollout.status = :withdrawn)
  expect broken_by_reporting(before, "fleet", 1) == rule
  expect broken_by_reporting(before, "fleet", 1, earlier: failure) == rule
}

// Returns a report that has just been made, this long after the first with its outcome.
fn lasting(time: Duration, outcome: gate.Outcome = :succeeded) -> gate.Report {
  gate.Report {
    outcome,
    detail: "",
    at: Moment.epoch(),
    since: Moment.epoch() - time,
    enrollment: 0,
  }
}

// The ring "test" has passed, and needs one of "a" and "b". The success of "b" has lasted this
// long.
fn with_a_passed_ring(lasted: Duration) -> State {
  var state = with_a_rollout()
  state.seats.put(("r", "a"), Seat { counts_in: 0, report: lasting(60s) })
  state.seats.put(("r", "b"), Seat { counts_in: 0, report: lasting(lasted) })
  _ = state.rollouts.update("r", rollout => {
    rollout.rings[0].quota_percent = 50
    (rollout.passed, rollout.most_passed) = (1, 1)
  })

  state
}

fn fail_a(edit state: State) {
  state.seats.put(("r", "a"), Seat { counts_in: 0, report: lasting(0s, :failed) })
}

test "a failure that leaves a ring short takes the patch back" {
  expect broken_rule(with_a_passed_ring(60s), :agent, by: "host:a", fail_a) == ""
  expect broken_rule(with_a_passed_ring(60s - 1us), :agent, by: "host:a", fail_a)
    == "a failure that leaves a ring short takes the patch back"
}

// One rollout's id begins with the other's. A success lasts less than no time if the clock goes
// back.
type RolloutId = r | r2
type Position = Int where 0 <= it <= 2
type Few = Int where -2 <= it <= 2

data DrawnSeat {
  id: RolloutId,
  counts_in: Position?,
  sent_from: Position?,
  outcome: gate.Outcome?,
  seconds: Few,
  micros: Few,
  round: Position,
}

test "the indexes and a survey count what a plain walk of the seats would" (
  drawn: List<DrawnSeat>,
  soak: Position,
  round: Position,
) {
  var state = State {}
  for i, seat in drawn {
    lasted = 1s * seat.seconds + 1us * seat.micros
    sent_from = seat.sent_from.map(it => Size(it))
    report = seat.outcome.map(outcome => Report {
      ..lasting(lasted, outcome),
      round: seat.round,
      sent_from,
    })

    state.seats.put((seat.id.name, "{i}"), Seat {
      counts_in: seat.counts_in.map(it => Size(it)),
      report,
    })
  }

  ring = Ring { ..test_ring, soak_seconds: soak }
  for id in RolloutId.all {
    failed =
      drawn.filter(seat => seat.id == id and seat.outcome == some(:failed) and seat.round == round)
    expect state.count_all_new_failures(id.name, round)
      == failed.count(seat => (seat.counts_in else seat.sent_from) is not none)
    for position in 0..=2 {
      counted = drawn.filter(seat => seat.id == id and seat.counts_in == some(position))
      finished = counted.count(seat => {
        seat.outcome == some(:succeeded) and (seat.seconds, seat.micros) >= (soak, 0)
      })

      expect state.count_hosts(id.name, position) == counted.size
      tally = state.survey(id.name, [ring, ring, ring], Moment.epoch())[position].tally
      expect (tally.hosts, tally.soaked) == (counted.size, finished)
      expect tally.failed == counted.count(seat => seat.outcome == some(:failed))
      expect state.count_new_failures(id.name, round, position)
        == failed.count(seat => (seat.counts_in else seat.sent_from) == some(position))
      expect state.count_finished(id.name, position, ring) == finished
    }
  }
}

// Makes this change to rollout "r", and adds this event to its history.
fn take_step(edit state: State, take event: history.Event, change: fn(edit Rollout)) {
  state.history.put(("r", 0), Entry { at: Moment.epoch(), event })
  _ = state.rollouts.update("r", rollout => {
    change(edit rollout)
    rollout.history_size = 1
  })
}

const untrue = "each entry in the history is true"

const one_silent = gate.Tally {
  hosts: 1,
  needed: 1,
  soaked: 0,
  soaking: 0,
  stale: 0,
  failed: 0,
  silent: 1,
}

fn broken_by_holding(because: gate.Hold, tally: gate.Tally) -> Text {
  event = history.Event.held(history.Held { because, ring: test_ring, tally })
  broken_rule(with_a_rollout(), :admin, state => {
    take_step(edit state, copy event, rollout => rollout.last_hold = because)
  })
}

test "a hold's entry has the true reason and figures" {
  one_failed = gate.Tally { ..one_silent, silent: 0, failed: 1 }
  expect broken_by_holding(:awaiting_reports, one_silent) == ""
  expect broken_by_holding(each(gate.Hold.soaking, :too_many_failures), one_silent) == untrue
  expect broken_by_holding(:too_many_failures, one_failed) == untrue
  expect broken_by_editing(with_a_rollout(), :admin, rollout => rollout.last_hold = :soaking)
    == "each step of a rollout is in its history"
}

test "an advance's entry has the true figures" {
  hosts = each(1, 2)
  tally = gate.Tally { ..one_silent, hosts, soaked: hosts, silent: 0 }
  ring = Ring { ..test_ring, soak_seconds: 0 }
  broken = broken_rule(with_a_success(0), :admin, state => {
    take_step(edit state, :advanced(history.Advanced { ring, tally }), rollout => {
      (rollout.passed, rollout.most_passed) = (1, 1)
    })
  })

  expect broken == if hosts == 1 { "" } else { untrue }
}

// Host "a" fails, and the patch is taken back. The success of "b" has lasted this long.
fn broken_by_falling_back(lasted: Duration, host: Str, succeeded: Int, needed: Int) -> Text {
  ring = Ring { ..test_ring, quota_percent: 50 }
  broken_rule(with_a_passed_ring(lasted), :agent, by: "host:a", state => {
    fail_a(edit state)
    step = history.FellBack { ring, host, detail: "", succeeded, needed }
    take_step(edit state, :fell_back(step), rollout => rollout.passed = 0)
  })
}

test "a fall back's entry names the host that failed, and a ring that's truly short" {
  expect broken_by_falling_back(0s, "a", succeeded: 0, needed: 1) == ""
  expect broken_by_falling_back(0s, "b", succeeded: 0, needed: 1) == untrue
  expect broken_by_falling_back(0s, "a", succeeded: 0, needed: 2) == untrue
  expect broken_by_falling_back(60s, "a", succeeded: each(0, 1), needed: 1) == untrue
}

fn pause_by(person: Str) -> history.Event {
  :paused(history.Decision { by: person, reason: "why" })
}

fn broken_by_pausing(before: State, person: Str, change: fn(edit Rollout)) -> Text {
  broken_rule(before, :release_manager, state => take_step(edit state, pause_by(person), change))
}

test "a pause's entry names who paused, and excuses no other step" {
  expect broken_by_pausing(with_a_rollout(), "someone", it => it.status = :paused) == ""
  expect broken_by_pausing(with_a_rollout(), "another", it => it.status = :paused) == untrue
  expect broken_by_pausing(
    with_a_passed_ring(0s),
    "someone",
    it => (it.status, it.passed) = (:paused, 0),
  ) == "each step of a rollout is in its history"
}

test "an entry isn't backdated, or added when nothing has happened" {
  entry = Entry { at: Moment.epoch(), event: pause_by("someone") }
  expect broken_rule(
    with_a_rollout(),
    :release_manager,
    state => state.history.put(("r", 0), entry),
  ) == untrue

  backdated = broken_rule(with_a_rollout(), :release_manager, state => {
    take_step(edit state, pause_by("someone"), it => it.status = :paused)
    state.history.put(("r", 0), Entry { ..entry, at: entry.at - 1s })
  })

  expect backdated == untrue
}

test "a host that's enrolled again soaks anew" {
  rule = "a host that's enrolled again soaks anew"
  earlier = Moment.epoch() - 1h
  var before = with_a_rollout()
  first = gate.bare_report(:succeeded, earlier)
  before.seats.put(("r", "a"), Seat { counts_in: 0, report: first })
  for lasted in [0s, 1h] {
    broken = broken_rule(before, :agent, by: "host:a", state => {
      state.seats.put(("r", "a"), Seat { counts_in: 0, report: lasting(lasted) })
    })

    expect broken == if lasted == 0s { "" } else { rule }
  }
}

// Host "a" has enrollment 0, and the last number to be given out was 5.
test "an enrollment isn't backdated, and its number is new and never changes" {
  rule = "a host that's enrolled again soaks anew"
  (name, enrollment, age, last, expected) = each(
    ("b", 6, 0s, 6, ""),
    ("b", 6, 1h, 6, rule),
    ("b", 5, 0s, 6, rule),
    ("b", 6, 0s, 5, rule),
    ("a", 0, 1h, 5, rule),
    ("a", 6, 0s, 6, rule),
    ("a", 0, 0s, 4, rule),
  )

  host = Host { ring: "test", token_hash: "0b", enrolled_at: Moment.epoch() - age, enrollment }
  broken = broken_rule(State { ..with_one_host(), last_enrollment: 5 }, :admin, state => {
    state.hosts.put(name, host)
    state.last_enrollment = last
  })

  expect broken == expected
}

// Host "a" has enrollment 0, and was enrolled later than its earlier report is dated.
test "a soak carries on only between two reports that have their host's enrollment" {
  rule = "a host that's enrolled again soaks anew"
  (earlier, later) = (each(0, 1), each(0, 1))
  var before = with_a_rollout()
  first = gate.Report { ..lasting(1h), at: Moment.epoch() - 1h, enrollment: earlier }
  before.seats.put(("r", "a"), Seat { counts_in: 0, report: first })
  report = gate.Report { ..lasting(1h), enrollment: later }
  broken = broken_rule(before, :agent, by: "host:a", state => {
    state.seats.put(("r", "a"), Seat { counts_in: 0, report })
  })

  expect broken == if (earlier, later) == (0, 0) { "" } else { rule }
}

// ## Failure limits

const miscounted = "each count of failures in the history is true"
const limited_ring = Ring { ..test_ring, max_failures: 0 }

// Rollout "r" has this status, and its first ring allows no failures.
fn with_a_limit(status: progress.Status) -> State {
  var state = with_a_rollout()
  _ = state.rollouts.update("r", it => (it.rings[0], it.status) = (limited_ring, status))
  state
}

fn halt(edit state: State, new_failures: Size) {
  take_step(edit state, :halted(OverLimit { ring: limited_ring, new_failures }), rollout => {
    rollout.status = :halted
  })
}

test "a failure from a host that counts nowhere belongs to the ring that the host is in" {
  sent_from = each(none, some(Size(0)), some(Size(1)))
  var before = with_a_rollout()
  before.seats.remove(("r", "a"))
  report = Report { ..lasting(0s, :failed), sent_from }
  broken = broken_rule(before, :agent, by: "host:a", state => {
    state.seats.put(("r", "a"), Seat { counts_in: none, report })
  })

  expect broken == if sent_from == some(0) { "" } else { "each failure belongs to a ring" }
}

test "a report that leaves a ring over its limit halts the rollout" {
  before = with_a_limit(each(progress.Status.running, :paused))
  expect broken_rule(before, :agent, by: "host:a", fail_a)
    == "a report that leaves a ring over its limit halts the rollout"
  expect broken_rule(with_a_limit(:halted), :agent, by: "host:a", fail_a) == ""
}

test "a checkup halts a rollout that's over a limit" {
  status = each(progress.Status.all)
  var before = with_a_limit(status)
  fail_a(edit before)
  before.checkups.put("r", Checkup { at: Moment.epoch() })
  expect broken_rule(before, :admin, state => state.checkups.remove("r"))
    == if status is :running | :paused {
      "a checkup halts a rollout that's over a limit"
    } else {
      ""
    }
}

test "a halt's entry has a ring that's truly over its limit, and the true figure" {
  (has_failed, figure) = (each(false, true), each(0, 1, 2))
  broken = broken_rule(with_a_limit(:running), :agent, by: "host:a", state => {
    if has_failed { fail_a(edit state) }
    halt(edit state, Size(figure))
  })

  expect broken == if has_failed and figure == 1 { "" } else { miscounted }
}

test "only a release manager ends a halt, and never by a pause" {
  expect broken_by_editing(with_a_limit(:halted), :agent, it => it.status = :running)
    == "only a release manager starts or stops a rollout"
  expect broken_by_pausing(with_a_limit(:halted), "someone", it => it.status = :paused)
    == "each step of a rollout is in its history"
}

test "nothing advances or resumes over a limit" {
  rule = "nothing advances or resumes over a limit"
  var stopped = with_a_limit(each(progress.Status.paused, :halted))
  fail_a(edit stopped)
  expect broken_by_editing(stopped, :release_manager, it => it.status = :running) == rule

  // The first ring has earned its pass, and the second is over its limit.
  var earned = with_a_success(0)
  _ = earned.rollouts.update("r", rollout => rollout.rings[1].max_failures = 0)
  earned.seats.put(("r", "b"), Seat { counts_in: 1, report: lasting(0s, :failed) })
  expect broken_rule(earned, :admin, state => advance(edit state, :advanced)) == rule
}

test "a fall back that comes with a halt needs both entries, in that order" {
  ring = Ring { ..limited_ring, quota_percent: 50 }
  fell_back = history.FellBack { ring, host: "a", detail: "", succeeded: 0, needed: 1 }
  events = [history.Event.fell_back(fell_back), :halted(OverLimit { ring, new_failures: 1 })]
  var before = with_a_passed_ring(0s)
  _ = before.rollouts.update("r", rollout => rollout.rings[0] = ring)
  order = each([0, 1][..], [1, 0], [0], [1], [0, 1, 1])
  broken = broken_rule(before, :agent, by: "host:a", state => {
    fail_a(edit state)
    for number, i in order {
      state.history.put(("r", number), Entry { at: Moment.epoch(), event: events[i] })
    }

    _ = state.rollouts.update("r", rollout => {
      (rollout.passed, rollout.status, rollout.history_size) = (0, :halted, order.size)
    })
  })

  expect broken == if order == [0, 1] { "" } else { "each step of a rollout is in its history" }
}

// ## Accepting failures

const unaccepted = "only a resumption accepts a failure"

test "a resumption begins at most one round, and nothing else begins any" {
  before = with_a_limit(:halted)
  expect broken_by_editing(before, each(Role.all), it => it.round = 1) == unaccepted
  expect broken_by_editing(before, :release_manager, it => (it.status, it.round) = (:running, 2))
    == unaccepted
}

test "a resumption's entry has the number of failures that it accepted, if it began a round" {
  (round, accepted_failures) = (each(0, 1), each(none, some(Size(0)), some(Size(1))))
  var before = with_a_rollout()
  fail_a(edit before)
  _ = before.rollouts.update("r", rollout => rollout.status = :paused)
  decision = history.Decision { by: "someone", reason: "why", accepted_failures }
  broken = broken_rule(before, :release_manager, state => {
    take_step(edit state, :resumed(copy decision), it => (it.status, it.round) = (:running, round))
  })

  is_true = accepted_failures == if round == 1 { some(Size(1)) } else { none }
  expect broken == if is_true { "" } else { miscounted }
}

// The rollout is in round 1. Host "a" has enrollment 0, and its earlier report is from round 0.
test "a failure stays in an earlier round only when the same machine repeats it" {
  (outcome, enrollment, round) = (each(gate.Outcome.all), each(0, 1), each(0, 1, 2))
  var before = with_a_rollout()
  _ = before.rollouts.update("r", rollout => rollout.round = 1)
  earlier = Report { ..lasting(0s, outcome), detail: "earlier", enrollment }
  before.seats.put(("r", "a"), Seat { counts_in: 0, report: earlier })
  broken = broken_rule(before, :agent, by: "host:a", state => {
    state.seats.put(("r", "a"), Seat {
      counts_in: 0,
      report: Report { ..lasting(0s, :failed), round },
    })
  })

  is_repeat = outcome is :failed and enrollment == 0
  expect broken == if round == (if is_repeat { 0 } else { 1 }) { "" } else { unaccepted }
}

// ## Renaming

test "only an administrator renames a host" {
  role = each(Role.all)
  expect broken_rule(with_one_host(), role, state => state.give_name("a", "b"))
    == if role == :admin { "" } else { "only an administrator changes the set-up" }
}

test "each host has a name of its own, and a removed host's never changes" {
  rule = "each host has a name of its own"
  host = Host { ring: "test", token_hash: "0b", enrolled_at: Moment.epoch() }
  var before = with_one_host()
  before.hosts.put("b", host)
  before.give_name("b", "c")
  before.give_name("removed", "d")
  for name in ["b", "d"] {
    expect broken_rule(before, :admin, state => state.give_name("a", HostName(name))) == ""
  }

  expect broken_rule(before, :admin, state => state.give_name("a", "c")) == rule
  expect broken_rule(before, :admin, state => state.give_name("b", "a")) == rule
  expect broken_rule(before, :admin, state => state.give_name("removed", "e")) == rule
  expect broken_rule(before, :admin, state => state.aliases.remove("removed")) == rule
  expect broken_rule(before, :admin, state => state.hosts.put("c", Host {
    ..host,
    token_hash: "0c",
  })) == rule
}

test "a rename changes nothing but a name" {
  table_name = each("hosts", "seats", "rollouts")
  broken = broken_rule(with_a_success(0), :admin, state => {
    state.give_name("a", "b")
    _ = match table_name {
      "hosts" => state.hosts.update("a", host => host.token_hash = "0b")
      "seats" => state.seats.update(("r", "a"), seat => seat.report = none)
      else => state.rollouts.update("r", rollout => rollout.passed = 1)
    }
  })

  expect broken == "a rename changes nothing but a name"
}

test "a name goes with the last host that was given it and still has it" {
  var state = State {}
  expect state.id_for("a") == some("a")
  for host_id in ["z", "y"] { state.give_name(host_id, "a") }
  expect state.id_for("a") == some("y") and state.name_of("y") == "a" and state.id_for("y") is none

  state.give_name("y", "ab")
  expect state.id_for("a") == some("z")
  state.give_name("z", "z")
  expect state.id_for("a") == some("a") and state.id_for("z") == some("z")
}
