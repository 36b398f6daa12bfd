// The changes that take a rollout through its rings.
import error
import tasks
import server/rules
import server/saved_state { Tx }
import ./gate { next_report, Detail, Outcome, Report, Ring, Seat, Survey }
import ./history { Decision, Entry, Event, FellBack, OverLimit, Reason, Started }
import ./names { HostId, Name }
import ./progress { Rollout, Status }
import ./state {
  database, fails_under_a_limit, has_yet_to_pass, is_counted_in, is_no_later, is_silent_in, is_soon,
  own_report, Checkup, State,
}

const max_live_rollouts = 5_000

// Opens the first ring, gives each host a seat, and returns the rollout's id.
pub fn start(edit state: State, edit tx: Tx, patch: Name) -> Text {
  if not state.patches.has(patch) { fail error.conflict(code: "unknown_patch") }
  if state.rollouts.find(it => it.live_patch, patch) is not none {
    fail error.conflict("the patch has a rollout that isn't withdrawn", code: "already_started")
  }

  if state.rollouts.all_by(it => it.live_patch).count() >= max_live_rollouts {
    fail error.conflict(code: "too_many_rollouts")
  }

  rings = state.rings.all().values()
  if rings.is_empty() { fail error.conflict(code: "no_rings") }
  if rings.any(ring => state.hosts.count_by(it => it.ring, ring.name) == 0) {
    fail error.conflict("a ring with no hosts can't try a patch", code: "empty_ring")
  }

  id = tx.new_id()
  var rollout = Rollout { patch, rings }
  seat_fleet(edit state, id, rollout)
  add_to_history(edit state, id, edit rollout, tx.now, :started(Started { by: tx.user_id }))
  ask_for_review(state, edit rollout, tx.now)
  state.rollouts.insert(id, rollout)
  id
}

// Counts each host in the ring that it's in.
fn seat_fleet(edit state: State, id: Str, rollout: Rollout) {
  claim every host_id: HostId {
    if state.hosts.row(host_id) is some(host) {
      is_silent_in(state.seats.row((id, host_id)), rollout, host.ring)
    }
  }

  for row in state.hosts.all() {
    invariant every host_id: HostId {
      if state.hosts.row(host_id) is some(host) and _rest.rows_left().get(host_id) is none {
        is_silent_in(state.seats.row((id, host_id)), rollout, host.ring)
      }
    }

    // No other seat has changed.
    invariant every key: (Text, Text) {
      state.seats.row(key) == (old state).seats.row(key)
        or (key.0 == id
          and (old state).seats.row(key) is none
          and state.hosts.row(key.1) is some(host)
          and is_silent_in(state.seats.row(key), rollout, host.ring))
    }

    position = row.read(host => rollout.position_of(host.ring))
    if position == rollout.rings.size { panic("each host is in a ring") }
    state.seats.insert((id, row.key()), Seat { counts_in: position })
  }
}

// Counts a host that has just come into a ring, with any report that it has made, in each rollout
// that has yet to pass that ring and doesn't count the host already.
pub fn seat_arrival(edit state: State, host_id: HostId, ring_name: Name, now: Moment) {
  claim every id: Text {
    if state.rollouts.row(id) is some(rollout)
        and has_yet_to_pass(rollout, ring_name)
        and (old state).seats.row((id, host_id))?.counts_in is none {
      is_counted_in(state.seats.row((id, host_id)), rollout, ring_name)
    }
  }

  claim every key: (Text, Text) {
    state.seats.row(key)?.report == (old state).seats.row(key)?.report
  }

  ids = state.rollouts.all_with_key(it => it.unpassed_ring, ring_name).keys()
  prove every id: Text {
    if state.rollouts.row(id) is some(rollout) {
      has_yet_to_pass(rollout, ring_name) == ids.has(id)
    }
  }

  for done, id in ids {
    invariant every i in 0..done { state.seats.row((ids[i], host_id))?.counts_in is not none }

    // No other seat has changed, and nor has any report.
    invariant every key: (Text, Text) {
      was = (old state).seats.row(key)
      state.seats.row(key) == was
        or (key.1 == host_id
          and was?.counts_in is none
          and state.rollouts.row(key.0) is some(rollout)
          and has_yet_to_pass(rollout, ring_name)
          and state.seats.row(key)?.counts_in == some(rollout.position_of(ring_name))
          and state.seats.row(key)?.report == was?.report)
    }

    invariant every key: (Text, Text) {
      if state.rollouts.row(key.0) is some(rollout)
          and (state.seats.row(key)?.report is not none
            or rollout.last_hold is some(:soaking | :too_many_failures))
          and (old state).seats.row(key)?.counts_in is none
          and state.seats.row(key)?.counts_in == some(rollout.passed) {
        is_soon(state.checkups.row(key.0)?.at, state, now)
      }
    }

    invariant every key: (Text, Text) {
      if state.rollouts.row(key.0) is some(rollout)
          and (old state).seats.row(key)?.counts_in is none
          and fails_under_a_limit(rollout, state.seats.row(key)) {
        is_soon(state.checkups.row(key.0)?.at, state, now)
      }
    }

    invariant every other: Text {
      is_no_later(state.checkups.row(other)?.at, (old state).checkups.row(other)?.at)
    }

    found = state.seats.get((id, host_id))
    if found?.counts_in is not none { continue }

    rollout = state.rollouts.get(id) else panic("the index has just found it")
    position = rollout.position_of(ring_name)
    state.seats.put((id, host_id), Seat { counts_in: position, report: found?.report })

    // A silent host changes nothing for a ring that's already awaiting reports.
    may_matter =
      found?.report is not none or rollout.last_hold is some(:soaking | :too_many_failures)
    may_halt =
      found?.report?.outcome == some(:failed) and rollout.rings[position].max_failures is not none
    if may_halt or (position == rollout.passed and may_matter) {
      ask_for_checkup(edit state, id, now)
    }
  }
}

const max_seated_at_once = 5_000

// Counts each host that counts nowhere, though it's in a ring that the patch has yet to pass.
// Either it joined that ring while it was passed, or an earlier release moved it there after it
// reported. Returns false if there are more of them than one change may count.
fn seat_uncounted(edit state: State, id: Str, rollout: Rollout) -> Bool {
  claim every host_id: HostId {
    if result and state.hosts.row(host_id) is some(host) and has_yet_to_pass(rollout, host.ring) {
      state.seats.row((id, host_id))?.counts_in is not none
    }
  }

  claim has_only_seated_uncounted(old state, state, id, rollout)

  var seated = 0
  for row in state.hosts.all() {
    invariant every host_id: HostId {
      if state.hosts.row(host_id) is some(host)
          and has_yet_to_pass(rollout, host.ring)
          and _rest.rows_left().get(host_id) is none {
        state.seats.row((id, host_id))?.counts_in is not none
      }
    }

    invariant has_only_seated_uncounted(old state, state, id, rollout)

    if not row.read(host => rollout.has_ahead(host.ring)) { continue }
    found = state.seats.get((id, row.key()))
    if found?.counts_in is not none { continue }
    if seated >= max_seated_at_once { return false }
    position = row.read(host => rollout.position_of(host.ring))
    state.seats.put((id, row.key()), Seat { counts_in: position, report: found?.report })
    seated += 1
  }

  true
}

// No other seat has changed, and nor has any report.
spec fn has_only_seated_uncounted(before: State, after: State, id: Str, rollout: Rollout) -> Bool {
  every key: (Text, Text) {
    (was, seat) = (before.seats.row(key), after.seats.row(key))
    seat == was
      or (key.0 == id
        and was?.counts_in is none
        and after.hosts.row(key.1) is some(host)
        and has_yet_to_pass(rollout, host.ring)
        and seat?.counts_in == some(rollout.position_of(host.ring))
        and seat?.report == was?.report)
  }
}

// What a release manager can ask of a rollout that has started.
pub type Command = pause | resume | accept_and_resume | withdraw

pub fn steer(edit state: State, tx: Tx, id: Str, command: Command, reason: Reason) {
  var rollout = error.found(state.rollouts.get(id))
  if rollout.status is :withdrawn { fail error.conflict(code: "withdrawn") }

  var decision = Decision { by: tx.user_id, reason }
  if command is :accept_and_resume {
    decision.accepted_failures = state.count_all_new_failures(id, rollout.round)
    rollout.round += 1
  }

  (status, event): (Status, Event) = match command {
    :pause => (:paused, :paused(decision))
    :resume | :accept_and_resume => (:running, :resumed(decision))
    :withdraw => (:withdrawn, :withdrawn(decision))
  }

  if status is :running and state.first_over_limit(id, rollout.round, rollout.rings) is some(over) {
    fail refusal(over)
  }

  if rollout.status == status { fail error.conflict(code: "same_status") }
  if rollout.status is :halted and status is :paused { fail error.conflict(code: "halted") }

  rollout.status = status
  rollout.last_hold = none
  add_to_history(edit state, id, edit rollout, tx.now, event)
  ask_for_review(state, edit rollout, tx.now)
  state.rollouts.put(id, rollout)

  // A review that came due while it was stopped can take the job up to a second to notice.
  if status is :running { ask_for_checkup(edit state, id, tx.now) }
}

// Says why a rollout can't be resumed.
fn refusal(over: OverLimit) -> error.Error {
  limit = over.ring.max_failures else panic("it's over that limit")
  error.with_sentence(
    error.conflict("a ring is over its limit", code: "over_failure_limit"),
    `the ring {ring} has new_failures {new_failures}, and max_failures {limit}`,
    [("ring", over.ring.name), ("new_failures", "{over.new_failures}"), ("limit", "{limit}")],
  )
}

// Halts a running or paused rollout that has a ring over its limit, and returns whether it did.
fn halt_if_over_limit(edit state: State, id: Str, edit rollout: Rollout, now: Moment) -> Bool {
  if rollout.status is :halted | :withdrawn { return false }
  over = state.first_over_limit(id, rollout.round, rollout.rings) else return false
  rollout.status = :halted
  rollout.last_hold = none
  add_to_history(edit state, id, edit rollout, now, :halted(over))
  state.rollouts.put(id, rollout)
  true
}

fn add_to_history(
  edit state: State,
  id: Str,
  edit rollout: Rollout,
  at: Moment,
  take event: Event,
) {
  state.history.insert((id, rollout.history_size), Entry { at, event })
  rollout.history_size += 1
}

// Saves a host's report, in place of its last one. A late failure or a halt takes effect in the
// same change.
pub fn record(
  edit state: State,
  tx: Tx,
  id: Str,
  host_id: HostId,
  outcome: Outcome,
  detail: Detail,
) {
  claim succeeds == may_report(old state, id, host_id)
  claim if succeeds {
    state.seats.row((id, host_id))?.report is some(report)
      and report.outcome == outcome
      and report.detail == detail
      and report.at == tx.now
  }

  // Saying the same again doesn't start a soak again.
  claim if succeeds
      and own_report(old state, id, host_id) is some(earlier)
      and earlier.outcome == outcome {
    state.seats.row((id, host_id))?.report?.since == some(earlier.since)
  }

  var rollout = error.found(state.rollouts.get(id))
  if rollout.status is :withdrawn { fail error.conflict(code: "withdrawn") }
  host = state.hosts.get(host_id) else panic("a removed host's token is refused")
  found = state.seats.get((id, host_id))
  if not rollout.has_reached(host.ring, found) { fail error.conflict(code: "ring_not_open") }

  // An arrival's failure may have a halt still to come, which mustn't be averted by a success, or
  // by a failure that moves to another ring.
  if (outcome is :succeeded or found?.counts_in is none) and state.checkups.has(id) {
    _ = halt_if_over_limit(edit state, id, edit rollout, tx.now)
  }

  var seat = host.without_earlier_report(found else Seat { counts_in: none })
  latest = next_report(seat.report, outcome, detail, tx.now)
  round = if seat.report is some(last) and last.outcome == outcome {
    last.round
  } else {
    rollout.round
  }

  sent_from = rollout.position_of(host.ring)
  seat.report = Report { ..latest, enrollment: host.enrollment, round, sent_from }
  state.seats.put((id, host_id), seat)
  if seat.counts_in is some(position) and position < rollout.passed and outcome is :failed {
    ring = rollout.rings[position]
    if shortfall(state, id, position, ring) is some((succeeded, needed)) {
      rollout.fall_back(position)
      name = state.name_of(host_id)
      event = Event.fell_back(FellBack { ring, host: name, detail, succeeded, needed })
      add_to_history(edit state, id, edit rollout, tx.now, event)
      ask_for_checkup(edit state, id, tx.now)
    }
  }

  if rollout.waits_on(seat) {
    ask_for_review(state, edit rollout, tx.now)
    state.rollouts.put(id, rollout)
  }

  _ = halt_if_over_limit(edit state, id, edit rollout, tx.now)
}

// The rollout isn't withdrawn. Either the host has reported on it before, or the ring that the host
// counts in, or else is in, has been open.
spec fn may_report(state: State, id: Str, host_id: HostId) -> Bool {
  seat = state.seats.row((id, host_id))
  state.rollouts.row(id) is some(rollout)
    and rollout.status is not :withdrawn
    and state.hosts.row(host_id) is some(host)
    and (seat?.report is not none
      or (seat?.counts_in else rollout.position_of(host.ring)) <= rollout.most_passed)
}

// A ring that has passed has to keep its quota of hosts that have finished their soak, though they
// no longer go stale. If it hasn't, this returns how many it has and how many it needs.
fn shortfall(state: State, id: Str, position: Size, ring: Ring) -> (Int, Int)? {
  succeeded = state.count_finished(id, position, ring)
  needed = ring.needed(state.count_hosts(id, position))
  if succeeded < needed { (succeeded, needed) } else { none }
}

// A review reads all of a rollout's seats, so a large fleet's reports are gathered into fewer.
fn review_delay(state: State) -> Duration { 1ms + 200us * state.hosts.size() }

fn ask_for_review(state: State, edit rollout: Rollout, now: Moment) {
  soon = now + review_delay(state)
  rollout.review_at = min(rollout.review_at else soon, soon)
  rollout.planned_at = now
}

fn ask_for_checkup(edit state: State, id: Str, now: Moment) {
  soon = now + review_delay(state)
  state.checkups.put(id, Checkup { at: min(state.checkups.get(id)?.at else soon, soon) })
}

// The job that runs when a rollout's `review_at` has come.
pub fn review(edit state: State, edit tx: Tx, id: Str) {
  rollout = state.rollouts.get(id) else panic("a rollout is never removed")
  if not rollout.may_advance() { panic("only a rollout that may advance comes due") }
  look_again(edit state, id, rollout, tx.now, must_count: false)
}

// The job that runs when a checkup's time has come.
pub fn check_up(edit state: State, edit tx: Tx, id: Str) {
  state.checkups.remove(id)
  rollout = state.rollouts.get(id) else panic("a rollout is never removed")
  look_again(edit state, id, rollout, tx.now, must_count: rollout.has_fallen_back())
}

// Seats the uncounted hosts if it must, halts the rollout if it's over a limit, and otherwise
// reviews it if it may advance.
fn look_again(edit state: State, id: Str, take rollout: Rollout, now: Moment, must_count: Bool) {
  // No ring passes until each host in it has been counted.
  var survey: Survey? = none
  if rollout.may_advance() and not must_count {
    survey = state.survey_ring(id, rollout.rings, rollout.passed, now)
  }

  if must_count or (survey is some(first) and first.tally.hold() is none) {
    if not seat_uncounted(edit state, id, rollout) {
      // The next change will go on from here.
      state.checkups.put(id, Checkup { at: now + 1ms })
      if rollout.may_advance() {
        state.rollouts.put(id, Rollout { ..rollout, review_at: none })
      }

      return
    }

    survey = none
  }

  if halt_if_over_limit(edit state, id, edit rollout, now) or not rollout.may_advance() { return }
  latest = survey else state.survey_ring(id, rollout.rings, rollout.passed, now)
  news = rollout.review(latest, now, now + review_delay(state))
  if news is some(event) { add_to_history(edit state, id, edit rollout, now, event) }
  state.rollouts.put(id, rollout)
}

// A plan only looks forward from when it was made. This returns the rollouts whose review or
// checkup was planned at a later time than the clock now gives, and isn't coming soon.
fn planned_too_late(state: State, now: Moment) -> List<Text> {
  reviews = state.rollouts.all_by(it => it.planned_at).after(now).keys()
  checkups = state.checkups.all_by(it => it.at.index).after(now + review_delay(state)).keys()
  reviews.filter(id => not state.checkups.has(id)) + checkups
}

fn plan_again(edit state: State, now: Moment) {
  for id in planned_too_late(state, now) {
    invariant every other: Text {
      is_no_later(state.checkups.row(other)?.at, (old state).checkups.row(other)?.at)
    }

    ask_for_checkup(edit state, id, now)
  }
}

// The job that has those rollouts looked at again once the clock has been set back, even if that
// was while the server was stopped.
pub fn watch_clock() {
  loop {
    if not planned_too_late(database.state(), Clock.now()).is_empty() {
      database.change(rules.no_caller(), (state, tx) => plan_again(edit state, tx.now))
    }

    if tasks.sleep(5s) is not :woke { return }
  }
}
