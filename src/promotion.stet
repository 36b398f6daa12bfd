// The changes that take a rollout through its rings.
import error
import server/saved_state { Tx }
import ./gate { is_by_each_change, next_report, Detail, Outcome, Seat, Stamp, Survey }
import ./history { Decision, Entry, Event, FellBack, OverLimit, Reason, Started }
import ./names { HostId, Name }
import ./progress { Rollout, Status }
import ./schedule { ask_for_checkup, ask_for_review, go_on_in_next_change, review_delay }
import ./seating { has_uncounted, seat_fleet, seat_uncounted }
import ./state { is_soon, own_report, seats_of, Host, State }

// ## What a release manager does

const max_live_rollouts = 5_000

// Opens the first ring, gives each host a seat, and returns the rollout's id.
pub fn start(edit state: State, edit tx: Tx, patch: Name) -> Text {
  if not state.patches.has(patch) { fail error.conflict(code: "unknown_patch") }
  if state.rollouts.find(it => it.live_patch, patch) is not none {
    fail error.conflict("the patch has a rollout that isn't withdrawn", code: "already_started")
  }

  if state.rollouts.all_by(it => it.live_patch).count() >= max_live_rollouts {
    fail error.conflict(code: "too_many_rollouts")
  }

  rings = state.rings.all().values()
  if rings.is_empty() { fail error.conflict(code: "no_rings") }
  if rings.any(ring => state.hosts.count_by(it => it.ring, ring.name) == 0) {
    fail error.conflict("a ring with no hosts can't try a patch", code: "empty_ring")
  }

  id = tx.new_id()
  var rollout = Rollout { patch, rings }
  seat_fleet(edit state, id, rollout)
  add_to_history(edit state, id, edit rollout, tx.now, :started(Started { by: tx.user_id }))
  ask_for_review(state, edit rollout, tx.now)
  state.rollouts.insert(id, rollout)
  id
}

// What a release manager can ask of a rollout that has started.
pub type Command = pause | resume | accept_and_resume | withdraw

// A resumption fails with an `OverLimit` while a ring is over its limit.
pub fn steer(edit state: State, tx: Tx, id: Str, command: Command, reason: Reason) {
  var rollout = error.found(state.rollouts.get(id))
  if rollout.status is :withdrawn { fail error.conflict(code: "withdrawn") }

  var decision = Decision { by: tx.user_id, reason }
  if command is :accept_and_resume {
    decision.accepted_failures = state.count_all_new_failures(id, rollout.round)
    rollout.round += 1
  }

  (status, event): (Status, Event) = match command {
    :pause => (:paused, :paused(decision))
    :resume | :accept_and_resume => (:running, :resumed(decision))
    :withdraw => (:withdrawn, :withdrawn(decision))
  }

  if status is :running and state.first_over_limit(id, rollout.round, rollout.rings) is some(over) {
    fail over
  }

  if rollout.status == status { fail error.conflict(code: "same_status") }
  if rollout.status is :halted and status is :paused { fail error.conflict(code: "halted") }

  rollout.status = status
  rollout.last_hold = none
  add_to_history(edit state, id, edit rollout, tx.now, event)
  ask_for_review(state, edit rollout, tx.now)
  state.rollouts.put(id, rollout)

  // A review that came due while it was stopped can take the job up to a second to notice.
  if status is :running { ask_for_checkup(edit state, id, tx.now) }
}

// ## What a report does

// Saves a host's report, in place of its last one. A late failure or a halt takes effect in the
// same change.
pub fn record(
  edit state: State,
  tx: Tx,
  id: Str,
  host_id: HostId,
  outcome: Outcome,
  detail: Detail,
) {
  claim succeeds == may_report(old state, id, host_id)
  claim if succeeds {
    state.seats.row((id, host_id))?.report is some(report)
      and report.outcome == outcome
      and report.detail == detail
      and report.at == tx.now
  }

  // Saying the same again doesn't start a soak again.
  claim if succeeds
      and own_report(old state, id, host_id) is some(earlier)
      and earlier.outcome == outcome {
    state.seats.row((id, host_id))?.report?.since == some(earlier.since)
  }

  var rollout = error.found(state.rollouts.get(id))
  host = state.hosts.get(host_id) else panic("a removed host's token is refused")
  found = state.seats.get((id, host_id))
  admit_report(rollout, host, found)
  pending = pending_halt(state, id, rollout, found, outcome)

  seat = seat_with_report(rollout, host, found, outcome, detail, tx.now)
  state.seats.put((id, host_id), seat)
  if outcome is :failed and seat.counts_in is some(position) and position < rollout.passed {
    fall_back_if_short(edit state, id, edit rollout, position, host_id, detail, tx.now)
  }

  // After a fall back, the rollout waits on the host that failed, so this saves that too.
  if rollout.waits_on(seat) {
    ask_for_review(state, edit rollout, tx.now)
    state.rollouts.put(id, rollout)
  }

  if (pending else cause_to_halt(state, id, rollout)) is some(over) {
    halt(edit state, id, rollout, over, tx.now)
  }
}

// The rollout isn't withdrawn. Either the host has reported on it before, or the ring that the host
// counts in, or else is in, has been open.
spec fn may_report(state: State, id: Str, host_id: HostId) -> Bool {
  seat = state.seats.row((id, host_id))
  state.rollouts.row(id) is some(rollout)
    and rollout.status is not :withdrawn
    and state.hosts.row(host_id) is some(host)
    and (seat?.report is not none
      or (seat?.counts_in else rollout.position_of(host.ring)) <= rollout.most_passed)
}

fn admit_report(rollout: Rollout, host: Host, seat: Seat?) {
  if rollout.status is :withdrawn { fail error.conflict(code: "withdrawn") }
  if not rollout.has_reached(host.ring, seat) { fail error.conflict(code: "ring_not_open") }
}

// An arrival's failure may have put a ring over its limit, with the halt left to a checkup. A
// report mustn't avert that, as a success could, or an uncounted failure that moves to another
// ring. So this finds the cause before such a report is saved.
fn pending_halt(
  state: State,
  id: Str,
  rollout: Rollout,
  seat: Seat?,
  outcome: Outcome,
) -> OverLimit? {
  could_avert = outcome is :succeeded or seat?.counts_in is none
  if could_avert and state.checkups.has(id) { cause_to_halt(state, id, rollout) } else { none }
}

fn seat_with_report(
  rollout: Rollout,
  host: Host,
  found: Seat?,
  outcome: Outcome,
  detail: Detail,
  now: Moment,
) -> Seat {
  seat = host.without_earlier_report(found else Seat { counts_in: none })
  sent_from = rollout.position_of(host.ring)
  stamp = Stamp { at: now, enrollment: host.enrollment, round: rollout.round, sent_from }
  Seat { ..seat, report: next_report(seat.report, outcome, detail, stamp) }
}

// A ring that has passed has to keep its quota of hosts that have finished their soak, though they
// no longer go stale. If this host's failure has left it short, the patch is taken back there.
fn fall_back_if_short(
  edit state: State,
  id: Str,
  edit rollout: Rollout,
  position: Size,
  host_id: HostId,
  detail: Detail,
  now: Moment,
) {
  require position < rollout.passed

  ring = rollout.rings[position]
  succeeded = state.count_finished(id, position, ring)
  needed = ring.needed(state.count_hosts(id, position))
  if succeeded >= needed { return }

  rollout.fall_back(position)
  step = FellBack { ring, host: state.name_of(host_id), detail, succeeded, needed }
  add_to_history(edit state, id, edit rollout, now, :fell_back(step))
  ask_for_checkup(edit state, id, now)
}

// ## What the jobs do

// The job that runs when a rollout's `review_at` has come.
pub fn review(edit state: State, edit tx: Tx, id: Str) {
  claim is_next_look_planned(state, id, tx.now)

  rollout = state.rollouts.get(id) else panic("a rollout is never removed")
  if not rollout.may_advance() { panic("only a rollout that may advance comes due") }
  act_on(inspect(state, id, rollout, tx.now), edit state, id, rollout, tx.now)
}

// The job that runs when a checkup's time has come.
pub fn check_up(edit state: State, edit tx: Tx, id: Str) {
  claim is_next_look_planned(state, id, tx.now)

  state.checkups.remove(id)
  rollout = state.rollouts.get(id) else panic("a rollout is never removed")

  // A ring that has to pass again counts the hosts that joined it, whether or not it's near a pass.
  finding = if rollout.has_fallen_back() {
    Finding.hosts_to_seat
  } else {
    inspect(state, id, rollout, tx.now)
  }

  act_on(finding, edit state, id, rollout, tx.now)
}

// If the rollout may advance, it's looked at again soon, or else by the time that any host in its
// open ring changes its standing.
spec fn is_next_look_planned(state: State, id: Str, now: Moment) -> Bool {
  rollout = state.rollouts.row(id) else return false
  if rollout.status is not :running or rollout.passed == rollout.rings.size { return true }
  seats = seats_of(state.seats.contents(), id)
  is_soon(state.checkups.row(id)?.at, state, now)
    or is_soon(rollout.review_at, state, now)
    or is_by_each_change(
      rollout.review_at,
      rollout.rings[rollout.passed],
      rollout.passed,
      seats,
      now,
    )
}

// What a job finds before it changes anything. A survey is kept only if no host has to be seated.
type Finding = hosts_to_seat | surveyed(Survey) | cannot_advance

fn inspect(state: State, id: Str, rollout: Rollout, now: Moment) -> Finding {
  if not rollout.may_advance() { return :cannot_advance }
  survey = state.survey_ring(id, rollout.rings, rollout.passed, now)

  // No ring passes on a tally that leaves a host out. Finding one takes a walk of the fleet, which
  // a ring that's held anyway is spared.
  if survey.tally.hold() is none and has_uncounted(state, id, rollout) { return :hosts_to_seat }
  :surveyed(survey)
}

// Seats any hosts, which may bring failures, then checks the limits, and then advances or holds the
// patch. Keep each step in one place, or the rules' proofs for the jobs grow too large to find.
fn act_on(finding: Finding, edit state: State, id: Str, take rollout: Rollout, now: Moment) {
  if finding is :hosts_to_seat and not seat_uncounted(edit state, id, rollout) {
    return go_on_in_next_change(edit state, id, rollout, now)
  }

  if cause_to_halt(state, id, rollout) is some(over) {
    return halt(edit state, id, rollout, over, now)
  }

  if not rollout.may_advance() { return }
  survey = match finding {
    :surveyed(taken) => taken
    else => state.survey_ring(id, rollout.rings, rollout.passed, now)
  }

  news = rollout.review(survey, now, now + review_delay(state))
  if news is some(event) { add_to_history(edit state, id, edit rollout, now, event) }
  state.rollouts.put(id, rollout)
}

// ## Steps that those share

// Returns the ring that a running or paused rollout has to be halted for, if any.
fn cause_to_halt(state: State, id: Str, rollout: Rollout) -> OverLimit? {
  if rollout.status is :halted | :withdrawn { return none }
  state.first_over_limit(id, rollout.round, rollout.rings)
}

fn halt(edit state: State, id: Str, take rollout: Rollout, over: OverLimit, now: Moment) {
  rollout.status = :halted
  rollout.last_hold = none
  add_to_history(edit state, id, edit rollout, now, :halted(over))
  state.rollouts.put(id, rollout)
}

fn add_to_history(
  edit state: State,
  id: Str,
  edit rollout: Rollout,
  at: Moment,
  take event: Event,
) {
  state.history.insert((id, rollout.history_size), Entry { at, event })
  rollout.history_size += 1
}
