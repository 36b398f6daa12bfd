// What each rule in rules.stet tests, in the same order.
part of state

// ## The set-up, and roles

fn is_same_set_up(before: State, after: State) -> Bool {
  after.people.all_changes(before.people, (_, _, _) => false)
    and after.rings.all_changes(before.rings, (_, _, _) => false)
    and after.hosts.all_changes(before.hosts, (_, _, _) => false)
    and after.aliases.all_changes(before.aliases, (_, _, _) => false)
}

fn is_each_in_a_ring(before: State, after: State) -> Bool {
  after.hosts.all_new_values(before.hosts, host => host.ring, ring => after.has_ring(ring))
    and after.rings.all_old_rows(before.rings, ring => {
      after.has_ring(ring.name) or after.hosts.count_by(it => it.ring, ring.name) == 0
    })
}

fn is_each_name_its_own(before: State, after: State) -> Bool {
  after.aliases.all_changes(before.aliases, (host_id, _, _) => has_own_name(before, after, host_id))
    and after.hosts.all_changes(before.hosts, (host_id, _, saved) => {
      saved is none or has_own_name(before, after, host_id)
    })
}

// The host is enrolled, and is found by its name, which it hasn't taken from another.
fn has_own_name(before: State, after: State, host_id: Str) -> Bool {
  name = HostName.of(after.name_of(host_id)) else return false
  after.host_named(name)?.0 == some(host_id)
    and (before.host_named(name)?.0 else host_id) == host_id
}

// A halt needs no release manager. Its entry in the history has to show a ring over its limit.
fn is_each_status_kept_or_halted(before: State, after: State) -> Bool {
  after.rollouts.all_changes(before.rollouts, (_, was, saved) => {
    was?.status == saved?.status or (was is not none and saved?.status == some(:halted))
  })
}

// These tables have all that a token, an offer or a tally depends on.
fn is_each_rename_alone(before: State, after: State) -> Bool {
  is_none_renamed =
    after.aliases.all_changes(before.aliases, (host_id, _, _) => not before.hosts.has(host_id))
  is_none_renamed
    or (after.hosts.all_changes(before.hosts, (_, _, _) => false)
      and after.seats.all_changes(before.seats, (_, _, _) => false)
      and after.rollouts.all_changes(before.rollouts, (_, _, _) => false))
}

// ## Rollouts

fn are_terms_fixed(before: State, after: State) -> Bool {
  after.rollouts.all_changes(before.rollouts, (_, was, saved) => {
    earlier = was else return true
    saved is some(later) and later.patch == earlier.patch and later.rings == earlier.rings
  })
}

fn is_each_withdrawal_final(before: State, after: State) -> Bool {
  after.rollouts.all_old_rows(before.rollouts, was => was.status is not :withdrawn)
}

fn is_each_advance_earned(before: State, after: State, now: Moment) -> Bool {
  after.rollouts.all_changes(before.rollouts, (id, was, saved) => {
    later = saved else return true
    earlier = was else return later.passed == 0
    later.passed <= earlier.passed
      or (later.passed == earlier.passed + 1 and after.has_earned_advance(id, earlier, now))
  })
}

// `most_passed` is how far the patch has ever come, so it says which rings have opened.
fn is_each_opening_an_advance(before: State, after: State) -> Bool {
  after.rollouts.all_changes(before.rollouts, (_, was, saved) => {
    later = saved else return true
    earlier = was else return later.most_passed == 0
    reached = if later.passed > earlier.passed { later.passed } else { 0 }
    later.most_passed == max(earlier.most_passed, reached)
  })
}

fn is_each_start_as_arranged(before: State, after: State) -> Bool {
  after.rollouts.all_changes(before.rollouts, (_, was, saved) => {
    later = saved else return true
    was is not none or later.rings == after.rings.all().values()
  })
}

// ## Reports

fn are_seats_fixed(before: State, after: State) -> Bool {
  after.seats.all_changes(before.seats, (_, was, saved) => {
    earlier = was else return true
    saved is some(later) and (earlier.counts_in is none or later.counts_in == earlier.counts_in)
  })
}

fn is_each_report_from(before: State, after: State, speaker: HostId?) -> Bool {
  after.seats.all_changes(before.seats, ((_, host_id), was, saved) => {
    was?.report == saved?.report or speaker == some(host_id)
  })
}

// A new report has the present time, and claims no longer a run than its host has had.
fn is_each_report_dated(before: State, after: State, now: Moment) -> Bool {
  after.seats.all_changes(before.seats, (_, was, saved) => {
    if was?.report == saved?.report { return true }
    report = saved?.report else return false
    is_continued = was?.report is some(earlier)
      and earlier.outcome == report.outcome
      and earlier.since == report.since
    report.at == now and (report.since == now or is_continued)
  })
}

// A first report waits for the ring that its host counts in, or else the one that it's in.
fn is_each_report_in_turn(before: State, after: State) -> Bool {
  after.seats.all_changes(before.seats, ((id, host_id), was, saved) => {
    seat = saved else return true
    if was?.report == seat.report { return true }
    rollout = before.rollouts.get(id) else return false
    host = before.hosts.get(host_id) else return false
    position = seat.counts_in else rollout.position_of(host.ring)
    rollout.status is not :withdrawn
      and (was?.report is not none or position <= rollout.most_passed)
  })
}

// A host is enrolled with the present time and a number that hasn't been used, and keeps both.
fn is_each_enrollment_new(before: State, after: State, now: Moment) -> Bool {
  if after.last_enrollment < before.last_enrollment { return false }
  after.hosts.all_changes(before.hosts, (_, was, saved) => {
    host = saved else return true
    if was is some(earlier) {
      return host.enrolled_at == earlier.enrolled_at and host.enrollment == earlier.enrollment
    }

    host.enrolled_at == now and before.last_enrollment < host.enrollment <= after.last_enrollment
  })
}

// A new report has its host's enrollment, and doesn't carry on from one that had another.
fn is_each_soak_since_enrollment(before: State, after: State, now: Moment) -> Bool {
  after.seats.all_changes(before.seats, ((_, host_id), was, saved) => {
    report = saved?.report else return true
    if was?.report == some(report) { return true }
    host = before.hosts.get(host_id) else return false
    report.enrollment == some(host.enrollment)
      and (report.since == now or (was?.report is some(earlier) and host.has_sent(earlier)))
  })
}

// A ring is still passed after one of its hosts has failed only if those that have finished their
// soak meet its quota.
fn is_each_late_failure_judged(before: State, after: State) -> Bool {
  after.seats.all_changes(before.seats, ((id, _), was, saved) => {
    seat = saved else return true
    if was?.report == seat.report or seat.report?.outcome != some(:failed) { return true }
    position = seat.counts_in else return true
    rollout = after.rollouts.get(id) else return false
    position >= rollout.passed
      or has_quota_of_finished(after, id, position, rollout.rings[position])
  })
}

fn has_quota_of_finished(state: State, id: Str, position: Size, ring: Ring) -> Bool {
  finished = state.count_finished(id, position, ring)
  finished > 0 and finished * 100 >= state.count_hosts(id, position) * ring.quota_percent
}

// ## Failure limits

// A failure belongs to the ring that its host counts in. If the host counts nowhere, it belongs to
// the ring that the host is in as it reports.
fn is_each_failure_in_a_ring(before: State, after: State) -> Bool {
  after.seats.all_changes(before.seats, ((id, host_id), was, saved) => {
    seat = saved else return true
    if was?.report == seat.report or seat.report?.outcome != some(:failed) { return true }
    rollout = before.rollouts.get(id) else return false
    host = before.hosts.get(host_id) else return false
    seat.fails_in() == some(seat.counts_in else rollout.position_of(host.ring))
  })
}

fn is_each_excess_halted(before: State, after: State) -> Bool {
  after.seats.all_changes(before.seats, ((id, _), was, saved) => {
    if was?.report == saved?.report { return true }
    rollout = after.rollouts.get(id) else return false
    rollout.status is :halted or after.first_over_limit(id, rollout.round, rollout.rings) is none
  })
}

// A failure that a host brings with it is left to a checkup.
fn is_each_checkup_judged(before: State, after: State) -> Bool {
  after.checkups.all_changes(before.checkups, (id, _, saved) => {
    if saved is not none { return true }
    rollout = after.rollouts.get(id) else return false
    rollout.status is :halted | :withdrawn
      or after.first_over_limit(id, rollout.round, rollout.rings) is none
  })
}

fn is_each_go_ahead_within_limits(before: State, after: State) -> Bool {
  after.rollouts.all_changes(before.rollouts, (id, was, saved) => {
    earlier = was else return true
    later = saved else return true
    has_resumed = later.status is :running and earlier.status is not :running
    if later.passed <= earlier.passed and not has_resumed { return true }
    after.first_over_limit(id, later.round, later.rings) is none
  })
}

// A rollout's first round is 0, and only a resumption begins the next.
fn is_each_round_begun_by_resuming(before: State, after: State) -> Bool {
  after.rollouts.all_changes(before.rollouts, (_, was, saved) => {
    later = saved else return true
    earlier = was else return later.round == 0
    has_resumed = later.status is :running and earlier.status is not :running
    later.round == earlier.round or (has_resumed and later.round - 1 == earlier.round)
  })
}

// A report is in the present round, unless it repeats what the same machine last reported.
fn is_each_report_in_its_round(before: State, after: State) -> Bool {
  after.seats.all_changes(before.seats, ((id, host_id), was, saved) => {
    report = saved?.report else return true
    if was?.report == some(report) { return true }
    host = before.hosts.get(host_id) else return false
    if was?.report is some(earlier)
        and earlier.outcome == report.outcome
        and host.has_sent(earlier) {
      return report.round == earlier.round
    }

    after.rollouts.get(id)?.round == some(report.round)
  })
}

// ## The history

fn is_history_fixed(before: State, after: State) -> Bool {
  after.history.all_old_rows(before.history, _ => false)
}

// A change takes a rollout one step, unless a report both takes it back and halts it. If that's so,
// this returns the rollout as it was between the two.
fn midway(was: Rollout?, later: Rollout) -> Rollout? {
  earlier = try was
  if later.passed >= earlier.passed or later.status == earlier.status { return none }
  if later.status is not :halted or later.history_size <= earlier.history_size { return none }
  Rollout { ..later, status: earlier.status, history_size: later.history_size - 1 }
}

fn is_each_step_explained(before: State, after: State) -> Bool {
  after.rollouts.all_changes(before.rollouts, (id, was, saved) => {
    later = saved else return true
    is_same = was is some(earlier)
      and earlier.passed == later.passed
      and earlier.status == later.status
      and earlier.last_hold == later.last_hold
      and earlier.history_size == later.history_size
    if is_same { return true }
    middle = midway(was, later) else return has_new_entry(before, after, id, was, later)
    has_new_entry(before, after, id, was, middle)
      and has_new_entry(before, after, id, middle, later)
  })
}

fn has_new_entry(before: State, after: State, id: Str, was: Rollout?, later: Rollout) -> Bool {
  key = (id, was?.history_size else 0)
  not before.history.has(key)
    and after.history.get(key) is some(entry)
    and explains(entry, was, later)
}

// Returns whether this entry describes the step that a rollout took from `was` to `later`, and the
// whole of it.
fn explains(entry: Entry, was: Rollout?, later: Rollout) -> Bool {
  hold = if entry.event is :held(step) { some(step.because) } else { none }
  if later.last_hold != hold or later.history_size - 1 != (was?.history_size else 0) {
    return false
  }

  earlier = was else return entry.event is :started(_) and later.status is :running
  is_in_same_ring = later.passed == earlier.passed
  has_same_status = later.status == earlier.status
  open_ring = earlier.rings.get(earlier.passed)
  match entry.event {
    :advanced(step) =>
      has_same_status and later.passed > earlier.passed and open_ring == some(step.ring)
    :fell_back(step) => has_same_status
      and later.passed < earlier.passed
      and later.rings.get(later.passed) == some(step.ring)
    :held(step) => has_same_status and is_in_same_ring and open_ring == some(step.ring)
    :paused(_) => is_in_same_ring and earlier.status is :running and later.status is :paused
    :halted(_) => is_in_same_ring and not has_same_status and later.status is :halted
    :resumed(_) => is_in_same_ring and not has_same_status and later.status is :running
    :withdrawn(_) => is_in_same_ring and not has_same_status and later.status is :withdrawn
    :started(_) => false
  }
}

// Each new entry is about a step that its rollout has just taken.
fn is_each_entry_true(before: State, after: State, user_id: Str, now: Moment) -> Bool {
  after.history.all_changes(before.history, ((id, number), _, saved) => {
    entry = saved else return false
    later = after.rollouts.get(id) else return false
    was = before.rollouts.get(id)
    is_about_a_step = if midway(was, later) is some(middle) {
      is_about(entry, number, was, middle) or is_about(entry, number, middle, later)
    } else {
      is_about(entry, number, was, later)
    }

    is_about_a_step and entry.at == now and has_true_facts(entry, after, id, later, user_id)
  })
}

fn is_about(entry: Entry, number: Int, was: Rollout?, later: Rollout) -> Bool {
  number == (was?.history_size else 0) and explains(entry, was, later)
}

fn has_true_facts(entry: Entry, state: State, id: Str, rollout: Rollout, user_id: Str) -> Bool {
  match entry.event {
    :started(step) => step.by == user_id
    :paused(step) | :resumed(step) | :withdrawn(step) => step.by == user_id
    :advanced(step) =>
      step.tally == state.survey_ring(id, rollout.rings, rollout.passed - 1, entry.at).tally
    :held(step) => step.tally
        == state.survey_ring(id, rollout.rings, rollout.passed, entry.at).tally
      and step.tally.hold() == some(step.because)
    :halted(_) => true  // That's left to `is_each_failure_count_true`.
    :fell_back(step) => host_of(user_id) is some(host_id)
      and step.host == state.name_of(host_id)
      and state.seats.get((id, host_id)) is some(seat)
      and seat.counts_in == some(rollout.passed)
      and seat.report is some(report)
      and report.outcome is :failed
      and report.at == entry.at
      and report.detail == step.detail
      and step.succeeded == state.count_finished(id, rollout.passed, step.ring)
      and step.needed == step.ring.needed(state.count_hosts(id, rollout.passed))
      and step.succeeded < step.needed
  }
}

fn is_each_failure_count_true(before: State, after: State) -> Bool {
  after.history.all_changes(before.history, ((id, _), _, saved) => {
    entry = saved else return false
    later = after.rollouts.get(id) else return false
    match entry.event {
      :halted(step) => is_over_limit(step, before, after, id, later)
      :paused(step) | :resumed(step) | :withdrawn(step) =>
        step.accepted_failures == newly_accepted(before, id, later)
      :started(_) | :advanced(_) | :held(_) | :fell_back(_) => true
    }
  })
}

// A halt's figure may be from just before the change, if that's a success which came too late.
fn is_over_limit(step: OverLimit, before: State, after: State, id: Str, rollout: Rollout) -> Bool {
  limit = step.ring.max_failures else return false
  rollout.rings.get(step.position) == some(step.ring)
    and step.new_failures > limit
    and (step.new_failures == after.count_new_failures(id, rollout.round, step.position)
      or step.new_failures == before.count_new_failures(id, rollout.round, step.position))
}

// Returns how many failures a change has accepted, or none if it began no round.
fn newly_accepted(before: State, id: Str, later: Rollout) -> Size? {
  round = try before.rollouts.get(id)?.round
  if later.round == round { none } else { before.count_all_new_failures(id, round) }
}

// ## Seating

// A new rollout counts every host, as a silent one, in the ring that the host is in.
spec fn is_each_host_counted_at_start(before: State, after: State) -> Bool {
  every id: Text, host_id: HostId {
    if before.rollouts.row(id) is none
        and after.rollouts.row(id) is some(rollout)
        and after.hosts.row(host_id) is some(host) {
      is_silent_in(after.seats.row((id, host_id)), rollout, host.ring)
    }
  }
}

// A host that's enrolled in a ring or moved to it counts there, with any report that it has made,
// in each rollout that has yet to pass that ring and doesn't count the host already.
spec fn is_each_arrival_counted(before: State, after: State) -> Bool {
  every id: Text, host_id: HostId {
    if after.hosts.row(host_id) is some(host)
        and before.hosts.row(host_id)?.ring != some(host.ring)
        and after.rollouts.row(id) is some(rollout)
        and has_yet_to_pass(rollout, host.ring)
        and before.seats.row((id, host_id))?.counts_in is none {
      is_counted_in(after.seats.row((id, host_id)), rollout, host.ring)
        and after.seats.row((id, host_id))?.report == before.seats.row((id, host_id))?.report
    }
  }
}

// Only a host that's enrolled begins to count, and only in its own ring, before that has passed.
// A seat that doesn't count could keep its host from doing so, and is only made for a report.
spec fn is_nobody_else_counted(before: State, after: State) -> Bool {
  every id: Text, host_id: HostId {
    if before.seats.row((id, host_id)) is none
        and after.seats.row((id, host_id)) is some(seat)
        and (seat.counts_in is not none or seat.report is none) {
      after.hosts.row(host_id) is some(host)
        and (before.rollouts.row(id) else after.rollouts.row(id)) is some(rollout)
        and has_yet_to_pass(rollout, host.ring)
        and is_silent_in(seat, rollout, host.ring)
    }
  }
}

// A host that has reported without counting only begins to in its own ring, before that has passed.
spec fn is_each_late_count_in_own_ring(before: State, after: State) -> Bool {
  every id: Text, host_id: HostId {
    if before.seats.row((id, host_id)) is some(seat)
        and seat.counts_in is none
        and after.seats.row((id, host_id))?.counts_in is some(position) {
      after.hosts.row(host_id) is some(host)
        and before.rollouts.row(id) is some(rollout)
        and has_yet_to_pass(rollout, host.ring)
        and position == rollout.position_of(host.ring)
    }
  }
}

// A patch never leaves a ring while a host that's in it counts nowhere.
spec fn is_nobody_left_behind(before: State, after: State) -> Bool {
  every id: Text, host_id: HostId {
    if before.rollouts.row(id) is some(earlier)
        and after.rollouts.row(id) is some(later)
        and later.passed > earlier.passed
        and after.hosts.row(host_id) is some(host)
        and has_yet_to_pass(earlier, host.ring) {
      after.seats.row((id, host_id))?.counts_in is not none
    }
  }
}

// A checkup never ends while a host that's in a reopened ring counts nowhere.
spec fn is_each_checkup_complete(before: State, after: State) -> Bool {
  every id: Text, host_id: HostId {
    if before.rollouts.row(id) is some(rollout)
        and before.checkups.row(id) is not none
        and after.checkups.row(id) is none
        and after.hosts.row(host_id) is some(host)
        and has_to_pass_again(rollout, host.ring) {
      after.seats.row((id, host_id))?.counts_in is not none
    }
  }
}

// The patch has passed this ring before, and has since been taken back to it or to an earlier one.
spec fn has_to_pass_again(rollout: Rollout, ring_name: Str) -> Bool {
  rollout.status is not :withdrawn
    and rollout.passed
      <= rollout.position_of(ring_name)
      < min(rollout.most_passed, rollout.rings.size)
}

pub spec fn is_silent_in(seat: Seat?, rollout: Rollout, ring_name: Str) -> Bool {
  is_counted_in(seat, rollout, ring_name) and seat?.report is none
}

pub spec fn is_counted_in(seat: Seat?, rollout: Rollout, ring_name: Str) -> Bool {
  seat?.counts_in is some(position)
    and position < rollout.rings.size
    and rollout.rings[position].name == ring_name
}

pub spec fn has_yet_to_pass(rollout: Rollout, ring_name: Str) -> Bool {
  rollout.status is not :withdrawn
    and any i in rollout.passed..rollout.rings.size { rollout.rings[i].name == ring_name }
}

// ## Scheduling

// A start, a resumption, a change of ring and a report from the open ring each bring on a review.
spec fn is_each_review_asked_for(before: State, after: State, now: Moment) -> Bool {
  every id: Text, host_id: HostId {
    if after.rollouts.row(id) is some(later)
        and later.status is :running
        and later.passed < later.rings.size {
      was = before.rollouts.row(id)
      seat = after.seats.row((id, host_id))
      has_news = was?.status != some(later.status)
        or was?.passed != some(later.passed)
        or (seat?.counts_in == some(later.passed)
          and seat?.report != before.seats.row((id, host_id))?.report)
      if has_news {
        is_soon(later.review_at, after, now) and later.planned_at == some(now)
      }
    }
  }
}

// An arrival in the open ring brings on a checkup, if it brings a report or could change the reason
// that the history gives.
spec fn is_each_checkup_asked_for(before: State, after: State, now: Moment) -> Bool {
  every id: Text, host_id: HostId {
    if after.rollouts.row(id) is some(rollout)
        and (after.seats.row((id, host_id))?.report is not none
          or rollout.last_hold is some(:soaking | :too_many_failures))
        and before.hosts.row(host_id) != after.hosts.row(host_id)
        and before.seats.row((id, host_id))?.counts_in is none
        and after.seats.row((id, host_id))?.counts_in == some(rollout.passed) {
      is_soon(after.checkups.row(id)?.at, after, now)
    }
  }
}

// An arrival that brings a failure to a ring with a limit brings on a checkup, even if that ring is
// closed or the rollout is paused.
spec fn has_each_brought_failure_a_checkup(before: State, after: State, now: Moment) -> Bool {
  every id: Text, host_id: HostId {
    if before.hosts.row(host_id) != after.hosts.row(host_id)
        and before.seats.row((id, host_id))?.counts_in is none
        and after.rollouts.row(id) is some(rollout)
        and fails_under_a_limit(rollout, after.seats.row((id, host_id))) {
      is_soon(after.checkups.row(id)?.at, after, now)
    }
  }
}

pub spec fn fails_under_a_limit(rollout: Rollout, seat: Seat?) -> Bool {
  seat?.report?.outcome == some(:failed)
    and seat?.counts_in is some(position)
    and rollout.rings.get(position)?.max_failures is not none
}

// A fall back brings on a checkup, even during a pause.
spec fn has_each_fall_back_a_checkup(before: State, after: State, now: Moment) -> Bool {
  every id: Text {
    if before.rollouts.row(id) is some(earlier)
        and after.rollouts.row(id) is some(later)
        and later.passed < earlier.passed {
      is_soon(after.checkups.row(id)?.at, after, now)
    }
  }
}

// Nothing that's scheduled is canceled or put off, or steady reports could hold a patch for ever.
spec fn is_nothing_put_off(before: State, after: State) -> Bool {
  every id: Text {
    is_no_later(after.rollouts.row(id)?.review_at, before.rollouts.row(id)?.review_at)
      and is_no_later(after.checkups.row(id)?.at, before.checkups.row(id)?.at)
  }
}

pub spec fn is_no_later(time: Moment?, planned: Moment?) -> Bool {
  limit = planned else return true
  time is some(at) and at <= limit
}

// It comes due within the delay that README.md gives.
pub spec fn is_soon(time: Moment?, state: State, now: Moment) -> Bool {
  time is some(at) and (at - now).micros() <= 1_000 + 200 * state.hosts.count_in(:all)
}
