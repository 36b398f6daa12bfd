// A rollout, and how far it has come.
import ./gate { Hold, Report, Ring, Seat, Standing, Survey }
import ./history { Advanced, Event, Held }
import ./names { Name }

pub type Status = running | paused | withdrawn | halted

// `rings` is a copy from when it started, so later edits can't change what it has to meet.
//
// `passed` counts the rings that the patch has left behind, so it's also the position of the ring
// that it's in. Once it has passed them all, it's complete.
//
// Accepting its failures begins a new `round`, so that none of their reports has to be rewritten.
pub data Rollout {
  patch: Name,
  rings: List<Ring>,
  status: Status = :running,
  passed: Size = 0,
  most_passed: Size = 0,       // higher than `passed` if it has fallen back
  review_at: Moment? = none,   // when to look again at whether it may advance
  planned_at: Moment? = none,  // what the clock said when that was last decided
  last_hold: Hold? = none,     // what its history says that it's held for
  history_size: Int = 0,
  round: Int = 0,
} where passed <= rings.size

pub fn Rollout.may_advance(self) -> Bool { @status is :running and not @is_complete() }

pub fn Rollout.is_complete(self) -> Bool { @passed == @rings.size }

// Returns whether this is a failure that a release manager has accepted.
pub fn Rollout.has_accepted(self, report: Report?) -> Bool {
  report is some(latest) and latest.outcome is :failed and latest.round < @round
}

// A host that counts nowhere has a standing only if it has a failure that belongs to a ring.
pub fn Rollout.standing_of(self, seat: Seat, now: Moment) -> Standing? {
  if seat.counts_in is some(position) { return @rings[position].standing(seat, now) }
  if seat.fails_in() is none { none } else { :failed }
}

// Opens the next ring if this survey of the open one has earned it, and returns anything new for
// the history. The next review won't be before `soonest`.
pub fn Rollout.review(edit self, survey: Survey, now: Moment, soonest: Moment) -> Event? {
  require @may_advance()
  claim @passed == old @passed + if survey.tally.soaked >= survey.tally.needed { 1 } else { 0 }

  // The history hears of each advance, and of each new reason for a hold.
  spec open_ring = (old @rings)[old @passed]
  spec figures = survey.tally
  claim @last_hold == figures.hold()
  claim match result {
    some(:advanced(step)) =>
      figures.hold() is none and step.ring == open_ring and step.tally == figures
    some(:held(step)) =>
      figures.hold() == some(step.because) and step.ring == open_ring and step.tally == figures
    none => figures.hold() is not none and figures.hold() == old @last_hold
    else => false
  }

  // The next review comes as soon as it may after an advance, or else once a standing has changed.
  claim @planned_at == some(now)
  claim if figures.hold() is none { @review_at == some(soonest) }
  claim if figures.hold() is not none and survey.next_change is some(change) {
    @review_at is some(time) and time <= max(change, soonest)
  }

  @planned_at = now
  (ring, tally) = (@rings[@passed], survey.tally)
  because = tally.hold() else {
    @passed += 1
    @most_passed = max(@most_passed, @passed)
    @last_hold = none
    @review_at = soonest
    return :advanced(Advanced { ring, tally })
  }

  @review_at = survey.next_change.map(first => max(first, soonest))
  if @last_hold == some(because) { return none }
  @last_hold = because
  :held(Held { because, ring, tally })
}

// Takes the patch back to a ring that it had passed, which closes every later one.
pub fn Rollout.fall_back(edit self, position: Size) {
  require position < @passed

  @passed = position
  @last_hold = none
}

// Returns whether the patch is in a ring that it has passed before, and has to pass again.
pub fn Rollout.has_fallen_back(self) -> Bool {
  @status is not :withdrawn and @passed < @most_passed
}

// Returns whether the patch is in this ring, or has yet to reach it.
pub fn Rollout.has_ahead(self, ring_name: Str) -> Bool {
  @status is not :withdrawn and @rings[@passed..].any(ring => ring.name == ring_name)
}

// A ring that was added after the rollout started comes after all the others.
pub fn Rollout.position_of(self, ring_name: Str) -> Size {
  claim result <= @rings.size and every i in 0..result { @rings[i].name != ring_name }
  claim result == @rings.size or @rings[result].name == ring_name

  @rings.find_where(ring => ring.name == ring_name) else @rings.size
}

// Returns whether this host counts in the ring that the patch is in.
pub fn Rollout.waits_on(self, seat: Seat?) -> Bool {
  not @is_complete() and seat?.counts_in == some(@passed)
}

// Returns whether this host may have been offered the patch, and so may have something to report.
pub fn Rollout.has_reached(self, ring_name: Str, seat: Seat?) -> Bool {
  seat?.report is not none or (seat?.counts_in else @position_of(ring_name)) <= @most_passed
}

// `retry` follows a failure. `confirm` asks a host that has the patch to say that it still works.
pub type Action = install | retry | confirm

// Returns what a host that's now in this ring should do about the patch, if anything.
pub fn Rollout.action_for(self, ring_name: Str, seat: Seat?) -> Action? {
  claim if result is not none { is_offered_to(self, ring_name, seat) }

  // A host that hasn't been moved is offered the patch as soon as that's allowed.
  claim if is_offered_in(self, ring_name)
      and seat == some(Seat { counts_in: @position_of(ring_name) }) {
    result == some(:install)
  }

  // Once it's allowed, a host is always asked for what's missing from it, and for nothing else.
  claim if is_offered_to(self, ring_name, seat) {
    match seat?.report?.outcome {
      none => result == some(:install)
      some(:failed) => result == some(:retry)
      some(:succeeded) => result
        == if has_to_confirm(self, seat) { some(Action.confirm) } else { none }
    }
  }

  // A host that was moved waits for both the ring that it's in and the one that it counts in.
  is_open = @position_of(ring_name) <= @passed and (seat?.counts_in else 0) <= @passed
  if @status is not :running or not is_open { return none }

  report = seat?.report else return :install
  if report.outcome is :failed { return :retry }

  // Once its ring has passed, a host that hasn't finished its soak still matters to a late failure.
  position = try seat?.counts_in
  if @waits_on(seat) or not @rings[position].is_finished_by(report) { :confirm } else { none }
}

// The host's ring is the open one, or the host counts and has yet to finish its soak.
spec fn has_to_confirm(rollout: Rollout, found: Seat?) -> Bool {
  found is some(seat)
    and seat.counts_in is some(position)
    and rollout.rings.get(position) is some(ring)
    and (position == rollout.passed or not gate.has_finished(ring, seat))
}

// Both the ring that the host is in and any that it counts in have opened.
pub spec fn is_offered_to(rollout: Rollout, ring_name: Str, seat: Seat?) -> Bool {
  is_offered_in(rollout, ring_name)
    and if seat?.counts_in is some(position) { position <= rollout.passed } else { true }
}

// The rollout is running, and every ring that comes before this one has been passed.
spec fn is_offered_in(rollout: Rollout, ring_name: Str) -> Bool {
  rollout.status is :running
    and (rollout.passed == rollout.rings.size
      or any i in 0..=rollout.passed { rollout.rings[i].name == ring_name })
}
