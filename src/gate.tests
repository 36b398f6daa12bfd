const pilot = Ring {
  name: "pilot",
  soak_seconds: 3_600,
  quota_percent: 50,
  stale_after_seconds: 7_200,
}

const start = Moment.epoch()

// Returns a host's first report as the first release saved it, with no enrollment or ring.
pub fn bare_report(outcome: Outcome, at: Moment, detail: Detail = "") -> Report {
  Report { outcome, detail, at, since: at }
}

fn reported(outcome: Outcome, after: Duration = 0s) -> Seat {
  Seat { counts_in: 0, report: next_report(none, outcome, "", Stamp { at: start + after }) }
}

// Returns the seat once its host has reported success again, this long after the start.
fn Seat.confirmed(self, after: Duration) -> Seat {
  Seat { ..self, report: next_report(@report, :succeeded, "", Stamp { at: start + after }) }
}

// Returns this ring's tally, as the first of two.
fn Ring.tally(self, seats: [Seat], now: Moment) -> Tally {
  var surveys = [@empty_survey(), @empty_survey()]
  for seat in seats {
    add_seat(edit surveys, [self, self], seat, now, proof_only([]))
  }

  surveys[0].tally
}

test "a quota is rounded up, and always takes at least one success" {
  expect pilot.needed(0) == 1 and pilot.needed(1) == 1
  expect pilot.needed(4) == 2 and pilot.needed(5) == 3
}

test "a success that isn't repeated soaks, is left unconfirmed, and goes stale" {
  seat = reported(:succeeded)
  expect pilot.standing(seat, start + 1h - 1ms) == :soaking
  expect pilot.standing(seat, start + 1h) == :unconfirmed
  expect pilot.standing(seat, start + 2h - 1ms) == :unconfirmed
  expect pilot.standing(seat, start + 2h) == :stale
}

test "a success that comes the whole soak time later finishes the soak, and later goes stale" {
  expect pilot.standing(reported(:succeeded).confirmed(1h - 1us), start + 1h) == :unconfirmed

  seat = reported(:succeeded).confirmed(1h)
  expect pilot.standing(seat, start + 1h) == :soaked
  expect pilot.standing(seat, start + 3h - 1ms) == :soaked
  expect pilot.standing(seat, start + 3h) == :stale
}

test "a clock that's set back doesn't finish a soak" {
  expect pilot.standing(reported(:succeeded), start - 100h) == :soaking
}

test "repeating a success keeps it fresh, and a failure starts the soak again" {
  first = next_report(none, :succeeded, "", Stamp { at: start })
  again = next_report(first, :succeeded, "", Stamp { at: start + 3h })
  expect pilot.standing(Seat { counts_in: 0, report: again }, start + 3h) == :soaked

  failure = next_report(again, :failed, "crashed", Stamp { at: start + 4h })
  recovery = next_report(failure, :succeeded, "", Stamp { at: start + 5h })
  expect pilot.standing(Seat { counts_in: 0, report: recovery }, start + 5h) == :soaking
}

test "a tally has each of the ring's hosts once, and no other ring's" {
  seats = [
    reported(:succeeded),
    reported(:succeeded).confirmed(1h),
    reported(:succeeded, after: 1h),
    reported(:succeeded, after: 2h),
    reported(:failed),
    Seat { counts_in: 0 },
    Seat { ..reported(:succeeded).confirmed(1h), counts_in: 1 },
    Seat { ..reported(:succeeded).confirmed(1h), counts_in: none },
  ]

  expect pilot.tally(seats, start + 2h) == Tally {
    hosts: 6,
    needed: 3,
    soaked: 1,
    soaking: 1,
    unconfirmed: 1,
    stale: 1,
    failed: 1,
    silent: 1,
  }
}

test "a hold says what the ring is waiting for" {
  (fresh, bad, quiet) = (reported(:succeeded), reported(:failed), Seat { counts_in: 0 })
  good = fresh.confirmed(1h)
  expect pilot.tally([good, quiet], start + 1h).hold() is none
  expect pilot.tally([fresh, quiet], start).hold() == :soaking
  expect pilot.tally([fresh, bad], start + 1h).hold() == :awaiting_reports
  expect pilot.tally([good, quiet, bad], start + 1h).hold() == :awaiting_reports
  expect pilot.tally([good, bad, bad], start + 1h).hold() == :too_many_failures
  expect pilot.tally([], start + 1h).hold() is not none
}
