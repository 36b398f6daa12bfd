// Walks a rollout's seats to find how each ring stands.
part of state

// Returns how each of a rollout's rings stands. Nothing limits how many hosts a rollout counts, so
// this keeps none of their seats.
pub fn State.survey(self, id: Str, rings: [Ring], now: Moment) -> List<Survey> {
  claim are_surveys_of(result, rings, seats_of(@seats.contents(), id), now)

  var surveys = rings.map(ring => ring.empty_survey())
  spec wanted = rows_of(@seats.contents(), id)
  spec var done = SpecMap<(Text, Text), Seat>()
  for row in @seats.all().under(id) {
    invariant every key: (Text, Text) {
      done.get(key) == if _rest.rows_left().has(key) { none } else { wanted.get(key) }
    }

    invariant are_surveys_of(surveys, rings, seats_in(done), now)

    seat = row.value()
    gate.add_seat(edit surveys, rings, seat, now, proof_only(seats_in(done)))
    prove seats_in(done.with_entry(row.key(), seat)) == seats_in(done) + [seat]
    spec done = done.with_entry(row.key(), seat)
  }

  proof same_rows(done, wanted)
  proof gate.order_is_ignored(rings, seats_in(done), seats_in(wanted), now)
  surveys
}

// The same for one of those rings.
pub fn State.survey_ring(self, id: Str, rings: [Ring], position: Size, now: Moment) -> Survey {
  require position < rings.size
  spec seats = seats_of(@seats.contents(), id)
  claim is_tally_of(result.tally, rings[position], position, seats, now)
  claim (result.tally.soaked >= result.tally.needed)
    == has_passed(rings[position], position, seats, now)
  claim is_by_each_change(result.next_change, rings[position], position, seats, now)

  survey = @survey(id, rings, now)[position]
  proof gate.tally_decides(survey, rings[position], position, seats, now)
  survey
}

// Returns whether the patch may leave the ring that it's in.
pub fn State.has_earned_advance(self, id: Str, rollout: Rollout, now: Moment) -> Bool {
  claim result
    == (rollout.status is :running
      and rollout.passed < rollout.rings.size
      and has_passed(
        rollout.rings[rollout.passed],
        rollout.passed,
        seats_of(@seats.contents(), id),
        now,
      ))

  rollout.may_advance()
    and @survey_ring(id, rollout.rings, rollout.passed, now).tally.hold() is none
}

// ## For the proofs

pub type SeatRows = SpecMap<(Text, Text), Seat>

pub spec fn seats_of(rows: SeatRows, id: Str) -> [Seat] {
  opaque
  seats_in(rows_of(rows, id))
}

spec fn rows_of(rows: SeatRows, id: Str) -> SeatRows { rows.filter((key, _) => key.0 == id) }

spec fn seats_in(rows: SeatRows) -> [Seat] { rows.entry_list().map(entry => entry.value) }

proof fn same_rows(rows: SeatRows, others: SeatRows) {
  require every key: (Text, Text) { rows.get(key) == others.get(key) }

  claim is_permutation(seats_in(rows), seats_in(others))

  prove is_permutation(rows.entry_list(), others.entry_list())
}

// A survey is of each of a rollout's seats, and no other. Nothing calls this. It isn't a lemma,
// since its proof has to begin a walk.
pub fn reads_the_right_seats(state: State, id: Str) -> ProofOnly<Bool> {
  claim result

  walk = state.seats.all().under(id)
  proof same_rows(walk.rows_left(), rows_of(state.seats.contents(), id))
  spec seats = seats_of(state.seats.contents(), id)
  spec has_each = every host: Text {
    if state.seats.row((id, host)) is some(seat) { seats.has(seat) }
  }

  spec has_no_other = every seat in seats {
    any (key, stored) in state.seats.entries() { key.0 == id and stored == seat }
  }

  proof_only(has_each and has_no_other and seats.size == state.seats.count_in(:under(id)))
}
