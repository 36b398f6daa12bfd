// Gives hosts their seats, which say what ring they count in. That happens at three times:
//
// - A start seats the whole fleet.
// - An arrival, which is a host that has just been enrolled or moved, is seated at once, unless the
//   patch has passed its ring.
// - A host that this has left uncounted is seated by a job, if its ring has to pass again.
import ./gate { Seat }
import ./names { HostId, Name }
import ./progress { Rollout }
import ./schedule { ask_for_checkup }
import ./state {
  fails_under_a_limit, has_yet_to_pass, is_counted_in, is_no_later, is_silent_in, is_soon, State,
}

// Counts each host in the ring that it's in.
pub fn seat_fleet(edit state: State, id: Str, rollout: Rollout) {
  claim every host_id: HostId {
    if state.hosts.row(host_id) is some(host) {
      is_silent_in(state.seats.row((id, host_id)), rollout, host.ring)
    }
  }

  for row in state.hosts.all() {
    invariant every host_id: HostId {
      if state.hosts.row(host_id) is some(host) and _rest.rows_left().get(host_id) is none {
        is_silent_in(state.seats.row((id, host_id)), rollout, host.ring)
      }
    }

    // No other seat has changed.
    invariant every key: (Text, Text) {
      state.seats.row(key) == (old state).seats.row(key)
        or (key.0 == id
          and (old state).seats.row(key) is none
          and state.hosts.row(key.1) is some(host)
          and is_silent_in(state.seats.row(key), rollout, host.ring))
    }

    position = row.read(host => rollout.position_of(host.ring))
    if position == rollout.rings.size { panic("each host is in a ring") }
    state.seats.insert((id, row.key()), Seat { counts_in: position })
  }
}

// Counts a host that has just come into a ring, with any report that it has made, in each rollout
// that has yet to pass that ring and doesn't count the host already.
pub fn seat_arrival(edit state: State, host_id: HostId, ring_name: Name, now: Moment) {
  claim every id: Text {
    if state.rollouts.row(id) is some(rollout)
        and has_yet_to_pass(rollout, ring_name)
        and (old state).seats.row((id, host_id))?.counts_in is none {
      is_counted_in(state.seats.row((id, host_id)), rollout, ring_name)
    }
  }

  claim every key: (Text, Text) {
    state.seats.row(key)?.report == (old state).seats.row(key)?.report
  }

  ids = state.rollouts.all_with_key(it => it.unpassed_ring, ring_name).keys()
  prove every id: Text {
    if state.rollouts.row(id) is some(rollout) {
      has_yet_to_pass(rollout, ring_name) == ids.has(id)
    }
  }

  for done, id in ids {
    invariant every i in 0..done { state.seats.row((ids[i], host_id))?.counts_in is not none }

    // No other seat has changed, and nor has any report.
    invariant every key: (Text, Text) {
      was = (old state).seats.row(key)
      state.seats.row(key) == was
        or (key.1 == host_id
          and was?.counts_in is none
          and state.rollouts.row(key.0) is some(rollout)
          and has_yet_to_pass(rollout, ring_name)
          and state.seats.row(key)?.counts_in == some(rollout.position_of(ring_name))
          and state.seats.row(key)?.report == was?.report)
    }

    invariant every key: (Text, Text) {
      if state.rollouts.row(key.0) is some(rollout)
          and (state.seats.row(key)?.report is not none
            or rollout.last_hold is some(:soaking | :too_many_failures))
          and (old state).seats.row(key)?.counts_in is none
          and state.seats.row(key)?.counts_in == some(rollout.passed) {
        is_soon(state.checkups.row(key.0)?.at, state, now)
      }
    }

    invariant every key: (Text, Text) {
      if state.rollouts.row(key.0) is some(rollout)
          and (old state).seats.row(key)?.counts_in is none
          and fails_under_a_limit(rollout, state.seats.row(key)) {
        is_soon(state.checkups.row(key.0)?.at, state, now)
      }
    }

    invariant every other: Text {
      is_no_later(state.checkups.row(other)?.at, (old state).checkups.row(other)?.at)
    }

    found = state.seats.get((id, host_id))
    if found?.counts_in is not none { continue }

    rollout = state.rollouts.get(id) else panic("the index has just found it")
    position = rollout.position_of(ring_name)
    state.seats.put((id, host_id), Seat { counts_in: position, report: found?.report })

    // A silent host changes nothing for a ring that's already awaiting reports.
    may_matter =
      found?.report is not none or rollout.last_hold is some(:soaking | :too_many_failures)
    may_halt =
      found?.report?.outcome == some(:failed) and rollout.rings[position].max_failures is not none
    if may_halt or (position == rollout.passed and may_matter) {
      ask_for_checkup(edit state, id, now)
    }
  }
}

// Returns whether a host counts nowhere, though it's in a ring that the patch has yet to pass.
// Either it joined that ring while it was passed, or an earlier release moved it there after it
// reported.
pub fn has_uncounted(state: State, id: Str, rollout: Rollout) -> Bool {
  claim result or is_everyone_seated(state, id, rollout)

  for row in state.hosts.all() {
    invariant every host_id: HostId {
      if state.hosts.row(host_id) is some(host)
          and has_yet_to_pass(rollout, host.ring)
          and _rest.rows_left().get(host_id) is none {
        state.seats.row((id, host_id))?.counts_in is not none
      }
    }

    if not row.read(host => rollout.has_ahead(host.ring)) { continue }
    if state.seats.get((id, row.key()))?.counts_in is none { return true }
  }

  false
}

pub const max_seated_at_once = 5_000

// Seats each of those hosts, with any report that it has made. Returns false if there are more of
// them than one change may seat.
pub fn seat_uncounted(edit state: State, id: Str, rollout: Rollout) -> Bool {
  claim if result { is_everyone_seated(state, id, rollout) }
  claim has_only_seated_uncounted(old state, state, id, rollout)

  var seated = 0
  for row in state.hosts.all() {
    invariant every host_id: HostId {
      if state.hosts.row(host_id) is some(host)
          and has_yet_to_pass(rollout, host.ring)
          and _rest.rows_left().get(host_id) is none {
        state.seats.row((id, host_id))?.counts_in is not none
      }
    }

    invariant has_only_seated_uncounted(old state, state, id, rollout)

    if not row.read(host => rollout.has_ahead(host.ring)) { continue }
    found = state.seats.get((id, row.key()))
    if found?.counts_in is not none { continue }
    if seated >= max_seated_at_once { return false }
    position = row.read(host => rollout.position_of(host.ring))
    state.seats.put((id, row.key()), Seat { counts_in: position, report: found?.report })
    seated += 1
  }

  true
}

pub spec fn is_everyone_seated(state: State, id: Str, rollout: Rollout) -> Bool {
  every host_id: HostId {
    if state.hosts.row(host_id) is some(host) and has_yet_to_pass(rollout, host.ring) {
      state.seats.row((id, host_id))?.counts_in is not none
    }
  }
}

// No other seat has changed, and nor has any report.
pub spec fn has_only_seated_uncounted(
  before: State,
  after: State,
  id: Str,
  rollout: Rollout,
) -> Bool {
  every key: (Text, Text) {
    (was, seat) = (before.seats.row(key), after.seats.row(key))
    seat == was
      or (key.0 == id
        and was?.counts_in is none
        and after.hosts.row(key.1) is some(host)
        and has_yet_to_pass(rollout, host.ring)
        and seat?.counts_in == some(rollout.position_of(host.ring))
        and seat?.report == was?.report)
  }
}
