// Counts a rollout's seats by their indexes, which is quicker than a survey. A proof can't follow
// an index on disk, so these rest on the claims of `SeatIndexes.add_keys`, and on tests.
part of state

// Returns how many hosts count in a rollout's ring.
pub fn State.count_hosts(self, id: Str, position: Size) -> Size {
  Size(@seats.count_by(it => it.counted, (id, position)))
}

// Returns how many of those have finished their soak, however long ago, and haven't failed since.
pub fn State.count_finished(self, id: Str, position: Size, ring: Ring) -> Size {
  successes = @seats.all_by(it => it.succeeded).under((id, position))
  successes.from((id, position, least_to_finish(ring))).count()
}

// Returns how many of the failures that belong to a ring began in this round of the rollout.
pub fn State.count_new_failures(self, id: Str, round: Int, position: Size) -> Size {
  Size(@seats.count_by(it => it.failed, (id, round, position)))
}

// Returns the same for all rings together, even those that are newer than the rollout.
pub fn State.count_all_new_failures(self, id: Str, round: Int) -> Size {
  @seats.all_by(it => it.failed).under((id, round)).count()
}

// Returns the earliest of a rollout's rings that has more new failures than its limit.
pub fn State.first_over_limit(self, id: Str, round: Int, rings: [Ring]) -> OverLimit? {
  for position, ring in rings {
    limit = ring.max_failures else continue
    new_failures = @count_new_failures(id, round, position)
    if new_failures > limit { return OverLimit { ring, position, new_failures } }
  }

  none
}
