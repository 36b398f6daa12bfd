// The stored data, and the rules that every change to it has to follow.
part conditions

import error
import server/saved_state { Tx }
import server/store
import ./gate { are_surveys_of, has_passed, is_tally_of, Report, Ring, Seat, Survey }
import ./history { Entry, OverLimit }
import ./names { HostId, HostName, Name }
import ./progress { Rollout }

// `code` is the role's number in the server library. No role includes another.
pub table Role    | code: Int {
  agent           | 1
  auditor         | 2
  release_manager | 3
  admin           | 4
}

// Administrators come from a setting, so a stored token can never be one's.
pub table PersonRole | role: Role {
  auditor            | :auditor
  release_manager    | :release_manager
}

pub data Person { role: PersonRole, token_hash: Text }
pub data PersonIndexes { token_hash: store.Index<Text> }

PersonIndexes is store.Indexes<Name, Person> {
  fn add_keys(edit self, _name: Name, person: Person) { @token_hash.add_unique(person.token_hash) }
}

pub fn person_id(name: Str) -> Text { "person:{name}" }

pub data RingIndexes { name: store.Index<Text> }

RingIndexes is store.Indexes<Int, Ring> {
  fn add_keys(edit self, _position: Int, ring: Ring) { @name.add_unique(ring.name) }
}

// Each enrollment has a number of its own. It's 0 for a host that was saved before they had any.
pub data Host { ring: Name, token_hash: Text, enrolled_at: Moment, enrollment: Int = 0 }

// Returns whether the host sent this report, and not an earlier machine that had its name. Dates
// decide it only if neither has a number, since the clock may have been set back.
pub fn Host.has_sent(self, report: Report) -> Bool {
  number = report.enrollment else return @enrollment == 0 and report.at >= @enrolled_at
  number == @enrollment
}

// A host that's enrolled again under its old name keeps its seats, so that it counts once. But it
// may have been rebuilt, so it has to install each patch, and soak it, again.
pub fn Host.without_earlier_report(self, seat: Seat) -> Seat {
  if seat.report is some(report) and not @has_sent(report) { return Seat { ..seat, report: none } }

  seat
}

pub data HostIndexes { ring: store.Index<Text>, token_hash: store.Index<Text> }

HostIndexes is store.Indexes<HostId, Host> {
  fn add_keys(edit self, _id: HostId, host: Host) {
    @ring.add(host.ring)
    @token_hash.add_unique(host.token_hash)
  }
}

// A host's name is its id, unless it has an alias. That outlasts its removal, as its seats do.
//
// So several hosts can have one name, though only the last to be given it can still be enrolled.
// `rank` puts them in that order, after any host that has the name as its id.
pub data Alias { name: HostName, rank: Int }
pub data AliasIndexes { name: store.Index<(Text, Int)> }

AliasIndexes is store.Indexes<HostId, Alias> {
  fn add_keys(edit self, _id: HostId, alias: Alias) { @name.add_unique((alias.name, alias.rank)) }
}

fn agent_id(host_id: Str) -> Text { "host:{host_id}" }

// Returns the host whose agent has this id, or none if it's a person's.
pub fn host_of(user_id: Str) -> HostId? { copy try user_id.strip_prefix("host:") }

// What an agent needs to find and check a patch, such as a URL and a hash. It's only passed on.
pub type Artifact = Text where 1 <= it.size <= 2_000

pub data Patch { artifact: Artifact }

// A rollout is live until it's withdrawn, and a patch has at most one such.
pub data RolloutIndexes {
  live_patch: store.Index<Text>,
  running_id: store.Index<Text>,
  unpassed_ring: store.Index<Text>,
  review_at: store.Due,
  planned_at: store.Index<Moment>,
}

RolloutIndexes is store.Indexes<Text, Rollout> {
  fn add_keys(edit self, id: Text, rollout: Rollout) {
    claim every name: Text {
      @unpassed_ring.has(name) == (old @unpassed_ring.has(name) or has_yet_to_pass(rollout, name))
    }

    if rollout.status is :withdrawn { return }
    @live_patch.add_unique(rollout.patch)
    if rollout.status is :running { @running_id.add(id) }
    for ring in rollout.rings[rollout.passed..] { @unpassed_ring.add(ring.name) }
    if not rollout.may_advance() { return }
    @review_at.add(rollout.review_at)

    // An earlier release didn't date its plans, so any of them may be from a clock that was ahead.
    @planned_at.add(rollout.planned_at else Moment.epoch() + forever)
  }
}

// Each is by rollout and the ring's position. A seat doesn't know its ring's soak time, so
// `succeeded` then goes by how many microseconds the success has lasted. `failed` has the failure's
// round before the position.
pub data SeatIndexes {
  counted: store.Index<(Text, Int)>,
  succeeded: store.Index<(Text, Int, Int)>,
  failed: store.Index<(Text, Int, Int)>,
}

SeatIndexes is store.Indexes<(Text, Text), Seat> {
  fn add_keys(edit self, key: (Text, Text), seat: Seat) {
    claim every id: Text, at: Size {
      @counted.has((id, at))
        == (old @counted.has((id, at)) or (id == key.0 and seat.counts_in == some(at)))
    }

    // A seat that has finished its soak gets one key from `least_to_finish` up, and no other gets
    // any.
    claim every id: Text, at: Size, lasted: Int, ring: Ring {
      if lasted >= least_to_finish(ring) and not old @succeeded.has((id, at, lasted)) {
        @succeeded.has((id, at, lasted))
          == (id == key.0
            and seat.counts_in == some(at)
            and gate.has_finished(ring, seat)
            and seat.report is some(report)
            and lasted == report.lasted().micros())
      }
    }

    claim every id: Text, round: Int, at: Size {
      @failed.has((id, round, at))
        == (old @failed.has((id, round, at))
          or (id == key.0
            and seat.report is some(report)
            and (seat.counts_in else report.sent_from) == some(at)
            and report.outcome is :failed
            and report.round == round))
    }

    if seat.counts_in is some(position) { @counted.add((key.0, position)) }
    report = seat.report else return
    if seat.fails_in() is some(position) { @failed.add((key.0, report.round, position)) }
    if seat.counts_in is some(position) and report.outcome is :succeeded {
      @succeeded.add((key.0, position, report.lasted().micros()))
    }
  }
}

fn least_to_finish(ring: Ring) -> Int { ring.soak().micros() }

// When a rollout's checkup comes due. schedule.stet says how that differs from a review.
pub data Checkup { at: Moment }
pub data CheckupIndexes { at: store.Due }

CheckupIndexes is store.Indexes<Text, Checkup> {
  fn add_keys(edit self, _id: Text, checkup: Checkup) { @at.add(checkup.at) }
}

pub type State {
  pub people: store.Table<Name, Person, store.InMemory, PersonIndexes> = store.Table(),
  pub rings: store.Table<Int, Ring, store.InMemory, RingIndexes> = store.Table(),  // by position
  pub hosts: store.Table<HostId, Host, store.InMemory, HostIndexes> = store.Table(),
  pub aliases: store.Table<HostId, Alias, store.InMemory, AliasIndexes> = store.Table(),
  pub patches: store.Table<Name, Patch> = store.Table(),
  pub rollouts: store.Table<Text, Rollout, store.InMemory, RolloutIndexes> = store.Table(),
  pub checkups: store.Table<Text, Checkup, store.InMemory, CheckupIndexes> = store.Table(),

  // By rollout and host's id, so a host can't count twice. A seat outlasts its host's removal.
  pub seats: store.Table<(Text, Text), Seat, store.OnDisk, SeatIndexes> = store.Table(),

  // By rollout, and numbered from 0.
  pub history: store.Table<(Text, Int), Entry, store.OnDisk> = store.Table(),

  pub last_enrollment: Int = 0,
}

pub State is store.Tables { checkups as "recounts" }

pub const database = saved_state.Database<State>.new()

// Returns the id and the role of whoever was given this token, unless it has been revoked.
pub fn State.holder_of(self, token_hash: Str) -> (Text, Role)? {
  if @hosts.find(it => it.token_hash, token_hash) is some((host_id, _)) {
    return (agent_id(host_id), :agent)
  }

  (name, person) = try @people.find(it => it.token_hash, token_hash)
  (person_id(name), person.role.role)
}

pub fn State.name_of(self, host_id: Str) -> Text { @aliases.get(host_id)?.name else host_id }

// Returns the id that goes with a name, whether or not a host is enrolled under it. It's none if
// the name was an id whose host has been renamed, and no other has been given it.
pub fn State.id_for(self, name: HostName) -> HostId? {
  if @last_alias(name) is some((host_id, _)) { return host_id }
  if @aliases.has(name) { none } else { name }
}

// Returns the host that's enrolled under this name.
pub fn State.host_named(self, name: HostName) -> (HostId, Host)? {
  host_id = try @id_for(name)
  (host_id, try @hosts.get(host_id))
}

pub fn State.give_name(edit self, host_id: Str, name: HostName) {
  @aliases.put(host_id, Alias { name, rank: (@last_alias(name)?.1.rank else 0) + 1 })
}

fn State.last_alias(self, name: HostName) -> (HostId, Alias)? {
  @aliases.all_by(it => it.name).under(name).reversed().limit(1).to_list().first()
}

// What the host has last reported since it was enrolled.
pub spec fn own_report(state: State, id: Str, host_id: HostId) -> Report? {
  report = try state.seats.row((id, host_id))?.report
  host = try state.hosts.row(host_id)
  has_no_numbers = report.enrollment is none and host.enrollment == 0
  is_own =
    report.enrollment == some(host.enrollment) or (has_no_numbers and report.at >= host.enrolled_at)
  if is_own { report } else { none }
}

pub fn State.has_ring(self, name: Str) -> Bool { @rings.count_by(it => it.name, name) > 0 }

// Returns how many hosts count in a rollout's ring. A proof can't follow an index on disk, so this
// count and those below rest on the claims of `SeatIndexes.add_keys`, and on tests.
pub fn State.count_hosts(self, id: Str, position: Size) -> Size {
  Size(@seats.count_by(it => it.counted, (id, position)))
}

// Returns how many of those have finished their soak, however long ago, and haven't failed since.
pub fn State.count_finished(self, id: Str, position: Size, ring: Ring) -> Size {
  successes = @seats.all_by(it => it.succeeded).under((id, position))
  successes.from((id, position, least_to_finish(ring))).count()
}

// Returns how many of the failures that belong to a ring began in this round of the rollout.
pub fn State.count_new_failures(self, id: Str, round: Int, position: Size) -> Size {
  Size(@seats.count_by(it => it.failed, (id, round, position)))
}

// Returns the same for all rings together, even those that are newer than the rollout.
pub fn State.count_all_new_failures(self, id: Str, round: Int) -> Size {
  @seats.all_by(it => it.failed).under((id, round)).count()
}

// Returns the earliest of a rollout's rings that has more new failures than its limit.
pub fn State.first_over_limit(self, id: Str, round: Int, rings: [Ring]) -> OverLimit? {
  for position, ring in rings {
    limit = ring.max_failures else continue
    new_failures = @count_new_failures(id, round, position)
    if new_failures > limit { return OverLimit { ring, position, new_failures } }
  }

  none
}

// Returns how each of a rollout's rings stands. Nothing limits how many hosts a rollout counts, so
// this keeps none of their seats.
pub fn State.survey(self, id: Str, rings: [Ring], now: Moment) -> List<Survey> {
  claim are_surveys_of(result, rings, seats_of(@seats.contents(), id), now)

  var surveys = rings.map(ring => ring.empty_survey())
  spec wanted = rows_of(@seats.contents(), id)
  spec var done = SpecMap<(Text, Text), Seat>()
  for row in @seats.all().under(id) {
    invariant every key: (Text, Text) {
      done.get(key) == if _rest.rows_left().has(key) { none } else { wanted.get(key) }
    }

    invariant are_surveys_of(surveys, rings, seats_in(done), now)

    seat = row.value()
    gate.add_seat(edit surveys, rings, seat, now, proof_only(seats_in(done)))
    prove seats_in(done.with_entry(row.key(), seat)) == seats_in(done) + [seat]
    spec done = done.with_entry(row.key(), seat)
  }

  proof same_rows(done, wanted)
  proof gate.order_is_ignored(rings, seats_in(done), seats_in(wanted), now)
  surveys
}

// The same for one of those rings.
pub fn State.survey_ring(self, id: Str, rings: [Ring], position: Size, now: Moment) -> Survey {
  require position < rings.size
  spec seats = seats_of(@seats.contents(), id)
  claim is_tally_of(result.tally, rings[position], position, seats, now)
  claim (result.tally.soaked >= result.tally.needed)
    == has_passed(rings[position], position, seats, now)

  survey = @survey(id, rings, now)[position]
  proof gate.tally_decides(survey, rings[position], position, seats, now)
  survey
}

type SeatRows = SpecMap<(Text, Text), Seat>

spec fn seats_of(rows: SeatRows, id: Str) -> [Seat] {
  opaque
  seats_in(rows_of(rows, id))
}

spec fn rows_of(rows: SeatRows, id: Str) -> SeatRows { rows.filter((key, _) => key.0 == id) }

spec fn seats_in(rows: SeatRows) -> [Seat] { rows.entry_list().map(entry => entry.value) }

proof fn same_rows(rows: SeatRows, others: SeatRows) {
  require every key: (Text, Text) { rows.get(key) == others.get(key) }

  claim is_permutation(seats_in(rows), seats_in(others))

  prove is_permutation(rows.entry_list(), others.entry_list())
}

// A survey is of each of a rollout's seats, and no other. Nothing calls this. It isn't a lemma,
// since its proof has to begin a walk.
pub fn reads_the_right_seats(state: State, id: Str) -> ProofOnly<Bool> {
  claim result

  walk = state.seats.all().under(id)
  proof same_rows(walk.rows_left(), rows_of(state.seats.contents(), id))
  spec seats = seats_of(state.seats.contents(), id)
  spec has_each = every host: Text {
    if state.seats.row((id, host)) is some(seat) { seats.has(seat) }
  }

  spec has_no_other = every seat in seats {
    any (key, stored) in state.seats.entries() { key.0 == id and stored == seat }
  }

  proof_only(has_each and has_no_other and seats.size == state.seats.count_in(:under(id)))
}

// Returns whether the patch may leave the ring that it's in.
pub fn State.has_earned_advance(self, id: Str, rollout: Rollout, now: Moment) -> Bool {
  claim result
    == (rollout.status is :running
      and rollout.passed < rollout.rings.size
      and has_passed(
        rollout.rings[rollout.passed],
        rollout.passed,
        seats_of(@seats.contents(), id),
        now,
      ))

  rollout.may_advance()
    and @survey_ring(id, rollout.rings, rollout.passed, now).tally.hold() is none
}

pub State is saved_state.Stored {
  // A token may be revoked while a request that used it is still running.
  fn check_caller(self, user: saved_state.AppUser, _now: Moment) {
    token_hash = user.key_hash else return
    if @holder_of(token_hash) is none { fail error.new(401, code: "token_revoked") }
  }

  fn rules(before: State, after: State, edit tx: Tx) {
    // A new table won't compile until it's listed here, as a reminder to give it a rule.
    State {
      people: _,
      rings: _,
      hosts: _,
      aliases: _,
      patches,
      rollouts,
      checkups: _,
      seats: _,
      history,
      last_enrollment: _,
    } = after

    is_admin = tx.role == Role.admin.code
    is_manager = tx.role == Role.release_manager.code

    tx.guard_rule(
      "only an administrator changes the set-up",
      is_admin or is_same_set_up(before, after),
    )
    tx.guard_rule("each host is in a ring", is_each_in_a_ring(before, after))
    tx.guard_rule("each host has a name of its own", is_each_name_its_own(before, after))
    tx.guard_rule(
      "a release manager adds a patch, and it never changes",
      patches.all_changes(before.patches, (_, was, _) => was is none and is_manager),
    )

    tx.guard_rule(
      "only a release manager starts or stops a rollout",
      is_manager or is_each_status_kept_or_halted(before, after),
    )

    kept_rename =
      tx.keeps_rule("a rename changes nothing but a name", is_each_rename_alone(before, after))
    proved require kept_rename

    kept_terms = tx.keeps_rule(
      "a rollout keeps its patch and its rings' terms",
      are_terms_fixed(before, after),
    )
    proved require kept_terms

    is_final = rollouts.all_old_rows(before.rollouts, was => was.status is not :withdrawn)
    kept_withdrawal = tx.keeps_rule("a withdrawn rollout never changes", is_final)
    proved require kept_withdrawal

    is_earned = is_each_advance_earned(before, after, tx.now)
    kept_advance = tx.keeps_rule("a patch advances only on soak time and quota", is_earned)
    proved require kept_advance

    kept_seats =
      tx.keeps_rule("a host never stops counting in its ring", are_seats_fixed(before, after))
    proved require kept_seats

    speaker = host_of(tx.user_id)
    is_own = is_each_report_from(before, after, speaker)
    kept_own_report = tx.keeps_rule("an agent speaks only for its own host", is_own)
    proved require kept_own_report

    kept_dates =
      tx.keeps_rule("a report is never backdated", is_each_report_dated(before, after, tx.now))
    proved require kept_dates

    kept_opened =
      tx.keeps_rule("a ring opens only by an advance", is_each_opening_an_advance(before, after))
    proved require kept_opened

    // Only an agent's change can have a report, so a start is spared a walk of all its seats.
    is_in_turn = speaker is none or is_each_report_in_turn(before, after)
    kept_turn = tx.keeps_rule("a first report waits for its ring to open", is_in_turn)
    proved require kept_turn

    is_judged = speaker is none or is_each_late_failure_judged(before, after)
    kept_judged =
      tx.keeps_rule("a failure that leaves a ring short takes the patch back", is_judged)
    proved require kept_judged

    is_placed = speaker is none or is_each_failure_in_a_ring(before, after)
    kept_placed = tx.keeps_rule("each failure belongs to a ring", is_placed)
    proved require kept_placed

    is_halted = speaker is none or is_each_excess_halted(before, after)
    kept_halt =
      tx.keeps_rule("a report that leaves a ring over its limit halts the rollout", is_halted)
    proved require kept_halt

    is_settled = is_each_checkup_judged(before, after)
    kept_settled = tx.keeps_rule("a checkup halts a rollout that's over a limit", is_settled)
    proved require kept_settled

    is_within = is_each_go_ahead_within_limits(before, after)
    kept_limits = tx.keeps_rule("nothing advances or resumes over a limit", is_within)
    proved require kept_limits

    is_kept_new = is_each_round_begun_by_resuming(before, after)
      and (speaker is none or is_each_report_in_its_round(before, after))
    kept_new = tx.keeps_rule("only a resumption accepts a failure", is_kept_new)
    proved require kept_new

    is_anew = is_each_enrollment_new(before, after, tx.now)
      and (speaker is none or is_each_soak_since_enrollment(before, after, tx.now))
    kept_anew = tx.keeps_rule("a host that's enrolled again soaks anew", is_anew)
    proved require kept_anew

    is_history_fixed = history.all_old_rows(before.history, _ => false)
    kept_history = tx.keeps_rule("the history is never rewritten", is_history_fixed)
    proved require kept_history

    is_explained = is_each_step_explained(before, after)
    kept_explained = tx.keeps_rule("each step of a rollout is in its history", is_explained)
    proved require kept_explained

    is_true = is_each_entry_true(before, after, tx.user_id, tx.now)
    kept_true = tx.keeps_rule("each entry in the history is true", is_true)
    proved require kept_true

    is_counted = is_each_failure_count_true(before, after)
    kept_counts = tx.keeps_rule("each count of failures in the history is true", is_counted)
    proved require kept_counts

    is_as_arranged = is_each_start_as_arranged(before, after)
    kept_start =
      tx.keeps_rule("a rollout starts with the rings as they're arranged", is_as_arranged)
    proved require kept_start

    // These are only proved, since testing them would repeat the largest changes' work.
    if not tx.skips_proof {
      proved require is_each_host_counted_at_start(before, after)
      proved require is_each_arrival_counted(before, after)
      proved require is_nobody_left_behind(before, after)
      proved require is_each_checkup_complete(before, after)
      proved require is_each_late_count_in_own_ring(before, after)
      proved require is_nobody_else_counted(before, after)
      proved require is_each_review_asked_for(before, after, tx.now)
      proved require is_each_checkup_asked_for(before, after, tx.now)
      proved require has_each_brought_failure_a_checkup(before, after, tx.now)
      proved require has_each_fall_back_a_checkup(before, after, tx.now)

      // Only a job has no caller.
      proved require tx.user_id == "" or is_nothing_put_off(before, after)
    }
  }
}
