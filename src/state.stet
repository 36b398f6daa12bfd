// The stored tables and their indexes. The parts look up hosts by name, count and survey the seats,
// two, and the rules that every change has to follow.
part host_names, counts, surveys, rules, conditions

import error
import server/saved_state { Tx }
import server/store
import ./gate {
  are_surveys_of, has_passed, is_by_each_change, is_tally_of, Report, Ring, Seat, Survey,
}
import ./history { Entry, OverLimit }
import ./names { HostId, HostName, Name }
import ./progress { Rollout }

// `code` is the role's number in the server library. No role includes another.
pub table Role    | code: Int {
  agent           | 1
  auditor         | 2
  release_manager | 3
  admin           | 4
}

// Administrators come from a setting, so a stored token can never be one's.
pub table PersonRole | role: Role {
  auditor            | :auditor
  release_manager    | :release_manager
}

pub data Person { role: PersonRole, token_hash: Text }
pub data PersonIndexes { token_hash: store.Index<Text> }

PersonIndexes is store.Indexes<Name, Person> {
  fn add_keys(edit self, _name: Name, person: Person) { @token_hash.add_unique(person.token_hash) }
}

pub fn person_id(name: Str) -> Text { "person:{name}" }

pub data RingIndexes { name: store.Index<Text> }

RingIndexes is store.Indexes<Int, Ring> {
  fn add_keys(edit self, _position: Int, ring: Ring) { @name.add_unique(ring.name) }
}

// Each enrollment has a number of its own. It's 0 for a host that was saved before they had any.
pub data Host { ring: Name, token_hash: Text, enrolled_at: Moment, enrollment: Int = 0 }

// Returns whether the host sent this report, and not an earlier machine that had its name. Dates
// decide it only if neither has a number, since the clock may have been set back.
pub fn Host.has_sent(self, report: Report) -> Bool {
  number = report.enrollment else return @enrollment == 0 and report.at >= @enrolled_at
  number == @enrollment
}

// A host that's enrolled again under its old name keeps its seats, so that it counts once. But it
// may have been rebuilt, so it has to install each patch, and soak it, again.
pub fn Host.without_earlier_report(self, seat: Seat) -> Seat {
  if seat.report is some(report) and not @has_sent(report) { return Seat { ..seat, report: none } }

  seat
}

pub data HostIndexes { ring: store.Index<Text>, token_hash: store.Index<Text> }

HostIndexes is store.Indexes<HostId, Host> {
  fn add_keys(edit self, _id: HostId, host: Host) {
    @ring.add(host.ring)
    @token_hash.add_unique(host.token_hash)
  }
}

// A host's name is its id, unless it has an alias. That outlasts its removal, as its seats do.
//
// So several hosts can have one name, though only the last to be given it can still be enrolled.
// `rank` puts them in that order, after any host that has the name as its id.
pub data Alias { name: HostName, rank: Int }
pub data AliasIndexes { name: store.Index<(Text, Int)> }

AliasIndexes is store.Indexes<HostId, Alias> {
  fn add_keys(edit self, _id: HostId, alias: Alias) { @name.add_unique((alias.name, alias.rank)) }
}

fn agent_id(host_id: Str) -> Text { "host:{host_id}" }

// Returns the host whose agent has this id, or none if it's a person's.
pub fn host_of(user_id: Str) -> HostId? { copy try user_id.strip_prefix("host:") }

// What an agent needs to find and check a patch, such as a URL and a hash. It's only passed on.
pub type Artifact = Text where 1 <= it.size <= 2_000

pub data Patch { artifact: Artifact }

// A rollout is live until it's withdrawn, and a patch has at most one such.
pub data RolloutIndexes {
  live_patch: store.Index<Text>,
  running_id: store.Index<Text>,
  unpassed_ring: store.Index<Text>,
  review_at: store.Due,
  planned_at: store.Index<Moment>,
}

RolloutIndexes is store.Indexes<Text, Rollout> {
  fn add_keys(edit self, id: Text, rollout: Rollout) {
    claim every name: Text {
      @unpassed_ring.has(name) == (old @unpassed_ring.has(name) or has_yet_to_pass(rollout, name))
    }

    if rollout.status is :withdrawn { return }
    @live_patch.add_unique(rollout.patch)
    if rollout.status is :running { @running_id.add(id) }
    for ring in rollout.rings[rollout.passed..] { @unpassed_ring.add(ring.name) }
    if not rollout.may_advance() { return }
    @review_at.add(rollout.review_at)

    // An earlier release didn't date its plans, so any of them may be from a clock that was ahead.
    @planned_at.add(rollout.planned_at else Moment.epoch() + forever)
  }
}

// Each is by rollout and the ring's position. A seat doesn't know its ring's soak time, so
// `succeeded` then goes by how many microseconds the success has lasted. `failed` has the failure's
// round before the position.
pub data SeatIndexes {
  counted: store.Index<(Text, Int)>,
  succeeded: store.Index<(Text, Int, Int)>,
  failed: store.Index<(Text, Int, Int)>,
}

SeatIndexes is store.Indexes<(Text, Text), Seat> {
  fn add_keys(edit self, key: (Text, Text), seat: Seat) {
    claim every id: Text, at: Size {
      @counted.has((id, at))
        == (old @counted.has((id, at)) or (id == key.0 and seat.counts_in == some(at)))
    }

    // A seat that has finished its soak gets one key from `least_to_finish` up, and no other gets
    // any.
    claim every id: Text, at: Size, lasted: Int, ring: Ring {
      if lasted >= least_to_finish(ring) and not old @succeeded.has((id, at, lasted)) {
        @succeeded.has((id, at, lasted))
          == (id == key.0
            and seat.counts_in == some(at)
            and gate.has_finished(ring, seat)
            and seat.report is some(report)
            and lasted == report.lasted().micros())
      }
    }

    claim every id: Text, round: Int, at: Size {
      @failed.has((id, round, at))
        == (old @failed.has((id, round, at))
          or (id == key.0
            and seat.report is some(report)
            and (seat.counts_in else report.sent_from) == some(at)
            and report.outcome is :failed
            and report.round == round))
    }

    if seat.counts_in is some(position) { @counted.add((key.0, position)) }
    report = seat.report else return
    if seat.fails_in() is some(position) { @failed.add((key.0, report.round, position)) }
    if seat.counts_in is some(position) and report.outcome is :succeeded {
      @succeeded.add((key.0, position, report.lasted().micros()))
    }
  }
}

fn least_to_finish(ring: Ring) -> Int { ring.soak().micros() }

// When a rollout's checkup comes due. schedule.stet says how that differs from a review.
pub data Checkup { at: Moment }
pub data CheckupIndexes { at: store.Due }

CheckupIndexes is store.Indexes<Text, Checkup> {
  fn add_keys(edit self, _id: Text, checkup: Checkup) { @at.add(checkup.at) }
}

pub type State {
  pub people: store.Table<Name, Person, store.InMemory, PersonIndexes> = store.Table(),
  pub rings: store.Table<Int, Ring, store.InMemory, RingIndexes> = store.Table(),  // by position
  pub hosts: store.Table<HostId, Host, store.InMemory, HostIndexes> = store.Table(),
  pub aliases: store.Table<HostId, Alias, store.InMemory, AliasIndexes> = store.Table(),
  pub patches: store.Table<Name, Patch> = store.Table(),
  pub rollouts: store.Table<Text, Rollout, store.InMemory, RolloutIndexes> = store.Table(),
  pub checkups: store.Table<Text, Checkup, store.InMemory, CheckupIndexes> = store.Table(),

  // By rollout and host's id, so a host can't count twice. A seat outlasts its host's removal.
  pub seats: store.Table<(Text, Text), Seat, store.OnDisk, SeatIndexes> = store.Table(),

  // By rollout, and numbered from 0.
  pub history: store.Table<(Text, Int), Entry, store.OnDisk> = store.Table(),

  pub last_enrollment: Int = 0,
}

// Checkups were once called recounts, and are still saved under that name.
pub State is store.Tables { checkups as "recounts" }

pub const database = saved_state.Database<State>.new()

// Returns the id and the role of whoever was given this token, unless it has been revoked.
pub fn State.holder_of(self, token_hash: Str) -> (Text, Role)? {
  if @hosts.find(it => it.token_hash, token_hash) is some((host_id, _)) {
    return (agent_id(host_id), :agent)
  }

  (name, person) = try @people.find(it => it.token_hash, token_hash)
  (person_id(name), person.role.role)
}

// What the host has last reported since it was enrolled.
pub spec fn own_report(state: State, id: Str, host_id: HostId) -> Report? {
  report = try state.seats.row((id, host_id))?.report
  host = try state.hosts.row(host_id)
  has_no_numbers = report.enrollment is none and host.enrollment == 0
  is_own =
    report.enrollment == some(host.enrollment) or (has_no_numbers and report.at >= host.enrolled_at)
  if is_own { report } else { none }
}

pub fn State.has_ring(self, name: Str) -> Bool { @rings.count_by(it => it.name, name) > 0 }
