// Decides whether a patch may leave a ring, from the ring's terms, its hosts' reports and the time.
import json { Json }
import server/store
import ./names { Name }

const year_seconds = 365 * 86_400

pub type SoakSeconds = Int where 0 <= it <= year_seconds
pub type FreshSeconds = Int where 1 <= it <= year_seconds
pub type Percent = Int where 1 <= it <= 100
pub type FailureLimit = Int where 0 <= it <= 50_000

pub data Ring is Json {
  name: Name,
  soak_seconds: SoakSeconds,
  quota_percent: Percent,
  stale_after_seconds: FreshSeconds = 86_400,
  max_failures: FailureLimit? = none,
}

pub fn Ring.soak(self) -> Duration { Duration.from_seconds(@soak_seconds) }
pub fn Ring.stale_after(self) -> Duration { Duration.from_seconds(@stale_after_seconds) }

// Returns the fewest successes that meet the quota. It's never 0, even for no hosts.
pub fn Ring.needed(self, hosts: Size) -> Int {
  claim result >= 1 and result * 100 >= hosts * @quota_percent
  claim result == 1 or (result - 1) * 100 < hosts * @quota_percent

  max((hosts * @quota_percent).ceil_div(100), 1)
}

// ## One host

pub type Outcome = succeeded | failed
pub type Detail = Text where it.size <= 500

// A long detail is cut, since refusing it would leave a failure unheard.
pub fn cut_detail(sent: Str) -> Detail { Detail(sent.first_bytes(500)) }

// A host's latest report. It has been reporting this outcome, and no other, from `since` on.
pub data Report {
  outcome: Outcome,
  detail: Detail,
  at: Moment,
  since: Moment,
  enrollment: Int? = none,  // its host's, or none if it was saved before those had numbers
  round: Int = 0,           // its rollout's, when the host began to report this outcome
  sent_from: Size? = none,  // the position of its host's ring, unless an earlier release saved it
}

pub Report is Json {
  skip enrollment
  skip round
  skip sent_from
}

pub Report is store.Row

// Returns for how long the host is known to have had this outcome. Silence adds nothing to it.
pub fn Report.lasted(self) -> Duration { @at - @since }

// Returns whether this is a success that has finished its host's soak, however long ago.
pub fn Ring.is_finished_by(self, report: Report) -> Bool {
  report.outcome is :succeeded and report.lasted() >= @soak()
}

// What the server adds to a report as it arrives: the time, its host's enrollment, its rollout's
// round and the position of the ring that its host is in.
pub data Stamp { at: Moment, enrollment: Int = 0, round: Int = 0, sent_from: Size = 0 }

// Returns the report that replaces `previous`.
pub fn next_report(
  previous: Report?,
  outcome: Outcome,
  take detail: Detail,
  stamp: Stamp,
) -> Report {
  claim result.outcome == outcome and result.detail == detail and result.at == stamp.at
  claim result.enrollment == some(stamp.enrollment) and result.sent_from == some(stamp.sent_from)

  // The soak starts at the first success. Saying it again changes nothing, and a failure ends it.
  // In the same way, repeating an accepted failure doesn't make it new.
  claim if previous is some(earlier) and earlier.outcome == outcome {
    result.since == earlier.since and result.round == earlier.round
  } else {
    result.since == stamp.at and result.round == stamp.round
  }

  Stamp { at, enrollment, round, sent_from } = stamp
  first = Report { outcome, detail, at, since: at, enrollment, round, sent_from }
  if previous is some(earlier) and earlier.outcome == outcome {
    return Report { ..first, since: earlier.since, round: earlier.round }
  }

  first
}

// A host's part in one rollout. `counts_in` is the position of the ring whose quota it's part of.
pub data Seat { counts_in: Size?, report: Report? = none }

// If the host has failed, returns the position of the ring that its failure belongs to.
pub fn Seat.fails_in(self) -> Size? {
  report = try @report
  if report.outcome is :failed { @counts_in else report.sent_from } else { none }
}

// Returns the position of the ring that the host counts in, or else that its failure belongs to.
pub fn Seat.belongs_to(self) -> Size? { @counts_in else @fails_in() }

// A host is `unconfirmed` if its soak time is up, but it hasn't reported since then.
pub type Standing = silent | failed | stale | soaking | unconfirmed | soaked

pub fn Ring.standing(self, seat: Seat, now: Moment) -> Standing {
  claim (result is :soaked) == has_soaked(self, seat, now)
  claim every standing: Standing { (result == standing) == stands_as(self, seat, now, standing) }

  report = seat.report else return :silent
  if report.outcome is :failed { return :failed }
  if now - report.at >= @stale_after() { return :stale }
  if now - report.since < @soak() { return :soaking }
  if @is_finished_by(report) { :soaked } else { :unconfirmed }
}

// Returns when the host's standing will next change if it says no more, or none if it never will.
pub fn Ring.next_change(self, seat: Seat, now: Moment) -> Moment? {
  claim every later: Moment {
    if now <= later and (result is none or result is some(time) and later < time) {
      @standing(seat, later) == @standing(seat, now)
    }
  }

  report = try seat.report
  stale_at = report.at + @stale_after()
  match @standing(seat, now) {
    :soaking => min(report.since + @soak(), stale_at)
    :unconfirmed | :soaked => stale_at
    :silent | :failed | :stale => none
  }
}

// The host has reported a success the whole soak time after its first, and hasn't failed since.
pub spec fn has_finished(ring: Ring, seat: Seat) -> Bool {
  seat.report is some(report)
    and report.outcome is :succeeded
    and report.at - report.since >= Duration.from_seconds(ring.soak_seconds)
}

spec fn has_soaked(ring: Ring, seat: Seat, now: Moment) -> Bool {
  seat.report is some(report)
    and report.outcome is :succeeded
    and now - report.since >= Duration.from_seconds(ring.soak_seconds)
    and report.at - report.since >= Duration.from_seconds(ring.soak_seconds)
    and now - report.at < Duration.from_seconds(ring.stale_after_seconds)
}

// What each standing tells an auditor.
spec fn stands_as(ring: Ring, seat: Seat, now: Moment, standing: Standing) -> Bool {
  report = seat.report else return standing is :silent
  is_fresh = now - report.at < Duration.from_seconds(ring.stale_after_seconds)
  is_time_up = now - report.since >= Duration.from_seconds(ring.soak_seconds)
  match standing {
    :silent => false
    :failed => report.outcome is :failed
    :stale => report.outcome is :succeeded and not is_fresh
    :soaking => report.outcome is :succeeded and is_fresh and not is_time_up
    :unconfirmed =>
      report.outcome is :succeeded and is_fresh and is_time_up and not has_finished(ring, seat)
    :soaked => has_soaked(ring, seat, now)
  }
}

// ## A whole ring

// `soaked` has to reach `needed`. Each host is in just one of the last six counts.
pub data Tally is Json {
  hosts: Size,
  needed: Int,
  soaked: Size,
  soaking: Size,
  unconfirmed: Size = 0,  // The default is for history entries that were saved without it.
  stale: Size,
  failed: Size,
  silent: Size,
}

// How a ring stands at one moment. `next_change` is the earliest of its hosts'.
pub data Survey { tally: Tally, next_change: Moment? = none }

pub fn Ring.empty_survey(self) -> Survey {
  claim every position: Size, now: Moment { is_survey_of(result, self, position, [], now) }

  Survey {
    tally: Tally {
      hosts: 0,
      needed: @needed(0),
      soaked: 0,
      soaking: 0,
      stale: 0,
      failed: 0,
      silent: 0,
    },
  }
}

// Adds a host to the survey of the ring that it counts in, if any. They're of the `earlier` seats.
pub fn add_seat(
  edit surveys: [Survey],
  rings: [Ring],
  seat: Seat,
  now: Moment,
  earlier: ProofOnly<[Seat]>,
) {
  claim if are_surveys_of(old surveys, rings, earlier, now) {
    are_surveys_of(surveys, rings, earlier + [seat], now)
  }

  position = seat.counts_in else return
  surveys[position].add(rings[position], seat, now)
}

fn Survey.add(edit self, ring: Ring, seat: Seat, now: Moment) {
  @tally.hosts += 1
  @tally.needed = ring.needed(@tally.hosts)
  match ring.standing(seat, now) {
    :soaked => @tally.soaked += 1
    :soaking => @tally.soaking += 1
    :unconfirmed => @tally.unconfirmed += 1
    :stale => @tally.stale += 1
    :failed => @tally.failed += 1
    :silent => @tally.silent += 1
  }

  change = ring.next_change(seat, now) else return
  @next_change = min(@next_change else change, change)
}

// It's the survey of the ring at this position, among all of a rollout's seats.
spec fn is_survey_of(
  survey: Survey,
  ring: Ring,
  position: Size,
  seats: [Seat],
  now: Moment,
) -> Bool {
  opaque
  tally = survey.tally
  is_tally_of(tally, ring, position, seats, now)
    and tally.hosts
      == tally.soaked
        + tally.soaking
        + tally.unconfirmed
        + tally.stale
        + tally.failed
        + tally.silent
    and is_by_each_change(survey.next_change, ring, position, seats, now)
}

// This time comes no later than the next change in the standing of any of the ring's hosts.
pub spec fn is_by_each_change(
  time: Moment?,
  ring: Ring,
  position: Size,
  seats: [Seat],
  now: Moment,
) -> Bool {
  every seat in seats {
    if seat.counts_in == some(position) and ring.next_change(seat, now) is some(change) {
      time is some(first) and first <= change
    }
  }
}

pub spec fn are_surveys_of(surveys: [Survey], rings: [Ring], seats: [Seat], now: Moment) -> Bool {
  opaque
  surveys.size == rings.size
    and every i in 0..rings.size { is_survey_of(surveys[i], rings[i], i, seats, now) }
}

// The order of the seats doesn't matter.
pub proof fn order_is_ignored(rings: [Ring], seats: [Seat], others: [Seat], now: Moment) {
  require is_permutation(seats, others)

  claim every surveys: List<Survey> {
    if are_surveys_of(surveys, rings, seats, now) { are_surveys_of(surveys, rings, others, now) }
  }
}

// A survey's tally meets the quota just when the brief's rule is met, and it misses no change.
pub proof fn tally_decides(survey: Survey, ring: Ring, position: Size, seats: [Seat], now: Moment) {
  require is_survey_of(survey, ring, position, seats, now)

  claim is_tally_of(survey.tally, ring, position, seats, now)
  claim (survey.tally.soaked >= survey.tally.needed) == has_passed(ring, position, seats, now)
  claim is_by_each_change(survey.next_change, ring, position, seats, now)
}

// Each figure is what the ring's hosts have reported. A proof can tell from this that two tallies
// of the same seats agree, without counting them.
pub spec fn is_tally_of(
  tally: Tally,
  ring: Ring,
  position: Size,
  seats: [Seat],
  now: Moment,
) -> Bool {
  (tally.hosts, tally.needed) == hosts_and_needed(ring, position, seats)
    and tally.soaked == number_standing(ring, position, seats, now, :soaked)
    and tally.soaking == number_standing(ring, position, seats, now, :soaking)
    and tally.unconfirmed == number_standing(ring, position, seats, now, :unconfirmed)
    and tally.stale == number_standing(ring, position, seats, now, :stale)
    and tally.failed == number_standing(ring, position, seats, now, :failed)
    and tally.silent == number_standing(ring, position, seats, now, :silent)
}

spec fn hosts_and_needed(ring: Ring, position: Size, seats: [Seat]) -> (Int, Int) {
  opaque
  hosts = seats.count(seat => seat.counts_in == some(position))
  (hosts, max((hosts * ring.quota_percent).ceil_div(100), 1))
}

spec fn number_standing(
  ring: Ring,
  position: Size,
  seats: [Seat],
  now: Moment,
  standing: Standing,
) -> Int {
  opaque
  seats.count(seat => seat.counts_in == some(position) and stands_as(ring, seat, now, standing))
}

// The brief's rule: the quota's share of all the ring's hosts have run the patch for the soak time.
pub spec fn has_passed(ring: Ring, position: Size, seats: [Seat], now: Moment) -> Bool {
  opaque
  hosts = seats.count(seat => seat.counts_in == some(position))
  soaked = seats.count(seat => seat.counts_in == some(position) and has_soaked(ring, seat, now))
  soaked > 0 and soaked * 100 >= hosts * ring.quota_percent
}

pub type Hold = soaking | awaiting_reports | too_many_failures

// Returns why the patch has to stay in the ring, or none if it may move on.
pub fn Tally.hold(self) -> Hold? {
  claim (result is none) == (@soaked >= @needed)
  claim (result == some(:soaking)) == (@soaked < @needed <= @soaked + @soaking)

  // Failures get the blame only if no word from the other hosts could meet the quota.
  claim if @soaked + @soaking + @failed <= @hosts {
    (result == some(:too_many_failures)) == (@hosts - @failed < @needed)
  }

  if @soaked >= @needed { return none }
  if @soaked + @soaking >= @needed { return :soaking }
  if @hosts - @failed >= @needed { :awaiting_reports } else { :too_many_failures }
}

// A host that says nothing never helps a patch through.
pub proof fn silence_never_helps(
  ring: Ring,
  position: Size,
  seats: [Seat],
  quiet: Seat,
  now: Moment,
) {
  require quiet.report is none

  claim if has_passed(ring, position, seats + [quiet], now) {
    has_passed(ring, position, seats, now)
  }
}

// A ring that's awaiting reports still is once a silent host has joined it.
pub proof fn arrival_is_awaited_too(ring: Ring, tally: Tally, joined: Tally) {
  require tally.needed == ring.needed(tally.hosts) and tally.hold() == some(:awaiting_reports)
  require joined.hosts == tally.hosts + 1 and joined.needed == ring.needed(joined.hosts)
  require (joined.soaked, joined.soaking, joined.failed)
    == (tally.soaked, tally.soaking, tally.failed)

  claim joined.hold() == some(:awaiting_reports)
}

// A patch never leaves a ring in which no host has been running it for the soak time.
pub proof fn never_passes_untried(ring: Ring, position: Size, seats: [Seat], now: Moment) {
  require has_passed(ring, position, seats, now)

  claim any seat in seats {
    seat.counts_in == some(position)
      and seat.report is some(report)
      and report.outcome is not :failed
      and now - report.since >= Duration.from_seconds(ring.soak_seconds)
  }
}

// A patch never leaves a ring on the word of a host that hasn't been heard from since its soak time
// ended. The hosts that have been heard from meet the quota without it.
pub proof fn never_passes_on_the_dead(ring: Ring, position: Size, seats: [Seat], now: Moment) {
  require has_passed(ring, position, seats, now)

  spec hosts = seats.count(seat => seat.counts_in == some(position))
  spec survivors = seats.count(seat => {
    seat.counts_in == some(position)
      and seat.report is some(report)
      and report.outcome is not :failed
      and report.at - report.since >= Duration.from_seconds(ring.soak_seconds)
  })

  claim survivors > 0 and survivors * 100 >= hosts * ring.quota_percent
}
