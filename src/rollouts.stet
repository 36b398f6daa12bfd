// The routes by which people steer rollouts, and see how they stand.
import error
import format
import json { Json }
import server/http { Request, Response }
import server/verbs { Verbs }
import ./access { Reader, ReleaseManager }
import ./by_name { page_of_seats }
import ./gate { Hold, Report, Ring, Seat, Standing, Tally }
import ./history { Event, OverLimit, Reason }
import ./names { Name }
import ./paging { Listing, Wanted }
import ./progress { Rollout, Status }
import ./promotion { Command }
import ./state { database, State }

pub fn add_routes(edit router: http.Router<Text>) {
  router.read("GET /rollouts", list)
  router.read("GET /rollouts/:id", show)
  router.read("GET /rollouts/:id/history", list_history)
  router.read("GET /rollouts/:id/results", list_results)
  router.write("POST /rollouts/:id/pause", pause)
  router.write("POST /rollouts/:id/resume", resume)
  router.write("POST /rollouts/:id/withdraw", withdraw)

  // A start saves a seat for each host, which can take more than the second that a change is given.
  router.with(http.Options { cpu: 10s }, group => group.write("POST /rollouts", start))
}

// `ring` is the ring that the patch is in, or null once it has passed them all.
data Summary { id: Text, patch: Name, status: Status, is_complete: Bool, ring: Name? }
Summary is Json { writes_null = true }

fn summarize(id: Str, rollout: Rollout) -> Summary {
  Summary {
    id,
    patch: rollout.patch,
    status: rollout.status,
    is_complete: rollout.is_complete(),
    ring: rollout.rings.get(rollout.passed)?.name,
  }
}

fn list(_: Reader, request: Request, wanted: Wanted) -> Listing<Summary> {
  database.read(request, state => {
    newest_first = state.rollouts.all().reversed()
    Listing(newest_first.page(wanted.from, wanted.limit, (id, rollout) => summarize(id, rollout)))
  })
}

type RingState = passed | open | closed

fn state_of_ring(rollout: Rollout, position: Size) -> RingState {
  if position < rollout.passed { return :passed }
  if position == rollout.passed { :open } else { :closed }
}

// Only the open ring can have a `hold`, and only a ring with a limit has `new_failures`.
data RingView {
  terms: format.Flat<Ring>,
  state: RingState,
  hold: Hold?,
  tally: Tally,
  new_failures: Size?,
}

data RolloutView is Json { summary: format.Flat<Summary>, rings: List<RingView> }

fn show(_: Reader, request: Request, id: Str) -> RolloutView {
  now = Clock.now()
  database.read(request, state => view(state, id, now))
}

fn view(state: State, id: Str, now: Moment) -> RolloutView {
  rollout = error.found(state.rollouts.get(id))
  surveys = state.survey(id, rollout.rings, now)
  rings = List.filled_by(rollout.rings.size, position => {
    view_ring(state, id, rollout, position, surveys[position].tally)
  })

  RolloutView { summary: format.Flat(summarize(id, rollout)), rings }
}

fn view_ring(state: State, id: Str, rollout: Rollout, position: Size, tally: Tally) -> RingView {
  terms = rollout.rings[position]
  ring_state = state_of_ring(rollout, position)
  RingView {
    terms: format.Flat(terms),
    state: ring_state,
    hold: if ring_state is :open { tally.hold() } else { none },
    tally,
    new_failures: terms.max_failures.map(
      _ => state.count_new_failures(id, rollout.round, position)
    ),
  }
}

data EntryView is Json { at: Moment, event: format.Flat<Event> }

fn list_history(_: Reader, request: Request, id: Str, wanted: Wanted) -> Listing<EntryView> {
  database.read(request, state => {
    if not state.rollouts.has(id) { fail error.not_found() }
    entries = state.history.all().under(id)
    Listing(entries.page(wanted.from, wanted.limit, (_, entry) => EntryView {
      at: entry.at,
      event: format.Flat(entry.event),
    }))
  })
}

// `accepted` is either true or left out.
data HostResult is Json {
  host: Text,
  counts_in: Name?,
  standing: Standing?,
  report: Report?,
  accepted: Bool?,
}

// `ring` is the one that a host counts in, or else that its failure belongs to.
data ResultFilter { ring: Text?, standing: Standing? }
ResultFilter is http.Query { null_is_none = false }

fn list_results(
  _: Reader,
  request: Request,
  id: Str,
  wanted: Wanted,
  only: ResultFilter,
) -> Listing<HostResult> {
  now = Clock.now()
  database.read(request, state => {
    rollout = error.found(state.rollouts.get(id))
    position_wanted = only.ring.map(name => rollout.position_of(name))
    if position_wanted == some(rollout.rings.size) {
      fail error.bad_request("the rollout has no such ring", code: "unknown_ring")
    }

    page_of_seats(state, id, wanted, (host, seat) => {
      if position_wanted is not none and seat.belongs_to() != position_wanted { return none }
      standing = rollout.standing_of(seat, now)
      if only.standing is not none and standing != only.standing { return none }
      host_result(rollout, host, seat, standing)
    })
  })
}

fn host_result(rollout: Rollout, host: Str, seat: Seat, standing: Standing?) -> HostResult {
  HostResult {
    host,
    counts_in: seat.counts_in.map(position => copy rollout.rings[position].name),
    standing,
    report: seat.report,
    accepted: if rollout.has_accepted(seat.report) { some(true) } else { none },
  }
}

data NewRollout is Json { patch: Name }

fn start(manager: ReleaseManager, request: Request, new: NewRollout) -> Response {
  database.write(request, manager.caller, (state, tx) => {
    id = promotion.start(edit state, edit tx, new.patch)
    http.json_of(201, summarize(id, state.rollouts.get(id) else panic("it has just been added")))
  })
}

data Why is Json { reason: Reason }
data Resumption is Json { reason: Reason, accept_failures: Bool = false }

fn pause(manager: ReleaseManager, request: Request, id: Str, why: Why) -> Response {
  steer(manager, request, id, :pause, why.reason)
}

fn resume(manager: ReleaseManager, request: Request, id: Str, asked: Resumption) -> Response {
  command: Command = if asked.accept_failures { :accept_and_resume } else { :resume }
  steer(manager, request, id, command, asked.reason)
}

fn withdraw(manager: ReleaseManager, request: Request, id: Str, why: Why) -> Response {
  steer(manager, request, id, :withdraw, why.reason)
}

fn steer(
  manager: ReleaseManager,
  request: Request,
  id: Str,
  command: Command,
  reason: Reason,
) -> Response {
  database.write(request, manager.caller, (state, tx) => {
    // A full disk mustn't keep a bad patch on offer.
    if command is :pause | :withdraw { tx.allow_when_full() }
    promotion.steer(edit state, tx, id, command, reason) catch OverLimit(over) {
      return refuse_over_limit(over)
    }

    http.json_of(200, summarize(id, state.rollouts.get(id) else panic("it has just been saved")))
  })
}

// This makes its own response, since an error's message can't have a ring's name in it.
fn refuse_over_limit(over: OverLimit) -> Response {
  limit = over.ring.max_failures else panic("it's over that limit")
  message =
    "the ring {over.ring.name} has new_failures {over.new_failures}, and max_failures {limit}"
  body = json.object().put("error", "over_failure_limit").put("message", message)
  http.json(409, body.finish())
}
