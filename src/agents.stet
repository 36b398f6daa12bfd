// The routes for agents. None says which host it's for, since that only ever comes from the token.
import json { Json }
import server/http { Request, Response }
import server/rate
import server/rules
import server/verbs { Verbs }
import ./access { Agent }
import ./gate { cut_detail, Outcome }
import ./names { HostId, Name }
import ./paging { Listing, Wanted }
import ./progress { Action, Rollout }
import ./promotion
import ./state { database, host_of, own_report, Artifact, State }

pub fn add_routes(edit router: http.Router<Text>) {
  router.read("GET /agent/offers", list_offers)
  router.write("PUT /agent/reports/:id", report)
}

data Offer is Json {
  rollout: Text,
  patch: Name,
  artifact: Artifact,
  action: Action,
  stale_after_seconds: Int?,  // for as long as the rollout is waiting on this host's ring
}

fn list_offers(agent: Agent, request: Request, wanted: Wanted) -> Listing<Offer> {
  database.read(request, state => {
    running = state.rollouts.all_by(it => it.running_id)
    Listing(running.page(wanted.from, wanted.limit, (id, rollout) => {
      offer(state, agent.host_id, id, rollout)
    }))
  })
}

spec fn may_offer(state: State, host_id: HostId, id: Str, rollout: Rollout) -> Bool {
  state.hosts.row(host_id) is some(host)
    and progress.is_offered_to(rollout, host.ring, state.seats.row((id, host_id)))
}

fn offer(state: State, host_id: HostId, id: Str, rollout: Rollout) -> Offer? {
  // Nothing limits how many rollouts are withdrawn, so a poll mustn't even look at those.
  require rollout.status is not :withdrawn

  claim if result is some(made) {
    may_offer(state, host_id, id, rollout)
      and made.rollout == id
      and made.patch == rollout.patch
      and state.patches.row(rollout.patch)?.artifact == some(made.artifact)
  }

  // Once that's allowed, a host is told to install the patch until it reports, and to retry it
  // after a failure.
  claim if may_offer(state, host_id, id, rollout) {
    outcome = own_report(state, id, host_id)?.outcome
    (result?.action == some(:install)) == (outcome is none)
      and (result?.action == some(:retry)) == (outcome == some(:failed))
  }

  host = try state.hosts.get(host_id)
  seat = state.seats.get((id, host_id)).map(found => host.without_earlier_report(found))
  action = try rollout.action_for(host.ring, seat)
  patch = state.patches.get(rollout.patch) else panic("a patch is never removed")
  Offer {
    rollout: id,
    patch: rollout.patch,
    artifact: patch.artifact,
    action,
    stale_after_seconds: if rollout.waits_on(seat) {
      rollout.rings[rollout.passed].stale_after_seconds
    } else {
      none
    },
  }
}

const report_rate = rate.Rate { name: "reports", n: 600, per: 1m }

data NewReport is Json { outcome: Outcome, detail: Text? = none }

// Reads a report whose bytes that aren't UTF-8, and halves of surrogate pairs, have been replaced
// with U+FFFD. That can only mend a detail, so it's none if anything else is wrong.
fn read_mended(body: [u8]) -> NewReport? {
  text = body.utf8_lossy()

  // `make_strict` replaces the halves, but it would drop comments and a byte order mark too.
  if json.find_error(text, from_request: true) is not none { return none }
  json.decode_strict<NewReport>(json.make_strict(text, :null)) catch _ { none }
}

fn report(
  agent: Agent,
  request: Request,
  id: Str,
  body: http.Body,
  as_sent: http.Later<NewReport>,
) -> Response {
  new = as_sent.read() catch refusal { read_mended(body.bytes) else fail refusal }
  rate.enforce(report_rate, agent.host_id)
  detail = cut_detail(new.detail else "")

  // A repeated report has to be saved again, since that's what keeps it fresh.
  author = rules.caller(agent.caller).ignore_idempotency_key()
  database.write(request, author, (state, tx) => {
    host_id = host_of(tx.user_id) else panic("an agent's id names its host")
    promotion.record(edit state, tx, id, host_id, new.outcome, detail)
    http.empty(204)
  })
}
