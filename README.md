# Patch Ring Promoter

An HTTP service that moves software patches through rings, which are widening groups of machines.

- **A patch advances** when its ring's quota of hosts have each run it for the soak time. A silent
  host counts against the quota, even after it's removed.
- **Soaking starts** for each host at its first report of success. A failure starts it again.
- **Soaking is finished** only by a success that arrives the full soak time later, or more. With a
  soak of 0, the first is enough. A host whose time is up, but which hasn't reported since, is
  `unconfirmed`, and counts against the quota like a silent one.
- **A success goes stale** when its host hasn't repeated it for the ring's `stale_after_seconds`, a
  day by default. It then counts against the quota until it's repeated.
- **A late failure** takes the patch back to a ring that had passed, if too few of that ring's hosts
  have finished their soak and haven't failed since. Only those are in the history's `succeeded`.
  Later rings close, and each has to pass again, with any hosts that have joined it since. Age alone
  never undoes a pass.
- **A host counts in one ring,** for good. One that's set up in a ring that has passed counts once
  it's moved to a ring that hasn't, and its report goes with it.
- **A renamed host is the same host,** with its ring, its token and its reports, so its agent
  carries on. If it takes the name of a removed host that still counts, the results have both.
- **A host is asked to `confirm`** its success while the patch is in its ring, and after that until
  it has finished its soak.
- **A rollout halts** when any ring has more new failures than its `max_failures`. Those are the
  failures that belong to it, less any that have been accepted. A halted rollout is like a paused
  one, and never resumes by itself.
- **A failure belongs to one ring,** which is the one that its host counts in. If the host counts
  nowhere, it's the one that the host was in when it last reported. Such a failure is in no tally,
  and never takes a patch back. Either kind stands until its host succeeds, even if it's removed.
- **A resumption is refused** with `over_failure_limit` while a ring is over its limit, unless it
  has `"accept_failures": true`. That accepts every failure that stands, and changes no tally or
  quota. A host's failures are new again once it has succeeded or been enrolled again.

NOTES.md has the finer points, and any open questions.

## Running it

    stet release
    export ADMIN=$(openssl rand -hex 24)
    ADMIN_TOKENS=ada:$ADMIN out/main &

`ADMIN_TOKENS` has a `name:token` pair for each administrator, with commas between them. The server
listens on `HOST` and `PORT` (127.0.0.1:8080), and keeps its data in `DATA` (data/). It speaks plain
HTTP, so put it behind a proxy that has TLS, and list its names in `HOSTS`.

- **Keep its clock right.** The server trusts it, so a clock that jumps forward can end a soak
  early. Once it's set back, rollouts catch up within a minute more than the usual delay.
- **The data only grows.** No rollout, result or history is ever removed, so watch the free space.
  On a full disk, reports get 507, so failures can't halt a rollout.
- **Give the data a disk of its own.** Room is kept for pauses and withdrawals, but something else
  that fills the disk, such as a log, can take it. They then get 507, and the patch stays on offer.
- **Promotions come a little late.** One is due 1 ms after its report, and 0.2 ms more for each host
  in the fleet, which makes 10 s for 50,000. Those that come due together then wait their turn. With
  that many hosts, the last of 300 took 66 s.
- **Keep `stale_after_seconds` well above that delay.** Otherwise successes go stale before they're
  reviewed, and the patch never advances.
- **Moving hosts to a newly added ring stalls their rollouts.** A rollout keeps the rings that it
  started with, so it offers those hosts nothing until it's complete, and still waits for them. That
  goes for renaming a ring too. Move them back, or withdraw the rollout and start another.
- **A rollout slows as it counts more hosts,** and those that were removed stay counted. Showing it
  takes about a second for each million, and so does a review, while other changes wait. Time is
  the only limit: a request gets 30 seconds, and may get 429 if many long ones are under way. So
  replace a rollout that has come to count several million.

This takes a patch through a ring of one host:

    call() { curl -s -H "authorization: Bearer $1" -X "$2" "127.0.0.1:8080$3" ${4:+--json "$4"}; }
    field() { sed "s/.*\"$1\":\"\([^\"]*\)\".*/\1/"; }

    call $ADMIN PUT /rings '{"rings":[{"name":"test","soak_seconds":2,"quota_percent":100}]}'
    AGENT=$(call $ADMIN POST /hosts '{"name":"lab-1","ring":"test"}' | field token)
    RITA=$(call $ADMIN POST /people '{"name":"rita","role":"release_manager"}' | field token)

    call $RITA POST /patches '{"name":"KB1","artifact":"https://mirror.example/kb1.deb"}'
    ID=$(call $RITA POST /rollouts '{"patch":"KB1"}' | field id)

    call $AGENT GET /agent/offers
    call $AGENT PUT /agent/reports/$ID '{"outcome":"succeeded"}'
    sleep 3
    call $AGENT PUT /agent/reports/$ID '{"outcome":"succeeded"}'
    sleep 1
    call $RITA GET /rollouts/$ID/history

## Routes

Send a token as `authorization: Bearer TOKEN`. A new token is shown once, and only its hash is kept.

| Who | Route | Body, or what it gives |
|-|-|-|
| Administrator | `PUT /rings` | `rings`, in order, each with `name`, `soak_seconds`, `quota_percent` and optionally `stale_after_seconds` and `max_failures` (0 to 50,000) |
| | `POST /hosts` | `name`, `ring`. Gives the agent's `token` |
| | `PUT /hosts/:name/name` | `name`, the new one, which gets 409 with `name_taken` if another host has it. Gives the `name` and `ring` |
| | `PUT /hosts/:name/ring` | `ring` |
| | `POST /hosts/:name/token` | Gives a new `token`, and ends the old one |
| | `POST /people` | `name`, and `role`, which is `release_manager` or `auditor`. Gives a `token` |
| | `GET /people`, `DELETE /people/:name`, `DELETE /hosts/:name` | |
| Release manager | `POST /patches` | `name`, and `artifact`, a text that's passed on to agents |
| | `POST /rollouts` | `patch` |
| | `POST /rollouts/:id/pause`, `/resume`, `/withdraw` | `reason`, and for a resumption optionally `accept_failures` |
| Auditor, or either of those | `GET /rings`, `/hosts`, `/patches`, `/rollouts` | |
| | `GET /rollouts/:id` | Each ring's terms and tally, its `new_failures` if it has a limit, and what the open one is held for |
| | `GET /rollouts/:id/history` | Each start, hold, advance, fall back, halt, pause, resumption and withdrawal, and why |
| | `GET /rollouts/:id/results` | Each host's standing and latest report, and `accepted` if that's an accepted failure. Takes `?standing=`, and `?ring=` for the ring that a host counts in or that its failure belongs to |
| Agent | `GET /agent/offers` | Each patch to `install`, to `retry` after a failure, or to `confirm` by reporting again |
| | `PUT /agent/reports/:id` | `outcome`, which is `succeeded` or `failed`, and optionally `detail`. The id is the offer's `rollout` |
| Anyone | `GET /healthz` | |

A rollout is `running`, `paused`, `halted` or `withdrawn`. A host's standing is `silent`, `failed`,
`stale`, `soaking`, `unconfirmed` or `soaked`, and a tally counts each. A host that counts nowhere
has no `counts_in`, and no standing unless it's `failed`. A ring is held for `soaking`,
`awaiting_reports` or `too_many_failures`. A list other than the rings is
`{"items": […], "next": …}`, and takes `?limit=` and `?from=`, which is the previous page's `next`.
A refusal is `{"error": CODE, "message": …}`.

## Writing an agent

- **A report's body may have up to 65,536 bytes,** counting JSON's escapes. A larger one gets 413
  and isn't saved, so shorten an installer's output to fit.
- **Bad text in `detail` is replaced.** Bytes that aren't valid UTF-8, and an escape for half a
  surrogate pair, become U+FFFD before it's cut. Quotes, backslashes and control characters still
  need JSON's escapes.
- **Any other bad body gets 400,** and isn't saved, even if it's a failure. That includes one with
  an unknown member, such as `exit_code`, and one that begins with a byte order mark.
- **`detail` is cut** to its first 500 bytes, or just under if that would split a character, and
  nothing is added to it. The results and the history show what was kept, so put what matters first.
  A `detail` of `null` is an empty one.
- **A report that gets 429 or 507 must be sent again.** Those mean too many reports, and a full
  disk. It wasn't saved, so the host's previous report still stands.

## What's proved, and what's tested

The proofs assume that the store works as it says. They're about each new change, and not about what
an earlier release saved.

Quotas and late failures go by the hosts that count in a ring. A new host in a ring that has passed
doesn't count there while that pass stands. If a host is removed, or enrolled again, its last report
stands until it makes another.

Two jobs run in the background. A *review* advances a patch, or records why it's held. A *recount*
counts the hosts that joined a ring late, and checks the limits. A recount is also asked for when the
clock is found to have been set back.

**Proved for every route and job, and checked again before each change is saved:**

- A patch advances one ring at a time, only while it's running, and only if that ring's quota of
  hosts have finished their soak, and haven't failed or gone stale since.
- A rollout starts with the rings as they're arranged. Its soak times, quotas and limits never
  change, and a host that's counted in a ring never stops counting there. A withdrawn rollout never
  moves or resumes.
- A host's report is changed only by a request that's signed in as that host's agent, and is never
  backdated. None is saved after a withdrawal. A first report waits for the ring that the host
  counts in to open, or for the one that it's in if it counts nowhere.
- When a host has been enrolled again, its next success starts a new soak.
- Saving a host's new name changes no host's token, ring or reports, nor where any host counts, nor
  any rollout.
- A failure that leaves a passed ring short of finished soaks takes the patch back to that ring, in
  the same change, and nothing else takes a patch back.
- Each failure that's reported belongs to the ring that its host counts in, or else to the one that
  the host is then in.
- A report after which a ring is found to be over its limit halts the rollout in the same change,
  and so does a recount. No patch advances, and no rollout resumes, while one is found to be over.
- Only a resumption accepts failures. A failure stays accepted until its host succeeds, or is
  enrolled again and reports. An accepted failure never counts as a success.
- Each start, advance, fall back, halt, pause, resumption and withdrawal adds an entry of that kind
  to the history, and no entry is ever changed or removed.
- Each entry is about a step that has just been taken, and has its time. If a person took the step,
  it names them. An advance or a hold has the ring's terms and its tally at that time, and a hold
  has the reason that this tally gives. A fall back names the host that failed, a halt has a ring
  that was over its limit, and an acceptance has the number of new failures.

**Finding a ring that's over its limit is only tested. So is counting the hosts for a late failure
or a limit,** which gives the figures in their entries too. The checks above find and count in the
same way as the code, so they wouldn't catch a mistake there. What's proved is that the lists which
are counted have just the hosts that have finished their soak, and just the failures that belong to
that ring.

**Proved for every route and job, and not checked as it runs:**

- A start counts every host, as a silent one, in the ring that it's in. A host that's enrolled or
  moved is counted, with any report that it has made, in each rollout that has yet to pass its ring,
  unless it already counts there. No host begins to count in a ring that it isn't in, or that stands
  passed.
- A patch never leaves a ring while a host that's in it counts nowhere, whatever an earlier release
  saved. Each fall back schedules a recount, which ends only when no ring that has to pass again has
  such a host.
- While a rollout is running and isn't complete, a review is scheduled by its start, a resumption,
  an advance, a fall back, and each report from the open ring.
- When an enrollment or a move makes a host count in the open ring, a recount is scheduled if the
  host brings a report or could change the reason for a hold. In any ring that has a limit, one is
  scheduled if it brings a failure.
- Those jobs are scheduled within 1 ms, and 0.2 ms for each host, and no request puts one off or
  cancels it. That they run on time isn't proved, and they can be a minute late, or more, when
  hundreds come due together.

**Proved of the function that decides it.** That the routes and jobs pass it the right things, and
send or save its answer, is only tested.

- An offer is made only while the rollout is running, and both the ring that the host is in and any
  that it counts in are open. It has that rollout's patch and artifact. Once that's allowed, a host
  is told to `install` until it reports, to `retry` after a failure, and to `confirm` as the top of
  this page says.
- Until a withdrawal, an enrolled host's report is saved, with its outcome and what was kept of its
  detail, whenever its ring has opened or it has reported before. A repeated success carries on its
  soak. The refusals under "Writing an agent" still apply.
- A review that doesn't halt the rollout advances the patch whenever the quota and the soak time are
  met, and otherwise gives an entry whenever the reason for the hold is new. It schedules the next
  review for when a host's standing will change.
- A tally has each of the ring's hosts in one count, by its standing. A host that has never reported
  doesn't help a patch through, nor does one that hasn't been heard from since its soak time ended.

**Checked before each change is saved, and tested:**

- Only an administrator changes the rings, hosts, hosts' names and people.
- Only a release manager adds a patch, accepts a failure, or starts, pauses, resumes or withdraws a
  rollout. A patch never changes.
- Each host is in a ring, and has a name that no other enrolled host has.

**Only tested:**

- Signing in, who may read what, and that a token can be ended.
- That a valid start, enrollment, rename, pause, resumption or withdrawal is accepted.
- That a resumption accepts failures only when it's asked to, and that the history has the `reason`
  that a release manager gave.
- That a scheduled review or recount is run, that a recount goes on to review the rollout, that a
  review halts for a failure that it counts, and that a report doesn't avert a halt that's on its
  way.
- That a rollout catches up once the clock has been set back.
- Which host a name leads to, and which name a host is shown by. So it's only tested that a host
  which is enrolled again counts once, and is offered each patch again.
- That a renamed host's agent carries on, and that a refused rename changes nothing.
- How a detail is mended and cut, and that neither bad text nor its length changes anything else.
- What the routes show of the saved data, with or without a filter.
- That withdrawn rollouts don't slow a poll, and that showing or reviewing a rollout takes no more
  memory as it counts more hosts.

The tests compare the server with a plain model, run it through races, crashes and disk faults, and
open data that the first release saved. They take the built program to 50,000 hosts, even if they
all fail or are all renamed, and separately to 5,000 rollouts. They time those hosts' polls after
4,000 withdrawals. slow/ has scripts that are run by hand, one of which has a rollout count a
million hosts.
