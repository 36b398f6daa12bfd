# Patch Ring Promoter

This HTTP service helps an IT department to try a software patch on a few machines before it reaches
all of them. The machines, or *hosts*, are put in ordered groups called *rings*, which widen from a
few test hosts to the whole fleet. A *rollout* offers one patch to the first ring, and opens each
next ring only when enough hosts have run the patch for long enough, and say that it works.

The service installs nothing itself. A program on each host, its *agent*, asks what to install and
reports how it went. *Administrators* arrange the rings and enroll the hosts, *release managers*
start, pause, resume and withdraw rollouts, and *auditors* read why each patch moved on or was held.

## Trying it

You need `stet`, `curl` and `openssl`, and port 8080 has to be free. Paste all of this into a shell
in the project's folder. It builds the server, takes a patch through a ring of one host, and stops
the server again.

    stet build
    ADMIN=$(openssl rand -hex 24)
    ADMIN_TOKENS=ada:$ADMIN DATA=$(mktemp -d) PORT=8080 tmp/main >/dev/null 2>&1 &
    SERVER=$!
    URL=http://127.0.0.1:8080
    curl -s --retry 10 --retry-connrefused -o /dev/null $URL/healthz

    get() { curl -s -w '\n' -H "authorization: Bearer $1" "$URL$2"; }
    send() { curl -s -w '\n' -H "authorization: Bearer $1" -X "$2" "$URL$3" --json "$4"; }
    field() { sed "s/.*\"$1\":\"\([^\"]*\)\".*/\1/"; }

    send $ADMIN PUT /rings '{"rings":[{"name":"test","soak_seconds":2,"quota_percent":100}]}'
    AGENT=$(send $ADMIN POST /hosts '{"name":"lab-1","ring":"test"}' | field token)
    RITA=$(send $ADMIN POST /people '{"name":"rita","role":"release_manager"}' | field token)

    send $RITA POST /patches '{"name":"KB1","artifact":"https://mirror.example/kb1.deb"}'
    ID=$(send $RITA POST /rollouts '{"patch":"KB1"}' | field id)

    get $AGENT /agent/offers
    send $AGENT PUT /agent/reports/$ID '{"outcome":"succeeded"}'
    sleep 3
    send $AGENT PUT /agent/reports/$ID '{"outcome":"succeeded"}'
    sleep 1
    get $RITA /rollouts/$ID/history
    kill $SERVER

The administrator makes a ring, enrolls the host lab-1 and gives a token to Rita, who starts the
rollout. The host's agent is told to `install` the patch. It reports success, and does so again once
the ring's two seconds have passed. The last reply is the rollout's *history*, which has an entry
for each step and the reason for it. It ends with an `advanced` event, since the ring has passed.

## How a rollout works

**Passing a ring.** Each ring has a *soak time*, which is how long a host must run the patch, and a
*quota*, which is the share of its hosts that must do so, rounded up. When the quota is met, the
ring *passes* and the patch *advances* to the next. Until then the patch is *held*. A rollout is
*complete* when every ring has passed.

A host's soak starts at its first report of success, and starts again after a failure. It's finished
only by a success that arrives the full soak time later, or more, so a patch that kills its hosts
doesn't pass. With a soak time of 0, the first success is enough. A host's *standing* says how far
it has come, and a ring's *tally* counts its hosts by standing. Only `soaked` helps the quota.

| Standing | What it means |
|-|-|
| `silent` | The host hasn't reported. |
| `failed` | Its latest report is a failure. |
| `soaking` | It has succeeded, and its soak time isn't up yet. |
| `unconfirmed` | Its soak time is up, but it hasn't reported since then. |
| `soaked` | It has finished its soak. |
| `stale` | It hasn't repeated its success for the ring's `stale_after_seconds`, which is a day by default. Its success counts again once it's repeated. |

**Who counts.** A host *counts* in the ring whose quota it's part of. That's the one that it was in
when the rollout started, or for a new host, the first that it joins before the patch has passed it.
It goes on counting there even if it's moved or removed, so removing a silent host doesn't help a
patch through. A renamed host is the same host, with its ring, its token and its reports.

A new host in a ring that has passed gets the patch, but counts nowhere. It begins to count, with
any report that it has made, if it's moved to a ring that hasn't passed, or if its own has to pass
again.

**Falling back.** A failure in a ring that has passed is a *late failure*. If too few of that ring's
hosts have then finished their soak and not failed since, the patch *falls back* to that ring. The
history gives their number as `succeeded`. Later rings close, and each has to pass again. Age alone
never undoes a pass.

**Halting.** A ring may have a *limit* on failures, which is its `max_failures`. A failure *belongs*
to the ring that its host counts in, or else to the one that the host last reported from. It stands
until that host succeeds, even if the host is removed. A failure from a host that counts nowhere is
in no tally, and never takes a patch back.

A failure is *new* until a release manager *accepts* it. When a ring has more new failures than its
limit, the rollout *halts*. Like a paused rollout, it's then offered to nobody, and it never resumes
by itself. While a ring is over its limit, a resumption is refused with `over_failure_limit`, unless
it has `"accept_failures": true`. That accepts every failure that stands, and changes no tally or
quota. A host's next failure is new again once it has succeeded, or has been removed and enrolled
again.

**Timing.** Pauses, withdrawals, fall backs and a halt that a report causes take effect at once. Two
background jobs do the rest. A *review* advances a patch, or records why it's held. A *checkup*
counts the hosts that joined a ring which has to pass again, checks the limits, and goes on to a
review. Each comes due after *the usual delay*, which is 1 ms, and 0.2 ms more for each host in the
fleet. That makes 10 s for 50,000 hosts.

NOTES.md has the finer points.

## Running it for real

`stet release` proves and tests the program, and writes the server to out/main. Start that with
`ADMIN_TOKENS`, which has a `name:token` pair for each administrator, with commas between them. The
server listens on `HOST` and `PORT` (127.0.0.1:8080), and keeps its data in `DATA` (data/). It
speaks plain HTTP, so put it behind a proxy that has TLS, and list its names in `HOSTS`.

- **Keep its clock right.** The server trusts it, so a clock that jumps forward can end a soak
  early. Once it's set back, rollouts catch up within a minute more than the usual delay.
- **The data only grows.** No rollout, result or history is ever removed, so watch the free space.
  On a full disk, reports get 507, so failures can't halt a rollout.
- **Give the data a disk of its own.** Room is kept for pauses and withdrawals, but something else
  that fills the disk, such as a log, can take it. They then get 507, and the patch stays on offer.
- **Patches advance a little late.** After the usual delay, jobs that come due together wait their
  turn, and each takes about 0.2 s with 50,000 hosts. The last of 300 came 66 s after its report.
- **Keep `stale_after_seconds` well above that delay.** Otherwise successes go stale before they're
  reviewed, and the patch never advances.
- **Moving hosts to a newly added ring stalls their rollouts.** A rollout keeps the rings that it
  started with, so it offers those hosts nothing until it's complete, and still waits for them. That
  goes for renaming a ring too. Move them back, or withdraw the rollout and start another.
- **A rollout slows as it counts more hosts,** and those that were removed stay counted. Showing it
  takes about a second for each million, and so does a review, while other changes wait. Time is
  the only limit: a request gets 30 seconds, and may get 429 if many long ones are under way. So
  replace a rollout that has come to count several million.

## Routes

Send a token as `authorization: Bearer TOKEN`. A new token is shown once, and only its hash is kept.

| Who | Route | Body, or what it gives |
|-|-|-|
| Administrator | `PUT /rings` | `rings`, in order, each with `name`, `soak_seconds`, `quota_percent` and optionally `stale_after_seconds` and `max_failures` (0 to 50,000) |
| | `POST /hosts` | `name`, `ring`. Gives the agent's `token` |
| | `PUT /hosts/:name/name` | `name`, the new one, which gets 409 with `name_taken` if another host has it. Gives the `name` and `ring` |
| | `PUT /hosts/:name/ring` | `ring` |
| | `POST /hosts/:name/token` | Gives a new `token`, and ends the old one |
| | `POST /people` | `name`, and `role`, which is `release_manager` or `auditor`. Gives a `token` |
| | `GET /people`, `DELETE /people/:name`, `DELETE /hosts/:name` | |
| Release manager | `POST /patches` | `name`, and `artifact`, a text that's passed on to agents |
| | `POST /rollouts` | `patch` |
| | `POST /rollouts/:id/pause`, `/resume`, `/withdraw` | `reason`, and for a resumption optionally `accept_failures` |
| Auditor, or either of those | `GET /rings`, `/hosts`, `/patches`, `/rollouts` | |
| | `GET /rollouts/:id` | Each ring's terms and tally, its `new_failures` if it has a limit, and what the open one is held for |
| | `GET /rollouts/:id/history` | Each start, hold, advance, fall back, halt, pause, resumption and withdrawal, and why |
| | `GET /rollouts/:id/results` | Each host's standing and latest report, and `accepted` if that's an accepted failure. Takes `?standing=`, and `?ring=` for the ring that a host counts in or that its failure belongs to |
| Agent | `GET /agent/offers` | Each patch to `install`, to `retry` after a failure, or to `confirm` by reporting again |
| | `PUT /agent/reports/:id` | `outcome`, which is `succeeded` or `failed`, and optionally `detail`. The id is the offer's `rollout` |
| Anyone | `GET /healthz` | |

A rollout is `running`, `paused`, `halted` or `withdrawn`. A ring is held for `soaking`,
`awaiting_reports` or `too_many_failures`. In the results, a host that counts nowhere has no
`counts_in`, and no standing unless it's `failed`.

A list other than the rings is `{"items": […], "next": …}`. It takes `?from=`, which is the previous
page's `next`, and `?limit=`, which is 1 to 1,000, and 100 by default. A refusal is
`{"error": CODE, "message": …}`.

## Writing an agent

An agent asks for its offers from time to time, and reports on each. It's told to `install` a patch
until it reports, and to `retry` after a failure. If its host counts, it's asked to `confirm` its
success by reporting it again. That goes on while the patch is in the ring that the host counts in,
and after that until the host has finished its soak.

- **A report's body may have up to 65,536 bytes,** counting JSON's escapes. A larger one gets 413
  and isn't saved, so shorten an installer's output to fit.
- **Bad text in `detail` is replaced.** Bytes that aren't valid UTF-8, and an escape for half a
  surrogate pair, become U+FFFD before it's cut. Quotes, backslashes and control characters still
  need JSON's escapes.
- **Any other bad body gets 400,** and isn't saved, even if it's a failure. That includes one with
  an unknown member, such as `exit_code`, and one that begins with a byte order mark.
- **`detail` is cut** to its first 500 bytes, or just under if that would split a character, and
  nothing is added to it. The results and the history show what was kept, so put what matters first.
  A `detail` of `null` is an empty one.
- **A report that gets 429 or 507 must be sent again.** Those mean too many reports, and a full
  disk. It wasn't saved, so the host's previous report still stands.

## What's proved, and what's tested

The central rules are proved, which means that the compiler has shown them for every input. No
patch leaves a ring before its soak time and quota are met, a silent host never helps it, and an
agent speaks only for its own host. Signing in, what the routes show, and that the jobs run on time
are only tested. The lists below say just where each proof stops.

The proofs assume that the store, which is the library that saves the data, works as it says.
They're about each new change, and not about what an earlier release saved. Quotas and late failures
go by the hosts that count in a ring. If a host is removed, or enrolled again, its last report
stands until it makes another.

**Proved for every route and job, and checked again before each change is saved:**

- A patch advances one ring at a time, only while it's running, and only if that ring's quota of
  hosts have finished their soak, and haven't failed or gone stale since.
- A rollout starts with the rings as they're arranged. Its soak times, quotas and limits never
  change, and a host that's counted in a ring never stops counting there. A withdrawn rollout never
  moves or resumes.
- A host's report is changed only by a request that's signed in as that host's agent, and is never
  backdated. None is saved after a withdrawal. A first report waits for the ring that the host
  counts in to open, or for the one that it's in if it counts nowhere.
- When a host has been enrolled again, its next success starts a new soak.
- Saving a host's new name changes no host's token, ring or reports, nor where any host counts, nor
  any rollout.
- A failure that leaves a passed ring short of finished soaks takes the patch back to that ring, in
  the same change, and nothing else takes a patch back.
- Each failure that's reported belongs to the ring that its host counts in, or else to the one that
  the host is then in.
- A report after which a ring is found to be over its limit halts the rollout in the same change,
  and so does a checkup. No patch advances, and no rollout resumes, while one is found to be over.
- Only a resumption accepts failures. A failure stays accepted until its host succeeds, or is
  enrolled again and reports. An accepted failure never counts as a success.
- Each start, advance, fall back, halt, pause, resumption and withdrawal adds an entry of that kind
  to the history, and no entry is ever changed or removed.
- Each entry is about a step that has just been taken, and has its time. If a person took the step,
  it names them. An advance or a hold has the ring's terms and its tally at that time, and a hold
  has the reason that this tally gives. A fall back names the host that failed, a halt has a ring
  that was over its limit, and an acceptance has the number of new failures.

**Finding a ring that's over its limit is only tested. So is counting the hosts for a late failure
or a limit,** which gives the figures in their entries too. The checks above find and count in the
same way as the code, so they wouldn't catch a mistake there. What's proved is that the lists which
are counted have just the hosts that have finished their soak, and just the failures that belong to
that ring.

**Proved for every route and job, and not checked as it runs:**

- A start counts every host, as a silent one, in the ring that it's in. A host that's enrolled or
  moved is counted, with any report that it has made, in each rollout that has yet to pass its ring,
  unless it already counts there. No host begins to count in a ring that it isn't in, or that stands
  passed.
- A patch never leaves a ring while a host that's in it counts nowhere, whatever an earlier release
  saved. Each fall back schedules a checkup, which ends only when no ring that has to pass again has
  such a host.
- While a rollout is running and isn't complete, a review is scheduled by its start, a resumption,
  an advance, a fall back, and each report from the open ring.
- When an enrollment or a move makes a host count in the open ring, a checkup is scheduled if the
  host brings a report or could change the reason for a hold. In any ring that has a limit, one is
  scheduled if it brings a failure.
- Those jobs are scheduled within the usual delay, and no request puts one off or cancels it. That
  they run on time isn't proved, and they can be a minute late, or more, when hundreds come due
  together.

**Proved of the function that decides it.** That the routes and jobs pass it the right things, and
send or save its answer, is only tested.

- An offer is made only while the rollout is running, and both the ring that the host is in and any
  that it counts in are open. It has that rollout's patch and artifact. Once that's allowed, a host
  is told to `install` until it reports, to `retry` after a failure, and to `confirm` as "Writing an
  agent" says.
- Until a withdrawal, an enrolled host's report is saved, with its outcome and what was kept of its
  detail, whenever its ring has opened or it has reported before. A repeated success carries on its
  soak. The refusals under "Writing an agent" still apply.
- A review that doesn't halt the rollout advances the patch whenever the quota and the soak time are
  met, and otherwise gives an entry whenever the reason for the hold is new.
- A review or a checkup that leaves a rollout running, and not complete, schedules another if time
  alone will change the standing of a host in the open ring. That's due by the first such change, or
  within the usual delay.
- A tally has each of the ring's hosts in one count, by its standing. A host that has never reported
  doesn't help a patch through, nor does one that hasn't been heard from since its soak time ended.

**Checked before each change is saved, and tested:**

- Only an administrator changes the rings, hosts, hosts' names and people.
- Only a release manager adds a patch, accepts a failure, or starts, pauses, resumes or withdraws a
  rollout. A patch never changes.
- Each host is in a ring, and has a name that no other enrolled host has.

**Only tested:**

- Signing in, who may read what, and that a token can be ended.
- That a valid start, enrollment, rename, pause, resumption or withdrawal is accepted.
- That a resumption accepts failures only when it's asked to, and that the history has the `reason`
  that a release manager gave.
- That a scheduled review or checkup is run, that a checkup goes on to review the rollout, that a
  review halts for a failure that it counts, and that a report doesn't avert a halt that's on its
  way.
- That a rollout catches up once the clock has been set back.
- Which host a name leads to, and which name a host is shown by. So it's only tested that a host
  which is enrolled again counts once, and is offered each patch again.
- That a renamed host's agent carries on, and that a refused rename changes nothing.
- How a detail is mended and cut, and that neither bad text nor its length changes anything else.
- What the routes show of the saved data, with or without a filter.
- That withdrawn rollouts don't slow a poll, and that showing or reviewing a rollout takes no more
  memory as it counts more hosts.

The tests compare the server with a plain model, run it through races, crashes and disk faults, and
open data that the first release saved. They take the built program to 50,000 hosts, even if they
all fail or are all renamed, and separately to 5,000 rollouts. They time those hosts' polls after
4,000 withdrawals. slow/README.md lists the scripts that are run by hand, one of which has a
rollout count a million hosts.
