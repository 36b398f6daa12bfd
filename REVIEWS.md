# Reviews

## 2027-01-07, at ff83326

I found two bugs, which both need a large installation. Neither loses data or moves a patch early.

### What I tried

All of it was against the built server.

- 60 random runs of 250 steps, compared after each step with a model written from README.md and
  NOTES.md. They mixed enrollments, renames, moves, removals, reports, limits, acceptances and
  kills, with soaks of 0, and read lists in pages of 1 to 4. They all agreed. A timed soak also
  carried on through a swap of two names and a kill.
- Each route as each role and as a stranger, repeated idempotency keys, odd bodies, names and
  cursors, 64 callers racing for one name, and 64 failures racing over one limit.
- 15 kills during reports, which lost none that had been answered. A second server on the same data,
  data behind a link, and each file of a small store halved or deleted. The server either gave the
  same answers or refused to start.
- 25,000 late failures among 50,000 hosts, 5,000 rollouts of 2,000 hosts, 300 rollouts of 50,000,
  and 500,000 short-lived hosts in one rollout.
- I didn't try a full disk, or a clock that jumps.

### Bugs

**1. A rollout that has counted about 490,000 hosts can never be shown again.**

- Input: the rings `test` and `vdi`, each with a soak of 0 and a quota of 100, and 45,000 silent
  hosts in `vdi`. Start a rollout, and let it reach `vdi`. Then, 450,000 times, enroll a host there
  under a new name, have it report success with a 500-byte detail, and remove it. Ask for
  `GET /rollouts/:id`. A pool of 5,000 desktops that are rebuilt daily under new names gets there in
  90 days, if the rollout is left in its last ring.
- Right: 200, with each ring's tally. The fleet never has over 50,000 hosts, and NOTES.md says that
  callers aren't limited further.
- Seen: 200 with 466,620 hosts counted in `vdi`, and with 491,620 a 507 `over_memory`, "ask for less
  at a time", though this route has no pages. It's the same after a withdrawal and a restart. The
  results and the history can still be read.

**2. Promotions are later than NOTES.md allows when many come due together.** It's only seconds.

- Input: one host in `test` and 2,000 in `fleet`, with soaks of 0, and 600 rollouts. The first host
  reports success on each, one after another.
- Right: each advances within 0.4 s of its report, which is "1 ms, and 0.2 ms for each host".
- Seen: the last advanced 2.1 s after its report, or 4.1 s when there were 5,000 rollouts in all.
  With 50,000 hosts and 300 rollouts it took 12.2 s, where 10 s is allowed.

### For the owner to decide

README.md or NOTES.md allows each of these, but it could hurt. I saw them all. Soaks are 0, and
quotas 100 unless one is given.

1. **Should the failures of hosts that join a passed ring stop a patch?** A rollout completed with
   `max_failures` 0, and then 20 new hosts all failed. It stayed `running` with `failed` 0,
   `?standing=failed` was empty, and the next new host was told to `install`. Only the unfiltered
   results show those failures.
2. **Should a report be refused for bad text in its `detail`?** A failure whose detail has a Latin-1
   byte, or `\udc80`, as Python's `surrogateescape` gives for one, gets 400 and isn't saved.
   Installers print such bytes, and a long detail is cut so that its failure is heard.
3. **Should a failure get 429?** After a burst of over 600 successes, the same host's failure did,
   and the next ring was still offered the patch.
4. **Should a rebuilt host's old success help a quota?** a1 succeeded, was removed and was enrolled
   again. It was told to `install`, but stood as `soaked`, and the patch advanced on that.
5. **Should one machine be able to count twice?** With a quota of 60, a1 succeeded and a2 stayed
   silent. a1 was removed, enrolled as tmp, renamed to a1, and succeeded again. The patch advanced
   on 2 of 3, both named a1. Enrolled as a1, it would have been 1 of 2.
6. **Should a host that's enrolled again take another machine's place?** a1 (`test`) was removed.
   f1 (`fleet`) was renamed to a1, and removed. When a1 was enrolled in `test` again, it counted in
   `fleet`. It was offered nothing, its report got 409, and `test` went on waiting for it.
7. **Should renaming a ring stall its rollouts?** That takes a new ring and a move of its hosts.
   Once a1 was moved from the open `test` to a new first ring, it was offered nothing, and `test`
   went on waiting for it. Nothing warns the administrator.
8. **Should the history tell apart those who had one name?** After a1 took a patch back, it was
   renamed to b1 and f1 to a1. The `fell_back` entry then seemed to blame a host that had never
   reported. Two people who were each `rita` in turn are both `person:rita`.

## 2027-01-07, second review, at 85e6a55

The code is the same as above, so those bugs and questions stand. I found two more bugs, and that
the second one above can last longer than it says. None loses data or moves a patch early.

### What I tried

All of it was against a release build, on four cores. A tracer shifted the server's clock, and
capped the size of its data, so the full disk wasn't a real one.

- 16 random runs of 400 steps, against a model with soaks, stale reports, clocks that jump forward,
  and rings that are rearranged midway. They all agreed. With jumps back as well, 17 of 24 runs met
  bug 2. I ran 16 of the 24 again without comparing the history's holds, and the rest agreed.
- A full disk. Reports and renames got 507, while 300 pauses, 290 withdrawals and 5,000 new tokens
  went through. The server restarted there, and the patch went on once there was room.
- Data from acc18b8, 709b547 and 1e6e24c, each killed with 20,000 hosts and 25 rollouts. It read the
  same after the upgrade, and a late failure and an acceptance had the right figures. Each older
  release then refused to open it.
- Pauses and failures during over 1,000 reports a second, with 50,000 hosts and 300 rollouts. Each
  was answered within 0.4 s.
- 200,000 hosts that were renamed and removed, and 20,000 bad tokens from the agents' address.
- A rollout with 595,000 hosts counted. It can't be shown, as above, but it still advanced.

### Bugs

**1. Every withdrawn rollout slows every agent's poll, for good.**

- Input: start and withdraw 4,000 rollouts while the fleet has two hosts. Grow it to 50,000, start
  one rollout, and have each agent call `GET /agent/offers` once, 48 at a time. A withdrawal is the
  only way to retire a patch, so 15 patches a week get there in five years.
- Right: about the 2 s that it takes without those rollouts, since none can ever be offered.
  NOTES.md limits only the rollouts that aren't withdrawn, so their number only grows.
- Seen: 162 s, so the server can't keep up with that fleet polling every two minutes. With 90,000
  withdrawn rollouts and just 21 hosts, one poll took 0.55 s to say that there was nothing to
  install. Of 400 polls, 48 at a time, 59 then got 429, 503 or 504.

**2. After the clock is set back, a patch that has met its quota can stay held.** The next report
from the open ring mends it.

- Input: a1 in `test`, with a soak of 2 and a quota of 100, and f1 in `fleet`. a1 succeeds, the
  rollout is paused, and a1 succeeds again 3 s later. The clock jumps two days forward, the rollout
  is resumed, and 2 s later the clock is put right.
- Right: the patch advances, since its soak time and quota are met, and NOTES.md allows it to be
  only a little late.
- Seen: `GET /rollouts/:id` had `test` open, with 1 of 1 `soaked` and no hold. The history ended
  with a hold for `awaiting_reports`, and f1 was offered nothing. The patch was still held 30 s
  later, and after a restart. In the random runs too, the history went on giving `awaiting_reports`
  after a jump back, when the reason had become `soaking`.

**More on the first review's bug 2: promotions can be over a minute late.**

- Input: one host in `test`, with a soak of 0, and 49,999 in `fleet`. Start 300 rollouts, and wait
  40 s. The first host then reports success on 299 of them, and the server has no other work.
- Right: each advances within 10 s of its report.
- Seen: the last advanced 94 s after its report.

### For the owner to decide

I saw each of these. The numbers go on from the first review's.

9. **Should a ring's `stale_after_seconds` be allowed to be shorter than a promotion's delay?** With
   50,000 hosts and a value of 5, a ring's only host succeeded three times, 15 s apart. Each time
   the quota showed as met, but the patch never advanced, and the history didn't mention it.
10. **Should README.md say that the data needs a disk of its own?** NOTES.md says that a pause works
    on a full disk. When something else took each byte that was freed, as a growing log would, 53
    pauses worked and the next 147 got 507. Those patches stayed on offer.
11. **Should a report be refused for a member that the server doesn't know, or a byte order mark?**
    `{"outcome":"failed","exit_code":3}` got 400, as did a failure that began with a UTF-8 mark,
    which some Windows tools write. As in question 2, the failure goes unheard.
