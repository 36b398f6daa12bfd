# Reviews

## 2027-01-07, at ff83326

I found two bugs, which both need a large installation. Neither loses data or moves a patch early.

### What I tried

All of it was against the built server.

- 60 random runs of 250 steps, compared after each step with a model written from README.md and
  NOTES.md. They mixed enrollments, renames, moves, removals, reports, limits, acceptances and
  kills, with soaks of 0, and read lists in pages of 1 to 4. They all agreed. A timed soak also
  carried on through a swap of two names and a kill.
- Each route as each role and as a stranger, repeated idempotency keys, odd bodies, names and
  cursors, 64 callers racing for one name, and 64 failures racing over one limit.
- 15 kills during reports, which lost none that had been answered. A second server on the same data,
  data behind a link, and each file of a small store halved or deleted. The server either gave the
  same answers or refused to start.
- 25,000 late failures among 50,000 hosts, 5,000 rollouts of 2,000 hosts, 300 rollouts of 50,000,
  and 500,000 short-lived hosts in one rollout.
- I didn't try a full disk, or a clock that jumps.

### Bugs

**1. A rollout that has counted about 490,000 hosts can never be shown again.**

- Input: the rings `test` and `vdi`, each with a soak of 0 and a quota of 100, and 45,000 silent
  hosts in `vdi`. Start a rollout, and let it reach `vdi`. Then, 450,000 times, enroll a host there
  under a new name, have it report success with a 500-byte detail, and remove it. Ask for
  `GET /rollouts/:id`. A pool of 5,000 desktops that are rebuilt daily under new names gets there in
  90 days, if the rollout is left in its last ring.
- Right: 200, with each ring's tally. The fleet never has over 50,000 hosts, and NOTES.md says that
  callers aren't limited further.
- Seen: 200 with 466,620 hosts counted in `vdi`, and with 491,620 a 507 `over_memory`, "ask for less
  at a time", though this route has no pages. It's the same after a withdrawal and a restart. The
  results and the history can still be read.

**2. Promotions are later than NOTES.md allows when many come due together.** It's only seconds.

- Input: one host in `test` and 2,000 in `fleet`, with soaks of 0, and 600 rollouts. The first host
  reports success on each, one after another.
- Right: each advances within 0.4 s of its report, which is "1 ms, and 0.2 ms for each host".
- Seen: the last advanced 2.1 s after its report, or 4.1 s when there were 5,000 rollouts in all.
  With 50,000 hosts and 300 rollouts it took 12.2 s, where 10 s is allowed.

### For the owner to decide

README.md or NOTES.md allows each of these, but it could hurt. I saw them all. Soaks are 0, and
quotas 100 unless one is given.

1. **Should the failures of hosts that join a passed ring stop a patch?** A rollout completed with
   `max_failures` 0, and then 20 new hosts all failed. It stayed `running` with `failed` 0,
   `?standing=failed` was empty, and the next new host was told to `install`. Only the unfiltered
   results show those failures.
2. **Should a report be refused for bad text in its `detail`?** A failure whose detail has a Latin-1
   byte, or `\udc80`, as Python's `surrogateescape` gives for one, gets 400 and isn't saved.
   Installers print such bytes, and a long detail is cut so that its failure is heard.
3. **Should a failure get 429?** After a burst of over 600 successes, the same host's failure did,
   and the next ring was still offered the patch.
4. **Should a rebuilt host's old success help a quota?** a1 succeeded, was removed and was enrolled
   again. It was told to `install`, but stood as `soaked`, and the patch advanced on that.
5. **Should one machine be able to count twice?** With a quota of 60, a1 succeeded and a2 stayed
   silent. a1 was removed, enrolled as tmp, renamed to a1, and succeeded again. The patch advanced
   on 2 of 3, both named a1. Enrolled as a1, it would have been 1 of 2.
6. **Should a host that's enrolled again take another machine's place?** a1 (`test`) was removed.
   f1 (`fleet`) was renamed to a1, and removed. When a1 was enrolled in `test` again, it counted in
   `fleet`. It was offered nothing, its report got 409, and `test` went on waiting for it.
7. **Should renaming a ring stall its rollouts?** That takes a new ring and a move of its hosts.
   Once a1 was moved from the open `test` to a new first ring, it was offered nothing, and `test`
   went on waiting for it. Nothing warns the administrator.
8. **Should the history tell apart those who had one name?** After a1 took a patch back, it was
   renamed to b1 and f1 to a1. The `fell_back` entry then seemed to blame a host that had never
   reported. Two people who were each `rita` in turn are both `person:rita`.
