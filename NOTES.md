# Notes

README.md has the main rules, and explains the terms that are used here.

## What must always hold

1. A patch never leaves a ring until the quota of that ring's hosts have run it, with success, for
   the whole soak time. It never leaves on the word of a host that hasn't been heard from since its
   soak time ended.
2. No host is offered a patch before its ring opens, or while the rollout is paused, halted or
   withdrawn.
3. A silent host counts against success, and removing or moving it can't improve the result.
4. An agent speaks only for its own host, which counts once however often it reports.
5. An auditor can read why a patch advanced or was held, and nobody can rewrite that.
6. Only administrators arrange rings and hosts, and only release managers start, pause or withdraw
   rollouts.
7. A host that falls silent before it has finished its soak never keeps a failing patch on offer.
8. Within the size limit of a request, neither bad text in a `detail` nor its length changes what a
   report does.
9. A patch never leaves a ring while a host that's in that ring counts nowhere. A host counts in
   only one ring, and its failure is counted once.
10. Once a report has put a ring over its limit and been answered, nobody is offered that patch
    until a release manager acts, whether or not that host counts.
11. No patch advances, and no rollout resumes, while a ring is left over its limit.
12. Only a release manager accepts a failure, and that never helps a ring to meet its quota.
13. Only an administrator renames a host, and a rename that's refused changes nothing.
14. A rename never ends a host's token, or makes it install or soak a patch again.

## Other rules

### Rollouts and rings

- A rollout can't start while a ring has no hosts, and a patch has one rollout at a time. Rollouts
  are listed newest first.
- A complete rollout stays on offer until it's paused, halted or withdrawn. A withdrawal doesn't
  uninstall the patch, which can then be started again, with none of the earlier reports.
- There's no override for a ring that retired hosts keep under its quota. A release manager
  withdraws the rollout and starts another, which counts the fleet as it is then.
- A ring is known by its name, and one that has hosts can't be dropped.
- A ring that was added after a rollout started gets the patch once that rollout is complete, and
  can't halt it. `?ring=` gets 400 for that ring, as an empty filter does. Its hosts' failures are
  found by `?standing=failed`, and are in `accepted_failures`.
- A ring is held for `soaking` only if its soaked and soaking hosts would meet the quota, so the
  reason may go back and forth with `awaiting_reports`. The history has a hold each time that the
  reason changes, and not for each report.

### Reports

- A host that has reported may go on doing so from any ring, even one that's closed, and during a
  pause or a halt. The last report to arrive wins, and an idempotency key has no effect on it.
- An offer has `stale_after_seconds` only while the patch is in the ring that its host counts in.
- Soak time passes, and reports go stale, during a pause or a halt, and while the server is down.

### Hosts that move, leave or come back

- A host that begins to count has its report judged by that ring's soak time and staleness, so it
  can help the quota as well as hold the patch. One that's removed before a checkup has counted it
  doesn't count.
- A removed host's success ages like any other. If it had finished its soak, it's `soaked` until
  that goes stale, and otherwise it never is.
- A host that's enrolled again under its old name is the same host to a quota, and counts where it
  did, whichever ring it's enrolled in. It's offered each patch again. Its old report stands until
  its next, so a patch can advance on its old success, and an accepted failure stays accepted. From
  its next report until it has finished a new soak, it doesn't help the quota, even when a late
  failure is judged.

### Names

- A name has up to 253 letters, digits or `._+-`, and begins with a letter or a digit. A host's is
  in lower case.
- A renamed host keeps its limit on reports. A machine that's enrolled under the name that it gave
  up is another host, and has none of its reports.
- A host can be renamed to a removed host's name. Each goes on counting where it did, and the
  results have that name twice, the removed host first. So a machine that's removed, enrolled under
  another name and renamed to its old one counts twice.
- A removed host's old name is the one that it had when it was removed. If several had that name,
  the one that's enrolled again is the last to have been given it.
- The results have a host's latest name, even after a withdrawal, so one that's renamed while a list
  is being read may be on two of its pages, or on none. An entry in the history keeps the name that
  the host had then, and doesn't tell apart hosts, or people, that had one name in turn.
- A removed person's name can be given to someone else, who doesn't inherit their idempotency keys.
  If there are very many, that takes some seconds.

### Failures

- Failures stop the offers within their own ring only when they take it over its limit.
- Rule 10 is about a report. When a move or an enrollment puts a ring over its limit, the halt comes
  after the usual delay. A report that comes in between doesn't avert the halt, whose entry may have
  the figure from before it. But there's no halt if another host has by then begun to count
  elsewhere, and taken its failure along.
- A running rollout can't be resumed, so its failures can be accepted only by pausing it first. An
  accepted failure stays accepted when it moves to another ring.
- A host that counts nowhere matches neither `?ring=` nor `?standing=`, unless it has failed.

### Time

- A jump forward of the clock looks like downtime. Once the clock is set back, a report from the
  later time stays fresh until its own date, and a soak that began then can't end before its date. A
  host that reports may have to finish its soak again. Rollouts catch up with no further report,
  even if the server was stopped at the time.
- If a success goes stale before it's reviewed, the history doesn't say that the quota was ever met.

### Access and limits

- No role includes another, so an administrator can't steer a rollout without issuing a release
  manager's token.
- A token can be ended even when the disk is full, but a rename then gets 507.
- The limits are 100 rings, 50,000 hosts, 10,000 people, 100,000 patches, 5,000 rollouts that aren't
  withdrawn, 365 days for a soak or until a report is stale, and 600 reports a minute from a host,
  failures included. An artifact has 1 to 2,000 bytes, and a reason 1 to 1,000. Callers aren't
  limited further.

### Data from earlier releases

- An earlier release's failure, from a host that counts nowhere, is in no ring and has no standing
  until it's repeated or the host begins to count. An acceptance covers it, but it isn't in
  `accepted_failures`.
- An earlier release didn't count a host that had reported and was then moved. If its ring has yet
  to pass, it's counted before the patch next advances. Until then it's in no tally.
- A ring that an earlier release passed on unconfirmed hosts is judged again, like any other, only
  when one of its own hosts reports a failure. That release's entries in the history keep their
  figures, and have 0 for `unconfirmed`.
- A running rollout from a release that didn't watch the clock is reviewed once after the upgrade.
