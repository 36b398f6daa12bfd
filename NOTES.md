# Notes

## Open questions

There are none.

## What must always hold

1. A patch never leaves a ring until the quota of that ring's hosts have run it, with success, for
   the whole soak time. It never leaves on the word of a host that hasn't been heard from since its
   soak time ended.
2. No host is offered a patch before its ring opens, or while the rollout is paused, halted or
   withdrawn.
3. A silent host counts against success, and removing or moving it can't improve the result.
4. An agent speaks only for its own host, which counts once however often it reports.
5. An auditor can read why a patch advanced or was held, and nobody can rewrite that.
6. Only administrators arrange rings and hosts, and only release managers start, pause or withdraw
   rollouts.
7. A host that falls silent before it has finished its soak never keeps a failing patch on offer.
8. Within the size limit of a request, neither bad text in a `detail` nor its length changes what a
   report does.
9. A patch never leaves a ring while a host that's in that ring counts nowhere. A host counts in
   only one ring, and its failure is counted once.
10. Once a report has put a ring over its limit and been answered, nobody is offered that patch
    until a release manager acts, whether or not that host counts.
11. No patch advances, and no rollout resumes, while a ring is left over its limit.
12. Only a release manager accepts a failure, and that never helps a ring to meet its quota.
13. Only an administrator renames a host, and a rename that's refused changes nothing.
14. A rename never ends a host's token, or makes it install or soak a patch again.

## Other rules

- A ring that was added after a rollout started can't halt that rollout. Its hosts' failures have no
  limit, and `?ring=` gets 400 for it. `?standing=failed` finds them, and they're in
  `accepted_failures`.
- Rule 10 is about a report. When a move or an enrollment puts a ring over its limit, the halt comes
  after the usual delay, and the patch is on offer until then.
- A rollout can't start while a ring has no hosts, and a patch has one rollout at a time. After a
  withdrawal it can be started again, and earlier reports don't carry over.
- The successes that a ring needs are its quota of its hosts, rounded up.
- There's no override for a ring that retired hosts keep under its quota. A release manager
  withdraws the rollout and starts another, which counts the fleet as it is then.
- Failures hold back later rings. They stop the offers within the ring that's failing only when they
  take it over its `max_failures`.
- A host that's removed or moved while it's `failed` is still a new failure of the ring that it
  counts in, or else last reported from. So is one that's enrolled again, until it succeeds.
  Accepting the failure clears it.
- A failure that an earlier release saved, from a host that counts nowhere, is in no ring and has no
  standing until it's repeated or the host begins to count. An acceptance covers it, but it isn't in
  `accepted_failures`.
- A host that brings a failure as it begins to count halts the rollout a little late. A report that
  comes in between doesn't avert the halt, whose entry may have the figure from before it. But
  there's no halt if another host has by then begun to count elsewhere, and taken its failure along.
- An accepted failure stays accepted when it moves to another ring.
- A host that's enrolled again keeps an accepted failure until its next report.
- A running rollout can't be resumed, so its failures can be accepted only by pausing it first.
- An empty `?ring=` or `?standing=` gets 400. A host that counts nowhere matches neither filter,
  unless it has failed.
- A withdrawal doesn't uninstall a patch, which is only no longer offered.
- A change to the rings doesn't reach a rollout that has started.
- A host counts in the ring that it was in when the rollout started. One that's enrolled later
  counts in the first ring that it joins before the patch has passed it, whether it's enrolled
  there, moved there or enrolled there again.
- A host that joins a ring after the patch has passed it is offered the patch. While it stays there
  it doesn't count, so its failures never take the patch back. If another host's late failure means
  that the ring has to pass again, it then counts there.
- A host that begins to count brings any report that it has made. That's judged by the soak time and
  staleness of the ring that it now counts in, so it can help the quota as well as hold the patch.
- An older release didn't count a host that had reported and was then moved. If its ring has yet to
  pass, it's counted before the patch next advances. Until then it's in no tally.
- A host that counts goes on counting in that ring when it's moved, and is offered the patch only
  when both that ring and its new one are open.
- A removed host that had finished its soak counts as `soaked` until its last success goes stale.
  One that hadn't never does, unless it's enrolled again and soaks anew.
- A host that's enrolled again under its old name is the same host to a quota. It's offered each
  patch again, and its next success starts a new soak. Its old report stands until then, so a patch
  can advance on its old success. From then until it finishes the new soak it doesn't help the
  quota, even when a late failure is judged.
- A renamed host is the same host to every rollout, and to its limit on reports. A machine that's
  enrolled under the name that it gave up is another, and has none of its reports.
- A removed host's name isn't in use, so a host can be renamed to it. The two stay apart, and each
  goes on counting where it did. The results then have that name twice, the removed host first.
  So a machine that's removed, enrolled under another name and renamed to its old one counts twice.
- A removed host's old name is the one that it had when it was removed. If several had that name,
  the one that's enrolled again is the last to have been given it. It counts where that one did,
  whichever ring it's enrolled in.
- Even a withdrawn rollout's results have a host's latest name. An entry in the history keeps the
  name that the host had then, and doesn't tell apart hosts, or people, that had one name in turn.
- A host that's renamed while a list is being read may be on two of its pages, or on none.
- A passed ring is judged again only when one of its own hosts reports a failure. That goes too for
  one that an older release passed on unconfirmed hosts.
- A ring is known by its name. One that's added after a rollout has started gets the patch once
  that rollout is complete. So a host that's moved to it is offered nothing until then, and the ring
  that it counts in goes on waiting for it. A ring that has hosts can't be dropped.
- A complete rollout stays on offer to new hosts and stragglers until it's paused or withdrawn.
- A host's first report on a rollout is refused until its ring has opened. For a host that counts,
  that's the ring that it counts in, wherever it has been moved. A host that has reported may go on
  doing so from any ring, even if it's enrolled again in one that hasn't opened. A report is
  accepted during a pause or a halt, and in a ring that a late failure has closed again, but never
  after a withdrawal.
- Reports are timed by the server's clock, and the last to arrive wins. An idempotency key has no
  effect on one. If the clock is set back, a host that then reports may have to finish its soak
  again.
- The server's clock is trusted, so a jump forward looks like downtime. Once the clock is put right,
  a report from that time stays fresh until its own date, and a soak that began then can't end
  before its date.
- Once the clock has been set back, a patch advances, halts or gets its true reason for a hold with
  a minute's extra delay at most. It needs no further report, and the server may have been stopped.
  For that, each running rollout that an earlier release saved is reviewed once after the upgrade.
- Soak time passes, and reports go stale, during a pause or a halt, and while the server is down.
- A ring is held for `soaking` only if its soaked and soaking hosts would meet the quota. So the
  hold may go back and forth with `awaiting_reports`, as hosts become `unconfirmed` and confirm.
- A promotion, a new reason for a hold, the counting of latecomers after a fall back, or a halt for
  a failure that a host brings with it comes due a little late: 1 ms, and 0.2 ms for each host in
  the fleet, so 10 s at most. Those that come due together then wait their turn, each taking about
  0.2 s with 50,000 hosts. So the last of 300 promotions came 66 s after its report.
- A latecomer that's removed before it has been counted doesn't count. Pauses, withdrawals, late
  failures and a report's halt take effect at once.
- A `stale_after_seconds` may be shorter than that delay. A success can then go stale before it's
  reviewed, so the patch doesn't advance, and the history doesn't say that the quota was ever met.
- The history has a hold when its reason changes, and not for each report. An entry that was saved
  before tallies had `unconfirmed` keeps its figures, and has 0 for it.
- No role includes another, so an administrator can't steer a rollout without issuing a release
  manager's token. Every person may read everything but the list of people.
- A token can be ended, and a rollout paused or withdrawn, even when the disk is full. The room
  that's kept is for those, so a report then gets 507, even a failure, and halts nothing. A rename
  gets 507 too. If something else keeps filling that disk, the room runs out, and a pause gets 507.
- A removed person's name can be given to someone else, who doesn't inherit their idempotency keys.
  If there are very many, that takes some seconds.
- A name has up to 253 letters, digits or `._+-`, and begins with a letter or a digit. A host's is
  in lower case.
- The limits are 100 rings, 50,000 hosts, 10,000 people, 100,000 patches, 5,000 rollouts that aren't
  withdrawn, 365 days for a soak or until a report is stale, and 600 reports a minute from a host.
  An artifact has up to 2,000 bytes, and a reason 1,000.
- A failure counts toward a host's 600 reports like any other, and gets 429 beyond them.
- Callers aren't limited further, and no rollout, result or history is ever removed.
