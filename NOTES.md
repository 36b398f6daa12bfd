# Notes

## Open questions

The brief leaves these open. Each says what the program does until the owner decides otherwise.

- **What if a ring can never meet its quota, because too many of its hosts were retired?** They go
  on counting against it, so it stays held. There's no override: a release manager withdraws the
  rollout and starts another, which counts the fleet as it is then.
- **Should failures stop the offers within the ring that's failing?** They don't. They hold back
  later rings, and a release manager can pause the rollout.
- **Should withdrawing a patch uninstall it?** It doesn't. The patch is only no longer offered.
- **Should a change to the rings reach rollouts that have started?** It doesn't, so lowering a
  quota can't push a held patch through. Raising one doesn't slow a patch down either.

## What must always hold

1. A patch never leaves a ring until the quota of that ring's hosts have run it, with success, for
   the whole soak time.
2. No host is offered a patch before its ring opens, or while the rollout is paused or withdrawn.
3. A silent host counts against success, and removing or moving it can't improve the result.
4. An agent speaks only for its own host, which counts once however often it reports.
5. An auditor can read why a patch advanced or was held, and nobody can rewrite that.
6. Only administrators arrange rings and hosts, and only release managers start, pause or withdraw
   rollouts.
