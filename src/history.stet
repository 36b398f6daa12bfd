// What an auditor reads: each thing that happened to a rollout, with the facts that it rested on.
import json { Json }
import server/store
import ./gate { Hold, Ring, Tally }

// `by` is the release manager's id.
pub data Started { by: Text }

// `ring` is the one that the patch left.
pub data Advanced { ring: Ring, tally: Tally }

pub data Held { because: Hold, ring: Ring, tally: Tally }

// A failure on `host`, as it was then named, left `ring`, which had passed, with fewer successes
// than it needs. `succeeded` counts the hosts that had finished their soak, and hadn't failed
// since.
pub data FellBack { ring: Ring, host: Text, detail: Text, succeeded: Int, needed: Int }

// `ring` is the earliest that had more new failures than its limit.
pub data OverLimit { ring: Ring, position: Size = 0, new_failures: Size }
pub OverLimit is Json { skip position }
pub OverLimit is store.Row

pub type Reason = Text where not it.is_blank() and it.size <= 1_000, "must be 1 to 1,000 bytes"

// Only a resumption that accepted failures has their number. It leaves out those that had been
// accepted already.
pub data Decision { by: Text, reason: Reason, accepted_failures: Size? = none }

pub type Event =
  | started(Started)
  | advanced(Advanced)
  | held(Held)
  | fell_back(FellBack)
  | paused(Decision)
  | resumed(Decision)
  | withdrawn(Decision)
  | halted(OverLimit)

pub Event is Json { tag = :member("event") }

pub data Entry { at: Moment, event: Event }
