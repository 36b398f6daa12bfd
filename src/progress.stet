// A rollout, and how far it has come.
import ./gate { Ring }
import ./names { Name }

pub type Status = running | paused | withdrawn

// `rings` is a copy from when it started, so later edits can't change what it has to meet.
//
// `passed` counts the rings that the patch has left behind, so it's also the position of the ring
// that it's in. Once it has passed them all, it's complete.
pub data Rollout { patch: Name, rings: List<Ring>, status: Status = :running, passed: Size = 0 }
  where passed <= rings.size

pub fn Rollout.is_complete(self) -> Bool { @passed == @rings.size }
