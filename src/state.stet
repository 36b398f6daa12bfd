// The stored data, and the rules that every change to it has to follow.
import json { Json }
import server/saved_state { Tx }
import server/store
import ./names { Name }

// `code` is the role's number in the server library. No role includes another.
pub table Role    | code: Int {
  agent           | 1
  auditor         | 2
  release_manager | 3
  admin           | 4
}

const year_seconds = 365 * 86_400

pub type SoakSeconds = Int where 0 <= it <= year_seconds
pub type FreshSeconds = Int where 1 <= it <= year_seconds
pub type Percent = Int where 1 <= it <= 100

pub data Ring is Json {
  name: Name,
  soak_seconds: SoakSeconds,
  quota_percent: Percent,
  stale_after_seconds: FreshSeconds = 86_400,
}

pub data RingIndexes { name: store.Index<Text> }

RingIndexes is store.Indexes<Int, Ring> {
  fn add_keys(edit self, _position: Int, ring: Ring) { @name.add_unique(ring.name) }
}

pub type State {
  pub rings: store.Table<Int, Ring, store.InMemory, RingIndexes> = store.Table(),  // by position
}

pub State is store.Tables

pub const database = saved_state.Database<State>.new()

pub State is saved_state.Stored {
  fn rules(before: State, after: State, edit tx: Tx) {
    State { rings } = after

    is_admin = tx.role == Role.admin.code
    tx.guard_rule(
      "only an administrator arranges rings",
      rings.all_changes(before.rings, (_, _, _) => is_admin),
    )
  }
}
