// Pages of hosts, in the order of their names. A table has them in the order of their ids, which
// differs only for those that have an alias, so the two orders are merged.
import codec
import json { Json }
import server/store
import ./gate { Seat }
import ./names { HostId }
import ./paging { Listing, PageSize, Wanted }
import ./state { Host, State }

// `to_item` is given each host with its name, and returns none to leave it out.
pub fn page_of_hosts<T: Owned>(
  state: State,
  wanted: Wanted,
  to_item: fn(Str, Host) -> T?,
) -> Listing<T> {
  draft = Draft<T> { limit: wanted.limit, end: Cursor("hosts", wanted.from) }
  hosts = state.hosts.all().after(draft.end.name)
  merge(state, draft, hosts, key => key, host_id => state.hosts.get(host_id), to_item)
}

// The same for the seats of one rollout.
pub fn page_of_seats<T: Owned>(
  state: State,
  id: Str,
  wanted: Wanted,
  to_item: fn(Str, Seat) -> T?,
) -> Listing<T> {
  draft = Draft<T> { limit: wanted.limit, end: Cursor(id, wanted.from) }
  seats = state.seats.all().under(id).after((id, draft.end.name))
  merge(state, draft, seats, key => key.1, host_id => state.seats.get((id, host_id)), to_item)
}

// How far a list has been read. A host that has no alias has a rank of 0.
data Cursor is Json { list: Text, name: Text = "", rank: Int = 0 }

// As with the store's own cursors, anything but a `next` from the same list gets the first page.
fn Cursor.new(list: Str, from: Str) -> Cursor {
  if codec.from_base64(from) is some(bytes)
      and json.try_decode<Cursor>(bytes.utf8_lossy()) is some(cursor)
      and cursor.list == list {
    return cursor
  }

  Cursor { list }
}

// A page that's being filled.
type Draft<T: Owned> { limit: PageSize, end: Cursor, items: List<T> = [], has_more: Bool = false }

fn Draft.add(edit self, name: Str, rank: Int, take found: T?) {
  item = take found else return
  if @items.size == @limit {
    @has_more = true
    return
  }

  @items.push(item)
  (@end.name, @end.rank) = (name, rank)
}

// `rows` are those whose ids come after the draft's end, and `row_of` finds any host's.
fn merge<K: store.SavedKey, V: Copy + Owned, In: store.Place<V>, T: Owned>(
  state: State,
  take draft: Draft<T>,
  take rows: store.Iter<K, V, In>,
  id_in: fn(K) -> HostId,
  row_of: fn(HostId) -> V?,
  to_item: fn(Str, V) -> T?,
) -> Listing<T> {
  var aliases = state.aliases.all_by(it => it.name).after((draft.end.name, draft.end.rank))
  var next_row = rows.next(), next_alias = aliases.next()
  while not draft.has_more {
    if next_row is some(row)
        and (next_alias is none
          or next_alias is some(alias) and id_in(row.key()) <= alias.walk_key().0) {
      host_id = id_in(row.key())
      if not state.aliases.has(host_id) { draft.add(host_id, 0, to_item(host_id, row.value())) }
      next_row = rows.next()
    } else {
      alias = next_alias else break
      (name, rank) = alias.walk_key()
      if row_of(alias.key()) is some(row) { draft.add(name, rank, to_item(name, row)) }
      next_alias = aliases.next()
    }
  }

  next = if draft.has_more { codec.base64_url(json.encode(draft.end)) } else { none }
  Listing { items: take draft.items, next }
}
