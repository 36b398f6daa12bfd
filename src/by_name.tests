import ./names { HostName }

// Some of these begin with another.
const pool: List<Text> = ["a", "a+", "aa", "b", "c", "c.d"]

type Pick = Int where 0 <= it <= 5
type SmallPage = Int where 1 <= it <= 3

// Reads the seats of a rollout that count, each as its host's name and its ring's position.
fn read_page(state: State, from: Str, limit: PageSize, id: Str = "r") -> Listing<(Text, Size)> {
  page_of_seats(state, id, Wanted { from, limit }, (name, seat) => {
    seat.counts_in.map(position => ("{name}", position))
  })
}

test "the pages have each wanted row once, by its host's name and then by when it was given that" (
  seated: List<(Pick, Bool)>,
  renames: List<(Pick, Pick)>,
  limit: SmallPage,
) {
  var state = State {}
  for (host, counts) in seated {
    state.seats.put(("r", pool[host]), Seat { counts_in: if counts { Size(host) } else { none } })
  }

  var places = List.filled_by(pool.size, host => (copy pool[host], 0, Size(host)))
  for i, (host, name) in renames {
    state.give_name(pool[host], HostName(pool[name]))
    state.seats.put(("r2", pool[host]), Seat { counts_in: 0 })
    places[host] = (pool[name], i + 1, Size(host))
  }

  expected = places.sorted()
    .filter(place => state.seats.get(("r", pool[place.2]))?.counts_in is not none)
    .map(place => (place.0, place.2))
  var from = "", done = 0
  loop {
    listing = read_page(state, from, limit)
    expect listing.items == expected[done..].first_items(limit)
    done += listing.items.size
    expect (listing.next is none) == (done == expected.size)
    from = listing.next else break
  }
}

test "anything but a cursor from the same list gets the first page" {
  var state = State {}
  for id in ["r", "r2"] {
    for name in pool { state.seats.put((id, name), Seat { counts_in: 0 }) }
  }

  other = read_page(state, "", 1, id: "r2").next else panic("there are more")
  for from in [other[..], "!", "bgHQ32ErMQ"] { expect read_page(state, from, 1).items[0].0 == "a" }
}

test "a made-up cursor may have any name and rank, even a name that's too long for a key" (
  name: Text,
  rank: Int,
  is_long: Bool,
) {
  var state = State {}
  for host in pool { state.seats.put(("r", host), Seat { counts_in: 0 }) }
  state.give_name("a", "z")
  cursor = Cursor {
    list: "r",
    name: "y{name}" + "x".repeat(if is_long { 40_000 } else { 0 }),
    rank,
  }

  expect read_page(state, codec.base64_url(json.encode(cursor)), 3).items.map(item => copy item.0)
    == ["z"]
}
