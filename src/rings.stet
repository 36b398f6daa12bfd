// The routes for the rings, which are set as one ordered list.
import error
import json { Json }
import server/http { Request, Response }
import server/verbs { Verbs }
import ./access { Admin, Reader }
import ./gate { Ring }
import ./state { database }

pub fn add_routes(edit router: http.Router<Text>) {
  router.read("GET /rings", show)

  // allow(mass-assignment): an administrator sets every field of a ring.
  router.write("PUT /rings", arrange)
}

const max_rings = 100

type RingList = List<Ring> where it.size <= max_rings
data Arrangement is Json { rings: RingList }

fn show(_: Reader, request: Request) -> Arrangement {
  database.read(request, state => Arrangement { rings: state.rings.all().values() })
}

fn arrange(admin: Admin, request: Request, wanted: Arrangement) -> Response {
  names = Set.of(wanted.rings.map(ring => ring.name))
  error.check(names.size == wanted.rings.size, "two rings have one name", code: "duplicate_ring")

  database.write(request, admin.caller, (state, _) => {
    for (position, ring) in state.rings.all().to_list() {
      if not names.has(ring.name) and state.hosts.count_by(it => it.ring, ring.name) > 0 {
        fail error.conflict("a ring that has hosts can't be left out", code: "ring_in_use")
      }

      state.rings.remove(position)
    }

    for position, ring in wanted.rings { state.rings.put(position, ring) }
    http.json_of(200, wanted)
  })
}
