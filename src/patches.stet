// The routes for the patches. One never changes, so every ring runs the same thing.
import error
import json { Json }
import server/http { Request, Response }
import server/verbs { Verbs }
import ./access { Reader, ReleaseManager }
import ./names { Name }
import ./paging { Listing, Wanted }
import ./state { database, Artifact, Patch }

pub fn add_routes(edit router: http.Router<Text>) {
  router.read("GET /patches", list)
  router.write("POST /patches", add)
}

const max_patches = 100_000

data NamedPatch is Json { name: Name, artifact: Artifact }

fn list(_: Reader, request: Request, wanted: Wanted) -> Listing<NamedPatch> {
  database.read(request, state => {
    Listing(state.patches.all().page(wanted.from, wanted.limit, (name, patch) => {
      NamedPatch { name, artifact: patch.artifact }
    }))
  })
}

fn add(manager: ReleaseManager, request: Request, new: NamedPatch) -> Response {
  database.write(request, manager.caller, (state, _) => {
    if state.patches.has(new.name) { fail error.conflict(code: "name_taken") }
    if state.patches.size() >= max_patches { fail error.conflict(code: "too_many_patches") }
    state.patches.insert(new.name, Patch { artifact: new.artifact })
    http.json_of(201, new)
  })
}
