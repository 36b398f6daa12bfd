// The routes by which an administrator gives tokens to release managers and auditors.
import codec
import error
import json { Json }
import server/auth
import server/http { Request, Response }
import server/verbs { Verbs }
import ./access { Admin }
import ./names { Name }
import ./paging { Listing, Wanted }
import ./state { database, person_id, Person, PersonRole }

pub fn add_routes(edit router: http.Router<Text>) {
  router.read("GET /people", list)
  router.write("DELETE /people/:name", remove)

  // `forget_last_holder` can take many seconds. A request may use 40 times its `cpu` in all.
  router.with(http.Options { cpu: 2s, time_limit: 2m }, group => group.write("POST /people", add))
}

const max_people = 10_000

data Member is Json { name: Name, role: PersonRole }

fn list(_: Admin, request: Request, wanted: Wanted) -> Listing<Member> {
  database.read(request, state => {
    Listing(state.people.all()
      .page(wanted.from, wanted.limit, (name, person) => { Member { name, role: person.role } }))
  })
}

fn add(admin: Admin, request: Request, new: Member) -> Response {
  forget_last_holder(admin, new.name)
  token = auth.new_token()
  database.write(request, admin.caller, (state, tx) => {
    // If a name still has keys, its holder was removed only after this request began.
    is_taken = state.people.has(new.name) or tx.remove_idempotency_keys(person_id(new.name))
    if is_taken { fail error.conflict(code: "name_taken") }
    if state.people.size() >= max_people { fail error.conflict(code: "too_many_people") }
    state.people.insert(new.name, Person { role: new.role, token_hash: codec.hex(token.hash) })
    http.json_of(201, new).with_token("token", token)
  })
}

// Whoever is given a name mustn't be sent the responses that were stored for its last holder. There
// may be more of those than one change has time to remove.
fn forget_last_holder(admin: Admin, name: Name) {
  loop {
    has_removed_some = database.change(admin.caller, (state, tx) => {
      not state.people.has(name) and tx.remove_idempotency_keys(person_id(name))
    })

    if not has_removed_some { return }
  }
}

fn remove(admin: Admin, request: Request, name: Name) -> Response {
  database.write(request, admin.caller, (state, _) => {
    if not state.people.has(name) { fail error.not_found() }
    state.people.remove(name)
    http.empty(204)
  })
}
