// The routes by which an administrator gives tokens to release managers and auditors.
import codec
import error
import json { Json }
import server/auth
import server/http { Request, Response }
import server/verbs { Verbs }
import ./access { Admin }
import ./names { Name }
import ./paging { Listing, Wanted }
import ./state { database, person_id, Person, PersonRole }

pub fn add_routes(edit router: http.Router<Text>) {
  router.read("GET /people", list)
  router.write("POST /people", add)
  router.write("DELETE /people/:name", remove)
}

const max_people = 10_000

data Member is Json { name: Name, role: PersonRole }

fn list(_: Admin, request: Request, wanted: Wanted) -> Listing<Member> {
  database.read(request, state => {
    Listing(state.people.all()
      .page(wanted.from, wanted.limit, (name, person) => { Member { name, role: person.role } }))
  })
}

fn add(admin: Admin, request: Request, new: Member) -> Response {
  token = auth.new_token()
  database.write(request, admin.caller, (state, _) => {
    if state.people.has(new.name) { fail error.conflict(code: "name_taken") }
    if state.people.size() >= max_people { fail error.conflict(code: "too_many_people") }
    state.people.insert(new.name, Person { role: new.role, token_hash: codec.hex(token.hash) })
    http.json_of(201, new).with_token("token", token)
  })
}

fn remove(admin: Admin, request: Request, name: Name) -> Response {
  database.write(request, admin.caller, (state, tx) => {
    if not state.people.has(name) { fail error.not_found() }
    state.people.remove(name)

    // Whoever is given this name next mustn't be sent these stored responses.
    while tx.remove_idempotency_keys(person_id(name)) {}
    http.empty(204)
  })
}
