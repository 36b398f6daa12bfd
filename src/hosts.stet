// The routes for the hosts. Each is in one ring, and has one token, which its agent signs in with.
import codec
import error
import json { Json }
import server/auth
import server/http { Request, Response }
import server/verbs { Verbs }
import ./access { Admin, Reader }
import ./by_name { page_of_hosts }
import ./names { HostId, HostName, Name }
import ./paging { Listing, Wanted }
import ./seating { seat_arrival }
import ./state { database, Host, State }

pub fn add_routes(edit router: http.Router<Text>) {
  router.read("GET /hosts", list)
  router.write("POST /hosts", enroll)
  router.write("PUT /hosts/:name/name", rename)
  router.write("PUT /hosts/:name/ring", move)
  router.write("POST /hosts/:name/token", replace_token)
  router.write("DELETE /hosts/:name", remove)
}

const max_hosts = 50_000

data Placement is Json { name: HostName, ring: Name }

fn list(_: Reader, request: Request, wanted: Wanted) -> Listing<Placement> {
  database.read(request, state => {
    page_of_hosts(state, wanted, (name, host) => Placement {
      name: HostName(name),
      ring: host.ring,
    })
  })
}

fn check_ring(state: State, ring: Name) {
  if not state.has_ring(ring) { fail error.conflict(code: "unknown_ring") }
}

fn enroll(admin: Admin, request: Request, new: Placement) -> Response {
  token = auth.new_token()
  database.write(request, admin.caller, (state, tx) => {
    check_ring(state, new.ring)
    if state.host_named(new.name) is not none { fail error.conflict(code: "name_taken") }
    if state.hosts.size() >= max_hosts { fail error.conflict(code: "too_many_hosts") }
    state.last_enrollment += 1
    host_id = id_for_enrollment(edit state, new.name)
    state.hosts.insert(host_id, Host {
      ring: new.ring,
      token_hash: codec.hex(token.hash),
      enrolled_at: tx.now,
      enrollment: state.last_enrollment,
    })

    seat_arrival(edit state, host_id, new.ring, tx.now)
    http.json_of(201, new).with_token("token", token)
  })
}

// A host that's enrolled again gets its old id, and so its seats. But a renamed host has kept its
// id, so the next to have its name gets one that's made from the enrollment's number.
fn id_for_enrollment(edit state: State, name: HostName) -> HostId {
  if state.id_for(name) is some(host_id) { return host_id }
  unused = "#{state.last_enrollment}"
  state.give_name(unused, name)
  unused
}

data NewName is Json { name: HostName }

fn rename(admin: Admin, request: Request, name: HostName, to: NewName) -> Response {
  database.write(request, admin.caller, (state, _) => {
    (host_id, host) = error.found(state.host_named(name))
    if to.name != name {
      if state.host_named(to.name) is not none { fail error.conflict(code: "name_taken") }
      state.give_name(host_id, to.name)
    }

    http.json_of(200, Placement { name: to.name, ring: host.ring })
  })
}

data Destination is Json { ring: Name }

fn move(admin: Admin, request: Request, name: HostName, to: Destination) -> Response {
  database.write(request, admin.caller, (state, tx) => {
    (host_id, host) = error.found(state.host_named(name))
    check_ring(state, to.ring)
    state.hosts.put(host_id, Host { ..host, ring: to.ring })
    seat_arrival(edit state, host_id, to.ring, tx.now)
    http.json_of(200, Placement { name, ring: to.ring })
  })
}

fn replace_token(admin: Admin, request: Request, name: HostName) -> Response {
  token = auth.new_token()
  database.write(request, admin.caller, (state, tx) => {
    // A full disk mustn't keep a stolen token working.
    tx.allow_when_full()
    (host_id, host) = error.found(state.host_named(name))
    state.hosts.put(host_id, Host { ..host, token_hash: codec.hex(token.hash) })
    http.json_of(200, Placement { name, ring: host.ring }).with_token("token", token)
  })
}

fn remove(admin: Admin, request: Request, name: HostName) -> Response {
  database.write(request, admin.caller, (state, _) => {
    (host_id, _) = error.found(state.host_named(name))
    state.hosts.remove(host_id)
    http.empty(204)
  })
}
