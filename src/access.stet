// Signing in, and the kinds of caller that a route can ask for.
import codec
import error
import server/auth
import server/config
import server/http { SignedIn }
import server/verbs { NoDatabase }
import ./names { HostId }
import ./state { database, host_of, Role }

pub fn sign_in(admins: config.Tokens, request: http.SignInRequest) -> auth.SignIn<Text> {
  if auth.verify_token(request.bearer(), admins) is some(proof) {
    return auth.by_proof(proof, Role.admin.code)
  }

  auth.by_hash(request.bearer(), hash => {
    (id, role) = database.state().holder_of(codec.hex(hash)) else return :unknown
    :found(id, role.code)
  })
}

fn permit(caller: SignedIn<Text>, roles: [Role]) {
  if not roles.any(role => role.code == caller.role) { fail error.forbidden(code: "wrong_role") }
}

pub check Admin { pub readonly caller: SignedIn<Text> }

pub Admin is verbs.Caller<Text> {
  checks = ["admin"]
  fn admit(take by: SignedIn<Text>, _given: (), edit _tx: NoDatabase) -> Admin {
    permit(by, [:admin])
    Admin { caller: by }
  }
}

pub check ReleaseManager { pub readonly caller: SignedIn<Text> }

pub ReleaseManager is verbs.Caller<Text> {
  checks = ["release manager"]
  fn admit(take by: SignedIn<Text>, _given: (), edit _tx: NoDatabase) -> ReleaseManager {
    permit(by, [:release_manager])
    ReleaseManager { caller: by }
  }
}

pub check Agent { pub readonly caller: SignedIn<Text>, pub readonly host_id: HostId }

pub Agent is verbs.Caller<Text> {
  checks = ["agent"]
  fn admit(take by: SignedIn<Text>, _given: (), edit _tx: NoDatabase) -> Agent {
    permit(by, [:agent])
    host_id = host_of(by.id) else panic("an agent's id names its host")
    Agent { caller: by, host_id }
  }
}

// Anyone but an agent.
pub check Reader {}

pub Reader is verbs.Caller<Text> {
  checks = ["not an agent"]
  may_write = false
  fn admit(take by: SignedIn<Text>, _given: (), edit _tx: NoDatabase) -> Reader {
    permit(by, [:auditor, :release_manager, :admin])
    Reader {}
  }
}
