// Signing in, and the kinds of caller that a route can ask for.
import error
import server/auth
import server/config
import server/http { SignedIn }
import server/verbs { NoDatabase }
import ./state { Role }

pub fn sign_in(admins: config.Tokens, request: http.SignInRequest) -> auth.SignIn<Text> {
  auth.by_proof(auth.verify_token(request.bearer(), admins), Role.admin.code)
}

fn permit(caller: SignedIn<Text>, roles: [Role]) {
  if not roles.any(role => role.code == caller.role) { fail error.forbidden(code: "wrong_role") }
}

pub check Admin { pub readonly caller: SignedIn<Text> }

pub Admin is verbs.Caller<Text> {
  checks = ["admin"]
  fn admit(take by: SignedIn<Text>, _given: (), edit _tx: NoDatabase) -> Admin {
    permit(by, [:admin])
    Admin { caller: by }
  }
}
