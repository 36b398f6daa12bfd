// Starts the built server, which is PROGRAM, and calls it at URL.
import exec
import json { Json }
import settings
import tasks
import web

const admin_token = "the-administrators-token"

pub fn start() -> exec.Child {
  program = settings.program("PROGRAM") else panic("PROGRAM isn't set")
  options = exec.Start {
    output: :pipe,
    env: [exec.Variable { name: "ADMIN_TOKENS", value: "ada:{admin_token}" }],
    overrides: exec.any_environment(),
  }

  :started(server) = exec.start(program, options) else panic("the server didn't start")
  if Exec.stream(server, :output)?.next() is none { panic("the server didn't say that it's ready") }
  server
}

pub fn stop(server: exec.Child) {
  check(exec.stop(server, :term, 30s) is :exited(0), "the server stops cleanly")
}

// Kills the server, and starts it again.
pub fn crash(edit server: exec.Child) {
  _ = exec.stop(server, :kill, 0s)
  server = start()
}

pub fn check(holds: Bool, what: Literal) {
  if not holds { panic("it isn't so that {what}") }
}

pub fn wait_until<E>(
  what: Literal,
  limit: Duration = 120s,
  period: Duration = 200ms,
  holds: fn() -> Bool fails E,
) {
  deadline = Clock.monotonic() + limit
  while not holds() {
    check(Clock.monotonic() < deadline, what)
    _ = tasks.sleep(period)
  }
}

pub fn client(token: Str) -> web.Client {
  url = settings.url("URL") else panic("URL isn't set")
  web.Client { site: web.site(url), auth: web.bearer_from_secret(copy token, url) }
}

pub fn admin() -> web.Client { client(admin_token) }

data Issued is Json { token: Text }
data Started is Json { id: Text }
data Ring is Json { name: Text, soak_seconds: Int, quota_percent: Int, max_failures: Int? }

// Sets the rings, which all get the same terms.
pub fn arrange(
  names: [Text],
  max_failures: Int? = none,
  soak_seconds: Int = 1,
  quota_percent: Int = 90,
) {
  rings = names.map(name => Ring { name, soak_seconds, quota_percent, max_failures })
  body = json.object().put("rings", rings).finish()
  _ = admin().request("/rings", web.Request { method: "PUT", body: :json(body) })
}

// Returns its agent's token.
pub fn enroll(name: Str, ring: Str) -> Text {
  body = json.object().put("name", name).put("ring", ring).finish()
  admin().post_json<Issued>("/hosts", body).token
}

pub fn rename(name: Str, new_name: Str) {
  body = json.object().put("name", new_name).finish()
  _ = admin().request("/hosts/{name}/name", web.Request { method: "PUT", body: :json(body) })
}

pub fn move(name: Str, ring: Str) {
  body = json.object().put("ring", ring).finish()
  _ = admin().request("/hosts/{name}/ring", web.Request { method: "PUT", body: :json(body) })
}

pub fn add_manager() -> web.Client {
  body = json.object().put("name", "rita").put("role", "release_manager").finish()

  // An earlier rita's keys are removed first.
  patient_admin = web.Client { ..admin(), timeout: 2m }
  client(patient_admin.post_json<Issued>("/people", body).token)
}

// Returns the rollout's id.
pub fn roll_out(manager: web.Client, patch: Str) -> Text {
  body = json.object().put("name", patch).put("artifact", "a".repeat(2_000)).finish()
  _ = manager.post("/patches", :json(body))
  manager.post_json<Started>("/rollouts", json.object().put("patch", patch).finish()).id
}

pub fn report(token: Str, id: Str, outcome: Str) {
  body = json.object().put("outcome", outcome).put("detail", "d".repeat(500)).finish()
  _ = client(token).request("/agent/reports/{id}", web.Request { method: "PUT", body: :json(body) })
}
