// The callers and requests that the scenario tests share.
import json { Json }
import server/scenarios { Reply, TestClient, as_user }

const admin_token = "the-administrators-token"

pub fn server_settings() -> List<Text> { ["ADMIN_TOKENS=ada:{admin_token}"] }

pub fn with_token(name: Str, token: Str) -> TestClient {
  as_user(name).with_header("authorization", "Bearer {token}")
}

pub fn admin() -> TestClient { with_token("ada", admin_token) }

// A ring's terms, and the hosts that a scene enrolls in it. Nothing is checked, so that a test can
// send terms that the server has to refuse.
pub data RingPlan {
  name: Text,
  soak_seconds: Int,
  quota_percent: Int,
  stale_after_seconds: Int?,
  max_failures: json.RawJson?,
  hosts: List<Text> = [],
}

RingPlan is Json { skip hosts }

pub fn ring(
  name: Str,
  hosts: List<Text> = [],
  soak: Duration = 0s,
  quota: Int = 100,
  stale_after: Duration? = none,
  limit: Int? = none,
) -> RingPlan {
  RingPlan {
    name,
    soak_seconds: soak.seconds(),
    quota_percent: quota,
    stale_after_seconds: stale_after.map(time => time.seconds()),
    max_failures: limit.map(number => json.encode_raw(number)),
    hosts,
  }
}

// Sets the rings, and enrolls nobody.
pub fn arrange(rings: [RingPlan]) -> Reply {
  admin().put("/rings", json.object().put("rings", rings).finish())
}

pub fn add_person(name: Str, role: Str) -> Reply {
  admin().post("/people", json.object().put("name", name).put("role", role).finish())
}

pub fn person(name: Str, role: Str) -> TestClient {
  with_token(name, add_person(name, role).text_at("token"))
}

pub fn add_host(name: Str, ring: Str) -> Reply {
  admin().post("/hosts", json.object().put("name", name).put("ring", ring).finish())
}

// Enrolls a host, and returns its agent.
pub fn enroll(name: Str, ring: Str) -> TestClient {
  with_token(name, add_host(name, ring).text_at("token"))
}

pub fn move_host(name: Str, ring: Str) -> Reply {
  admin().put("/hosts/{name}/ring", json.object().put("ring", ring).finish())
}

pub fn rename_host(name: Str, new_name: Str, by: TestClient = admin()) -> Reply {
  by.put("/hosts/{name}/name", json.object().put("name", new_name).finish())
}

pub fn add_patch(manager: TestClient, name: Str) -> Reply {
  manager.post("/patches", json.object().put("name", name).put("artifact", "{name}.deb").finish())
}

// Adds a patch, starts its rollout, and returns the rollout's id.
pub fn roll_out(manager: TestClient, patch: Str) -> Text {
  _ = add_patch(manager, patch)
  manager.post("/rollouts", json.object().put("patch", patch).finish()).text_at("id")
}
