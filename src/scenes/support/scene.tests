// A scene is a running server with a fleet and a rollout. These helpers set one up, act in it and
// read it back.
import json
import server/scenarios { Reply, TestClient, kill, start, wait }
import ../../main { with_server }
import ./clients {
  add_host, add_person, admin, arrange, enroll, move_host, person, rename_host, ring, roll_out,
  RingPlan,
}
import ./model { ring_names }

// `id` is the rollout's. An agent is known by the name that its host was enrolled under.
pub data Scene { manager: TestClient, agents: Map<Text, TestClient>, id: Text }

// ## Setting up

// Arranges these rings, enrolls their hosts, and adds the release manager rita. There's no rollout
// until the scene is `started`.
pub fn with_fleet(rings: [RingPlan], steps: fn(Scene)) {
  with_server(() => {
    expect arrange(rings).status() == 200
    var agents = Map<Text, TestClient>()
    for plan in rings {
      for host in plan.hosts { agents[host] = enroll(host, plan.name) }
    }

    steps(Scene { manager: person("rita", "release_manager"), agents, id: "" })
  })
}

// The same, with a rollout of the patch KB1.
pub fn with_rollout(rings: [RingPlan], steps: fn(Scene)) {
  with_fleet(rings, scene => steps(scene.started()))
}

// Starts a rollout, and returns the scene that's about it.
pub fn Scene.started(self, patch: Str = "KB1") -> Scene {
  Scene { ..self, id: roll_out(@manager, patch) }
}

pub fn Scene.with_host(self, name: Str, ring_name: Str) -> Scene {
  var agents = copy @agents
  agents[name] = enroll(name, ring_name)
  Scene { ..self, agents }
}

// Enrolls n1 in "test", which the patch has passed, and has it report this outcome there.
pub fn Scene.with_uncounted_host(self, outcome: Str) -> Scene {
  scene = @with_host("n1", "test")
  expect scene.report("n1", outcome).status() == 204
  scene
}

// Enrolls enough hosts that several requests fit in the delay before a review or a checkup.
pub fn enlarge_fleet() {
  for number in 0..400 { _ = add_host("spare-{number}", "test") }
}

// Returns names for this many hosts, such as t1, t2 and t3.
pub fn numbered(prefix: Str, count: Size) -> List<Text> {
  List.filled_by(count, i => "{prefix}{i + 1}")
}

// ## Starting points that several subjects share

// "test" needs two successes.
pub fn usual_rings() -> List<RingPlan> {
  [
    ring("test", ["t1", "t2", "t3"], soak: 1h, quota: 60),
    ring("pilot", ["p1"], soak: 1h, quota: 60),
    ring("fleet", ["f1"], soak: 1h, quota: 60),
  ]
}

// Returns rings that have the model's terms, and no hosts.
pub fn model_rings(limit: Int?) -> List<RingPlan> {
  (soak, stale_after) = (1m * model.soak_minutes, 1m * model.stale_minutes)
  ring_names.map(name => ring(name, [], soak, model.quota_percent, stale_after, limit))
}

// Each ring has one host, and t1 has taken the patch to "pilot".
pub fn with_patch_in_pilot(steps: fn(Scene)) {
  with_rollout([ring("test", ["t1"]), ring("pilot", ["p1"]), ring("fleet", ["f1"])], scene => {
    scene.succeed(["t1"])
    expect scene.ring() == "pilot"
    steps(scene)
  })
}

// The same, but "pilot" has p1 to p6, needs three successes and allows one failure.
pub fn with_limited_pilot(fleet_limit: Int? = none, steps: fn(Scene)) {
  rings = [
    ring("test", ["t1"]),
    ring("pilot", numbered("p", 6), quota: 50, limit: 1),
    ring("fleet", ["f1"], limit: fleet_limit),
  ]

  with_rollout(rings, scene => {
    scene.succeed(["t1"])
    steps(scene)
  })
}

// ## What agents do

pub fn Scene.agent(self, host: Str) -> TestClient { @agents.get(host) else panic("no such host") }

pub fn Scene.report(self, host: Str, outcome: Str = "succeeded") -> Reply {
  @agent(host).put("/agent/reports/{@id}", json.object().put("outcome", outcome).finish())
}

// Reports with this JSON as the detail, waits for the review that follows, and returns the status.
pub fn Scene.report_detail(self, host: Str, outcome: Str, detail_json: Str) -> Int {
  body = "\{\"outcome\":\"{outcome}\",\"detail\":{detail_json}}"
  reply = @agent(host).put("/agent/reports/{@id}", body)
  wait(100ms)
  reply.status()
}

// Has these hosts report success, and waits for the review that follows.
pub fn Scene.succeed(self, hosts: [Str]) {
  for host in hosts { expect @report(host).status() == 204 }
  wait(100ms)
}

// Has these hosts report a failure, and waits for the review that follows each.
pub fn Scene.fail_on(self, hosts: [Str]) {
  for host in hosts {
    expect @report(host, "failed").status() == 204
    wait(100ms)
  }
}

// Has these hosts report success, wait out the soak, and report it again.
pub fn Scene.soak(self, hosts: [Str]) {
  @succeed(hosts)
  wait(1h)
  @succeed(hosts)
}

// Returns what the host's agent is told to do about this rollout, or "" if it isn't offered it.
pub fn Scene.action(self, host: Str) -> Text {
  offers = @agent(host).get("/agent/offers")
  for i in 0..offers.int_at("items.size") {
    if offers.text_at("items.{i}.rollout") == @id { return offers.text_at("items.{i}.action") }
  }

  ""
}

// ## What people do

pub fn Scene.steer(self, verb: Str) -> Reply {
  @manager.post("/rollouts/{@id}/{verb}", `{"reason":"ticket 7"}`)
}

pub const acceptance = `{"reason":"known issue","accept_failures":true}`

// Resumes the rollout, and returns how many failures the history says that this accepted.
pub fn Scene.accept(self) -> Int {
  expect @manager.post("/rollouts/{@id}/resume", acceptance).status() == 200
  @recorded("resumed", "accepted_failures")
}

// Moves a host, and waits for the review that follows.
pub fn Scene.move(self, host: Str, ring_name: Str) {
  expect move_host(host, ring_name).status() == 200
  wait(100ms)
}

pub fn rename(host: Str, new_name: Str) { expect rename_host(host, new_name).status() == 200 }

pub fn enrolled() -> List<Text> {
  hosts = admin().get("/hosts")
  List.filled_by(Size(hosts.int_at("items.size")), i => hosts.text_at("items.{i}.name"))
}

// ## How the rollout stands

pub fn Scene.show(self) -> Reply { @manager.get("/rollouts/{@id}") }

pub fn Scene.status(self) -> Text { @show().text_at("status") }

pub fn Scene.ring(self) -> Text {
  shown = @show()
  if shown.json_at("is_complete") == "true" { "complete" } else { shown.text_at("ring") }
}

// Returns one figure of the named ring's tally, such as "soaked".
pub fn Scene.count(self, ring_name: Str, figure: Str) -> Int {
  @of_ring(ring_name, "tally.{figure}")
}

pub fn Scene.counts(self, ring_name: Str, figures: [Str]) -> List<Int> {
  figures.map(figure => @count(ring_name, figure))
}

pub fn Scene.new_failures(self, ring_name: Str) -> Int { @of_ring(ring_name, "new_failures") }

fn Scene.of_ring(self, ring_name: Str, field: Str) -> Int {
  shown = @show()
  for i in 0..shown.int_at("rings.size") {
    if shown.text_at("rings.{i}.name") == ring_name { return shown.int_at("rings.{i}.{field}") }
  }

  panic("the rollout doesn't have that ring")
}

// ## The history

pub fn Scene.history(self) -> Reply { @manager.get("/rollouts/{@id}/history?limit=1000") }

// Returns each entry's event, or for a hold, its reason.
pub fn Scene.events(self) -> List<Text> {
  entries = @history()
  List.filled_by(Size(entries.int_at("items.size")), i => {
    event = entries.text_at("items.{i}.event")
    if event == "held" { entries.text_at("items.{i}.because") } else { event }
  })
}

// Returns a field of the history's last entry of this kind.
pub fn Scene.recorded(self, event: Str, field: Str) -> Int {
  index = @events().find_last_where(it => it == event) else panic("there's no such entry")
  @history().int_at("items.{index}.{field}")
}

// ## The results

pub fn Scene.results(self, query: Str) -> Reply { @manager.get("/rollouts/{@id}/results?{query}") }

pub fn hosts_in(results: Reply) -> List<Text> {
  List.filled_by(Size(results.int_at("items.size")), i => results.text_at("items.{i}.host"))
}

// Returns a field of what the results say about this host.
pub fn Scene.result_of(self, host: Str, field: Str) -> Text {
  results = @manager.get("/rollouts/{@id}/results")
  for i in 0..results.int_at("items.size") {
    if results.text_at("items.{i}.host") == host { return results.text_at("items.{i}.{field}") }
  }

  panic("the results don't have that host")
}

// Returns each host in the results, with its standing, or "uncounted".
pub fn Scene.standings(self) -> List<Text> {
  results = json.parse(@results("").body)
  results.at("items").list(item => {
    "{item.at("host").text()} {item.at("standing").opt_text() else "uncounted"}"
  })
}

// Returns the hosts whose results have `accepted`.
pub fn Scene.accepted(self) -> List<Text> {
  results = @manager.get("/rollouts/{@id}/results")
  var hosts = List<Text>()
  for i in 0..results.int_at("items.size") {
    if not results.json_at("items.{i}").contains("accepted") { continue }
    expect results.json_at("items.{i}.accepted") == "true"
    hosts.push(results.text_at("items.{i}.host"))
  }

  hosts
}

// ## The machine

// Kills the server, and starts it again.
pub fn crash() {
  kill()
  start([])
}

// Unlike `set_disk_fault(:full)`, this lets the store use the room that it has set aside.
pub fn fill_disk() {
  scenarios.main_host().edit_disk(disk => disk.free_bytes = 0)
  var added = 0
  while add_person("{added}".pad_end(253, 'x'), "auditor").status() == 201 { added += 1 }
  expect add_person("one-too-many", "auditor").status() == 507
}
