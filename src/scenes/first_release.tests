// Opening the data that the first release saved.
import json
import server/scenarios { TestClient, wait }
import ../main { with_saved_data }
import ./support/clients { admin, with_token }
import ./support/scene { crash, enrolled, rename, Scene }

with scenarios

// fixtures/record.sh says what happened to each of its rollouts. The test's clock is weeks later.
const first_release = embed "../../fixtures/first_release/data/"
const told_by_first_release: [u8] = embed "../../fixtures/first_release/told.json"

fn with_old_rollout(patch: Str, steps: fn(Scene)) {
  told = json.parse(told_by_first_release)
  paths = first_release.map(((name, _)) => "data/{name}")
  files = List.filled_by(paths.size, i => (paths[i][..], first_release[i].1))
  with_saved_data(files, () => {
    var agents = Map<Text, TestClient>()
    for host in ["t1", "t2", "t3", "t4", "f1"] {
      agents[host] = with_token(host, told.at("tokens").at(host).text())
    }

    manager = with_token("rita", told.at("tokens").at("rita").text())
    wait(5s)
    steps(Scene { manager, agents, id: told.at(patch).at("id").text() })
  })
}

test "the first release's history keeps its figures, and has 0 for unconfirmed" {
  patch = each("KB1", "KB2", "KB3")
  with_old_rollout(patch, scene => {
    told = json.parse(told_by_first_release)
    entries = scene.manager.get("/rollouts/{scene.id}/history")
    old_entries = told.at(patch).at("history").at("items").list(entry => entry.json())
    expect old_entries.size >= 3 and not old_entries.any(entry => entry.contains("unconfirmed"))
    for i, entry in old_entries {
      expect entries.json_at("items.{i}") == entry.replace(`"stale":`, `"unconfirmed":0,"stale":`)
    }
  })
}

test "the first release's rings and rollouts have no limits" {
  with_old_rollout("KB1", scene => {
    expect not admin().get("/rings").contains("max_failures")
    for host in scene.agents.keys().reversed() { scene.fail_on([host]) }
    shown = scene.show()
    expect shown.text_at("status") == "running" and not shown.contains("new_failures")
  })
}

test "a ring that the first release passed on unconfirmed hosts stays passed until one fails" {
  with_old_rollout("KB2", scene => {
    expect scene.ring() == "fleet" and scene.count("test", "unconfirmed") == 4
    expect scene.action("f1") == "install" and scene.action("t1") == "confirm"

    _ = scene.report("t1", "failed")
    expect scene.ring() == "test" and scene.action("f1") == ""
    expect scene.recorded("fell_back", "succeeded") == 0
  })
}

// The first release's index of successes didn't say how long each had lasted.
test "soaks that were finished under the first release count when a late failure is judged" {
  with_old_rollout("KB1", scene => {
    _ = scene.report("t3", "failed")
    expect scene.ring() == "fleet" and scene.action("t1") == ""

    _ = scene.report("t1", "failed")
    expect scene.ring() == "test" and scene.recorded("fell_back", "succeeded") == 1
  })
}

test "a soak that began under the first release needs confirming, and then goes on to the end" {
  with_old_rollout("KB3", scene => {
    expect scene.ring() == "test"
      and scene.events().last_items(2) == ["soaking", "awaiting_reports"]
    expect scene.recorded("awaiting_reports", "tally.unconfirmed") == 2

    scene.succeed(["t1", "t2"])
    scene.soak(["f1"])
    crash()
    expect scene.ring() == "complete"
  })
}

test "a host that's enrolled again doesn't keep a soak that the first release saved" {
  with_old_rollout("KB1", first => {
    scenarios.move_clock(-24h * 365)
    expect first.action("t1") == ""
    _ = admin().delete("/hosts/t1")
    expect first.with_host("t1", "test").action("t1") == "install"
  })
}

test "a host that the first release saved can be renamed, and keeps its soak" {
  with_old_rollout("KB3", scene => {
    rename("t1", "u1")
    expect enrolled() == ["f1", "t2", "t3", "t4", "u1"] and scene.action("t1") == "confirm"
    scene.succeed(["t1", "t2"])
    expect scene.ring() == "fleet" and scene.result_of("u1", "standing") == "soaked"
  })
}
