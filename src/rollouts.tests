import tasks
import server/saved_state
import ./gate { bare_report, Seat }
import ./state { Host }

const gone_hosts = 30_000

// Rollout "r" is in its only ring, and has passed it if `passed` is 1. The ring counts host "a",
// which is silent, and many that succeeded and were then removed.
fn with_many_gone(quota_percent: gate.Percent, passed: Size) -> State {
  var state = State {}
  rings: List<Ring> = [Ring { name: "fleet", soak_seconds: 0, quota_percent, max_failures: 0 }]
  state.hosts.put("a", Host { ring: "fleet", token_hash: "0a", enrolled_at: Moment.epoch() })
  state.rollouts.put("r", Rollout { patch: "p", rings, passed, most_passed: passed })
  state.seats.put(("r", "a"), Seat { counts_in: 0 })
  report = bare_report(:succeeded, Moment.epoch(), gate.Detail("d".repeat(500)))
  for i in 0..gone_hosts {
    state.seats.put(("r", "gone-{i}"), Seat { counts_in: 0, report })
  }

  state
}

// Nothing limits how many hosts a rollout counts, so no work may keep something for each. This
// allows under 20 bytes a host.
const little_memory = tasks.Limits { memory: 512 << 10 }

test "showing a rollout takes no more memory for the hosts that it counts" {
  state = with_many_gone(100, passed: 0)
  tally = tasks.isolated(little_memory, () => view(state, "r", Moment.epoch()).rings[0].tally)
  expect (tally.hosts, tally.soaked, tally.silent) == (gone_hosts + 1, gone_hosts, 1)
}

type Work = accept | fall_back | hold | advance

// The test's own copy of the State takes nearly 1,000 bytes a host, which leaves no room for a list
// of the seats.
const little_more = tasks.Limits { memory: gone_hosts * 1_100 }

test "nor does a change to a rollout" {
  work = each(Work.all)
  var start = with_many_gone(if work is :advance { 90 } else { 100 }, Size(work is :fall_back))
  if work is :accept {
    _ = start.rollouts.update("r", rollout => rollout.status = :paused)
  }

  event = tasks.isolated(little_more, () => {
    var state = copy start
    var tx = saved_state.fake_tx("host:a", Moment.epoch())
    match work {
      :hold | :advance => promotion.check_up(edit state, edit tx, "r")
      :fall_back => promotion.record(edit state, tx, "r", "a", :failed, "")
      :accept => promotion.steer(edit state, tx, "r", :accept_and_resume, "known")
    }

    state.history.get(("r", 0))?.event
  })

  expect (work, event) is (:hold, some(:held(_)))
    | (:advance, some(:advanced(_)))
    | (:fall_back, some(:fell_back(_)))
    | (:accept, some(:resumed(_)))
}
