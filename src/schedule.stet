// Says when the jobs in promotion.stet next look at a rollout. Both times are saved with the change
// that asks for them, so they outlast a crash, and asking again never puts one off.
//
// A review advances or holds the patch. It comes due at the rollout's `review_at`, but only while
// that rollout may advance. A start, a command and a report from the open ring each ask for one,
// and each review plans the next.
//
// A checkup comes due at its row in `State.checkups`, whatever the rollout's status. It seats the
// uncounted hosts of reopened rings and checks the limits, and then goes on to a review if the
// rollout may advance. An arrival, a fall back, a resumption and the clock's job ask for one. Its
// row is small, so one change can ask for thousands, where it couldn't rewrite as many rollouts.
//
// Neither time comes when it should if the clock is set back. So a rollout's `planned_at` has what
// the clock said when its review was planned, and `watch_clock` asks for a checkup of any rollout
// whose plans are from a later time than the present.
import tasks
import server/rules
import ./progress { Rollout }
import ./state { database, is_no_later, Checkup, State }

// A review reads all of a rollout's seats, so a large fleet's reports are gathered into fewer.
pub fn review_delay(state: State) -> Duration { 1ms + 200us * state.hosts.size() }

pub fn ask_for_review(state: State, edit rollout: Rollout, now: Moment) {
  soon = now + review_delay(state)
  rollout.review_at = min(rollout.review_at else soon, soon)
  rollout.planned_at = now
}

pub fn ask_for_checkup(edit state: State, id: Str, now: Moment) {
  soon = now + review_delay(state)
  state.checkups.put(id, Checkup { at: min(state.checkups.get(id)?.at else soon, soon) })
}

// Leaves the rest of a job's work to a checkup that comes at once, and takes the review's place.
pub fn go_on_in_next_change(edit state: State, id: Str, rollout: Rollout, now: Moment) {
  state.checkups.put(id, Checkup { at: now + 1ms })
  if rollout.may_advance() {
    state.rollouts.put(id, Rollout { ..rollout, review_at: none })
  }
}

// ## A clock that's set back

// A plan only looks forward from when it was made. This returns the rollouts whose review or
// checkup was planned at a later time than the clock now gives, and isn't coming soon.
fn planned_too_late(state: State, now: Moment) -> List<Text> {
  reviews = state.rollouts.all_by(it => it.planned_at).after(now).keys()
  checkups = state.checkups.all_by(it => it.at.index).after(now + review_delay(state)).keys()
  reviews.filter(id => not state.checkups.has(id)) + checkups
}

fn plan_again(edit state: State, now: Moment) {
  for id in planned_too_late(state, now) {
    invariant every other: Text {
      is_no_later(state.checkups.row(other)?.at, (old state).checkups.row(other)?.at)
    }

    ask_for_checkup(edit state, id, now)
  }
}

// The job that has those rollouts looked at again once the clock has been set back, even if that
// was while the server was stopped.
pub fn watch_clock() {
  loop {
    if not planned_too_late(database.state(), Clock.now()).is_empty() {
      database.change(rules.no_caller(), (state, tx) => plan_again(edit state, tx.now))
    }

    if tasks.sleep(5s) is not :woke { return }
  }
}
