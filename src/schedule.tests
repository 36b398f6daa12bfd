import server/saved_state
import ./promotion { review, with_two_rings }

test "a rollout is looked at again only if its plan has a later date than the clock's, or none" {
  now = Moment.epoch()
  var state = with_two_rings(0, 100), tx = saved_state.fake_tx("", now)
  expect planned_too_late(state, now + 24h) == ["r"]

  review(edit state, edit tx, "r")
  expect planned_too_late(state, now).is_empty() and planned_too_late(state, now - 1us) == ["r"]

  ask_for_checkup(edit state, "r", now - 1h)
  expect planned_too_late(state, now - 1h).is_empty() and planned_too_late(state, now - 2h) == ["r"]
}
