// The rules that every change to the State has to follow. conditions.stet has what each one tests.
//
// A `guard_rule` is tested before each change is saved. A `keeps_rule` is too, and the `proved
// require` after it has it proved for every route and job. Each has that line to itself, since a
// shared helper would leave a failed proof unable to say which rule it's about.
part of state

pub State is saved_state.Stored {
  // A token may be revoked while a request that used it is still running.
  fn check_caller(self, user: saved_state.AppUser, _now: Moment) {
    token_hash = user.key_hash else return
    if @holder_of(token_hash) is none { fail error.new(401, code: "token_revoked") }
  }

  fn rules(before: State, after: State, edit tx: Tx) {
    // A new table won't compile until it's listed here, as a reminder to give it a rule.
    State {
      people: _,
      rings: _,
      hosts: _,
      aliases: _,
      patches: _,
      rollouts: _,
      checkups: _,
      seats: _,
      history: _,
      last_enrollment: _,
    } = after

    check_set_up_and_roles(before, after, edit tx)
    check_rollouts(before, after, edit tx)
    check_reports(before, after, edit tx)
    check_limits(before, after, edit tx)
    check_history(before, after, edit tx)

    // The rest are only proved, since testing them would repeat the largest changes' work.
    if not tx.skips_proof {
      // Seating
      proved require is_each_host_counted_at_start(before, after)
      proved require is_each_arrival_counted(before, after)
      proved require is_nobody_else_counted(before, after)
      proved require is_each_late_count_in_own_ring(before, after)
      proved require is_nobody_left_behind(before, after)
      proved require is_each_checkup_complete(before, after)

      // Scheduling. Only a job, which has no caller, may put something off.
      proved require is_each_review_asked_for(before, after, tx.now)
      proved require is_each_checkup_asked_for(before, after, tx.now)
      proved require has_each_brought_failure_a_checkup(before, after, tx.now)
      proved require has_each_fall_back_a_checkup(before, after, tx.now)
      proved require tx.user_id == "" or is_nothing_put_off(before, after)
    }
  }
}

fn check_set_up_and_roles(before: State, after: State, edit tx: Tx) {
  is_admin = tx.role == Role.admin.code
  tx.guard_rule(
    "only an administrator changes the set-up",
    is_admin or is_same_set_up(before, after),
  )
  tx.guard_rule("each host is in a ring", is_each_in_a_ring(before, after))
  tx.guard_rule("each host has a name of its own", is_each_name_its_own(before, after))

  is_manager = tx.role == Role.release_manager.code
  tx.guard_rule(
    "a release manager adds a patch, and it never changes",
    after.patches.all_changes(before.patches, (_, was, _) => was is none and is_manager),
  )

  tx.guard_rule(
    "only a release manager starts or stops a rollout",
    is_manager or is_each_status_kept_or_halted(before, after),
  )

  rename_is_alone =
    tx.keeps_rule("a rename changes nothing but a name", is_each_rename_alone(before, after))
  proved require rename_is_alone
}

fn check_rollouts(before: State, after: State, edit tx: Tx) {
  terms_are_fixed =
    tx.keeps_rule("a rollout keeps its patch and its rings' terms", are_terms_fixed(before, after))
  proved require terms_are_fixed

  withdrawal_is_final =
    tx.keeps_rule("a withdrawn rollout never changes", is_each_withdrawal_final(before, after))
  proved require withdrawal_is_final

  advance_is_earned = tx.keeps_rule(
    "a patch advances only on soak time and quota",
    is_each_advance_earned(before, after, tx.now),
  )
  proved require advance_is_earned

  rings_open_by_advance =
    tx.keeps_rule("a ring opens only by an advance", is_each_opening_an_advance(before, after))
  proved require rings_open_by_advance

  start_is_as_arranged = tx.keeps_rule(
    "a rollout starts with the rings as they're arranged",
    is_each_start_as_arranged(before, after),
  )
  proved require start_is_as_arranged
}

// Only an agent's change can have a report. So here and in `check_limits`, `speaker is none` spares
// a start many walks of all its seats.
fn check_reports(before: State, after: State, edit tx: Tx) {
  speaker = host_of(tx.user_id)
  seats_are_fixed =
    tx.keeps_rule("a host never stops counting in its ring", are_seats_fixed(before, after))
  proved require seats_are_fixed

  report_is_own = tx.keeps_rule(
    "an agent speaks only for its own host",
    is_each_report_from(before, after, speaker),
  )
  proved require report_is_own

  report_is_dated =
    tx.keeps_rule("a report is never backdated", is_each_report_dated(before, after, tx.now))
  proved require report_is_dated

  report_is_in_turn = tx.keeps_rule(
    "a first report waits for its ring to open",
    speaker is none or is_each_report_in_turn(before, after),
  )
  proved require report_is_in_turn

  soak_starts_again = tx.keeps_rule(
    "a host that's enrolled again soaks anew",
    is_each_enrollment_new(before, after, tx.now)
      and (speaker is none or is_each_soak_since_enrollment(before, after, tx.now)),
  )
  proved require soak_starts_again

  late_failure_is_judged = tx.keeps_rule(
    "a failure that leaves a ring short takes the patch back",
    speaker is none or is_each_late_failure_judged(before, after),
  )
  proved require late_failure_is_judged
}

fn check_limits(before: State, after: State, edit tx: Tx) {
  speaker = host_of(tx.user_id)
  failure_has_a_ring = tx.keeps_rule(
    "each failure belongs to a ring",
    speaker is none or is_each_failure_in_a_ring(before, after),
  )
  proved require failure_has_a_ring

  report_halts = tx.keeps_rule(
    "a report that leaves a ring over its limit halts the rollout",
    speaker is none or is_each_excess_halted(before, after),
  )
  proved require report_halts

  checkup_halts = tx.keeps_rule(
    "a checkup halts a rollout that's over a limit",
    is_each_checkup_judged(before, after),
  )
  proved require checkup_halts

  go_ahead_is_within_limits = tx.keeps_rule(
    "nothing advances or resumes over a limit",
    is_each_go_ahead_within_limits(before, after),
  )
  proved require go_ahead_is_within_limits

  only_resumption_accepts = tx.keeps_rule(
    "only a resumption accepts a failure",
    is_each_round_begun_by_resuming(before, after)
      and (speaker is none or is_each_report_in_its_round(before, after)),
  )
  proved require only_resumption_accepts
}

fn check_history(before: State, after: State, edit tx: Tx) {
  history_is_fixed =
    tx.keeps_rule("the history is never rewritten", is_history_fixed(before, after))
  proved require history_is_fixed

  steps_are_explained =
    tx.keeps_rule("each step of a rollout is in its history", is_each_step_explained(before, after))
  proved require steps_are_explained

  entries_are_true = tx.keeps_rule(
    "each entry in the history is true",
    is_each_entry_true(before, after, tx.user_id, tx.now),
  )
  proved require entries_are_true

  failure_counts_are_true = tx.keeps_rule(
    "each count of failures in the history is true",
    is_each_failure_count_true(before, after),
  )
  proved require failure_counts_are_true
}
