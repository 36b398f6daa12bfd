// The rules that every change to the State has to follow. conditions.stet has what each one tests.
part of state

pub State is saved_state.Stored {
  // A token may be revoked while a request that used it is still running.
  fn check_caller(self, user: saved_state.AppUser, _now: Moment) {
    token_hash = user.key_hash else return
    if @holder_of(token_hash) is none { fail error.new(401, code: "token_revoked") }
  }

  fn rules(before: State, after: State, edit tx: Tx) {
    // A new table won't compile until it's listed here, as a reminder to give it a rule.
    State {
      people: _,
      rings: _,
      hosts: _,
      aliases: _,
      patches,
      rollouts,
      checkups: _,
      seats: _,
      history,
      last_enrollment: _,
    } = after

    is_admin = tx.role == Role.admin.code
    is_manager = tx.role == Role.release_manager.code

    tx.guard_rule(
      "only an administrator changes the set-up",
      is_admin or is_same_set_up(before, after),
    )
    tx.guard_rule("each host is in a ring", is_each_in_a_ring(before, after))
    tx.guard_rule("each host has a name of its own", is_each_name_its_own(before, after))
    tx.guard_rule(
      "a release manager adds a patch, and it never changes",
      patches.all_changes(before.patches, (_, was, _) => was is none and is_manager),
    )

    tx.guard_rule(
      "only a release manager starts or stops a rollout",
      is_manager or is_each_status_kept_or_halted(before, after),
    )

    kept_rename =
      tx.keeps_rule("a rename changes nothing but a name", is_each_rename_alone(before, after))
    proved require kept_rename

    kept_terms = tx.keeps_rule(
      "a rollout keeps its patch and its rings' terms",
      are_terms_fixed(before, after),
    )
    proved require kept_terms

    is_final = rollouts.all_old_rows(before.rollouts, was => was.status is not :withdrawn)
    kept_withdrawal = tx.keeps_rule("a withdrawn rollout never changes", is_final)
    proved require kept_withdrawal

    is_earned = is_each_advance_earned(before, after, tx.now)
    kept_advance = tx.keeps_rule("a patch advances only on soak time and quota", is_earned)
    proved require kept_advance

    kept_seats =
      tx.keeps_rule("a host never stops counting in its ring", are_seats_fixed(before, after))
    proved require kept_seats

    speaker = host_of(tx.user_id)
    is_own = is_each_report_from(before, after, speaker)
    kept_own_report = tx.keeps_rule("an agent speaks only for its own host", is_own)
    proved require kept_own_report

    kept_dates =
      tx.keeps_rule("a report is never backdated", is_each_report_dated(before, after, tx.now))
    proved require kept_dates

    kept_opened =
      tx.keeps_rule("a ring opens only by an advance", is_each_opening_an_advance(before, after))
    proved require kept_opened

    // Only an agent's change can have a report, so a start is spared a walk of all its seats.
    is_in_turn = speaker is none or is_each_report_in_turn(before, after)
    kept_turn = tx.keeps_rule("a first report waits for its ring to open", is_in_turn)
    proved require kept_turn

    is_judged = speaker is none or is_each_late_failure_judged(before, after)
    kept_judged =
      tx.keeps_rule("a failure that leaves a ring short takes the patch back", is_judged)
    proved require kept_judged

    is_placed = speaker is none or is_each_failure_in_a_ring(before, after)
    kept_placed = tx.keeps_rule("each failure belongs to a ring", is_placed)
    proved require kept_placed

    is_halted = speaker is none or is_each_excess_halted(before, after)
    kept_halt =
      tx.keeps_rule("a report that leaves a ring over its limit halts the rollout", is_halted)
    proved require kept_halt

    is_settled = is_each_checkup_judged(before, after)
    kept_settled = tx.keeps_rule("a checkup halts a rollout that's over a limit", is_settled)
    proved require kept_settled

    is_within = is_each_go_ahead_within_limits(before, after)
    kept_limits = tx.keeps_rule("nothing advances or resumes over a limit", is_within)
    proved require kept_limits

    is_kept_new = is_each_round_begun_by_resuming(before, after)
      and (speaker is none or is_each_report_in_its_round(before, after))
    kept_new = tx.keeps_rule("only a resumption accepts a failure", is_kept_new)
    proved require kept_new

    is_anew = is_each_enrollment_new(before, after, tx.now)
      and (speaker is none or is_each_soak_since_enrollment(before, after, tx.now))
    kept_anew = tx.keeps_rule("a host that's enrolled again soaks anew", is_anew)
    proved require kept_anew

    is_history_fixed = history.all_old_rows(before.history, _ => false)
    kept_history = tx.keeps_rule("the history is never rewritten", is_history_fixed)
    proved require kept_history

    is_explained = is_each_step_explained(before, after)
    kept_explained = tx.keeps_rule("each step of a rollout is in its history", is_explained)
    proved require kept_explained

    is_true = is_each_entry_true(before, after, tx.user_id, tx.now)
    kept_true = tx.keeps_rule("each entry in the history is true", is_true)
    proved require kept_true

    is_counted = is_each_failure_count_true(before, after)
    kept_counts = tx.keeps_rule("each count of failures in the history is true", is_counted)
    proved require kept_counts

    is_as_arranged = is_each_start_as_arranged(before, after)
    kept_start =
      tx.keeps_rule("a rollout starts with the rings as they're arranged", is_as_arranged)
    proved require kept_start

    // These are only proved, since testing them would repeat the largest changes' work.
    if not tx.skips_proof {
      proved require is_each_host_counted_at_start(before, after)
      proved require is_each_arrival_counted(before, after)
      proved require is_nobody_left_behind(before, after)
      proved require is_each_checkup_complete(before, after)
      proved require is_each_late_count_in_own_ring(before, after)
      proved require is_nobody_else_counted(before, after)
      proved require is_each_review_asked_for(before, after, tx.now)
      proved require is_each_checkup_asked_for(before, after, tx.now)
      proved require has_each_brought_failure_a_checkup(before, after, tx.now)
      proved require has_each_fall_back_a_checkup(before, after, tx.now)

      // Only a job has no caller.
      proved require tx.user_id == "" or is_nothing_put_off(before, after)
    }
  }
}
