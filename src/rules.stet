// The rules that every change has to follow, whichever route makes it. Routes refuse a bad request
// themselves, so a change that breaks one of these is a bug, and isn't saved.
//
// Each file in rules/ covers one subject, and begins with the list of its rules. All are checked at
// run time, and proved in one of two ways:
// - A `keeps_rule` is proved of any stored rows at all.
// - A `guard_rule` is proved at the end of its list, from what rules/valid.stet says of the data.
//   Only the tests skip those proofs, as package.stet makes sure.
//
// The prover needs a name for each rule's result, which is that of the rule's function. A helper
// could hide those lines, but `stet review` would then no longer stop a change that drops a rule.
part of state

pub State is saved_state.Stored {
  keeps_members = true

  fn rules(before: State, after: State, edit tx: Tx) {
    // A new table won't compile until it's listed here, as a reminder to give it a rule.
    State {
      posts,
      apartments: _,
      fixtures: _,
      alterations: _,
      finders: _,
      tenancies: _,
      current_tenancies: _,
      starting_fixtures: _,
      starting_alterations: _,
      notices: _,
      move_outs: _,
      room_reports: _,
      canceled_findings: _,
      charges: _,
      lines: _,
      settlements: _,
      handovers: _,
      left_alterations: _,
    } = after

    role = before.role_of(tx.user_id, tx.role)
    today = calendar.date_of(tx.now)

    office_appoints = tx.keeps_rule(
      "only the office gives out posts",
      posts.all_changes(before.posts, (_, _, _) => role == :office),
    )
    proved require office_appoints

    // Only the first rule that a change breaks is reported, so the tests depend on this order.
    correction_rules(before, after, edit tx, role)
    move_out_rules(before, after, edit tx, role, today)
    cancellation_rules(before, after, edit tx, role)
    charge_rules(before, after, edit tx)
    dispute_rules(before, after, edit tx, role)
    settlement_rules(before, after, edit tx, role)
    handover_rules(before, after, edit tx, role)
    record_rules(before, after, edit tx, role)
    tenancy_rules(before, after, edit tx, today)
    notice_rules(before, after, edit tx, role, today)
    duty_rules(before, after, edit tx, role, today)

    // Every change keeps what rules/valid.stet says true.
    if not tx.skips_proof {
      proved require if before.is_valid() { after.lets_to_one_at_a_time() }
      proved require if before.is_valid() { after.rows_have_tenancies() }
      proved require if before.is_valid() { after.duties_are_current() }
      proved require if before.is_valid() { after.excuses_all_on_record() }
      proved require if before.is_valid() { after.honors_notices() }
    }
  }
}
