// The rules that every change has to follow, whichever route makes it. Routes refuse a bad request
// themselves, so a change that breaks one of these is a bug, and isn't saved. The longer ones are
// written out in rules/.
part of state

pub State is saved_state.Stored {
  keeps_members = true

  fn rules(before: State, after: State, edit tx: Tx) {
    // A new table won't compile until it's listed here, as a reminder to give it a rule.
    State {
      posts,
      apartments: _,
      fixtures: _,
      alterations: _,
      finders: _,
      tenancies,
      current_tenancies: _,
      starting_fixtures: _,
      starting_alterations: _,
      notices: _,
      move_outs: _,
      room_reports,
      canceled_findings: _,
      charges: _,
      lines: _,
      settlements: _,
      handovers: _,
      left_alterations: _,
    } = after

    role = before.role_of(tx.user_id, tx.role)
    today = calendar.date_of(tx.now)

    office_appoints = posts.all_changes(before.posts, (_, _, _) => role == :office)
    kept_posts = tx.keeps_rule("only the office gives out posts", office_appoints)
    proved require kept_posts

    kept_rooms = tx.keeps_rule("an apartment keeps its rooms", rooms_stay(before, after))
    proved require kept_rooms

    is_offices = office_corrects(before, after, role)
    kept_values = tx.keeps_rule("only the office corrects a fixture, and not its room", is_offices)
    proved require kept_values

    is_harmless = corrects_only_values(before, after)
    kept_rest = tx.keeps_rule("a correction leaves what's recorded as it is", is_harmless)
    proved require kept_rest

    kept_defects =
      tx.keeps_rule("a defect stays until it's repaired", defects_stay(before, after, role))
    proved require kept_defects

    tenancy_stays = tenancies.all_old_rows(before.tenancies, _ => false)
    kept_tenancy = tx.keeps_rule("a tenancy is never rewritten", tenancy_stays)
    proved require kept_tenancy

    kept_whole =
      tx.keeps_rule("a starting record has all that was on record", starts_whole(before, after))
    proved require kept_whole

    kept_record =
      tx.keeps_rule("a starting record never loses anything", record_stays(before, after))
    proved require kept_record

    is_noted = notes_early_findings(before, after, today)
    kept_noted = tx.keeps_rule("damage found before a move-in is on the starting record", is_noted)
    proved require kept_noted

    kept_duty = tx.keeps_rule("a duty passes only by consent", duty_is_agreed(before, after, role))
    proved require kept_duty

    is_spared = spares_newcomers(before, after, tx.user_id, today)
    kept_spared = tx.keeps_rule("what's found before a move-in isn't the member's", is_spared)
    proved require kept_spared

    is_assigned = notes_early_alterations(before, after, tx.user_id, today)
    kept_assigned =
      tx.keeps_rule("a new alteration is the resident's, or on their starting record", is_assigned)
    proved require kept_assigned

    is_credited = notes_finders(before, after, tx.user_id)
    kept_finder = tx.keeps_rule("an alteration's finder is noted for good", is_credited)
    proved require kept_finder

    kept_approval =
      tx.keeps_rule("only the office approves, and for good", approval_stays(before, after, role))
    proved require kept_approval

    is_own_consent = consent_is_own(before, after, tx.user_id)
    kept_consent = tx.keeps_rule("nobody consents for someone else", is_own_consent)
    proved require kept_consent

    is_impartial = room_reports.all_changes(before.room_reports, ((tenancy, _), _, now) => {
      now is none or (role == :inspector and not before.is_party(tx.user_id, tenancy))
    })

    kept_impartial = tx.keeps_rule("nobody inspects their own home", is_impartial)
    proved require kept_impartial

    kept_reported =
      tx.keeps_rule("a charge is for what was reported", is_as_reported(before, after))
    proved require kept_reported

    kept_fair = tx.keeps_rule("a charge is only for what's the member's", is_fair(before, after))
    proved require kept_fair

    is_scheduled = office_schedules(before, after, role, today)
    kept_schedule = tx.keeps_rule("only the office schedules a move-out", is_scheduled)
    proved require kept_schedule

    kept_closed = tx.keeps_rule("a closed inspection stays as it is", closing_stays(before, after))
    proved require kept_closed

    are_listed = lists_inspectors(before, after, tx.user_id)
    kept_list = tx.keeps_rule("whoever inspects is on the list", are_listed)
    proved require kept_list

    are_all_listed = lists_contributors(before, after, tx.user_id, role)
    kept_all = tx.keeps_rule("whoever adds to an inspection is on the list", are_all_listed)
    proved require kept_all

    is_closed_well = inspector_closes(before, after, tx.user_id, role, tx.now)
    kept_closing = tx.keeps_rule("an uninvolved inspector closes", is_closed_well)
    proved require kept_closing

    kept_charging = tx.keeps_rule("only a closing makes charges", closing_charges(before, after))
    proved require kept_charging

    kept_findings =
      tx.keeps_rule("a closing puts its findings on record", keeps_findings(before, after))
    proved require kept_findings

    kept_canceled =
      tx.keeps_rule("a cancellation keeps its findings", cancellation_keeps_findings(before, after))
    proved require kept_canceled

    is_waiting = canceled_findings_stay(before, after, role)
    kept_waiting = tx.keeps_rule("a canceled finding waits until it's repaired", is_waiting)
    proved require kept_waiting

    is_passed_on = closing_records_canceled_findings(before, after)
    kept_passed_on = tx.keeps_rule("a closing puts the canceled findings on record", is_passed_on)
    proved require kept_passed_on

    is_own_answer = member_answers(before, after, tx.user_id)
    kept_answer = tx.keeps_rule("only the departing member answers a charge", is_own_answer)
    proved require kept_answer

    is_uninvolved = committee_decides(before, after, tx.user_id, role)
    kept_decision = tx.keeps_rule("a committee member decides a charge, once", is_uninvolved)
    proved require kept_decision

    is_unbiased = judge_is_uninvolved(before, after, tx.user_id)
    kept_unbiased = tx.keeps_rule("nobody decides a charge that they're involved in", is_unbiased)
    proved require kept_unbiased

    is_heard = member_is_heard(before, after, tx.now)
    kept_heard = tx.keeps_rule("a member has 14 days to answer", is_heard)
    proved require kept_heard

    is_restarted = notes_ended_consents(before, after, tx.now)
    kept_restart = tx.keeps_rule("the 14 days start again when a consent ends", is_restarted)
    proved require kept_restart

    kept_owed = tx.keeps_rule("a member owes just what was agreed", owes_agreed(before, after))
    proved require kept_owed

    is_complete = office_settles_all(before, after, role)
    kept_complete = tx.keeps_rule("the office settles every charge at once", is_complete)
    proved require kept_complete

    kept_settled = tx.keeps_rule("a settlement never changes", settlement_stays(before, after))
    proved require kept_settled

    kept_next = tx.keeps_rule("the incoming member moves in next", incoming_moves_in(before, after))
    proved require kept_next

    is_in_turn = office_hands_over(before, after, role)
    kept_handover = tx.keeps_rule("the office hands over once, after the closing", is_in_turn)
    proved require kept_handover

    kept_left = tx.keeps_rule("a handover notes what's left", notes_what_is_left(before, after))
    proved require kept_left

    is_frozen = what_is_left_stays(before, after, role)
    kept_frozen = tx.keeps_rule("after a handover, a removal can only be waived", is_frozen)
    proved require kept_frozen

    is_apart = only_fixes_amounts(before, after)
    kept_apart = tx.keeps_rule("after a handover, a settlement only fixes the amounts", is_apart)
    proved require kept_apart

    kept_creation =
      tx.keeps_rule("a new tenancy has its day of creation", notes_creation(before, after, today))
    proved require kept_creation

    is_own_notice = member_gives_notice(before, after, tx.user_id, today)
    kept_notice = tx.keeps_rule("only its member gives a tenancy's notices, in time", is_own_notice)
    proved require kept_notice

    kept_count =
      tx.keeps_rule("a notice counts more spots than are known", notice_adds_spots(before, after))
    proved require kept_count

    is_answered_well = inspector_answers(before, after, tx.user_id, role)
    kept_answered =
      tx.keeps_rule("an uninvolved inspector answers a notice, once", is_answered_well)
    proved require kept_answered

    // The remaining rules are proved further down, from what rules/valid.stet says of the data.
    is_excused = notes_new_defects(before, after)
    tx.guard_rule("a defect that's recorded is on the starting record", is_excused)

    is_shared = shares_excuses(before, after)
    tx.guard_rule("what a starting record gains is on the apartment's record", is_shared)

    is_outsider = records_impartially(before, after, tx.user_id, role)
    tx.guard_rule("nobody keeps the record of their own home", is_outsider)

    is_struck_fairly = strikes_impartially(before, after, tx.user_id, role)
    tx.guard_rule("nobody strikes a canceled finding in their own home", is_struck_fairly)

    is_newcomers = adopter_moves_in(before, after)
    tx.guard_rule("a duty passes only to the member who moves in", is_newcomers)

    is_released = leaver_is_released(before, after)
    tx.guard_rule(
      "a handover or a settlement takes every duty off the departing member",
      is_released,
    )

    is_answerer_listed = lists_answerers(before, after, tx.user_id)
    tx.guard_rule("whoever answers a notice is on the list", is_answerer_listed)

    is_upheld = records_upheld_notices(before, after)
    tx.guard_rule("an upheld notice is on both records", is_upheld)

    is_honored = closing_honors_notices(before, after)
    tx.guard_rule("at the closing, a notice is rejected or excuses its spots", is_honored)

    is_answerable = noticed_fixtures_stay(before, after)
    tx.guard_rule("a fixture with an open notice isn't retired", is_answerable)

    is_shown = corrections_reach_resident(before, after)
    tx.guard_rule("a correction is on the resident's starting record", is_shown)

    is_followed = starting_values_follow(before, after, role)
    tx.guard_rule("the office only corrects a starting record as the apartment's", is_followed)

    // Only the tests skip the proofs, as package.stet makes sure.
    if not tx.skips_proof {
      proved require if before.is_valid() { after.lets_to_one_at_a_time() }
      proved require if before.is_valid() { after.rows_have_tenancies() }
      proved require if before.is_valid() { after.duties_are_current() }
      proved require if before.is_valid() { is_excused }
      proved require if before.is_valid() { is_shared }
      proved require if before.is_valid() { is_outsider }
      proved require if before.is_valid() { is_struck_fairly }
      proved require if before.is_valid() { is_newcomers }
      proved require if before.is_valid() { is_released }
      proved require if before.is_valid() { after.excuses_all_on_record() }
      proved require if before.is_valid() { is_answerer_listed }
      proved require if before.is_valid() { is_upheld }
      proved require if before.is_valid() { is_honored }
      proved require if before.is_valid() { is_answerable }
      proved require if before.is_valid() { is_shown }
      proved require if before.is_valid() { is_followed }
      proved require if before.is_valid() { after.honors_notices() }
      proved require if before.is_valid() { adds_nothing_owed(before, after) }
    }
  }
}
