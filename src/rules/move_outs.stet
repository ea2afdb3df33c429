// The rules about a move-out and its inspection. What a charge comes to, and who may decide it,
// rest on these.
part of state

fn move_out_rules(before: State, after: State, edit tx: Tx, role: Role, today: Date) {
  office_schedules = tx.keeps_rule(
    "only the office schedules a move-out",
    office_schedules(before, after, role, today),
  )
  proved require office_schedules

  reports_impartially = tx.keeps_rule(
    "nobody inspects their own home",
    reports_impartially(before, after, tx.user_id, role),
  )
  proved require reports_impartially

  lists_inspectors =
    tx.keeps_rule("whoever inspects is on the list", lists_inspectors(before, after, tx.user_id))
  proved require lists_inspectors

  lists_contributors = tx.keeps_rule(
    "whoever adds to an inspection is on the list",
    lists_contributors(before, after, tx.user_id, role),
  )
  proved require lists_contributors

  inspector_closes = tx.keeps_rule(
    "an uninvolved inspector closes",
    inspector_closes(before, after, tx.user_id, role, tx.now),
  )
  proved require inspector_closes

  closing_stays = tx.keeps_rule("a closed inspection stays as it is", closing_stays(before, after))
  proved require closing_stays
}

// Only the office opens or cancels a move-out, sets its date or names the incoming member. It can't
// make out afterwards that someone never moved in.
fn office_schedules(before: State, after: State, role: Role, today: Date) -> Bool {
  after.move_outs.all_changes(before.move_outs, (id, was, now) => {
    if was?.moves_out_on == now?.moves_out_on {
      return was?.incoming == now?.incoming or role == :office
    }

    day = now?.moves_out_on else return role == :office
    tenancy = before.tenancies.get(id) else return false
    role == :office and (day >= tenancy.moved_in_on or day >= today)
  })
}

fn reports_impartially(before: State, after: State, user: Str, role: Role) -> Bool {
  after.room_reports.all_changes(before.room_reports, ((tenancy, _), _, now) => {
    now is none or (role == :inspector and not before.is_party(user, tenancy))
  })
}

// The list only starts afresh when the move-out is canceled, and all of its reports go with it.
fn lists_inspectors(before: State, after: State, user: Str) -> Bool {
  nobody_leaves = after.move_outs.all_changes(before.move_outs, (id, was, now) => {
    first = was else return true
    second = now else return after.room_reports.count_under(id) == 0
    first.inspectors.all(inspector => second.inspectors.has(inspector))
  })

  nobody_leaves and after.room_reports.all_changes(before.room_reports, ((id, _), _, now) => {
    if now is none { not after.move_outs.has(id) } else { is_listed(after, id, user) }
  })
}

// What's added outside a room report shapes the charges too, so that counts as inspecting.
fn lists_contributors(before: State, after: State, user: Str, role: Role) -> Bool {
  lists_finder = after.alterations.all_changes(before.alterations, ((apartment, _), was, _) => {
    if was is not none { return true }
    id = before.current_tenancies.get(apartment) else return true
    move_out = before.move_outs.get(id) else return true
    move_out.closed_at is not none
      or before.settlements.has(id)
      or before.tenancies.get(id)?.member == user
      or is_listed(after, id, user)
  })

  lists_finder
    and after.starting_fixtures.all_changes(before.starting_fixtures, ((id, _), _, _) => {
      role == :office or not before.move_outs.has(id) or is_listed(after, id, user)
    })
}

fn is_listed(state: State, tenancy: Str, user: Str) -> Bool {
  state.move_outs.get(tenancy) is some(move_out) and move_out.inspectors.any(id => id == user)
}

fn is_closing(was: MoveOut?, now: MoveOut?) -> Bool {
  was?.closed_at is none and now?.closed_at is not none
}

// The routes use `State.has_backed_out` and `State.has_lived_there_before`. The rules have these
// two for themselves, so as not to share their mistakes.
fn never_moved_in(tenancy: Tenancy, move_out: MoveOut?) -> Bool {
  move_out is some(set) and set.moves_out_on < tenancy.moved_in_on
}

// A member only answers for what's found after the day on which they really moved in.
fn is_found_early(tenancy: Tenancy, move_out: MoveOut?, found_on: Date) -> Bool {
  found_on <= tenancy.moved_in_on or never_moved_in(tenancy, move_out)
}

// The time of the closing starts the 14 days to answer the charges.
fn inspector_closes(before: State, after: State, user: Str, role: Role, time: Moment) -> Bool {
  after.move_outs.all_changes(before.move_outs, (id, was, now) => {
    move_out = now else return true
    if not is_closing(was, now) { return true }
    role == :inspector
      and not before.is_party(user, id)
      and is_listed(after, id, user)
      and move_out.closed_at == time
      and move_out.moves_out_on <= calendar.date_of(time)
  })
}

// After the closing, only the incoming member can change, until the handover or the settlement.
fn closing_stays(before: State, after: State) -> Bool {
  move_outs_stay = after.move_outs.all_changes(before.move_outs, (id, was, now) => {
    if after.settlements.has(id) { return false }
    first = was else return true
    if first.closed_at is none { return true }
    if after.handovers.has(id) { return false }

    second = now else return false
    second.moves_out_on == first.moves_out_on
      and second.closed_at == first.closed_at
      and second.inspectors == first.inspectors
  })

  move_outs_stay and after.room_reports.all_changes(before.room_reports, ((id, _), _, _) => {
    after.move_outs.get(id)?.closed_at is none
  })
}
