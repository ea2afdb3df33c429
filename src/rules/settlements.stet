// The rules about what a member owes in the end.
part of state

fn settlement_rules(before: State, after: State, edit tx: Tx, role: Role) {
  owes_agreed = tx.keeps_rule("a member owes just what was agreed", owes_agreed(before, after))
  proved require owes_agreed

  office_settles_all = tx.keeps_rule(
    "the office settles every charge at once",
    office_settles_all(before, after, role),
  )
  proved require office_settles_all

  incoming_moves_in =
    tx.keeps_rule("the incoming member moves in next", incoming_moves_in(before, after))
  proved require incoming_moves_in

  settlement_stays = tx.keeps_rule("a settlement never changes", settlement_stays(before, after))
  proved require settlement_stays
}

fn owes_agreed(before: State, after: State) -> Bool {
  after.lines.all_changes(before.lines, ((tenancy, id), _, now) => {
    line = now else return true
    charge = before.charges.get((tenancy, id)) else return false
    apartment = before.tenancies.get(tenancy)?.apartment else return false
    line.owed_cents <= charge.assessed_cents
      and is_outcome_of(line, charge, alteration_for(before, tenancy, apartment, id))
  })
}

// The routes use `State.charged_alteration`. The rules look for themselves, so as not to share its
// mistakes.
fn alteration_for(state: State, tenancy: Str, apartment: Str, id: Str) -> Alteration? {
  if state.handovers.has(tenancy) {
    state.left_alterations.get((tenancy, id))
  } else {
    state.alterations.get((apartment, id))
  }
}

// No line fits a charge that's still open. This doesn't call standing.stet, or a mistake there
// would change the rule along with the route.
fn is_outcome_of(line: Line, charge: Charge, alteration: Alteration?) -> Bool {
  is_waived = charge.basis == :removal and match alteration {
    some(there) => there.responsible == :cooperative or there.adopter is not none
    none => true
  }

  if is_waived {
    return line.owed_cents == 0 and match line.status {
      :removed => alteration is none
      :may_stay => alteration?.responsible == :cooperative
      :adopted => alteration?.adopter is not none
      else => false
    }
  }

  match line.status {
    :nothing_owed => charge.assessed_cents == 0
    :decided => charge.decision?.cents == line.owed_cents
    :accepted => charge.answer == :accepted
      and charge.decision is none
      and line.owed_cents == charge.assessed_cents
    else => false
  }
}

// Every charge gets its line, so one that's still open holds up the settlement.
fn office_settles_all(before: State, after: State, role: Role) -> Bool {
  after.settlements.all_changes(before.settlements, (tenancy, was, _) => {
    if was is not none { return true }
    role == :office
      and before.move_outs.get(tenancy)?.closed_at is not none
      and has_every_line(before, after, tenancy)
  })
}

fn has_every_line(before: State, after: State, tenancy: Str) -> Bool {
  claim if every id: Text {
    before.charges.row((tenancy, id)) is none or after.lines.row((tenancy, id)) is not none
  } {
    result
  }

  before.charges.all().under(tenancy).keys().all(key => after.lines.has(key))
}

fn incoming_moves_in(before: State, after: State) -> Bool {
  at_handover = after.handovers.all_changes(before.handovers, (id, _, now) => {
    handover = now else return true
    begins_next(before, after, id, handover.next_tenancy)
  })

  at_handover and after.settlements.all_changes(before.settlements, (id, _, now) => {
    settlement = now else return true
    handover =
      before.handovers.get(id) else return begins_next(before, after, id, settlement.next_tenancy)
    settlement.next_tenancy == handover.next_tenancy
  })
}

fn begins_next(before: State, after: State, id: Str, next_tenancy: Text?) -> Bool {
  incoming = before.move_outs.get(id)?.incoming else return next_tenancy is none
  next_id = next_tenancy else return false
  next = after.tenancies.get(next_id) else return false
  not before.tenancies.has(next_id)
    and next.apartment == before.tenancies.get(id)?.apartment
    and next.member == incoming.member
    and next.moved_in_on == incoming.moves_in_on
}

fn is_settling(before: State, after: State, tenancy: Str) -> Bool {
  after.settlements.has(tenancy) and not before.settlements.has(tenancy)
}

fn settlement_stays(before: State, after: State) -> Bool {
  after.settlements.all_old_rows(before.settlements, _ => false)
    and after.lines.all_changes(before.lines, (key, _, _) => is_settling(before, after, key.0))
    and after.charges.all_changes(before.charges, (key, _, _) => not after.settlements.has(key.0))
}
