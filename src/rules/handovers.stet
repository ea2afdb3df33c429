// The rules that keep a departing member's charges and the next member's home apart, once the
// apartment has been handed over.
part of state

fn handover_rules(before: State, after: State, edit tx: Tx, role: Role) {
  office_hands_over = tx.keeps_rule(
    "the office hands over once, after the closing",
    office_hands_over(before, after, role),
  )
  proved require office_hands_over

  notes_what_is_left =
    tx.keeps_rule("a handover notes what's left", notes_what_is_left(before, after))
  proved require notes_what_is_left

  what_is_left_stays = tx.keeps_rule(
    "after a handover, a removal can only be waived",
    what_is_left_stays(before, after, role),
  )
  proved require what_is_left_stays

  only_fixes_amounts = tx.keeps_rule(
    "after a handover, a settlement only fixes the amounts",
    only_fixes_amounts(before, after),
  )
  proved require only_fixes_amounts

  if not tx.skips_proof {
    proved require if before.is_valid() { adds_nothing_owed(before, after) }
  }
}

fn office_hands_over(before: State, after: State, role: Role) -> Bool {
  after.handovers.all_changes(before.handovers, (id, was, _) => {
    was is none
      and role == :office
      and before.move_outs.get(id)?.closed_at is not none
      and not after.settlements.has(id)
  })
}

// A removal whose alteration wasn't noted would count as `removed`.
fn notes_what_is_left(before: State, after: State) -> Bool {
  after.handovers.all_changes(before.handovers, (id, _, _) => {
    apartment = before.tenancies.get(id)?.apartment else return false
    has_copies(before.alterations, apartment, after.left_alterations, id)
  })
}

// From then on, the office can only let the member off a removal that nobody adopted.
fn what_is_left_stays(before: State, after: State, role: Role) -> Bool {
  after.left_alterations.all_changes(before.left_alterations, ((tenancy, id), was, now) => {
    apartment = before.tenancies.get(tenancy)?.apartment else return false
    first = was
      else return after.handovers.has(tenancy)
        and not before.handovers.has(tenancy)
        and now == before.alterations.get((apartment, id))

    role == :office
      and first.adopter is none
      and now == Alteration { ..first, responsible: :cooperative }
      and after.alterations.get((apartment, id))?.approval == :may_stay
  })
}

// All that changes is that member's settlement, which shows the handover's repair list.
fn only_fixes_amounts(before: State, after: State) -> Bool {
  after.settlements.all_changes(before.settlements, (id, _, now) => {
    handover = before.handovers.get(id) else return true
    now?.repairs == handover.repairs
      and after.lines.all_changes(before.lines, (key, _, _) => key.0 == id)
      and after.fixtures.all_changes(before.fixtures, (_, _, _) => false)
      and after.alterations.all_changes(before.alterations, (_, _, _) => false)
      and after.tenancies.all_changes(before.tenancies, (_, _, _) => false)
      and after.current_tenancies.all_changes(before.current_tenancies, (_, _, _) => false)
      and after.starting_fixtures.all_changes(before.starting_fixtures, (_, _, _) => false)
      and after.starting_alterations.all_changes(before.starting_alterations, (_, _, _) => false)
      and after.notices.all_changes(before.notices, (_, _, _) => false)
      and after.move_outs.all_changes(before.move_outs, (_, _, _) => false)
      and after.room_reports.all_changes(before.room_reports, (_, _, _) => false)
      and after.canceled_findings.all_changes(before.canceled_findings, (_, _, _) => false)
      and after.charges.all_changes(before.charges, (_, _, _) => false)
  })
}

// The harm, in terms of the status that the routes show and settle by. A charge that's left as it
// is costs the member what it did, or else nothing, whatever is done in the apartment.
spec fn adds_nothing_owed(before: State, after: State) -> Bool {
  every key: (Text, Text) {
    if before.handovers.row(key.0) is not none and before.charges.row(key) is some(charge) {
      status = after.status_now(key.0, key.1, charge)
      status == before.status_now(key.0, key.1, charge) or status == :may_stay
    }
  }
}
