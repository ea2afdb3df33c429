// The rules about what a member is charged, and who answers and decides it.
part of state

// Damage is priced against the member's own starting record and the fixture's age when they left,
// and costs nothing if they never moved in. A removal is only charged to the one who's responsible.
fn is_fair(before: State, after: State) -> Bool {
  after.charges.all_changes(before.charges, ((tenancy_id, id), was, now) => {
    charge = now else return false
    if was is some(first) { return charge.assessed_cents == first.assessed_cents }

    tenancy = before.tenancies.get(tenancy_id) else return false
    match charge.basis {
      :damage(found, _) => {
        fixture = before.fixtures.get((tenancy.apartment, id)) else return false
        move_out = before.move_outs.get(tenancy_id) else return false
        if move_out.moves_out_on < tenancy.moved_in_on { return charge.assessed_cents == 0 }

        earlier: Defects = before.starting_fixtures.get((tenancy_id, id))?.defects else Map()
        split = pricing.split(fixture, earlier, found, move_out.moves_out_on)
        charge.assessed_cents == split.charge_cents
      }
      :removal => {
        before.alterations.get((tenancy.apartment, id))?.responsible == :member(tenancy.member)
      }
    }
  })
}

fn member_answers(before: State, after: State, user: Str) -> Bool {
  after.charges.all_changes(before.charges, ((tenancy, _), was, now) => {
    (was?.answer else :unanswered) == (now?.answer else :unanswered)
      or before.tenancies.get(tenancy)?.member == user
  })
}

fn committee_decides(before: State, after: State, user: Str, role: Role) -> Bool {
  after.charges.all_changes(before.charges, ((tenancy, _), was, now) => {
    if was?.decision == now?.decision { return true }
    was is some(open)
      and open.decision is none
      and open.answer != :accepted
      and role == :committee
      and not before.is_party(user, tenancy)
      and not before.has_inspected(user, tenancy)
  })
}
