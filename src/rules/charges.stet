// The rules about what a member is charged, and who answers and decides it.
part of state

// A charge is for what its room's report says, and from then on only its answer and its decision
// can change.
fn is_as_reported(before: State, after: State) -> Bool {
  after.charges.all_changes(before.charges, ((tenancy, id), was, now) => {
    charge = now else return false
    if was is some(first) {
      return charge.room == first.room
        and charge.name == first.name
        and charge.basis == first.basis
        and charge.assessed_cents == first.assessed_cents
    }

    // `get` would copy the room's whole report for each of its charges.
    is_in_report = before.room_reports.read((tenancy, charge.room), report => match charge.basis {
      :damage(found, _) => report.findings.get(id) == found
      :removal => report.removal_cents.get(id) == charge.assessed_cents
    })

    is_in_report else false
  })
}

// Damage is priced against the member's own starting record and the fixture's age when they left,
// and costs nothing if they never moved in. A removal is only charged to the one who's responsible.
fn is_fair(before: State, after: State) -> Bool {
  after.charges.all_changes(before.charges, ((tenancy_id, id), was, now) => {
    (none, some(charge)) = (was, now) else return true
    tenancy = before.tenancies.get(tenancy_id) else return false
    match charge.basis {
      :damage(found, split) => {
        fixture = before.fixtures.get((tenancy.apartment, id)) else return false
        if charge.room != fixture.room or charge.name != fixture.name { return false }
        if charge.assessed_cents != split.charge_cents { return false }

        move_out = before.move_outs.get(tenancy_id)
        moves_out_on = move_out?.moves_out_on else return false
        if never_moved_in(tenancy, move_out) {
          return charge.assessed_cents == 0
            and split == pricing.split(fixture, found, found, moves_out_on)
        }

        earlier: Defects = before.starting_fixtures.get((tenancy_id, id))?.defects else Map()
        split == pricing.split(fixture, earlier, found, moves_out_on)
      }
      :removal => {
        alteration = before.alterations.get((tenancy.apartment, id)) else return false
        alteration.responsible == :member(tenancy.member)
          and charge.room == alteration.room
          and charge.name == alteration.name
      }
    }
  })
}

// A member can't take an acceptance back, or answer after a decision.
fn member_answers(before: State, after: State, user: Str) -> Bool {
  after.charges.all_changes(before.charges, ((tenancy, _), was, now) => {
    answer = was?.answer else :unanswered
    if answer == (now?.answer else :unanswered) { return true }
    before.tenancies.get(tenancy)?.member == user and answer != :accepted and was?.decision is none
  })
}

fn committee_decides(before: State, after: State, user: Str, role: Role) -> Bool {
  after.charges.all_changes(before.charges, (_, was, now) => {
    if was?.decision == now?.decision { return true }
    was is some(charge)
      and charge.decision is none
      and now?.decision?.by == user
      and role == :committee
  })
}

// This has every bar on who may decide. It's a rule of its own because no proof is found for the
// closing when it's part of `committee_decides`.
fn judge_is_uninvolved(before: State, after: State, user: Str) -> Bool {
  after.charges.all_changes(before.charges, ((tenancy, id), was, now) => {
    was?.decision == now?.decision or not is_involved(before, user, tenancy, id)
  })
}

// Whether someone has a stake in a charge, or had a hand in it.
fn is_involved(state: State, user: Str, tenancy: Str, charge: Str) -> Bool {
  state.is_party(user, tenancy)
    or state.rents_later(user, tenancy)
    or state.has_inspected(user, tenancy)
    or state.finders.get(charge) == user
    or state.has_rejected_notice(user, tenancy, charge)
}

// This doesn't call standing.stet, or a mistake there would change the rule along with the routes.
fn member_is_heard(before: State, after: State, time: Moment) -> Bool {
  after.charges.all_changes(before.charges, ((tenancy, id), was, now) => {
    if was?.decision == now?.decision { return true }
    was is some(charge) and before.has_heard(tenancy, id, charge, time)
  })
}

pub fn State.has_heard(self, tenancy: Str, id: Str, charge: Charge, time: Moment) -> Bool {
  closed_at = @move_outs.get(tenancy)?.closed_at else return false
  if charge.answer != :unanswered { return true }
  if time < closed_at + 24h * 14 { return false }
  if charge.basis != :removal { return true }

  // A removal only stands against the member while it's theirs and isn't adopted.
  apartment = @tenancies.get(tenancy)?.apartment else return false
  alteration = alteration_for(self, tenancy, apartment, id) else return false
  alteration.responsible != :cooperative
    and alteration.adopter is none
    and not (alteration.consent_ended_at is some(ended_at) and time < ended_at + 24h * 14)
}

// Only the end of a consent changes that time. It has to, if the duty stays with another member.
fn notes_ended_consents(before: State, after: State, time: Moment) -> Bool {
  after.alterations.all_changes(before.alterations, (_, was, now) => {
    second = now else return true
    is_unchanged = second.consent_ended_at == was?.consent_ended_at
    (some(adopter), none) = (was?.adopter, second.adopter) else return is_unchanged
    stands_again = second.responsible is :member(member) and member != adopter
    second.consent_ended_at == time or (is_unchanged and not stands_again)
  })
}
