// The rules about what a member is charged.
part of state

fn charge_rules(before: State, after: State, edit tx: Tx) {
  charges_are_as_reported =
    tx.keeps_rule("a charge is for what was reported", charges_are_as_reported(before, after))
  proved require charges_are_as_reported

  charges_are_fair =
    tx.keeps_rule("a charge is only for what's the member's", charges_are_fair(before, after))
  proved require charges_are_fair

  only_closing_charges =
    tx.keeps_rule("only a closing makes charges", only_closing_charges(before, after))
  proved require only_closing_charges
}

// A charge is for what its room's report says, and from then on only its answer and its decision
// can change.
fn charges_are_as_reported(before: State, after: State) -> Bool {
  after.charges.all_changes(before.charges, ((tenancy, id), was, now) => {
    charge = now else return false
    if was is some(first) {
      return charge.room == first.room
        and charge.name == first.name
        and charge.basis == first.basis
        and charge.assessed_cents == first.assessed_cents
    }

    // `get` would copy the room's whole report for each of its charges.
    is_in_report = before.room_reports.read((tenancy, charge.room), report => match charge.basis {
      :damage(found, _) => report.findings.get(id) == found
      :removal => report.removal_cents.get(id) == charge.assessed_cents
    })

    is_in_report else false
  })
}

// Damage is priced against the member's own starting record and the fixture's age when they left,
// and costs nothing if they never moved in. A removal is only charged to the one who's responsible.
fn charges_are_fair(before: State, after: State) -> Bool {
  after.charges.all_changes(before.charges, ((tenancy_id, id), was, now) => {
    (none, some(charge)) = (was, now) else return true
    tenancy = before.tenancies.get(tenancy_id) else return false
    match charge.basis {
      :damage(found, split) => {
        fixture = before.fixtures.get((tenancy.apartment, id)) else return false
        if charge.room != fixture.room or charge.name != fixture.name { return false }
        if charge.assessed_cents != split.charge_cents { return false }

        move_out = before.move_outs.get(tenancy_id)
        moves_out_on = move_out?.moves_out_on else return false
        if never_moved_in(tenancy, move_out) {
          return charge.assessed_cents == 0
            and split == pricing.split(fixture, found, found, moves_out_on)
        }

        earlier: Defects = before.starting_fixtures.get((tenancy_id, id))?.defects else Map()
        split == pricing.split(fixture, earlier, found, moves_out_on)
      }
      :removal => {
        alteration = before.alterations.get((tenancy.apartment, id)) else return false
        alteration.responsible == :member(tenancy.member)
          and charge.room == alteration.room
          and charge.name == alteration.name
      }
    }
  })
}

fn only_closing_charges(before: State, after: State) -> Bool {
  after.charges.all_changes(before.charges, ((tenancy, _), was, _) => {
    was is not none or is_closing(before.move_outs.get(tenancy), after.move_outs.get(tenancy))
  })
}
