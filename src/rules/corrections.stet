// The rules about correcting a typo in a fixture.
part of state

fn correction_rules(before: State, after: State, edit tx: Tx, role: Role) {
  office_corrects = tx.keeps_rule(
    "only the office corrects a fixture, and not its room",
    office_corrects(before, after, role),
  )
  proved require office_corrects

  corrects_only_values = tx.keeps_rule(
    "a correction leaves what's recorded as it is",
    corrects_only_values(before, after),
  )
  proved require corrects_only_values

  corrections_reach_resident = corrections_reach_resident(before, after)
  tx.guard_rule("a correction is on the resident's starting record", corrections_reach_resident)

  starting_values_follow = starting_values_follow(before, after, role)
  tx.guard_rule(
    "the office only corrects a starting record as the apartment's",
    starting_values_follow,
  )

  if not tx.skips_proof {
    proved require if before.is_valid() { corrections_reach_resident }
    proved require if before.is_valid() { starting_values_follow }
  }
}

// The routes use `Fixture.values`. The rules compare for themselves, so as not to share its
// mistakes.
fn has_same_values(first: Fixture, second: Fixture) -> Bool {
  first.name == second.name
    and first.installed_on == second.installed_on
    and first.life_years == second.life_years
    and first.replacement_cents == second.replacement_cents
}

fn is_correction(was: Fixture?, now: Fixture?) -> Bool {
  was is some(first) and now is some(second) and not has_same_values(first, second)
}

fn office_corrects(before: State, after: State, role: Role) -> Bool {
  after.fixtures.all_changes(before.fixtures, (_, was, now) => {
    (some(first), some(second)) = (was, now) else return true
    first.room == second.room and (has_same_values(first, second) or role == :office)
  })
}

// Nothing that's been recorded or assessed changes along with a correction, about any fixture.
fn corrects_only_values(before: State, after: State) -> Bool {
  after.fixtures.all_changes(before.fixtures, (_, was, now) => not is_correction(was, now))
    or (after.fixtures.all_changes(before.fixtures, (_, was, now) => has_same_defects(was, now))
      and after.starting_fixtures.all_changes(
        before.starting_fixtures,
        (_, was, now) => has_same_defects(was, now),
      )
      and after.canceled_findings.all_changes(before.canceled_findings, (_, _, _) => false)
      and after.notices.all_changes(before.notices, (_, _, _) => false)
      and after.room_reports.all_changes(before.room_reports, (_, _, _) => false)
      and after.charges.all_changes(before.charges, (_, _, _) => false))
}

fn has_same_defects(was: Fixture?, now: Fixture?) -> Bool {
  second = now else return false
  first = was else return second.defects.is_empty() and second.other_entries.is_empty()
  first.defects == second.defects and first.other_entries == second.other_entries
}

// Until their inspection is closed, a member can see what they'll be priced with.
fn corrections_reach_resident(before: State, after: State) -> Bool {
  after.fixtures.all_changes(before.fixtures, ((apartment, id), was, now) => {
    corrected = now else return true
    if not is_correction(was, now) { return true }
    tenancy = before.current_tenancies.get(apartment) else return true
    if before.move_outs.get(tenancy)?.closed_at is not none { return true }
    moved_in_on = before.tenancies.get(tenancy)?.moved_in_on else return false
    match after.starting_fixtures.get((tenancy, id)) {
      some(at_start) => has_same_values(at_start, corrected)
      none => corrected.installed_on >= moved_in_on
    }
  })
}

// A starting record is only corrected to what's on the apartment's, and not after the closing.
fn starting_values_follow(before: State, after: State, role: Role) -> Bool {
  after.starting_fixtures.all_changes(before.starting_fixtures, ((tenancy, id), was, now) => {
    at_start = now else return true
    if not is_correction(was, now) { return true }
    apartment = before.tenancies.get(tenancy)?.apartment else return false
    on_record = after.fixtures.get((apartment, id)) else return false
    role == :office
      and has_same_values(at_start, on_record)
      and before.move_outs.get(tenancy)?.closed_at is none
  })
}
