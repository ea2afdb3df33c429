// The rules about an apartment's record, and the starting record that's taken from it.
part of state

fn rooms_stay(before: State, after: State) -> Bool {
  after.apartments.all_changes(before.apartments, (_, was, now) => {
    was is none or was?.rooms == now?.rooms
  })
}

// The routes use `Fixture.spots`. The rules count for themselves, so as not to share its mistakes.
fn spots_on(fixture: Fixture?, kind: Kind) -> Int {
  there = fixture else return 0
  there.defects.get(kind)?.count else 0
}

// Inspectors also record defects and close inspections, so their role alone doesn't make a loss a
// repair. A repair strikes one kind from the fixture, and leaves the rest and all move-outs alone.
fn defects_stay(before: State, after: State, role: Role) -> Bool {
  after.fixtures.all_changes(before.fixtures, (_, was, now) => {
    if now is none { return role == :office }
    if Kind.all.all(kind => spots_on(now, kind) >= spots_on(was, kind)) { return true }

    role == :inspector
      and Kind.all.count(kind => spots_on(now, kind) != spots_on(was, kind)) == 1
      and Kind.all.all(
        kind => spots_on(now, kind) == spots_on(was, kind) or spots_on(now, kind) == 0
      )
      and after.move_outs.all_changes(before.move_outs, (_, _, _) => false)
  })
}

// Until a member's inspection is closed, all that goes on the apartment's record excuses them.
fn notes_new_defects(before: State, after: State) -> Bool {
  after.fixtures.all_changes(before.fixtures, ((apartment, id), was, now) => {
    tenancy = after.current_tenancies.get(apartment) else return true
    if after.move_outs.get(tenancy)?.closed_at is not none { return true }

    at_start = after.starting_fixtures.get((tenancy, id))
    Kind.all.all(kind => spots_on(now, kind) <= max(spots_on(was, kind), spots_on(at_start, kind)))
  })
}

// The other way round, what excuses one member goes on the apartment's record for those who follow.
fn shares_excuses(before: State, after: State) -> Bool {
  after.starting_fixtures.all_changes(before.starting_fixtures, ((tenancy, id), was, now) => {
    apartment = after.tenancies.get(tenancy)?.apartment else return false
    on_record = after.fixtures.get((apartment, id))
    Kind.all.all(kind => spots_on(now, kind) <= max(spots_on(was, kind), spots_on(on_record, kind)))
  })
}

// So they reach the next member's starting record, whoever pays for them.
fn keeps_findings(before: State, after: State) -> Bool {
  after.move_outs.all_changes(before.move_outs, (id, was, now) => {
    if not is_closing(was, now) { return true }
    apartment = before.tenancies.get(id)?.apartment else return false
    before.room_reports.keys_in(:under(id)).all(key => {
      report = before.room_reports.get(key) else return true
      has_on_record(after, apartment, report)
    })
  })
}

fn has_on_record(state: State, apartment: Str, report: RoomReport) -> Bool {
  claim if every id, found in report.findings { state.shows(apartment, id, found) } { result }

  report.findings.all((id, found) => {
    on_record = state.fixtures.get((apartment, id))
    found.all((kind, defect) => spots_on(on_record, kind) >= defect.count)
  })
}

pub spec fn State.shows(self, apartment: Str, id: Str, found: Defects) -> Bool {
  every kind, defect in found {
    spots_on(@fixtures.row((apartment, id)), kind) >= defect.count
  }
}

fn starts_whole(before: State, after: State) -> Bool {
  after.tenancies.all_changes(before.tenancies, (id, _, now) => {
    apartment = now?.apartment else return true

    // The alterations may be passed on in the same change, so these are read afterwards.
    starts_with_fixtures(before, after, id, apartment)
      and starts_with_alterations(after, id, apartment)
  })
}

fn starts_with_fixtures(before: State, after: State, tenancy: Str, apartment: Str) -> Bool {
  claim if every id: Text {
    before.fixtures.row((apartment, id)) is none
      or identical(after.starting_fixtures.row((tenancy, id)), before.fixtures.row((apartment, id)))
  } {
    result
  }

  before.fixtures.all()
    .under(apartment)
    .keys()
    .all(key => after.starting_fixtures.get((tenancy, key.1)) == before.fixtures.get(key))
}

fn starts_with_alterations(state: State, tenancy: Str, apartment: Str) -> Bool {
  claim if every id: Text {
    state.alterations.row((apartment, id)) is none
      or identical(
        state.starting_alterations.row((tenancy, id)),
        state.alterations.row((apartment, id)),
      )
  } {
    result
  }

  state.alterations.all()
    .under(apartment)
    .keys()
    .all(key => state.starting_alterations.get((tenancy, key.1)) == state.alterations.get(key))
}

fn record_stays(before: State, after: State) -> Bool {
  damage_stays = after.starting_fixtures.all_changes(before.starting_fixtures, (_, was, now) => {
    first = was else return true
    second = now else return false
    first.room == second.room
      and keeps_values(first, second)
      and Kind.all.all(kind => spots_on(second, kind) >= spots_on(first, kind))
      and keeps_entries(first, second)
  })

  damage_stays and after.starting_alterations.all_old_rows(before.starting_alterations, _ => false)
}

// Each count, estimate and note can still be read as it was written.
fn keeps_entries(first: Fixture, second: Fixture) -> Bool {
  first.other_entries.all(entry => second.other_entries.has(entry)) and Kind.all.all(kind => {
    defect = first.defects.get(kind) else return true
    second.defects.get(kind) == defect or second.other_entries.has((kind, defect))
  })
}

// So can the name, the date, the life and the price, once they've been corrected.
fn keeps_values(first: Fixture, second: Fixture) -> Bool {
  Fixture { name, installed_on, life_years, replacement_cents, .. } = first
  shown = FixtureValues { name, installed_on, life_years, replacement_cents }
  if has_same_values(first, second) or first.earlier_values.has(shown) {
    second.earlier_values == first.earlier_values
  } else {
    second.earlier_values == first.earlier_values + [shown]
  }
}

fn notes_early_findings(before: State, after: State, today: Date) -> Bool {
  after.room_reports.all_changes(before.room_reports, ((id, _), _, now) => {
    report = now else return true
    tenancy = before.tenancies.get(id) else return false
    if not is_found_early(tenancy, before.move_outs.get(id), today) { return true }
    report.findings.all((fixture, found) => {
      at_start = after.starting_fixtures.get((id, fixture)) else return false
      found.all((kind, defect) => (at_start.defects.get(kind)?.count else 0) >= defect.count)
    })
  })
}

// The office only installs, corrects and retires fixtures. All else that changes an apartment's
// record or a starting record is an inspector's, and so is striking an alteration.
fn records_impartially(before: State, after: State, user: Str, role: Role) -> Bool {
  of_fixtures = after.fixtures.all_changes(before.fixtures, ((apartment, _), was, now) => {
    if was is none or now is none or is_correction(was, now) {
      role == :office
    } else {
      may_inspect(before, apartment, user, role)
    }
  })

  of_alterations = after.alterations.all_changes(before.alterations, ((apartment, _), _, now) => {
    now is not none or may_inspect(before, apartment, user, role)
  })

  of_starts = after.starting_fixtures.all_changes(before.starting_fixtures, ((id, _), was, now) => {
    ((was is none or is_correction(was, now)) and role == :office)
      or (role == :inspector and not before.is_party(user, id))
  })

  of_fixtures and of_alterations and of_starts
}

fn may_inspect(state: State, apartment: Str, user: Str, role: Role) -> Bool {
  role == :inspector
    and not (state.current_tenancies.get(apartment) is some(id) and state.is_party(user, id))
}
