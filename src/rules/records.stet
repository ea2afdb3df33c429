// The rules about an apartment's record, and the starting record that's taken from it.
part of state

fn rooms_stay(before: State, after: State) -> Bool {
  after.apartments.all_changes(before.apartments, (_, was, now) => {
    was is none or was?.rooms == now?.rooms
  })
}

fn age_stays(before: State, after: State) -> Bool {
  after.fixtures.all_changes(before.fixtures, (_, was, now) => match (was, now) {
    (some(first), some(second)) => first.installed_on == second.installed_on
      and first.life_years == second.life_years
      and first.replacement_cents == second.replacement_cents
    else => true
  })
}

fn starts_whole(before: State, after: State) -> Bool {
  after.tenancies.all_changes(before.tenancies, (id, _, now) => {
    apartment = now?.apartment else return true
    has_fixtures = before.fixtures.all()
      .under(apartment)
      .keys()
      .all(key => after.starting_fixtures.get((id, key.1)) == before.fixtures.get(key))

    // A settlement passes the alterations on in the same change, so these are read afterwards.
    has_fixtures
      and after.alterations.all()
        .under(apartment)
        .keys()
        .all(key => after.starting_alterations.get((id, key.1)) == after.alterations.get(key))
  })
}

fn record_stays(before: State, after: State) -> Bool {
  damage_stays = after.starting_fixtures.all_changes(before.starting_fixtures, (_, was, now) => {
    first = was else return true
    second = now else return false
    Kind.all.all(
      kind => (second.defects.get(kind)?.count else 0) >= (first.defects.get(kind)?.count else 0)
    )
  })

  damage_stays and after.starting_alterations.all_old_rows(before.starting_alterations, _ => false)
}

fn notes_early_findings(before: State, after: State, today: Date) -> Bool {
  after.room_reports.all_changes(before.room_reports, ((id, _), _, now) => {
    report = now else return true
    tenancy = before.tenancies.get(id) else return false
    today >= tenancy.moved_in_on or report.findings.all((fixture, found) => {
      at_start = after.starting_fixtures.get((id, fixture)) else return false
      found.all((kind, defect) => (at_start.defects.get(kind)?.count else 0) >= defect.count)
    })
  })
}
