// The rules about a tenancy, and the starting record that's taken from its apartment's.
part of state

fn tenancy_rules(before: State, after: State, edit tx: Tx, today: Date) {
  tenancies_stay = tx.keeps_rule("a tenancy is never rewritten", tenancies_stay(before, after))
  proved require tenancies_stay

  notes_creation =
    tx.keeps_rule("a new tenancy has its day of creation", notes_creation(before, after, today))
  proved require notes_creation

  starts_whole =
    tx.keeps_rule("a starting record has all that was on record", starts_whole(before, after))
  proved require starts_whole

  record_stays =
    tx.keeps_rule("a starting record never loses anything", record_stays(before, after))
  proved require record_stays

  notes_early_findings = tx.keeps_rule(
    "damage found before a move-in is on the starting record",
    notes_early_findings(before, after, today),
  )
  proved require notes_early_findings

  notes_new_defects = notes_new_defects(before, after)
  tx.guard_rule("a defect that's recorded is on the starting record", notes_new_defects)

  shares_excuses = shares_excuses(before, after)
  tx.guard_rule("what a starting record gains is on the apartment's record", shares_excuses)

  if not tx.skips_proof {
    proved require if before.is_valid() { notes_new_defects }
    proved require if before.is_valid() { shares_excuses }
  }
}

fn tenancies_stay(before: State, after: State) -> Bool {
  after.tenancies.all_old_rows(before.tenancies, _ => false)
}

// The days for notices may count from this one.
fn notes_creation(before: State, after: State, today: Date) -> Bool {
  after.tenancies.all_changes(before.tenancies, (_, _, now) => now?.created_on == today)
}

fn starts_whole(before: State, after: State) -> Bool {
  after.tenancies.all_changes(before.tenancies, (id, _, now) => {
    apartment = now?.apartment else return true

    // The alterations may be passed on in the same change, so these are read afterwards.
    has_copies(before.fixtures, apartment, after.starting_fixtures, id)
      and has_copies(after.alterations, apartment, after.starting_alterations, id)
  })
}

// Whether `target` has each of the apartment's rows under the tenancy. This checks `rows.copy_all`,
// so it shares nothing with it.
fn has_copies<V: Copy + Owned + Equal>(
  source: Table<(Text, Text), V>,
  apartment: Str,
  target: Table<(Text, Text), V>,
  tenancy: Str,
) -> Bool {
  claim if every id: Text {
    source.row((apartment, id)) is none
      or identical(target.row((tenancy, id)), source.row((apartment, id)))
  } {
    result
  }

  source.all().under(apartment).keys().all(key => target.get((tenancy, key.1)) == source.get(key))
}

fn record_stays(before: State, after: State) -> Bool {
  damage_stays = after.starting_fixtures.all_changes(before.starting_fixtures, (_, was, now) => {
    first = was else return true
    second = now else return false
    first.room == second.room
      and keeps_values(first, second)
      and Kind.all.all(kind => spots_on(second, kind) >= spots_on(first, kind))
      and keeps_entries(first, second)
  })

  damage_stays and after.starting_alterations.all_old_rows(before.starting_alterations, _ => false)
}

// Each count, estimate and note can still be read as it was written.
fn keeps_entries(first: Fixture, second: Fixture) -> Bool {
  first.other_entries.all(entry => second.other_entries.has(entry)) and Kind.all.all(kind => {
    defect = first.defects.get(kind) else return true
    second.defects.get(kind) == defect or second.other_entries.has((kind, defect))
  })
}

// So can the name, the date, the life and the price, once they've been corrected.
fn keeps_values(first: Fixture, second: Fixture) -> Bool {
  Fixture { name, installed_on, life_years, replacement_cents, .. } = first
  shown = FixtureValues { name, installed_on, life_years, replacement_cents }
  if has_same_values(first, second) or first.earlier_values.has(shown) {
    second.earlier_values == first.earlier_values
  } else {
    second.earlier_values == first.earlier_values + [shown]
  }
}

fn notes_early_findings(before: State, after: State, today: Date) -> Bool {
  after.room_reports.all_changes(before.room_reports, ((id, _), _, now) => {
    report = now else return true
    tenancy = before.tenancies.get(id) else return false
    if not is_found_early(tenancy, before.move_outs.get(id), today) { return true }
    report.findings.all((fixture, found) => {
      at_start = after.starting_fixtures.get((id, fixture)) else return false
      found.all((kind, defect) => (at_start.defects.get(kind)?.count else 0) >= defect.count)
    })
  })
}

// Until a member's inspection is closed, all that goes on the apartment's record excuses them.
fn notes_new_defects(before: State, after: State) -> Bool {
  after.fixtures.all_changes(before.fixtures, ((apartment, id), was, now) => {
    tenancy = after.current_tenancies.get(apartment) else return true
    if after.move_outs.get(tenancy)?.closed_at is not none { return true }

    at_start = after.starting_fixtures.get((tenancy, id))
    Kind.all.all(kind => spots_on(now, kind) <= max(spots_on(was, kind), spots_on(at_start, kind)))
  })
}

// The other way round, what excuses one member goes on the apartment's record for those who follow.
fn shares_excuses(before: State, after: State) -> Bool {
  after.starting_fixtures.all_changes(before.starting_fixtures, ((tenancy, id), was, now) => {
    apartment = after.tenancies.get(tenancy)?.apartment else return false
    on_record = after.fixtures.get((apartment, id))
    Kind.all.all(kind => spots_on(now, kind) <= max(spots_on(was, kind), spots_on(on_record, kind)))
  })
}
