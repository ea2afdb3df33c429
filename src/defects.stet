// Putting defects on an apartment's record, and on its resident's starting record.
import error
import ./records { CanceledFindings, Defect, Defects, Kind }
import ./state { State }

// ## One fixture

fn put_on_record(edit state: State, apartment: Str, id: Str, found: Defects) {
  var fixture = state.fixtures.get((apartment, id)) else panic("the fixture was checked")
  fixture.record_all(found)
  state.fixtures.put((apartment, id), fixture)
}

// A fixture that was installed during the tenancy joins the starting record with its first defect.
fn put_on_both_records(edit state: State, tenancy: Str, apartment: Str, id: Str, found: Defects) {
  var at_start = state.starting_fixtures.get((tenancy, id))
    else state.fixtures.get((apartment, id))
    else panic("the fixture was checked")
  at_start.excuse(found)
  state.starting_fixtures.put((tenancy, id), at_start)
  put_on_record(edit state, apartment, id, found)
}

// ## Defects that aren't the resident's

// Records what an inspector has seen outside a room report, so that no resident is charged for it.
pub fn record(edit state: State, apartment: Str, fixture: Str, kind: Kind, take defect: Defect) {
  if not state.fixtures.has((apartment, fixture)) { fail error.not_found() }
  found = Map.of_pairs([(kind, defect)])
  match state.occupancy(apartment) {
    some(tenancy) => put_on_both_records(edit state, tenancy, apartment, fixture, found)
    none => put_on_record(edit state, apartment, fixture, found)
  }
}

// Nobody who moves in later caused these, and by then the report may have been replaced or dropped.
pub fn record_early_findings(
  edit state: State,
  tenancy: Str,
  apartment: Str,
  findings: Map<Text, Defects>,
) {
  claim every key: (Text, Text) {
    has_gained(state, old state, key, if key.0 == apartment { findings.get(key.1) } else { none })
  }

  claim every key: (Text, Text) {
    is_excused(
      state,
      old state,
      key,
      apartment,
      if key.0 == tenancy { findings.get(key.1) } else { none },
    )
  }

  for id, found in findings {
    invariant every key: (Text, Text) {
      is_done = key.0 == apartment and not _rest.has(key.1)
      has_gained(state, old state, key, if is_done { findings.get(key.1) } else { none })
    }

    invariant every key: (Text, Text) {
      is_done = key.0 == tenancy and not _rest.has(key.1)
      is_excused(state, old state, key, apartment, if is_done { findings.get(key.1) } else { none })
    }

    put_on_both_records(edit state, tenancy, apartment, id, found)
  }
}

// These two say what has become of one row of each record. It's unchanged if nothing was found.
spec fn has_gained(state: State, earlier: State, key: (Text, Text), finding: Defects?) -> Bool {
  found = finding else return identical(state.fixtures.row(key), earlier.fixtures.row(key))
  earlier.fixtures.row(key) is some(was)
    and state.fixtures.row(key) is some(now)
    and now.has_gained(found, was)
}

spec fn is_excused(
  state: State,
  earlier: State,
  key: (Text, Text),
  apartment: Str,
  finding: Defects?,
) -> Bool {
  row = state.starting_fixtures.row(key)
  found = finding else return identical(row, earlier.starting_fixtures.row(key))
  on_record = earlier.fixtures.row((apartment, key.1)) else return false
  was = earlier.starting_fixtures.row(key) else on_record
  row is some(now) and now.has_gained(found, was) and now.has_entries_of(was)
}

// ## At a closing

pub fn record_canceled_findings(edit state: State, apartment: Str) {
  claim only_gains(state, old state, apartment)
  claim every key: (Text, Text) {
    was = (old state).canceled_findings.row(key)
    if key.0 == apartment {
      state.canceled_findings.row(key) is none
        and if was is some(kept) { has_spots_of(state, key, kept) }
    } else {
      identical(state.canceled_findings.row(key), was)
    }
  }

  rows = state.canceled_findings.all().under(apartment).to_list()
  for done, (key, kept) in rows {
    invariant only_gains(state, old state, apartment)
    invariant every (seen, was) in rows[..done] { has_spots_of(state, seen, was) }

    var fixture = state.fixtures.get(key) else panic("a retired fixture has no canceled findings")
    fixture.record_canceled(kept.defects)
    state.fixtures.put(key, fixture)
  }

  _ = state.canceled_findings.remove_range(:under(apartment))
}

spec fn has_spots_of(state: State, key: (Text, Text), kept: CanceledFindings) -> Bool {
  state.fixtures.row(key) is some(fixture)
    and every kind: Kind { fixture.spots(kind) >= kept.spots(kind) }
}

// What was found protects the next member, whoever ends up paying for it.
pub fn record_reports(edit state: State, tenancy: Str, apartment: Str) {
  claim only_gains(state, old state, apartment)
  claim every room: Text {
    if state.room_reports.row((tenancy, room)) is some(report) {
      every id, found in report.findings { state.shows(apartment, id, found) }
    }
  }

  reports = state.room_reports.all().under(tenancy).to_list()
  for done, (_, report) in reports {
    invariant only_gains(state, old state, apartment)
    invariant every (_, seen) in reports[..done] {
      every id, found in seen.findings { state.shows(apartment, id, found) }
    }

    record_findings(edit state, apartment, report.findings)
  }
}

fn record_findings(edit state: State, apartment: Str, findings: Map<Text, Defects>) {
  claim only_gains(state, old state, apartment)
  claim every id, found in findings { state.shows(apartment, id, found) }

  for id, found in findings {
    invariant only_gains(state, old state, apartment)
    invariant every seen, defects in findings {
      _rest.has(seen) or state.shows(apartment, seen, defects)
    }

    put_on_record(edit state, apartment, id, found)
  }
}

// Only this apartment's fixtures have changed, and none of them has lost a spot.
spec fn only_gains(state: State, earlier: State, apartment: Str) -> Bool {
  every key: (Text, Text) {
    if key.0 == apartment and earlier.fixtures.row(key) is some(was) {
      state.fixtures.row(key) is some(now)
        and every kind: Kind { now.spots(kind) >= was.spots(kind) }
    } else {
      identical(state.fixtures.row(key), earlier.fixtures.row(key))
    }
  }
}
