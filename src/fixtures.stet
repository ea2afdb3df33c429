// What's in each room, and what's wrong with it.
import error
import json { Json }
import time { Date }
import server/http { Created, Reply, Request, Response, SignedIn }
import server/verbs { Verbs }
import ./access
import ./calendar
import ./defects
import ./move_outs
import ./records {
  Cents, Count, Defect, Defects, Fixture, FixtureValues, Kind, LifeYears, Name, Note, Room,
}
import ./refuse
import ./state { database, State }

const max_per_apartment = 500

pub fn add_routes(edit router: http.Router<Text>) {
  router.write("POST /apartments/:apartment/fixtures", install)
  router.write("PUT /apartments/:apartment/fixtures/:fixture", correct)
  router.write("DELETE /apartments/:apartment/fixtures/:fixture", retire)
  router.write("POST /apartments/:apartment/fixtures/:fixture/defects", record_defect)
  router.write("DELETE /apartments/:apartment/fixtures/:fixture/defects/:kind", record_repair)
}

pub data DefectJson is Json { kind: Kind, count: Count, repair_cents: Cents, note: Note = "" }

pub fn DefectJson.to_defect(self) -> Defect {
  Defect { count: @count, repair_cents: @repair_cents, note: @note }
}

pub fn defects_json(found: Defects) -> List<DefectJson> {
  found.map((kind, defect) => defect_json(kind, defect))
}

fn defect_json(kind: Kind, defect: Defect) -> DefectJson {
  DefectJson { kind, count: defect.count, repair_cents: defect.repair_cents, note: defect.note }
}

pub data FixtureJson is Json {
  id: Text,
  room: Text,
  name: Text,
  installed_on: Date,
  life_years: Int,
  replacement_cents: Int,
  defects: List<DefectJson>,

  // These three are left out if there are none.
  other_entries: List<DefectJson>?,
  earlier_values: List<FixtureValues>?,
  canceled_findings: List<DefectJson>? = none,
}

pub fn to_json(id: Str, fixture: Fixture) -> FixtureJson {
  others = fixture.other_entries.map(((kind, defect)) => defect_json(kind, defect))
  FixtureJson {
    id,
    room: fixture.room,
    name: fixture.name,
    installed_on: fixture.installed_on,
    life_years: fixture.life_years,
    replacement_cents: fixture.replacement_cents,
    defects: defects_json(fixture.defects),
    other_entries: if others.is_empty() { none } else { others },
    earlier_values: if fixture.earlier_values.is_empty() { none } else { fixture.earlier_values },
  }
}

// A fixture as staff see it in its apartment. A starting record has no canceled findings.
pub fn to_staff_json(state: State, apartment: Str, id: Str, fixture: Fixture) -> FixtureJson {
  kept = state.canceled_findings.get((apartment, id))
  FixtureJson {
    ..to_json(id, fixture),
    canceled_findings: kept.map(it => defects_json(it.defects)),
  }
}

// A `format.Flat<FixtureValues>` would be shorter, but changes which bad field a refusal names.
data NewFixture is Json {
  room: Room,
  name: Name,
  installed_on: Date,
  life_years: LifeYears,
  replacement_cents: Cents,
}

fn NewFixture.values(self) -> FixtureValues {
  NewFixture { name, installed_on, life_years, replacement_cents, .. } = self
  FixtureValues { name, installed_on, life_years, replacement_cents }
}

fn install(caller: SignedIn<Text>, request: Request, apartment: Str, new: NewFixture) -> Response {
  database.write(request, caller, (state, tx) => {
    access.writer_for(state, tx).must_be(:office)
    if not error.found(state.apartments.get(apartment)).rooms.has(new.room) {
      fail refuse.field("room", "isn't in this apartment")
    }

    today = calendar.date_of(tx.now)
    must_be_installed_by(today, new.installed_on)

    if state.fixtures.count_under(apartment) >= max_per_apartment {
      fail error.conflict("this apartment has too many fixtures", code: "too_many")
    }

    (id, fixture) = (tx.new_id(), Fixture(new.room, new.values()))
    state.fixtures.insert((apartment, id), fixture)

    // What was there before the member has to be in their starting record, so that they can check
    // it. Adding it later would let an old fixture come back without its damage.
    if state.occupancy(apartment) is some(tenancy) {
      moved_in_on = state.tenancy(tenancy).moved_in_on
      if fixture.installed_on < moved_in_on {
        if today > moved_in_on {
          fail error.conflict("the resident moved in after that date", code: "predates_tenancy")
        }

        state.starting_fixtures.insert((tenancy, id), fixture)
      }
    }

    Created(to_json(id, fixture)).respond()
  })
}

fn must_be_installed_by(today: Date, installed_on: Date) {
  if installed_on > today { fail refuse.field("installed_on", "can't be in the future") }
}

// Mends a typo. It stays the same fixture, with all that's been recorded about it.
fn correct(
  caller: SignedIn<Text>,
  request: Request,
  apartment: Str,
  fixture: Str,
  values: FixtureValues,
) -> Response {
  database.write(request, caller, (state, tx) => {
    access.writer_for(state, tx).must_be(:office)
    var current = error.found(state.fixtures.get((apartment, fixture)))
    must_be_installed_by(calendar.date_of(tx.now), values.installed_on)
    if current.values() != values {
      current.correct(values)
      state.fixtures.put((apartment, fixture), current)
      if state.occupancy(apartment) is some(tenancy) {
        correct_starting_record(edit state, tenancy, fixture, current.room, values)
      }
    }

    http.json_of(200, to_staff_json(state, apartment, fixture, current))
  })
}

// A starting record never loses anything, so it keeps the values that it has shown.
fn correct_starting_record(
  edit state: State,
  tenancy: Str,
  id: Str,
  room: Room,
  values: FixtureValues,
) {
  if state.starting_fixtures.get((tenancy, id)) is some(shown) {
    if shown.values() == values { return }
    var at_start = shown
    at_start.earlier_values.push_unique(shown.values())
    at_start.correct(values)
    state.starting_fixtures.put((tenancy, id), at_start)
  } else if values.installed_on < state.tenancy(tenancy).moved_in_on {
    // It turns out to have been there before the member, so they have to be able to check it.
    state.starting_fixtures.insert((tenancy, id), Fixture(room, values))
  }
}

// To replace a fixture, retire it and install another.
fn retire(caller: SignedIn<Text>, request: Request, apartment: Str, fixture: Str) -> Response {
  database.write(request, caller, (state, tx) => {
    access.writer_for(state, tx).must_be(:office)
    room = error.found(state.fixtures.get((apartment, fixture))).room
    if state.occupancy(apartment) is some(tenancy)
        and state.room_reports.get((tenancy, room)) is some(report)
        and report.findings.has(fixture) {
      fail error.conflict("an open inspection has findings on it", code: "in_report")
    }

    if state.occupancy(apartment) is some(tenancy)
        and state.open_notices(tenancy).any(notice => notice.fixture == fixture) {
      fail error.conflict("a notice about it hasn't been answered", code: "notice_open")
    }

    state.fixtures.remove((apartment, fixture))
    state.canceled_findings.remove((apartment, fixture))
    http.empty(204)
  })
}

fn record_defect(
  caller: SignedIn<Text>,
  request: Request,
  apartment: Str,
  fixture: Str,
  seen: DefectJson,
) -> Response {
  database.write(request, caller, (state, tx) => {
    access.writer_for(state, tx).must_be_inspector_of(state, apartment)
    defects.record(edit state, apartment, fixture, seen.kind, seen.to_defect())
    move_outs.list_inspector_in(edit state, apartment, tx.user_id)
    recorded = state.fixtures.get((apartment, fixture)) else panic("a defect was just put on it")
    http.json_of(200, to_staff_json(state, apartment, fixture, recorded))
  })
}

fn record_repair(
  caller: SignedIn<Text>,
  request: Request,
  apartment: Str,
  fixture: Str,
  kind: Kind,
) -> Response {
  database.write(request, caller, (state, tx) => {
    access.writer_for(state, tx).must_be_inspector_of(state, apartment)
    var current = error.found(state.fixtures.get((apartment, fixture)))
    recorded = current.defects.swap_remove(kind)
    canceled = strike_canceled_finding(edit state, apartment, fixture, kind)
    _ = error.found(recorded else canceled)
    state.fixtures.put((apartment, fixture), current)
    http.empty(204)
  })
}

// Returns the finding that was struck, if there was one.
fn strike_canceled_finding(edit state: State, apartment: Str, fixture: Str, kind: Kind) -> Defect? {
  var kept = try state.canceled_findings.get((apartment, fixture))
  struck = try kept.defects.swap_remove(kind)
  if kept.defects.is_empty() {
    state.canceled_findings.remove((apartment, fixture))
  } else {
    state.canceled_findings.put((apartment, fixture), kept)
  }

  struck
}
