// Closing an inspection turns its findings into charges.
import error
import json { Json }
import time { Date }
import server/http { Request, Response, SignedIn }
import server/verbs { Verbs }
import ./access
import ./calendar
import ./fixtures { DefectJson }
import ./move_outs
import ./pricing
import ./records {
  CanceledFindings, Cents, Charge, Decision, Defects, Kind, Split, Status, Tenancy,
}
import ./standing
import ./state { database, State }

pub fn add_routes(edit router: http.Router<Text>) {
  router.write("POST /tenancies/:tenancy/move-out/close", close)
  router.read("GET /tenancies/:tenancy/charges", list)
}

fn close(caller: SignedIn<Text>, request: Request, tenancy: Str) -> Response {
  access.write_showing_charges(request, caller, tenancy, (state, tx) => {
    row = access.writer_for(state, tx).tenancy_to_inspect(state, tenancy)
    var move_out = move_outs.at_stage(state, tenancy, :inspecting)
    if calendar.date_of(tx.now) < move_out.moves_out_on {
      fail error.conflict("the member hasn't moved out yet", code: "too_early")
    }

    if not state.rooms_to_inspect(tenancy).is_empty() {
      fail error.conflict("some rooms haven't been recorded", code: "rooms_missing")
    }

    if not state.open_notices(tenancy).is_empty() {
      fail error.conflict("a notice of the member's hasn't been answered", code: "notice_open")
    }

    prove every id: Text { state.notices.row((tenancy, id))?.answer != :open }
    move_out.closed_at = tx.now
    move_out.inspectors.push_unique(tx.user_id)
    state.move_outs.put(tenancy, move_out)

    charge_for_damage(edit state, tenancy, row.apartment, move_out.moves_out_on)
    charge_for_removals(edit state, tenancy, row)
    put_canceled_findings_on_record(edit state, row.apartment)
    put_findings_on_record(edit state, tenancy, row.apartment)
    http.json_of(200, charges_json(state, tenancy))
  })
}

// A fixture with only wear or earlier damage gets a charge of 0, which shows the member why.
fn charge_for_damage(edit state: State, tenancy: Str, apartment: Str, moves_out_on: Date) {
  for (_, id) in state.fixtures.all().under(apartment).keys() {
    fixture = state.fixtures.get((apartment, id)) else panic("it was just listed")
    found = reported_defects(state, tenancy, fixture.room, id) else continue
    earlier: Defects = if state.has_backed_out(tenancy) {
      found  // None of it can be theirs.
    } else {
      state.starting_fixtures.get((tenancy, id))?.defects else Map()
    }

    split = pricing.split(fixture, earlier, found, moves_out_on)
    charge = Charge {
      room: fixture.room,
      name: fixture.name,
      basis: :damage(found, split),
      assessed_cents: split.charge_cents,
    }

    state.charges.insert((tenancy, id), charge)
  }
}

fn charge_for_removals(edit state: State, tenancy: Str, row: Tenancy) {
  for (_, id) in state.alterations.all().under(row.apartment).keys() {
    alteration = state.alterations.get((row.apartment, id)) else panic("it was just listed")
    if alteration.responsible != :member(row.member) { continue }
    assessed_cents = reported_estimate(state, tenancy, alteration.room, id) else {
      missing = error.conflict("an alteration's removal has no estimate", code: "estimate_missing")
      fail error.with_field(missing, id)
    }

    charge = Charge {
      room: alteration.room,
      name: alteration.name,
      basis: :removal,
      assessed_cents,
    }

    state.charges.insert((tenancy, id), charge)
  }
}

fn put_canceled_findings_on_record(edit state: State, apartment: Str) {
  claim only_gains(state, old state, apartment)
  claim every key: (Text, Text) {
    was = (old state).canceled_findings.row(key)
    if key.0 == apartment {
      state.canceled_findings.row(key) is none
        and if was is some(kept) { has_spots_of(state, key, kept) }
    } else {
      identical(state.canceled_findings.row(key), was)
    }
  }

  rows = state.canceled_findings.all().under(apartment).to_list()
  for done, (key, kept) in rows {
    invariant only_gains(state, old state, apartment)
    invariant every (seen, was) in rows[..done] { has_spots_of(state, seen, was) }

    var fixture = state.fixtures.get(key) else panic("a retired fixture has no canceled findings")
    fixture.record_canceled(kept.defects)
    state.fixtures.put(key, fixture)
  }

  _ = state.canceled_findings.remove_range(:under(apartment))
}

spec fn has_spots_of(state: State, key: (Text, Text), kept: CanceledFindings) -> Bool {
  state.fixtures.row(key) is some(fixture)
    and every kind: Kind { fixture.spots(kind) >= kept.spots(kind) }
}

// What was found protects the next member, whoever ends up paying for it.
fn put_findings_on_record(edit state: State, tenancy: Str, apartment: Str) {
  claim only_gains(state, old state, apartment)
  claim every room: Text {
    if state.room_reports.row((tenancy, room)) is some(report) {
      every id, found in report.findings { state.shows(apartment, id, found) }
    }
  }

  reports = state.room_reports.all().under(tenancy).to_list()
  for done, (_, report) in reports {
    invariant only_gains(state, old state, apartment)
    invariant every (_, seen) in reports[..done] {
      every id, found in seen.findings { state.shows(apartment, id, found) }
    }

    put_on_record(edit state, apartment, report.findings)
  }
}

fn put_on_record(edit state: State, apartment: Str, findings: Map<Text, Defects>) {
  claim only_gains(state, old state, apartment)
  claim every id, found in findings { state.shows(apartment, id, found) }

  for id, found in findings {
    invariant only_gains(state, old state, apartment)
    invariant every seen, defects in findings {
      _rest.has(seen) or state.shows(apartment, seen, defects)
    }

    var fixture = state.fixtures.get((apartment, id)) else panic("a reported fixture isn't retired")
    fixture.record_all(found)
    state.fixtures.put((apartment, id), fixture)
  }
}

// Only this apartment's fixtures have changed, and none of them has lost a spot.
spec fn only_gains(state: State, earlier: State, apartment: Str) -> Bool {
  every key: (Text, Text) {
    if key.0 == apartment and earlier.fixtures.row(key) is some(was) {
      state.fixtures.row(key) is some(now)
        and every kind: Kind { now.spots(kind) >= was.spots(kind) }
    } else {
      identical(state.fixtures.row(key), earlier.fixtures.row(key))
    }
  }
}

// These two use `read`, since `get` would copy the room's whole report for each of its charges.
fn reported_defects(state: State, tenancy: Str, room: Str, fixture: Str) -> Defects? {
  state.room_reports.read((tenancy, room), report => report.findings.get(fixture))
    else panic("every room has been recorded")
}

fn reported_estimate(state: State, tenancy: Str, room: Str, alteration: Str) -> Cents? {
  state.room_reports.read((tenancy, room), report => report.removal_cents.get(alteration))
    else panic("every room has been recorded")
}

pub data DamageJson is Json { defects: List<DefectJson>, split: Split }
pub type Subject = damage | removal

pub data ChargeJson is Json {
  id: Text,
  subject: Subject,
  room: Text,
  name: Text,
  damage: DamageJson?,
  assessed_cents: Int,
  status: Status,
  answer_by: Moment?,  // while it's unanswered
  objection: Text?,
  decision: Decision?,
  owed_cents: Int?,
}

pub fn to_json(state: State, tenancy: Str, id: Str, charge: Charge) -> ChargeJson {
  (subject, damage): (Subject, DamageJson?) = match charge.basis {
    :damage(found, split) => (:damage, DamageJson { defects: fixtures.defects_json(found), split })
    :removal => (:removal, none)
  }

  status = state.status(tenancy, id, charge)
  ChargeJson {
    id,
    subject,
    room: charge.room,
    name: charge.name,
    damage,
    assessed_cents: charge.assessed_cents,
    status,
    answer_by: if status == :unanswered {
      standing.answer_by(state.stands_since(tenancy, id))
    } else {
      none
    },
    objection: if charge.answer is :contested(reason) { reason } else { none },
    decision: charge.decision,
    owed_cents: standing.owed(charge, status),
  }
}

pub data Charges is Json { charges: List<ChargeJson> }

pub fn charges_json(state: State, tenancy: Str) -> Charges {
  charges = state.charges.keys_in(:under(tenancy)).map(key => {
    to_json(state, tenancy, key.1, state.charges.get(key) else panic("it was just listed"))
  })

  Charges { charges }
}

fn list(caller: SignedIn<Text>, request: Request, tenancy: Str) -> Charges {
  database.read(request, state => list_for(state, caller, tenancy))
}

pub fn list_for(state: State, caller: SignedIn<Text>, tenancy: Str) -> Charges {
  access.viewer_for(state, caller).must_see_charges_of(state, tenancy)
  charges_json(state, tenancy)
}
