// Closing an inspection turns its findings into charges.
import error
import time { Date }
import server/http { Request, Response, SignedIn }
import server/verbs { Verbs }
import ./access
import ./calendar
import ./charges
import ./defects
import ./move_outs
import ./pricing
import ./records { Cents, Charge, Defects, Tenancy }
import ./state { database, State }

pub fn add_routes(edit router: http.Router<Text>) {
  router.write("POST /tenancies/:tenancy/move-out/close", close)
}

fn close(caller: SignedIn<Text>, request: Request, tenancy: Str) -> Response {
  access.write_showing_charges(request, caller, tenancy, (state, tx) => {
    row = access.writer_for(state, tx).tenancy_to_inspect(state, tenancy)
    move_outs.must_be_in(state, tenancy, :until_closing)
    var move_out = state.move_out(tenancy)
    if calendar.date_of(tx.now) < move_out.moves_out_on {
      fail error.conflict("the member hasn't moved out yet", code: "too_early")
    }

    if not state.rooms_to_inspect(tenancy).is_empty() {
      fail error.conflict("some rooms haven't been recorded", code: "rooms_missing")
    }

    if not state.open_notices(tenancy).is_empty() {
      fail error.conflict("a notice of the member's hasn't been answered", code: "notice_open")
    }

    prove every id: Text { state.notices.row((tenancy, id))?.answer != :open }
    move_out.closed_at = tx.now
    move_out.inspectors.push_unique(tx.user_id)
    state.move_outs.put(tenancy, move_out)

    charge_for_damage(edit state, tenancy, row.apartment, move_out.moves_out_on)
    charge_for_removals(edit state, tenancy, row)
    defects.record_canceled_findings(edit state, row.apartment)
    defects.record_reports(edit state, tenancy, row.apartment)
    http.json_of(200, charges.charges_json(state, tenancy))
  })
}

// A fixture with only wear or earlier damage gets a charge of 0, which shows the member why.
fn charge_for_damage(edit state: State, tenancy: Str, apartment: Str, moves_out_on: Date) {
  for (_, id) in state.fixtures.all().under(apartment).keys() {
    fixture = state.fixtures.get((apartment, id)) else panic("it was just listed")
    found = reported_defects(state, tenancy, fixture.room, id) else continue
    earlier: Defects = if state.has_backed_out(tenancy) {
      found  // None of it can be theirs.
    } else {
      state.starting_fixtures.get((tenancy, id))?.defects else Map()
    }

    split = pricing.split(fixture, earlier, found, moves_out_on)
    charge = Charge {
      room: fixture.room,
      name: fixture.name,
      basis: :damage(found, split),
      assessed_cents: split.charge_cents,
    }

    state.charges.insert((tenancy, id), charge)
  }
}

fn charge_for_removals(edit state: State, tenancy: Str, row: Tenancy) {
  for (_, id) in state.alterations.all().under(row.apartment).keys() {
    alteration = state.alterations.get((row.apartment, id)) else panic("it was just listed")
    if alteration.responsible != :member(row.member) { continue }
    assessed_cents = reported_estimate(state, tenancy, alteration.room, id) else {
      missing = error.conflict("an alteration's removal has no estimate", code: "estimate_missing")
      fail error.with_field(missing, id)
    }

    charge = Charge {
      room: alteration.room,
      name: alteration.name,
      basis: :removal,
      assessed_cents,
    }

    state.charges.insert((tenancy, id), charge)
  }
}

// These two use `read`, since `get` would copy the room's whole report for each of its charges.
fn reported_defects(state: State, tenancy: Str, room: Str, fixture: Str) -> Defects? {
  state.room_reports.read((tenancy, room), report => report.findings.get(fixture))
    else panic("every room has been recorded")
}

fn reported_estimate(state: State, tenancy: Str, room: Str, alteration: Str) -> Cents? {
  state.room_reports.read((tenancy, room), report => report.removal_cents.get(alteration))
    else panic("every room has been recorded")
}
