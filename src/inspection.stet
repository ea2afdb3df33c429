// What the inspector finds in each room.
import error
import json { Json }
import server/http { Request, Response, SignedIn }
import server/verbs { Verbs }
import ./access
import ./calendar
import ./defects
import ./fixtures { DefectJson }
import ./move_outs
import ./records { Cents, Defects, RoomReport }
import ./refuse
import ./state { database, State }

pub fn add_routes(edit router: http.Router<Text>) {
  // This has room for every kind of defect on all of an apartment's fixtures.
  router.with(http.Options { max_body: 5_000_000, cpu: 2s }, group => {
    group.write("PUT /tenancies/:tenancy/move-out/rooms/:room", record_room)
  })

  router.read("GET /tenancies/:tenancy/move-out/rooms/:room", show_room)
}

pub data Finding is Json { fixture: Text, defects: List<DefectJson> }
pub data Estimate is Json { alteration: Text, removal_cents: Cents }

// `findings` has no default, or leaving it out would erase the room's. A missing estimate holds up
// the closing, so `removals` can't be lost in that way.
pub data Report is Json { findings: List<Finding>, removals: List<Estimate> = [] }

// The inspector records all that they see, old or new. A second report replaces the first.
fn record_room(
  caller: SignedIn<Text>,
  request: Request,
  tenancy: Str,
  room: Str,
  report: Report,
) -> Response {
  database.write(request, caller, (state, tx) => {
    apartment = access.writer_for(state, tx).tenancy_to_inspect(state, tenancy).apartment
    move_outs.must_be_in(state, tenancy, :until_closing)
    if not state.apartment(apartment).rooms.any(name => name == room) { fail error.not_found() }

    findings = checked_findings(state, apartment, room, report.findings)
    removal_cents = checked_estimates(state, apartment, room, report.removals)
    move_outs.list_inspector(edit state, tenancy, tx.user_id)
    if not state.has_lived_there_before(tenancy, calendar.date_of(tx.now)) {
      defects.record_early_findings(edit state, tenancy, apartment, findings)
    }

    state.room_reports.put((tenancy, room), RoomReport { findings, removal_cents })
    http.empty(204)
  })
}

fn checked_findings(
  state: State,
  apartment: Str,
  room: Str,
  sent: [Finding],
) -> Map<Text, Defects> {
  var findings = Map<Text, Defects>()
  for at, finding in sent {
    field = "findings[{at}]"
    if state.fixtures.get((apartment, finding.fixture))?.room != room {
      fail refuse.field("{field}.fixture", "isn't in this room")
    }

    if findings.has(finding.fixture) { fail refuse.field("{field}.fixture", "is listed twice") }

    var found: Defects = Map()
    for seen in finding.defects {
      if found.has(seen.kind) { fail refuse.field("{field}.defects", "lists a kind twice") }
      found[seen.kind] = seen.to_defect()
    }

    if not found.is_empty() { findings[finding.fixture] = found }
  }

  findings
}

fn checked_estimates(
  state: State,
  apartment: Str,
  room: Str,
  sent: [Estimate],
) -> Map<Text, Cents> {
  var estimates = Map<Text, Cents>()
  for at, estimate in sent {
    field = "removals[{at}].alteration"
    if state.alterations.get((apartment, estimate.alteration))?.room != room {
      fail refuse.field(field, "isn't in this room")
    }

    if estimates.has(estimate.alteration) { fail refuse.field(field, "is listed twice") }
    estimates[estimate.alteration] = estimate.removal_cents
  }

  estimates
}

fn show_room(caller: SignedIn<Text>, request: Request, tenancy: Str, room: Str) -> Report {
  database.read(request, state => report_for(state, caller, tenancy, room))
}

pub fn report_for(state: State, caller: SignedIn<Text>, tenancy: Str, room: Str) -> Report {
  _ = access.viewer_for(state, caller).tenancy_to_read(state, tenancy)
  report = error.found(state.room_reports.get((tenancy, room)))
  Report {
    findings: report.findings.map((fixture, found) => {
      Finding { fixture, defects: fixtures.defects_json(found) }
    }),
    removals: report.removal_cents.map((alteration, removal_cents) => {
      Estimate { alteration, removal_cents }
    }),
  }
}
