// Opening a move-out, and following its progress.
import error
import json { Json }
import time { Date }
import server/http { Request, Response, SignedIn }
import server/verbs { Verbs }
import ./access
import ./calendar
import ./records { CanceledFindings, Defects, Incoming, Kind, MoveOut }
import ./refuse
import ./standing
import ./state { database, Stage, State }

pub fn add_routes(edit router: http.Router<Text>) {
  router.write("PUT /tenancies/:tenancy/move-out", schedule)
  router.read("GET /tenancies/:tenancy/move-out", show)
  router.write("DELETE /tenancies/:tenancy/move-out", cancel)
}

// The part of a move-out in which a step can be taken. A handover leaves the stage at `reviewing`.
pub table Period        | stages: [Stage]           | ends_at_handover: Bool {
  until_closing         | [:inspecting]             | false
  until_handover        | [:inspecting, :reviewing] | true
  closing_to_handover   | [:reviewing]              | true
  closing_to_settlement | [:reviewing]              | false
}

// A step acts on the move-out, so it gets 404 if there's none, and 409 if it's too early or late.
pub fn must_be_in(state: State, tenancy: Str, period: Period) {
  if not state.move_outs.has(tenancy) { fail error.not_found() }

  stage = state.stage(tenancy)
  if not period.stages.has(stage) { fail wrong_stage(stage) }
  if period.ends_at_handover and state.handovers.has(tenancy) {
    fail error.conflict("the apartment has been handed over", code: "handed_over")
  }
}

pub table wrong_stage(stage: Stage) -> error.Error {
  :living     => error.conflict("no move-out has been opened", code: "wrong_stage")
  :inspecting => error.conflict("the inspection hasn't been closed yet", code: "wrong_stage")
  :reviewing  => error.conflict("the inspection has been closed", code: "wrong_stage")
  :settled    => error.conflict("the move-out has been settled", code: "wrong_stage")
}

// If the tenancy's move-out has been opened, this keeps the inspector from deciding its disputes.
pub fn list_inspector(edit state: State, tenancy: Str, inspector: Str) {
  var move_out = state.move_outs.get(tenancy) else return
  move_out.inspectors.push_unique(inspector)
  state.move_outs.put(tenancy, move_out)
}

// The same for the tenancy of whoever answers for the apartment now.
pub fn list_inspector_in(edit state: State, apartment: Str, inspector: Str) {
  if state.occupancy(apartment) is some(tenancy) { list_inspector(edit state, tenancy, inspector) }
}

pub data Progress is Json {
  stage: Stage,
  moves_out_on: Date,
  rooms_to_inspect: List<Text>,
  answer_by: Moment?,
  incoming: Incoming?,
  next_tenancy: Text?,  // after a handover
}

fn progress(state: State, tenancy: Str) -> Progress {
  move_out = error.found(state.move_outs.get(tenancy))
  Progress {
    stage: state.stage(tenancy),
    moves_out_on: move_out.moves_out_on,
    rooms_to_inspect: state.rooms_to_inspect(tenancy),
    answer_by: move_out.closed_at.map(moment => standing.answer_by(moment)),
    incoming: move_out.incoming,
    next_tenancy: state.handovers.read(tenancy, handover => handover.next_tenancy),
  }
}

data Schedule is Json { moves_out_on: Date }

// Opens a move-out, or changes its date.
fn schedule(caller: SignedIn<Text>, request: Request, tenancy: Str, new: Schedule) -> Response {
  database.write(request, caller, (state, tx) => {
    access.writer_for(state, tx).must_be(:office)

    // A tenancy that hasn't begun can end today, so that a member who backs out, or a mistyped
    // year, doesn't hold up the apartment.
    moved_in_on = error.found(state.tenancies.get(tenancy)).moved_in_on
    if new.moves_out_on < moved_in_on and new.moves_out_on < calendar.date_of(tx.now) {
      fail refuse.field("moves_out_on", "can't be before the member moved in")
    }

    var move_out = if state.stage(tenancy) == :living {
      MoveOut { moves_out_on: new.moves_out_on }
    } else {
      must_be_in(state, tenancy, :until_closing)
      state.move_out(tenancy)
    }

    if move_out.incoming is some(incoming) and new.moves_out_on > incoming.moves_in_on {
      fail refuse.field("moves_out_on", "can't be after the next member moves in")
    }

    move_out.moves_out_on = new.moves_out_on
    state.move_outs.put(tenancy, move_out)
    http.json_of(200, progress(state, tenancy))
  })
}

fn show(caller: SignedIn<Text>, request: Request, tenancy: Str) -> Progress {
  database.read(request, state => progress_for(state, caller, tenancy))
}

pub fn progress_for(state: State, caller: SignedIn<Text>, tenancy: Str) -> Progress {
  _ = access.viewer_for(state, caller).tenancy_to_read(state, tenancy)
  progress(state, tenancy)
}

// The member is staying after all, so the reports are dropped, and only their findings are kept.
fn cancel(caller: SignedIn<Text>, request: Request, tenancy: Str) -> Response {
  database.write(request, caller, (state, tx) => {
    access.writer_for(state, tx).must_be(:office)
    must_be_in(state, tenancy, :until_closing)
    keep_reported_findings(edit state, tenancy, state.tenancy(tenancy).apartment)
    state.move_outs.remove(tenancy)
    _ = state.room_reports.remove_range(:under(tenancy))
    http.empty(204)
  })
}

fn keep_reported_findings(edit state: State, tenancy: Str, apartment: Str) {
  claim keeps_all_of(state, old state)
  claim every room: Text {
    if state.room_reports.row((tenancy, room)) is some(report) {
      every id, found in report.findings { keeps(state, apartment, id, found) }
    }
  }

  reports = state.room_reports.all().under(tenancy).to_list()
  for done, (_, report) in reports {
    invariant keeps_all_of(state, old state)
    invariant every (_, seen) in reports[..done] {
      every id, found in seen.findings { keeps(state, apartment, id, found) }
    }

    keep_findings(edit state, apartment, report.findings)
  }
}

fn keep_findings(edit state: State, apartment: Str, findings: Map<Text, Defects>) {
  claim keeps_all_of(state, old state)
  claim every id, found in findings { keeps(state, apartment, id, found) }

  for id, found in findings {
    var kept = state.canceled_findings.get((apartment, id)) else CanceledFindings {}
    kept.record_all(found)
    state.canceled_findings.put((apartment, id), kept)
  }
}

spec fn keeps(state: State, apartment: Str, id: Str, found: Defects) -> Bool {
  state.canceled_findings.row((apartment, id)) is some(kept)
    and every kind, defect in found { kept.spots(kind) >= defect.count }
}

spec fn keeps_all_of(state: State, earlier: State) -> Bool {
  every key: (Text, Text) {
    if earlier.canceled_findings.row(key) is some(was) {
      state.canceled_findings.row(key) is some(now)
        and every kind: Kind { now.spots(kind) >= was.spots(kind) }
    }
  }
}
