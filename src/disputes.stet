// The departing member answers each charge, and the committee decides those they don't accept. It
// can also lower one that they did.
import error
import json { Json }
import server/http { Request, Response, SignedIn }
import server/verbs { Verbs }
import ./access
import ./charges
import ./move_outs
import ./paging { Paging }
import ./records { Answer, Cents, Charge, Decision, Reason }
import ./refuse
import ./standing
import ./state { database, State }

pub fn add_routes(edit router: http.Router<Text>) {
  router.write("POST /tenancies/:tenancy/charges/:charge/accept", accept)
  router.write("POST /tenancies/:tenancy/charges/:charge/contest", contest)
  router.write("POST /tenancies/:tenancy/charges/:charge/decision", decide)
  router.read("GET /disputes", list)
}

fn accept(caller: SignedIn<Text>, request: Request, tenancy: Str, charge: Str) -> Response {
  answer(caller, request, tenancy, charge, :accepted)
}

data Objection is Json { reason: Reason }

fn contest(
  caller: SignedIn<Text>,
  request: Request,
  tenancy: Str,
  charge: Str,
  objection: Objection,
) -> Response {
  answer(caller, request, tenancy, charge, :contested(objection.reason))
}

// A member may reword or give up an objection until the committee decides, but not take an
// acceptance back.
fn answer(
  caller: SignedIn<Text>,
  request: Request,
  tenancy: Str,
  id: Str,
  new: Answer,
) -> Response {
  access.write_showing_charges(request, caller, tenancy, (state, tx) => {
    access.writer_for(state, tx).must_be_member_of(state, tenancy)
    move_outs.must_be_in(state, tenancy, :closing_to_settlement)
    var charge = error.found(state.charges.get((tenancy, id)))
    if charge.is_final() {
      fail error.conflict("that charge is closed", code: "already_final")
    }

    charge.answer = new
    state.charges.put((tenancy, id), charge)
    http.json_of(200, charges.to_json(state, tenancy, id, charge))
  })
}

data NewDecision is Json { cents: Cents, reason: Reason }

fn decide(
  caller: SignedIn<Text>,
  request: Request,
  tenancy: Str,
  charge: Str,
  new: NewDecision,
) -> Response {
  access.write_showing_charges(request, caller, tenancy, (state, tx) => {
    access.writer_for(state, tx).must_be_judge_of(state, tenancy, charge)
    move_outs.must_be_in(state, tenancy, :closing_to_settlement)
    var row = error.found(state.charges.get((tenancy, charge)))
    if not may_be_decided(state, tenancy, charge, row, tx.now) {
      fail error.conflict("that charge isn't in dispute", code: "not_disputed")
    }

    if new.cents > row.assessed_cents {
      fail refuse.field("cents", "can't be more than was assessed")
    }

    row.decision = Decision { by: tx.user_id, cents: new.cents, reason: new.reason }
    state.charges.put((tenancy, charge), row)
    http.json_of(200, charges.to_json(state, tenancy, charge, row))
  })
}

pub data Dispute is Json { tenancy: Text, address: Text, charges: List<Text> }
pub data Disputes is Json { disputes: List<Dispute>, next: Text? }

// The committee's agenda, with the ids of the charges that are waiting for its decision.
fn list(caller: SignedIn<Text>, request: Request, paging: Paging) -> Disputes {
  now = Clock.now()
  database.read(request, state => list_for(state, caller, paging, now))
}

pub fn list_for(state: State, caller: SignedIn<Text>, paging: Paging, now: Moment) -> Disputes {
  viewer = access.viewer_for(state, caller)
  viewer.must_be_staff()

  // After a handover, an apartment has several tenancies that aren't settled.
  by_apartment = state.tenancies.all_by(it => it.apartment)
  page = by_apartment.page(paging.from, paging.limit, (tenancy, row) => {
    if state.settlements.has(tenancy) { return none }
    disputed = disputed_charges(state, tenancy, now)
    if disputed.is_empty() or not viewer.may_see_charges_of(state, tenancy) { return none }
    Dispute { tenancy, address: state.apartment(row.apartment).address, charges: disputed }
  })

  Disputes { disputes: page.items, next: page.next }
}

fn disputed_charges(state: State, tenancy: Str, now: Moment) -> List<Text> {
  state.charges.all().under(tenancy).to_list().filter_map((((_, id), charge)) => {
    if is_disputed(state, tenancy, id, charge, now) { id } else { none }
  })
}

// An accepted charge isn't in dispute, but a typo in it may come to light before the settlement.
fn may_be_decided(state: State, tenancy: Str, id: Str, charge: Charge, now: Moment) -> Bool {
  claim if result { state.has_heard(tenancy, id, charge, now) }

  is_disputed(state, tenancy, id, charge, now) or state.status_now(tenancy, id, charge) == :accepted
}

fn is_disputed(state: State, tenancy: Str, id: Str, charge: Charge, now: Moment) -> Bool {
  claim if result { state.has_heard(tenancy, id, charge, now) }

  standing.is_disputed(state.status_now(tenancy, id, charge), state.stands_since(tenancy, id), now)
}
