// Who may do what. Handlers don't test the caller themselves.
import error
import server/http { Request, Response, SignedIn }
import server/saved_state { Edit, Tx }
import ./records { Tenancy }
import ./state { database, office_rank, Role, State }

// Who is asking.
pub check Viewer { pub readonly id: Text, pub readonly role: Role }

pub fn viewer_for(state: State, caller: SignedIn<Text>) -> Viewer {
  Viewer { id: caller.id, role: state.role_of(caller.id, caller.role) }
}

// Use this inside a change, so that the proofs of the rules know who it's for.
pub fn writer_for(state: State, tx: Tx) -> Viewer {
  Viewer { id: tx.user_id, role: state.role_of(tx.user_id, tx.role) }
}

pub fn Viewer.must_be(self, role: Role) {
  if @role != role { fail not_allowed() }
}

pub fn Viewer.is_staff(self) -> Bool { @role != :member }

pub fn Viewer.must_be_staff(self) {
  if not @is_staff() { fail not_allowed() }
}

fn not_allowed() -> error.Error {
  error.forbidden("your role doesn't allow that", code: "not_allowed")
}

// Someone else's tenancy gets 404, as if it didn't exist.
pub fn Viewer.tenancy_to_read(self, state: State, id: Str) -> Tenancy {
  claim succeeds
    == (state.tenancies.row(id) is some(row) and (@role != :member or row.member == @id))

  tenancy = error.found(state.tenancies.get(id))
  if tenancy.member != @id and not @is_staff() { fail error.not_found() }
  tenancy
}

// Staff can read any tenancy, but not the charges of a member whose apartment they take over.
pub fn Viewer.may_see_charges_of(self, state: State, tenancy: Str) -> Bool {
  if state.tenancy(tenancy).member == @id { return true }
  @is_staff() and state.incoming_member(tenancy) != @id and not state.rents_later(@id, tenancy)
}

pub fn Viewer.must_see_charges_of(self, state: State, tenancy: Str) {
  _ = @tenancy_to_read(state, tenancy)
  if not @may_see_charges_of(state, tenancy) { fail conflict_of_interest() }
}

// Makes a write whose reply shows a tenancy's charges. A repeat is sent the stored reply without
// running `change`, so this asks whether the caller may still read them.
pub fn write_showing_charges(
  request: Request,
  caller: SignedIn<Text>,
  tenancy: Str,
  change: Edit<State, Response>,
) -> Response {
  claim if succeeds and result.is_repeat { Viewer.must_see_charges_of(tenancy: tenancy) returned _ }

  response = database.write(request, caller, change)
  if response.is_repeat {
    state = database.state()
    viewer_for(state, caller).must_see_charges_of(state, tenancy)
  }

  response
}

pub fn Viewer.must_be_member_of(self, state: State, tenancy: Str) {
  if @tenancy_to_read(state, tenancy).member != @id { fail not_allowed() }
}

pub fn Viewer.must_be_incoming_after(self, state: State, tenancy: Str) {
  if state.incoming_member(tenancy) == @id { return }
  _ = @tenancy_to_read(state, tenancy)
  fail not_allowed()
}

pub fn Viewer.must_be_judge_of(self, state: State, tenancy: Str, charge: Str) {
  @must_be(:committee)
  has_judged = state.finders.get(charge) == @id or state.has_rejected_notice(@id, tenancy, charge)
  has_stake = state.is_party(@id, tenancy) or state.rents_later(@id, tenancy)
  if has_judged or has_stake or state.has_inspected(@id, tenancy) { fail conflict_of_interest() }
}

pub fn Viewer.must_be_inspector_of(self, state: State, apartment: Str) {
  @must_be(:inspector)
  if state.current_tenancies.get(apartment) is some(tenancy) and state.is_party(@id, tenancy) {
    fail conflict_of_interest()
  }
}

pub fn Viewer.tenancy_to_inspect(self, state: State, id: Str) -> Tenancy {
  @must_be(:inspector)
  if state.is_party(@id, id) { fail conflict_of_interest() }
  error.found(state.tenancies.get(id))
}

pub fn Viewer.is_resident_of(self, state: State, apartment: Str) -> Bool {
  state.resident(apartment) == @id
}

pub fn Viewer.must_live_in_or_inspect(self, state: State, apartment: Str) {
  if @is_resident_of(state, apartment) { return }
  @must_rent_or_be_staff(state, apartment)
  @must_be_inspector_of(state, apartment)
}

pub fn Viewer.must_rent_or_be_staff(self, state: State, apartment: Str) {
  if @is_staff() { return }
  _ = @tenancy_to_read(state, error.found(state.current_tenancies.get(apartment)))
}

fn conflict_of_interest() -> error.Error {
  error.forbidden("you're involved in this tenancy", code: "conflict_of_interest")
}

// The office speaks for the cooperative, so its account can't also hold a post or rent a home.
pub fn must_name_a_member(tx: Tx, id: Str) {
  account = tx.members.get(id) else fail error.not_found("there's no such member")
  if account.role >= office_rank {
    fail error.conflict("that's the office's account", code: "not_a_member")
  }
}
