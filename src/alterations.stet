// What members have built in themselves, and who has to remove it.
import error
import json { Json }
import server/http { Created, Reply, Request, Response, SignedIn }
import server/verbs { Verbs }
import ./access
import ./calendar
import ./move_outs
import ./records { Alteration, Approval, Name, Party, Room }
import ./refuse
import ./state { database, State }

const max_per_apartment = 200

pub fn add_routes(edit router: http.Router<Text>) {
  router.write("POST /apartments/:apartment/alterations", declare)
  router.read("GET /apartments/:apartment/alterations", list)
  router.write("PUT /apartments/:apartment/alterations/:alteration/approval", set_approval)
  router.write("DELETE /apartments/:apartment/alterations/:alteration", record_removal)
}

pub data AlterationJson is Json {
  id: Text,
  room: Text,
  name: Text,
  approval: Approval,
  responsible: Party,
}

pub fn to_json(id: Str, alteration: Alteration) -> AlterationJson {
  Alteration { room, name, approval, responsible, .. } = alteration
  AlterationJson { id, room, name, approval, responsible }
}

data NewAlteration is Json { room: Room, name: Name }

// The resident declares an alteration, or an inspector records one that they didn't. One that turns
// up while nobody lives there is the cooperative's, even if the next tenancy is already on file.
fn declare(
  caller: SignedIn<Text>,
  request: Request,
  apartment: Str,
  new: NewAlteration,
) -> Response {
  database.write(request, caller, (state, tx) => {
    writer = access.writer_for(state, tx)
    writer.must_live_in_or_inspect(state, apartment)
    if not error.found(state.apartments.get(apartment)).rooms.has(new.room) {
      fail refuse.field("room", "isn't in this apartment")
    }

    if state.alterations.count_under(apartment) >= max_per_apartment {
      fail error.conflict("this apartment has too many alterations", code: "too_many")
    }

    NewAlteration { room, name } = new
    id = tx.new_id()
    is_own = writer.is_resident_of(state, apartment)
    if not is_own { state.finders.insert(id, tx.user_id) }

    var alteration = Alteration { room, name, approval: :may_stay, responsible: :cooperative }
    if state.occupancy(apartment) is some(tenancy) {
      if not is_own { move_outs.list_inspector(edit state, tenancy, tx.user_id) }
      if is_own or state.has_lived_there_before(tenancy, calendar.date_of(tx.now)) {
        alteration.approval = :pending
        alteration.responsible = :member(state.tenancy(tenancy).member)
      } else {
        state.starting_alterations.insert((tenancy, id), alteration)
      }
    }

    state.alterations.insert((apartment, id), alteration)
    Created(to_json(id, alteration)).respond()
  })
}

pub data Alterations is Json { alterations: List<AlterationJson> }

fn list(caller: SignedIn<Text>, request: Request, apartment: Str) -> Alterations {
  database.read(request, state => list_for(state, caller, apartment))
}

pub fn list_for(state: State, caller: SignedIn<Text>, apartment: Str) -> Alterations {
  access.viewer_for(state, caller).must_rent_or_be_staff(state, apartment)
  _ = error.found(state.apartments.get(apartment))
  rows = state.alterations.all().under(apartment)
  Alterations { alterations: rows.map(row => to_json(row.key().1, row.value())) }
}

type GivenApproval = Approval where it != :pending, "must be refused, approved or may_stay"
data NewApproval is Json { approval: GivenApproval }

fn set_approval(
  caller: SignedIn<Text>,
  request: Request,
  apartment: Str,
  alteration: Str,
  new: NewApproval,
) -> Response {
  database.write(request, caller, (state, tx) => {
    access.writer_for(state, tx).must_be(:office)
    var row = error.found(state.alterations.get((apartment, alteration)))

    // What a handover or a settlement left for removal can still be kept.
    calls_off_removal = row.removal_cents is not none and new.approval == :may_stay
    if row.responsible == :cooperative and not calls_off_removal {
      fail error.conflict("that's already the cooperative's", code: "already_taken_over")
    }

    // Members build, and adopt, on the strength of an approval.
    if row.approval == :approved and new.approval == :refused {
      fail error.conflict("an approval can't be taken back", code: "already_approved")
    }

    row.approval = new.approval
    if new.approval == :may_stay {
      row.responsible = :cooperative
      row.adopter = none
      row.removal_cents = none
    }

    if calls_off_removal { waive_removal(edit state, apartment, alteration) }

    state.alterations.put((apartment, alteration), row)
    http.json_of(200, to_json(alteration, row))
  })
}

// Whoever left it at a handover doesn't pay for the removal, unless they've been settled already.
// Any member before them had it adopted, and that stays.
fn waive_removal(edit state: State, apartment: Str, id: Str) {
  claim only_waives(state, old state, apartment, id)

  for tenancy in state.tenancies.all_with_key(it => it.apartment, apartment).keys() {
    invariant only_waives(state, old state, apartment, id)

    left = state.left_alterations.get((tenancy, id)) else continue
    if left.adopter is none and not state.settlements.has(tenancy) {
      state.left_alterations.put((tenancy, id), Alteration { ..left, responsible: :cooperative })
    }
  }
}

spec fn only_waives(state: State, earlier: State, apartment: Str, id: Str) -> Bool {
  every key: (Text, Text) {
    row = state.left_alterations.row(key)
    row == earlier.left_alterations.row(key)
      or (key.1 == id
        and state.tenancies.row(key.0)?.apartment == apartment
        and earlier.left_alterations.row(key) is some(was)
        and was.adopter is none
        and row == Alteration { ..was, responsible: :cooperative })
  }
}

// An inspector has seen that it's gone, or that it was never built.
fn record_removal(
  caller: SignedIn<Text>,
  request: Request,
  apartment: Str,
  alteration: Str,
) -> Response {
  database.write(request, caller, (state, tx) => {
    access.writer_for(state, tx).must_be_inspector_of(state, apartment)
    _ = error.found(state.alterations.get((apartment, alteration)))
    state.alterations.remove((apartment, alteration))
    http.empty(204)
  })
}
