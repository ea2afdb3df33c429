// The incoming member, and the alterations that they agree to take over. Their consent is only
// recorded here. The duty passes when the apartment is handed over, or the move-out is settled.
import error
import json { Json }
import time { Date }
import server/http { Request, Response, SignedIn }
import server/verbs { Verbs }
import ./access
import ./move_outs
import ./records { Alteration, Incoming }
import ./refuse
import ./state { database, State }

pub fn add_routes(edit router: http.Router<Text>) {
  router.write("PUT /tenancies/:tenancy/incoming", name_incoming)
  router.write("DELETE /tenancies/:tenancy/incoming", drop_incoming)
  router.read("GET /me/move-ins", list_move_ins)
  router.write("PUT /tenancies/:tenancy/adoptions/:alteration", adopt)
  router.write("DELETE /tenancies/:tenancy/adoptions/:alteration", withdraw)
}

data Newcomer is Json { member: Text, moves_in_on: Date }

fn name_incoming(
  caller: SignedIn<Text>,
  request: Request,
  tenancy: Str,
  new: Newcomer,
) -> Response {
  database.write(request, caller, (state, tx) => {
    access.writer_for(state, tx).must_be(:office)
    move_outs.must_be_in(state, tenancy, :until_handover)
    access.must_name_a_member(tx, new.member)
    if new.member == state.tenancy(tenancy).member {
      fail refuse.field("member", "is the one who's moving out")
    }

    if new.moves_in_on < state.move_out(tenancy).moves_out_on {
      fail refuse.field("moves_in_on", "can't be before the move-out")
    }

    incoming = Incoming { member: new.member, moves_in_on: new.moves_in_on }
    set_incoming(edit state, tenancy, incoming, tx.now)
    http.empty(204)
  })
}

fn drop_incoming(caller: SignedIn<Text>, request: Request, tenancy: Str) -> Response {
  database.write(request, caller, (state, tx) => {
    access.writer_for(state, tx).must_be(:office)
    move_outs.must_be_in(state, tenancy, :until_handover)
    set_incoming(edit state, tenancy, none, tx.now)
    http.empty(204)
  })
}

// A consent ends when the one who gave it is no longer moving in.
fn set_incoming(edit state: State, tenancy: Str, incoming: Incoming?, now: Moment) {
  var move_out = state.move_out(tenancy)
  if move_out.incoming?.member != incoming?.member {
    end_consents(edit state, state.tenancy(tenancy).apartment, now)
  }

  move_out.incoming = incoming
  state.move_outs.put(tenancy, move_out)
}

fn end_consents(edit state: State, apartment: Str, now: Moment) {
  claim every id: Text { state.alterations.row((apartment, id))?.adopter is none }
  claim only_ends_consents(state, old state, now)

  keys = state.alterations.all().under(apartment).keys()
  for done, key in keys {
    invariant every seen in keys[..done] { state.alterations.row(seen)?.adopter is none }
    invariant only_ends_consents(state, old state, now)

    _ = state.alterations.update(key, alteration => alteration.end_consent(now))
  }
}

spec fn only_ends_consents(state: State, earlier: State, now: Moment) -> Bool {
  every key: (Text, Text) {
    row = state.alterations.row(key)
    row == earlier.alterations.row(key)
      or (earlier.alterations.row(key) is some(was)
        and was.adopter is not none
        and row == Alteration { ..was, adopter: none, consent_ended_at: now })
  }
}

// An approved alteration that the departing member would otherwise pay to have removed.
fn is_on_offer(alteration: Alteration) -> Bool {
  alteration.approval == :approved and alteration.responsible is :member(_)
}

pub data Offer is Json { id: Text, room: Text, name: Text, removal_cents: Int, is_adopted: Bool }
pub data MoveIn is Json { tenancy: Text, address: Text, moves_in_on: Date, offers: List<Offer> }
pub data MoveIns is Json { move_ins: List<MoveIn> }

// This is all that an incoming member sees of the move-out before theirs.
fn list_move_ins(caller: SignedIn<Text>, request: Request) -> MoveIns {
  database.read(request, state => move_ins_for(state, caller))
}

pub fn move_ins_for(state: State, caller: SignedIn<Text>) -> MoveIns {
  MoveIns { move_ins: awaited(state, caller.id).map(tenancy => move_in_json(state, tenancy)) }
}

// The tenancies that this member is to follow, and that are neither handed over nor settled.
pub fn awaited(state: State, member: Str) -> List<Text> {
  claim every tenancy in result { state.move_outs.row(tenancy)?.incoming?.member == member }

  named = state.move_outs.all_with_key(it => it.incoming, member).keys()
  named.filter(tenancy => not state.handovers.has(tenancy) and not state.settlements.has(tenancy))
}

pub fn move_in_json(state: State, tenancy: Str) -> MoveIn {
  apartment = state.tenancy(tenancy).apartment
  incoming = state.move_outs.get(tenancy)?.incoming else panic("it's indexed by that")
  MoveIn {
    tenancy,
    address: state.apartment(apartment).address,
    moves_in_on: incoming.moves_in_on,
    offers: offers(state, tenancy, apartment),
  }
}

// There are none until the inspection is closed, so that nobody consents without the estimate.
pub fn offers(state: State, tenancy: Str, apartment: Str) -> List<Offer> {
  rows = state.alterations.all().under(apartment).to_list()
  on_offer = rows.filter(((_, alteration)) => is_on_offer(alteration))

  // The proof in privacy.stet can follow a read of the charges in `map`, but not in `filter_map`.
  estimated = on_offer.map((((_, id), alteration)) => {
    state.charges.get((tenancy, id)).map(charge => Offer {
      id,
      room: alteration.room,
      name: alteration.name,
      removal_cents: charge.assessed_cents,
      is_adopted: alteration.adopter is not none,
    })
  })

  estimated.filter_map(offer => copy offer)
}

fn adopt(caller: SignedIn<Text>, request: Request, tenancy: Str, alteration: Str) -> Response {
  set_consent(caller, request, tenancy, alteration, true)
}

fn withdraw(caller: SignedIn<Text>, request: Request, tenancy: Str, alteration: Str) -> Response {
  set_consent(caller, request, tenancy, alteration, false)
}

fn set_consent(
  caller: SignedIn<Text>,
  request: Request,
  tenancy: Str,
  id: Str,
  consents: Bool,
) -> Response {
  database.write(request, caller, (state, tx) => {
    access.writer_for(state, tx).must_be_incoming_after(state, tenancy)
    move_outs.must_be_in(state, tenancy, :closing_to_handover)
    apartment = state.tenancy(tenancy).apartment
    var alteration = error.found(state.alterations.get((apartment, id)))
    if not is_on_offer(alteration) {
      fail error.conflict(
        "only a member's approved alteration can be adopted",
        code: "not_on_offer",
      )
    }

    if consents { alteration.adopter = tx.user_id } else { alteration.end_consent(tx.now) }
    state.alterations.put((apartment, id), alteration)
    http.empty(204)
  })
}
