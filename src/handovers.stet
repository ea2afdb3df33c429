// How an apartment passes from one member to the next. A settlement does that too, unless the
// office has handed the apartment over first, so that a dispute doesn't hold up the next tenancy.
import error
import json { Json }
import server/http { Created, Reply, Request, Response, SignedIn }
import server/saved_state { Tx }
import server/verbs { Verbs }
import ./access
import ./calendar
import ./move_outs
import ./records { Alteration, Handover, Incoming, Repair, Tenancy }
import ./repairs
import ./rows
import ./state { database, State }
import ./tenancies

pub fn add_routes(edit router: http.Router<Text>) {
  router.write("POST /tenancies/:tenancy/handover", hand_over)
}

data HandoverJson is Json { next_tenancy: Text }

fn hand_over(caller: SignedIn<Text>, request: Request, tenancy: Str) -> Response {
  database.write(request, caller, (state, tx) => {
    access.writer_for(state, tx).must_be(:office)
    apartment = error.found(state.tenancies.get(tenancy)).apartment

    // Unlike the other steps, a handover acts on the tenancy itself. So one that has no move-out
    // is found, but isn't ready.
    if state.stage(tenancy) == :living { fail move_outs.wrong_stage(:living) }
    move_outs.must_be_in(state, tenancy, :closing_to_handover)
    incoming = state.move_out(tenancy).incoming
      else fail error.conflict("no incoming member has been named", code: "no_incoming")

    rows.copy_all(state.alterations, apartment, edit state.left_alterations, tenancy)
    passed = pass_on(edit state, edit tx, tenancy, apartment, incoming)
    next_tenancy = passed.next_tenancy else panic("there's an incoming member")
    state.handovers.insert(tenancy, Handover { next_tenancy, repairs: passed.repairs })
    Created(HandoverJson { next_tenancy }).respond()
  })
}

// The repair list as the apartment passed on, and the tenancy that began if someone moved in.
pub data PassedOn { repairs: List<Repair>, next_tenancy: Text? }

// The departing member gives up the apartment and their alterations, and any incoming member's
// tenancy begins.
pub fn pass_on(
  edit state: State,
  edit tx: Tx,
  tenancy: Str,
  apartment: Str,
  incoming: Incoming?,
) -> PassedOn {
  pass_on_alterations(edit state, tenancy, apartment)
  state.current_tenancies.remove(apartment)
  waiting = repairs.waiting(state, apartment)
  Incoming { member, moves_in_on } = incoming
    else return PassedOn { repairs: waiting, next_tenancy: none }

  (id, created_on) = (tx.new_id(), calendar.date_of(tx.now))
  tenancies.begin(edit state, id, Tenancy {
    apartment,
    member,
    moved_in_on: moves_in_on,
    created_on,
  })

  PassedOn { repairs: waiting, next_tenancy: id }
}

// What the incoming member hasn't adopted goes to the cooperative, which is paid to remove it.
fn pass_on_alterations(edit state: State, tenancy: Str, apartment: Str) {
  claim every key: (Text, Text) {
    if key.0 == apartment {
      is_passed_on((old state).alterations.row(key), state.alterations.row(key))
    } else {
      state.alterations.row(key) == (old state).alterations.row(key)
    }
  }

  listed = state.alterations.all().under(apartment).to_list()
  for done, (key, alteration) in listed {
    invariant every (seen, was) in listed[..done] { is_passed_on(was, state.alterations.row(seen)) }
    invariant every (next, was) in listed[done..] { state.alterations.row(next) == was }
    invariant every other: (Text, Text) {
      (other.0 == apartment and (old state).alterations.row(other) is not none)
        or state.alterations.row(other) == (old state).alterations.row(other)
    }

    if alteration.responsible == :cooperative { continue }

    passed_on = match alteration.adopter {
      some(adopter) => Alteration { ..alteration, responsible: :member(adopter), adopter: none }
      none => {
        charge = state.charges.get((tenancy, key.1)) else panic("closing charged for each of these")
        Alteration { ..alteration, responsible: :cooperative, removal_cents: charge.assessed_cents }
      }
    }

    state.alterations.put(key, passed_on)
  }
}

spec fn is_passed_on(was: Alteration?, now: Alteration?) -> Bool {
  first = was else return now is none
  second = now else return false
  if first.responsible == :cooperative { return second == first }
  is_same = second.room == first.room
    and second.name == first.name
    and second.approval == first.approval
    and second.consent_ended_at == first.consent_ended_at
  is_same and second.adopter is none and match first.adopter {
    some(adopter) => second.responsible == :member(adopter)
    none => second.responsible == :cooperative
  }
}
