// A tenancy's charges, as the replies show them.
import json { Json }
import server/http { Request, SignedIn }
import server/verbs { Verbs }
import ./access
import ./fixtures { DefectJson }
import ./records { Charge, Decision, Split, Status }
import ./standing
import ./state { database, State }

pub fn add_routes(edit router: http.Router<Text>) {
  router.read("GET /tenancies/:tenancy/charges", list)
}

pub data DamageJson is Json { defects: List<DefectJson>, split: Split }
pub type Subject = damage | removal

pub data ChargeJson is Json {
  id: Text,
  subject: Subject,
  room: Text,
  name: Text,
  damage: DamageJson?,
  assessed_cents: Int,
  status: Status,
  answer_by: Moment?,  // while it's unanswered
  objection: Text?,
  decision: Decision?,
  owed_cents: Int?,
}

pub fn to_json(state: State, tenancy: Str, id: Str, charge: Charge) -> ChargeJson {
  (subject, damage): (Subject, DamageJson?) = match charge.basis {
    :damage(found, split) => (:damage, DamageJson { defects: fixtures.defects_json(found), split })
    :removal => (:removal, none)
  }

  status = state.status(tenancy, id, charge)
  ChargeJson {
    id,
    subject,
    room: charge.room,
    name: charge.name,
    damage,
    assessed_cents: charge.assessed_cents,
    status,
    answer_by: if status == :unanswered {
      standing.answer_by(state.stands_since(tenancy, id))
    } else {
      none
    },
    objection: if charge.answer is :contested(reason) { reason } else { none },
    decision: charge.decision,
    owed_cents: standing.owed(charge, status),
  }
}

pub data Charges is Json { charges: List<ChargeJson> }

pub fn charges_json(state: State, tenancy: Str) -> Charges {
  charges = state.charges.keys_in(:under(tenancy)).map(key => {
    to_json(state, tenancy, key.1, state.charges.get(key) else panic("it was just listed"))
  })

  Charges { charges }
}

fn list(caller: SignedIn<Text>, request: Request, tenancy: Str) -> Charges {
  database.read(request, state => list_for(state, caller, tenancy))
}

pub fn list_for(state: State, caller: SignedIn<Text>, tenancy: Str) -> Charges {
  access.viewer_for(state, caller).must_see_charges_of(state, tenancy)
  charges_json(state, tenancy)
}
