// Settling a move-out fixes what the member owes. Unless a handover already has, it also passes on
// their alterations, and starts the next tenancy.
import error
import json { Json }
import server/http { Created, Reply, Request, Response, SignedIn }
import server/verbs { Verbs }
import ./access
import ./handovers { PassedOn }
import ./move_outs
import ./records { Line, Repair, Settlement, Status }
import ./standing
import ./state { database, State }

pub fn add_routes(edit router: http.Router<Text>) {
  router.write("POST /tenancies/:tenancy/settlement", settle)
  router.read("GET /tenancies/:tenancy/settlement", show)
}

fn settle(caller: SignedIn<Text>, request: Request, tenancy: Str) -> Response {
  access.write_showing_charges(request, caller, tenancy, (state, tx) => {
    access.writer_for(state, tx).must_be(:office)
    move_outs.must_be_in(state, tenancy, :closing_to_settlement)
    apartment = state.tenancy(tenancy).apartment
    incoming = state.move_out(tenancy).incoming

    // A removal's status depends on who's responsible, so this comes before that changes.
    fix_amounts(edit state, tenancy)
    PassedOn { repairs, next_tenancy } = match state.handovers.get(tenancy) {
      some(handover) => PassedOn { repairs: handover.repairs, next_tenancy: handover.next_tenancy }
      none => handovers.pass_on(edit state, edit tx, tenancy, apartment, incoming)
    }

    state.settlements.insert(tenancy, Settlement { settled_at: tx.now, repairs, next_tenancy })
    Created(to_json(state, tenancy)).respond()
  })
}

fn fix_amounts(edit state: State, tenancy: Str) {
  claim if succeeds {
    every id: Text {
      state.charges.row((tenancy, id)) is none or state.lines.row((tenancy, id)) is not none
    }
  }

  claim every key: (Text, Text) {
    key.0 == tenancy or state.lines.row(key) == (old state).lines.row(key)
  }

  keys = state.charges.all().under(tenancy).keys()
  for done, (_, id) in keys {
    invariant every key in keys[..done] { state.lines.row(key) is not none }
    invariant every key: (Text, Text) {
      key.0 == tenancy or state.lines.row(key) == (old state).lines.row(key)
    }

    charge = state.charges.get((tenancy, id)) else panic("it was just listed")
    status = state.status_now(tenancy, id, charge)
    owed_cents = standing.owed(charge, status)
      else fail error.with_field(error.conflict("a charge is still open", code: "charge_open"), id)

    state.lines.insert((tenancy, id), Line { status, owed_cents })
  }
}

pub data LineJson is Json {
  charge: Text,
  room: Text,
  name: Text,
  assessed_cents: Int,
  status: Status,
  owed_cents: Int,
}

pub data SettlementJson is Json {
  settled_at: Moment,
  lines: List<LineJson>,
  total_cents: Int,
  repairs: List<Repair>,
  next_tenancy: Text?,
}

pub fn lines_json(state: State, tenancy: Str) -> List<LineJson> {
  state.lines.keys_in(:under(tenancy)).map(key => {
    line = state.lines.get(key) else panic("it was just listed")
    charge = state.charges.get(key) else panic("each line is for a charge")
    LineJson {
      charge: key.1,
      room: charge.room,
      name: charge.name,
      assessed_cents: charge.assessed_cents,
      status: line.status,
      owed_cents: line.owed_cents,
    }
  })
}

fn to_json(state: State, tenancy: Str) -> SettlementJson {
  // It shows each of the stored lines once and no others, and their sum.
  claim if succeeds { result.lines.size == state.lines.count_in(:under(tenancy)) }
  claim if succeeds {
    every i in 1..result.lines.size { result.lines[i - 1].charge < result.lines[i].charge }
  }

  claim if succeeds {
    every shown in result.lines {
      state.lines.row((tenancy, shown.charge)) is some(line)
        and shown.owed_cents == line.owed_cents
        and shown.status == line.status
    }
  }

  claim if succeeds {
    result.total_cents == result.lines.sum(line => line.owed_cents)
  }

  settlement = error.found(state.settlements.get(tenancy))
  lines = lines_json(state, tenancy)
  total_cents = lines.sum(line => line.owed_cents)
  SettlementJson {
    settled_at: settlement.settled_at,
    lines,
    total_cents,
    repairs: settlement.repairs,
    next_tenancy: settlement.next_tenancy,
  }
}

fn show(caller: SignedIn<Text>, request: Request, tenancy: Str) -> SettlementJson {
  database.read(request, state => settlement_for(state, caller, tenancy))
}

pub fn settlement_for(state: State, caller: SignedIn<Text>, tenancy: Str) -> SettlementJson {
  access.viewer_for(state, caller).must_see_charges_of(state, tenancy)
  to_json(state, tenancy)
}
