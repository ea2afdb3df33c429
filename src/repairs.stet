// The work that's waiting in an apartment, whoever pays for it. It's worked out from the record, so
// a job leaves the list when an inspector strikes its defect or its alteration, or the office keeps
// the alteration.
import error
import json { Json }
import server/http { Request, SignedIn }
import server/verbs { Verbs }
import ./access
import ./records { Mending, Removal, Repair }
import ./state { database, State }

pub fn add_routes(edit router: http.Router<Text>) {
  router.read("GET /apartments/:apartment/repairs", show)
}

pub fn waiting(state: State, apartment: Str) -> List<Repair> {
  var repairs = List<Repair>()
  for ((_, id), fixture) in state.fixtures.all().under(apartment).to_list() {
    for kind, defect in fixture.defects {
      if defect.repair_cents == 0 { continue }
      repairs.push(:mend(Mending {
        fixture: id,
        room: fixture.room,
        name: fixture.name,
        kind,
        count: defect.count,
        estimate_cents: defect.repair_cents,
      }))
    }
  }

  for ((_, id), alteration) in state.alterations.all().under(apartment).to_list() {
    estimate_cents = alteration.removal_cents else continue
    removal = Removal {
      alteration: id,
      room: alteration.room,
      name: alteration.name,
      estimate_cents,
    }

    repairs.push(:remove(removal))
  }

  repairs
}

data Repairs is Json { repairs: List<Repair> }

fn show(caller: SignedIn<Text>, request: Request, apartment: Str) -> Repairs {
  database.read(request, state => {
    access.viewer_for(state, caller).must_be_staff()
    _ = error.found(state.apartments.get(apartment))
    Repairs { repairs: waiting(state, apartment) }
  })
}
