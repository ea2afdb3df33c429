// Who lives where, and the record of each apartment as they found it.
import error
import json { Json }
import time { Date }
import server/http { Created, Reply, Request, Response, SignedIn }
import server/verbs { Verbs }
import ./access
import ./alterations { AlterationJson }
import ./calendar
import ./fixtures { FixtureJson }
import ./notices { NoticeJson }
import ./records { Tenancy }
import ./refuse
import ./rows
import ./state { database, State }

pub fn add_routes(edit router: http.Router<Text>) {
  router.write("POST /apartments/:apartment/tenancies", let_apartment)
  router.read("GET /apartments/:apartment/tenancies", list_for_apartment)
  router.read("GET /me/tenancies", list_own)
  router.read("GET /tenancies/:tenancy/starting-record", show_starting_record)
}

// Begins a tenancy, whose starting record is what's on record for the apartment now.
pub fn begin(edit state: State, id: Str, take tenancy: Tenancy) {
  rows.copy_all(state.fixtures, tenancy.apartment, edit state.starting_fixtures, id)
  rows.copy_all(state.alterations, tenancy.apartment, edit state.starting_alterations, id)
  state.current_tenancies.insert(tenancy.apartment, id)
  state.tenancies.insert(id, tenancy)
}

pub data Summary is Json {
  id: Text,
  apartment: Text,
  address: Text,
  member: Text,
  moved_in_on: Date,
}

fn summary(state: State, id: Str) -> Summary {
  Tenancy { apartment, member, moved_in_on, .. } = state.tenancy(id)
  Summary { id, apartment, address: state.apartment(apartment).address, member, moved_in_on }
}

data NewTenancy is Json { member: Text, moved_in_on: Date }

fn let_apartment(
  caller: SignedIn<Text>,
  request: Request,
  apartment: Str,
  new: NewTenancy,
) -> Response {
  database.write(request, caller, (state, tx) => {
    access.writer_for(state, tx).must_be(:office)
    _ = error.found(state.apartments.get(apartment))
    access.must_name_a_member(tx, new.member)
    if state.current_tenancies.has(apartment) {
      fail error.conflict("the last tenancy hasn't been settled", code: "occupied")
    }

    for earlier in state.tenancies.all_with_key(it => it.apartment, apartment).keys() {
      if state.move_outs.get(earlier) is some(move_out)
          and new.moved_in_on < move_out.moves_out_on {
        fail refuse.field("moved_in_on", "can't be before the last member moved out")
      }
    }

    id = tx.new_id()
    NewTenancy { member, moved_in_on } = new
    created_on = calendar.date_of(tx.now)
    begin(edit state, id, Tenancy { apartment, member, moved_in_on, created_on })
    Created(summary(state, id)).respond()
  })
}

pub data Tenancies is Json { tenancies: List<Summary> }

fn list_for_apartment(caller: SignedIn<Text>, request: Request, apartment: Str) -> Tenancies {
  database.read(request, state => {
    access.viewer_for(state, caller).must_be_staff()
    _ = error.found(state.apartments.get(apartment))
    ids = state.tenancies.all_with_key(it => it.apartment, apartment).keys()
    Tenancies { tenancies: ids.map(id => summary(state, id)) }
  })
}

fn list_own(caller: SignedIn<Text>, request: Request) -> Tenancies {
  database.read(request, state => list_for(state, caller))
}

pub fn list_for(state: State, caller: SignedIn<Text>) -> Tenancies {
  ids = state.tenancies.all_with_key(it => it.member, caller.id).keys()
  Tenancies { tenancies: ids.map(id => summary(state, id)) }
}

pub data StartingRecord is Json {
  tenancy: Summary,
  fixtures: List<FixtureJson>,
  alterations: List<AlterationJson>,
  notices_until: Date,
  notices: List<NoticeJson>,
}

fn show_starting_record(caller: SignedIn<Text>, request: Request, tenancy: Str) -> StartingRecord {
  database.read(request, state => starting_record_for(state, caller, tenancy))
}

pub fn starting_record_for(state: State, caller: SignedIn<Text>, tenancy: Str) -> StartingRecord {
  notices_until = access.viewer_for(state, caller).tenancy_to_read(state, tenancy).notices_until()
  fixture_rows = state.starting_fixtures.all().under(tenancy)
  alteration_rows = state.starting_alterations.all().under(tenancy)
  notice_rows = state.notices.all().under(tenancy)
  StartingRecord {
    tenancy: summary(state, tenancy),
    fixtures: fixture_rows.map(row => fixtures.to_json(row.key().1, row.value())),
    alterations: alteration_rows.map(row => alterations.to_json(row.key().1, row.value())),
    notices_until,
    notices: notice_rows.map(row => notices.to_json(tenancy, row.key().1, row.value())),
  }
}
