// The stored data. rules.stet has the rules that every change to it has to follow.
part rules

import server/saved_state { Tx }
import server/store { Table }
import ./records { Alteration, Apartment, Fixture, Kind, MoveOut, Post, RoomReport, Tenancy }

pub type State {
  pub posts: Table<Text, Post> = Table(),  // by member
  pub apartments: Table<Text, Apartment> = Table(),
  pub fixtures: Table<(Text, Text), Fixture> = Table(),        // by apartment and id
  pub alterations: Table<(Text, Text), Alteration> = Table(),  // the same
  pub tenancies: Table<Text, Tenancy, store.InMemory, TenancyIndexes> = Table(),

  // By apartment, the id of its tenancy that hasn't been settled yet.
  pub current_tenancies: Table<Text, Text> = Table(),

  // By tenancy and id, each fixture and alteration as the member found it.
  pub starting_fixtures: Table<(Text, Text), Fixture> = Table(),
  pub starting_alterations: Table<(Text, Text), Alteration> = Table(),

  pub move_outs: Table<Text, MoveOut> = Table(),                // by tenancy
  pub room_reports: Table<(Text, Text), RoomReport> = Table(),  // by tenancy and room
}

pub State is store.Tables

pub data TenancyIndexes { apartment: store.Index<Text>, member: store.Index<Text> }

pub TenancyIndexes is store.Indexes<Text, Tenancy> {
  fn add_keys(edit self, _id: Text, tenancy: Tenancy) {
    @apartment.add(tenancy.apartment)
    @member.add(tenancy.member)
  }
}

pub const database = saved_state.Database<State>.new()

// The account library's role for the office, whose account comes from the server's settings.
pub const office_rank = 1

pub type Role = member | inspector | committee | office

pub fn State.role_of(self, member: Str, rank: Int) -> Role {
  // The rules and the routes both call this, so only these claims would notice a mistake in it.
  claim (result == :office) == (rank >= office_rank)
  claim (result == :inspector) == (rank < office_rank and @posts.row(member) == :inspector)
  claim (result == :committee) == (rank < office_rank and @posts.row(member) == :committee)

  if rank >= office_rank { return :office }
  match @posts.get(member) {
    some(:inspector) => :inspector
    some(:committee) => :committee
    none => :member
  }
}

// These two are for an id that came from another row, and not from a request.
pub fn State.apartment(self, id: Str) -> Apartment {
  @apartments.get(id) else panic("apartments are never removed")
}

pub fn State.tenancy(self, id: Str) -> Tenancy {
  @tenancies.get(id) else panic("tenancies are never removed")
}

pub type Stage = living | inspecting

pub fn State.stage(self, tenancy: Str) -> Stage {
  if @move_outs.has(tenancy) { :inspecting } else { :living }
}

pub fn State.rooms_to_inspect(self, tenancy: Str) -> List<Text> {
  rooms = @apartment(@tenancy(tenancy).apartment).rooms
  rooms.filter(room => not @room_reports.has((tenancy, room)))
}

// The id of the tenancy whose member answers for the apartment now.
pub fn State.occupancy(self, apartment: Str) -> Text? { @current_tenancies.get(apartment) }

pub fn State.resident(self, apartment: Str) -> Text? { @tenancy(try @occupancy(apartment)).member }

// Whether someone has a stake in how a tenancy ends.
pub fn State.is_party(self, member: Str, tenancy: Str) -> Bool {
  @tenancies.get(tenancy)?.member == member
}
