// The stored data. rules.stet has the rules that every change to it has to follow.
part rules
part rules/cancellations
part rules/charges
part rules/corrections
part rules/disputes
part rules/duties
part rules/handovers
part rules/move_outs
part rules/notices
part rules/records
part rules/settlements
part rules/tenancies
part rules/valid

import time { Date }
import server/saved_state { Tx }
import server/store { Table }
import ./calendar
import ./pricing
import ./records {
  Alteration, Apartment, CanceledFindings, Charge, Defects, Fixture, FixtureValues, Handover, Kind,
  Line, MoveOut, Notice, Post, RoomReport, Settlement, Status, Tenancy,
}
import ./standing

pub type State {
  pub posts: Table<Text, Post> = Table(),  // by member
  pub apartments: Table<Text, Apartment> = Table(),
  pub fixtures: Table<(Text, Text), Fixture> = Table(),        // by apartment and id
  pub alterations: Table<(Text, Text), Alteration> = Table(),  // the same

  // By an alteration's id, which its charges share, the inspector who recorded it. There's no row
  // if the resident declared it, or an older build saved it.
  pub finders: Table<Text, Text> = Table(),

  pub tenancies: Table<Text, Tenancy, store.InMemory, TenancyIndexes> = Table(),

  // By apartment, the id of its tenancy that's neither handed over nor settled.
  pub current_tenancies: Table<Text, Text> = Table(),

  // By tenancy and id, each fixture and alteration as the member found it.
  pub starting_fixtures: Table<(Text, Text), Fixture> = Table(),
  pub starting_alterations: Table<(Text, Text), Alteration> = Table(),

  // By tenancy and id, so the oldest comes first.
  pub notices: Table<(Text, Text), Notice, store.InMemory, NoticeIndexes> = Table(),

  pub move_outs: Table<Text, MoveOut, store.InMemory, MoveOutIndexes> = Table(),  // by tenancy
  pub room_reports: Table<(Text, Text), RoomReport> = Table(),  // by tenancy and room

  // Under their fixtures' keys.
  pub canceled_findings: Table<(Text, Text), CanceledFindings> = Table(),

  // By tenancy and the id of a fixture or an alteration, so that nothing is charged twice.
  pub charges: Table<(Text, Text), Charge> = Table(),
  pub lines: Table<(Text, Text), Line> = Table(),      // under their charges' keys
  pub settlements: Table<Text, Settlement> = Table(),  // by tenancy

  pub handovers: Table<Text, Handover> = Table(),  // by the departing member's tenancy

  // By that tenancy and id, each alteration as it was just before the handover passed it on. If the
  // office calls off its removal before the settlement, it becomes the cooperative's here too.
  pub left_alterations: Table<(Text, Text), Alteration> = Table(),
}

pub State is store.Tables

pub data TenancyIndexes { apartment: store.Index<Text>, member: store.Index<Text> }

pub TenancyIndexes is store.Indexes<Text, Tenancy> {
  fn add_keys(edit self, _id: Text, tenancy: Tenancy) {
    @apartment.add(tenancy.apartment)
    @member.add(tenancy.member)
  }
}

pub data NoticeIndexes { open: store.Index<Text> }

pub NoticeIndexes is store.Indexes<(Text, Text), Notice> {
  fn add_keys(edit self, key: (Text, Text), notice: Notice) {
    if notice.answer == :open { @open.add(key.1) }
  }
}

pub data MoveOutIndexes { incoming: store.Index<Text> }

pub MoveOutIndexes is store.Indexes<Text, MoveOut> {
  fn add_keys(edit self, _tenancy: Text, move_out: MoveOut) {
    if move_out.incoming is some(incoming) { @incoming.add(incoming.member) }
  }
}

pub const database = saved_state.Database<State>.new()

// The account library's role for the office, whose account comes from the server's settings.
pub const office_rank = 1

pub type Role = member | inspector | committee | office

pub fn State.role_of(self, member: Str, rank: Int) -> Role {
  // The rules and the routes both call this, so only these claims would notice a mistake in it.
  claim (result == :office) == (rank >= office_rank)
  claim (result == :inspector) == (rank < office_rank and @posts.row(member) == :inspector)
  claim (result == :committee) == (rank < office_rank and @posts.row(member) == :committee)

  if rank >= office_rank { return :office }
  match @posts.get(member) {
    some(:inspector) => :inspector
    some(:committee) => :committee
    none => :member
  }
}

// These two are for an id that came from another row, and not from a request.
pub fn State.apartment(self, id: Str) -> Apartment {
  @apartments.get(id) else panic("apartments are never removed")
}

pub fn State.tenancy(self, id: Str) -> Tenancy {
  @tenancies.get(id) else panic("tenancies are never removed")
}

// This is for a move-out that's known to be there, as it is after `move_outs.must_be_in`.
pub fn State.move_out(self, tenancy: Str) -> MoveOut {
  @move_outs.get(tenancy) else panic("the move-out was checked")
}

pub type Stage = living | inspecting | reviewing | settled

pub fn State.stage(self, tenancy: Str) -> Stage {
  if @settlements.has(tenancy) { return :settled }
  move_out = @move_outs.get(tenancy) else return :living
  if move_out.closed_at is none { :inspecting } else { :reviewing }
}

pub fn State.rooms_to_inspect(self, tenancy: Str) -> List<Text> {
  rooms = @apartment(@tenancy(tenancy).apartment).rooms
  rooms.filter(room => not @room_reports.has((tenancy, room)))
}

// The id of the tenancy whose member answers for the apartment now. That ends when their
// inspection is closed.
pub fn State.occupancy(self, apartment: Str) -> Text? {
  tenancy = try @current_tenancies.get(apartment)
  if @stage(tenancy) is :living | :inspecting { tenancy } else { none }
}

pub fn State.resident(self, apartment: Str) -> Text? { @tenancy(try @occupancy(apartment)).member }

// A member whose move-out date is before their move-in date never moved in.
pub fn State.has_backed_out(self, tenancy: Str) -> Bool {
  move_out = @move_outs.get(tenancy) else return false
  move_out.moves_out_on < @tenancy(tenancy).moved_in_on
}

pub fn State.has_lived_there_before(self, tenancy: Str, day: Date) -> Bool {
  @tenancy(tenancy).moved_in_on < day and not @has_backed_out(tenancy)
}

pub fn State.open_notices(self, tenancy: Str) -> List<Notice> {
  claim every id: Text {
    if @notices.row((tenancy, id)) is some(notice) and notice.answer == :open { result.has(notice) }
  }

  @notices.all().under(tenancy).values().filter(notice => notice.answer == :open)
}

// A settled charge keeps its status, whatever then happens to the alteration.
pub fn State.status(self, tenancy: Str, id: Str, charge: Charge) -> Status {
  @lines.get((tenancy, id))?.status else @status_now(tenancy, id, charge)
}

pub fn State.status_now(self, tenancy: Str, id: Str, charge: Charge) -> Status {
  standing.status_of(charge, @charged_alteration(tenancy, id))
}

pub fn State.stands_since(self, tenancy: Str, charge: Str) -> Moment {
  closed_at = @move_outs.get(tenancy)?.closed_at else panic("only a closing makes charges")
  standing.stands_since(closed_at, @charged_alteration(tenancy, charge))
}

// After a handover, a removal's charge no longer follows the alteration in the apartment.
fn State.charged_alteration(self, tenancy: Str, id: Str) -> Alteration? {
  apartment = @tenancy(tenancy).apartment
  if @handovers.has(tenancy) { return @left_alterations.get((tenancy, id)) }
  @alterations.get((apartment, id))
}

// Whether someone has a stake in how a tenancy ends.
pub fn State.is_party(self, member: Str, tenancy: Str) -> Bool {
  // As with `role_of`, the rules and the routes share this and `has_inspected`.
  claim if @tenancies.row(tenancy)?.member == member { result }
  claim if @move_outs.row(tenancy)?.incoming?.member == member { result }

  @tenancies.get(tenancy)?.member == member or @incoming_member(tenancy) == member
}

pub fn State.incoming_member(self, tenancy: Str) -> Text? {
  @move_outs.get(tenancy)?.incoming?.member
}

// Whether someone has rented that tenancy's apartment since. Ids are in the order in which they
// were made.
pub fn State.rents_later(self, member: Str, tenancy: Str) -> Bool {
  claim every id: Text {
    if @tenancies.row(tenancy) is some(first)
        and @tenancies.row(id) is some(next)
        and id > tenancy
        and next.apartment == first.apartment
        and next.member == member {
      result
    }
  }

  apartment = @tenancies.get(tenancy)?.apartment else return false
  later = @tenancies.all_with_key(it => it.apartment, apartment).after(tenancy).values()
  later.any(next => next.member == member)
}

pub fn State.has_inspected(self, member: Str, tenancy: Str) -> Bool {
  claim if @move_outs.row(tenancy) is some(row) and any id in row.inspectors { id == member } {
    result
  }

  @move_outs.get(tenancy) is some(move_out) and move_out.inspectors.any(id => id == member)
}

pub fn State.has_rejected_notice(self, member: Str, tenancy: Str, fixture: Str) -> Bool {
  claim every id: Text {
    if @notices.row((tenancy, id)) is some(notice)
        and notice.fixture == fixture
        and notice.answer is :rejected(by, _)
        and by == member {
      result
    }
  }

  @notices.all().under(tenancy).values().any(notice => {
    notice.fixture == fixture and notice.answer is :rejected(by, _) and by == member
  })
}
