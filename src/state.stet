// The stored data, and the rules that every change to it has to follow.
import server/saved_state { Tx }
import server/store { Table }
import ./records { Alteration, Apartment, Fixture, Kind, Post, Tenancy }

pub type State {
  pub posts: Table<Text, Post> = Table(),  // by member
  pub apartments: Table<Text, Apartment> = Table(),
  pub fixtures: Table<(Text, Text), Fixture> = Table(),        // by apartment and id
  pub alterations: Table<(Text, Text), Alteration> = Table(),  // the same
  pub tenancies: Table<Text, Tenancy, store.InMemory, TenancyIndexes> = Table(),

  // By apartment, the id of its tenancy that hasn't been settled yet.
  pub current_tenancies: Table<Text, Text> = Table(),

  // By tenancy and id, each fixture and alteration as the member found it.
  pub starting_fixtures: Table<(Text, Text), Fixture> = Table(),
  pub starting_alterations: Table<(Text, Text), Alteration> = Table(),
}

pub State is store.Tables

pub data TenancyIndexes { apartment: store.Index<Text>, member: store.Index<Text> }

pub TenancyIndexes is store.Indexes<Text, Tenancy> {
  fn add_keys(edit self, _id: Text, tenancy: Tenancy) {
    @apartment.add(tenancy.apartment)
    @member.add(tenancy.member)
  }
}

pub const database = saved_state.Database<State>.new()

// The account library's role for the office, whose account comes from the server's settings.
pub const office_rank = 1

pub type Role = member | inspector | committee | office

pub fn State.role_of(self, member: Str, rank: Int) -> Role {
  // The rules and the routes both call this, so only these claims would notice a mistake in it.
  claim (result == :office) == (rank >= office_rank)
  claim (result == :inspector) == (rank < office_rank and @posts.row(member) == :inspector)
  claim (result == :committee) == (rank < office_rank and @posts.row(member) == :committee)

  if rank >= office_rank { return :office }
  match @posts.get(member) {
    some(:inspector) => :inspector
    some(:committee) => :committee
    none => :member
  }
}

// These two are for an id that came from another row, and not from a request.
pub fn State.apartment(self, id: Str) -> Apartment {
  @apartments.get(id) else panic("apartments are never removed")
}

pub fn State.tenancy(self, id: Str) -> Tenancy {
  @tenancies.get(id) else panic("tenancies are never removed")
}

// The id of the tenancy whose member answers for the apartment now.
pub fn State.occupancy(self, apartment: Str) -> Text? { @current_tenancies.get(apartment) }

pub fn State.resident(self, apartment: Str) -> Text? { @tenancy(try @occupancy(apartment)).member }

// Whether someone has a stake in how a tenancy ends.
pub fn State.is_party(self, member: Str, tenancy: Str) -> Bool {
  @tenancies.get(tenancy)?.member == member
}

pub State is saved_state.Stored {
  keeps_members = true

  fn rules(before: State, after: State, edit tx: Tx) {
    // A new table won't compile until it's listed here.
    State {
      posts,
      apartments,
      fixtures,
      alterations,
      tenancies,
      current_tenancies: _,
      starting_fixtures,
      starting_alterations,
    } = after

    role = before.role_of(tx.user_id, tx.role)

    office_appoints = posts.all_changes(before.posts, (_, _, _) => role == :office)
    kept_office_appoints = tx.keeps_rule("only the office gives out posts", office_appoints)
    proved require kept_office_appoints

    rooms_stay = apartments.all_changes(before.apartments, (_, was, now) => {
      was is none or was?.rooms == now?.rooms
    })

    kept_rooms_stay = tx.keeps_rule("an apartment keeps its rooms", rooms_stay)
    proved require kept_rooms_stay

    age_stays = fixtures.all_changes(before.fixtures, (_, was, now) => match (was, now) {
      (some(first), some(second)) => first.installed_on == second.installed_on
        and first.life_years == second.life_years
        and first.replacement_cents == second.replacement_cents
      else => true
    })

    kept_age_stays = tx.keeps_rule("a fixture keeps its age, life and price", age_stays)
    proved require kept_age_stays

    tenancy_stays = tenancies.all_old_rows(before.tenancies, _ => false)
    kept_tenancy_stays = tx.keeps_rule("a tenancy is never rewritten", tenancy_stays)
    proved require kept_tenancy_stays

    starts_whole = tenancies.all_changes(before.tenancies, (id, _, now) => {
      tenancy = now else return true
      before.fixtures.all()
        .under(tenancy.apartment)
        .to_list()
        .all((((_, fixture_id), fixture)) => { starting_fixtures.get((id, fixture_id)) == fixture })
    })

    tx.guard_rule("a starting record has all that was on record", starts_whole)

    record_stays = starting_fixtures.all_changes(before.starting_fixtures, (_, was, now) => {
      first = was else return true
      now is some(second) and Kind.all.all(kind => second.spots(kind) >= first.spots(kind))
    }) and starting_alterations.all_old_rows(before.starting_alterations, _ => false)

    kept_record_stays = tx.keeps_rule("a starting record never loses anything", record_stays)
    proved require kept_record_stays

    // An alteration's row names one party, so it has exactly one for as long as the row is there.
    duty_is_agreed = alterations.all_changes(before.alterations, (_, was, now) => match (was, now) {
      (none, _) => true
      (some(_), none) => role == :inspector
      (some(first), some(second)) => first.responsible == second.responsible
        or (second.responsible == :cooperative and role == :office)
    })

    kept_duty_is_agreed = tx.keeps_rule("a duty passes only by consent", duty_is_agreed)
    proved require kept_duty_is_agreed
  }
}
