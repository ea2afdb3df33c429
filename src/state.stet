// The stored data, and the rules that every change to it has to follow.
import server/saved_state { Tx }
import server/store { Table }
import ./records { Apartment, Fixture, Post }

pub type State {
  pub posts: Table<Text, Post> = Table(),  // by member
  pub apartments: Table<Text, Apartment> = Table(),
  pub fixtures: Table<(Text, Text), Fixture> = Table(),  // by apartment and id
}

pub State is store.Tables

pub const database = saved_state.Database<State>.new()

// The account library's role for the office, whose account comes from the server's settings.
pub const office_rank = 1

pub type Role = member | inspector | committee | office

pub fn State.role_of(self, member: Str, rank: Int) -> Role {
  // The rules and the routes both call this, so only these claims would notice a mistake in it.
  claim (result == :office) == (rank >= office_rank)
  claim (result == :inspector) == (rank < office_rank and @posts.row(member) == :inspector)
  claim (result == :committee) == (rank < office_rank and @posts.row(member) == :committee)

  if rank >= office_rank { return :office }
  match @posts.get(member) {
    some(:inspector) => :inspector
    some(:committee) => :committee
    none => :member
  }
}

pub State is saved_state.Stored {
  keeps_members = true

  fn rules(before: State, after: State, edit tx: Tx) {
    // A new table won't compile until it's listed here.
    State { posts, apartments, fixtures } = after
    role = before.role_of(tx.user_id, tx.role)

    office_appoints = posts.all_changes(before.posts, (_, _, _) => role == :office)
    kept_office_appoints = tx.keeps_rule("only the office gives out posts", office_appoints)
    proved require kept_office_appoints

    rooms_stay = apartments.all_changes(before.apartments, (_, was, now) => {
      was is none or was?.rooms == now?.rooms
    })

    kept_rooms_stay = tx.keeps_rule("an apartment keeps its rooms", rooms_stay)
    proved require kept_rooms_stay

    age_stays = fixtures.all_changes(before.fixtures, (_, was, now) => match (was, now) {
      (some(first), some(second)) => first.installed_on == second.installed_on
        and first.life_years == second.life_years
        and first.replacement_cents == second.replacement_cents
      else => true
    })

    kept_age_stays = tx.keeps_rule("a fixture keeps its age, life and price", age_stays)
    proved require kept_age_stays
  }
}
