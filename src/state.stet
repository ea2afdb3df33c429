// The stored data, and the rules that every change to it has to follow.
import server/saved_state { Tx }
import server/store
import ./records { Apartment }

pub type State { pub apartments: store.Table<Text, Apartment> = store.Table() }
pub State is store.Tables

pub const database = saved_state.Database<State>.new()

pub State is saved_state.Stored {
  keeps_members = true

  fn rules(before: State, after: State, edit tx: Tx) {
    // A new table won't compile until it's listed here.
    State { apartments } = after

    rooms_stay = apartments.all_changes(before.apartments, (_, was, now) => {
      was is none or was?.rooms == now?.rooms
    })

    kept_rooms_stay = tx.keeps_rule("an apartment keeps its rooms", rooms_stay)
    proved require kept_rooms_stay
  }
}
