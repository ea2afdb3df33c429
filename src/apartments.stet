// The cooperative's apartments.
import error
import json { Json }
import server/http { Created, Reply, Request, Response, SignedIn }
import server/verbs { Verbs }
import ./access
import ./fixtures { FixtureJson }
import ./paging { Paging }
import ./records { Apartment, Name, Rooms }
import ./state { database }

pub fn add_routes(edit router: http.Router<Text>) {
  router.write("POST /apartments", create)
  router.read("GET /apartments", list)
  router.read("GET /apartments/:apartment", show)
}

// This isn't part of `Room`, since an apartment that was saved with such a room still has to load.
type NewRooms = Rooms
  where it.all(room => fits_in_path(room)), "can't have just dots after a backslash or a semicolon"

// The server refuses a path with a part that's . or .., and takes these two for separators too.
fn fits_in_path(room: Str) -> Bool {
  not room.split_in(ascii_set(`\;`)).any(part => part == "." or part == "..")
}

data NewApartment is Json { address: Name, rooms: NewRooms }
data Summary is Json { id: Text, address: Text, rooms: List<Text> }

fn create(caller: SignedIn<Text>, request: Request, new: NewApartment) -> Response {
  database.write(request, caller, (state, tx) => {
    access.writer_for(state, tx).must_be(:office)
    id = tx.new_id()
    state.apartments.insert(id, Apartment { address: new.address, rooms: new.rooms })
    Created(Summary { id, address: new.address, rooms: new.rooms }).respond()
  })
}

data Apartments is Json { apartments: List<Summary>, next: Text? }

fn list(caller: SignedIn<Text>, request: Request, paging: Paging) -> Apartments {
  database.read(request, state => {
    access.viewer_for(state, caller).must_be_staff()
    page = state.apartments.all().page(paging.from, paging.limit, (id, row) => {
      Summary { id, address: row.address, rooms: row.rooms }
    })

    Apartments { apartments: page.items, next: page.next }
  })
}

data Details is Json { id: Text, address: Text, rooms: List<Text>, fixtures: List<FixtureJson> }

fn show(caller: SignedIn<Text>, request: Request, apartment: Str) -> Details {
  database.read(request, state => {
    access.viewer_for(state, caller).must_be_staff()
    row = error.found(state.apartments.get(apartment))
    Details {
      id: apartment,
      address: row.address,
      rooms: row.rooms,
      fixtures: state.fixtures.all()
        .under(apartment)
        .to_list()
        .map((((_, id), fixture)) => { fixtures.to_staff_json(state, apartment, id, fixture) }),
    }
  })
}
