// The cooperative's apartments.
import json { Json }
import server/http { Created, Reply, Request, Response, SignedIn }
import server/verbs { Verbs }
import ./access
import ./records { Apartment, Name, Rooms }
import ./state { database }

pub fn add_routes(edit router: http.Router<Text>) { router.write("POST /apartments", create) }

data NewApartment is Json { address: Name, rooms: Rooms }
data Summary is Json { id: Text, address: Text, rooms: List<Text> }

fn create(caller: SignedIn<Text>, request: Request, new: NewApartment) -> Response {
  database.write(request, caller, (state, tx) => {
    access.writer_for(state, tx).must_be(:office)
    id = tx.new_id()
    state.apartments.insert(id, Apartment { address: new.address, rooms: new.rooms })
    Created(Summary { id, address: new.address, rooms: new.rooms }).respond()
  })
}
