// Who the members are, and which of them inspect or sit on the committee.
import json { Json }
import server/http { Request, Response, SignedIn }
import server/members { Member }
import server/verbs { Verbs }
import ./access
import ./paging { Paging }
import ./records { Post }
import ./state { database, Role, State }

pub fn add_routes(edit router: http.Router<Text>) {
  router.read("GET /me", show_self)
  router.read("GET /members", list)
  router.write("PUT /members/:member/post", appoint)
  router.write("DELETE /members/:member/post", dismiss)
}

data Person is Json { id: Text, name: Text, role: Role }
data People is Json { members: List<Person>, next: Text? }

fn person(state: State, member: Member) -> Person {
  Person { id: member.id, name: member.name, role: state.role_of(member.id, member.role) }
}

fn show_self(caller: SignedIn<Text>, request: Request) -> Person {
  member = database.members().get(caller.id) else panic("accounts are never deleted")
  database.read(request, state => person(state, member))
}

fn list(caller: SignedIn<Text>, request: Request, paging: Paging) -> People {
  access.viewer_for(database.state(), caller).must_be(:office)
  page = database.members().list(paging.from, paging.limit)
  database.read(request, state => {
    People { members: page.items.map(member => person(state, member)), next: page.next }
  })
}

data Appointment is Json { post: Post }

fn appoint(caller: SignedIn<Text>, request: Request, member: Str, new: Appointment) -> Response {
  set_post(caller, request, member, new.post)
}

fn dismiss(caller: SignedIn<Text>, request: Request, member: Str) -> Response {
  set_post(caller, request, member, none)
}

fn set_post(caller: SignedIn<Text>, request: Request, member: Str, post: Post?) -> Response {
  database.write(request, caller, (state, tx) => {
    access.writer_for(state, tx).must_be(:office)
    access.must_name_a_member(tx, member)
    match post {
      some(new) => state.posts.put(member, new)
      none => state.posts.remove(member)
    }

    // Otherwise a repeated request could still show them what their old post let them see.
    tx.withhold_stored_responses(member)
    http.empty(204)
  })
}
