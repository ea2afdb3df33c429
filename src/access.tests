import json
import server/scenarios { Reply, TestClient, anonymous }
import ./scene {
  Case, SentDefect, anns_stay, defect, finding, id_of, restart, sign_up, with_server,
}

with scenarios

// Ann is moving out and Bo is moving in. Cem has nothing to do with it. Each route is tried by
// everyone who isn't listed for it, and then by those who are.
test "each route lets in just those who are meant to use it" {
  with_server(() => {
    home = scene.home()
    case = home.adoption()
    cem = sign_up("cem")
    (flat, tenancy) = (home.path, case.path)
    (floor, shelf) = ("{flat}/fixtures/{home.floor}", "{flat}/alterations/{case.shelf}")
    charge = "{tenancy}/charges/{case.shelf}"
    staff = "office ines kai"
    letting = json.object().put("member", id_of(cem)).put("moved_in_on", "2027-05-01").finish()
    naming = json.object().put("member", id_of(cem)).put("moves_in_on", "2027-05-01").finish()
    missed = json.object().put("fixture", home.floor).put("kind", "hole").put("count", 1).finish()
    door = `{"room":"hall","name":"Door","installed_on":"2020-01-01","life_years":9,"replacement_cents":9}`

    routes: List<(Text, Text, Text, Text)> = [
      ("office", "GET", "/members", ""),
      ("office", "PUT", "/members/{id_of(cem)}/post", `{"post":"inspector"}`),
      ("office", "DELETE", "/members/{id_of(cem)}/post", ""),
      ("office", "POST", "/apartments", `{"address":"Lindenweg 5","rooms":["hall"]}`),
      (staff, "GET", "/apartments", ""),
      (staff, "GET", flat, ""),
      (staff, "GET", "{flat}/repairs", ""),
      (staff, "GET", "{flat}/tenancies", ""),
      (staff, "GET", "/disputes", ""),
      (staff, "GET", "/notices", ""),
      ("{staff} ann", "GET", "{flat}/alterations", ""),
      ("{staff} ann", "GET", "{tenancy}/starting-record", ""),
      ("{staff} ann", "GET", "{tenancy}/move-out", ""),
      ("{staff} ann", "GET", "{tenancy}/move-out/rooms/hall", ""),
      ("{staff} ann", "GET", "{tenancy}/charges", ""),
      ("ann", "POST", "{tenancy}/notices", missed),
      ("office", "POST", "{flat}/tenancies", letting),
      ("office", "POST", "{flat}/fixtures", door),
      ("ines", "POST", "{floor}/defects", `{"kind":"hole","count":1,"repair_cents":0}`),
      ("ines", "DELETE", "{floor}/defects/hole", ""),
      ("office", "PUT", floor, scene.fixture_values("Oak", "2010-03-01")),
      ("office", "DELETE", floor, ""),
      ("ines", "POST", "{flat}/alterations", `{"room":"hall","name":"Hook"}`),
      ("office", "PUT", "{shelf}/approval", `{"approval":"approved"}`),
      ("office", "PUT", "{tenancy}/move-out", `{"moves_out_on":"2027-03-01"}`),
      ("office", "DELETE", "{tenancy}/move-out", ""),
      ("ines", "PUT", "{tenancy}/move-out/rooms/hall", `{"findings":[]}`),
      ("ines", "POST", "{tenancy}/move-out/close", ""),
      ("bo", "PUT", "{tenancy}/adoptions/{case.shelf}", ""),
      ("bo", "DELETE", "{tenancy}/adoptions/{case.shelf}", ""),
      ("ann", "POST", "{charge}/contest", `{"reason":"No."}`),
      ("kai", "POST", "{charge}/decision", `{"cents":1,"reason":"Yes."}`),
      ("ann", "POST", "{charge}/accept", ""),
      ("office", "PUT", "{tenancy}/incoming", naming),
      ("office", "DELETE", "{tenancy}/incoming", ""),
      ("ines", "DELETE", shelf, ""),
      ("office", "POST", "{tenancy}/handover", ""),
      ("office", "POST", "{tenancy}/settlement", ""),
      ("{staff} ann", "GET", "{tenancy}/settlement", ""),
    ]

    everyone = [home.office, home.ines, home.kai, home.ann, home.bo, cem]
    for (allowed, method, path, body) in routes {
      expect anonymous().call(method, path, body).status() == 401
      for person in everyone.filter(person => not allowed.contains(person.name)) {
        expect person.call(method, path, body).status() is 403 | 404
      }

      // A 409 is about the stage, and only those who are let in get that far.
      for person in everyone.filter(person => allowed.contains(person.name)) {
        expect person.call(method, path, body).status() is 200 | 201 | 204 | 409
      }
    }
  })
}

// ## Repeated writes

// The closing charges Ann 100 euros for this.
const one_scratch: List<SentDefect> = [defect("scratch", 1, 40_000)]

fn is_bare_refusal(reply: Reply) -> Bool {
  reply.status() == 403
    and reply.body == `{"error":"conflict_of_interest","message":"you're involved in this tenancy"}`
}

test "an inspector who's named as the incoming member doesn't get the charges by closing again" {
  with_server(() => {
    case = anns_stay()
    case.report_floor(one_scratch)
    (home, closing) = (case.home, "{case.path}/move-out/close")
    ines = home.ines.with_header("idempotency-key", "close")
    first = ines.post(closing, "")
    expect first.status() == 200 and ines.post(closing, "").body == first.body

    _ = case.name_incoming(home.ines)
    expect is_bare_refusal(ines.post(closing, ""))
    expect case.hand_over().status() == 201
    expect is_bare_refusal(ines.post(closing, ""))
    restart()
    expect is_bare_refusal(ines.post(closing, ""))

    hers = home.ann.get("{case.path}/charges")
    expect hers.int_at("charges.size") == 1 and hers.int_at("charges.0.assessed_cents") == 10_000
  })
}

test "a judge who's named as the incoming member doesn't get the charge by deciding again" {
  with_server(() => {
    case = anns_stay()
    home = case.home
    _ = case.close_with(one_scratch)
    _ = case.contest(home.ann, home.floor)
    kai = home.kai.with_header("idempotency-key", "decide")
    expect case.decide(kai, home.floor, 4_000).status() == 200

    _ = case.name_incoming(home.kai)
    expect is_bare_refusal(case.decide(kai, home.floor, 4_000))
    expect case.settle().int_at("total_cents") == 4_000
  })
}

test "a repeat by someone whose post has ended only says that it's done" {
  with_server(() => {
    case = anns_stay()
    case.report_floor(one_scratch)
    ines = case.home.ines.with_header("idempotency-key", "close")
    expect ines.post("{case.path}/move-out/close", "").status() == 200
    _ = case.home.office.delete("/members/{id_of(case.home.ines)}/post")
    expect scene.is_conflict(ines.post("{case.path}/move-out/close", ""), "already_done")
  })
}

data Write { by: TestClient, method: Text, path: Text, body: Text, first: Reply }

// Makes a write under a key of its own, and keeps it so that it can be repeated.
fn send(
  edit writes: List<Write>,
  sender: TestClient,
  method: Str,
  path: Str,
  body: Str = "",
) -> Reply {
  by = sender.with_header("idempotency-key", "write-{writes.size}")
  first = by.call(method, path, body)
  if first.status() < 300 { writes.push(Write { by, method, path, body, first }) }
  first
}

// Ines, Kai and Ann take her move-out to where it can be settled.
fn writes_of_a_move_out(case: Case) -> List<Write> {
  home = case.home
  (floor, decision) = ("{case.path}/charges/{home.floor}", `{"cents":4000,"reason":"Yes."}`)
  var writes = List<Write>()
  hole = `{"kind":"hole","count":1,"repair_cents":0}`
  _ = send(edit writes, home.ines, "POST", "{home.path}/fixtures/{home.floor}/defects", hole)
  found = `{"room":"hall","name":"Shelf"}`
  shelf = scene.created(send(edit writes, home.ines, "POST", "{home.path}/alterations", found))
  report = json.object()
    .put("findings", [finding(home.floor, one_scratch)])
    .put("removals", [scene.estimate(shelf, 7_000)])
  _ = send(edit writes, home.ines, "PUT", "{case.path}/move-out/rooms/hall", report.finish())
  _ = send(edit writes, home.ines, "POST", "{case.path}/move-out/close")
  _ = send(edit writes, home.ann, "POST", "{floor}/contest", `{"reason":"No."}`)
  _ = send(edit writes, home.kai, "POST", "{floor}/decision", decision)
  _ = send(edit writes, home.ann, "POST", "{case.path}/charges/{shelf}/accept")
  expect writes.size == 7
  writes
}

type Follower = ines | kai | bo
type Event = is_named(Follower) | is_dropped | hands_over | settles | rents(Follower) | restarts
type Events = List<Event> where it.size <= 6

fn client(home: scene.Home, follower: Follower) -> TestClient {
  match follower {
    :ines => home.ines
    :kai => home.kai
    :bo => home.bo
  }
}

test "a repeat gets its first reply, unless that has charges and its sender now follows Ann" (
  events: Events,
) {
  with_server(() => {
    case = anns_stay()
    case.report_floor(one_scratch)
    home = case.home
    var writes = writes_of_a_move_out(case), follower: Text? = none
    for event in events {
      match event {
        :is_named(next) => if case.name_incoming(client(home, next)).status() == 204 {
          follower = next.name
        }
        :is_dropped => if case.drop_incoming().status() == 204 { follower = none }
        :hands_over => _ = send(edit writes, home.office, "POST", "{case.path}/handover")
        :settles => _ = send(edit writes, home.office, "POST", "{case.path}/settlement")
        :rents(next) => if home.let_to(client(home, next), "2027-04-01").status() == 201 {
          follower = next.name
        }
        :restarts => restart()
      }

      charges = home.ann.get("{case.path}/charges").body
      for Write { by, method, path, body, first } in writes {
        repeat = by.call(method, path, body)
        if by.name == follower and first.contains("assessed_cents") {
          expect is_bare_refusal(repeat)
        } else {
          expect repeat.status() == first.status() and repeat.body == first.body
        }
      }

      expect home.ann.get("{case.path}/charges").body == charges
    }
  })
}
