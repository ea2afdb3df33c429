// Each test plays a scene twice, with two versions of Ann's charges. Bo, who moves in after her,
// and her neighbor Cem then try every route, and have to be sent the same bytes both times.
import server/scenarios { TestClient }
import server/two_worlds
import ./scene { Case, Home, created, defect, estimate, finding, sign_up, with_server }

with scenarios

// Trying every write takes too long, so these are left out. They're about accounts, or refuse a
// member by their role before they read anything else, which access.tests covers.
const other_writes: [Str] = [
  "POST /join",
  "POST /login",
  "POST /logout",
  "PUT /me/password",
  "PUT /members/:member/post",
  "DELETE /members/:member/post",
  "POST /apartments",
  "POST /apartments/:apartment/fixtures",
  "PUT /apartments/:apartment/fixtures/:fixture",
  "DELETE /apartments/:apartment/fixtures/:fixture",
  "POST /apartments/:apartment/fixtures/:fixture/defects",
  "DELETE /apartments/:apartment/fixtures/:fixture/defects/:kind",
  "PUT /apartments/:apartment/alterations/:alteration/approval",
  "DELETE /apartments/:apartment/alterations/:alteration",
  "POST /apartments/:apartment/tenancies",
  "POST /tenancies/:tenancy/notices/:notice/uphold",
  "POST /tenancies/:tenancy/notices/:notice/reject",
  "PUT /tenancies/:tenancy/move-out",
  "DELETE /tenancies/:tenancy/move-out",
  "PUT /tenancies/:tenancy/incoming",
  "DELETE /tenancies/:tenancy/incoming",
  "PUT /tenancies/:tenancy/move-out/rooms/:room",
  "POST /tenancies/:tenancy/move-out/close",
  "POST /tenancies/:tenancy/charges/:charge/decision",
  "POST /tenancies/:tenancy/handover",
  "POST /tenancies/:tenancy/settlement",
]

// Cem has charges of his own, so that he gets past the first refusal on the members' routes.
fn outsiders(home: Home) -> List<TestClient> {
  var next_door = home.next_door(["kitchen", "hall"])
  next_door.floor = created(next_door.install("hall", "Parquet", "2012-03-01"))
  cem = sign_up("cem")
  _ = next_door.review_of(cem)
  [home.bo, cem]
}

// The other routes are tried after the scene, but these need two ids that belong together.
fn pry(case: Case, people: [TestClient]) {
  for person in people {
    _ = case.give_notice(person, case.home.floor, "burn", 1)
    for charge in [case.home.floor, case.shelf] {
      _ = case.contest(person, charge)
      _ = case.accept(person, charge)
      _ = case.withdraw(person, charge)
      _ = case.adopt(person, charge)
    }
  }
}

test "no other member can tell whether Ann is charged for damage" {
  set_time_limit(5m)
  two_worlds.run(with_server, except: other_writes, scene: worlds => {
    home = scene.studio()
    case = home.move_out_of(home.ann)
    shelf = created(home.declare(home.ann, "hall", "Shelf"))
    bed = created(home.declare(home.ann, "hall", "Loft bed"))
    _ = home.set_approval(shelf, "approved")
    _ = case.name_incoming(home.bo)

    // Bo is offered the shelf, and so sees its estimate, but not the bed's.
    burn = finding(home.floor, [defect("burn", 1, 40_000)])
    others = outsiders(home)
    _ = worlds.secretly_either(
      home.ann,
      others,
      () => case.inspect("hall", [burn], [estimate(shelf, 7_000), estimate(bed, 9_000)]),
      () => case.inspect("hall", [], [estimate(shelf, 7_000), estimate(bed, 0)]),
    )

    expect case.close().status() == 200
    for alteration in [shelf, bed] { pry(Case { ..case, shelf: alteration }, others) }
  })
}

test "no other member can tell how Ann answers a charge" {
  set_time_limit(5m)
  (is_for_shelf, is_bo_staff) = each((false, false), (true, false), (false, true))
  two_worlds.run(with_server, except: other_writes, scene: worlds => {
    home = scene.home()
    case = home.review_of(home.ann)
    _ = home.set_approval(case.shelf, "approved")
    _ = case.name_incoming(home.bo)
    if is_bo_staff { scene.give_post(home.office, home.bo, "committee") }
    charge = if is_for_shelf { case.shelf } else { home.floor }
    others = outsiders(home)
    _ = worlds.secretly_either(
      home.ann,
      others,
      () => case.accept(home.ann, charge),
      () => case.contest(home.ann, charge),
    )

    pry(case, others)
  })
}

test "once he has moved in, Bo can't tell whether Ann disputed a charge, or what she paid" {
  set_time_limit(5m)
  is_handed_over = each(false, true)
  two_worlds.run(with_server, except: other_writes, scene: worlds => {
    home = scene.home()
    case = home.review_of(home.ann)
    _ = case.name_incoming(home.bo)
    if is_handed_over { expect case.hand_over().status() == 201 }
    others = outsiders(home)
    _ = worlds.secretly_either(
      home.ann,
      others,
      () => {
        _ = case.accept(home.ann, home.floor)
        case.accept(home.ann, case.shelf)
      },
      () => {
        for charge in [home.floor, case.shelf] { _ = case.contest(home.ann, charge) }
        _ = case.decide(home.kai, home.floor, 1)
        case.decide(home.kai, case.shelf, 0)
      },
    )

    if is_handed_over { pry(case, others) }
    bos = case.successor()
    expect bos.give_notice(home.bo, home.floor, "burn", 2).status() == 201
    expect home.bo.get("{bos.path}/starting-record").status() == 200
    pry(case, others)
  })
}
