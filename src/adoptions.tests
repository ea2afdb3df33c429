import server/scenarios
import ./scene { Case, id_of, sign_up, with_server }

with scenarios

fn shelf_status(case: Case) -> Text {
  case.home.ann.get("{case.path}/charges").text_at("charges.1.status")
}

test "the incoming member adopts an approved alteration, and may change their mind" {
  with_server(() => {
    home = scene.home()
    case = home.review_of(home.ann)
    expect case.name_incoming(home.bo).status() == 204
    expect home.bo.get("/me/move-ins").int_at("move_ins.0.offers.size") == 0
    expect case.adopt(home.bo, case.shelf).text_at("error") == "not_on_offer"

    _ = home.set_approval(case.shelf, "approved")
    expect home.bo.get("/me/move-ins").int_at("move_ins.0.offers.0.removal_cents") == 7_000
    expect case.adopt(home.bo, case.shelf).status() == 204
    expect shelf_status(case) == "adopted"
    expect home.bo.get("{case.path}/charges").status() == 404

    // The duty hasn't passed yet.
    listed = home.ann.get("{home.path}/alterations")
    expect listed.text_at("alterations.0.responsible.member") == id_of(home.ann)

    expect case.withdraw(home.bo, case.shelf).status() == 204
    expect shelf_status(case) == "unanswered"
  })
}

test "nobody consents for the incoming member, and their consent doesn't bind another" {
  with_server(() => {
    home = scene.home()
    case = home.review_of(home.ann)
    _ = home.set_approval(case.shelf, "approved")
    _ = case.name_incoming(home.bo)
    for person in [home.ann, home.office, home.ines, home.kai] {
      expect case.adopt(person, case.shelf).status() == 403
    }

    _ = case.adopt(home.bo, case.shelf)
    _ = case.name_incoming(home.bo, "2027-05-01")
    expect shelf_status(case) == "adopted"

    _ = case.name_incoming(sign_up("cem"))
    expect shelf_status(case) == "unanswered"
    expect case.adopt(home.bo, case.shelf).status() == 404
    expect home.bo.get("/me/move-ins").int_at("move_ins.size") == 0
  })
}

test "the incoming member is someone else, who moves in after the move-out" {
  with_server(() => {
    home = scene.home()
    case = home.move_out_of(home.ann)
    expect case.name_incoming(home.ann).text_at("field") == "member"
    expect case.name_incoming(home.bo, "2027-02-28").text_at("field") == "moves_in_on"
    expect case.name_incoming(home.bo).status() == 204
    expect case.schedule("2027-04-02").text_at("field") == "moves_out_on"

    expect case.drop_incoming().status() == 204
    expect case.schedule("2027-04-02").status() == 200
  })
}

test "the incoming member neither inspects nor decides" {
  with_server(() => {
    home = scene.home()
    case = home.review_of(home.ann)
    _ = case.contest(home.ann, home.floor)
    _ = case.name_incoming(home.kai)
    expect case.decide(home.kai, home.floor, 0).text_at("error") == "conflict_of_interest"
    _ = case.name_incoming(home.ines)
    expect home.record_defect(home.sink, "crack", 1).text_at("error") == "conflict_of_interest"
  })
}

test "the next member can't see the charges, even if they hold a post" {
  with_server(() => {
    home = scene.home()
    case = home.review_of(home.ann)
    _ = case.contest(home.ann, home.floor)
    scene.give_post(home.office, home.bo, each("inspector", "committee"))
    expect home.bo.get("{case.path}/charges").status() == 200

    _ = case.name_incoming(home.bo)
    expect home.bo.get("{case.path}/charges").status() == 403
    expect home.bo.get("/disputes").int_at("disputes.size") == 0
    expect home.kai.get("/disputes").int_at("disputes.size") == 1

    // It's the same if the office lets him the apartment only after the settlement.
    is_let_later = each(false, true)
    if is_let_later { _ = case.drop_incoming() }
    for charge in [home.floor, case.shelf] { _ = case.accept(home.ann, charge) }
    _ = case.settle()
    if is_let_later { expect home.let_to(home.bo, "2027-04-01").status() == 201 }
    for path in ["{case.path}/charges", "{case.path}/settlement"] {
      expect home.bo.get(path).status() == 403
      for person in [home.ann, home.kai] { expect person.get(path).status() == 200 }
    }
  })
}

test "a post lets a member see their own charges, and those of the members after them" {
  with_server(() => {
    home = scene.home()
    scene.give_post(home.office, home.ann, "committee")
    anns = home.adoption()
    bos = anns.successor()
    expect home.ann.get("{bos.path}/charges").status() == 200

    // Ann takes the apartment back.
    _ = bos.schedule("2027-03-01")
    _ = bos.name_incoming(home.ann)
    for room in ["hall", "kitchen"] {
      _ = bos.inspect(room, [], if room == "hall" { [scene.estimate(anns.shelf, 0)] } else { [] })
    }

    _ = bos.close()
    expect bos.settle().status() == 201
    expect home.ann.get("{bos.path}/charges").status() == 403
    expect home.ann.get("{anns.path}/charges").status() == 200
  })
}

test "the office may name an incoming member who has inspected or decided, and their work stands" {
  with_server(() => {
    home = scene.home()
    case = home.review_of(home.ann)
    _ = case.contest(home.ann, home.floor)
    _ = case.decide(home.kai, home.floor, 4_000)
    _ = case.accept(home.ann, case.shelf)
    expect case.name_incoming(if each(false, true) { home.kai } else { home.ines }).status() == 204
    expect case.settle().int_at("total_cents") == 11_000
  })
}
