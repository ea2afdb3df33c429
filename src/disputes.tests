import tasks
import server/scenarios { day, wait }
import ./scene { give_post, id_of, with_server }

with scenarios

test "only the departing member answers a charge, and acceptance is final" {
  with_server(() => {
    home = scene.home()
    case = home.review_of(home.ann)
    expect case.accept(home.bo, home.floor).status() == 404
    expect case.accept(home.office, home.floor).status() == 403

    expect case.contest(home.ann, home.floor).text_at("status") == "contested"
    expect case.accept(home.ann, home.floor).int_at("owed_cents") == 10_000
    expect case.contest(home.ann, home.floor).text_at("error") == "already_final"
    expect case.decide(home.kai, home.floor, 0).text_at("error") == "not_disputed"
  })
}

test "the committee decides a contested charge once, and can't raise it" {
  with_server(() => {
    home = scene.home()
    case = home.review_of(home.ann)
    expect home.kai.get("/disputes").int_at("disputes.size") == 0
    _ = case.contest(home.ann, home.floor)
    expect home.kai.get("/disputes").json_at("disputes.0.charges") == "[\"{home.floor}\"]"
    expect home.ann.get("/disputes").status() == 403

    expect case.decide(home.office, home.floor, 4_000).status() == 403
    expect case.decide(home.kai, home.floor, 10_001).text_at("field") == "cents"
    expect case.decide(home.kai, home.floor, 4_000).int_at("owed_cents") == 4_000
    expect case.decide(home.kai, home.floor, 5_000).text_at("error") == "not_disputed"
    expect case.accept(home.ann, home.floor).text_at("error") == "already_final"

    decided = home.ann.get("{case.path}/charges")
    expect decided.text_at("charges.0.objection") == "It wasn't me."
    expect decided.text_at("charges.0.decision.by") == id_of(home.kai)
  })
}

test "silence isn't acceptance, but after 14 days the committee may decide" {
  with_server(() => {
    home = scene.home()
    case = home.review_of(home.ann)
    wait(day * 14 - 1m)
    expect case.decide(home.kai, home.floor, 0).text_at("error") == "not_disputed"

    wait(1m)
    expect home.ann.get("{case.path}/charges").text_at("charges.0.status") == "unanswered"
    expect home.kai.get("/disputes").int_at("disputes.0.charges.size") == 2
    expect case.decide(home.kai, home.floor, 10_000).status() == 200
    expect case.contest(home.ann, case.shelf).status() == 200
  })
}

test "neither the member nor the inspector decides the dispute, even from the committee" {
  with_server(() => {
    home = scene.home()
    case = home.review_of(home.ann)
    _ = case.contest(home.ann, home.floor)
    for person in [home.ann, home.ines] {
      give_post(home.office, person, "committee")
      expect case.decide(person, home.floor, 0).text_at("error") == "conflict_of_interest"
    }
  })
}

test "a removal costs nothing once the alteration is gone or may stay" {
  with_server(() => {
    home = scene.home()
    case = home.review_of(home.ann)
    expect case.accept(home.ann, case.shelf).int_at("owed_cents") == 7_000

    _ = home.rule_on(case.shelf, "may_stay")
    listed = home.ann.get("{case.path}/charges")
    expect listed.text_at("charges.1.status") == "may_stay"
      and listed.int_at("charges.1.owed_cents") == 0

    _ = home.ines.delete("{home.path}/alterations/{case.shelf}")
    expect home.ann.get("{case.path}/charges").text_at("charges.1.status") == "removed"
  })
}

test "when the member accepts as the committee decides, only one of them counts" {
  with_server(() => {
    home = scene.home()
    case = home.review_of(home.ann)
    _ = case.contest(home.ann, home.floor)
    (accepted, decided) = simulate(only: [], () => {
      tasks.all(() => case.accept(home.ann, home.floor), () => case.decide(home.kai, home.floor, 1))
    })

    owed = home.ann.get("{case.path}/charges").int_at("charges.0.owed_cents")
    outcome = (accepted.status(), decided.status(), owed)
    expect outcome == (200, 409, 10_000) or outcome == (409, 200, 1)
  })
}

test "whoever adds an alteration or a defect to an open inspection doesn't decide its disputes" {
  with_server(() => {
    home = scene.studio()
    case = home.move_out_of(home.ann)
    ida = scene.appointed(home.office, "ida", "inspector")
    with_ida = scene.Home { ..home, ines: ida }
    finds_shelf = each(true, false)
    shelf = scene.created(home.declare(if finds_shelf { ida } else { home.ann }, "hall", "Shelf"))
    if not finds_shelf {
      expect with_ida.record_defect(home.floor, "burn", 1).status() == 200
    }

    _ = case.inspect("hall", [], [scene.estimate(shelf, 7_000)])
    _ = case.close()
    _ = case.contest(home.ann, shelf)
    give_post(home.office, ida, "committee")
    expect case.decide(ida, shelf, 7_000).status() == 403
    expect case.decide(home.kai, shelf, 7_000).status() == 200
  })
}
