import json
import tasks
import server/scenarios { day }
import ./scene {
  Case, created, defect, estimate, finding, id_of, is_conflict, sign_up, with_server,
}

with scenarios

// Ann has left a studio on 2025-03-01, and Bo is to follow her. The inspection is still open.
fn inspected() -> Case {
  var anns = scene.anns_stay()
  home = anns.home
  anns.kitchen = created(home.declare(home.ann, "hall", "Kitchen"))
  anns.shelf = created(home.declare(home.ann, "hall", "Shelf"))
  _ = home.set_approval(anns.kitchen, "approved")
  _ = anns.schedule("2025-03-01")
  _ = anns.name_incoming(home.bo, "2025-04-01")
  burn = finding(home.floor, [defect("burn", 1, 40_000)])
  _ = anns.inspect("hall", [burn], [estimate(anns.kitchen, 50_000), estimate(anns.shelf, 9_000)])
  anns
}

// It's closed, Bo has adopted the kitchen, and Ann contests the burn and the shelf. Her charges are
// listed in the order burn, kitchen, shelf.
fn disputed() -> Case {
  anns = inspected()
  home = anns.home
  expect anns.close().int_at("charges.0.assessed_cents") == 10_000
  expect anns.adopt(home.bo, anns.kitchen).status() == 204
  for charge in [home.floor, anns.shelf] { _ = anns.contest(home.ann, charge) }
  anns
}

fn charges_of(case: Case) -> scenarios.Reply { case.home.office.get("{case.path}/charges") }

test "a handover begins the next tenancy while the disputes go on" {
  with_server(() => {
    anns = disputed()
    home = anns.home
    expect is_conflict(anns.settle(), "charge_open")
    expect not home.ann.get("{anns.path}/move-out").contains("next_tenancy")
    charges = charges_of(anns).body
    bos = anns.early_successor()
    expect charges_of(anns).body == charges
    progress = home.ann.get("{anns.path}/move-out")
    expect "/tenancies/{progress.text_at("next_tenancy")}" == bos.path
    expect progress.text_at("stage") == "reviewing"

    record = home.bo.get("{bos.path}/starting-record")
    expect record.text_at("tenancy.moved_in_on") == "2025-04-01"
    expect record.text_at("fixtures.0.defects.0.kind") == "burn"
    expect record.text_at("alterations.0.responsible.member") == id_of(home.bo)
    expect record.text_at("alterations.1.responsible") == "cooperative"
    repairs = home.repairs()
    expect repairs.int_at("repairs.size") == 2
    expect repairs.int_at("repairs.0.estimate_cents") == 40_000
    expect repairs.int_at("repairs.1.estimate_cents") == 9_000

    expect home.bo.get("/me/move-ins").int_at("move_ins.size") == 0
    expect home.declare(home.bo, "hall", "Mirror").text_at("responsible.member") == id_of(home.bo)
    expect home.declare(home.ann, "hall", "Mirror").status() == 404

    cem = sign_up("cem")
    for late in [
      anns.withdraw(home.bo, anns.kitchen),
      anns.adopt(home.bo, anns.kitchen),
      anns.name_incoming(cem),
      anns.drop_incoming(),
      anns.hand_over(),
    ] {
      expect is_conflict(late, "handed_over")
    }

    expect is_conflict(home.let_to(cem, "2027-04-01"), "occupied")
    disputes = home.kai.get("/disputes")
    expect disputes.json_at("disputes.0.charges") == json.encode([home.floor, anns.shelf])
  })
}

test "the settlement after a handover only fixes the amounts" {
  with_server(() => {
    anns = disputed()
    (home, bos) = (anns.home, anns.early_successor())
    _ = home.declare(home.bo, "hall", "Mirror")
    repairs = home.repairs().json_at("repairs")
    expect home.strike_alteration(anns.shelf).status() == 204
    expect home.record_defect(home.floor, "crack", 1, 7_000).status() == 200
    expect charges_of(anns).text_at("charges.2.status") == "contested"

    expect anns.decide(home.kai, home.floor, 4_000).status() == 200
    expect anns.decide(home.kai, anns.shelf, 9_000).status() == 200
    settled = anns.settle()
    expect settled.int_at("total_cents") == 13_000
    expect settled.text_at("lines.1.status") == "adopted"
    expect settled.json_at("repairs") == repairs
    expect "/tenancies/{settled.text_at("next_tenancy")}" == bos.path

    expect home.bo.get("/me/tenancies").int_at("tenancies.size") == 1
    his = home.bo.get("{home.path}/alterations")
    for at in 0..2 {
      expect his.text_at("alterations.{at}.responsible.member") == id_of(home.bo)
    }

    for late in [
      anns.hand_over(),
      anns.withdraw(home.bo, anns.kitchen),
      anns.name_incoming(home.bo),
    ] {
      expect is_conflict(late, "wrong_stage")
    }
  })
}

test "the office hands over between the closing and the settlement, to an incoming member" {
  with_server(() => {
    anns = inspected()
    home = anns.home
    expect is_conflict(anns.hand_over(), "wrong_stage")
    _ = anns.close()
    expect home.ines.post("{anns.path}/handover", "").status() == 403
    expect home.office.post("/tenancies/nobodys/handover", "").status() == 404
    _ = anns.drop_incoming()
    expect is_conflict(anns.hand_over(), "no_incoming")

    _ = anns.name_incoming(home.bo)
    for charge in [home.floor, anns.kitchen, anns.shelf] {
      _ = anns.contest(home.ann, charge)
      _ = anns.decide(home.kai, charge, 1)
    }

    bos = anns.successor()
    expect home.bo.get("{bos.path}/starting-record").status() == 200
    expect is_conflict(anns.hand_over(), "wrong_stage")
    expect is_conflict(bos.hand_over(), "wrong_stage")  // He has no move-out yet.
  })
}

test "a removal that the office calls off after the handover costs nothing, for good" {
  with_server(() => {
    anns = disputed()
    home = anns.home
    _ = anns.hand_over()
    expect home.set_approval(anns.shelf, "may_stay").status() == 200
    expect anns.home.strike_alteration(anns.shelf).status() == 204
    _ = anns.decide(home.kai, home.floor, 4_000)

    settled = anns.settle()
    expect settled.int_at("total_cents") == 4_000
    expect settled.text_at("lines.2.status") == "may_stay"
    expect settled.int_at("lines.2.owed_cents") == 0
    expect settled.text_at("repairs.1.alteration") == anns.shelf
  })
}

test "a removal that's struck after the handover can't be waived" {
  with_server(() => {
    anns = disputed()
    _ = anns.hand_over()
    expect anns.home.strike_alteration(anns.shelf).status() == 204
    expect anns.home.set_approval(anns.shelf, "may_stay").status() == 404
    expect charges_of(anns).text_at("charges.2.status") == "contested"
  })
}

test "what's left twice is only waived for the member who was charged for it" {
  with_server(() => {
    anns = disputed()
    (home, bos) = (anns.home, anns.early_successor())
    _ = bos.schedule("2026-03-01")
    _ = bos.name_incoming(sign_up("cem"))
    _ = bos.inspect("hall", [], [estimate(anns.kitchen, 50_000)])
    _ = bos.close()
    _ = bos.early_successor()
    for left in [anns.kitchen, anns.shelf] { _ = home.set_approval(left, "may_stay") }

    expect charges_of(bos).text_at("charges.0.status") == "may_stay"
    expect charges_of(anns).text_at("charges.1.status") == "adopted"
    expect charges_of(anns).text_at("charges.2.status") == "may_stay"
  })
}

test "the next tenancy can be settled first, and nobody who rents later reads or decides" {
  with_server(() => {
    anns = disputed()
    home = anns.home
    _ = home.strike_defect(home.floor, "burn")
    bos = anns.early_successor()
    expect bos.starting_record().int_at("fixtures.0.defects.size") == 0
    expect charges_of(anns).int_at("charges.0.assessed_cents") == 10_000

    _ = bos.schedule("2026-03-01")
    burn = finding(home.floor, [defect("burn", 1, 40_000)])
    _ = bos.inspect("hall", [burn], [estimate(anns.kitchen, 50_000)])
    _ = bos.close()
    for charge in [home.floor, anns.kitchen] { _ = bos.accept(home.bo, charge) }
    expect bos.settle().int_at("total_cents") == 58_000
    expect charges_of(anns).text_at("charges.1.status") == "adopted"

    karl = scene.appointed(home.office, "karl", "committee")
    expect karl.get("{anns.path}/charges").status() == 200
    _ = home.tenancy_of(karl, since: "2026-04-01")
    expect karl.get("{anns.path}/charges").status() == 403
    expect karl.get("/disputes").int_at("disputes.size") == 0
    expect anns.decide(karl, home.floor, 0).text_at("error") == "conflict_of_interest"
    expect home.kai.get("{anns.path}/charges").status() == 200
    for charge in [home.floor, anns.shelf] {
      expect anns.decide(home.kai, charge, 0).status() == 200
    }

    expect anns.settle().status() == 201
    expect home.declare(karl, "hall", "Mirror").text_at("responsible.member") == id_of(karl)
    expect is_conflict(home.let_to(home.bo, "2027-04-01"), "occupied")
  })
}

test "one apartment's disputes are listed in pages, for each tenancy that isn't settled" {
  with_server(() => {
    anns = disputed()
    (home, bos) = (anns.home, anns.early_successor())
    _ = bos.schedule("2026-03-01")
    _ = bos.inspect("hall", [], [estimate(anns.kitchen, 50_000)])
    _ = bos.close()
    _ = bos.contest(home.bo, anns.kitchen)

    first = home.kai.get("/disputes?limit=1")
    second = home.kai.get("/disputes?limit=1&from={first.text_at("next")}")
    for (page, case) in [(first, anns), (second, bos)] {
      expect page.int_at("disputes.size") == 1
      expect "/tenancies/{page.text_at("disputes.0.tenancy")}" == case.path
    }

    expect not second.contains(`"next"`)
  })
}

test "a handover moves no deadline, whatever then becomes of the alteration" {
  with_server(() => {
    var anns = inspected()
    _ = anns.close()
    _ = anns.adopt(anns.home.bo, anns.kitchen)
    anns = anns.after(day * 10)
    _ = anns.withdraw(anns.home.bo, anns.kitchen)
    charges = charges_of(anns).body
    _ = anns.early_successor()
    _ = anns.home.strike_alteration(anns.kitchen)
    expect charges_of(anns).body == charges

    anns = anns.after(day * 13)
    expect anns.decide(anns.home.kai, anns.shelf, 1).status() == 200
    expect is_conflict(anns.decide(anns.home.kai, anns.kitchen, 1), "not_disputed")
    anns = anns.after(day)
    expect anns.decide(anns.home.kai, anns.kitchen, 1).status() == 200
  })
}

test "a consent that's withdrawn as the office hands over either binds or doesn't" {
  with_server(() => {
    anns = disputed()
    home = anns.home
    (withdrawn, handed) = simulate(only: [], () => {
      tasks.all(() => anns.withdraw(home.bo, anns.kitchen), () => anns.hand_over())
    })

    expect handed.status() == 201
    is_his = home.bo.get("{home.path}/alterations").contains(id_of(home.bo))
    outcome = (withdrawn.status(), charges_of(anns).text_at("charges.1.status"), is_his)
    expect outcome == (204, "unanswered", false) or outcome == (409, "adopted", true)
  })
}

test "a handover and a settlement at the same time begin one tenancy" {
  with_server(() => {
    anns = scene.home().adoption()
    (handed, settled) =
      simulate(only: [], () => { tasks.all(() => anns.hand_over(), () => anns.settle()) })

    his = anns.home.bo.get("/me/tenancies")
    expect his.int_at("tenancies.size") == 1
    expect settled.text_at("next_tenancy") == his.text_at("tenancies.0.id")
    expect is_conflict(handed, "wrong_stage")
      or handed.text_at("next_tenancy") == his.text_at("tenancies.0.id")
  })
}

test "whatever fails, an apartment is handed over whole and once" {
  with_server(() => {
    anns = disputed()
    (home, charges) = (anns.home, charges_of(anns).body)
    office = home.office.with_header("idempotency-key", "hand-over")
    first = simulate(() => office.post("{anns.path}/handover", ""))

    is_done = home.ann.get("{anns.path}/move-out").contains("next_tenancy")
    if first.end is :status(201) { expect is_done }
    expect home.bo.get("/me/tenancies").int_at("tenancies.size") == if is_done { 1 } else { 0 }
    expect home.office.get("{home.path}/alterations").contains(id_of(home.bo)) == is_done
    expect charges_of(anns).body == charges

    expect office.post("{anns.path}/handover", "").status() == 201
    expect home.bo.get("/me/tenancies").int_at("tenancies.size") == 1
  })
}

// ## A plain model
// What becomes of the charge for Ann's kitchen. The model is written from README.md and NOTES.md,
// and calls none of the server's code.

type Event = adopts | withdraws | may_stay | struck | accepts | contests | decided
type Events = List<Event> where it.size <= 5

test "a removal's charge agrees with a plain model, before and after a handover" (
  earlier: Events,
  later: Events,
) {
  with_server(() => {
    anns = inspected()
    (home, kitchen) = (anns.home, anns.kitchen)
    _ = anns.close()
    _ = anns.accept(home.ann, home.floor)
    _ = anns.accept(home.ann, anns.shelf)

    // `waiver` is why the removal costs nothing, if it does.
    var answer = "unanswered", waiver: Text? = none, is_there = true
    for (is_handed_over, events) in [(false, earlier), (true, later)] {
      if is_handed_over { _ = anns.early_successor() }
      for event in events {
        is_open = answer == "unanswered" or answer == "contested"
        match event {
          :adopts => {
            _ = anns.adopt(home.bo, kitchen)
            if not is_handed_over and waiver is none { waiver = "adopted" }
          }
          :withdraws => {
            _ = anns.withdraw(home.bo, kitchen)
            if not is_handed_over and waiver == "adopted" { waiver = none }
          }
          :may_stay => {
            _ = home.set_approval(kitchen, "may_stay")
            if is_there and (not is_handed_over or waiver is none) { waiver = "may_stay" }
          }
          :struck => {
            _ = home.strike_alteration(kitchen)
            is_there = false
            if not is_handed_over { waiver = "removed" }
          }
          :accepts => {
            _ = anns.accept(home.ann, kitchen)
            if is_open { answer = "accepted" }
          }
          :contests => {
            _ = anns.contest(home.ann, kitchen)
            if is_open { answer = "contested" }
          }
          :decided => {
            _ = anns.decide(home.kai, kitchen, 20_000)
            is_answered = answer == "contested" or answer == "accepted"
            if is_answered and waiver is none { answer = "decided" }
          }
        }

        expect charges_of(anns).text_at("charges.1.status") == (waiver else answer)
      }
    }

    owed: Int? = match waiver else answer {
      "unanswered" | "contested" => none
      "accepted" => 50_000
      "decided" => 20_000
      else => 0
    }

    settled = anns.settle()
    match owed {
      some(cents) => expect settled.int_at("total_cents") == 19_000 + cents
      none => expect is_conflict(settled, "charge_open")
    }
  })
}
