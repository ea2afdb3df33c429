import server/scenarios
import ./scene { Case, assessed, created, defect, estimate, finding, with_server }

with scenarios

test "the charges separate wear, earlier damage, age and alterations" {
  with_server(() => {
    home = scene.home()
    _ = home.record_defect(home.floor, "scratch", 3)
    _ = home.record_defect(home.sink, "crack", 1)
    _ = home.declare(home.ines, "hall", "An earlier member's mirror")
    case = home.move_out_of(home.ann)
    shelf = created(home.declare(home.ann, "hall", "Shelf"))

    floor = finding(home.floor, [defect("scuff", 9, 5_000), defect("scratch", 4, 40_000)])
    _ = case.inspect("hall", [floor], [estimate(shelf, 7_000)])
    _ = case.inspect("kitchen", [finding(home.sink, [defect("crack", 1, 30_000)])])
    expect case.close().status() == 200

    listed = home.ann.get("{case.path}/charges")
    expect listed.int_at("charges.size") == 3
    expect listed.int_at("charges.0.damage.split.wear_cents") == 5_000
    expect listed.int_at("charges.0.damage.split.earlier_damage_cents") == 30_000
    expect listed.int_at("charges.0.damage.split.depreciation_cents") == 7_500
    expect assessed(listed) == 2_500
    expect listed.int_at("charges.1.assessed_cents") == 0
    expect listed.text_at("charges.2.subject") == "removal"
    expect listed.int_at("charges.2.assessed_cents") == 7_000
    expect home.bo.get("{case.path}/charges").status() == 404
  })
}

test "an inspection closes once, when it's complete and the member has left" {
  with_server(() => {
    home = scene.home()
    case = home.move_out_of(home.ann)
    _ = case.inspect("hall", [])
    expect case.close().text_at("error") == "rooms_missing"

    _ = case.inspect("kitchen", [])
    shelf = created(home.declare(home.ann, "hall", "Shelf"))
    refused = case.close()
    expect refused.text_at("error") == "estimate_missing" and refused.text_at("field") == shelf

    _ = case.inspect("hall", [], [estimate(shelf, 7_000)])
    _ = case.schedule("2027-03-02")
    expect case.close().text_at("error") == "too_early"

    scenarios.wait(24h)
    expect case.close().status() == 200
    for late in [
      case.close(),
      case.inspect("hall", []),
      case.schedule("2027-03-01"),
      case.cancel(),
    ] {
      expect late.text_at("error") == "wrong_stage"
    }

    expect home.declare(home.ann, "hall", "Hook").status() == 403
  })
}

test "a fixture that was replaced during the tenancy starts clean and new" {
  with_server(() => {
    home = scene.home()
    _ = home.record_defect(home.floor, "burn", 1)
    case = home.move_out_of(home.ann)
    _ = home.retire(home.floor)
    new_floor = created(home.install("hall", "Parquet", "2026-03-01"))
    _ = case.inspect("hall", [finding(new_floor, [defect("burn", 1, 10_000)])])
    _ = case.inspect("kitchen", [])
    expect assessed(case.close()) == 9_500
  })
}

fn report_burn_and_scuffs(case: Case, removals: [scene.SentEstimate] = []) {
  floor = finding(case.home.floor, [defect("burn", 1, 20_000), defect("scuff", 2, 3_000)])
  expect case.inspect("hall", [floor], removals).status() == 204
}

test "a member who never moved in isn't charged for damage, however late the inspection is" {
  with_server(() => {
    backed_out = scene.awaiting_bo()
    _ = backed_out.schedule("2027-03-01")
    _ = backed_out.name_incoming(scene.sign_up("cem"))
    case = backed_out.after(24h * each(0, 30))
    report_burn_and_scuffs(case)
    found = case.home.declare(case.home.ines, "hall", "Loft bed")
    expect found.text_at("responsible") == "cooperative" and found.text_at("approval") == "may_stay"
    expect case.starting_record().json_at("alterations.0") == found.body

    closed = case.close()
    expect closed.int_at("charges.size") == 1
    expect assessed(closed) == 0
    expect closed.text_at("charges.0.status") == "nothing_owed"
    expect closed.int_at("charges.0.damage.split.earlier_damage_cents") == 20_000
    expect closed.int_at("charges.0.damage.split.wear_cents") == 3_000
    expect closed.int_at("charges.0.damage.split.depreciation_cents") == 0

    cems_record = case.successor().starting_record()
    settled = case.home.bo.get("{case.path}/settlement")
    expect settled.int_at("total_cents") == 0
    expect cems_record.json_at("alterations.0") == found.body
    for at, kind in ["burn", "scuff"] {
      expect settled.text_at("repairs.{at}.kind") == kind
      expect cems_record.text_at("fixtures.0.defects.{at}.kind") == kind
    }
  })
}

test "a member who never moved in is still charged for what they adopted or declared" {
  with_server(() => {
    home = scene.studio()
    anns = home.move_out_of(home.ann)
    kitchen = created(home.declare(home.ann, "hall", "Kitchen"))
    _ = home.set_approval(kitchen, "approved")
    _ = anns.name_incoming(home.bo, "2027-03-24")
    _ = anns.inspect("hall", [], [estimate(kitchen, 50_000)])
    _ = anns.close()
    _ = anns.adopt(home.bo, kitchen)

    case = anns.successor()
    _ = case.schedule("2027-03-01")
    shelf = created(home.declare(home.bo, "hall", "Shelf"))
    report_burn_and_scuffs(case, [estimate(kitchen, 60_000), estimate(shelf, 7_000)])
    closed = case.close()
    for at, (id, cents) in [(home.floor, 0), (kitchen, 60_000), (shelf, 7_000)] {
      expect closed.text_at("charges.{at}.id") == id
      expect closed.int_at("charges.{at}.assessed_cents") == cents
    }
  })
}

test "a member who moved in yesterday is charged for damage" {
  with_server(() => {
    home = scene.studio()
    case = home.tenancy_of(home.bo, since: "2027-02-28")
    _ = case.schedule("2027-03-01")
    report_burn_and_scuffs(case)
    expect assessed(case.close()) == 15_000
  })
}

test "what's reported on the move-in day goes on both records, and isn't charged" {
  with_server(() => {
    home = scene.studio(laid_on: "2010-03-01")
    case = home.tenancy_of(home.ann, since: "2027-03-01")
    case.report_floor([defect("burn", 1, 40_000)], "2027-03-01")
    for record in [case.starting_record(), home.office.get(home.path)] {
      expect record.int_at("fixtures.0.defects.size") == 1
      expect record.text_at("fixtures.0.defects.0.kind") == "burn"
    }

    expect assessed(case.close()) == 0
  })
}

test "a room report from before the move-in protects a member who then moves in after all" {
  with_server(() => {
    backed_out = scene.awaiting_bo()
    _ = backed_out.schedule("2027-03-01")
    report_burn_and_scuffs(backed_out)

    is_canceled = each(false, true)
    if is_canceled { _ = backed_out.cancel() }

    case = backed_out.after(24h * 31)
    _ = case.schedule("2027-04-01")
    if is_canceled { report_burn_and_scuffs(case) }

    closed = case.close()
    expect assessed(closed) == 0
    expect closed.int_at("charges.0.damage.split.earlier_damage_cents") == 20_000
  })
}

test "a room report protects a member who had backed out, even after their move-in day" {
  with_server(() => {
    backed_out = scene.awaiting_bo()
    _ = backed_out.schedule("2027-03-01")
    case = backed_out.after(24h * each(23, 30))
    report_burn_and_scuffs(case)

    // Only now does Bo take the apartment.
    expect case.schedule("2027-04-30").status() == 200
    expect assessed(case.after(24h * 40).close()) == 0
  })
}

test "damage that's reported before one member moves in isn't charged to the member after" {
  with_server(() => {
    backed_out = scene.awaiting_bo()
    _ = backed_out.schedule("2027-03-01")
    report_burn_and_scuffs(backed_out)
    _ = backed_out.cancel()

    // Bo moves in after all. When he leaves, the inspector passes over the burn.
    bos = backed_out.after(24h * 31)
    _ = bos.schedule("2027-04-01")
    _ = bos.name_incoming(scene.sign_up("cem"))
    _ = bos.inspect("hall", [])
    _ = bos.close()

    cems = bos.successor().after(24h)
    _ = cems.schedule("2027-04-02")
    report_burn_and_scuffs(cems)
    expect assessed(cems.close()) == 0
  })
}

// Returns the first charge, its earlier damage and its depreciation.
fn split_in(closed: scenarios.Reply) -> (Int, Int, Int) {
  (
    assessed(closed),
    closed.int_at("charges.0.damage.split.earlier_damage_cents"),
    closed.int_at("charges.0.damage.split.depreciation_cents"),
  )
}

test "a new hole costs no more than the estimate has risen, even if the old one was repaired" {
  with_server(() => {
    home = scene.studio(laid_on: "2010-03-01")
    (recorded, reported, expected) = each(
      (100_000, 101_000, (250, 100_000, 750)),
      (100_000, 90_000, (0, 90_000, 0)),
      (5_000, 101_000, (12_625, 50_500, 37_875)),
    )

    _ = home.record_defect(home.floor, "hole", 1, recorded)
    anns = home.tenancy_of(home.ann)
    if each(false, true) {
      expect home.strike_defect(home.floor, "hole").status() == 204
    }

    expect split_in(anns.close_with([defect("hole", 2, reported)])) == expected
  })
}

test "the rise counts from the estimate in the starting record's defects, and not a replaced one" {
  with_server(() => {
    home = scene.studio(laid_on: "2010-03-01")
    _ = home.record_defect(home.floor, "hole", 1, 100_000)
    anns = home.tenancy_of(home.ann)
    (upheld_at, expected) = each((100_000, 250), (0, 8_416))
    _ = anns.uphold(
      home.ines,
      created(anns.give_notice(home.ann, home.floor, "hole", 2)),
      upheld_at,
    )
    expect assessed(anns.close_with([defect("hole", 3, 101_000)])) == expected
  })
}

test "an estimate that has fallen takes nothing off another kind of damage" {
  with_server(() => {
    home = scene.studio(laid_on: "2010-03-01")
    _ = home.record_defect(home.floor, "hole", 1, 100_000)
    _ = home.record_defect(home.floor, "scratch", 3, 0)
    found = [defect("hole", 2, 90_000), defect("scratch", 4, 40_000)]
    expect split_in(home.tenancy_of(home.ann).close_with(found)) == (2_500, 120_000, 7_500)
  })
}

test "what an estimate has above the fixture's price is shown as depreciation" {
  with_server(() => {
    home = scene.studio(laid_on: "2010-03-01")
    _ = home.record_defect(home.floor, "hole", 1, 200_000)
    closed = home.tenancy_of(home.ann).close_with([defect("hole", 2, 500_000)])
    expect split_in(closed) == (10_000, 250_000, 240_000)
  })
}

test "two members in turn don't pay more for one repair than it costs" {
  with_server(() => {
    home = scene.studio(laid_on: "2023-01-01")
    anns = home.tenancy_of(home.ann, since: "2023-01-01")
    expect assessed(anns.close_with([defect("burn", 1, 240_000)], "2024-01-01")) == 228_000
    _ = anns.accept(home.ann, home.floor)
    _ = anns.name_incoming(home.bo, "2024-01-02")
    burns = defect("burn", 2, each(240_000, 300_000))
    expect assessed(anns.successor().close_with([burns], "2025-01-01")) == 0
  })
}
