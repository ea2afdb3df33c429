import server/scenarios
import ./scene { created, defect, estimate, finding, with_server }

with scenarios

test "the charges separate wear, earlier damage, age and alterations" {
  with_server(() => {
    home = scene.home()
    _ = home.record_defect(home.floor, "scratch", 3)
    _ = home.record_defect(home.sink, "crack", 1)
    _ = home.declare(home.ines, "hall", "An earlier member's mirror")
    case = home.move_out_of(home.ann)
    shelf = created(home.declare(home.ann, "hall", "Shelf"))

    floor = finding(home.floor, [defect("scuff", 9, 5_000), defect("scratch", 4, 40_000)])
    _ = case.inspect("hall", [floor], [estimate(shelf, 7_000)])
    _ = case.inspect("kitchen", [finding(home.sink, [defect("crack", 1, 30_000)])])
    expect case.close().status() == 200

    listed = home.ann.get("{case.path}/charges")
    expect listed.int_at("charges.size") == 3
    expect listed.int_at("charges.0.damage.split.wear_cents") == 5_000
    expect listed.int_at("charges.0.damage.split.earlier_damage_cents") == 30_000
    expect listed.int_at("charges.0.damage.split.depreciation_cents") == 7_500
    expect listed.int_at("charges.0.assessed_cents") == 2_500
    expect listed.int_at("charges.1.assessed_cents") == 0
    expect listed.text_at("charges.2.subject") == "removal"
    expect listed.int_at("charges.2.assessed_cents") == 7_000
    expect home.bo.get("{case.path}/charges").status() == 404
  })
}

test "an inspection closes once, when it's complete and the member has left" {
  with_server(() => {
    home = scene.home()
    case = home.move_out_of(home.ann)
    _ = case.inspect("hall", [])
    expect case.close().text_at("error") == "rooms_missing"

    _ = case.inspect("kitchen", [])
    shelf = created(home.declare(home.ann, "hall", "Shelf"))
    refused = case.close()
    expect refused.text_at("error") == "estimate_missing" and refused.text_at("field") == shelf

    _ = case.inspect("hall", [], [estimate(shelf, 7_000)])
    _ = case.schedule("2027-03-02")
    expect case.close().text_at("error") == "too_early"

    scenarios.wait(24h)
    expect case.close().status() == 200
    for late in [
      case.close(),
      case.inspect("hall", []),
      case.schedule("2027-03-01"),
      home.office.delete("{case.path}/move-out"),
    ] {
      expect late.text_at("error") == "wrong_stage"
    }

    expect home.declare(home.ann, "hall", "Hook").status() == 403
  })
}

test "a fixture that was replaced during the tenancy starts clean and new" {
  with_server(() => {
    home = scene.home()
    _ = home.record_defect(home.floor, "burn", 1)
    case = home.move_out_of(home.ann)
    _ = home.office.delete("{home.path}/fixtures/{home.floor}")
    new_floor = created(home.install("hall", "Parquet", "2026-03-01"))
    _ = case.inspect("hall", [finding(new_floor, [defect("burn", 1, 10_000)])])
    _ = case.inspect("kitchen", [])
    expect case.close().int_at("charges.0.assessed_cents") == 9_500
  })
}
