import server/scenarios
import ./scene { created, defect, finding, with_server }

with scenarios

test "the repair list has the damage and what nobody adopted, until each is done" {
  with_server(() => {
    home = scene.home()
    case = home.review_of(home.ann)
    for charge in [home.floor, case.shelf] { _ = case.accept(home.ann, charge) }
    settled = case.settle()
    expect settled.int_at("repairs.size") == 2
    expect settled.text_at("repairs.0.work") == "mend"
    expect settled.int_at("repairs.0.estimate_cents") == 40_000
    expect settled.text_at("repairs.1.alteration") == case.shelf
    expect home.office.get("{home.path}/repairs").json_at("repairs") == settled.json_at("repairs")

    _ = home.ines.delete("{home.path}/fixtures/{home.floor}/defects/burn")
    _ = home.ines.delete("{home.path}/alterations/{case.shelf}")
    expect home.office.get("{home.path}/repairs").int_at("repairs.size") == 0
    expect home.ann.get("{case.path}/settlement").body == settled.body

    // So the next member finds a clean floor.
    next = created(home.let_to(home.bo, "2027-04-01"))
    expect home.bo.get("/tenancies/{next}/starting-record").int_at("fixtures.0.defects.size") == 0
  })
}

test "an adopted alteration isn't on the list" {
  with_server(() => {
    expect scene.home().adoption().settle().int_at("repairs.size") == 1
  })
}

test "wear is on the list though nobody's charged for it, unless it needs no repair" {
  with_server(() => {
    home = scene.home()
    case = home.move_out_of(home.ann)
    _ = case.inspect("hall", [
      finding(home.floor, [defect("scuff", 9, 5_000), defect("fading", 1, 0)]),
    ])
    _ = case.inspect("kitchen", [])
    _ = case.close()
    settled = case.settle()
    expect settled.int_at("total_cents") == 0 and settled.int_at("repairs.size") == 1
  })
}

test "a repair is on the list even if the inspector counts fewer spots than are on record" {
  with_server(() => {
    home = scene.studio()
    harmless = `{"kind":"scratch","count":5,"repair_cents":0}`
    _ = home.ines.post("{home.path}/fixtures/{home.floor}/defects", harmless)
    case = home.move_out_of(home.ann)
    _ = case.inspect("hall", [finding(home.floor, [defect("scratch", 4, 40_000)])])
    _ = case.close()

    settled = case.settle()
    expect settled.int_at("repairs.size") == 1
    expect settled.int_at("repairs.0.estimate_cents") == 40_000
    expect settled.int_at("repairs.0.count") == 5 and settled.int_at("total_cents") == 0
  })
}
