import server/scenarios
import ./scene { created, defect, finding, with_server }

with scenarios

test "the repair list has the damage and what nobody adopted, until each is done" {
  with_server(() => {
    home = scene.home()
    case = home.review_of(home.ann)
    for charge in [home.floor, case.shelf] { _ = case.accept(home.ann, charge) }
    settled = case.settle()
    expect settled.int_at("repairs.size") == 2
    expect settled.text_at("repairs.0.work") == "mend"
    expect settled.int_at("repairs.0.estimate_cents") == 40_000
    expect settled.text_at("repairs.1.alteration") == case.shelf
    expect home.repairs().json_at("repairs") == settled.json_at("repairs")

    _ = home.strike_defect(home.floor, "burn")
    _ = home.strike_alteration(case.shelf)
    expect home.repairs().int_at("repairs.size") == 0
    expect home.ann.get("{case.path}/settlement").body == settled.body

    // So the next member finds a clean floor.
    next = created(home.let_to(home.bo, "2027-04-01"))
    expect home.bo.get("/tenancies/{next}/starting-record").int_at("fixtures.0.defects.size") == 0
  })
}

test "an adopted alteration isn't on the list" {
  with_server(() => {
    expect scene.home().adoption().settle().int_at("repairs.size") == 1
  })
}

test "wear is on the list though nobody's charged for it, unless it needs no repair" {
  with_server(() => {
    home = scene.home()
    case = home.move_out_of(home.ann)
    _ = case.inspect("hall", [
      finding(home.floor, [defect("scuff", 9, 5_000), defect("fading", 1, 0)]),
    ])
    _ = case.inspect("kitchen", [])
    _ = case.close()
    settled = case.settle()
    expect settled.int_at("total_cents") == 0 and settled.int_at("repairs.size") == 1
  })
}

test "a repair is on the list even if the inspector counts fewer spots than are on record" {
  with_server(() => {
    home = scene.studio()
    _ = home.record_defect(home.floor, "scratch", 5, 0)
    case = home.tenancy_of(home.ann)
    _ = case.close_with([defect("scratch", 4, 40_000)], "2027-03-01")

    settled = case.settle()
    expect settled.int_at("repairs.size") == 1
    expect settled.int_at("repairs.0.estimate_cents") == 40_000
    expect settled.int_at("repairs.0.count") == 5 and settled.int_at("total_cents") == 0
  })
}

type Spots = Int where 1 <= it <= 4
type Euros = Int where 0 <= it <= 4
type Sightings = List<(Spots, Euros)> where it.size <= 4

// Inspectors look at one floor's stains several times, the last of them at a move-out.
test "the repair list covers every estimate that a full recount hasn't replaced" (
  earlier: Sightings,
  last: (Spots, Euros),
) {
  with_server(() => {
    home = scene.studio()
    case = home.move_out_of(home.ann)
    seen = earlier + [last]
    stains = seen.map(((spots, euros)) => defect("stain", spots, euros * 100))
    for stain in stains[..earlier.size] {
      _ = home.record_defect(home.floor, "stain", stain.count, stain.repair_cents)
    }

    _ = case.close_with(stains[earlier.size..], "2027-03-01")

    most = stains.map(stain => stain.count).max() else panic("there's at least one")
    recount = stains.find_last_where(stain => stain.count == most) else panic("one has the most")
    needed = stains[recount..].map(stain => stain.repair_cents).max() else panic("it's among them")
    listed = home.repairs()
    expect listed.int_at("repairs.size") == min(needed, 1)
    if needed > 0 {
      expect listed.int_at("repairs.0.estimate_cents") == needed
      expect listed.int_at("repairs.0.count") == most
    }
  })
}

test "the office can keep an alteration that a settlement left for removal" {
  with_server(() => {
    home = scene.studio()
    case = home.move_out_of(home.ann)
    shelf = created(home.declare(home.ann, "hall", "Shelf"))
    _ = case.inspect("hall", [], [scene.estimate(shelf, 9_000)])
    _ = case.close()
    _ = case.accept(home.ann, shelf)
    _ = case.settle()

    expect home.set_approval(shelf, "approved").status() == 409
    expect home.set_approval(shelf, "may_stay").status() == 200
    expect home.set_approval(shelf, "may_stay").status() == 409
    expect home.repairs().int_at("repairs.size") == 0

    settled = home.ann.get("{case.path}/settlement")
    expect settled.int_at("total_cents") == 9_000
    expect settled.text_at("repairs.0.alteration") == shelf
  })
}

// The ways in which an alteration becomes the cooperative's.
type Origin = found_in_empty_apartment | kept_before_settlement | left

test "the office can call off any removal on the list, and that changes nothing else" {
  with_server(() => {
    home = scene.studio()
    origin = each(Origin.all)
    was_there = origin == :found_in_empty_apartment
    found = if was_there { created(home.declare(home.ines, "hall", "Shelf")) } else { "" }
    anns = home.move_out_of(home.ann)
    shelf = if was_there { found } else { created(home.declare(home.ann, "hall", "Shelf")) }
    bed = created(home.declare(home.ann, "hall", "Loft bed"))
    approval = each("pending", "refused", "approved")
    if approval != "pending" { _ = home.set_approval(shelf, approval) }
    _ = anns.inspect("hall", [], [scene.estimate(shelf, each(0, 9_000)), scene.estimate(bed, 500)])
    _ = anns.close()
    for charge in [shelf, bed] { _ = anns.accept(home.ann, charge) }
    if origin == :kept_before_settlement { _ = home.set_approval(shelf, "may_stay") }
    _ = anns.name_incoming(home.bo)
    bos = anns.successor()

    fixed = [
      "{anns.path}/settlement",
      "{anns.path}/charges",
      "{anns.path}/starting-record",
      "{bos.path}/starting-record",
    ]
    before = fixed.map(path => home.office.get(path).body)
    var is_listed = origin == :left
    for given in ["refused", "approved", "may_stay", "refused", "approved", "may_stay"] {
      is_called_off = is_listed and given == "may_stay"
      expect home.set_approval(shelf, given).status() == if is_called_off { 200 } else { 409 }
      if is_called_off { is_listed = false }

      repairs = home.repairs()
      expect repairs.contains(shelf) == is_listed and repairs.contains(bed)
      expect fixed.map(path => home.office.get(path).body) == before
    }

    listed = home.bo.get("{home.path}/alterations")
    expect listed.text_at("alterations.0.approval") == "may_stay"
    expect listed.text_at("alterations.0.responsible") == "cooperative"
  })
}
