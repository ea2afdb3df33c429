// Breaks each rule of charges.stet on purpose, with the helpers in src/state.tests.

const reported = "a charge is for what was reported"
const fair = "a charge is only for what's the member's"

test "a charge has the findings or the estimate that the inspector reported" {
  for found in [spots(:scratch, 5, 1_600), spots(:scratch, 4, 1_601), spots(:burn, 4, 1_600)] {
    charge = damage(floor().defects, found)
    expect breaks(reported, "ines", inspected(), state => state.charge("floor", charge))
  }

  for cents in [699, 701] {
    expect breaks(reported, "ines", inspected(), state => state.charge("shelf", removal(cents)))
  }

  var unreported = inspected()
  unreported.room_reports.remove(("anns", "hall"))
  expect breaks(reported, "ines", unreported, state => state.charge("shelf", removal(700)))
}

test "a charge keeps its findings, its split and its amount" {
  before = closed()
  for changed in [
    Charge { ..new_scratch(), basis: damage(floor().defects, spots(:scratch, 5, 1_000)).basis },
    Charge { ..new_scratch(), basis: damage(Map(), spots(:scratch, 4, 1_600)).basis },
    Charge { ..new_scratch(), basis: :removal },
    Charge { ..new_scratch(), assessed_cents: 101 },
    Charge { ..new_scratch(), room: "bath" },
    Charge { ..new_scratch(), name: "Door" },
  ] {
    expect breaks(reported, "ines", before, state => state.charge("floor", changed))
  }

  expect breaks(reported, "ines", before, state => state.charges.remove(("anns", "floor")))
}

test "damage is charged neither for earlier scratches nor for age" {
  for (cents, is_allowed) in [(100, true), (400, false), (1_600, false)] {
    charge = Charge { ..new_scratch(), assessed_cents: cents }
    expect who_may_close_with(inspected(), "floor", charge).has("ines") == is_allowed
  }

  found = spots(:scratch, 4, 1_600)
  for charge in [
    damage(Map(), found),
    damage(floor().defects, found, "2020-01-01"),
    Charge { ..new_scratch(), name: "Door" },
  ] {
    expect breaks(fair, "ines", inspected(), state => state.charge("floor", charge))
  }
}

test "a member who never moved in gets neither damage nor what an inspector finds" {
  found = spots(:burn, 1, 400)
  for (moved_in_on, has_moved_in) in [("2027-02-21", false), ("2027-02-20", true)] {
    var before = ann_moves_in(moved_in_on)
    before.move_outs.put("anns", MoveOut { moves_out_on: date("2027-02-20"), inspectors: ["ines"] })
    before.room_reports.put(("anns", "hall"), hall_report(found))
    expect who_may_give_ann_a_shelf(before).has("ines") == has_moved_in

    (excused, charged) = (damage(found, found, "2027-02-20"), damage(Map(), found, "2027-02-20"))
    expect excused.assessed_cents == 0 and charged.assessed_cents == 100
    for charge in [excused, charged] {
      allowed = who_may_close_with(before, "floor", charge)
      expect allowed.has("ines") == (has_moved_in == (charge == charged))
    }

    // Nor is the burn shown as anything but earlier damage.
    as_wear = damage(Map(), spots(:scuff, 1, 400), "2027-02-20")
    :damage(_, split) = as_wear.basis else panic("it's for damage")
    expect who_may_close_with(before, "floor", Charge { ..as_wear, basis: :damage(found, split) })
      == []
  }
}

test "a removal is only charged to the one who's responsible, and its amount then stays" {
  var before = inspected()
  expect who_may_close_with(before, "shelf", removal(700)).has("ines")
  renamed = Charge { ..removal(700), name: "Kitchen" }
  expect breaks(fair, "ines", before, state => state.charge("shelf", renamed))
  before.alterations.put(("flat", "shelf"), Alteration { ..shelf(:member("ann")), room: "bath" })
  expect who_may_close_with(before, "shelf", removal(700)) == []
  before.alterations.put(("flat", "shelf"), shelf(:cooperative))
  expect who_may_close_with(before, "shelf", removal(700)) == []
  expect who_may(closed(), state => state.charge("shelf", removal(701))) == []
}
