// Breaks each rule of duties.stet on purpose, with the helpers in src/state.tests.

fn who_may_give_the_cooperative_a_shelf(before: State, is_noted: Bool) -> List<Text> {
  who_may(before, state => {
    state.alterations.put(("flat", "new"), shelf(:cooperative))
    if is_noted {
      state.starting_alterations.put(("anns", "new"), shelf(:cooperative))
    }
  })
}

test "a duty passes only by consent" {
  key = ("flat", "shelf")
  expect who_may(cooperative(), state => state.alterations.put(key, shelf(:member("bo")))) == []
  expect who_may(cooperative(), state => state.alterations.put(key, shelf(:cooperative)))
    == ["office"]
  expect who_may(cooperative(), state => state.alterations.remove(key)) == ["ines"]
}

test "what's found before a move-in isn't the member's" {
  expect who_may_give_ann_a_shelf(ann_moves_in("2027-03-02")) == ["ann"]
  expect who_may_give_ann_a_shelf(ann_moves_in("2027-03-01")) == ["ann"]
  expect who_may_give_ann_a_shelf(ann_moves_in("2027-02-28")).has("ines")
}

test "a new alteration is the resident's, or on their starting record" {
  allowed = who_may_give_the_cooperative_a_shelf(ann_moves_in("2027-03-01"), is_noted: true)
  expect allowed.has("ines") and not allowed.has("ann")
  expect who_may_give_the_cooperative_a_shelf(ann_moves_in("2027-03-01"), is_noted: false) == []
  expect who_may_give_the_cooperative_a_shelf(ann_moves_in("2027-02-28"), is_noted: true) == []

  expect who_may_give_the_cooperative_a_shelf(closed(), is_noted: false).has("ines")
  expect who_may_give_ann_a_shelf(closed()) == []
}

test "an alteration's finder is noted for good" {
  expect who_may(cooperative(), state => state.alterations.put(("flat", "bed"), new_shelf("ann")))
    == ["ann"]
  expect who_may(cooperative(), state => {
    state.alterations.put(("flat", "bed"), new_shelf("ann"))
    state.finders.put("bed", "ines")
  }) == ["ann", "ines"]

  var before = cooperative()
  before.finders.put("shelf", "ines")
  expect who_may(before, state => state.finders.remove("shelf")) == []
  expect who_may(before, state => state.finders.put("shelf", "kai")) == []
}

test "only the office approves, and for good" {
  (pending, approved) = (new_shelf("ann"), shelf(:member("ann")))
  expect who_may_replace_shelf(pending, approved) == ["office"]
  expect who_may_replace_shelf(pending, Alteration { ..pending, adopter: "bo" }) == []
  for changed in [
    pending,
    Alteration { ..approved, approval: :refused },
    Alteration { ..approved, name: "Kitchen" },
    Alteration { ..approved, room: "bath" },
  ] {
    expect who_may_replace_shelf(approved, changed) == []
  }

  for new in [approved, Alteration { ..pending, adopter: "bo" }] {
    expect who_may(cooperative(), state => state.alterations.put(("flat", "new"), new)) == []
  }
}

test "a duty passes to a member only after their own consent" {
  key = ("flat", "shelf")
  adopted = Alteration { ..shelf(:member("ann")), adopter: "bo" }
  var before = cooperative()
  expect who_may(before, state => state.alterations.put(key, adopted)) == ["bo"]
  expect who_may(before, state => state.alterations.put(("flat", "new"), new_shelf("bo"))) == []

  before.alterations.put(key, adopted)
  expect who_may(before, state => state.alterations.put(key, shelf(:member("kai")))) == []
}

test "a duty passes only to the member who moves in" {
  rule = "only to the member who moves in"
  expect who_may(adopted_by("bo"), state => state.settle_as_adopted()) == ["office"]
  expect breaks(rule, "office", adopted_by("kai"), state => state.settle_as_adopted())
  expect breaks(rule, "office", adopted_by("bo"), state => {
    state.alterations.put(("flat", "shelf"), shelf(:member("bo")))
  })
}

test "a settlement takes every duty off the departing member" {
  rule = "takes every duty off"
  expect breaks(rule, "office", agreed(), state => {
    state.settle()
    state.alterations.put(("flat", "shelf"), shelf(:member("ann")))
  })

  expect breaks(rule, "office", adopted_by("ann"), state => state.settle_as_adopted())

  // Ann paid nothing for the shelf because Bo took it over, so it can't fall to the cooperative.
  expect breaks(rule, "office", adopted_by("bo"), state => {
    state.settle_as_adopted()
    state.alterations.put(("flat", "shelf"), shelf(:cooperative))
    state.starting_alterations.put(("next", "shelf"), shelf(:cooperative))
  })
}
