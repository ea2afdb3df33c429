// Breaks each rule of settlements.stet on purpose, with the helpers in src/state.tests.

// Returns each line that the office could settle the shelf with.
fn lines_allowed(charge: Charge, alteration: Alteration?) -> List<(Status, Int)> {
  var before = agreed(), allowed = List<(Status, Int)>()
  before.charge("shelf", charge)
  before.change_move_out(it => it.incoming = bo_is_next())
  before.alterations.remove(("flat", "shelf"))
  if alteration is some(there) { before.alterations.put(("flat", "shelf"), there) }
  for status in Status.all {
    for owed_cents in [0, 300, 700, 701] {
      refused = refusal("office", before, state => {
        state.settle()
        state.lines.put(("anns", "shelf"), Line { status, owed_cents })
      })

      if refused is none { allowed.push((status, owed_cents)) }
    }
  }

  allowed
}

test "a member owes just what was agreed" {
  (hers, accepted, contested) =
    (shelf(:member("ann")), answered(:accepted), answered(:contested("No.")))
  expect lines_allowed(removal(700), hers) == []
  expect lines_allowed(contested, hers) == []
  expect lines_allowed(accepted, hers) == [(:accepted, 700)]
  expect lines_allowed(decided(contested, 300), hers) == [(:decided, 300)]
  expect lines_allowed(decided(accepted, 300), hers) == [(:decided, 300)]
  expect lines_allowed(removal(0), hers) == [(:nothing_owed, 0)]

  for charge in [removal(700), accepted, decided(contested, 300)] {
    expect lines_allowed(charge, none) == [(:removed, 0)]
    expect lines_allowed(charge, shelf(:cooperative)) == [(:may_stay, 0)]
    expect lines_allowed(charge, Alteration { ..hers, adopter: "bo" }) == [(:adopted, 0)]
  }

  // No alteration has the floor's id, but that doesn't let her off.
  expect breaks("owes just what was agreed", "office", agreed(), state => {
    state.settle()
    state.lines.put(("anns", "floor"), Line { status: :removed, owed_cents: 0 })
  })
}

test "the office settles every charge at once" {
  expect who_may(agreed(), state => state.settle()) == ["office"]
  for id in ["floor", "shelf"] {
    expect breaks("settles every charge", "office", agreed(), state => {
      state.settle()
      state.lines.remove(("anns", id))
    })
  }

  expect breaks("settles every charge", "office", inspected(), state => {
    state.settle()
    state.lines.clear()
  })
}

test "the incoming member moves in next" {
  rule = "the incoming member moves in next"
  his = Tenancy { ..tenancy_of("bo"), moved_in_on: bo_is_next().moves_in_on }
  for other in [
    Tenancy { ..his, member: "kai" },
    Tenancy { ..his, apartment: "loft" },
    Tenancy { ..his, moved_in_on: date("2027-03-01") },
  ] {
    expect breaks(rule, "office", adopted_by("bo"), state => {
      state.settle_as_adopted()
      state.tenancies.put("next", other)
    })
  }

  expect breaks(rule, "office", adopted_by("bo"), state => {
    state.settle_as_adopted()
    _ = state.settlements.update("anns", it => it.next_tenancy = none)
  })

  expect breaks(rule, "office", agreed(), state => {
    state.settle()
    _ = state.settlements.update("anns", it => it.next_tenancy = "anns")
  })
}

test "a settlement never changes" {
  key = ("anns", "shelf")
  var before = agreed()
  line = Line { status: :accepted, owed_cents: 700 }
  expect who_may(before, state => state.lines.put(key, line)) == []

  before.settle()
  expect who_may(before, state => state.settlements.remove("anns")) == []
  expect who_may(before, state => state.lines.remove(key)) == []
  expect who_may_change(before, removal(700), answered(:accepted)) == []
  before.alterations.remove(("flat", "shelf"))
  expect who_may(before, state => state.lines.put(key, Line { status: :removed, owed_cents: 0 }))
    == []
}
