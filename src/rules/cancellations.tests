// Breaks each rule of cancellations.stet on purpose, with the helpers in src/state.tests.

test "a cancellation keeps its findings" {
  for kept in [Map(), spots(:scratch, 3, 1_600), spots(:burn, 4, 1_600)] {
    expect breaks("a cancellation keeps its findings", "office", inspected(), state => {
      state.cancel()
      state.keep(kept)
    })
  }
}

test "a canceled finding waits until it's repaired, or its fixture is retired" {
  key = ("flat", "floor")
  var before = inspected_again()
  for member in ["ann", "bo"] { before.posts.put(member, :inspector) }
  before.change_move_out(it => it.incoming = bo_is_next())
  expect who_may(before, state => state.canceled_findings.remove(key)) == ["ines"]
  expect who_may(before, state => state.keep(spots(:burn, 1, 900))) == []
  expect who_may(before, state => {
    state.fixtures.remove(key)
    state.canceled_findings.remove(key)
  }) == ["office"]

  // A second cancellation joins the first, and a repair is of one kind.
  rule = "waits until it's repaired"
  expect breaks(rule, "office", before, state => state.cancel())
  _ = before.canceled_findings.update(key, it => it.defects[:hole] = records.Defect {
    count: 1,
    repair_cents: 0,
  })

  expect breaks(rule, "ines", before, state => state.canceled_findings.remove(key))
}

test "a closing puts the canceled findings on record" {
  key = ("flat", "floor")
  for (count, is_allowed) in [(1, false), (2, true)] {
    allowed = who_may(inspected_again(), state => {
      state.close()
      state.canceled_findings.remove(key)
      _ = state.fixtures.update(key, it => it.defects[:burn] = records.Defect {
        count,
        repair_cents: 900,
      })
    })

    expect allowed.has("ines") == is_allowed
  }

  expect breaks("puts the canceled findings on", "ines", inspected_again(), state => state.close())
}
