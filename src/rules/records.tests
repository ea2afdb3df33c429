// Breaks each rule of records.stet on purpose, with the helpers in src/state.tests.

test "an apartment keeps its rooms" {
  expect who_may(cooperative(), state => state.apartments.remove("flat")) == []
  rebuilt = Apartment { address: "Lindenweg 4", rooms: ["bath"] }
  expect who_may(cooperative(), state => state.apartments.put("flat", rebuilt)) == []
}

test "a defect stays until it's repaired" {
  expect who_may_put_on_record(vacant(), Map()) == ["ines"]
  expect who_may_put_on_record(vacant(), spots(:scratch, 2, 0)) == []
  expect who_may_put_on_record(vacant(), spots(:burn, 1, 0)) == []
  expect who_may(vacant(), state => state.fixtures.remove(("flat", "floor"))) == ["office"]

  var burned = vacant()
  burned.fixtures.put(("flat", "floor"), floor_with(Map.of_pairs([
    (:scratch, records.Defect { count: 3, repair_cents: 0 }),
    (:burn, records.Defect { count: 1, repair_cents: 0 }),
  ])))
  expect who_may_put_on_record(burned, floor().defects) == ["ines"]
  expect who_may_put_on_record(burned, Map()) == []

  // A closing that didn't find the scratches again doesn't say that they were repaired.
  expect breaks("stays until it's repaired", "ines", inspected(), state => {
    state.close()
    state.fixtures.put(("flat", "floor"), floor_with(Map()))
  })
}

test "a closing puts its findings on record" {
  expect who_may(inspected(), state => state.close()) == ["ines"]
  expect breaks("puts its findings on record", "ines", inspected(), state => {
    state.close()
    state.fixtures.put(("flat", "floor"), floor())
  })
}

test "nobody keeps the record of their own home" {
  var before = inspected()
  for member in ["ann", "bo"] { before.posts.put(member, :inspector) }
  before.change_move_out(it => {
    it.incoming = bo_is_next()
    it.inspectors = ["ann", "bo", "ines", "kai", "office"]
  })

  expect who_may_put_on_record(before, Map()) == ["ines"]
  expect who_may(before, state => state.alterations.remove(("flat", "shelf"))) == ["ines"]
  more = more_scratched()
  expect who_may(before, state => state.excuse("floor", more)) == ["ines"]

  // With the spots already on the apartment's record, only the starting record changes.
  for id in ["floor", "door"] { before.fixtures.put(("flat", id), more) }
  expect who_may(before, state => state.starting_fixtures.put(("anns", "floor"), more)) == ["ines"]
  expect who_may(before, state => state.starting_fixtures.put(("anns", "door"), more))
    == ["ines", "office"]
  expect who_may(before, state => state.fixtures.put(("flat", "window"), floor_with(Map())))
    == ["office"]
}
