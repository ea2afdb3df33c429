// Breaks each rule of tenancies.stet on purpose, with the helpers in src/state.tests.

fn is_refused_as_incomplete(spoil: fn(edit State)) -> Bool {
  breaks("a starting record has all that was on record", "office", vacant(), state => {
    state.let_to("bos", tenancy_of("bo"))
    spoil(edit state)
  })
}

test "a tenancy is never rewritten" {
  expect who_may(cooperative(), state => state.tenancies.put("anns", tenancy_of("bo"))) == []
}

test "a new tenancy has its day of creation" {
  days: List<Date?> = [none, date("2027-02-28")]
  for created_on in days {
    backdated = Tenancy { ..tenancy_of("bo"), created_on }
    expect breaks("day of creation", "office", vacant(), state => state.let_to("bos", backdated))
  }
}

test "a starting record has all that was on record" {
  expect who_may(vacant(), state => state.let_to("bos", tenancy_of("bo"))).has("office")

  floor_key = ("bos", "floor")
  shelf_key = ("bos", "shelf")
  unmarked = Fixture { ..floor(), defects: Map() }
  expect is_refused_as_incomplete(state => state.starting_fixtures.put(floor_key, unmarked))
  expect is_refused_as_incomplete(state => state.starting_fixtures.remove(floor_key))
  expect is_refused_as_incomplete(state => state.starting_alterations.remove(shelf_key))
  his = shelf(:member("bo"))
  expect is_refused_as_incomplete(state => state.starting_alterations.put(shelf_key, his))
}

test "a starting record never loses anything" {
  key = ("anns", "floor")
  var fewer = floor()
  fewer.defects[:scratch] = records.Defect { count: 2, repair_cents: 0 }
  expect who_may(cooperative(), state => state.starting_fixtures.put(key, fewer)) == []
  expect who_may(cooperative(), state => state.starting_fixtures.remove(key)) == []
  expect who_may(cooperative(), state => state.starting_alterations.remove(("anns", "shelf"))) == []
}

test "a starting record keeps each entry as it was written" {
  key = ("anns", "floor")
  rule = "never loses anything"
  first = (Kind.scratch, records.Defect { count: 3, repair_cents: 0 })
  for defect in [
    records.Defect { ..first.1, count: 4 },
    records.Defect { ..first.1, repair_cents: 1 },
    records.Defect { ..first.1, note: "Under the rug" },
  ] {
    replaced = floor_with(Map.of_pairs([(:scratch, defect)]))
    expect breaks(rule, "ines", cooperative(), state => state.starting_fixtures.put(key, replaced))

    kept = Fixture { ..replaced, other_entries: [first] }
    expect who_may(cooperative(), state => state.excuse("floor", kept)) == ["ines"]

    var before = cooperative()
    before.starting_fixtures.put(key, kept)
    expect breaks(rule, "ines", before, state => state.starting_fixtures.put(key, replaced))
  }

  renamed = Fixture { ..floor(), name: "Door" }
  expect who_may(cooperative(), state => state.starting_fixtures.put(key, renamed)) == []
  expect breaks(rule, "office", cooperative(), state => state.excuse("floor", renamed))
}

test "damage found before a move-in is on the starting record" {
  // Her starting record has three scratches.
  for (moved_in_on, leaves_on, count, is_allowed) in [
    ("2027-03-02", "2027-03-01", 3, true),
    ("2027-03-02", "2027-03-01", 4, false),
    ("2027-03-02", "2027-03-02", 4, false),
    ("2027-03-01", "2027-03-01", 3, true),
    ("2027-03-01", "2027-03-01", 4, false),
    ("2027-02-28", "2027-03-01", 4, true),
    ("2027-02-21", "2027-02-20", 3, true),
    ("2027-02-21", "2027-02-20", 4, false),
  ] {
    report = hall_report(spots(:scratch, count, 0))
    var before = ann_moves_in(moved_in_on)
    before.move_outs.put("anns", MoveOut { moves_out_on: date(leaves_on), inspectors: ["ines"] })
    allowed = who_may(before, state => state.room_reports.put(("anns", "hall"), report))
    expect allowed.has("ines") == is_allowed
  }
}

test "a defect that's recorded is on the starting record, until the inspection is closed" {
  more = spots(:scratch, 5, 0)
  for before in [ann_moves_in("2027-03-02"), cooperative(), inspected()] {
    expect who_may_put_on_record(before, more) == []
    allowed = who_may(before, state => {
      state.fixtures.put(("flat", "floor"), floor_with(more))
      state.starting_fixtures.put(("anns", "floor"), more_scratched())
    })

    expect allowed.has("ines")
  }

  for before in [vacant(), closed()] { expect who_may_put_on_record(before, more) == ["ines"] }
}

test "what a starting record gains is on the apartment's record" {
  more = more_scratched()
  expect who_may(cooperative(), state => state.excuse("floor", more)) == ["ines"]
  expect breaks("is on the apartment's record", "ines", cooperative(), state => {
    state.starting_fixtures.put(("anns", "floor"), more)
  })
}
