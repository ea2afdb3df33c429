// Breaks each rule of corrections.stet on purpose, with the helpers in src/state.tests.

// The floor, with each of its values corrected in turn.
fn corrected_floors() -> List<Fixture> {
  [
    Fixture { ..floor(), name: "Door" },
    Fixture { ..floor(), installed_on: date("2026-03-01") },
    Fixture { ..floor(), life_years: 40 },
    Fixture { ..floor(), replacement_cents: 900_000 },
  ]
}

fn is_refused_with_correction(meddle: fn(edit State)) -> Bool {
  var before = with_notice(inspected_again())
  before.fixtures.put(("flat", "door"), floor())
  breaks("a correction leaves what's recorded", "office", before, state => {
    _ = state.fixtures.update(("flat", "floor"), it => it.name = "Oak")
    meddle(edit state)
  })
}

// The floor as Ann's starting record would have it after a correction.
fn with_typo(corrected: Fixture) -> Fixture {
  Fixture { ..corrected, earlier_values: [floor().values()] }
}

fn who_may_correct_to(before: State, on_record: Fixture, at_start: Fixture) -> List<Text> {
  who_may(before, state => {
    state.fixtures.put(("flat", "floor"), on_record)
    state.starting_fixtures.put(("anns", "floor"), at_start)
  })
}

test "only the office corrects a fixture, and not its room" {
  key = ("flat", "floor")
  for corrected in corrected_floors() {
    expect who_may(vacant(), state => state.fixtures.put(key, corrected)) == ["office"]
  }

  for fixture in corrected_floors() + [floor()] {
    moved = Fixture { ..fixture, room: "bath" }
    expect who_may(vacant(), state => state.fixtures.put(key, moved)) == []
  }
}

test "a correction leaves what's recorded as it is" {
  on_record = ("flat", "floor")
  at_start = ("anns", "floor")
  expect not is_refused_with_correction(_ => {})
  for defects in [Map(), spots(:scratch, 4, 0), spots(:scratch, 3, 1)] {
    expect is_refused_with_correction(state => {
      _ = state.fixtures.update(on_record, it => it.defects = defects)
    })

    expect is_refused_with_correction(state => {
      _ = state.starting_fixtures.update(at_start, it => it.defects = defects)
    })
  }

  expect is_refused_with_correction(state => state.fixtures.remove(("flat", "door")))
  expect is_refused_with_correction(state => state.starting_fixtures.put(("anns", "door"), floor()))
  expect is_refused_with_correction(state => state.canceled_findings.remove(on_record))
  expect is_refused_with_correction(state => state.keep(spots(:burn, 3, 900)))
  expect is_refused_with_correction(state => state.notices.remove(("anns", "notice")))
  expect is_refused_with_correction(state => state.notices.put(("anns", "more"), five_scratches()))
  expect is_refused_with_correction(state => state.room_reports.remove(("anns", "hall")))
  expect is_refused_with_correction(state => state.charge("floor", new_scratch()))
}

test "a correction is on the resident's starting record, which keeps what it showed" {
  for corrected in corrected_floors() {
    for before in [cooperative(), inspected()] {
      expect who_may_correct_to(before, corrected, with_typo(corrected)) == ["office"]
      expect who_may_correct_to(before, corrected, floor()) == []
      expect who_may_correct_to(before, corrected, corrected) == []
      expect who_may_correct_to(before, floor(), with_typo(corrected)) == []
      expect who_may_correct_to(before, floor(), with_typo(floor())) == []
    }
  }

  (first, second) = (corrected_floors()[0], corrected_floors()[1])
  var before = cooperative()
  before.fixtures.put(("flat", "floor"), first)
  before.starting_fixtures.put(("anns", "floor"), with_typo(first))
  both = Fixture { ..second, earlier_values: [floor().values(), first.values()] }
  expect who_may_correct_to(before, second, both) == ["office"]
  expect who_may_correct_to(before, second, Fixture { ..both, earlier_values: [first.values()] })
    == []
  expect who_may_correct_to(before, first, first) == []
}

test "a starting record isn't corrected after the closing" {
  before = closed()
  oak = Fixture { ..floor_with(spots(:scratch, 4, 1_600)), name: "Oak" }
  expect who_may_correct_to(before, oak, floor()) == ["office"]
  expect who_may_correct_to(before, oak, with_typo(Fixture { ..floor(), name: "Oak" })) == []
}

test "a fixture that's corrected to before the move-in day is on the starting record" {
  var before = cooperative()
  door = Fixture { ..floor_with(Map()), installed_on: date("2024-03-01") }
  before.fixtures.put(("flat", "door"), door)
  for (day, is_added, is_allowed) in [
    ("2020-01-01", false, true),
    ("2019-12-31", false, false),
    ("2019-12-31", true, true),
  ] {
    corrected = Fixture { ..door, installed_on: date(day) }
    allowed = who_may(before, state => {
      state.fixtures.put(("flat", "door"), corrected)
      if is_added { state.starting_fixtures.put(("anns", "door"), corrected) }
    })

    expect allowed.has("office") == is_allowed
  }
}
