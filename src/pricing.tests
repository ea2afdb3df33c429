fn date(text: Str) -> Date { Date.parse(text) else panic("not a date") }

// It cost 2,400 euros and lasts 20 years, so it loses 10 euros a month.
fn floor() -> Fixture {
  Fixture {
    room: "hall",
    name: "Parquet",
    installed_on: date("2012-03-15"),
    life_years: 20,
    replacement_cents: 240_000,
  }
}

fn defects(rows: [(Kind, records.Count, Cents)]) -> Defects {
  Map.of(rows, ((kind, count, repair_cents)) => (kind, Defect { count, repair_cents }))
}

fn charge(earlier: Defects, found: Defects, day: Str) -> Int {
  split(floor(), earlier, found, date(day)).charge_cents
}

test "a repair is split into wear, earlier damage, age and the charge" {
  earlier = defects([(:scratch, 3, 0)])
  found = defects([(:scuff, 9, 5_000), (:scratch, 4, 40_000), (:burn, 1, 10_000)])
  expect split(floor(), earlier, found, date("2027-03-15")) == Split {
    repair_cents: 55_000,
    wear_cents: 5_000,
    earlier_damage_cents: 30_000,
    depreciation_cents: 15_000,
    charge_cents: 5_000,
    life_months: 240,
    months_left: 60,
  }
}

test "earlier damage excuses only its own kind" {
  earlier = defects([(:scratch, 5, 0)])
  expect charge(earlier, defects([(:scratch, 2, 9_000)]), "2012-03-15") == 0
  expect charge(earlier, defects([(:burn, 2, 9_000)]), "2012-03-15") == 9_000
}

test "only scuffs and fading are wear" {
  free = Kind.all.filter(kind => charge(Map(), defects([(kind, 1, 100)]), "2012-03-15") == 0)
  expect free == [:scuff, :fading]
}

test "a ruined fixture costs what it was still worth, and a started month counts as gone" {
  ruined = defects([(:burn, 1, 900_000), (:crack, 1, 900_000)])
  expect charge(Map(), ruined, "2012-03-14") == 0
  expect charge(Map(), ruined, "2012-03-15") == 240_000
  expect charge(Map(), ruined, "2012-03-16") == 239_000
  expect charge(Map(), ruined, "2032-02-15") == 1_000
  expect charge(Map(), ruined, "2032-02-16") == 0
  expect charge(Map(), ruined, "9999-12-31") == 0
}

test "one more hole in a fixture that was already ruined doesn't cost all of it" {
  found = defects([(:hole, 10, 5_000_000)])
  expect charge(defects([(:hole, 9, 0)]), found, "2012-03-15") == 24_000
}

test "a fraction of a cent isn't charged" {
  expect charge(defects([(:stain, 1, 0)]), defects([(:stain, 3, 100)]), "2012-03-15") == 66
}

test "waiting never makes a charge higher" (earlier: Defects, found: Defects, days: u16) {
  day = floor().installed_on.plus_days(days) else panic("that's within 200 years")
  next = day.plus_days(1) else panic("so is that")
  expect split(floor(), earlier, found, next).charge_cents
    <= split(floor(), earlier, found, day).charge_cents
}
