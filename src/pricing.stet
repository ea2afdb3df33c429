// Works out how much of a fixture's repair falls to the departing member. Every fraction of a month
// or a cent goes in the member's favor.
import time { Date }
import ./records { Cents, Defect, Defects, Fixture, Kind, Split }

// `earlier` is what the member's starting record says of this fixture, and `found` is what the
// inspector saw at the move-out.
pub fn split(fixture: Fixture, earlier: Defects, found: Defects, moves_out_on: Date) -> Split {
  // Wear and what was on record cost nothing.
  claim if every kind, defect in found { new_spots(earlier, kind, defect) == 0 } {
    result.charge_cents == 0
  }

  // Nobody pays toward a repair that was already needed. That's shown as earlier damage.
  claim result.charge_cents <= Kind.all.sum(kind => rise(earlier, found, kind))
  claim result.earlier_damage_cents
    >= Kind.all.sum(kind => min(damage_cents(found, kind), damage_cents(earlier, kind)))

  // Nobody pays more than the fixture was still worth.
  claim result.life_months == fixture.life_years * 12
  claim result.months_left == months_left(fixture, moves_out_on)
  claim result.charge_cents * result.life_months <= fixture.replacement_cents * result.months_left

  // The charge is the new spots' share of each repair, up to the rise in its estimate, less the
  // share that age has taken.
  claim result.charge_cents
    == min(
      Kind.all.sum(kind => new_share(earlier, found, kind, fixture.replacement_cents)),
      fixture.replacement_cents,
    ) * result.months_left / result.life_months

  claim result.wear_cents >= 0 and result.earlier_damage_cents >= 0
  claim result.depreciation_cents >= 0
  claim result.repair_cents == Kind.all.sum(kind => found.get(kind)?.repair_cents else 0)
  claim result.repair_cents
    == result.wear_cents
      + result.earlier_damage_cents
      + result.depreciation_cents
      + result.charge_cents

  var repair = 0, wear = 0, earlier_damage = 0, new_damage = 0
  limit = fixture.replacement_cents
  for done, kind in Kind.all {
    invariant repair == Kind.all[..done].sum(seen => found.get(seen)?.repair_cents else 0)
    invariant new_damage == Kind.all[..done].sum(seen => new_share(earlier, found, seen, limit))
    invariant 0 <= new_damage <= repair - wear - earlier_damage
    invariant new_damage <= Kind.all[..done].sum(seen => rise(earlier, found, seen))
    invariant earlier_damage
      >= Kind.all[..done].sum(seen => min(damage_cents(found, seen), damage_cents(earlier, seen)))

    defect = found.get(kind) else continue
    repair += defect.repair_cents
    if kind.is_wear {
      wear += defect.repair_cents
      continue
    }

    added = max(defect.count - (earlier.get(kind)?.count else 0), 0)
    (cents, recorded) = (defect.repair_cents, earlier.get(kind)?.repair_cents else 0)
    earlier_damage += cents - added_cost(cents, recorded, added, defect.count)

    // The estimates are limited first. Otherwise one new spot on a fixture that was already ruined
    // could cost the member the whole fixture.
    new_damage += added_cost(min(cents, limit), min(recorded, limit), added, defect.count)
  }

  life_months = fixture.life_years * 12
  left = months_left(fixture, moves_out_on)
  charge = share(min(new_damage, limit), left, life_months)
  Split {
    repair_cents: repair,
    wear_cents: wear,
    earlier_damage_cents: earlier_damage,
    depreciation_cents: repair - wear - earlier_damage - charge,
    charge_cents: charge,
    life_months,
    months_left: left,
  }
}

// What `added` of `count` spots have cost, where the estimate has gone from `recorded` to `cents`.
fn added_cost(cents: Cents, recorded: Cents, added: Int, count: Int) -> Cents {
  require 0 <= added <= count and count > 0

  min(share(cents, added, count), max(cents - recorded, 0))
}

fn share(cents: Cents, part: Int, whole: Int) -> Cents {
  require 0 <= part <= whole and whole > 0
  claim result == cents * part / whole and result <= cents

  cents * part / whole
}

spec fn damage_cents(defects: Defects, kind: Kind) -> Int {
  if kind.is_wear { 0 } else { defects.get(kind)?.repair_cents else 0 }
}

spec fn rise(earlier: Defects, found: Defects, kind: Kind) -> Int {
  max(damage_cents(found, kind) - damage_cents(earlier, kind), 0)
}

spec fn new_spots(earlier: Defects, kind: Kind, defect: Defect) -> Int {
  if kind.is_wear { return 0 }
  match earlier.get(kind) {
    some(recorded) => max(defect.count - recorded.count, 0)
    none => defect.count
  }
}

// The new spots' share of one kind's repair, whose estimates count up to `limit`.
spec fn new_share(earlier: Defects, found: Defects, kind: Kind, limit: Int) -> Int {
  defect = found.get(kind) else return 0
  estimate = min(defect.repair_cents, limit)
  recorded = min(damage_cents(earlier, kind), limit)
  min(estimate * new_spots(earlier, kind, defect) / defect.count, max(estimate - recorded, 0))
}

// The whole months of a fixture's expected life that are left on a day. One that hadn't been
// installed yet has none, so a member who had already left isn't charged for it.
fn months_left(fixture: Fixture, day: Date) -> Int {
  claim 0 <= result <= fixture.life_years * 12

  // That many months fit before the end of its life, and one more wouldn't.
  claim if result > 0 { lasts(fixture, day, result) }
  claim if fixture.installed_on <= day { not lasts(fixture, day, result + 1) }

  installed = fixture.installed_on
  if day < installed { return 0 }
  months = (day.year - installed.year) * 12 + day.month - installed.month
  started_months = if day.day > installed.day { months + 1 } else { months }
  max(fixture.life_years * 12 - started_months, 0)
}

// Whether the fixture's expected life lasts until `months` after `day`.
spec fn lasts(fixture: Fixture, day: Date, months: Int) -> Bool {
  last_month = (fixture.installed_on.year + fixture.life_years) * 12 + fixture.installed_on.month
  month = day.year * 12 + day.month + months
  month < last_month or (month == last_month and day.day <= fixture.installed_on.day)
}
