// The rows that the cooperative keeps. state.stet has their tables.
import json { Json }
import time { Date }

pub type Name = Text
  where not it.is_blank() and it.char_count() <= 200, "must have 1 to 200 characters"

// A room's name is also part of a path.
pub type Room = Text
  where not it.is_blank() and it.char_count() <= 60, "must have 1 to 60 characters",
    not it.contains("/") and not it.starts_with("."), "can't have a slash or begin with a dot",
    it.bytes.all(byte => byte >= ' ' and byte != 0x7f), "can't have a control character"

pub type Rooms = List<Room>
  where 1 <= it.size <= 50, "must list 1 to 50 rooms",
    Set.of(it).size == it.size, "can't list a room twice"

pub data Apartment { address: Name, rooms: Rooms }

pub type Cents = Int where 0 <= it <= 100_000_000  // up to a million euros
pub type Note = Text where it.char_count() <= 200, "can't have over 200 characters"

// What can be wrong with a fixture. Wear comes from normal use, which the rent has paid for.
pub table Kind | is_wear: Bool {
  scuff        | true
  fading       | true
  scratch      | false
  stain        | false
  burn         | false
  hole         | false
  crack        | false
  breakage     | false
  loss         | false
}

pub Kind is Json

// Pricing and its claims both read that column, so only this would notice a slip in it.
claim every kind: Kind { kind.is_wear == (kind is :scuff | :fading) }

pub type Count = Int where 1 <= it <= 1_000

// All of a fixture's spots of one kind. `repair_cents` is the estimate for all of them together,
// and is 0 if they need no repair.
pub data Defect { count: Count, repair_cents: Cents, note: Note = "" }
pub type Defects = Map<Kind, Defect>

pub type LifeYears = Int where 1 <= it <= 100

// Something that the cooperative has put in a room, such as a floor, a door or the paint.
pub data Fixture {
  room: Room,
  name: Name,
  installed_on: Date,
  life_years: LifeYears,
  replacement_cents: Cents,
  defects: Defects = Map(),

  // Only on a starting record: what was also written about a defect, where `defects` differs.
  other_entries: List<(Kind, Defect)> = [],

  // Only on a starting record: the values that corrections have replaced, oldest first.
  earlier_values: List<FixtureValues> = [],
}

// What the office can correct about a fixture.
pub data FixtureValues {
  name: Name,
  installed_on: Date,
  life_years: LifeYears,
  replacement_cents: Cents,
}

pub FixtureValues is Json

pub fn Fixture.new(take room: Room, take values: FixtureValues) -> Fixture {
  FixtureValues { name, installed_on, life_years, replacement_cents } = take values
  Fixture { room, name, installed_on, life_years, replacement_cents }
}

pub fn Fixture.values(self) -> FixtureValues {
  Fixture { name, installed_on, life_years, replacement_cents, .. } = self
  FixtureValues { name, installed_on, life_years, replacement_cents }
}

pub fn Fixture.correct(edit self, values: FixtureValues) {
  @name = values.name
  @installed_on = values.installed_on
  @life_years = values.life_years
  @replacement_cents = values.replacement_cents
}

// Damage doesn't go away by itself, so a report of fewer spots can only raise the estimate.
fn recorded_over(earlier: Defect?, take defect: Defect) -> Defect {
  if earlier is some(known) and defect.count < known.count {
    Defect { ..known, repair_cents: max(known.repair_cents, defect.repair_cents) }
  } else {
    defect
  }
}

pub fn Fixture.record(edit self, kind: Kind, take defect: Defect) {
  claim @spots(kind) == max((old self).spots(kind), old defect.count)
  claim every other: Kind { other == kind or @spots(other) == (old self).spots(other) }

  // No work that an inspector asks for is left off the record.
  claim (@defects.get(kind)?.repair_cents else 0) >= old defect.repair_cents

  @defects[kind] = recorded_over(@defects.get(kind), defect)
}

pub fn Fixture.record_all(edit self, found: Defects) {
  claim every kind, defect in found { @spots(kind) >= defect.count }
  claim @has_gained(found, old self)

  for kind, defect in found { @record(kind, defect) }
}

// A canceled finding may be older than what's on record, so the higher estimate stays.
pub fn Fixture.record_canceled(edit self, found: Defects) {
  claim every kind, defect in found { @spots(kind) >= defect.count }
  claim @has_gained(found, old self)
  claim every kind: Kind {
    @estimate(kind) == max((old self).estimate(kind), found.get(kind)?.repair_cents else 0)
  }

  for kind, defect in found {
    @record(kind, Defect { ..defect, repair_cents: max(defect.repair_cents, @estimate(kind)) })
  }
}

// Records defects on a starting record, which also keeps the entries that `defects` won't show.
pub fn Fixture.excuse(edit self, found: Defects) {
  claim every kind, defect in found { @spots(kind) >= defect.count }
  claim @has_gained(found, old self)
  claim @has_entries_of(old self)
  claim every kind, defect in found { @has_entry(kind, defect) }

  earlier = copy @defects
  @record_all(found)
  @set_aside(earlier)
  @set_aside(found)
}

fn Fixture.set_aside(edit self, entries: Defects) {
  claim every kind, defect in entries { @has_entry(kind, defect) }
  claim every entry in (old self).other_entries { @other_entries.has(entry) }

  for kind, defect in entries {
    if @defects.get(kind) != defect { @other_entries.push_unique((kind, defect)) }
  }
}

// It's the same fixture, with the higher count of each kind.
pub spec fn Fixture.has_gained(self, found: Defects, earlier: Fixture) -> Bool {
  self == Fixture { ..earlier, defects: @defects, other_entries: @other_entries }
    and every kind: Kind {
      @spots(kind) == max(earlier.spots(kind), found.get(kind)?.count else 0)
    }
}

spec fn Fixture.has_entry(self, kind: Kind, defect: Defect) -> Bool {
  @defects.get(kind) == defect or @other_entries.has((kind, defect))
}

pub spec fn Fixture.has_entries_of(self, earlier: Fixture) -> Bool {
  (every kind, defect in earlier.defects { @has_entry(kind, defect) })
    and every entry in earlier.other_entries { @other_entries.has(entry) }
}

pub fn Fixture.spots(self, kind: Kind) -> Int { @defects.get(kind)?.count else 0 }

fn Fixture.estimate(self, kind: Kind) -> Cents { @defects.get(kind)?.repair_cents else 0 }

pub data Tenancy {
  apartment: Text,
  member: Text,
  moved_in_on: Date,
  created_on: Date? = none,  // unless an older build saved it
}

const last_date = Date.of(9999, 12, 31) else panic("that's a date")

// The last day on which the member may give notice of damage that their starting record missed.
pub fn Tenancy.notices_until(self) -> Date {
  counted_from = max(@moved_in_on, @created_on else @moved_in_on)
  counted_from.plus_days(14) else last_date
}

test "a tenancy that was saved without its day of creation counts from the move-in day" {
  moved_in_on = Date.of(2020, 2, 20) else panic("that's a date")
  saved = Tenancy { apartment: "flat", member: "ann", moved_in_on }
  expect "{saved.notices_until()}" == "2020-03-05"
}

// `by` is the inspector who answered.
pub type NoticeAnswer =
  | open
  | upheld(by: Text, repair_cents: Cents)
  | rejected(by: Text, reason: Reason)

// A member says that a fixture had `count` spots of this kind in all when they moved in.
pub data Notice {
  fixture: Text,
  kind: Kind,
  count: Count,
  note: Note,
  answer: NoticeAnswer = :open,
}

pub type Party = cooperative | member(Text)

// With `may_stay`, the cooperative also takes on the duty to remove the alteration.
pub type Approval = pending | refused | approved | may_stay

// Something that a member built in, such as a kitchen. `responsible` has to remove it.
pub data Alteration {
  room: Room,
  name: Name,
  approval: Approval,
  responsible: Party,
  adopter: Text? = none,             // the incoming member, while they consent to taking it over
  consent_ended_at: Moment? = none,  // when an adoption of it last fell through
  // the estimate, while it's left behind for the cooperative to remove
  removal_cents: Cents? = none,
}

// The removal's charge then stands again. That's no news if nobody had consented.
pub fn Alteration.end_consent(edit self, now: Moment) {
  if @adopter is none { return }
  @adopter = none
  @consent_ended_at = now
}

pub data Incoming { member: Text, moves_in_on: Date }

pub data MoveOut {
  moves_out_on: Date,
  incoming: Incoming? = none,
  inspectors: List<Text> = [],  // everyone who has had a hand in the inspection
  closed_at: Moment? = none,    // when the inspection was closed
}

// The defects on each fixture, and what it would cost to remove each alteration, by their ids.
pub data RoomReport { findings: Map<Text, Defects>, removal_cents: Map<Text, Cents> }

// What the reports of the resident's canceled move-outs said about one fixture. It's on neither
// record, so it has no part in their charges, and joins the apartment's at their closing.
pub data CanceledFindings { defects: Defects = Map() }

pub fn CanceledFindings.record_all(edit self, found: Defects) {
  claim every kind, defect in found { @spots(kind) >= defect.count }
  claim every kind: Kind { @spots(kind) >= (old self).spots(kind) }

  for kind, defect in found { @defects[kind] = recorded_over(@defects.get(kind), defect) }
}

pub spec fn CanceledFindings.spots(self, kind: Kind) -> Int { @defects.get(kind)?.count else 0 }

// A repair estimate, split by who bears it. The member bears only `charge_cents`.
pub data Split {
  repair_cents: Int,
  wear_cents: Int,
  earlier_damage_cents: Int,

  // All the rest. That's the share that age has taken, but also what the new damage's estimate has
  // above the fixture's price, so even a brand-new fixture can show some.
  depreciation_cents: Int,

  charge_cents: Cents,
  life_months: Int,
  months_left: Int,
}

pub type Basis = damage(found: Defects, split: Split) | removal

pub type Reason = Text
  where not it.is_blank() and it.char_count() <= 2_000, "must have 1 to 2,000 characters"

pub type Answer = unanswered | accepted | contested(Reason)
pub data Decision { by: Text, cents: Cents, reason: Reason }

// What a departing member is asked to pay for one fixture or one alteration.
pub data Charge {
  room: Room,
  name: Name,
  basis: Basis,
  assessed_cents: Cents,
  answer: Answer = :unanswered,
  decision: Decision? = none,
} where (decision?.cents else 0) <= assessed_cents

pub fn Charge.is_final(self) -> Bool {
  @assessed_cents == 0 or @answer == :accepted or @decision is not none
}

pub type Status =
  | nothing_owed
  | unanswered
  | accepted
  | contested
  | decided
  | removed
  | may_stay
  | adopted

// How one charge ended.
pub data Line { status: Status, owed_cents: Cents }

pub type Repair = mend(Mending) | remove(Removal)
pub Repair is Json { tag = :member("work") }

pub data Mending {
  fixture: Text,
  room: Text,
  name: Text,
  kind: Kind,
  count: Count,
  estimate_cents: Cents,
}

pub data Removal { alteration: Text, room: Text, name: Text, estimate_cents: Cents }

// The apartment passed to the incoming member before the settlement, with this repair list.
pub data Handover { next_tenancy: Text, repairs: List<Repair> }

pub data Settlement { settled_at: Moment, repairs: List<Repair>, next_tenancy: Text? = none }

// A member holds at most one post, so an inspector never sits on the committee.
pub type Post = inspector | committee
