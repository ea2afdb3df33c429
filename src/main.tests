// Tests of the whole server. The first two find every route by themselves, including new ones.
import json
import server/access_test { Customer }
import server/request_search
import server/scenarios { TestClient }
import ./scene {
  Case, Home, appointed, created, defect, estimate, finding, id_of, log_in, sign_up, with_server,
}
import ./state { Stage }

with scenarios

// One customer is a member, who has a settled move-out and one at each earlier stage. A fourth
// apartment has been handed over to the next member.
fn set_up(name: Str) -> Customer {
  office = log_in("office")
  change = json.object().put("password", "{name} password").put("new_password", "{name}'s new one")
  member = scenarios.as_user(name).with_login(sign_up(name).put("/me/password", change.finish()))
  ines = appointed(office, "{name}-inspector", "inspector")
  kai = appointed(office, "{name}-judge", "committee")
  incoming = sign_up("{name}-next")
  stages: List<(Stage, Bool)> = [
    (:reviewing, false),
    (:inspecting, false),
    (:settled, false),
    (:reviewing, true),
  ]
  for (stage, is_handed_over) in stages {
    path = "/apartments/{created(scene.add_apartment(office, "{name} street", ["hall"]))}"
    var home = Home { office, ines, kai, ann: member, bo: incoming, path }
    home.floor = created(home.install("hall", "{name}'s floor", "2012-03-01"))
    _ = home.record_defect(home.floor, "stain", 1)
    _ = home.record_defect(home.floor, "scuff", 1)
    _ = home.strike_defect(home.floor, "scuff")
    case = home.move_out_of(member)
    _ = case.cancel()
    _ = case.schedule("2027-03-01")
    _ = home.correct(home.floor, scene.fixture_values("{name}'s floor", "2011-03-01"))
    shelf = created(home.declare(member, "hall", "{name}'s shelf"))
    for approval in ["refused", "approved"] { _ = home.set_approval(shelf, approval) }
    _ = case.inspect("hall", [finding(home.floor, [defect("burn", 1, 400)])], [estimate(shelf, 7)])
    _ = case.name_incoming(incoming)
    if stage == :inspecting { continue }

    _ = case.close()
    _ = member.get("{case.path}/charges")
    _ = incoming.get("/me/move-ins")
    _ = case.contest(member, home.floor)
    _ = case.withdraw(incoming, shelf)
    _ = case.adopt(incoming, shelf)
    if is_handed_over { move_in_after(case) }
    if stage == :reviewing { continue }

    _ = case.accept(member, shelf)
    _ = case.decide(kai, home.floor, 0)
    expect case.settle().status() == 201
    _ = member.get("{case.path}/settlement")
  }

  Customer {
    people: [member, incoming],
    staff: [office, ines, kai],
    staff_only: [
      "/members/*",
      "/disputes",
      "/notices",
      "/apartments/* except /apartments/:apartment/alterations",
      "PUT DELETE /tenancies/:tenancy/move-out/*",
      "/tenancies/:tenancy/move-out/close",
      "/tenancies/:tenancy/incoming",
      "/tenancies/:tenancy/notices/:notice/*",
      "/tenancies/:tenancy/charges/:charge/decision",
      "/tenancies/:tenancy/handover",
      "POST /tenancies/:tenancy/settlement",
    ],
  }
}

fn move_in_after(case: Case) {
  (home, next) = (case.home, case.early_successor())
  notices =
    ["crack", "hole", "stain"].map(kind => created(next.give_notice(home.bo, home.floor, kind, 2)))
  expect next.uphold(home.ines, notices[0], 500).status() == 200
  expect next.reject(home.ines, notices[1]).status() == 200
}

test "each route keeps members apart" {
  set_time_limit(5m)
  access_test.run(with_server, set_up)
}

// Each seed takes a minute or two, so all 128 would take too long.
type Seed = request_search.Seed where it < 24

test "no sequence of requests breaks a rule or gets a 500" (seed: Seed) {
  set_time_limit(20m)

  // The search can't replay a change of password, which accounts.tests covers.
  request_search.run(with_server, seed, set_up, except: ["PUT /me/password"])
}

// ## A plain model
// Up to four members follow each other in one apartment. The model is written from SPEC.md,
// README.md and NOTES.md, and calls none of the server's code.

type Mark = scuff | scratch | burn
type Spots = Int where 1 <= it <= 3
type Euros = Int where 0 <= it <= 3_000
type Percent = Int where 0 <= it <= 100
type Years = Int where 0 <= it <= 3
type Response = accepts | contests(upheld: Percent)
type Fate = taken_out | left | kept_by_cooperative | adopted | adopted_and_withdrawn

// The floor is entered as laid in 2012 for 2,400 euros, with a life of 20 years.
type YearLaid = Int where 2_005 <= it <= 2_026
type Life = Int where 1 <= it <= 30
data Floor { laid_in: YearLaid = 2_012, life: Life = 20, euros: Euros = 2_400 }
type Timing = before_report | before_closing | after_closing

data Stay {
  years: Years,
  seen: Map<Mark, (Spots, Euros)>,
  builds: Bool,
  fate: Fate,  // what becomes of the member's alterations
  response: Response,
  is_repaired: Bool,  // whether the floor's burns are repaired before the settlement
  correction: (Timing, Floor)?,
  crashes: Bool,
}

type Stays = List<Stay> where 1 <= it.size <= 4

// A record has a count and an estimate. A report of fewer spots can only raise the estimate.
fn recorded_again(known: (Int, Int), spots: Int, estimate: Int) -> (Int, Int) {
  if spots >= known.0 { (spots, estimate) } else { (known.0, max(known.1, estimate)) }
}

fn floor_charge(
  floor: Floor,
  on_record: Map<Mark, (Int, Int)>,
  seen: Map<Mark, (Spots, Euros)>,
  year: Int,
) -> Int {
  var cents = 0
  for mark, (spots, euros) in seen {
    (old_spots, old_euros) = on_record.get(mark) else (0, 0)
    rise = min(euros, floor.euros) - min(old_euros, floor.euros)
    if mark != :scuff and spots > old_spots and rise > 0 {
      cents += min(min(euros, floor.euros) * 100 * (spots - old_spots) / spots, rise * 100)
    }
  }

  years_left = if floor.laid_in > year { 0 } else { max(floor.laid_in + floor.life - year, 0) }
  min(cents, floor.euros * 100) * years_left / floor.life
}

// Makes the stay's correction, if this is its time.
fn correct_at(now: Timing, home: Home, stay: Stay, edit floor: Floor) {
  (timing, corrected) = stay.correction else return
  if timing != now { return }
  floor = corrected
  values = scene.fixture_values("Parquet", "{floor.laid_in}-03-01", floor.life, floor.euros * 100)
  expect home.correct(home.floor, values).status() == 200
}

// Closes one charge, and returns what the member then owes.
fn respond(case: Case, member: TestClient, charge: Str, cents: Int, response: Response) -> Int {
  if cents == 0 { return 0 }
  :contests(upheld) = response else {
    expect case.accept(member, charge).status() == 200
    return cents
  }

  expect case.contest(member, charge).status() == 200
  expect case.decide(case.home.kai, charge, cents * upheld / 100).status() == 200
  cents * upheld / 100
}

// Carries out an alteration's fate, once the inspection is closed.
fn meet_fate(case: Case, alteration: Str, fate: Fate, next: TestClient) {
  home = case.home
  match fate {
    :left => {}
    :taken_out => expect home.strike_alteration(alteration).status() == 204
    :kept_by_cooperative => expect home.set_approval(alteration, "may_stay").status() == 200
    :adopted | :adopted_and_withdrawn => {
      _ = home.set_approval(alteration, "approved")
      expect case.adopt(next, alteration).status() == 204
      if fate != :adopted { _ = case.withdraw(next, alteration) }
    }
  }
}

test "successive tenancies agree with a plain model" (stays: Stays) {
  with_server(() => {
    home = scene.home()
    var tenancy = created(home.let_to(home.ann, "2013-03-01")), year = 2013
    var on_record = Map<Mark, (Int, Int)>(), floor = Floor {}
    var owned = List<Text>(), cooperatives = 0
    for turn, stay in stays {
      (member, next) = if turn % 2 == 0 { (home.ann, home.bo) } else { (home.bo, home.ann) }
      case = Case { home, path: "/tenancies/{tenancy}" }
      year += stay.years
      if stay.builds {
        owned.push(created(home.declare(member, "kitchen", "Cupboard")))
      }

      _ = case.schedule("{year}-03-01")
      _ = case.name_incoming(next, "{year}-03-01")
      correct_at(:before_report, home, stay, edit floor)
      seen = stay.seen.map((mark, (spots, euros)) => defect(mark.name, spots, euros * 100))
      _ = case.inspect("hall", [finding(home.floor, seen)])
      _ = case.inspect("kitchen", [], owned.map(id => estimate(id, 7_000)))
      correct_at(:before_closing, home, stay, edit floor)
      expect case.close().status() == 200

      (assessed, priced) = (floor_charge(floor, on_record, stay.seen, year), floor)
      correct_at(:after_closing, home, stay, edit floor)
      expect case.starting_record().int_at("fixtures.0.replacement_cents") == priced.euros * 100
      var total = respond(case, member, home.floor, assessed, stay.response)
      for id in owned {
        meet_fate(case, id, stay.fate, next)
        if stay.fate is :left | :adopted_and_withdrawn {
          total += respond(case, member, id, 7_000, stay.response)
        }
      }

      for mark, (spots, euros) in stay.seen {
        on_record[mark] = recorded_again(on_record.get(mark) else (0, 0), spots, euros)
      }

      if stay.is_repaired and on_record.swap_remove(:burn) is not none {
        expect home.strike_defect(home.floor, "burn").status() == 204
      }

      if stay.fate is not :adopted | :taken_out { cooperatives += owned.size }
      if stay.fate != :adopted { owned.clear() }

      if stay.crashes {
        scenarios.power_loss()
        scenarios.start([])
      }

      settled = case.settle()
      expect settled.int_at("total_cents") == total
      tenancy = settled.text_at("next_tenancy")

      record = next.get("/tenancies/{tenancy}/starting-record")
      expect record.text_at("fixtures.0.installed_on") == "{floor.laid_in}-03-01"
      expect record.int_at("fixtures.0.defects.size") == on_record.size
      expect record.int_at("alterations.size") == owned.size + cooperatives
      for at in 0..owned.size + cooperatives {
        is_theirs = owned.has(record.text_at("alterations.{at}.id"))
        expected = if is_theirs { "\{\"member\":\"{id_of(next)}\"}" } else { `"cooperative"` }
        expect record.json_at("alterations.{at}.responsible") == expected
      }
    }
  })
}

// ## The days around a move-in
// Bo is to move in on the 3rd of March. This model too is written from those pages alone.

const move_in_day = 3
const last_day = 5

type Day = Int where 1 <= it <= last_day

type Event =
  | night_passes
  | move_out_is_set(Day)
  | move_out_is_canceled
  | room_is_reported(burns: Spots)
  | defect_is_recorded(burns: Spots)
  | alteration_is_found
  | alteration_is_declared

type Events = List<Event> where it.size <= 12

test "the days around a move-in agree with a plain model" (
  first_day: Day,
  first_move_out: Day,
  events: Events,
  last_burns: Spots,
) {
  with_server(() => {
    home = scene.studio()
    case = home.tenancy_of(home.bo, since: "2027-03-03")
    scenarios.wait(24h * (first_day - 1), jumps: 1)
    var today: Int = first_day, move_out: Int? = none, owned = List<Text>(), cooperatives = 0
    var excused = (0, 0), reported_burns = 0, canceled_burns = 0
    for event in [Event.move_out_is_set(first_move_out)] + events {
      is_early = today <= move_in_day or (move_out else last_day) < move_in_day
      match event {
        :night_passes => if today < last_day {
          scenarios.wait(24h, jumps: 1)
          today += 1
        }
        :move_out_is_set(day) => {
          is_allowed = day >= move_in_day or day >= today
          expect case.schedule("2027-03-0{day}").status() == if is_allowed { 200 } else { 400 }
          if is_allowed { move_out = day }
        }
        :move_out_is_canceled => {
          _ = case.cancel()
          move_out = none
          canceled_burns = max(canceled_burns, reported_burns)
        }
        :room_is_reported(burns) => if move_out is not none {
          _ = case.inspect("hall", [finding(home.floor, [defect("burn", burns, 20_000)])])
          reported_burns = burns
          if is_early { excused = recorded_again(excused, burns, 20_000) }
        }
        :defect_is_recorded(burns) => {
          _ = home.record_defect(home.floor, "burn", burns, 3_000)
          excused = recorded_again(excused, burns, 3_000)
        }
        :alteration_is_found => {
          id = created(home.declare(home.ines, "hall", "Loft bed"))
          if is_early { cooperatives += 1 } else { owned.push(id) }
        }
        :alteration_is_declared => owned.push(created(home.declare(home.bo, "hall", "Shelf")))
      }
    }

    scenarios.wait(24h * (last_day - today), jumps: 1)
    if move_out is none { _ = case.schedule("2027-03-0{last_day}") }
    floor = finding(home.floor, [defect("burn", last_burns, 40_000)])
    _ = case.inspect("hall", [floor], owned.map(id => estimate(id, 7_000)))
    closed = case.close()

    // The floor has 179 of its 240 months left.
    has_moved_in = (move_out else last_day) >= move_in_day
    (excused_burns, excused_cents) = excused
    new_burns = if has_moved_in { max(last_burns - excused_burns, 0) } else { 0 }
    new_cents = min(40_000 * new_burns / last_burns, 40_000 - excused_cents)
    expect closed.int_at("charges.0.assessed_cents") == new_cents * 179 / 240
    expect closed.int_at("charges.size") == 1 + owned.size
    for at, id in owned { expect closed.text_at("charges.{at + 1}.id") == id }
    expect case.starting_record().int_at("alterations.size") == cooperatives

    // The next member is excused for all that Bo was, for what a canceled move-out found, and for
    // what he leaves.
    on_record = home.office.get(home.path).int_at("fixtures.0.defects.0.count")
    expect on_record == max(max(excused_burns, canceled_burns), last_burns)
  })
}
