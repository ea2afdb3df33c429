import tasks
import server/scenarios
import ./scene {
  Case, Home, SentDefect, assessed, created, defect, finding, fixture_values, with_server,
}

with scenarios

test "a fixture has to be in one of the rooms, and already installed" {
  with_server(() => {
    home = scene.home()
    expect home.install("attic", "Door", "2020-01-01").text_at("field") == "room"
    expect home.install("hall", "Door", "2027-03-02").text_at("field") == "installed_on"
    expect home.install("hall", "Door", "2027-03-01").status() == 201
    expect home.ines.get(home.path).text_at("fixtures.2.name") == "Door"
  })
}

test "only the office retires a fixture" {
  with_server(() => {
    home = scene.home()
    floor = "{home.path}/fixtures/{home.floor}"
    expect home.ines.delete(floor).status() == 403
    expect home.retire(home.floor).status() == 204
    expect home.retire(home.floor).status() == 404
    expect home.office.get(home.path).int_at("fixtures.size") == 1
  })
}

test "a defect stays on record until an inspector says that it's repaired" {
  with_server(() => {
    home = scene.home()
    expect home.record_defect(home.floor, "scratch", 3).int_at("defects.0.count") == 3
    expect home.record_defect(home.floor, "scratch", 1).int_at("defects.0.count") == 3
    expect home.record_defect(home.floor, "scratch", 4).int_at("defects.0.count") == 4

    scratches = "{home.path}/fixtures/{home.floor}/defects/scratch"
    expect home.office.delete(scratches).status() == 403
    expect home.strike_defect(home.floor, "scratch").status() == 204
    expect home.strike_defect(home.floor, "scratch").status() == 404
    expect home.ines.get(home.path).int_at("fixtures.0.defects.size") == 0
  })
}

// ## Corrections

// The hall's floor is from 2010, lasts 20 years and cost 2,400 euros, but the office has mistyped
// all of that. It has three scratches.
fn mistyped() -> Home {
  var home = scene.home().next_door()
  home.floor = created(home.install("hall", "Parqet", "2019-03-01", 25, 2_400_000))
  expect home.record_defect(home.floor, "scratch", 3, 5_000).status() == 200
  home
}

fn true_values() -> Text { fixture_values("Parquet", "2010-03-01", 20, 240_000) }

// The four values of the fixture at `path` in a reply.
fn values_at(reply: scenarios.Reply, path: Str) -> Text {
  fixture_values(
    reply.text_at("{path}.name"),
    reply.text_at("{path}.installed_on"),
    reply.int_at("{path}.life_years"),
    reply.int_at("{path}.replacement_cents"),
  )
}

const three_scratches = `[{"kind":"scratch","count":3,"repair_cents":5000,"note":""}]`

const four_scratches: List<SentDefect> = [defect("scratch", 4, 40_000)]

test "a corrected fixture keeps its id, its room and its defects" {
  with_server(() => {
    home = mistyped()
    corrected = home.correct(home.floor, true_values())
    expect corrected.status() == 200
    expect corrected.text_at("id") == home.floor and corrected.text_at("room") == "hall"
    expect corrected.json_at("defects") == three_scratches

    apartment = home.office.get(home.path)
    expect apartment.json_at("fixtures") == "[{corrected.body}]"
    expect values_at(apartment, "fixtures.0") == true_values()
    repairs = home.repairs()
    expect repairs.text_at("repairs.0.name") == "Parquet"
    expect repairs.int_at("repairs.0.estimate_cents") == 5_000

    again = home.correct(home.floor, true_values())
    expect again.status() == 200 and again.body == corrected.body
  })
}

test "a later tenancy starts with the corrected values, and is priced with them" {
  with_server(() => {
    (home, is_corrected) = (mistyped(), each(true, false))
    if is_corrected { _ = home.correct(home.floor, true_values()) }
    anns = home.tenancy_of(home.ann)
    record = anns.starting_record()
    expect (values_at(record, "fixtures.0") == true_values()) == is_corrected
    expect record.json_at("fixtures.0.defects") == three_scratches
    expect assessed(anns.close_with(four_scratches)) == if is_corrected { 2_500 } else { 7_600 }
  })
}

fn door_values(installed_on: Str) -> Text { fixture_values("Door", installed_on, 10, 60_000) }

// Ann's door was entered after she moved in, and her move-out's report has a hole in it. Returns
// her move-out and the door.
fn holed_door() -> (Case, Text) {
  home = scene.studio()
  anns = home.tenancy_of(home.ann)
  door = created(home.install("hall", "Door", "2024-03-01", 10, 60_000))
  _ = anns.schedule("2025-03-01")
  expect anns.inspect("hall", [finding(door, [defect("hole", 1, 20_000)])]).status() == 204
  (anns, door)
}

const one_hole = `[{"kind":"hole","count":1,"repair_cents":20000,"note":""}]`

test "a fixture that's corrected during a move-out keeps its findings" {
  with_server(() => {
    (anns, door) = holed_door()
    is_corrected = each(true, false)
    if is_corrected {
      for day in ["2022-03-01", "2021-03-01"] {
        expect anns.home.correct(door, door_values(day)).status() == 200
      }
    }

    report = anns.home.ines.get("{anns.path}/move-out/rooms/hall")
    expect report.text_at("findings.0.fixture") == door
    expect report.json_at("findings.0.defects") == one_hole
    expect assessed(anns.close()) == if is_corrected { 12_000 } else { 18_000 }
  })
}

test "a corrected fixture keeps its canceled findings" {
  with_server(() => {
    (anns, door) = holed_door()
    home = anns.home
    expect anns.cancel().status() == 204
    for day in ["2022-03-01", "2021-03-01"] {
      corrected = home.correct(door, door_values(day))
      expect corrected.json_at("canceled_findings") == one_hole
      expect corrected.json_at("defects") == "[]"
    }

    expect home.repairs().json_at("repairs") == "[]"
  })
}

test "only the office corrects a fixture, within the limits of a new one, until it's retired" {
  with_server(() => {
    home = mistyped()
    floor = "{home.path}/fixtures/{home.floor}"
    _ = home.correct(home.floor, true_values())
    if each(false, true) { _ = home.tenancy_of(home.ann) }
    before = home.office.get(home.path).body
    for person in [home.ines, home.kai, home.ann] {
      expect person.put(floor, fixture_values("Oak", "2011-03-01")).status() == 403
    }

    for values in [
      fixture_values("Oak", "2027-03-02"),
      fixture_values("Oak", "2011-03-01", years: 0),
      fixture_values("Oak", "2011-03-01", years: 101),
      fixture_values("Oak", "2011-03-01", cents: -1),
      fixture_values("Oak", "2011-03-01", cents: 100_000_001),
      fixture_values(" ", "2011-03-01"),
      fixture_values("x".repeat(201), "2011-03-01"),
      `{"name":"Oak","installed_on":"2011-03-01","life_years":20}`,
    ] {
      expect home.correct(home.floor, values).status() == 400
    }

    expect home.office.get(home.path).body == before
    expect home.correct(home.floor, fixture_values("Oak", "2027-03-01")).status() == 200

    expect home.correct("nothing", true_values()).status() == 404
    expect home.office.put("/apartments/nothing/fixtures/{home.floor}", true_values()).status()
      == 404
    expect home.retire(home.floor).status() == 204
    expect home.correct(home.floor, true_values()).status() == 404
  })
}

fn typos() -> Text { fixture_values("Parqet", "2019-03-01", 25, 2_400_000) }

test "the resident's starting record shows a correction, and keeps what it showed before" {
  with_server(() => {
    home = mistyped()
    anns = home.tenancy_of(home.ann)
    notice = anns.give_notice(home.ann, home.floor, "stain", 1)
    untouched = anns.starting_record().body
    expect home.correct(home.floor, typos()).status() == 200
    expect anns.starting_record().body == untouched and not untouched.contains("earlier_values")

    oak = fixture_values("Oak", "2026-03-01")
    for values in [oak, typos(), true_values(), true_values()] {
      corrected = home.correct(home.floor, values)
      expect corrected.status() == 200 and not corrected.contains("earlier_values")
      expect values_at(anns.starting_record(), "fixtures.0") == values
    }

    record = home.ann.get("{anns.path}/starting-record")
    expect record.json_at("fixtures.0.earlier_values") == "[{typos()},{oak}]"
    expect record.json_at("fixtures.0.defects") == three_scratches
    expect record.json_at("notices") == "[{notice.body}]"

    expect anns.uphold(home.ines, created(notice), 0).status() == 200
    expect assessed(anns.close_with(four_scratches)) == 2_500
    expect anns.starting_record().json_at("fixtures.0.earlier_values") == "[{typos()},{oak}]"
  })
}

test "a fixture joins the starting record if it's corrected to before the move-in day" {
  with_server(() => {
    (anns, door) = holed_door()
    home = anns.home
    expect home.correct(door, door_values("2020-01-01")).status() == 200
    expect anns.starting_record().int_at("fixtures.size") == 1
    expect anns.give_notice(home.ann, door, "crack", 1).status() == 404

    corrected = home.correct(door, door_values("2019-12-31"))
    expect anns.starting_record().json_at("fixtures.1") == corrected.body
    expect anns.give_notice(home.ann, door, "crack", 1).status() == 201
  })
}

// All that the departing member can read about the fixtures.
fn papers(case: Case) -> List<Text> {
  pages: List<Text> = ["starting-record", "move-out/rooms/hall", "charges", "settlement"]
  pages.map(page => case.home.ann.get("{case.path}/{page}").body)
}

test "after the closing, a correction only reaches the next member" {
  with_server(() => {
    home = mistyped()
    anns = home.tenancy_of(home.ann)
    expect assessed(anns.close_with(four_scratches)) == 7_600
    _ = anns.name_incoming(home.bo)
    _ = anns.accept(home.ann, home.floor)
    (is_handed_over, is_settled) = (each(false, true), each(false, true))
    if is_handed_over { expect anns.hand_over().status() == 201 }
    if is_settled { expect anns.settle().status() == 201 }

    before = papers(anns)
    expect home.correct(home.floor, true_values()).status() == 200
    expect papers(anns) == before

    if not is_settled { expect anns.settle().status() == 201 }
    has_passed = is_handed_over or is_settled
    settled = home.ann.get("{anns.path}/settlement")
    expect settled.int_at("total_cents") == 7_600
    expect settled.text_at("repairs.0.name") == if has_passed { "Parqet" } else { "Parquet" }
    his = home.bo.get("/tenancies/{settled.text_at("next_tenancy")}/starting-record")
    expect values_at(his, "fixtures.0") == true_values()
    expect his.contains("Parqet") == has_passed
  })
}

test "a correction at the same time as the closing is in both the charge and the record, or neither" {
  with_server(() => {
    home = mistyped()
    anns = home.tenancy_of(home.ann)
    anns.report_floor(four_scratches)
    (corrected, closed) = simulate(only: [], () => {
      tasks.all(() => home.correct(home.floor, true_values()), () => anns.close())
    })

    expect corrected.status() == 200
    outcome = (assessed(closed), values_at(anns.starting_record(), "fixtures.0"))
    expect outcome == (2_500, true_values()) or outcome == (7_600, typos())
    apartment = home.office.get(home.path)
    expect values_at(apartment, "fixtures.0") == true_values()
    expect apartment.int_at("fixtures.0.defects.0.count") == 4
  })
}
