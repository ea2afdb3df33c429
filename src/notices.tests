import server/scenarios { day }
import ./scene { Case, created, is_conflict, with_server }

with scenarios

// Ann's report is empty, and today the office hands her studio over to Bo. Returns his tenancy.
fn bos_stay(moves_in_on: Str = "2025-04-01") -> Case {
  home = scene.studio(laid_on: "2010-03-01")
  anns = home.tenancy_of(home.ann)
  _ = anns.schedule("2025-03-01")
  _ = anns.name_incoming(home.bo, moves_in_on)
  _ = anns.inspect("hall", [])
  _ = anns.close()
  anns.early_successor()
}

fn notify(bos: Case, kind: Str, count: Int) -> scenarios.Reply {
  bos.give_notice(bos.home.bo, bos.home.floor, kind, count)
}

test "a member gives notice of missed damage, which is on their starting record and staff's list" {
  with_server(() => {
    bos = bos_stay()
    home = bos.home
    expect bos.starting_record().text_at("notices_until") == "2027-03-15"
    expect notify(bos, "scratch", 0).status() == 400
    expect bos.give_notice(home.ann, home.floor, "scratch", 1).status() == 404
    expect bos.give_notice(home.office, home.floor, "scratch", 1).status() == 403

    given = [notify(bos, "scratch", 2), notify(bos, "stain", 1)]
    expect given[0].status() == 201 and given[0].text_at("status") == "open"
    expect given[0].text_at("fixture") == home.floor and given[0].text_at("kind") == "scratch"
    expect given[0].int_at("count") == 2 and given[0].text_at("note") == "By the door"

    record = home.bo.get("{bos.path}/starting-record")
    expect record.int_at("fixtures.0.defects.size") == 0
    for at, notice in given { expect record.json_at("notices.{at}") == notice.body }

    first = home.ines.get("/notices?limit=1")
    second = home.ines.get("/notices?limit=1&from={first.text_at("next")}")
    expect "/tenancies/{first.text_at("notices.0.tenancy")}" == bos.path
    expect first.json_at("notices") == "[{given[0].body}]"
    expect second.json_at("notices") == "[{given[1].body}]"
  })
}

test "the last day for a notice is the 14th after the move-in day" {
  with_server(() => {
    var bos = bos_stay(moves_in_on: "2027-03-10")
    expect bos.starting_record().text_at("notices_until") == "2027-03-24"
    expect notify(bos, "scratch", 1).status() == 201

    // It's just after 10:00 in Germany.
    bos = bos.after(day * 23 + 13h + 50m)
    expect notify(bos, "stain", 1).status() == 201
    bos = bos.after(10m)
    expect is_conflict(notify(bos, "burn", 1), "too_late")
  })
}

test "the days count from when the tenancy was created if that's later, however it was" {
  with_server(() => {
    home = scene.home()
    anns = home.adoption()
    expect anns.starting_record().text_at("notices_until") == "2027-03-15"
    _ = anns.name_incoming(home.bo, "2027-03-02")
    expect anns.after(day * 5).successor().starting_record().text_at("notices_until")
      == "2027-03-20"
  })
}

test "a move-in at the end of the calendar still has a last day" {
  with_server(() => {
    bos = bos_stay(moves_in_on: "9999-12-25")
    expect bos.starting_record().text_at("notices_until") == "9999-12-31"
    expect notify(bos, "scratch", 1).status() == 201
  })
}

test "it's too late for a notice once the inspection is closed" {
  with_server(() => {
    bos = bos_stay()
    _ = bos.schedule("2026-03-01")
    _ = bos.inspect("hall", [])
    _ = bos.close()
    expect is_conflict(notify(bos, "scratch", 1), "too_late")
    _ = bos.settle()
    expect is_conflict(notify(bos, "scratch", 1), "too_late")
  })
}

test "a notice is about a fixture that's on the starting record, and isn't retired" {
  with_server(() => {
    bos = bos_stay()
    home = bos.home
    door = created(home.install("hall", "Door", "2027-01-01"))
    expect home.office.delete("{home.path}/fixtures/{home.floor}").status() == 204
    for fixture in [door, home.floor, "nothing"] {
      expect bos.give_notice(home.bo, fixture, "scratch", 1).status() == 404
    }
  })
}

test "a tenancy takes 200 notices" {
  with_server(() => {
    bos = bos_stay()
    for _ in 0..200 { expect notify(bos, "scratch", 1).status() == 201 }
    expect is_conflict(notify(bos, "scratch", 1), "too_many")
  })
}
