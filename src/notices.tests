import tasks
import server/scenarios { day }
import ./scene {
  Case, appointed, assessed, created, defect, finding, give_post, id_of, is_conflict, with_server,
}

with scenarios

// Ann's report is empty, and today the office hands her studio over to Bo. Returns his tenancy.
fn bos_stay(moves_in_on: Str = "2025-04-01") -> Case {
  anns = scene.anns_stay()
  _ = anns.close_with([])
  _ = anns.name_incoming(anns.home.bo, moves_in_on)
  anns.early_successor()
}

fn notify(bos: Case, kind: Str, count: Int) -> scenarios.Reply {
  bos.give_notice(bos.home.bo, bos.home.floor, kind, count)
}

fn is_too_low(reply: scenarios.Reply, highest: Int) -> Bool {
  is_conflict(reply, "count_too_low")
    and reply.text_at("message")
      == "the count must be above {highest}: count all spots, old ones too"
}

test "a member gives notice of missed damage, which is on their starting record and staff's list" {
  with_server(() => {
    bos = bos_stay()
    home = bos.home
    expect bos.starting_record().text_at("notices_until") == "2027-03-15"
    expect notify(bos, "scratch", 0).status() == 400
    expect bos.give_notice(home.ann, home.floor, "scratch", 1).status() == 404
    expect bos.give_notice(home.office, home.floor, "scratch", 1).status() == 403

    given = [notify(bos, "scratch", 2), notify(bos, "stain", 1)]
    expect given[0].status() == 201 and given[0].text_at("status") == "open"
    expect given[0].text_at("fixture") == home.floor and given[0].text_at("kind") == "scratch"
    expect given[0].int_at("count") == 2 and given[0].text_at("note") == "By the door"

    record = home.bo.get("{bos.path}/starting-record")
    expect record.int_at("fixtures.0.defects.size") == 0
    for at, notice in given { expect record.json_at("notices.{at}") == notice.body }

    first = home.ines.get("/notices?limit=1")
    second = home.ines.get("/notices?limit=1&from={first.text_at("next")}")
    expect "/tenancies/{first.text_at("notices.0.tenancy")}" == bos.path
    expect first.json_at("notices") == "[{given[0].body}]"
    expect second.json_at("notices") == "[{given[1].body}]"
  })
}

test "the last day for a notice is the 14th after the move-in day" {
  with_server(() => {
    var bos = bos_stay(moves_in_on: "2027-03-10")
    expect bos.starting_record().text_at("notices_until") == "2027-03-24"
    first = created(notify(bos, "scratch", 1))

    // It's just after 10:00 in Germany.
    bos = bos.after(day * 23 + 13h + 50m)
    last = created(notify(bos, "stain", 1))
    bos = bos.after(10m)
    expect is_conflict(notify(bos, "burn", 1), "too_late")
    for id in [first, last] { expect bos.uphold(bos.home.ines, id, 0).status() == 200 }
  })
}

test "the days count from when the tenancy was created if that's later, however it was" {
  with_server(() => {
    home = scene.home()
    anns = home.adoption()
    expect anns.starting_record().text_at("notices_until") == "2027-03-15"
    _ = anns.name_incoming(home.bo, "2027-03-02")
    expect anns.after(day * 5).successor().starting_record().text_at("notices_until")
      == "2027-03-20"
  })
}

test "a move-in at the end of the calendar still has a last day" {
  with_server(() => {
    bos = bos_stay(moves_in_on: "9999-12-25")
    expect bos.starting_record().text_at("notices_until") == "9999-12-31"
    expect notify(bos, "scratch", 1).status() == 201
  })
}

test "it's too late for a notice once the inspection is closed" {
  with_server(() => {
    bos = bos_stay()
    _ = bos.close_with([], "2026-03-01")
    expect is_conflict(notify(bos, "scratch", 1), "too_late")
    _ = bos.settle()
    expect is_conflict(notify(bos, "scratch", 1), "too_late")
  })
}

test "a notice is about a fixture that's on the starting record, and isn't retired" {
  with_server(() => {
    bos = bos_stay()
    home = bos.home
    door = created(home.install("hall", "Door", "2027-01-01"))
    expect home.retire(home.floor).status() == 204
    for fixture in [door, home.floor, "nothing"] {
      expect bos.give_notice(home.bo, fixture, "scratch", 1).status() == 404
    }
  })
}

test "a notice has to count the old spots too" {
  with_server(() => {
    home = scene.studio(laid_on: "2010-03-01")
    _ = home.record_defect(home.floor, "scratch", 3, 0)
    anns = home.tenancy_of(home.ann)
    for count in [1, 3] {
      expect is_too_low(anns.give_notice(home.ann, home.floor, "scratch", count), 3)
    }

    expect anns.starting_record().int_at("notices.size") == 0
    first = created(anns.give_notice(home.ann, home.floor, "scratch", 4))
    expect is_too_low(anns.give_notice(home.ann, home.floor, "scratch", 4), 4)
    stain = created(anns.give_notice(home.ann, home.floor, "stain", 1))

    _ = anns.reject(home.ines, first)
    second = created(anns.give_notice(home.ann, home.floor, "scratch", 4))
    _ = anns.uphold(home.ines, second, 0)
    _ = anns.reject(home.ines, stain)
    expect assessed(anns.close_with([defect("scratch", 4, 40_000)])) == 0
  })
}

test "a count is compared with the highest for its own fixture, once the other refusals are past" {
  with_server(() => {
    home = scene.home()
    _ = home.record_defect(home.floor, "scratch", 3)
    anns = home.tenancy_of(home.ann)
    _ = home.strike_defect(home.floor, "scratch")
    expect is_too_low(anns.give_notice(home.ann, home.floor, "scratch", 2), 3)
    for count in [5, 7] {
      _ = created(anns.give_notice(home.ann, home.floor, "scratch", count))
    }

    expect is_too_low(anns.give_notice(home.ann, home.floor, "scratch", 2), 7)
    _ = home.record_defect(home.floor, "scratch", 9)
    expect is_too_low(anns.give_notice(home.ann, home.floor, "scratch", 8), 9)
    expect anns.give_notice(home.ann, home.sink, "scratch", 1).status() == 201

    late = anns.after(day * 15)
    expect is_conflict(late.give_notice(late.home.ann, home.floor, "scratch", 1), "too_late")
  })
}

test "of two notices with the same count at the same time, only one is taken" {
  with_server(() => {
    bos = bos_stay()
    (first, second) = simulate(only: [], () => {
      tasks.all(() => notify(bos, "scratch", 2), () => notify(bos, "scratch", 2))
    })

    expect [first.status(), second.status()].sorted() == [201, 409]
  })
}

test "a tenancy takes 200 notices" {
  with_server(() => {
    bos = bos_stay()
    _ = bos.reject(bos.home.ines, created(notify(bos, "scratch", 1)))
    for count in 1..200 { expect notify(bos, "scratch", count).status() == 201 }
    for count in [1, 200] {
      expect is_conflict(notify(bos, "scratch", count), "too_many")
    }
  })
}

test "an upheld notice excuses its spots, and a rejected one doesn't" {
  with_server(() => {
    bos = bos_stay()
    home = bos.home
    (scratches, stain) = (created(notify(bos, "scratch", 2)), created(notify(bos, "stain", 1)))
    expect home.kai.get("/notices").int_at("notices.size") == 2
    expect is_conflict(home.retire(home.floor), "notice_open")

    ivo = appointed(home.office, "ivo", "inspector")
    expect ivo.post("{bos.path}/notices/{stain}/reject", `{"reason":" "}`).status() == 400
    expect bos.reject(ivo, stain).text_at("status") == "rejected"
    record = home.bo.get("{bos.path}/starting-record")
    expect record.text_at("notices.1.reason") == "It's fresh."
    expect record.text_at("notices.1.answered_by") == id_of(ivo)
    expect record.int_at("fixtures.0.defects.size") == 0
    expect is_conflict(bos.uphold(home.ines, stain, 0), "already_final")
    expect home.kai.get("/notices").int_at("notices.size") == 1

    bos.report_floor([defect("scratch", 4, 40_000), defect("stain", 1, 10_000)], "2026-03-01")
    expect is_conflict(bos.close(), "notice_open")
    upheld = bos.uphold(home.ines, scratches, 5_000)
    expect upheld.text_at("status") == "upheld" and upheld.int_at("repair_cents") == 5_000
    expect is_conflict(bos.reject(ivo, scratches), "already_final")
    for shown in [bos.starting_record(), home.office.get(home.path)] {
      expect shown.json_at("fixtures.0.defects")
        == `[{"kind":"scratch","count":2,"repair_cents":5000,"note":"By the door"}]`
    }

    expect assessed(bos.close()) == 6_000
    _ = bos.contest(home.bo, home.floor)
    give_post(home.office, ivo, "committee")
    expect bos.decide(ivo, home.floor, 0).text_at("error") == "conflict_of_interest"
    expect bos.decide(home.kai, home.floor, 0).status() == 200
  })
}

test "only an inspector who isn't involved answers a notice" {
  with_server(() => {
    bos = bos_stay()
    home = bos.home
    id = created(notify(bos, "scratch", 2))
    cem = appointed(home.office, "cem", "inspector")
    give_post(home.office, home.bo, "inspector")
    _ = bos.schedule("2026-03-01")
    _ = bos.name_incoming(cem)
    for person in [home.office, home.kai, home.ann, home.bo, cem] {
      expect bos.uphold(person, id, 0).status() == 403 and bos.reject(person, id).status() == 403
    }

    expect bos.uphold(home.ines, "nothing", 0).status() == 404
    expect bos.uphold(home.ines, id, 0).status() == 200
  })
}

test "the member before isn't involved in the next member's notices" {
  with_server(() => {
    bos = bos_stay()
    ann = bos.home.ann
    give_post(bos.home.office, ann, "inspector")
    expect bos.uphold(ann, created(notify(bos, "scratch", 2)), 0).status() == 200
    expect bos.reject(ann, created(notify(bos, "stain", 1))).status() == 200
  })
}

test "answering bars an inspector from every charge only if the move-out is open" {
  with_server(() => {
    bos = bos_stay()
    home = bos.home
    (is_open, upholds) = (each(false, true), each(false, true))
    ivo = appointed(home.office, "ivo", "inspector")
    id = created(notify(bos, "scratch", 1))
    if is_open { _ = bos.schedule("2026-03-01") }
    _ = if upholds { bos.uphold(ivo, id, 0) } else { bos.reject(ivo, id) }

    shelf = created(home.declare(home.bo, "hall", "Shelf"))
    _ = bos.schedule("2026-03-01")
    burn = finding(home.floor, [defect("burn", 1, 40_000)])
    _ = bos.inspect("hall", [burn], [scene.estimate(shelf, 9_000)])
    _ = bos.close()
    for charge in [home.floor, shelf] { _ = bos.contest(home.bo, charge) }
    give_post(home.office, ivo, "committee")
    expect bos.decide(ivo, shelf, 0).status() == if is_open { 403 } else { 200 }
    expect bos.decide(ivo, home.floor, 0).status() == if is_open or not upholds { 403 } else { 200 }
  })
}

test "a fixture can be retired unless an open notice is about it, and its notices stay" {
  with_server(() => {
    home = scene.home()
    anns = home.tenancy_of(home.ann)
    id = created(anns.give_notice(home.ann, home.floor, "scratch", 1))
    expect home.retire(home.sink).status() == 204
    answered = anns.uphold(home.ines, id, 0)
    expect home.retire(home.floor).status() == 204
    expect anns.starting_record().json_at("notices.0") == answered.body
  })
}

test "a report's findings hold up a retirement first, and then an open notice does" {
  with_server(() => {
    anns = scene.anns_stay()
    home = anns.home
    stain = created(anns.give_notice(home.ann, home.floor, "stain", 1))
    anns.report_floor([defect("burn", 1, 40_000)])
    expect is_conflict(home.retire(home.floor), "in_report")

    // A fixture that's listed with no defects is no finding.
    anns.report_floor([])
    expect home.ines.get("{anns.path}/move-out/rooms/hall").json_at("findings") == "[]"
    expect is_conflict(home.retire(home.floor), "notice_open")

    _ = anns.reject(home.ines, stain)
    expect home.retire(home.floor).status() == 204
    expect anns.close().json_at("charges") == "[]"
  })
}

test "a lower notice that's upheld last raises the estimate, and keeps the count and the note" {
  with_server(() => {
    anns = scene.anns_stay()
    home = anns.home
    five = created(anns.give_notice(home.ann, home.floor, "scratch", 5, note: "door"))
    seven = created(anns.give_notice(home.ann, home.floor, "scratch", 7, note: "window"))
    _ = anns.uphold(home.ines, seven, 9_000)
    _ = anns.uphold(home.ines, five, 12_000)

    (hers, apartment) = (anns.starting_record(), home.office.get(home.path))
    for record in [hers, apartment] {
      expect record.json_at("fixtures.0.defects")
        == `[{"kind":"scratch","count":7,"repair_cents":12000,"note":"window"}]`
    }

    first = `{"kind":"scratch","count":7,"repair_cents":9000,"note":"window"}`
    second = `{"kind":"scratch","count":5,"repair_cents":12000,"note":"door"}`
    expect hers.json_at("fixtures.0.other_entries") == "[{first},{second}]"
    expect not apartment.contains("other_entries")
  })
}

test "a notice that's given as the inspection is closed either holds it up or is too late" {
  with_server(() => {
    bos = bos_stay()
    _ = bos.schedule("2026-03-01")
    _ = bos.inspect("hall", [])
    (given, closed) = simulate(only: [], () => {
      tasks.all(() => notify(bos, "scratch", 1), () => bos.close())
    })

    outcome = (given.status(), closed.status())
    expect outcome == (201, 409) or outcome == (409, 200)
  })
}

test "when two inspectors answer at the same time, only one of them counts" {
  with_server(() => {
    bos = bos_stay()
    (id, ivo) = (created(notify(bos, "scratch", 1)), appointed(bos.home.office, "ivo", "inspector"))
    (upheld, rejected) = simulate(only: [], () => {
      tasks.all(() => bos.uphold(bos.home.ines, id, 0), () => bos.reject(ivo, id))
    })

    on_record = bos.starting_record().int_at("fixtures.0.defects.size")
    outcome = (upheld.status(), rejected.status(), on_record)
    expect outcome == (200, 409, 1) or outcome == (409, 200, 0)
  })
}
