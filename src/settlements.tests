import tasks
import server/scenarios
import ./scene { created, defect, finding, id_of, with_server }

with scenarios

test "a move-out is settled once every charge is closed, and then nothing changes" {
  with_server(() => {
    home = scene.home()
    case = home.review_of(home.ann)
    _ = case.accept(home.ann, case.shelf)
    expect case.settle().text_at("field") == home.floor
    _ = case.contest(home.ann, home.floor)
    expect case.settle().text_at("error") == "charge_open"

    _ = case.decide(home.kai, home.floor, 4_000)
    settled = case.settle()
    expect settled.status() == 201 and settled.int_at("total_cents") == 11_000
    expect home.office.get("{home.path}/alterations").text_at("alterations.0.responsible")
      == "cooperative"

    for late in [case.settle(), case.contest(home.ann, case.shelf), case.name_incoming(home.bo)] {
      expect late.text_at("error") == "wrong_stage"
    }

    expect home.strike_alteration(case.shelf).status() == 204
    expect home.ann.get("{case.path}/settlement").body == settled.body
    expect home.ann.get("{case.path}/charges").text_at("charges.1.status") == "accepted"
    expect home.ann.get("{home.path}/alterations").status() == 404
  })
}

test "the next member starts with the damage on record, and the alteration that they adopted" {
  with_server(() => {
    home = scene.home()
    case = home.adoption()
    settled = case.settle()
    expect settled.int_at("total_cents") == 10_000
      and settled.text_at("lines.1.status") == "adopted"
    expect home.bo.get("{case.path}/settlement").status() == 404
    expect home.bo.get("/me/move-ins").int_at("move_ins.size") == 0

    path = "/tenancies/{settled.text_at("next_tenancy")}/starting-record"
    record = home.bo.get(path)
    expect record.text_at("tenancy.moved_in_on") == "2027-04-01"
    expect record.text_at("fixtures.0.defects.0.kind") == "burn"
    expect record.text_at("alterations.0.responsible.member") == id_of(home.bo)
    expect home.ann.get(path).status() == 404
  })
}

test "damage that one inspector overlooks isn't charged to the member after" {
  with_server(() => {
    home = scene.home()
    _ = home.record_defect(home.sink, "crack", 2)
    first = home.move_out_of(home.ann)
    for room in ["hall", "kitchen"] { _ = first.inspect(room, []) }
    _ = first.close()
    expect first.settle().int_at("total_cents") == 0

    expect home.let_to(home.bo, "2027-02-28").text_at("field") == "moved_in_on"
    second = home.tenancy_of(home.bo, since: "2027-03-01")
    scenarios.wait(24h)  // A report on his move-in day would excuse him by itself.
    _ = second.schedule("2027-03-02")
    _ = second.inspect("hall", [])
    _ = second.inspect("kitchen", [finding(home.sink, [defect("crack", 2, 50_000)])])
    _ = second.close()
    expect second.settle().int_at("total_cents") == 0
  })
}

test "a consent that's withdrawn as the office settles either binds or doesn't" {
  with_server(() => {
    home = scene.home()
    case = home.adoption()
    _ = case.accept(home.ann, case.shelf)
    (withdrawn, settled) = simulate(only: [], () => {
      tasks.all(() => case.withdraw(home.bo, case.shelf), () => case.settle())
    })

    responsible = home.bo.get("{home.path}/alterations").json_at("alterations.0.responsible")
    outcome =
      (withdrawn.status(), settled.int_at("total_cents"), responsible.contains(id_of(home.bo)))
    expect outcome == (204, 17_000, false) or outcome == (409, 10_000, true)
  })
}

test "whatever fails, a move-out is settled whole and once" {
  with_server(() => {
    home = scene.home()
    case = home.adoption()
    office = home.office.with_header("idempotency-key", "settle")
    first = simulate(() => office.post("{case.path}/settlement", ""))

    is_settled = home.ann.get("{case.path}/settlement").status() == 200
    if first.end is :status(201) { expect is_settled }
    expect home.bo.get("/me/tenancies").int_at("tenancies.size") == if is_settled { 1 } else { 0 }
    expect home.office.get("{home.path}/alterations").contains(id_of(home.bo)) == is_settled

    expect office.post("{case.path}/settlement", "").int_at("total_cents") == 10_000
    expect home.bo.get("/me/tenancies").int_at("tenancies.size") == 1
  })
}

test "a tenancy that hasn't begun can be ended today" {
  with_server(() => {
    home = scene.home()
    case = home.tenancy_of(home.ann, since: "2207-01-01")
    expect case.schedule("2027-02-28").status() == 400
    expect case.schedule("2027-03-01").status() == 200
    for room in ["hall", "kitchen"] { _ = case.inspect(room, []) }
    _ = case.close()
    expect case.settle().status() == 201
    expect home.let_to(home.bo, "2027-03-01").status() == 201
  })
}
