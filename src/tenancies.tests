import json
import server/scenarios
import ./scene { created, id_of, with_server }

with scenarios

test "an apartment is let to one member at a time" {
  with_server(() => {
    home = scene.home()
    expect home.let_to(home.office, "2020-01-01").text_at("error") == "not_a_member"
    id = created(home.let_to(home.ann, "2020-01-01"))
    expect home.let_to(home.bo, "2020-01-01").text_at("error") == "occupied"

    expect home.ann.get("/me/tenancies").text_at("tenancies.0.id") == id
    expect home.bo.get("/me/tenancies").int_at("tenancies.size") == 0
    expect home.kai.get("{home.path}/tenancies").text_at("tenancies.0.member") == id_of(home.ann)
  })
}

test "the starting record keeps damage that's later repaired, and gains what was overlooked" {
  with_server(() => {
    home = scene.home()
    _ = home.record_defect(home.floor, "scratch", 3)
    path = "/tenancies/{created(home.let_to(home.ann, "2020-01-01"))}/starting-record"
    expect home.strike_defect(home.floor, "scratch").status() == 204
    _ = home.record_defect(home.floor, "scratch", 1)
    _ = home.record_defect(home.sink, "crack", 1)
    expect home.retire(home.sink).status() == 204

    record = home.ann.get(path)
    expect record.int_at("fixtures.0.defects.0.count") == 3
    expect record.text_at("fixtures.1.defects.0.kind") == "crack"
    expect home.bo.get(path).status() == 404
  })
}

test "an old fixture can't be slipped past the starting record" {
  with_server(() => {
    home = scene.home()
    path = "/tenancies/{created(home.let_to(home.ann, "2027-03-02"))}/starting-record"
    expect home.install("hall", "Door", "2027-02-20").status() == 201
    expect home.ann.get(path).text_at("fixtures.2.name") == "Door"

    scenarios.wait(48h)
    expect home.install("hall", "Parquet", "2012-03-01").text_at("error") == "predates_tenancy"
    expect home.install("hall", "Parquet", "2027-03-03").status() == 201
    expect home.ann.get(path).int_at("fixtures.size") == 3
  })
}

test "an inspector doesn't inspect their own home" {
  with_server(() => {
    home = scene.home()
    _ = home.let_to(home.ines, "2020-01-01")
    expect home.record_defect(home.floor, "burn", 1).text_at("error") == "conflict_of_interest"
  })
}

test "the starting record keeps what was written about a defect, when it's recorded again" {
  with_server(() => {
    home = scene.studio()
    defects = "{home.path}/fixtures/{home.floor}/defects"
    first = `{"kind":"scratch","count":3,"repair_cents":9000,"note":"Deep, by the window"}`
    _ = home.ines.post(defects, first)
    path = "/tenancies/{created(home.let_to(home.ann, "2020-01-01"))}/starting-record"

    again = json.object().put("kind", "scratch").put("count", each(4, 3, 2)).put("repair_cents", 0)
    second = again.put("note", "Under the rug").finish()
    expect home.ines.post(defects, second).status() == 200
    for entry in [first, second] { expect home.ann.get(path).body.contains(entry) }
  })
}
