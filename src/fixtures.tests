import server/scenarios
import ./scene { with_server }

with scenarios

test "a fixture has to be in one of the rooms, and already installed" {
  with_server(() => {
    home = scene.home()
    expect home.install("attic", "Door", "2020-01-01").text_at("field") == "room"
    expect home.install("hall", "Door", "2027-03-02").text_at("field") == "installed_on"
    expect home.install("hall", "Door", "2027-03-01").status() == 201
    expect home.ines.get(home.path).text_at("fixtures.2.name") == "Door"
  })
}

test "only the office retires a fixture" {
  with_server(() => {
    home = scene.home()
    floor = "{home.path}/fixtures/{home.floor}"
    expect home.ines.delete(floor).status() == 403
    expect home.office.delete(floor).status() == 204
    expect home.office.delete(floor).status() == 404
    expect home.office.get(home.path).int_at("fixtures.size") == 1
  })
}

test "a defect stays on record until an inspector says that it's repaired" {
  with_server(() => {
    home = scene.home()
    expect home.record_defect(home.floor, "scratch", 3).int_at("defects.0.count") == 3
    expect home.record_defect(home.floor, "scratch", 1).int_at("defects.0.count") == 3
    expect home.record_defect(home.floor, "scratch", 4).int_at("defects.0.count") == 4

    scratches = "{home.path}/fixtures/{home.floor}/defects/scratch"
    expect home.office.delete(scratches).status() == 403
    expect home.ines.delete(scratches).status() == 204
    expect home.ines.delete(scratches).status() == 404
    expect home.ines.get(home.path).int_at("fixtures.0.defects.size") == 0
  })
}
