import server/scenarios { anonymous }
import ./scene { log_in, sign_up, with_server }

with scenarios

const two_rooms = `{"address":"Lindenweg 4","rooms":["kitchen","hall"]}`

test "only the office adds an apartment" {
  with_server(() => {
    expect anonymous().post("/apartments", two_rooms).status() == 401
    expect sign_up("ann").post("/apartments", two_rooms).status() == 403

    added = log_in("office").post("/apartments", two_rooms)
    expect added.status() == 201 and added.text_at("rooms.1") == "hall"
  })
}

test "staff list the apartments, and other members can't" {
  with_server(() => {
    home = scene.home()
    expect home.ines.get("/apartments").text_at("apartments.0.address") == "Lindenweg 4"
    expect home.ann.get("/apartments").status() == 403
    expect home.ann.get(home.path).status() == 403
  })
}

test "an apartment needs rooms that can be told apart in a path" {
  with_server(() => {
    office = log_in("office")
    for rooms in [
      `[]`,
      `["hall","hall"]`,
      `["bath/wc"]`,
      `[".."]`,
      `[" "]`,
      `["a\nb"]`,
      `["a\u007f"]`,
    ] {
      refused = office.post("/apartments", `{"address":"Lindenweg 4","rooms":` + rooms + "}")
      expect refused.status() == 400 and refused.text_at("field").starts_with("rooms")
    }
  })
}

test "a room can't have a name that the server would refuse in a path" {
  with_server(() => {
    room = each(`Bad\.`, `Flur\..\Bad`, "WC;.")
    expect scene.add_apartment(log_in("office"), "Lindenweg 4", [room]).status() == 400
  })
}
