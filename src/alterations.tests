import server/scenarios
import ./scene { created, id_of, with_server }

with scenarios

test "an alteration is the resident's, whether they declare it or an inspector finds it" {
  with_server(() => {
    home = scene.home()
    expect home.declare(home.ines, "hall", "Mirror").text_at("responsible") == "cooperative"

    id = created(home.let_to(home.ann, "2020-01-01"))
    for person in [home.ann, home.ines] {
      expect home.declare(person, "hall", "Shelf").text_at("responsible.member") == id_of(home.ann)
    }

    expect home.declare(home.ann, "attic", "Shelf").text_at("field") == "room"
    expect home.declare(home.bo, "hall", "Shelf").status() == 404
    expect home.declare(home.kai, "hall", "Shelf").status() == 403
    expect home.bo.get("{home.path}/alterations").status() == 404
    expect home.ann.get("{home.path}/alterations").int_at("alterations.size") == 3

    record = home.ann.get("/tenancies/{id}/starting-record")
    expect record.int_at("alterations.size") == 1
    expect record.text_at("alterations.0.responsible") == "cooperative"
  })
}

test "approval leaves the duty with the member, until the office lets the alteration stay" {
  with_server(() => {
    home = scene.home()
    _ = home.let_to(home.ann, "2020-01-01")
    shelf = created(home.declare(home.ann, "hall", "Shelf"))
    approval = "{home.path}/alterations/{shelf}/approval"
    expect home.ann.put(approval, `{"approval":"may_stay"}`).status() == 403
    expect home.set_approval(shelf, "pending").status() == 400

    expect home.set_approval(shelf, "refused").text_at("approval") == "refused"
    expect home.set_approval(shelf, "approved").text_at("responsible.member") == id_of(home.ann)
    expect home.set_approval(shelf, "refused").text_at("error") == "already_approved"
    expect home.set_approval(shelf, "may_stay").text_at("responsible") == "cooperative"
    expect home.set_approval(shelf, "approved").text_at("error") == "already_taken_over"
  })
}

test "only an inspector can say that an alteration is gone" {
  with_server(() => {
    home = scene.home()
    _ = home.let_to(home.ann, "2020-01-01")
    shelf = created(home.declare(home.ann, "hall", "Shelf"))
    expect home.ann.delete("{home.path}/alterations/{shelf}").status() == 403
    expect home.strike_alteration(shelf).status() == 204
    expect home.ann.get("{home.path}/alterations").int_at("alterations.size") == 0
  })
}

test "an alteration that's found before the member moves in is the cooperative's" {
  with_server(() => {
    case = scene.awaiting_bo()
    found = case.home.declare(case.home.ines, "hall", "Loft bed")
    expect found.status() == 201 and found.text_at("approval") == "may_stay"
    expect found.text_at("responsible") == "cooperative"
    expect case.starting_record().json_at("alterations.0") == found.body

    scene.restart()
    expect case.starting_record().json_at("alterations.0") == found.body

    leaving = case.after(24h * (23 + 366))
    _ = leaving.schedule("2028-03-24")
    _ = leaving.inspect("hall", [])
    expect leaving.close().int_at("charges.size") == 0
  })
}

test "what's found is the resident's from the day after the move-in, by the German date" {
  with_server(() => {
    home = scene.studio()
    case = home.tenancy_of(home.bo, since: "2027-03-01")
    expect home.declare(home.ines, "hall", "Mirror").text_at("responsible") == "cooperative"

    scenarios.wait(13h + 50m)  // It's ten to midnight in Germany.
    expect home.declare(home.ines, "hall", "Hook").text_at("responsible") == "cooperative"

    scenarios.wait(20m)
    found = home.declare(home.ines, "hall", "Shelf")
    expect found.text_at("responsible.member") == id_of(home.bo)
    expect found.text_at("approval") == "pending"
    expect case.starting_record().int_at("alterations.size") == 2
  })
}

test "what members declare before they move in is theirs, even if they're inspectors" {
  with_server(() => {
    case = scene.awaiting_bo()
    home = case.home
    if each(false, true) { scene.give_post(home.office, home.bo, "inspector") }
    declared = home.declare(home.bo, "hall", "Shelf")
    expect declared.text_at("responsible.member") == id_of(home.bo)
    expect declared.text_at("approval") == "pending"
    expect case.starting_record().int_at("alterations.size") == 0
  })
}

test "what's found after the closing is the cooperative's, and only on the next starting record" {
  with_server(() => {
    anns = scene.anns_stay()
    home = anns.home
    _ = anns.close_with([])
    bed = home.declare(home.ines, "hall", "Loft bed")
    expect bed.text_at("responsible") == "cooperative" and bed.text_at("approval") == "may_stay"

    _ = anns.name_incoming(home.bo)
    bos = anns.successor()
    settled = home.ann.get("{anns.path}/settlement")
    expect settled.json_at("lines") == "[]" and settled.json_at("repairs") == "[]"
    expect settled.int_at("total_cents") == 0
    expect bos.starting_record().json_at("alterations") == "[{bed.body}]"
    expect anns.starting_record().json_at("alterations") == "[]"
  })
}
