// Breaks each rule of move_outs.stet on purpose, with the helpers in src/state.tests.

test "only the office schedules a move-out" {
  opened = MoveOut { moves_out_on: date("2027-03-01") }
  expect who_may(cooperative(), state => state.move_outs.put("anns", opened)) == ["office"]
  expect who_may(cooperative(), state => state.move_outs.put("nobodys", opened)) == []
  expect who_may(inspected(), state => state.cancel()) == ["office"]
  expect who_may_edit_move_out(inspected(), it => it.incoming = bo_is_next()) == ["office"]
  expect who_may_edit_move_out(inspected(), it => it.moves_out_on = date("2020-01-01"))
    == ["office"]
  expect who_may_edit_move_out(inspected(), it => it.moves_out_on = date("2019-12-31")) == []
}

test "nobody inspects their own home" {
  report = RoomReport { findings: Map(), removal_cents: Map() }
  var before = inspected()
  before.change_move_out(it => it.inspectors = ["ann", "bo", "ines", "kai", "office"])
  expect who_may(before, state => state.room_reports.put(("anns", "hall"), report)) == ["ines"]
  before.posts.put("ann", :inspector)
  expect who_may(before, state => state.room_reports.put(("anns", "hall"), report)) == ["ines"]
}

test "whoever inspects is on the list" {
  expect who_may_edit_move_out(inspected(), it => it.inspectors = ["kai"]) == []
  expect who_may(inspected(), state => state.move_outs.remove("anns")) == []
  expect who_may(inspected(), state => state.room_reports.remove(("anns", "hall"))) == []

  var before = inspected()
  before.posts.put("bo", :inspector)
  other = hall_report(spots(:burn, 1, 0))
  expect who_may(before, state => state.room_reports.put(("anns", "hall"), other)) == ["ines"]
  expect who_may(before, state => state.close()) == ["ines"]
}

test "whoever adds to an inspection is on the list" {
  var before = inspected()
  before.posts.put("bo", :inspector)
  rule = "whoever adds to an inspection"
  expect breaks(
    rule,
    "bo",
    before,
    state => state.alterations.put(("flat", "new"), new_shelf("ann")),
  )
  expect who_may_give_ann_a_shelf(before) == ["ann", "ines"]

  more = more_scratched()
  expect who_may(before, state => state.excuse("floor", more)) == ["ines"]
}

test "an uninvolved inspector closes and charges" {
  var before = inspected()
  for member in ["ann", "bo"] { before.posts.put(member, :inspector) }
  before.change_move_out(it => {
    it.incoming = bo_is_next()
    it.inspectors = ["ann", "bo", "ines", "kai", "office"]
  })

  expect who_may(before, state => state.close()) == ["ines"]
  for user in ["ann", "bo", "kai"] {
    expect breaks("an uninvolved inspector closes", user, before, state => state.close())
  }

  expect who_may(before, state => state.charge("shelf", removal(700))) == []
  expect breaks("an uninvolved inspector closes", "ines", before, state => {
    state.close()
    state.change_move_out(it => it.closed_at = this_morning() - 24h)
  })

  before.change_move_out(it => it.moves_out_on = date("2027-03-02"))
  tomorrows = damage(floor().defects, spots(:scratch, 4, 1_600), "2027-03-02")
  expect who_may_close_with(before, "floor", tomorrows) == []
}

test "a closed inspection stays as it is" {
  expect who_may_edit_move_out(closed(), it => it.moves_out_on = date("2027-02-28")) == []
  expect who_may_edit_move_out(closed(), it => it.closed_at = none) == []
  expect who_may_edit_move_out(closed(), it => it.closed_at = Moment.epoch()) == []
  expect who_may_edit_move_out(closed(), it => it.inspectors.push("kai")) == []
  expect who_may(closed(), state => state.cancel()) == []
  other = hall_report(spots(:burn, 1, 0))
  expect who_may(closed(), state => state.room_reports.put(("anns", "hall"), other)) == []

  var before = closed()
  expect who_may_edit_move_out(before, it => it.incoming = bo_is_next()) == ["office"]
  before.settlements.put("anns", Settlement { settled_at: Moment.epoch(), repairs: [] })
  expect who_may_edit_move_out(before, it => it.incoming = bo_is_next()) == []
}
