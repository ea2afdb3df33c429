// Breaks each rule of disputes.stet on purpose, with the helpers in src/state.tests.

test "only the departing member answers a charge, until it's accepted or decided" {
  (accepted, contested) = (answered(:accepted), answered(:contested("No.")))
  expect who_may_change(closed(), removal(700), accepted) == ["ann"]
  expect who_may_change(closed(), contested, accepted) == ["ann"]
  expect who_may_close_with(inspected(), "shelf", accepted) == []
  expect who_may_change(closed(), accepted, contested) == []
  expect who_may_change(closed(), decided(contested, 1), decided(accepted, 1)) == []
}

test "an uninvolved committee member decides, once" {
  var start = closed_ago(24h * 14)
  start.change_move_out(it => it.incoming = bo_is_next())
  for member in ["ann", "bo", "ines"] { start.posts.put(member, :committee) }
  (open, accepted) = (removal(700), answered(:accepted))
  expect who_may_change(start, open, decided(open, 1)) == ["kai"]
  for by in ["ann", "bo", "ines", "office"] {
    expect who_may_change(start, open, decided(open, 1, by)) == []
  }

  expect who_may_change(start, decided(open, 1), decided(open, 2)) == []
  expect who_may_change(start, accepted, decided(accepted, 1)) == ["kai"]
  expect who_may_change(start, decided(accepted, 1), decided(accepted, 2)) == []
  expect who_may_change(start, decided(accepted, 1), accepted) == []
}

test "whoever rents the apartment later doesn't decide" {
  contested = answered(:contested("No."))
  for (id, apartment, may_decide) in [
    ("later", "flat", false),
    ("later", "loft", true),
    ("a", "flat", true),
  ] {
    var start = closed()
    start.tenancies.put(id, Tenancy { ..tenancy_of("kai"), apartment })
    expect who_may_change(start, contested, decided(contested, 1)).has("kai") == may_decide
  }
}

test "an alteration's finder doesn't decide its charge" {
  contested = answered(:contested("No."))
  for found in ["shelf", "bed"] {
    var start = closed()
    start.finders.put(found, "kai")
    expect who_may_change(start, contested, decided(contested, 1)).has("kai") == (found != "shelf")
  }
}

test "whoever rejected a notice doesn't decide its fixture's charge" {
  contested = Charge { ..new_scratch(), answer: :contested("No.") }
  for fixture in ["floor", "door"] {
    var before = closed()
    before.charge("floor", contested)
    before.put_notice(Notice { ..five_scratches(:rejected("kai", "No.")), fixture })
    allowed = who_may(before, state => state.charge("floor", decided(contested, 1)))
    expect allowed.has("kai") == (fixture != "floor")
  }
}

test "a member has 14 days to answer" {
  (open, contested) = (removal(700), answered(:contested("No.")))
  expect who_may_change(closed_ago(24h * 14 - 1ms), open, decided(open, 1)) == []
  expect who_may_change(closed_ago(24h * 14), open, decided(open, 1)) == ["kai"]
  for charge in [contested, answered(:accepted)] {
    expect who_may_change(closed(), charge, decided(charge, 1)) == ["kai"]
  }
}

test "a removal has to have stood for 14 days in a row" {
  (open, contested, hers) = (removal(700), answered(:contested("No.")), shelf(:member("ann")))
  for (alteration, has_stood) in [
    (Alteration { ..hers, consent_ended_at: this_morning() - 24h * 14 }, true),
    (Alteration { ..hers, consent_ended_at: this_morning() - 24h * 14 + 1ms }, false),
    (Alteration { ..hers, adopter: "bo" }, false),
    (shelf(:cooperative), false),
  ] {
    var start = closed_ago(24h * 30)
    start.alterations.put(("flat", "shelf"), alteration)
    expect who_may_change(start, open, decided(open, 1)).has("kai") == has_stood
    expect who_may_change(start, contested, decided(contested, 1)) == ["kai"]
  }
}

test "the 14 days start again when a consent ends, and only then" {
  hers = shelf(:member("ann"))
  adopted = Alteration { ..hers, adopter: "bo" }
  restarted = Alteration { ..hers, consent_ended_at: this_morning() }
  expect who_may_replace_shelf(adopted, restarted).has("bo")
  expect who_may_replace_shelf(adopted, hers) == []
  expect who_may_replace_shelf(adopted, Alteration { ..hers, consent_ended_at: Moment.epoch() })
    == []
  expect who_may_replace_shelf(hers, restarted) == []
  expect who_may_replace_shelf(restarted, hers) == []
}
