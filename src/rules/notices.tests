// Breaks each rule of notices.stet on purpose, with the helpers in src/state.tests.

fn who_may_put_notice(before: State, notice: Notice) -> List<Text> {
  who_may(before, state => state.put_notice(notice))
}

test "only its member gives a tenancy's notices, in time" {
  for (moved_in_on, created_on, is_in_time) in [
    ("2027-02-15", "2027-01-01", true),
    ("2027-02-14", "2027-01-01", false),
    ("2020-01-01", "2027-02-15", true),
    ("2020-01-01", "2027-02-14", false),
    ("2027-02-15", "not saved", true),
    ("2027-02-14", "not saved", false),
  ] {
    var before = ann_moves_in(moved_in_on)
    _ = before.tenancies.update("anns", it => it.created_on = Date.parse(created_on))
    expect who_may_put_notice(before, five_scratches()).has("ann") == is_in_time
  }

  expect who_may_put_notice(inspected(), five_scratches()) == ["ann"]
  expect who_may_put_notice(closed(), five_scratches()) == []
  expect who_may_put_notice(cooperative(), five_scratches(:rejected("ann", "No."))) == []

  var before = cooperative()
  before.fixtures.put(("flat", "door"), floor())
  before.starting_fixtures.put(("anns", "retired"), floor())
  for fixture in ["door", "retired"] {
    expect who_may_put_notice(before, Notice { ..five_scratches(), fixture }) == []
  }
}

test "a notice counts more spots than are known" {
  for (count, is_allowed) in [(1, false), (3, false), (4, true)] {
    notice = Notice { ..five_scratches(), count }
    expect who_may_put_notice(cooperative(), notice).has("ann") == is_allowed
  }

  for (tenancy, other, is_allowed) in [
    ("anns", five_scratches(), false),
    ("anns", Notice { ..five_scratches(), count: 6 }, false),
    ("anns", Notice { ..five_scratches(), count: 4 }, true),
    ("anns", Notice { ..five_scratches(), kind: :burn }, true),
    ("anns", Notice { ..five_scratches(), fixture: "door" }, true),
    ("anns", five_scratches(:rejected("ines", "No.")), true),
    ("bos", five_scratches(), true),
  ] {
    var before = cooperative()
    before.notices.put((tenancy, "earlier"), other)
    expect who_may_put_notice(before, five_scratches()).has("ann") == is_allowed
  }
}

test "an uninvolved inspector answers a notice, once, and is then on the list" {
  var before = with_notice(inspected())
  for member in ["ann", "bo", "kai"] { before.posts.put(member, :inspector) }
  before.change_move_out(it => {
    it.incoming = bo_is_next()
    it.inspectors = ["ann", "bo", "ines", "office"]
  })

  rejected = five_scratches(:rejected("ines", "No."))
  expect who_may_put_notice(before, rejected) == ["ines"]
  for by in ["ann", "bo", "kai", "office"] {
    expect who_may_put_notice(before, five_scratches(:rejected(by, "No."))) == []
  }

  expect who_may_put_notice(before, Notice { ..rejected, count: 4 }) == []
  expect who_may(before, state => state.notices.remove(("anns", "notice"))) == []

  before.put_notice(rejected)
  expect who_may_put_notice(before, five_scratches()) == []
  expect who_may_put_notice(before, five_scratches(:rejected("ines", "Never."))) == []
}

test "an upheld notice is on both records" {
  (before, upheld) = (with_notice(cooperative()), five_scratches(:upheld("ines", 0)))
  expect breaks("an upheld notice is on both", "ines", before, state => state.put_notice(upheld))
  expect who_may(before, state => {
    state.put_notice(upheld)
    state.excuse("floor", more_scratched())
  }) == ["ines"]

  var repaired = copy before
  repaired.starting_fixtures.put(("anns", "floor"), more_scratched())
  expect who_may_put_notice(repaired, upheld) == []
}

test "at the closing, a notice is rejected or excuses its spots" {
  rule = "rejected or excuses its spots"
  expect breaks(rule, "ines", with_notice(inspected()), state => state.close())
  expect breaks(rule, "ines", with_notice(inspected(), :upheld("ines", 0)), state => state.close())
  expect who_may(with_notice(inspected(), :rejected("ines", "No.")), state => state.close())
    == ["ines"]
}

test "a fixture with an open notice isn't retired" {
  key = ("flat", "floor")
  expect who_may(with_notice(cooperative()), state => state.fixtures.remove(key)) == []
  answered_already = with_notice(cooperative(), :rejected("ines", "No."))
  expect who_may(answered_already, state => state.fixtures.remove(key)) == ["office"]
}
