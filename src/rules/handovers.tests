// Breaks each rule of handovers.stet on purpose, with the helpers in src/state.tests.

// Bo is to follow Ann, and hasn't adopted her shelf.
fn with_bo_next(take state: State) -> State {
  var named = state
  named.change_move_out(it => it.incoming = bo_is_next())
  named
}

// Hands Ann's flat over as the route would.
fn State.hand_over(edit self) {
  if @alterations.get(("flat", "shelf")) is some(there) {
    @left_alterations.put(("anns", "shelf"), there)
  }

  @pass_on()
  @handovers.put("anns", Handover { next_tenancy: "next", repairs: [] })
}

fn handed_over(take state: State) -> State {
  var after = with_bo_next(state)
  after.hand_over()
  after
}

fn who_may_replace_left(
  was: Alteration,
  now: Alteration,
  in_flat: records.Approval = :may_stay,
) -> List<Text> {
  var before = handed_over(closed())
  before.left_alterations.put(("anns", "shelf"), was)
  before.alterations.put(("flat", "shelf"), Alteration { ..shelf(:cooperative), approval: in_flat })
  who_may(before, state => state.left_alterations.put(("anns", "shelf"), now))
}

fn is_refused_as_meddling(meddle: fn(edit State)) -> Bool {
  breaks("only fixes the amounts", "office", handed_over(agreed()), state => {
    state.settle()
    meddle(edit state)
  })
}

test "the office hands over once, after the closing, to the incoming member" {
  expect who_may(with_bo_next(closed()), state => state.hand_over()) == ["office"]
  expect who_may(with_bo_next(inspected()), state => state.hand_over()) == []
  expect breaks("moves in next", "office", closed(), state => state.hand_over())
  expect breaks("hands over once", "office", with_bo_next(agreed()), state => {
    state.hand_over()
    state.settle()
  })

  expect breaks("takes every duty off", "office", with_bo_next(closed()), state => {
    state.hand_over()
    state.alterations.put(("flat", "shelf"), shelf(:member("ann")))
    state.starting_alterations.put(("next", "shelf"), shelf(:member("ann")))
  })

  expect who_may(handed_over(closed()), state => state.handovers.remove("anns")) == []
  expect who_may_edit_move_out(handed_over(closed()), it => it.incoming = none) == []
}

test "a handover notes what's left, and then a removal can only be waived" {
  key = ("anns", "shelf")
  hers = shelf(:member("ann"))
  expect breaks("notes what's left", "office", with_bo_next(closed()), state => {
    state.hand_over()
    state.left_alterations.remove(key)
  })

  expect who_may(closed(), state => state.left_alterations.put(key, hers)) == []
  expect who_may(handed_over(closed()), state => state.left_alterations.remove(key)) == []

  (adopted, kept) = (Alteration { ..hers, adopter: "bo" }, shelf(:cooperative))
  expect who_may_replace_left(hers, kept) == ["office"]
  expect who_may_replace_left(hers, kept, in_flat: :approved) == []
  for (was, now) in [
    (kept, hers),
    (adopted, hers),
    (adopted, Alteration { ..kept, adopter: "bo" }),
    (hers, Alteration { ..hers, consent_ended_at: this_morning() }),
  ] {
    expect who_may_replace_left(was, now) == []
  }
}

test "after a handover, a removal is owed and decided as it was left" {
  var before = handed_over(agreed())
  before.alterations.remove(("flat", "shelf"))
  expect who_may(before, state => state.settle()) == ["office"]
  expect breaks("owes just what was agreed", "office", before, state => {
    state.settle()
    state.lines.put(("anns", "shelf"), Line { status: :removed, owed_cents: 0 })
  })

  var start = handed_over(closed_ago(24h * 30))
  open = removal(700)
  expect who_may_change(start, open, decided(open, 1)) == ["kai"]
  _ = start.left_alterations.update(("anns", "shelf"), it => it.consent_ended_at = this_morning())
  expect who_may_change(start, open, decided(open, 1)) == []
}

test "after a handover, a settlement only fixes the amounts" {
  expect is_refused_as_meddling(state => state.current_tenancies.remove("flat"))
  expect is_refused_as_meddling(state => state.fixtures.remove(("flat", "floor")))
  kept = Alteration { ..shelf(:cooperative), approval: :may_stay }
  expect is_refused_as_meddling(state => state.alterations.put(("flat", "shelf"), kept))
  opened = MoveOut { moves_out_on: date("2027-05-01") }
  expect is_refused_as_meddling(state => state.move_outs.put("next", opened))
  job = records.Removal { alteration: "shelf", room: "hall", name: "Shelf", estimate_cents: 700 }
  expect is_refused_as_meddling(state => {
    _ = state.settlements.update("anns", it => it.repairs.push(:remove(job)))
  })

  expect breaks("moves in next", "office", handed_over(agreed()), state => {
    state.settle()
    _ = state.settlements.update("anns", it => it.next_tenancy = none)
  })
}
