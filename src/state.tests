// These tests break each rule on purpose. The routes never do, so nothing else would notice if a
// rule were weakened or removed.
import ./records { Defect, Party }

// ## Rows

fn date(text: Str) -> Date { Date.parse(text) else panic("not a date") }

fn this_morning() -> Moment { time.parse("2027-03-01T09:00:00Z") else panic("not a time") }

fn spots(kind: Kind, count: records.Count, repair_cents: records.Cents) -> Defects {
  Map.of_pairs([(kind, Defect { count, repair_cents })])
}

fn floor() -> Fixture {
  Fixture {
    room: "hall",
    name: "Parquet",
    installed_on: date("2012-03-01"),
    life_years: 20,
    replacement_cents: 240_000,
    defects: Map.of_pairs([(:scratch, Defect { count: 3, repair_cents: 0 })]),
  }
}

fn floor_with(defects: Defects) -> Fixture { Fixture { ..floor(), defects } }

// The floor with two more scratches, as a starting record would have it.
fn more_scratched() -> Fixture {
  other_entries = floor().defects.map((kind, defect) => (kind, defect))
  Fixture { ..floor_with(spots(:scratch, 5, 0)), other_entries }
}

fn shelf(responsible: Party) -> Alteration {
  Alteration { room: "hall", name: "Shelf", approval: :approved, responsible }
}

fn new_shelf(member: Str) -> Alteration {
  Alteration { ..shelf(:member(member)), approval: :pending }
}

fn tenancy_of(member: Str) -> Tenancy {
  Tenancy {
    apartment: "flat",
    member,
    moved_in_on: date("2020-01-01"),
    created_on: date("2027-03-01"),
  }
}

// Ann says that there were five scratches, where her starting record has three.
fn five_scratches(answer: records.NoticeAnswer = :open) -> Notice {
  Notice { fixture: "floor", kind: :scratch, count: 5, note: "", answer }
}

fn bo_is_next() -> records.Incoming {
  records.Incoming { member: "bo", moves_in_on: date("2027-04-01") }
}

// Ines has reported these defects in the floor, and 7 euros for removing the shelf.
fn hall_report(found: Defects) -> RoomReport {
  RoomReport {
    findings: Map.of_pairs([("floor", found)]),
    removal_cents: Map.of_pairs([("shelf", 700)]),
  }
}

fn removal(assessed_cents: records.Cents) -> Charge {
  Charge { room: "hall", name: "Shelf", basis: :removal, assessed_cents }
}

fn damage(earlier: Defects, found: Defects, on: Str = "2027-03-01") -> Charge {
  split = pricing.split(floor(), earlier, found, date(on))
  Charge {
    room: "hall",
    name: "Parquet",
    basis: :damage(found, split),
    assessed_cents: split.charge_cents,
  }
}

fn new_scratch() -> Charge { damage(floor().defects, spots(:scratch, 4, 1_600)) }

fn answered(answer: records.Answer) -> Charge { Charge { ..removal(700), answer } }

fn decided(charge: Charge, cents: records.Cents, by: Str = "kai") -> Charge {
  Charge { ..charge, decision: records.Decision { by, cents, reason: "Fair." } }
}

// ## Edits

// Lets the flat to a member as the route would.
fn State.let_to(edit self, id: Str, take tenancy: Tenancy) {
  @tenancies.put(id, tenancy)
  @current_tenancies.put("flat", id)
  @starting_fixtures.put((id, "floor"), @fixtures.get(("flat", "floor")) else floor())
  if @alterations.get(("flat", "shelf")) is some(there) {
    @starting_alterations.put((id, "shelf"), there)
  }
}

// Records defects as the route would, while Ann lives there.
fn State.excuse(edit self, id: Str, fixture: Fixture) {
  @fixtures.put(("flat", id), fixture)
  @starting_fixtures.put(("anns", id), fixture)
}

fn State.put_notice(edit self, take notice: Notice) { @notices.put(("anns", "notice"), notice) }

fn State.change_move_out(edit self, change: fn(edit MoveOut)) {
  expect @move_outs.update("anns", change)
}

fn State.keep(edit self, defects: Defects) {
  @canceled_findings.put(("flat", "floor"), CanceledFindings { defects })
}

// Cancels Ann's move-out as the route would.
fn State.cancel(edit self) {
  @keep(spots(:scratch, 4, 1_600))
  @move_outs.remove("anns")
  @room_reports.remove(("anns", "hall"))
}

fn State.charge(edit self, id: Str, take charge: Charge) { @charges.put(("anns", id), charge) }

// Closes Ann's inspection as the route would.
fn State.close(edit self) {
  @charge("floor", new_scratch())
  @charge("shelf", removal(700))
  @change_move_out(it => it.closed_at = this_morning())
  for kind, defect in @room_reports.get(("anns", "hall"))?.findings.get("floor") else Map() {
    _ = @fixtures.update(("flat", "floor"), it => it.defects[kind] = defect)
  }
}

fn State.pass_on(edit self) {
  @current_tenancies.remove("flat")
  _ = @alterations.update(("flat", "shelf"), it => {
    it.responsible = if it.adopter is some(adopter) { :member(adopter) } else { :cooperative }
    it.adopter = none
  })

  if @move_outs.get("anns")?.incoming is some(incoming) {
    next = Tenancy { ..tenancy_of(incoming.member), moved_in_on: incoming.moves_in_on }
    @let_to("next", next)
  }
}

// Settles Ann's move-out as the route would.
fn State.settle(edit self) {
  @lines.put(("anns", "floor"), Line { status: :accepted, owed_cents: 100 })
  @lines.put(("anns", "shelf"), Line { status: :accepted, owed_cents: 700 })
  if not @handovers.has("anns") { @pass_on() }
  next_tenancy: Text? = if @tenancies.has("next") { "next" } else { none }
  @settlements.put("anns", Settlement { settled_at: this_morning(), repairs: [], next_tenancy })
}

fn State.settle_as_adopted(edit self) {
  @settle()
  @lines.put(("anns", "shelf"), Line { status: :adopted, owed_cents: 0 })
}

// ## States, in the order of a move-out

// Ann lives in the flat, Ines inspects, and Kai is on the committee.
fn cooperative() -> State {
  var state = State {}
  state.posts.put("ines", :inspector)
  state.posts.put("kai", :committee)
  state.apartments.put("flat", Apartment { address: "Lindenweg 4", rooms: ["hall"] })
  state.fixtures.put(("flat", "floor"), floor())
  state.tenancies.put("anns", tenancy_of("ann"))
  state.current_tenancies.put("flat", "anns")
  state.starting_fixtures.put(("anns", "floor"), floor())
  state.alterations.put(("flat", "shelf"), shelf(:member("ann")))
  state.starting_alterations.put(("anns", "shelf"), shelf(:member("ann")))
  state
}

// Nobody has lived in the flat yet.
fn vacant() -> State {
  var state = State { posts: cooperative().posts, apartments: cooperative().apartments }
  state.fixtures.put(("flat", "floor"), floor())
  state.alterations.put(("flat", "shelf"), shelf(:cooperative))
  state
}

fn ann_moves_in(on: Str) -> State {
  var state = cooperative()
  state.tenancies.put("anns", Tenancy { ..tenancy_of("ann"), moved_in_on: date(on) })
  state
}

fn with_notice(take state: State, answer: records.NoticeAnswer = :open) -> State {
  var given = state
  given.put_notice(five_scratches(answer))
  given
}

// One of the four scratches that Ines has found is new.
fn inspected() -> State {
  var state = cooperative()
  state.move_outs.put("anns", MoveOut { moves_out_on: date("2027-03-01"), inspectors: ["ines"] })
  state.room_reports.put(("anns", "hall"), hall_report(spots(:scratch, 4, 1_600)))
  state
}

// Before this move-out, one was canceled that had found two burns.
fn inspected_again() -> State {
  var state = inspected()
  state.keep(spots(:burn, 2, 900))
  state
}

fn closed() -> State {
  var state = inspected()
  state.close()
  state
}

fn closed_ago(time: Duration) -> State {
  var state = closed()
  state.change_move_out(it => it.closed_at = this_morning() - time)
  state
}

// Ann has accepted both of her charges.
fn agreed() -> State {
  var state = closed()
  state.charge("floor", Charge { ..new_scratch(), answer: :accepted })
  state.charge("shelf", answered(:accepted))
  state
}

// Bo is the incoming member, and someone has consented to taking over the shelf.
fn adopted_by(adopter: Str) -> State {
  var state = agreed()
  state.change_move_out(it => it.incoming = bo_is_next())
  state.alterations.put(("flat", "shelf"), Alteration { ..shelf(:member("ann")), adopter })
  state
}

// ## Asking the rules

// Returns the error that this user's edit would get on 2027-03-01, which names the first rule that
// it breaks.
fn refusal(user: Str, before: State, make_edit: fn(edit State)) -> Text? {
  var after = copy before
  make_edit(edit after)

  // An edit doesn't know its user, so the finder of the alteration "new" is noted for it.
  if after.alterations.has(("flat", "new")) { after.finders.put("new", user) }
  var tx = saved_state.fake_tx(user, this_morning(), if user == "office" { office_rank } else { 0 })
  saved_state.run_rules(before, after, edit tx)
  tx.broken_rule.map(broken => "{broken}")
}

fn breaks(rule: Str, user: Str, before: State, make_edit: fn(edit State)) -> Bool {
  refusal(user, before, make_edit) is some(text) and text.contains(rule)
}

// Returns who of everyone the rules would let make this edit.
fn who_may(before: State, make_edit: fn(edit State)) -> List<Text> {
  everyone: List<Text> = ["ann", "bo", "ines", "kai", "office"]
  everyone.filter(user => refusal(user, before, make_edit) is none)
}

fn who_may_put_on_record(before: State, defects: Defects) -> List<Text> {
  who_may(before, state => state.fixtures.put(("flat", "floor"), floor_with(defects)))
}

fn who_may_give_ann_a_shelf(before: State) -> List<Text> {
  who_may(before, state => state.alterations.put(("flat", "new"), new_shelf("ann")))
}

fn who_may_replace_shelf(was: Alteration, now: Alteration) -> List<Text> {
  var before = cooperative()
  before.alterations.put(("flat", "shelf"), was)
  who_may(before, state => state.alterations.put(("flat", "shelf"), now))
}

fn who_may_edit_move_out(before: State, change: fn(edit MoveOut)) -> List<Text> {
  who_may(before, state => state.change_move_out(change))
}

fn who_may_close_with(before: State, id: Str, charge: Charge) -> List<Text> {
  who_may(before, state => {
    state.close()
    state.charge(id, charge)
  })
}

// Returns who may replace a charge for Ann's shelf.
fn who_may_change(start: State, was: Charge, now: Charge) -> List<Text> {
  var before = copy start
  before.charges.put(("anns", "shelf"), was)
  who_may(before, state => state.charges.put(("anns", "shelf"), now))
}

// ## Tests

test "only the office gives out posts" {
  expect who_may(cooperative(), state => state.posts.put("ann", :committee)) == ["office"]
  expect who_may(cooperative(), state => state.posts.remove("kai")) == ["office"]
}

test "a duty passes only by consent" {
  key = ("flat", "shelf")
  expect who_may(cooperative(), state => state.alterations.put(key, shelf(:member("bo")))) == []
  expect who_may(cooperative(), state => state.alterations.put(key, shelf(:cooperative)))
    == ["office"]
  expect who_may(cooperative(), state => state.alterations.remove(key)) == ["ines"]
}

test "what's found before a move-in isn't the member's" {
  expect who_may_give_ann_a_shelf(ann_moves_in("2027-03-02")) == ["ann"]
  expect who_may_give_ann_a_shelf(ann_moves_in("2027-03-01")) == ["ann"]
  expect who_may_give_ann_a_shelf(ann_moves_in("2027-02-28")).has("ines")
}

fn who_may_give_the_cooperative_a_shelf(before: State, is_noted: Bool) -> List<Text> {
  who_may(before, state => {
    state.alterations.put(("flat", "new"), shelf(:cooperative))
    if is_noted {
      state.starting_alterations.put(("anns", "new"), shelf(:cooperative))
    }
  })
}

test "a new alteration is the resident's, or on their starting record" {
  allowed = who_may_give_the_cooperative_a_shelf(ann_moves_in("2027-03-01"), is_noted: true)
  expect allowed.has("ines") and not allowed.has("ann")
  expect who_may_give_the_cooperative_a_shelf(ann_moves_in("2027-03-01"), is_noted: false) == []
  expect who_may_give_the_cooperative_a_shelf(ann_moves_in("2027-02-28"), is_noted: true) == []

  expect who_may_give_the_cooperative_a_shelf(closed(), is_noted: false).has("ines")
  expect who_may_give_ann_a_shelf(closed()) == []
}

test "an alteration's finder is noted for good" {
  expect who_may(cooperative(), state => state.alterations.put(("flat", "bed"), new_shelf("ann")))
    == ["ann"]
  expect who_may(cooperative(), state => {
    state.alterations.put(("flat", "bed"), new_shelf("ann"))
    state.finders.put("bed", "ines")
  }) == ["ann", "ines"]

  var before = cooperative()
  before.finders.put("shelf", "ines")
  expect who_may(before, state => state.finders.remove("shelf")) == []
  expect who_may(before, state => state.finders.put("shelf", "kai")) == []
}

test "only the office approves, and for good" {
  (pending, approved) = (new_shelf("ann"), shelf(:member("ann")))
  expect who_may_replace_shelf(pending, approved) == ["office"]
  expect who_may_replace_shelf(pending, Alteration { ..pending, adopter: "bo" }) == []
  for changed in [
    pending,
    Alteration { ..approved, approval: :refused },
    Alteration { ..approved, name: "Kitchen" },
    Alteration { ..approved, room: "bath" },
  ] {
    expect who_may_replace_shelf(approved, changed) == []
  }

  for new in [approved, Alteration { ..pending, adopter: "bo" }] {
    expect who_may(cooperative(), state => state.alterations.put(("flat", "new"), new)) == []
  }
}

test "a duty passes to a member only after their own consent" {
  key = ("flat", "shelf")
  adopted = Alteration { ..shelf(:member("ann")), adopter: "bo" }
  var before = cooperative()
  expect who_may(before, state => state.alterations.put(key, adopted)) == ["bo"]
  expect who_may(before, state => state.alterations.put(("flat", "new"), new_shelf("bo"))) == []

  before.alterations.put(key, adopted)
  expect who_may(before, state => state.alterations.put(key, shelf(:member("kai")))) == []
}

// Returns each line that the office could settle the shelf with.
fn lines_allowed(charge: Charge, alteration: Alteration?) -> List<(Status, Int)> {
  var before = agreed(), allowed = List<(Status, Int)>()
  before.charge("shelf", charge)
  before.change_move_out(it => it.incoming = bo_is_next())
  before.alterations.remove(("flat", "shelf"))
  if alteration is some(there) { before.alterations.put(("flat", "shelf"), there) }
  for status in Status.all {
    for owed_cents in [0, 300, 700, 701] {
      refused = refusal("office", before, state => {
        state.settle()
        state.lines.put(("anns", "shelf"), Line { status, owed_cents })
      })

      if refused is none { allowed.push((status, owed_cents)) }
    }
  }

  allowed
}

test "a member owes just what was agreed" {
  (hers, accepted, contested) =
    (shelf(:member("ann")), answered(:accepted), answered(:contested("No.")))
  expect lines_allowed(removal(700), hers) == []
  expect lines_allowed(contested, hers) == []
  expect lines_allowed(accepted, hers) == [(:accepted, 700)]
  expect lines_allowed(decided(contested, 300), hers) == [(:decided, 300)]
  expect lines_allowed(decided(accepted, 300), hers) == [(:decided, 300)]
  expect lines_allowed(removal(0), hers) == [(:nothing_owed, 0)]

  for charge in [removal(700), accepted, decided(contested, 300)] {
    expect lines_allowed(charge, none) == [(:removed, 0)]
    expect lines_allowed(charge, shelf(:cooperative)) == [(:may_stay, 0)]
    expect lines_allowed(charge, Alteration { ..hers, adopter: "bo" }) == [(:adopted, 0)]
  }

  // No alteration has the floor's id, but that doesn't let her off.
  expect breaks("owes just what was agreed", "office", agreed(), state => {
    state.settle()
    state.lines.put(("anns", "floor"), Line { status: :removed, owed_cents: 0 })
  })
}

test "the office settles every charge at once" {
  expect who_may(agreed(), state => state.settle()) == ["office"]
  for id in ["floor", "shelf"] {
    expect breaks("settles every charge", "office", agreed(), state => {
      state.settle()
      state.lines.remove(("anns", id))
    })
  }

  expect breaks("settles every charge", "office", inspected(), state => {
    state.settle()
    state.lines.clear()
  })
}

test "a settlement never changes" {
  key = ("anns", "shelf")
  var before = agreed()
  line = Line { status: :accepted, owed_cents: 700 }
  expect who_may(before, state => state.lines.put(key, line)) == []

  before.settle()
  expect who_may(before, state => state.settlements.remove("anns")) == []
  expect who_may(before, state => state.lines.remove(key)) == []
  expect who_may_change(before, removal(700), answered(:accepted)) == []
  before.alterations.remove(("flat", "shelf"))
  expect who_may(before, state => state.lines.put(key, Line { status: :removed, owed_cents: 0 }))
    == []
}

test "a duty passes only to the member who moves in" {
  rule = "only to the member who moves in"
  expect who_may(adopted_by("bo"), state => state.settle_as_adopted()) == ["office"]
  expect breaks(rule, "office", adopted_by("kai"), state => state.settle_as_adopted())
  expect breaks(rule, "office", adopted_by("bo"), state => {
    state.alterations.put(("flat", "shelf"), shelf(:member("bo")))
  })
}

test "a settlement takes every duty off the departing member" {
  rule = "takes every duty off"
  expect breaks(rule, "office", agreed(), state => {
    state.settle()
    state.alterations.put(("flat", "shelf"), shelf(:member("ann")))
  })

  expect breaks(rule, "office", adopted_by("ann"), state => state.settle_as_adopted())

  // Ann paid nothing for the shelf because Bo took it over, so it can't fall to the cooperative.
  expect breaks(rule, "office", adopted_by("bo"), state => {
    state.settle_as_adopted()
    state.alterations.put(("flat", "shelf"), shelf(:cooperative))
    state.starting_alterations.put(("next", "shelf"), shelf(:cooperative))
  })
}

test "the incoming member moves in next" {
  rule = "the incoming member moves in next"
  his = Tenancy { ..tenancy_of("bo"), moved_in_on: bo_is_next().moves_in_on }
  for other in [
    Tenancy { ..his, member: "kai" },
    Tenancy { ..his, apartment: "loft" },
    Tenancy { ..his, moved_in_on: date("2027-03-01") },
  ] {
    expect breaks(rule, "office", adopted_by("bo"), state => {
      state.settle_as_adopted()
      state.tenancies.put("next", other)
    })
  }

  expect breaks(rule, "office", adopted_by("bo"), state => {
    state.settle_as_adopted()
    _ = state.settlements.update("anns", it => it.next_tenancy = none)
  })

  expect breaks(rule, "office", agreed(), state => {
    state.settle()
    _ = state.settlements.update("anns", it => it.next_tenancy = "anns")
  })
}

// Bo is to follow Ann, and hasn't adopted her shelf.
fn awaiting_bo(take state: State) -> State {
  var named = state
  named.change_move_out(it => it.incoming = bo_is_next())
  named
}

// Hands Ann's flat over as the route would.
fn State.hand_over(edit self) {
  if @alterations.get(("flat", "shelf")) is some(there) {
    @left_alterations.put(("anns", "shelf"), there)
  }

  @pass_on()
  @handovers.put("anns", Handover { next_tenancy: "next", repairs: [] })
}

fn handed_over(take state: State) -> State {
  var after = awaiting_bo(state)
  after.hand_over()
  after
}

test "the office hands over once, after the closing, to the incoming member" {
  expect who_may(awaiting_bo(closed()), state => state.hand_over()) == ["office"]
  expect who_may(awaiting_bo(inspected()), state => state.hand_over()) == []
  expect breaks("moves in next", "office", closed(), state => state.hand_over())
  expect breaks("hands over once", "office", awaiting_bo(agreed()), state => {
    state.hand_over()
    state.settle()
  })

  expect breaks("takes every duty off", "office", awaiting_bo(closed()), state => {
    state.hand_over()
    state.alterations.put(("flat", "shelf"), shelf(:member("ann")))
    state.starting_alterations.put(("next", "shelf"), shelf(:member("ann")))
  })

  expect who_may(handed_over(closed()), state => state.handovers.remove("anns")) == []
  expect who_may_edit_move_out(handed_over(closed()), it => it.incoming = none) == []
}

fn who_may_replace_left(
  was: Alteration,
  now: Alteration,
  in_flat: records.Approval = :may_stay,
) -> List<Text> {
  var before = handed_over(closed())
  before.left_alterations.put(("anns", "shelf"), was)
  before.alterations.put(("flat", "shelf"), Alteration { ..shelf(:cooperative), approval: in_flat })
  who_may(before, state => state.left_alterations.put(("anns", "shelf"), now))
}

test "a handover notes what's left, and then a removal can only be waived" {
  key = ("anns", "shelf")
  hers = shelf(:member("ann"))
  expect breaks("notes what's left", "office", awaiting_bo(closed()), state => {
    state.hand_over()
    state.left_alterations.remove(key)
  })

  expect who_may(closed(), state => state.left_alterations.put(key, hers)) == []
  expect who_may(handed_over(closed()), state => state.left_alterations.remove(key)) == []

  (adopted, kept) = (Alteration { ..hers, adopter: "bo" }, shelf(:cooperative))
  expect who_may_replace_left(hers, kept) == ["office"]
  expect who_may_replace_left(hers, kept, in_flat: :approved) == []
  for (was, now) in [
    (kept, hers),
    (adopted, hers),
    (adopted, Alteration { ..kept, adopter: "bo" }),
    (hers, Alteration { ..hers, consent_ended_at: this_morning() }),
  ] {
    expect who_may_replace_left(was, now) == []
  }
}

test "after a handover, a removal is owed and decided as it was left" {
  var before = handed_over(agreed())
  before.alterations.remove(("flat", "shelf"))
  expect who_may(before, state => state.settle()) == ["office"]
  expect breaks("owes just what was agreed", "office", before, state => {
    state.settle()
    state.lines.put(("anns", "shelf"), Line { status: :removed, owed_cents: 0 })
  })

  var start = handed_over(closed_ago(24h * 30))
  open = removal(700)
  expect who_may_change(start, open, decided(open, 1)) == ["kai"]
  _ = start.left_alterations.update(("anns", "shelf"), it => it.consent_ended_at = this_morning())
  expect who_may_change(start, open, decided(open, 1)) == []
}

fn is_refused_as_meddling(meddle: fn(edit State)) -> Bool {
  breaks("only fixes the amounts", "office", handed_over(agreed()), state => {
    state.settle()
    meddle(edit state)
  })
}

test "after a handover, a settlement only fixes the amounts" {
  expect is_refused_as_meddling(state => state.current_tenancies.remove("flat"))
  expect is_refused_as_meddling(state => state.fixtures.remove(("flat", "floor")))
  kept = Alteration { ..shelf(:cooperative), approval: :may_stay }
  expect is_refused_as_meddling(state => state.alterations.put(("flat", "shelf"), kept))
  opened = MoveOut { moves_out_on: date("2027-05-01") }
  expect is_refused_as_meddling(state => state.move_outs.put("next", opened))
  job = records.Removal { alteration: "shelf", room: "hall", name: "Shelf", estimate_cents: 700 }
  expect is_refused_as_meddling(state => {
    _ = state.settlements.update("anns", it => it.repairs.push(:remove(job)))
  })

  expect breaks("moves in next", "office", handed_over(agreed()), state => {
    state.settle()
    _ = state.settlements.update("anns", it => it.next_tenancy = none)
  })
}
