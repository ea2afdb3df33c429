// The helpers for the tests in rules/, which break each rule on purpose. The routes never do, so
// nothing else would notice if a rule were weakened or removed.
import ./records { Defect, Party }

// ## Rows

fn date(text: Str) -> Date { Date.parse(text) else panic("not a date") }

fn this_morning() -> Moment { time.parse("2027-03-01T09:00:00Z") else panic("not a time") }

fn spots(kind: Kind, count: records.Count, repair_cents: records.Cents) -> Defects {
  Map.of_pairs([(kind, Defect { count, repair_cents })])
}

fn floor() -> Fixture {
  Fixture {
    room: "hall",
    name: "Parquet",
    installed_on: date("2012-03-01"),
    life_years: 20,
    replacement_cents: 240_000,
    defects: Map.of_pairs([(:scratch, Defect { count: 3, repair_cents: 0 })]),
  }
}

fn floor_with(defects: Defects) -> Fixture { Fixture { ..floor(), defects } }

// The floor with two more scratches, as a starting record would have it.
fn more_scratched() -> Fixture {
  other_entries = floor().defects.map((kind, defect) => (kind, defect))
  Fixture { ..floor_with(spots(:scratch, 5, 0)), other_entries }
}

fn shelf(responsible: Party) -> Alteration {
  Alteration { room: "hall", name: "Shelf", approval: :approved, responsible }
}

fn new_shelf(member: Str) -> Alteration {
  Alteration { ..shelf(:member(member)), approval: :pending }
}

fn tenancy_of(member: Str) -> Tenancy {
  Tenancy {
    apartment: "flat",
    member,
    moved_in_on: date("2020-01-01"),
    created_on: date("2027-03-01"),
  }
}

// Ann says that there were five scratches, where her starting record has three.
fn five_scratches(answer: records.NoticeAnswer = :open) -> Notice {
  Notice { fixture: "floor", kind: :scratch, count: 5, note: "", answer }
}

fn bo_is_next() -> records.Incoming {
  records.Incoming { member: "bo", moves_in_on: date("2027-04-01") }
}

// Ines has reported these defects in the floor, and 7 euros for removing the shelf.
fn hall_report(found: Defects) -> RoomReport {
  RoomReport {
    findings: Map.of_pairs([("floor", found)]),
    removal_cents: Map.of_pairs([("shelf", 700)]),
  }
}

fn removal(assessed_cents: records.Cents) -> Charge {
  Charge { room: "hall", name: "Shelf", basis: :removal, assessed_cents }
}

fn damage(earlier: Defects, found: Defects, on: Str = "2027-03-01") -> Charge {
  split = pricing.split(floor(), earlier, found, date(on))
  Charge {
    room: "hall",
    name: "Parquet",
    basis: :damage(found, split),
    assessed_cents: split.charge_cents,
  }
}

fn new_scratch() -> Charge { damage(floor().defects, spots(:scratch, 4, 1_600)) }

fn answered(answer: records.Answer) -> Charge { Charge { ..removal(700), answer } }

fn decided(charge: Charge, cents: records.Cents, by: Str = "kai") -> Charge {
  Charge { ..charge, decision: records.Decision { by, cents, reason: "Fair." } }
}

// ## Edits

// Lets the flat to a member as the route would.
fn State.let_to(edit self, id: Str, take tenancy: Tenancy) {
  @tenancies.put(id, tenancy)
  @current_tenancies.put("flat", id)
  @starting_fixtures.put((id, "floor"), @fixtures.get(("flat", "floor")) else floor())
  if @alterations.get(("flat", "shelf")) is some(there) {
    @starting_alterations.put((id, "shelf"), there)
  }
}

// Records defects as the route would, while Ann lives there.
fn State.excuse(edit self, id: Str, fixture: Fixture) {
  @fixtures.put(("flat", id), fixture)
  @starting_fixtures.put(("anns", id), fixture)
}

fn State.put_notice(edit self, take notice: Notice) { @notices.put(("anns", "notice"), notice) }

fn State.change_move_out(edit self, change: fn(edit MoveOut)) {
  expect @move_outs.update("anns", change)
}

fn State.keep(edit self, defects: Defects) {
  @canceled_findings.put(("flat", "floor"), CanceledFindings { defects })
}

// Cancels Ann's move-out as the route would.
fn State.cancel(edit self) {
  @keep(spots(:scratch, 4, 1_600))
  @move_outs.remove("anns")
  @room_reports.remove(("anns", "hall"))
}

fn State.charge(edit self, id: Str, take charge: Charge) { @charges.put(("anns", id), charge) }

// Closes Ann's inspection as the route would.
fn State.close(edit self) {
  @charge("floor", new_scratch())
  @charge("shelf", removal(700))
  @change_move_out(it => it.closed_at = this_morning())
  for kind, defect in @room_reports.get(("anns", "hall"))?.findings.get("floor") else Map() {
    _ = @fixtures.update(("flat", "floor"), it => it.defects[kind] = defect)
  }
}

fn State.pass_on(edit self) {
  @current_tenancies.remove("flat")
  _ = @alterations.update(("flat", "shelf"), it => {
    it.responsible = if it.adopter is some(adopter) { :member(adopter) } else { :cooperative }
    it.adopter = none
  })

  if @move_outs.get("anns")?.incoming is some(incoming) {
    next = Tenancy { ..tenancy_of(incoming.member), moved_in_on: incoming.moves_in_on }
    @let_to("next", next)
  }
}

// Settles Ann's move-out as the route would.
fn State.settle(edit self) {
  @lines.put(("anns", "floor"), Line { status: :accepted, owed_cents: 100 })
  @lines.put(("anns", "shelf"), Line { status: :accepted, owed_cents: 700 })
  if not @handovers.has("anns") { @pass_on() }
  next_tenancy: Text? = if @tenancies.has("next") { "next" } else { none }
  @settlements.put("anns", Settlement { settled_at: this_morning(), repairs: [], next_tenancy })
}

fn State.settle_as_adopted(edit self) {
  @settle()
  @lines.put(("anns", "shelf"), Line { status: :adopted, owed_cents: 0 })
}

// ## States, in the order of a move-out

// Ann lives in the flat, Ines inspects, and Kai is on the committee.
fn cooperative() -> State {
  var state = State {}
  state.posts.put("ines", :inspector)
  state.posts.put("kai", :committee)
  state.apartments.put("flat", Apartment { address: "Lindenweg 4", rooms: ["hall"] })
  state.fixtures.put(("flat", "floor"), floor())
  state.tenancies.put("anns", tenancy_of("ann"))
  state.current_tenancies.put("flat", "anns")
  state.starting_fixtures.put(("anns", "floor"), floor())
  state.alterations.put(("flat", "shelf"), shelf(:member("ann")))
  state.starting_alterations.put(("anns", "shelf"), shelf(:member("ann")))
  state
}

// Nobody has lived in the flat yet.
fn vacant() -> State {
  var state = State { posts: cooperative().posts, apartments: cooperative().apartments }
  state.fixtures.put(("flat", "floor"), floor())
  state.alterations.put(("flat", "shelf"), shelf(:cooperative))
  state
}

fn ann_moves_in(on: Str) -> State {
  var state = cooperative()
  state.tenancies.put("anns", Tenancy { ..tenancy_of("ann"), moved_in_on: date(on) })
  state
}

fn with_notice(take state: State, answer: records.NoticeAnswer = :open) -> State {
  var given = state
  given.put_notice(five_scratches(answer))
  given
}

// One of the four scratches that Ines has found is new.
fn inspected() -> State {
  var state = cooperative()
  state.move_outs.put("anns", MoveOut { moves_out_on: date("2027-03-01"), inspectors: ["ines"] })
  state.room_reports.put(("anns", "hall"), hall_report(spots(:scratch, 4, 1_600)))
  state
}

// Before this move-out, one was canceled that had found two burns.
fn inspected_again() -> State {
  var state = inspected()
  state.keep(spots(:burn, 2, 900))
  state
}

fn closed() -> State {
  var state = inspected()
  state.close()
  state
}

fn closed_ago(time: Duration) -> State {
  var state = closed()
  state.change_move_out(it => it.closed_at = this_morning() - time)
  state
}

// Ann has accepted both of her charges.
fn agreed() -> State {
  var state = closed()
  state.charge("floor", Charge { ..new_scratch(), answer: :accepted })
  state.charge("shelf", answered(:accepted))
  state
}

// Bo is the incoming member, and someone has consented to taking over the shelf.
fn adopted_by(adopter: Str) -> State {
  var state = agreed()
  state.change_move_out(it => it.incoming = bo_is_next())
  state.alterations.put(("flat", "shelf"), Alteration { ..shelf(:member("ann")), adopter })
  state
}

// ## Asking the rules

// Returns the error that this user's edit would get on 2027-03-01, which names the first rule that
// it breaks.
fn refusal(user: Str, before: State, make_edit: fn(edit State)) -> Text? {
  var after = copy before
  make_edit(edit after)

  // An edit doesn't know its user, so the finder of the alteration "new" is noted for it.
  if after.alterations.has(("flat", "new")) { after.finders.put("new", user) }
  var tx = saved_state.fake_tx(user, this_morning(), if user == "office" { office_rank } else { 0 })
  saved_state.run_rules(before, after, edit tx)
  tx.broken_rule.map(broken => "{broken}")
}

fn breaks(rule: Str, user: Str, before: State, make_edit: fn(edit State)) -> Bool {
  refusal(user, before, make_edit) is some(text) and text.contains(rule)
}

// Returns who of everyone the rules would let make this edit.
fn who_may(before: State, make_edit: fn(edit State)) -> List<Text> {
  everyone: List<Text> = ["ann", "bo", "ines", "kai", "office"]
  everyone.filter(user => refusal(user, before, make_edit) is none)
}

fn who_may_put_on_record(before: State, defects: Defects) -> List<Text> {
  who_may(before, state => state.fixtures.put(("flat", "floor"), floor_with(defects)))
}

fn who_may_give_ann_a_shelf(before: State) -> List<Text> {
  who_may(before, state => state.alterations.put(("flat", "new"), new_shelf("ann")))
}

fn who_may_replace_shelf(was: Alteration, now: Alteration) -> List<Text> {
  var before = cooperative()
  before.alterations.put(("flat", "shelf"), was)
  who_may(before, state => state.alterations.put(("flat", "shelf"), now))
}

fn who_may_edit_move_out(before: State, change: fn(edit MoveOut)) -> List<Text> {
  who_may(before, state => state.change_move_out(change))
}

fn who_may_close_with(before: State, id: Str, charge: Charge) -> List<Text> {
  who_may(before, state => {
    state.close()
    state.charge(id, charge)
  })
}

// Returns who may replace a charge for Ann's shelf.
fn who_may_change(start: State, was: Charge, now: Charge) -> List<Text> {
  var before = copy start
  before.charges.put(("anns", "shelf"), was)
  who_may(before, state => state.charges.put(("anns", "shelf"), now))
}

// ## The rule that isn't in rules/

test "only the office gives out posts" {
  expect who_may(cooperative(), state => state.posts.put("ann", :committee)) == ["office"]
  expect who_may(cooperative(), state => state.posts.remove("kai")) == ["office"]
}
