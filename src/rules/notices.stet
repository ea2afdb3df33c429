// The rules about a member's notices of damage that their starting record missed.
part of state

fn notice_rules(before: State, after: State, edit tx: Tx, role: Role, today: Date) {
  member_gives_notice = tx.keeps_rule(
    "only its member gives a tenancy's notices, in time",
    member_gives_notice(before, after, tx.user_id, today),
  )
  proved require member_gives_notice

  notice_adds_spots =
    tx.keeps_rule("a notice counts more spots than are known", notice_adds_spots(before, after))
  proved require notice_adds_spots

  inspector_answers = tx.keeps_rule(
    "an uninvolved inspector answers a notice, once",
    inspector_answers(before, after, tx.user_id, role),
  )
  proved require inspector_answers

  lists_answerers = lists_answerers(before, after, tx.user_id)
  tx.guard_rule("whoever answers a notice is on the list", lists_answerers)

  records_upheld_notices = records_upheld_notices(before, after)
  tx.guard_rule("an upheld notice is on both records", records_upheld_notices)

  closing_honors_notices = closing_honors_notices(before, after)
  tx.guard_rule("at the closing, a notice is rejected or excuses its spots", closing_honors_notices)

  noticed_fixtures_stay = noticed_fixtures_stay(before, after)
  tx.guard_rule("a fixture with an open notice isn't retired", noticed_fixtures_stay)

  if not tx.skips_proof {
    proved require if before.is_valid() { lists_answerers }
    proved require if before.is_valid() { records_upheld_notices }
    proved require if before.is_valid() { closing_honors_notices }
    proved require if before.is_valid() { noticed_fixtures_stay }
  }
}

// This doesn't call `Tenancy.notices_until`, or a mistake there would change the rule along with
// the route.
fn member_gives_notice(before: State, after: State, user: Str, today: Date) -> Bool {
  after.notices.all_changes(before.notices, ((id, _), was, now) => {
    (none, some(notice)) = (was, now) else return true
    tenancy = before.tenancies.get(id) else return false
    is_in_time = today.day_number() <= tenancy.moved_in_on.day_number() + 14
      or (tenancy.created_on is some(day) and today.day_number() <= day.day_number() + 14)

    tenancy.member == user
      and notice.answer == :open
      and is_in_time
      and after.move_outs.get(id)?.closed_at is none
      and before.starting_fixtures.has((id, notice.fixture))
      and after.fixtures.has((tenancy.apartment, notice.fixture))
  })
}

// Otherwise it would be taken, and even upheld, without excusing anything more.
fn notice_adds_spots(before: State, after: State) -> Bool {
  after.notices.all_changes(before.notices, ((tenancy, _), was, now) => {
    (none, some(notice)) = (was, now) else return true
    notice.count > spots_on(before.starting_fixtures.get((tenancy, notice.fixture)), notice.kind)
      and exceeds_open_notices(before, tenancy, notice)
  })
}

fn exceeds_open_notices(state: State, tenancy: Str, new: Notice) -> Bool {
  claim if state.open_counts_are_at_most(tenancy, new.fixture, new.kind, new.count - 1) { result }

  state.notices.all().under(tenancy).keys().all(key => {
    open = state.notices.get(key) else return true
    if open.answer != :open or open.fixture != new.fixture or open.kind != new.kind { return true }
    new.count > open.count
  })
}

pub spec fn State.open_counts_are_at_most(
  self,
  tenancy: Str,
  fixture: Str,
  kind: Kind,
  limit: Int,
) -> Bool {
  every id: Text {
    if @notices.row((tenancy, id)) is some(notice)
        and notice.answer == :open
        and notice.fixture == fixture
        and notice.kind == kind {
      notice.count <= limit
    }
  }
}

// A notice is never removed, and only its answer changes.
fn inspector_answers(before: State, after: State, user: Str, role: Role) -> Bool {
  after.notices.all_changes(before.notices, ((tenancy, _), was, now) => {
    first = was else return true
    second = now else return false
    is_signed = match second.answer {
      :open => false
      :upheld(by, _) | :rejected(by, _) => by == user
    }

    is_signed
      and first == Notice { ..second, answer: :open }
      and role == :inspector
      and not before.is_party(user, tenancy)
  })
}

// An answer shapes the charges too, so it counts as inspecting.
fn lists_answerers(before: State, after: State, user: Str) -> Bool {
  after.notices.all_changes(before.notices, ((tenancy, _), was, _) => {
    was is none or not before.move_outs.has(tenancy) or is_listed(after, tenancy, user)
  })
}

fn records_upheld_notices(before: State, after: State) -> Bool {
  after.notices.all_changes(before.notices, ((tenancy, _), _, now) => {
    notice = now else return true
    if notice.answer is not :upheld(_, _) { return true }
    apartment = before.tenancies.get(tenancy)?.apartment else return false
    spots_on(after.starting_fixtures.get((tenancy, notice.fixture)), notice.kind) >= notice.count
      and spots_on(after.fixtures.get((apartment, notice.fixture)), notice.kind) >= notice.count
  })
}

// A charge is priced against the starting record, so the member pays for none of these spots.
fn closing_honors_notices(before: State, after: State) -> Bool {
  after.move_outs.all_changes(before.move_outs, (id, was, now) => {
    if not is_closing(was, now) { return true }
    are_rejected_or_excused(before, id)
  })
}

fn are_rejected_or_excused(state: State, tenancy: Str) -> Bool {
  claim if state.honors_notices()
      and every id: Text { state.notices.row((tenancy, id))?.answer != :open } {
    result
  }

  state.notices.all().under(tenancy).keys().all(key => {
    notice = state.notices.get(key) else return true
    at_start = state.starting_fixtures.get((tenancy, notice.fixture))
    match notice.answer {
      :open => false
      :upheld(_, _) => spots_on(at_start, notice.kind) >= notice.count
      :rejected(_, _) => true
    }
  })
}

// Otherwise the notice couldn't be upheld.
fn noticed_fixtures_stay(before: State, after: State) -> Bool {
  after.fixtures.all_changes(before.fixtures, ((apartment, id), _, now) => {
    if now is not none { return true }
    tenancy = before.current_tenancies.get(apartment) else return true
    before.notices.all().under(tenancy).keys().all(key => {
      not (before.notices.get(key) is some(notice)
        and notice.fixture == id
        and notice.answer == :open)
    })
  })
}
