// The rules about an apartment's record, and who keeps it.
part of state

fn record_rules(before: State, after: State, edit tx: Tx, role: Role) {
  rooms_stay = tx.keeps_rule("an apartment keeps its rooms", rooms_stay(before, after))
  proved require rooms_stay

  defects_stay =
    tx.keeps_rule("a defect stays until it's repaired", defects_stay(before, after, role))
  proved require defects_stay

  keeps_findings =
    tx.keeps_rule("a closing puts its findings on record", keeps_findings(before, after))
  proved require keeps_findings

  records_impartially = records_impartially(before, after, tx.user_id, role)
  tx.guard_rule("nobody keeps the record of their own home", records_impartially)

  if not tx.skips_proof {
    proved require if before.is_valid() { records_impartially }
  }
}

fn rooms_stay(before: State, after: State) -> Bool {
  after.apartments.all_changes(before.apartments, (_, was, now) => {
    was is none or was?.rooms == now?.rooms
  })
}

// The routes use `Fixture.spots`. The rules count for themselves, so as not to share its mistakes.
fn spots_on(fixture: Fixture?, kind: Kind) -> Int {
  there = fixture else return 0
  there.defects.get(kind)?.count else 0
}

// Inspectors also record defects and close inspections, so their role alone doesn't make a loss a
// repair. A repair strikes one kind from the fixture, and leaves the rest and all move-outs alone.
fn defects_stay(before: State, after: State, role: Role) -> Bool {
  after.fixtures.all_changes(before.fixtures, (_, was, now) => {
    if now is none { return role == :office }
    if Kind.all.all(kind => spots_on(now, kind) >= spots_on(was, kind)) { return true }

    role == :inspector
      and Kind.all.count(kind => spots_on(now, kind) != spots_on(was, kind)) == 1
      and Kind.all.all(
        kind => spots_on(now, kind) == spots_on(was, kind) or spots_on(now, kind) == 0
      )
      and after.move_outs.all_changes(before.move_outs, (_, _, _) => false)
  })
}

// So they reach the next member's starting record, whoever pays for them.
fn keeps_findings(before: State, after: State) -> Bool {
  after.move_outs.all_changes(before.move_outs, (id, was, now) => {
    if not is_closing(was, now) { return true }
    apartment = before.tenancies.get(id)?.apartment else return false
    before.room_reports.keys_in(:under(id)).all(key => {
      report = before.room_reports.get(key) else return true
      has_on_record(after, apartment, report)
    })
  })
}

fn has_on_record(state: State, apartment: Str, report: RoomReport) -> Bool {
  claim if every id, found in report.findings { state.shows(apartment, id, found) } { result }

  report.findings.all((id, found) => {
    on_record = state.fixtures.get((apartment, id))
    found.all((kind, defect) => spots_on(on_record, kind) >= defect.count)
  })
}

pub spec fn State.shows(self, apartment: Str, id: Str, found: Defects) -> Bool {
  every kind, defect in found {
    spots_on(@fixtures.row((apartment, id)), kind) >= defect.count
  }
}

// The office only installs, corrects and retires fixtures. All else that changes an apartment's
// record or a starting record is an inspector's, and so is striking an alteration.
fn records_impartially(before: State, after: State, user: Str, role: Role) -> Bool {
  of_fixtures = after.fixtures.all_changes(before.fixtures, ((apartment, _), was, now) => {
    if was is none or now is none or is_correction(was, now) {
      role == :office
    } else {
      may_inspect(before, apartment, user, role)
    }
  })

  of_alterations = after.alterations.all_changes(before.alterations, ((apartment, _), _, now) => {
    now is not none or may_inspect(before, apartment, user, role)
  })

  of_starts = after.starting_fixtures.all_changes(before.starting_fixtures, ((id, _), was, now) => {
    ((was is none or is_correction(was, now)) and role == :office)
      or (role == :inspector and not before.is_party(user, id))
  })

  of_fixtures and of_alterations and of_starts
}

fn may_inspect(state: State, apartment: Str, user: Str, role: Role) -> Bool {
  role == :inspector
    and not (state.current_tenancies.get(apartment) is some(id) and state.is_party(user, id))
}
