// The rules that take a canceled move-out's findings to the apartment's record, and so to the next
// member's starting record.
part of state

fn cancellation_rules(before: State, after: State, edit tx: Tx, role: Role) {
  cancellation_keeps_findings =
    tx.keeps_rule("a cancellation keeps its findings", cancellation_keeps_findings(before, after))
  proved require cancellation_keeps_findings

  canceled_findings_stay = tx.keeps_rule(
    "a canceled finding waits until it's repaired",
    canceled_findings_stay(before, after, role),
  )
  proved require canceled_findings_stay

  closing_records_canceled_findings = tx.keeps_rule(
    "a closing puts the canceled findings on record",
    closing_records_canceled_findings(before, after),
  )
  proved require closing_records_canceled_findings

  strikes_impartially = strikes_impartially(before, after, tx.user_id, role)
  tx.guard_rule("nobody strikes a canceled finding in their own home", strikes_impartially)

  if not tx.skips_proof {
    proved require if before.is_valid() { strikes_impartially }
  }
}

fn spots_in(kept: CanceledFindings?, kind: Kind) -> Int {
  there = kept else return 0
  there.defects.get(kind)?.count else 0
}

fn cancellation_keeps_findings(before: State, after: State) -> Bool {
  after.room_reports.all_changes(before.room_reports, ((tenancy, _), was, now) => {
    (some(dropped), none) = (was, now) else return true
    apartment = before.tenancies.get(tenancy)?.apartment else return false
    dropped.findings.all((id, found) => {
      kept = after.canceled_findings.get((apartment, id))
      found.all((kind, defect) => spots_in(kept, kind) >= defect.count)
    })
  })
}

// A spot only leaves for the apartment's record, with its fixture, or by a repair. As in
// `defects_stay`, a repair strikes one kind and leaves all move-outs alone.
fn canceled_findings_stay(before: State, after: State, role: Role) -> Bool {
  after.canceled_findings.all_changes(before.canceled_findings, (key, was, now) => {
    on_record = after.fixtures.get(key)
    if on_record is none { return true }
    if Kind.all.all(
      kind => spots_in(was, kind) <= max(spots_in(now, kind), spots_on(on_record, kind))
    ) {
      return true
    }

    role == :inspector
      and Kind.all.count(kind => spots_in(now, kind) != spots_in(was, kind)) == 1
      and Kind.all.all(
        kind => spots_in(now, kind) == spots_in(was, kind) or spots_in(now, kind) == 0
      )
      and after.move_outs.all_changes(before.move_outs, (_, _, _) => false)
  })
}

// A closing is no repair, so by the rule above they can only have gone on the record.
fn closing_records_canceled_findings(before: State, after: State) -> Bool {
  after.move_outs.all_changes(before.move_outs, (id, was, now) => {
    if not is_closing(was, now) { return true }
    apartment = before.tenancies.get(id)?.apartment else return false
    after.canceled_findings.count_under(apartment) == 0
  })
}

// The office cancels move-outs and retires fixtures. Any other change to these is an inspector's.
fn strikes_impartially(before: State, after: State, user: Str, role: Role) -> Bool {
  after.canceled_findings.all_changes(before.canceled_findings, ((apartment, _), _, _) => {
    role == :office or may_inspect(before, apartment, user, role)
  })
}
