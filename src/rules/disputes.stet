// The rules about who answers a charge, and who decides it when.
part of state

fn dispute_rules(before: State, after: State, edit tx: Tx, role: Role) {
  member_answers = tx.keeps_rule(
    "only the departing member answers a charge",
    member_answers(before, after, tx.user_id),
  )
  proved require member_answers

  committee_decides = tx.keeps_rule(
    "a committee member decides a charge, once",
    committee_decides(before, after, tx.user_id, role),
  )
  proved require committee_decides

  judge_is_uninvolved = tx.keeps_rule(
    "nobody decides a charge that they're involved in",
    judge_is_uninvolved(before, after, tx.user_id),
  )
  proved require judge_is_uninvolved

  member_is_heard =
    tx.keeps_rule("a member has 14 days to answer", member_is_heard(before, after, tx.now))
  proved require member_is_heard

  notes_ended_consents = tx.keeps_rule(
    "the 14 days start again when a consent ends",
    notes_ended_consents(before, after, tx.now),
  )
  proved require notes_ended_consents
}

// A member can't take an acceptance back, or answer after a decision.
fn member_answers(before: State, after: State, user: Str) -> Bool {
  after.charges.all_changes(before.charges, ((tenancy, _), was, now) => {
    answer = was?.answer else :unanswered
    if answer == (now?.answer else :unanswered) { return true }
    before.tenancies.get(tenancy)?.member == user and answer != :accepted and was?.decision is none
  })
}

fn committee_decides(before: State, after: State, user: Str, role: Role) -> Bool {
  after.charges.all_changes(before.charges, (_, was, now) => {
    if was?.decision == now?.decision { return true }
    was is some(charge)
      and charge.decision is none
      and now?.decision?.by == user
      and role == :committee
  })
}

// This has every bar on who may decide. It's a rule of its own because no proof is found for the
// closing when it's part of `committee_decides`.
fn judge_is_uninvolved(before: State, after: State, user: Str) -> Bool {
  after.charges.all_changes(before.charges, ((tenancy, id), was, now) => {
    was?.decision == now?.decision or not is_involved(before, user, tenancy, id)
  })
}

// Whether someone has a stake in a charge, or had a hand in it.
fn is_involved(state: State, user: Str, tenancy: Str, charge: Str) -> Bool {
  state.is_party(user, tenancy)
    or state.rents_later(user, tenancy)
    or state.has_inspected(user, tenancy)
    or state.finders.get(charge) == user
    or state.has_rejected_notice(user, tenancy, charge)
}

// This doesn't call standing.stet, or a mistake there would change the rule along with the routes.
fn member_is_heard(before: State, after: State, time: Moment) -> Bool {
  after.charges.all_changes(before.charges, ((tenancy, id), was, now) => {
    if was?.decision == now?.decision { return true }
    was is some(charge) and before.has_heard(tenancy, id, charge, time)
  })
}

pub fn State.has_heard(self, tenancy: Str, id: Str, charge: Charge, time: Moment) -> Bool {
  closed_at = @move_outs.get(tenancy)?.closed_at else return false
  if charge.answer != :unanswered { return true }
  if time < closed_at + 24h * 14 { return false }
  if charge.basis != :removal { return true }

  // A removal only stands against the member while it's theirs and isn't adopted.
  apartment = @tenancies.get(tenancy)?.apartment else return false
  alteration = alteration_for(self, tenancy, apartment, id) else return false
  alteration.responsible != :cooperative
    and alteration.adopter is none
    and not (alteration.consent_ended_at is some(ended_at) and time < ended_at + 24h * 14)
}

// Only the end of a consent changes that time. It has to, if the duty stays with another member.
fn notes_ended_consents(before: State, after: State, time: Moment) -> Bool {
  after.alterations.all_changes(before.alterations, (_, was, now) => {
    second = now else return true
    is_unchanged = second.consent_ended_at == was?.consent_ended_at
    (some(adopter), none) = (was?.adopter, second.adopter) else return is_unchanged
    stands_again = second.responsible is :member(member) and member != adopter
    second.consent_ended_at == time or (is_unchanged and not stands_again)
  })
}
