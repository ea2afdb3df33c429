// The rules about who has to remove an alteration.
part of state

fn duty_rules(before: State, after: State, edit tx: Tx, role: Role, today: Date) {
  duty_is_agreed =
    tx.keeps_rule("a duty passes only by consent", duty_is_agreed(before, after, role))
  proved require duty_is_agreed

  spares_newcomers = tx.keeps_rule(
    "what's found before a move-in isn't the member's",
    spares_newcomers(before, after, tx.user_id, today),
  )
  proved require spares_newcomers

  notes_early_alterations = tx.keeps_rule(
    "a new alteration is the resident's, or on their starting record",
    notes_early_alterations(before, after, tx.user_id, today),
  )
  proved require notes_early_alterations

  notes_finders = tx.keeps_rule(
    "an alteration's finder is noted for good",
    notes_finders(before, after, tx.user_id),
  )
  proved require notes_finders

  approval_stays =
    tx.keeps_rule("only the office approves, and for good", approval_stays(before, after, role))
  proved require approval_stays

  consent_is_own =
    tx.keeps_rule("nobody consents for someone else", consent_is_own(before, after, tx.user_id))
  proved require consent_is_own

  adopter_moves_in = adopter_moves_in(before, after)
  tx.guard_rule("a duty passes only to the member who moves in", adopter_moves_in)

  leaver_is_released = leaver_is_released(before, after)
  tx.guard_rule(
    "a handover or a settlement takes every duty off the departing member",
    leaver_is_released,
  )

  if not tx.skips_proof {
    proved require if before.is_valid() { adopter_moves_in }
    proved require if before.is_valid() { leaver_is_released }
  }
}

// An alteration's row names one party, so it has exactly one for as long as the row is there.
// The office consents for the cooperative, and a member by becoming the row's adopter.
fn duty_is_agreed(before: State, after: State, role: Role) -> Bool {
  after.alterations.all_changes(before.alterations, ((apartment, _), was, now) => {
    second = now else return role == :inspector
    match (was, second.responsible) {
      (none, :cooperative) => true
      (none, :member(member)) => {
        tenancy = before.current_tenancies.get(apartment) else return false
        before.tenancies.get(tenancy)?.member == member
      }
      (some(first), :cooperative) => first.responsible == :cooperative or role == :office
      (some(first), :member(member)) =>
        first.responsible == :member(member) or first.adopter == member
    }
  })
}

// An adopter only takes on the duty in the change that makes the apartment theirs.
fn adopter_moves_in(before: State, after: State) -> Bool {
  after.alterations.all_changes(before.alterations, ((apartment, _), was, now) => {
    (some(first), some(:member(member))) = (was, now?.responsible) else return true
    if first.responsible == :member(member) { return true }

    next = after.current_tenancies.get(apartment) else return false
    not before.tenancies.has(next) and after.tenancies.get(next)?.member == member
  })
}

// Each alteration ends up with its adopter, or else with the cooperative.
fn leaver_is_released(before: State, after: State) -> Bool {
  after.handovers.all_changes(before.handovers, (id, _, _) => releases(before, after, id))
    and after.settlements.all_changes(before.settlements, (id, _, _) => {
      before.handovers.has(id) or releases(before, after, id)
    })
}

fn releases(before: State, after: State, id: Str) -> Bool {
  claim if before.tenancies.row(id) is some(row) and every alteration: Text {
    key = (row.apartment, alteration)
    if before.alterations.row(key) is some(was) {
      was.adopter != row.member
        and after.alterations.row(key)?.responsible == match was.adopter {
          some(adopter) => records.Party.member(adopter)
          none => records.Party.cooperative
        }
    }
  } {
    result
  }

  tenancy = before.tenancies.get(id) else return false
  before.alterations.all().under(tenancy.apartment).keys().all(key => {
    second = after.alterations.get(key) else return false
    second.responsible != :member(tenancy.member) and match before.alterations.get(key)?.adopter {
      some(adopter) => second.responsible == :member(adopter)
      none => second.responsible == :cooperative
    }
  })
}

// A new alteration is a member's only if they declare it, or it's found once they live there.
fn spares_newcomers(before: State, after: State, user: Str, today: Date) -> Bool {
  after.alterations.all_changes(before.alterations, ((apartment, _), was, now) => {
    (none, some(:member(member))) = (was, now?.responsible) else return true
    if member == user { return true }

    id = before.current_tenancies.get(apartment) else return false
    tenancy = before.tenancies.get(id) else return false
    not is_found_early(tenancy, before.move_outs.get(id), today)
  })
}

// The other way round, the cooperative doesn't take on what the resident declares or is found with.
// What it does take on while they're there goes on their starting record.
fn notes_early_alterations(before: State, after: State, user: Str, today: Date) -> Bool {
  after.alterations.all_changes(before.alterations, ((apartment, id), was, now) => {
    (none, some(found)) = (was, now) else return true
    tenancy_id = before.current_tenancies.get(apartment) else return true
    move_out = before.move_outs.get(tenancy_id)
    if move_out?.closed_at is not none or before.settlements.has(tenancy_id) {
      return found.responsible == :cooperative
    }

    if found.responsible != :cooperative { return true }
    tenancy = before.tenancies.get(tenancy_id) else return false
    tenancy.member != user
      and is_found_early(tenancy, move_out, today)
      and after.starting_alterations.get((tenancy_id, id)) == found
  })
}

// Whoever records an alteration is its finder, unless it's their own.
fn notes_finders(before: State, after: State, user: Str) -> Bool {
  after.finders.all_old_rows(before.finders, _ => false)
    and after.alterations.all_changes(before.alterations, ((_, id), was, now) => {
      (none, some(found)) = (was, now) else return true
      found.responsible == :member(user) or after.finders.get(id) == user
    })
}

// A member consents to one approved alteration, which can't turn into another or be refused later.
fn approval_stays(before: State, after: State, role: Role) -> Bool {
  after.alterations.all_changes(before.alterations, (_, was, now) => {
    second = now else return true
    first = was
      else return second.adopter is none
        and (second.approval == :pending or second.responsible == :cooperative)
    second.room == first.room
      and second.name == first.name
      and (second.approval == first.approval or role == :office)
      and (first.approval != :approved or second.approval is :approved | :may_stay)
      and (second.adopter is none or second.adopter == first.adopter or first.approval == :approved)
  })
}

fn consent_is_own(before: State, after: State, user: Str) -> Bool {
  after.alterations.all_changes(before.alterations, (_, was, now) => {
    adopter = now?.adopter else return true
    adopter == user or was?.adopter == adopter
  })
}
