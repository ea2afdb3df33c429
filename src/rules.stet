// The rules that every change has to follow, whichever route makes it. Routes refuse a bad request
// themselves, so a change that breaks one of these is a bug, and isn't saved.
part of state

pub State is saved_state.Stored {
  keeps_members = true

  fn rules(before: State, after: State, edit tx: Tx) {
    // A new table won't compile until it's listed here, as a reminder to give it a rule.
    State {
      posts,
      apartments: _,
      fixtures: _,
      alterations: _,
      tenancies,
      current_tenancies: _,
      starting_fixtures: _,
      starting_alterations: _,
      move_outs: _,
      room_reports,
      charges: _,
      lines: _,
      settlements: _,
    } = after

    role = before.role_of(tx.user_id, tx.role)
    today = calendar.date_of(tx.now)

    office_appoints = posts.all_changes(before.posts, (_, _, _) => role == :office)
    kept_posts = tx.keeps_rule("only the office gives out posts", office_appoints)
    proved require kept_posts

    kept_rooms = tx.keeps_rule("an apartment keeps its rooms", rooms_stay(before, after))
    proved require kept_rooms

    kept_age = tx.keeps_rule("a fixture keeps its age, life and price", age_stays(before, after))
    proved require kept_age

    tenancy_stays = tenancies.all_old_rows(before.tenancies, _ => false)
    kept_tenancy = tx.keeps_rule("a tenancy is never rewritten", tenancy_stays)
    proved require kept_tenancy

    tx.guard_rule("a starting record has all that was on record", starts_whole(before, after))

    kept_record =
      tx.keeps_rule("a starting record never loses anything", record_stays(before, after))
    proved require kept_record

    is_noted = notes_early_findings(before, after, today)
    kept_noted = tx.keeps_rule("damage found before a move-in is on the starting record", is_noted)
    proved require kept_noted

    kept_duty = tx.keeps_rule("a duty passes only by consent", duty_is_agreed(before, after, role))
    proved require kept_duty

    is_spared = spares_newcomers(before, after, tx.user_id, today)
    kept_spared = tx.keeps_rule("what's found before a move-in isn't the member's", is_spared)
    proved require kept_spared

    is_own_consent = consent_is_own(before, after, tx.user_id)
    kept_consent = tx.keeps_rule("nobody consents for someone else", is_own_consent)
    proved require kept_consent

    is_impartial = room_reports.all_changes(before.room_reports, ((tenancy, _), _, now) => {
      now is none or (role == :inspector and not before.is_party(tx.user_id, tenancy))
    })

    kept_impartial = tx.keeps_rule("nobody inspects their own home", is_impartial)
    proved require kept_impartial

    kept_fair = tx.keeps_rule("a charge is only for what's the member's", is_fair(before, after))
    proved require kept_fair

    is_own_answer = member_answers(before, after, tx.user_id)
    kept_answer = tx.keeps_rule("only the departing member answers a charge", is_own_answer)
    proved require kept_answer

    is_heard = committee_decides(before, after, tx.user_id, role)
    kept_decision = tx.keeps_rule("an uninvolved committee member decides, once", is_heard)
    proved require kept_decision

    kept_owed = tx.keeps_rule("a member owes only what was agreed", owes_agreed(before, after))
    proved require kept_owed

    kept_settled = tx.keeps_rule("a settlement never changes", settlement_stays(before, after))
    proved require kept_settled
  }
}

fn rooms_stay(before: State, after: State) -> Bool {
  after.apartments.all_changes(before.apartments, (_, was, now) => {
    was is none or was?.rooms == now?.rooms
  })
}

fn age_stays(before: State, after: State) -> Bool {
  after.fixtures.all_changes(before.fixtures, (_, was, now) => match (was, now) {
    (some(first), some(second)) => first.installed_on == second.installed_on
      and first.life_years == second.life_years
      and first.replacement_cents == second.replacement_cents
    else => true
  })
}

fn starts_whole(before: State, after: State) -> Bool {
  after.tenancies.all_changes(before.tenancies, (id, _, now) => {
    tenancy = now else return true
    on_record = before.fixtures.all().under(tenancy.apartment).to_list()
    on_record.all(((key, fixture)) => after.starting_fixtures.get((id, key.1)) == fixture)
  })
}

fn record_stays(before: State, after: State) -> Bool {
  damage_stays = after.starting_fixtures.all_changes(before.starting_fixtures, (_, was, now) => {
    first = was else return true
    second = now else return false
    Kind.all.all(
      kind => (second.defects.get(kind)?.count else 0) >= (first.defects.get(kind)?.count else 0)
    )
  })

  damage_stays and after.starting_alterations.all_old_rows(before.starting_alterations, _ => false)
}

fn notes_early_findings(before: State, after: State, today: Date) -> Bool {
  after.room_reports.all_changes(before.room_reports, ((id, _), _, now) => {
    report = now else return true
    tenancy = before.tenancies.get(id) else return false
    today >= tenancy.moved_in_on or report.findings.all((fixture, found) => {
      at_start = after.starting_fixtures.get((id, fixture)) else return false
      found.all((kind, defect) => (at_start.defects.get(kind)?.count else 0) >= defect.count)
    })
  })
}

// An alteration's row names one party, so it has exactly one for as long as the row is there.
// The office consents for the cooperative, and a member by becoming the row's adopter.
fn duty_is_agreed(before: State, after: State, role: Role) -> Bool {
  after.alterations.all_changes(before.alterations, ((apartment, _), was, now) => {
    second = now else return role == :inspector
    match (was, second.responsible) {
      (none, :cooperative) => true
      (none, :member(member)) => {
        tenancy = before.current_tenancies.get(apartment) else return false
        before.tenancies.get(tenancy)?.member == member
      }
      (some(first), :cooperative) => first.responsible == :cooperative or role == :office
      (some(first), :member(member)) =>
        first.responsible == :member(member) or first.adopter == member
    }
  })
}

// A new alteration is a member's only if they declare it, or it's found after the day on which they
// really moved in.
fn spares_newcomers(before: State, after: State, user: Str, today: Date) -> Bool {
  after.alterations.all_changes(before.alterations, ((apartment, _), was, now) => {
    (none, some(:member(member))) = (was, now?.responsible) else return true
    if member == user { return true }

    id = before.current_tenancies.get(apartment) else return false
    tenancy = before.tenancies.get(id) else return false
    backed_out =
      before.move_outs.get(id) is some(move_out) and move_out.moves_out_on < tenancy.moved_in_on
    tenancy.moved_in_on < today and not backed_out
  })
}

fn consent_is_own(before: State, after: State, user: Str) -> Bool {
  after.alterations.all_changes(before.alterations, (_, was, now) => {
    adopter = now?.adopter else return true
    adopter == user or was?.adopter == adopter
  })
}

// Damage is priced against the member's own starting record and the fixture's age when they left,
// and costs nothing if they never moved in. A removal is only charged to the one who's responsible.
fn is_fair(before: State, after: State) -> Bool {
  after.charges.all_changes(before.charges, ((tenancy_id, id), was, now) => {
    charge = now else return false
    if was is some(first) { return charge.assessed_cents == first.assessed_cents }

    tenancy = before.tenancies.get(tenancy_id) else return false
    match charge.basis {
      :damage(found, _) => {
        fixture = before.fixtures.get((tenancy.apartment, id)) else return false
        move_out = before.move_outs.get(tenancy_id) else return false
        if move_out.moves_out_on < tenancy.moved_in_on { return charge.assessed_cents == 0 }

        earlier: Defects = before.starting_fixtures.get((tenancy_id, id))?.defects else Map()
        split = pricing.split(fixture, earlier, found, move_out.moves_out_on)
        charge.assessed_cents == split.charge_cents
      }
      :removal => {
        before.alterations.get((tenancy.apartment, id))?.responsible == :member(tenancy.member)
      }
    }
  })
}

fn member_answers(before: State, after: State, user: Str) -> Bool {
  after.charges.all_changes(before.charges, ((tenancy, _), was, now) => {
    (was?.answer else :unanswered) == (now?.answer else :unanswered)
      or before.tenancies.get(tenancy)?.member == user
  })
}

fn committee_decides(before: State, after: State, user: Str, role: Role) -> Bool {
  after.charges.all_changes(before.charges, ((tenancy, _), was, now) => {
    if was?.decision == now?.decision { return true }
    was is some(open)
      and open.decision is none
      and open.answer != :accepted
      and role == :committee
      and not before.is_party(user, tenancy)
      and not before.has_inspected(user, tenancy)
  })
}

fn owes_agreed(before: State, after: State) -> Bool {
  after.lines.all_changes(before.lines, (key, _, now) => {
    line = now else return true
    charge = before.charges.get(key) else return false
    agreed = match charge.decision {
      some(decision) => decision.cents
      none => if charge.answer == :accepted { charge.assessed_cents } else { 0 }
    }

    line.owed_cents == 0 or (line.owed_cents == agreed and agreed <= charge.assessed_cents)
  })
}

fn settlement_stays(before: State, after: State) -> Bool {
  after.settlements.all_old_rows(before.settlements, _ => false)
    and after.lines.all_changes(before.lines, (key, _, _) => not before.settlements.has(key.0))
    and after.charges.all_changes(before.charges, (key, _, _) => not before.settlements.has(key.0))
}
