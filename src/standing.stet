// Where a charge stands, and what the member owes for it.
import ./records { Alteration, Cents, Charge, Status }

// The member has this long to answer before the committee may decide without them.
const time_to_answer = 24h * 14

// `alteration` is the one that a removal charge is for, or none if it's gone.
pub fn status_of(charge: Charge, alteration: Alteration?) -> Status {
  if charge.basis is :removal {
    remaining = alteration else return :removed
    if remaining.responsible == :cooperative { return :may_stay }
    if remaining.adopter is not none { return :adopted }
  }

  if charge.assessed_cents == 0 { return :nothing_owed }
  if charge.decision is not none { return :decided }
  match charge.answer {
    :unanswered => :unanswered
    :accepted => :accepted
    :contested(_) => :contested
  }
}

// Returns none while the charge is still open.
pub fn owed(charge: Charge, status: Status) -> Cents? {
  match status {
    :unanswered | :contested => none
    :nothing_owed | :removed | :may_stay | :adopted => 0
    :accepted => charge.assessed_cents
    :decided => (charge.decision else panic("a decided charge has a decision")).cents
  }
}

pub proof fn only_what_was_agreed_is_owed(charge: Charge, alteration: Alteration?) {
  claim if owed(charge, status_of(charge, alteration)) is some(cents) and cents > 0 {
    cents <= charge.assessed_cents and match charge.decision {
      some(decision) => cents == decision.cents
      none => charge.answer == :accepted
    }
  }
}

// An accepted charge is never open again, whatever is decided or becomes of the alteration.
pub proof fn no_more_is_owed_than_was_accepted(charge: Charge, alteration: Alteration?) {
  require charge.answer == :accepted

  claim owed(charge, status_of(charge, alteration)) is some(cents)
    and cents <= charge.assessed_cents
}

pub proof fn nobody_pays_to_remove_what_stays_or_is_gone(charge: Charge, alteration: Alteration?) {
  require charge.basis is :removal
  require alteration is none
    or alteration?.responsible == :cooperative
    or alteration?.adopter is not none

  claim owed(charge, status_of(charge, alteration)) == 0
}

// An unanswered charge has stood against the member since the closing, or since an adoption then
// fell through. `alteration` is as for `status_of`.
pub fn stands_since(closed_at: Moment, alteration: Alteration?) -> Moment {
  ended_at = alteration?.consent_ended_at else return closed_at
  max(closed_at, ended_at)
}

pub fn is_disputed(status: Status, since: Moment, now: Moment) -> Bool {
  status == :contested or (status == :unanswered and now >= answer_by(since))
}

pub fn answer_by(since: Moment) -> Moment { since + time_to_answer }
