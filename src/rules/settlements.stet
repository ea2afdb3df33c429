// The rules about what a member owes in the end.
part of state

fn owes_agreed(before: State, after: State) -> Bool {
  after.lines.all_changes(before.lines, (key, _, now) => {
    line = now else return true
    charge = before.charges.get(key) else return false
    agreed = match charge.decision {
      some(decision) => decision.cents
      none => if charge.answer == :accepted { charge.assessed_cents } else { 0 }
    }

    line.owed_cents == 0 or (line.owed_cents == agreed and agreed <= charge.assessed_cents)
  })
}

fn settlement_stays(before: State, after: State) -> Bool {
  after.settlements.all_old_rows(before.settlements, _ => false)
    and after.lines.all_changes(before.lines, (key, _, _) => not before.settlements.has(key.0))
    and after.charges.all_changes(before.charges, (key, _, _) => not before.settlements.has(key.0))
}
