// What's true of the stored data at all times, including the rows that a change doesn't read. It's
// proved of a new server, and `State.rules` has every change proved to keep it. None of it runs.
part of state

spec fn State.is_valid(self) -> Bool {
  @lets_to_one_at_a_time()
    and @rows_have_tenancies()
    and @duties_are_current()
    and @excuses_all_on_record()
    and @honors_notices()
}

pub proof fn new_state_is_valid() { claim State {}.is_valid() }

// An apartment's current tenancy is the only one of its tenancies that's neither handed over nor
// settled.
spec fn State.lets_to_one_at_a_time(self) -> Bool {
  (every apartment: Text {
    if @current_tenancies.row(apartment) is some(id) {
      @tenancies.row(id)?.apartment == apartment
        and @settlements.row(id) is none
        and @handovers.row(id) is none
    }
  })
    and every id: Text {
      if @tenancies.row(id) is some(tenancy)
          and @settlements.row(id) is none
          and @handovers.row(id) is none {
        @current_tenancies.row(tenancy.apartment) == id
      }
    }
}

// So a new tenancy doesn't inherit a move-out, a handover or a settlement, and only a closed
// inspection has a handover. Nobody is their own successor.
spec fn State.rows_have_tenancies(self) -> Bool {
  (every id: Text {
    if @settlements.row(id) is not none { @tenancies.row(id) is not none }
  })
    and (every id: Text {
      if @handovers.row(id) is not none { @move_outs.row(id)?.closed_at is not none }
    })
    and every id: Text {
      if @move_outs.row(id) is some(move_out) {
        @tenancies.row(id) is some(tenancy) and move_out.incoming?.member != tenancy.member
      }
    }
}

// A member only has to remove an alteration from the apartment that they're renting. The only
// consent that stands is the incoming member's, from the closing until the apartment passes on.
spec fn State.duties_are_current(self) -> Bool {
  every key: (Text, Text) {
    if @alterations.row(key) is some(alteration) {
      match alteration.responsible {
        :cooperative => alteration.adopter is none
        :member(member) => @current_tenancies.row(key.0) is some(id)
          and @tenancies.row(id)?.member == member
          and (alteration.adopter is none
            or (@move_outs.row(id) is some(move_out)
              and move_out.closed_at is not none
              and move_out.incoming?.member == alteration.adopter))
      }
    }
  }
}

// Until their inspection is closed, a member's starting record has every spot that's on the
// apartment's record, whenever it was put there.
spec fn State.excuses_all_on_record(self) -> Bool {
  every key: (Text, Text) {
    if @current_tenancies.row(key.0) is some(id) and @move_outs.row(id)?.closed_at is none {
      every kind: Kind {
        spots_on(@fixtures.row(key), kind) <= spots_on(@starting_fixtures.row((id, key.1)), kind)
      }
    }
  }
}

// A notice is only open until its tenancy's inspection is closed, and one that's upheld is on the
// starting record for good.
spec fn State.honors_notices(self) -> Bool {
  every key: (Text, Text) {
    if @notices.row(key) is some(notice) {
      match notice.answer {
        :open => @tenancies.row(key.0) is not none
          and @move_outs.row(key.0)?.closed_at is none
          and @settlements.row(key.0) is none
        :upheld(_, _) =>
          spots_on(@starting_fixtures.row((key.0, notice.fixture)), notice.kind) >= notice.count
        :rejected(_, _) => true
      }
    }
  }
}
