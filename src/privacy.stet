// Proves that nothing a member reads depends on another member's charges. Nothing calls this code.
// Each function takes two versions of the data, sends the same GET to both, and claims that the
// replies or refusals are identical if the versions differ only in what's hidden from the caller.
// A new GET that's open to members, or that reads a charge, needs a place here.
import error
import server/http { SignedIn }
import server/store { Table }
import ./adoptions
import ./alterations
import ./charges
import ./disputes
import ./inspection
import ./move_outs
import ./paging { Paging }
import ./settlements
import ./state { office_rank, State }
import ./tenancies

// Other members' charges and settled lines may differ in any way, or be there in just one version.
// This doesn't call access.stet, or a mistake there would change the rule along with the routes.
spec fn differ_in_secrets(one: State, other: State, caller: SignedIn<Text>) -> Bool {
  caller.role < office_rank
    and identical(other, State { ..one, charges: other.charges, lines: other.lines })
    and have_same_open_rows(one, other, caller.id)
    and have_same_offers(one, other, caller.id)
}

// A post opens other members' charges, but not those of the one whom its holder is named to follow.
spec fn is_open_to(state: State, tenancy: Str, member: Str) -> Bool {
  state.tenancies.row(tenancy)?.member == member
    or (state.posts.row(member) is not none
      and state.move_outs.row(tenancy)?.incoming?.member != member)
}

spec fn have_same_open_rows(one: State, other: State, member: Str) -> Bool {
  every key: (Text, Text) {
    if is_open_to(one, key.0, member) {
      identical(one.charges.row(key), other.charges.row(key))
        and identical(one.lines.row(key), other.lines.row(key))
    }
  }
}

// The one exception. An incoming member is told the estimate for removing an approved alteration.
spec fn have_same_offers(one: State, other: State, member: Str) -> Bool {
  every key: (Text, Text) {
    if one.move_outs.row(key.0)?.incoming?.member == member
        and one.tenancies.row(key.0) is some(tenancy)
        and one.alterations.row((tenancy.apartment, key.1))?.approval == :approved {
      one.charges.row(key)?.assessed_cents == other.charges.row(key)?.assessed_cents
    }
  }
}

type Outcome<T> = replied(T) | refused(error.Error)

fn outcome<T>(get: fn() -> T fails error.Error) -> Outcome<T> {
  :replied(get() catch refusal { return :refused(refusal) })
}

inline fn agree<T>(
  one: State,
  other: State,
  get: fn(State) -> T fails error.Error,
) -> ProofOnly<Bool> {
  first = outcome(() => get(one))
  second = outcome(() => get(other))
  proof_only(identical(first, second))
}

pub fn other_reads_keep_secrets(
  one: State,
  other: State,
  caller: SignedIn<Text>,
  id: Str,
  room: Str,
) -> ProofOnly<Bool> fails nothing {
  claim if differ_in_secrets(one, other, caller) { result }

  own = agree(one, other, state => tenancies.list_for(state, caller))
  record = agree(one, other, state => tenancies.starting_record_for(state, caller, id))
  built = agree(one, other, state => alterations.list_for(state, caller, id))
  progress = agree(one, other, state => move_outs.progress_for(state, caller, id))
  report = agree(one, other, state => inspection.report_for(state, caller, id, room))
  proof_only(own and record and built and progress and report)
}

// A proof doesn't know which rows are on a page, so what staff see here is only tested.
pub fn agenda_keeps_secrets(
  one: State,
  other: State,
  caller: SignedIn<Text>,
  paging: Paging,
  now: Moment,
) -> ProofOnly<Bool> fails nothing {
  claim if differ_in_secrets(one, other, caller) and one.posts.row(caller.id) is none { result }

  agree(one, other, state => disputes.list_for(state, caller, paging, now))
}

pub fn charges_keep_secrets(
  one: State,
  other: State,
  caller: SignedIn<Text>,
  tenancy: Str,
) -> ProofOnly<Bool> fails nothing {
  claim if differ_in_secrets(one, other, caller) { result }

  spec is_open = differ_in_secrets(one, other, caller) and is_open_to(one, tenancy, caller.id)
  keys = one.charges.keys_in(:under(tenancy))
  other_keys = other.charges.keys_in(:under(tenancy))
  prove if is_open { identical(keys, other_keys) } by {
    same_keys(one.charges, other.charges, tenancy)
  }

  agree(one, other, state => charges.list_for(state, caller, tenancy))
}

pub fn settlement_keeps_secrets(
  one: State,
  other: State,
  caller: SignedIn<Text>,
  tenancy: Str,
) -> ProofOnly<Bool> fails nothing {
  claim if differ_in_secrets(one, other, caller) { result }

  spec is_open = differ_in_secrets(one, other, caller) and is_open_to(one, tenancy, caller.id)
  keys = one.lines.keys_in(:under(tenancy))
  other_keys = other.lines.keys_in(:under(tenancy))
  prove if is_open { identical(keys, other_keys) } by { same_keys(one.lines, other.lines, tenancy) }
  lines = settlements.lines_json(one, tenancy)
  other_lines = settlements.lines_json(other, tenancy)
  prove if is_open { identical(lines, other_lines) }
  agree(one, other, state => settlements.settlement_for(state, caller, tenancy))
}

pub fn move_ins_keep_secrets(one: State, other: State, caller: SignedIn<Text>) -> ProofOnly<Bool>
    fails nothing {
  claim if differ_in_secrets(one, other, caller) { result }

  spec is_hidden = differ_in_secrets(one, other, caller)
  first = adoptions.move_ins_for(one, caller)
  second = adoptions.move_ins_for(other, caller)
  awaited = adoptions.awaited(one, caller.id)
  other_awaited = adoptions.awaited(other, caller.id)
  prove if is_hidden { identical(awaited, other_awaited) }
  for at, tenancy in awaited {
    invariant if is_hidden {
      every i in 0..at { identical(first.move_ins[i], second.move_ins[i]) }
    }

    move_in = adoptions.move_in_json(one, tenancy)
    other_move_in = adoptions.move_in_json(other, tenancy)
    apartment = one.tenancy(tenancy).apartment
    prove if is_hidden { identical(move_in, other_move_in) } by {
      same_offers(one, other, tenancy, apartment)
    }

    prove identical(first.move_ins[at], move_in)
    prove if is_hidden { identical(second.move_ins[at], other_move_in) }
  }

  proof_only(identical(first, second))
}

proof fn same_offers(one: State, other: State, tenancy: Str, apartment: Str) {
  require identical(one.alterations, other.alterations)
  require every id: Text {
    if one.alterations.row((apartment, id))?.approval == :approved {
      one.charges.row((tenancy, id))?.assessed_cents
        == other.charges.row((tenancy, id))?.assessed_cents
    }
  }

  claim identical(
    adoptions.offers(one, tenancy, apartment),
    adoptions.offers(other, tenancy, apartment),
  )
}

proof fn same_keys<V: Copy + Owned>(
  a: Table<(Text, Text), V>,
  b: Table<(Text, Text), V>,
  tenancy: Str,
) {
  require every id: Text {
    (a.row((tenancy, id)) is none) == (b.row((tenancy, id)) is none)
  }

  claim identical(a.keys_in(:under(tenancy)), b.keys_in(:under(tenancy)))

  same_members_sorted(a.keys_in(:under(tenancy)), b.keys_in(:under(tenancy)), (x, y) => x < y)
}
