// A member's notices of damage that their starting record missed. Until an inspector answers one,
// it excuses nothing, so it holds up the closing and the retiring of its fixture.
import error
import json { Json }
import server/http { Created, Reply, Request, Response, SignedIn }
import server/verbs { Verbs }
import ./access
import ./calendar
import ./defects
import ./move_outs
import ./paging { Paging }
import ./records { Cents, Count, Defect, Kind, Note, Notice, NoticeAnswer, Reason }
import ./state { database, State }

const max_per_tenancy = 200

pub fn add_routes(edit router: http.Router<Text>) {
  router.write("POST /tenancies/:tenancy/notices", give)
  router.write("POST /tenancies/:tenancy/notices/:notice/uphold", uphold)
  router.write("POST /tenancies/:tenancy/notices/:notice/reject", reject)
  router.read("GET /notices", list_open)
}

pub type NoticeStatus = open | upheld | rejected

pub data NoticeJson is Json {
  id: Text,
  tenancy: Text,
  fixture: Text,
  kind: Kind,
  count: Int,
  note: Text,
  status: NoticeStatus = :open,
  answered_by: Text? = none,
  repair_cents: Int? = none,  // if it's upheld
  reason: Text? = none,       // if it's rejected
}

pub fn to_json(tenancy: Str, id: Str, notice: Notice) -> NoticeJson {
  Notice { fixture, kind, count, note, answer } = notice
  given = NoticeJson { id, tenancy, fixture, kind, count, note }
  match answer {
    :open => given
    :upheld(by, repair_cents) => NoticeJson {
      ..given,
      status: :upheld,
      answered_by: by,
      repair_cents,
    }
    :rejected(by, reason) => NoticeJson { ..given, status: :rejected, answered_by: by, reason }
  }
}

data NewNotice is Json { fixture: Text, kind: Kind, count: Count, note: Note = "" }

fn give(caller: SignedIn<Text>, request: Request, tenancy: Str, new: NewNotice) -> Response {
  database.write(request, caller, (state, tx) => {
    access.writer_for(state, tx).must_be_member_of(state, tenancy)
    row = state.tenancy(tenancy)
    if state.stage(tenancy) is :reviewing | :settled {
      fail error.conflict("the inspection has been closed", code: "too_late")
    }

    if calendar.date_of(tx.now) > row.notices_until() {
      fail error.conflict("the last day for notices has passed", code: "too_late")
    }

    NewNotice { fixture, kind, count, note } = new
    if not state.starting_fixtures.has((tenancy, fixture))
        or not state.fixtures.has((row.apartment, fixture)) {
      fail error.not_found("that fixture isn't on the starting record, or has been retired")
    }

    if state.notices.count_under(tenancy) >= max_per_tenancy {
      fail error.conflict("this tenancy has too many notices", code: "too_many")
    }

    known = known_spots(state, tenancy, fixture, kind)
    if count <= known {
      fail error.conflict(
        "the count must be above {known}: count all spots, old ones too",
        code: "count_too_low",
      )
    }

    (id, notice) = (tx.new_id(), Notice { fixture, kind, count, note })
    state.notices.insert((tenancy, id), notice)
    Created(to_json(tenancy, id, notice)).respond()
  })
}

// The highest count of this kind on the starting record, or in a notice that's still open.
fn known_spots(state: State, tenancy: Str, fixture: Str, kind: Kind) -> Int {
  claim result >= (state.starting_fixtures.row((tenancy, fixture))?.spots(kind) else 0)
  claim state.open_counts_are_at_most(tenancy, fixture, kind, result)

  var highest = state.starting_fixtures.get((tenancy, fixture))?.spots(kind) else 0
  for notice in state.open_notices(tenancy) {
    if notice.fixture == fixture and notice.kind == kind { highest = max(highest, notice.count) }
  }

  highest
}

data Upholding is Json { repair_cents: Cents }

fn uphold(
  caller: SignedIn<Text>,
  request: Request,
  tenancy: Str,
  notice: Str,
  upholding: Upholding,
) -> Response {
  database.write(request, caller, (state, tx) => {
    apartment = access.writer_for(state, tx).tenancy_to_inspect(state, tenancy).apartment
    row = answer(edit state, tenancy, notice, :upheld(tx.user_id, upholding.repair_cents))
    defect = Defect { count: row.count, repair_cents: upholding.repair_cents, note: row.note }
    defects.record(edit state, apartment, row.fixture, row.kind, defect)
    move_outs.list_inspector_in(edit state, apartment, tx.user_id)
    http.json_of(200, to_json(tenancy, notice, row))
  })
}

data Rejection is Json { reason: Reason }

fn reject(
  caller: SignedIn<Text>,
  request: Request,
  tenancy: Str,
  notice: Str,
  rejection: Rejection,
) -> Response {
  database.write(request, caller, (state, tx) => {
    apartment = access.writer_for(state, tx).tenancy_to_inspect(state, tenancy).apartment
    row = answer(edit state, tenancy, notice, :rejected(tx.user_id, rejection.reason))
    move_outs.list_inspector_in(edit state, apartment, tx.user_id)
    http.json_of(200, to_json(tenancy, notice, row))
  })
}

// Returns the notice with its answer.
fn answer(edit state: State, tenancy: Str, id: Str, take new: NoticeAnswer) -> Notice {
  var notice = error.found(state.notices.get((tenancy, id)))
  if notice.answer != :open {
    fail error.conflict("that notice has been answered", code: "already_final")
  }

  notice.answer = new
  state.notices.put((tenancy, id), notice)
  notice
}

data Notices is Json { notices: List<NoticeJson>, next: Text? }

// The inspectors' agenda, oldest first.
fn list_open(caller: SignedIn<Text>, request: Request, paging: Paging) -> Notices {
  database.read(request, state => {
    access.viewer_for(state, caller).must_be_staff()
    open = state.notices.all_by(it => it.open)
    page =
      open.page(paging.from, paging.limit, ((tenancy, id), notice) => to_json(tenancy, id, notice))
    Notices { notices: page.items, next: page.next }
  })
}
