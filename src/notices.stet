// A member's notices of damage that their starting record missed.
import error
import json { Json }
import server/http { Created, Reply, Request, Response, SignedIn }
import server/verbs { Verbs }
import ./access
import ./calendar
import ./paging { Paging }
import ./records { Count, Kind, Note, Notice }
import ./state { database, State }

const max_per_tenancy = 200

pub fn add_routes(edit router: http.Router<Text>) {
  router.write("POST /tenancies/:tenancy/notices", give)
  router.read("GET /notices", list_open)
}

pub type NoticeStatus = open

pub data NoticeJson is Json {
  id: Text,
  tenancy: Text,
  fixture: Text,
  kind: Kind,
  count: Int,
  note: Text,
  status: NoticeStatus,
}

pub fn to_json(tenancy: Str, id: Str, notice: Notice) -> NoticeJson {
  Notice { fixture, kind, count, note, .. } = notice
  NoticeJson { id, tenancy, fixture, kind, count, note, status: :open }
}

data NewNotice is Json { fixture: Text, kind: Kind, count: Count, note: Note = "" }

fn give(caller: SignedIn<Text>, request: Request, tenancy: Str, new: NewNotice) -> Response {
  database.write(request, caller, (state, tx) => {
    access.writer_for(state, tx).must_be_member_of(state, tenancy)
    row = state.tenancy(tenancy)
    if state.stage(tenancy) is :reviewing | :settled {
      fail error.conflict("the inspection has been closed", code: "too_late")
    }

    if calendar.date_of(tx.now) > row.notices_until() {
      fail error.conflict("the last day for notices has passed", code: "too_late")
    }

    NewNotice { fixture, kind, count, note } = new
    if not state.starting_fixtures.has((tenancy, fixture))
        or not state.fixtures.has((row.apartment, fixture)) {
      fail error.not_found("that fixture isn't on the starting record, or has been retired")
    }

    if state.notices.count_under(tenancy) >= max_per_tenancy {
      fail error.conflict("this tenancy has too many notices", code: "too_many")
    }

    (id, notice) = (tx.new_id(), Notice { fixture, kind, count, note })
    state.notices.insert((tenancy, id), notice)
    Created(to_json(tenancy, id, notice)).respond()
  })
}

data Notices is Json { notices: List<NoticeJson>, next: Text? }

// The inspectors' agenda, oldest first.
fn list_open(caller: SignedIn<Text>, request: Request, paging: Paging) -> Notices {
  database.read(request, state => {
    access.viewer_for(state, caller).must_be_staff()
    open = state.notices.all_by(it => it.open)
    page =
      open.page(paging.from, paging.limit, ((tenancy, id), notice) => to_json(tenancy, id, notice))
    Notices { notices: page.items, next: page.next }
  })
}
