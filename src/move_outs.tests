import json
import server/scenarios { Reply }
import ./scene { Case, SentDefect, anns_stay, assessed, created, defect, finding, with_server }

with scenarios

fn report_and_cancel(case: Case, found: [SentDefect]) {
  case.report_floor(found, "2023-03-01")
  expect case.cancel().status() == 204
}

fn is_wrong_stage(reply: Reply, message: Str) -> Bool {
  scene.is_conflict(reply, "wrong_stage") and reply.text_at("message") == message
}

// Whether a reply has just these defects at that path, in this order.
fn shows(reply: Reply, path: Str, defects: [SentDefect]) -> Bool {
  json.decode<List<SentDefect>>(reply.json_at(path)) == defects
}

test "a step gets 404 without a move-out, apart from a handover, and 409 before its stage" {
  with_server(() => {
    anns = anns_stay()
    home = anns.home
    for reply in [
      anns.close(),
      anns.cancel(),
      anns.settle(),
      anns.name_incoming(home.bo),
      anns.drop_incoming(),
    ] {
      expect reply.status() == 404 and reply.text_at("error") == "not_found"
    }

    expect is_wrong_stage(anns.hand_over(), "no move-out has been opened")

    shelf = created(home.declare(home.ann, "hall", "Shelf"))
    _ = home.set_approval(shelf, "approved")
    _ = anns.schedule("2025-03-01")
    _ = anns.name_incoming(home.bo)
    for reply in [anns.adopt(home.bo, shelf), anns.settle()] {
      expect is_wrong_stage(reply, "the inspection hasn't been closed yet")
    }
  })
}

test "what a canceled move-out found isn't charged to the next member" {
  with_server(() => {
    anns = anns_stay()
    (home, burn) = (anns.home, defect("burn", 1, 40_000))
    report_and_cancel(anns, [burn])
    expect shows(home.office.get(home.path), "fixtures.0.canceled_findings", [burn])
    expect home.repairs().int_at("repairs.size") == 0

    expect anns.close_with([], "2024-03-01").int_at("charges.size") == 0
    settled = anns.settle()
    expect settled.int_at("repairs.size") == 1 and settled.text_at("repairs.0.kind") == "burn"
    expect settled.int_at("repairs.0.estimate_cents") == 40_000

    bos = home.tenancy_of(home.bo, since: "2024-04-01")
    expect shows(bos.starting_record(), "fixtures.0.defects", [burn])
    expect assessed(bos.close_with([burn])) == 0
  })
}

test "what a canceled move-out found neither excuses the resident nor charges them" {
  with_server(() => {
    anns = anns_stay()
    (home, burns) = (anns.home, defect("burn", 3, 60_000))
    report_and_cancel(anns, [burns])
    closed = anns.close_with([defect("burn", 2, 40_000)])
    expect assessed(closed) == 10_000
    expect not anns.starting_record().contains("burn")

    apartment = home.office.get(home.path)
    expect shows(apartment, "fixtures.0.defects", [burns])
    expect not apartment.contains("canceled_findings")
  })
}

test "what a canceled move-out found ends when an inspector says that it's repaired" {
  with_server(() => {
    anns = anns_stay()
    (home, burn) = (anns.home, defect("burn", 1, 40_000))
    report_and_cancel(anns, [burn])
    expect home.strike_defect(home.floor, "burn").status() == 204

    _ = anns.close_with([], "2024-03-01")
    expect anns.settle().int_at("repairs.size") == 0
    bos = home.tenancy_of(home.bo, since: "2024-04-01")
    expect not bos.starting_record().contains("burn")
    expect assessed(bos.close_with([burn])) == 10_000
  })
}

test "a canceled finding doesn't lower an estimate on the apartment's record" {
  with_server(() => {
    anns = anns_stay()
    home = anns.home
    report_and_cancel(anns, [defect("burn", 1, 0)])
    _ = home.record_defect(home.floor, "burn", 1, 40_000)
    expect anns.close_with([]).status() == 200

    listed = home.repairs()
    expect listed.int_at("repairs.size") == 1 and listed.text_at("repairs.0.kind") == "burn"
    expect listed.int_at("repairs.0.estimate_cents") == 40_000
  })
}

test "a cancellation keeps a finding that was struck while its report stood" {
  with_server(() => {
    anns = anns_stay()
    (home, burn) = (anns.home, defect("burn", 1, 40_000))
    _ = home.record_defect(home.floor, "burn", 1)
    anns.report_floor([burn], "2023-03-01")
    expect home.strike_defect(home.floor, "burn").status() == 204
    _ = anns.cancel()
    expect shows(home.office.get(home.path), "fixtures.0.canceled_findings", [burn])
  })
}

// ## A plain model
// Ann's move-out is opened and canceled any number of times before she leaves. The model is written
// from README.md and NOTES.md, and calls none of the server's code.

type Mark = burn | stain
type Spots = Int where 1 <= it <= 3
type Hundreds = Int where 0 <= it <= 3  // of euros
type Seen = Map<Mark, (Spots, Hundreds)>

type Event =
  | canceled(replaced: Seen, last: Seen)  // The hall is reported twice.
  | recorded(Mark, Spots, Hundreds)
  | struck(Mark)
  | floor_is_replaced
  | power_fails

type Events = List<Event> where it.size <= 8

fn sent(seen: Seen) -> List<SentDefect> {
  seen.map((mark, (spots, hundreds)) => defect(mark.name, spots, hundreds * 10_000))
}

fn record_again(edit known: Seen, seen: Seen) {
  for mark, (spots, hundreds) in seen {
    known[mark] = match known.get(mark) {
      some((more, asked)) if more > spots => (more, max(asked, hundreds))
      else => (spots, hundreds)
    }
  }
}

fn expect_listed(reply: Reply, field: Str, seen: Seen) {
  listed = json.decode<List<SentDefect>>(reply.json_at("fixtures.0.{field}"))
  expect listed.sorted_by(it => it.kind[..]) == sent(seen).sorted_by(it => it.kind[..])
}

test "canceled move-outs agree with a plain model" (events: Events, last: Seen) {
  with_server(() => {
    var anns = anns_stay(), months_left = 60
    var kept: Seen = Map(), on_record: Seen = Map(), excused: Seen = Map()
    for event in events {
      home = copy anns.home
      match event {
        :canceled(replaced, seen) => {
          anns.report_floor(sent(replaced), "2023-03-01")
          report_and_cancel(anns, sent(seen))
          record_again(edit kept, seen)
        }
        :recorded(mark, spots, hundreds) => {
          seen: Seen = Map.of_pairs([(mark, (spots, hundreds))])
          reply = home.record_defect(home.floor, mark.name, spots, hundreds * 10_000)
          expect reply.body == home.ines.get(home.path).json_at("fixtures.0")
          record_again(edit on_record, seen)
          record_again(edit excused, seen)
        }
        :struck(mark) => {
          is_known = kept.has(mark) or on_record.has(mark)
          expect home.strike_defect(home.floor, mark.name).status()
            == if is_known { 204 } else { 404 }
          _ = kept.swap_remove(mark)
          _ = on_record.swap_remove(mark)
        }
        :floor_is_replaced => {
          expect home.retire(home.floor).status() == 204
          anns.home.floor = created(home.install("hall", "Parquet", "2020-03-01"))
          months_left = 180
          kept.clear()
          on_record.clear()
          excused.clear()
        }
        :power_fails => {
          scenarios.power_loss()
          scenarios.start([])
        }
      }

      apartment = home.kai.get(home.path)
      expect_listed(apartment, "defects", on_record)
      expect apartment.contains("canceled_findings") == not kept.is_empty()
      if not kept.is_empty() { expect_listed(apartment, "canceled_findings", kept) }
      expect home.kai.get("{home.path}/repairs").int_at("repairs.size")
        == on_record.count((_, (_, hundreds)) => hundreds > 0)
      expect not anns.starting_record().contains("canceled_findings")
    }

    // Ann's charge owes nothing to `kept`.
    var new_cents = 0
    for mark, (spots, hundreds) in last {
      share = hundreds * 10_000 * max(spots - (excused.get(mark)?.0 else 0), 0) / spots
      rise = max(hundreds - (excused.get(mark)?.1 else 0), 0) * 10_000
      new_cents += min(share, rise)
    }

    (home, her_record) = (anns.home, anns.starting_record().body)
    closed = anns.close_with(sent(last))
    expect closed.int_at("charges.size") == min(last.size, 1)
    if not last.is_empty() { expect assessed(closed) == new_cents * months_left / 240 }

    expect anns.starting_record().body == her_record
    expect not home.kai.get(home.path).contains("canceled_findings")

    for mark, (spots, hundreds) in kept {
      (known_spots, asked) = on_record.get(mark) else (spots, hundreds)
      on_record[mark] = (max(spots, known_spots), max(hundreds, asked))
    }

    record_again(edit on_record, last)
    _ = anns.accept(home.ann, home.floor)
    _ = anns.name_incoming(home.bo)
    expect_listed(anns.successor().starting_record(), "defects", on_record)
  })
}
