import json
import server/scenarios { Reply }
import ./scene { Case, SentDefect, defect, finding, with_server }

with scenarios

// Ann has lived in a studio since 2020. Its floor has a quarter of its life left on 2025-03-01.
fn anns_stay() -> Case {
  home = scene.studio(laid_on: "2010-03-01")
  home.tenancy_of(home.ann)
}

fn report(case: Case, moves_out_on: Str, found: [SentDefect]) {
  expect case.schedule(moves_out_on).status() == 200
  expect case.inspect("hall", [finding(case.home.floor, found)]).status() == 204
}

fn report_and_cancel(case: Case, found: [SentDefect]) {
  report(case, "2023-03-01", found)
  expect case.cancel().status() == 204
}

fn report_and_close(case: Case, moves_out_on: Str, found: [SentDefect]) -> Reply {
  report(case, moves_out_on, found)
  case.close()
}

// Whether a reply has just these defects at that path, in this order.
fn shows(reply: Reply, path: Str, defects: [SentDefect]) -> Bool {
  json.decode<List<SentDefect>>(reply.json_at(path)) == defects
}

test "what a canceled move-out found isn't charged to the next member" {
  with_server(() => {
    anns = anns_stay()
    (home, burn) = (anns.home, defect("burn", 1, 40_000))
    report_and_cancel(anns, [burn])
    expect shows(home.office.get(home.path), "fixtures.0.canceled_findings", [burn])
    expect home.office.get("{home.path}/repairs").int_at("repairs.size") == 0

    expect report_and_close(anns, "2024-03-01", []).int_at("charges.size") == 0
    settled = anns.settle()
    expect settled.int_at("repairs.size") == 1 and settled.text_at("repairs.0.kind") == "burn"
    expect settled.int_at("repairs.0.estimate_cents") == 40_000

    bos = home.tenancy_of(home.bo, since: "2024-04-01")
    expect shows(bos.starting_record(), "fixtures.0.defects", [burn])
    expect report_and_close(bos, "2025-03-01", [burn]).int_at("charges.0.assessed_cents") == 0
  })
}

test "what a canceled move-out found neither excuses the resident nor charges them" {
  with_server(() => {
    anns = anns_stay()
    (home, burns) = (anns.home, defect("burn", 3, 60_000))
    report_and_cancel(anns, [burns])
    closed = report_and_close(anns, "2025-03-01", [defect("burn", 2, 40_000)])
    expect closed.int_at("charges.0.assessed_cents") == 10_000
    expect not anns.starting_record().contains("burn")

    apartment = home.office.get(home.path)
    expect shows(apartment, "fixtures.0.defects", [burns])
    expect not apartment.contains("canceled_findings")
  })
}

test "what a canceled move-out found ends when an inspector says that it's repaired" {
  with_server(() => {
    anns = anns_stay()
    (home, burn) = (anns.home, defect("burn", 1, 40_000))
    report_and_cancel(anns, [burn])
    expect home.strike(home.floor, "burn").status() == 204

    _ = report_and_close(anns, "2024-03-01", [])
    expect anns.settle().int_at("repairs.size") == 0
    bos = home.tenancy_of(home.bo, since: "2024-04-01")
    expect not bos.starting_record().contains("burn")
    expect report_and_close(bos, "2025-03-01", [burn]).int_at("charges.0.assessed_cents") == 10_000
  })
}
