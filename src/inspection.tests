import server/scenarios
import ./scene { created, defect, estimate, finding, with_server }

with scenarios

test "a move-out can be opened, moved and canceled" {
  with_server(() => {
    home = scene.home()
    case = home.move_out_of(home.ann)
    expect case.schedule("2019-12-31").text_at("field") == "moves_out_on"
    expect case.inspect("hall", []).status() == 204
    expect case.schedule("2027-04-30").json_at("rooms_to_inspect") == `["kitchen"]`
    expect home.ann.get("{case.path}/move-out").text_at("moves_out_on") == "2027-04-30"

    expect case.cancel().status() == 204
    expect case.inspect("hall", []).status() == 404
    expect case.schedule("2027-05-31").int_at("rooms_to_inspect.size") == 2
  })
}

test "a room's second report replaces its first, and the member can read it" {
  with_server(() => {
    home = scene.home()
    case = home.move_out_of(home.ann)
    for kind in ["burn", "stain"] {
      expect case.inspect("hall", [finding(home.floor, [defect(kind, 1, 900)])]).status() == 204
    }

    report = home.ann.get("{case.path}/move-out/rooms/hall")
    expect report.int_at("findings.0.defects.size") == 1
    expect report.text_at("findings.0.defects.0.kind") == "stain"
    expect home.bo.get("{case.path}/move-out/rooms/hall").status() == 404
    expect home.retire(home.floor).text_at("error") == "in_report"
    expect home.retire(home.sink).status() == 204
  })
}

test "sending only a missing estimate doesn't erase the room's findings" {
  with_server(() => {
    case = scene.anns_stay()
    home = case.home
    shelf = [estimate(created(home.declare(home.ann, "hall", "Shelf")), 7_000)]
    burn = [finding(home.floor, [defect("burn", 1, 40_000)])]
    hall = "{case.path}/move-out/rooms/hall"
    _ = case.schedule("2025-03-01")
    expect home.ines.put(hall, json.object().put("findings", burn).finish()).status() == 204
    expect scene.is_conflict(case.close(), "estimate_missing")

    for body in [json.object().put("removals", shelf).finish(), `{}`] {
      refused = home.ines.put(hall, body)
      expect refused.status() == 400 and refused.text_at("field") == "findings"
    }

    expect home.ines.get(hall).text_at("findings.0.defects.0.kind") == "burn"
    expect case.inspect("hall", burn, shelf).status() == 204
    closed = case.close()
    expect closed.int_at("charges.0.assessed_cents") == 10_000
    expect closed.int_at("charges.1.assessed_cents") == 7_000
  })
}

type Burns = Int where 0 <= it <= 3
type SentFindings = left_out | null | listed(Burns)
type SentRemovals = left_out | empty | listed
type SentReports = List<(SentFindings, SentRemovals)> where 1 <= it.size <= 6

fn report_body(floor: Str, shelf: Str, findings: SentFindings, removals: SentRemovals) -> Text {
  var fields = List<Text>()
  match findings {
    :left_out => {}
    :null => fields.push(`"findings":null`)
    :listed(0) => fields.push(`"findings":[]`)
    :listed(burns) => {
      fields.push("\"findings\":[{json.encode(finding(floor, [defect("burn", burns, 900)]))}]")
    }
  }

  match removals {
    :left_out => {}
    :empty => fields.push(`"removals":[]`)
    :listed => fields.push("\"removals\":[{json.encode(estimate(shelf, 7_000))}]")
  }

  "\{{fields.join(",")}}"
}

test "a room has the last report that listed its findings" (reports: SentReports) {
  with_server(() => {
    home = scene.studio()
    case = home.move_out_of(home.ann)
    shelf = created(home.declare(home.ann, "hall", "Shelf"))
    hall = "{case.path}/move-out/rooms/hall"
    for (findings, removals) in reports {
      before = home.ann.get(hall).body
      reply = home.ines.put(hall, report_body(home.floor, shelf, findings, removals))
      saved = home.ann.get(hall)
      :listed(burns) = findings else {
        expect reply.status() == 400 and reply.text_at("field") == "findings"
        expect saved.body == before
        continue
      }

      expect reply.status() == 204
      expect saved.int_at("findings.size") == min(burns, 1)
      if burns > 0 { expect saved.int_at("findings.0.defects.0.count") == burns }
      expect saved.int_at("removals.size") == if removals == :listed { 1 } else { 0 }
    }
  })
}

test "a report covers its own room, and lists nothing twice" {
  with_server(() => {
    home = scene.home()
    case = home.move_out_of(home.ann)
    burn = defect("burn", 1, 900)
    floor = finding(home.floor, [burn])
    shelf = estimate(created(home.declare(home.ann, "hall", "Shelf")), 5_000)

    expect case.inspect("attic", []).status() == 404
    expect case.inspect("kitchen", [floor]).text_at("field") == "findings[0].fixture"
    expect case.inspect("hall", [floor, floor]).text_at("field") == "findings[1].fixture"
    expect case.inspect("hall", [finding(home.floor, [burn, burn])]).status() == 400
    expect case.inspect("hall", [finding(home.floor, [defect("burn", 0, 1)])]).status() == 400
    expect case.inspect("hall", [finding(home.floor, [defect("burn", 1, -1)])]).status() == 400
    expect case.inspect("kitchen", [], [shelf]).text_at("field") == "removals[0].alteration"
    expect case.inspect("hall", [], [shelf, shelf]).text_at("field") == "removals[1].alteration"
  })
}

test "an inspector doesn't inspect their own move-out" {
  with_server(() => {
    home = scene.home()
    expect home.move_out_of(home.ines).inspect("hall", []).text_at("error")
      == "conflict_of_interest"
  })
}

// A room that no path could reach would keep its apartment from ever being settled.
test "any room that an apartment may have can be recorded" {
  with_server(() => {
    home = scene.home()
    for room in ["Küche", "a?b#c", "100%", "%2F", "a+b ", " a", "a;b", "a..", "a\\b", "a\u{85}"] {
      case = home.next_door([room]).move_out_of(home.ann)
      expect case.inspect(room.percent_encode(), []).status() == 204
    }
  })
}

const awkward: [Str] = ["a", ".", "..", "\\", ";", "%", "%2e", " ", "?", "#"]

test "the office can add a room just if a path can reach it" {
  with_server(() => {
    (office, first) = (scene.log_in("office"), each(awkward))
    for second in awkward {
      for third in awkward {
        room = "{first}{second}{third}"
        if room.starts_with(".") or room.is_blank() { continue }

        // The route itself turns the office away, so a 403 shows that the path got that far.
        path = "/tenancies/any/move-out/rooms/{room.percent_encode()}"
        report = office.put(path, `{"findings":[]}`)
        outcome = (scene.add_apartment(office, "Lindenweg 5", [room]).status(), report.status())
        expect outcome == (201, 403) or outcome == (400, 400)
      }
    }
  })
}
