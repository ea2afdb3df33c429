// These tests find every route by themselves, including any that's added later.
import json
import server/access_test { Customer }
import server/request_search
import server/scenarios
import ./scene {
  Case, Home, appointed, created, defect, estimate, finding, log_in, sign_up, with_server,
}
import ./state { Stage }

with scenarios

// One customer is a member, who has a settled move-out and one at each earlier stage.
fn set_up(name: Str) -> Customer {
  office = log_in("office")
  member = sign_up(name)
  ines = appointed(office, "{name}-inspector", "inspector")
  kai = appointed(office, "{name}-judge", "committee")
  incoming = sign_up("{name}-next")
  for stage in [Stage.reviewing, :inspecting, :settled] {
    body = json.object().put("address", "{name} street").put("rooms", ["hall"]).finish()
    path = "/apartments/{created(office.post("/apartments", body))}"
    var home = Home { office, ines, kai, ann: member, bo: incoming, path }
    home.floor = created(home.install("hall", "{name}'s floor", "2012-03-01"))
    _ = home.record_defect(home.floor, "stain", 1)
    _ = home.record_defect(home.floor, "scuff", 1)
    _ = ines.delete("{path}/fixtures/{home.floor}/defects/scuff")
    case = home.move_out_of(member)
    shelf = created(home.declare(member, "hall", "{name}'s shelf"))
    for approval in ["refused", "approved"] { _ = home.rule_on(shelf, approval) }
    _ = case.inspect("hall", [finding(home.floor, [defect("burn", 1, 400)])], [estimate(shelf, 7)])
    _ = case.name_incoming(incoming)
    if stage == :inspecting { continue }

    _ = case.close()
    _ = member.get("{case.path}/charges")
    _ = incoming.get("/me/move-ins")
    _ = case.contest(member, home.floor)
    _ = incoming.delete("{case.path}/adoptions/{shelf}")
    _ = case.adopt(incoming, shelf)
    if stage == :reviewing { continue }

    _ = case.accept(member, shelf)
    _ = case.decide(kai, home.floor, 0)
    expect case.settle().status() == 201
  }

  Customer {
    people: [member, incoming],
    staff: [office, ines, kai],
    staff_only: [
      "/members/*",
      "/disputes",
      "/apartments/* except /apartments/:apartment/alterations",
      "PUT DELETE /tenancies/:tenancy/move-out/*",
      "/tenancies/:tenancy/move-out/close",
      "/tenancies/:tenancy/incoming",
      "/tenancies/:tenancy/charges/:charge/decision",
      "POST /tenancies/:tenancy/settlement",
    ],
  }
}

test "each route keeps members apart" {
  set_time_limit(5m)
  access_test.run(with_server, set_up)
}

test "no sequence of requests breaks a rule or gets a 500" (seed: request_search.Seed) {
  set_time_limit(5m)
  request_search.run(with_server, seed, set_up)
}
