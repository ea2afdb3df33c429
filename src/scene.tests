// Helpers for the tests that run the real server on a simulated network, disk and clock. Its date
// begins as 2027-03-01.
import json { Json }
import server/scenarios { Reply, TestClient, anonymous, as_user }
import ./main

pub fn with_server(scene: fn()) {
  settings = ["OFFICE_NAME=office", "OFFICE_PASSWORD=office password"]
  scenarios.run(main.main, settings: settings, scene)
}

fn enter(path: Str, name: Str) -> TestClient {
  as_user(name).with_login(anonymous().post(path, "name={name}&password={name}+password", :form))
}

pub fn sign_up(name: Str) -> TestClient { enter("/join", name) }
pub fn log_in(name: Str) -> TestClient { enter("/login", name) }

pub fn restart() {
  scenarios.kill()
  scenarios.start([])
}

// Returns the id of what a request created.
pub fn created(reply: Reply) -> Text {
  expect reply.status() == 201
  reply.text_at("id")
}

pub fn is_conflict(reply: Reply, code: Str) -> Bool {
  reply.status() == 409 and reply.text_at("error") == code
}

pub fn id_of(person: TestClient) -> Text { person.get("/me").text_at("id") }

// Signs someone up, and gives them a post.
pub fn appointed(office: TestClient, name: Str, post: Str) -> TestClient {
  person = sign_up(name)
  give_post(office, person, post)
  person
}

pub fn give_post(office: TestClient, person: TestClient, post: Str) {
  body = json.object().put("post", post).finish()
  expect office.put("/members/{id_of(person)}/post", body).status() == 204
}

pub fn add_apartment(office: TestClient, address: Str, rooms: [Str]) -> Reply {
  office.post("/apartments", json.object().put("address", address).put("rooms", rooms).finish())
}

// One apartment, and the people who deal with it. Ines inspects, and Kai is on the committee.
pub data Home {
  office: TestClient,
  ines: TestClient,
  kai: TestClient,
  ann: TestClient,
  bo: TestClient,
  path: Text,
  floor: Text = "",  // It's in the hall, and has a quarter of its life left on 2027-03-01.
  sink: Text = "",   // It's in the kitchen, and has half left.
}

pub fn home() -> Home {
  office = log_in("office")
  id = created(add_apartment(office, "Lindenweg 4", ["kitchen", "hall"]))
  var made = Home {
    office,
    ines: appointed(office, "ines", "inspector"),
    kai: appointed(office, "kai", "committee"),
    ann: sign_up("ann"),
    bo: sign_up("bo"),
    path: "/apartments/{id}",
  }

  made.floor = created(made.install("hall", "Parquet", "2012-03-01"))
  made.sink = created(made.install("kitchen", "Sink", "2017-03-01"))
  made
}

// Another apartment with the same people, and no fixtures yet.
pub fn Home.next_door(self, rooms: [Str] = ["hall"]) -> Home {
  id = created(add_apartment(@office, "Lindenweg 6", rooms))
  Home { ..self, path: "/apartments/{id}", floor: "", sink: "" }
}

// An apartment with just a hall. By default, its floor has three quarters of its life left on
// 2027-03-01.
pub fn studio(laid_on: Str = "2022-03-01") -> Home {
  var made = home().next_door()
  made.floor = created(made.install("hall", "Parquet", laid_on))
  made
}

// By default, a fixture lasts 20 years and costs 2,400 euros.
pub fn Home.install(
  self,
  room: Str,
  name: Str,
  on: Str,
  years: Int = 20,
  cents: Int = 240_000,
) -> Reply {
  body = json.object().put("room", room).put("name", name).put("installed_on", on)
  @office.post(
    "{@path}/fixtures",
    body.put("life_years", years).put("replacement_cents", cents).finish(),
  )
}

// The defaults are those of `install`.
pub fn fixture_values(name: Str, on: Str, years: Int = 20, cents: Int = 240_000) -> Text {
  body = json.object().put("name", name).put("installed_on", on)
  body.put("life_years", years).put("replacement_cents", cents).finish()
}

pub fn Home.correct(self, fixture: Str, values: Str) -> Reply {
  @office.put("{@path}/fixtures/{fixture}", values)
}

pub fn Home.retire(self, fixture: Str) -> Reply { @office.delete("{@path}/fixtures/{fixture}") }

pub fn Home.record_defect(self, fixture: Str, kind: Str, count: Int, cents: Int = 3_000) -> Reply {
  body = json.object().put("kind", kind).put("count", count).put("repair_cents", cents)
  @ines.post("{@path}/fixtures/{fixture}/defects", body.finish())
}

pub fn Home.strike_defect(self, fixture: Str, kind: Str) -> Reply {
  @ines.delete("{@path}/fixtures/{fixture}/defects/{kind}")
}

pub fn Home.let_to(self, member: TestClient, on: Str) -> Reply {
  body = json.object().put("member", id_of(member)).put("moved_in_on", on)
  @office.post("{@path}/tenancies", body.finish())
}

pub fn Home.declare(self, person: TestClient, room: Str, name: Str) -> Reply {
  person.post("{@path}/alterations", json.object().put("room", room).put("name", name).finish())
}

pub fn Home.set_approval(self, alteration: Str, approval: Str) -> Reply {
  body = json.object().put("approval", approval).finish()
  @office.put("{@path}/alterations/{alteration}/approval", body)
}

pub fn Home.strike_alteration(self, alteration: Str) -> Reply {
  @ines.delete("{@path}/alterations/{alteration}")
}

pub fn Home.repairs(self) -> Reply { @office.get("{@path}/repairs") }

// One tenancy's move-out.
pub data Case { home: Home, path: Text, shelf: Text = "", kitchen: Text = "" }

pub fn Home.tenancy_of(self, member: TestClient, since: Str = "2020-01-01") -> Case {
  Case { home: self, path: "/tenancies/{created(@let_to(member, since))}" }
}

// Ann has lived in a studio since 2020. Its floor has a quarter of its life left on 2025-03-01.
pub fn anns_stay() -> Case {
  home = studio(laid_on: "2010-03-01")
  home.tenancy_of(home.ann)
}

// The member has lived there since 2020, and leaves today.
pub fn Home.move_out_of(self, member: TestClient) -> Case {
  case = @tenancy_of(member)
  expect case.schedule("2027-03-01").status() == 200
  case
}

pub fn Case.give_notice(
  self,
  person: TestClient,
  fixture: Str,
  kind: Str,
  count: Int,
  note: Str = "By the door",
) -> Reply {
  body = json.object().put("fixture", fixture).put("kind", kind).put("count", count)
  person.post("{@path}/notices", body.put("note", note).finish())
}

pub fn Case.uphold(self, person: TestClient, notice: Str, repair_cents: Int) -> Reply {
  body = json.object().put("repair_cents", repair_cents).finish()
  person.post("{@path}/notices/{notice}/uphold", body)
}

pub fn Case.reject(self, person: TestClient, notice: Str) -> Reply {
  person.post("{@path}/notices/{notice}/reject", `{"reason":"It's fresh."}`)
}

pub fn Case.schedule(self, on: Str) -> Reply {
  @home.office.put("{@path}/move-out", json.object().put("moves_out_on", on).finish())
}

pub fn Case.cancel(self) -> Reply { @home.office.delete("{@path}/move-out") }

// These allow values that the server doesn't.
pub data SentDefect is Json { kind: Text, count: Int, repair_cents: Int }
pub data SentFinding is Json { fixture: Text, defects: List<SentDefect> }
pub data SentEstimate is Json { alteration: Text, removal_cents: Int }

pub fn defect(kind: Str, count: Int, repair_cents: Int) -> SentDefect {
  SentDefect { kind, count, repair_cents }
}

pub fn finding(fixture: Str, defects: [SentDefect]) -> SentFinding {
  SentFinding { fixture, defects }
}

pub fn estimate(alteration: Str, removal_cents: Int) -> SentEstimate {
  SentEstimate { alteration, removal_cents }
}

pub fn Case.inspect(
  self,
  room: Str,
  findings: [SentFinding],
  removals: [SentEstimate] = [],
) -> Reply {
  body = json.object().put("findings", findings).put("removals", removals).finish()
  @home.ines.put("{@path}/move-out/rooms/{room}", body)
}

pub fn Case.close(self) -> Reply { @home.ines.post("{@path}/move-out/close", "") }

// Sets the move-out date, and reports these defects in the hall's floor.
pub fn Case.report_floor(self, found: [SentDefect], moves_out_on: Str = "2025-03-01") {
  expect @schedule(moves_out_on).status() == 200
  expect @inspect("hall", [finding(@home.floor, found)]).status() == 204
}

// Takes a studio's move-out through its inspection, and returns the closing's reply.
pub fn Case.close_with(self, found: [SentDefect], moves_out_on: Str = "2025-03-01") -> Reply {
  @report_floor(found, moves_out_on)
  @close()
}

// What the first charge in a reply is assessed at, which is the floor's if it has one.
pub fn assessed(charges: Reply) -> Int { charges.int_at("charges.0.assessed_cents") }

// A closed inspection, with 100 euros charged for a burn in the floor and 70 for removing a shelf.
pub fn Home.review_of(self, member: TestClient) -> Case {
  var case = @move_out_of(member)
  case.shelf = created(@declare(member, "hall", "Shelf"))
  burn = finding(@floor, [defect("burn", 1, 40_000)])
  _ = case.inspect("hall", [burn], [estimate(case.shelf, 7_000)])
  _ = case.inspect("kitchen", [])
  expect case.close().status() == 200
  case
}

pub fn Case.accept(self, person: TestClient, charge: Str) -> Reply {
  person.post("{@path}/charges/{charge}/accept", "")
}

pub fn Case.contest(self, person: TestClient, charge: Str, reason: Str = "It wasn't me.") -> Reply {
  person.post("{@path}/charges/{charge}/contest", json.object().put("reason", reason).finish())
}

pub fn Case.decide(self, person: TestClient, charge: Str, cents: Int) -> Reply {
  body = json.object().put("cents", cents).put("reason", "We heard both sides.")
  person.post("{@path}/charges/{charge}/decision", body.finish())
}

pub fn Case.name_incoming(self, member: TestClient, on: Str = "2027-04-01") -> Reply {
  body = json.object().put("member", id_of(member)).put("moves_in_on", on)
  @home.office.put("{@path}/incoming", body.finish())
}

pub fn Case.drop_incoming(self) -> Reply { @home.office.delete("{@path}/incoming") }

pub fn Case.adopt(self, person: TestClient, alteration: Str) -> Reply {
  person.put("{@path}/adoptions/{alteration}", "")
}

pub fn Case.withdraw(self, person: TestClient, alteration: Str) -> Reply {
  person.delete("{@path}/adoptions/{alteration}")
}

// Ann has accepted the floor, and Bo has adopted her shelf, so it's ready to be settled.
pub fn Home.adoption(self) -> Case {
  case = @review_of(@ann)
  _ = case.accept(@ann, @floor)
  _ = @set_approval(case.shelf, "approved")
  _ = case.name_incoming(@bo)
  expect case.adopt(@bo, case.shelf).status() == 204
  case
}

pub fn Case.hand_over(self) -> Reply { @home.office.post("{@path}/handover", "") }

// Hands the apartment over, and returns the tenancy that begins.
pub fn Case.early_successor(self) -> Case {
  reply = @hand_over()
  expect reply.status() == 201
  Case { home: @home, path: "/tenancies/{reply.text_at("next_tenancy")}" }
}

pub fn Case.settle(self) -> Reply { @home.office.post("{@path}/settlement", "") }

// Settles it, and returns the tenancy that follows.
pub fn Case.successor(self) -> Case {
  Case { home: @home, path: "/tenancies/{@settle().text_at("next_tenancy")}" }
}

// Ann's move-out from a studio is settled, and Bo moves in 23 days from now.
pub fn awaiting_bo() -> Case {
  home = studio()
  anns = home.move_out_of(home.ann)
  _ = anns.name_incoming(home.bo, "2027-03-24")
  _ = anns.inspect("hall", [])
  _ = anns.close()
  anns.successor()
}

// Lets time pass. Sessions run out, so everyone then logs in again.
pub fn Case.after(self, time: Duration) -> Case {
  scenarios.wait(time, jumps: 1)
  home = Home {
    ..@home,
    office: log_in("office"),
    ines: log_in("ines"),
    kai: log_in("kai"),
    ann: log_in("ann"),
    bo: log_in("bo"),
  }

  Case { ..self, home }
}

pub fn Case.starting_record(self) -> Reply { @home.office.get("{@path}/starting-record") }
