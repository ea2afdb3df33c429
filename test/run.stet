// Takes the largest apartment that the limits allow through a move-out on the built server, with
// the longest texts and the highest amounts. It runs in an empty folder, with the program's path in
// PROGRAM, a free port in PORT, and its address in URL.
import exec
import json
import settings
import web
import /src/calendar

const fixture_count = 500
const alteration_count = 200
const notice_count = 200
const max_cents = 100_000_000

const kinds: List<Text> = [
  "scuff", "fading", "scratch", "stain", "burn", "hole", "crack", "breakage", "loss",
]

// Each of these characters takes four bytes.
fn longest(chars: Int) -> Text { "🏠".repeat(chars) }

// Starts the server, and waits until it says that it's ready.
fn start() -> exec.Child {
  program = settings.program("PROGRAM") else panic("PROGRAM isn't set")
  options = exec.Start {
    output: :pipe,
    overrides: exec.any_environment(),
    settings: [
      exec.EnvVar { name: "OFFICE_NAME", value: "office" },
      exec.EnvVar { name: "OFFICE_PASSWORD", value: "a long password" },
    ],
  }

  :started(server) = exec.start(program, options) else panic("the server didn't start")
  if Exec.stream(server, :output)?.next() is none { panic("the server didn't start") }
  server
}

data Person { id: Text, api: web.Client }

fn enter(path: Url, name: Str) -> Person {
  url = settings.url("URL") else panic("URL isn't set")
  var api = web.Client { site: web.site(url) }
  login = json.object().put("name", name).put("password", "a long password").finish()
  session = json.parse(api.post(path, :bytes("application/json", login)).body)
  api.auth = web.bearer_from_secret(session.at("token").text(), url)
  Person { id: session.at("id").text(), api }
}

// Fails unless the reply is a 2xx.
fn Person.send(self, method: Str, path: Url, body: Str = "") -> json.Doc {
  call = web.Request { method, body: :bytes("application/json", body), max_body: 64 << 20 }
  reply = @api.request(path, call)
  if reply.body.is_empty() { json.parse("null") } else { json.parse(reply.body) }
}

fn Person.create(self, path: Url, body: Str) -> Text { @send("POST", path, body).at("id").text() }

fn check(what: Literal, holds: Bool) {
  if not holds { panic("wrong: {what}") }
}

data Defect is json.Json { kind: Text, count: Int, repair_cents: Int, note: Text }
data Finding is json.Json { fixture: Text, defects: List<Defect> }
data Estimate is json.Json { alteration: Text, removal_cents: Int }

// By default, the count leaves room for a notice of one more spot.
fn worst_report(fixtures: [Text], alterations: [Text], count: Int = 999) -> Text {
  defects = kinds.map(kind => Defect { kind, count, repair_cents: max_cents, note: longest(200) })
  json.object()
    .put("findings", fixtures.map(fixture => Finding { fixture, defects }))
    .put("removals", alterations.map(alteration => Estimate {
      alteration,
      removal_cents: max_cents,
    }))
    .finish()
}

// Reports the first room, finds nothing in the others, and returns the charges.
fn inspect(inspector: Person, tenancy: Str, rooms: [Text], first_report: Str) -> json.Doc {
  for at, room in rooms {
    report = if at == 0 { first_report } else { `{"findings":[]}` }
    _ = inspector.send("PUT", "/tenancies/{tenancy}/move-out/rooms/{room}", report)
  }

  inspector.send("POST", "/tenancies/{tenancy}/move-out/close")
}

// Gives as many notices as a tenancy takes. Half of them are upheld, and half rejected.
fn give_notices(member: Person, inspector: Person, tenancy: Str, fixtures: [Text]) {
  bodies = fixtures.map(fixture => {
    json.object()
      .put("fixture", fixture)
      .put("kind", "burn")
      .put("count", 1_000)
      .put("note", longest(200))
      .finish()
  })

  var notices = List<Text>()
  for body in bodies[..notice_count] {
    notices.push(member.create("/tenancies/{tenancy}/notices", body))
  }

  check("the limit on notices", is_refused(member, "/tenancies/{tenancy}/notices", bodies[0]))
  open = inspector.send("GET", "/notices?limit=200").at("notices").items().count()
  check("the open notices", open == notice_count)

  upholding = json.object().put("repair_cents", max_cents).finish()
  rejection = json.object().put("reason", longest(2_000)).finish()
  for at, id in notices {
    _ = if at % 2 == 0 {
      inspector.send("POST", "/tenancies/{tenancy}/notices/{id}/uphold", upholding)
    } else {
      inspector.send("POST", "/tenancies/{tenancy}/notices/{id}/reject", rejection)
    }
  }

  record = member.send("GET", "/tenancies/{tenancy}/starting-record")
  check("the notices on record", record.at("notices").items().count() == notice_count)
}

// Gives each fixture another of the longest names, twice over.
fn correct_all(office: Person, flat: Str, tenancy: Str, fixtures: [Text]) {
  for last in ["🚪", "🪟"] {
    values = json.object()
      .put("name", "{longest(199)}{last}")
      .put("installed_on", "2019-01-01")
      .put("life_years", 100)
      .put("replacement_cents", max_cents)
      .finish()
    for id in fixtures {
      _ = office.send("PUT", "/apartments/{flat}/fixtures/{id}", values)
    }
  }

  for shown in office.send("GET", "/tenancies/{tenancy}/starting-record").at("fixtures").items() {
    check("the corrected name", shown.at("name").text().ends_with("🪟"))
    check("the earlier values", shown.at("earlier_values").items().count() == 2)
    check("a corrected fixture's defects", shown.at("defects").items().count() == kinds.size)
  }
}

fn main() {
  var server = start()
  office = enter("/login", "office")
  (ines, kai, ann, bo) =
    (enter("/join", "ines"), enter("/join", "kai"), enter("/join", "ann"), enter("/join", "bo"))
  _ = office.send("PUT", "/members/{ines.id}/post", `{"post":"inspector"}`)
  _ = office.send("PUT", "/members/{kai.id}/post", `{"post":"committee"}`)

  rooms = List.filled_by(50, at => "Küche {at}")
  flat = office.create(
    "/apartments",
    json.object().put("address", longest(200)).put("rooms", rooms).finish(),
  )
  fixture = json.object()
    .put("room", rooms[0])
    .put("name", longest(200))
    .put("installed_on", "2020-01-01")
    .put("life_years", 100)
    .put("replacement_cents", max_cents)
    .finish()
  var fixtures = List<Text>(), alterations = List<Text>()
  for _ in 0..fixture_count {
    fixtures.push(office.create("/apartments/{flat}/fixtures", fixture))
  }

  letting = json.object().put("member", ann.id).put("moved_in_on", "2020-01-01").finish()
  tenancy = office.create("/apartments/{flat}/tenancies", letting)
  shelf = json.object().put("room", rooms[0]).put("name", longest(200)).finish()
  for _ in 0..alteration_count {
    alterations.push(ann.create("/apartments/{flat}/alterations", shelf))
  }

  check("the limit on fixtures", is_refused(office, "/apartments/{flat}/fixtures", fixture))
  check("the limit on alterations", is_refused(ann, "/apartments/{flat}/alterations", shelf))

  // Two move-outs are canceled first, so the second's findings join the first's.
  for _ in 0..2 {
    _ = office.send("PUT", "/tenancies/{tenancy}/move-out", `{"moves_out_on":"2020-06-01"}`)
    report = worst_report(fixtures, alterations)
    _ = ines.send("PUT", "/tenancies/{tenancy}/move-out/rooms/{rooms[0]}", report)
    _ = office.send("DELETE", "/tenancies/{tenancy}/move-out")
  }

  for shown in office.send("GET", "/apartments/{flat}").at("fixtures").items() {
    check("the canceled findings", shown.at("canceled_findings").items().count() == kinds.size)
  }

  // The fixtures have 99 of their 100 years left.
  _ = office.send("PUT", "/tenancies/{tenancy}/move-out", `{"moves_out_on":"2021-01-01"}`)
  _ = inspect(ines, tenancy, rooms, worst_report(fixtures, alterations))
  _ = ann.send("GET", "/tenancies/{tenancy}/move-out/rooms/{rooms[0]}")
  naming = json.object().put("member", bo.id).put("moves_in_on", "2200-01-01").finish()
  _ = office.send("PUT", "/tenancies/{tenancy}/incoming", naming)
  for id in alterations {
    _ = office.send(
      "PUT",
      "/apartments/{flat}/alterations/{id}/approval",
      `{"approval":"approved"}`,
    )
    _ = bo.send("PUT", "/tenancies/{tenancy}/adoptions/{id}")
  }

  objection = json.object().put("reason", longest(2_000)).finish()
  decision = json.object().put("cents", 99_000_000).put("reason", longest(2_000)).finish()
  for id in fixtures {
    _ = ann.send("POST", "/tenancies/{tenancy}/charges/{id}/contest", objection)
  }

  _ = kai.send("GET", "/disputes")
  for id in fixtures {
    _ = kai.send("POST", "/tenancies/{tenancy}/charges/{id}/decision", decision)
  }

  _ = bo.send("GET", "/me/move-ins")
  _ = ann.send("GET", "/tenancies/{tenancy}/charges")
  _ = office.send("POST", "/tenancies/{tenancy}/settlement")

  // It's all really on the disk.
  _ = exec.stop(server, :kill, 0s)
  server = start()
  settled = ann.send("GET", "/tenancies/{tenancy}/settlement")
  check("the total", settled.at("total_cents").int() == fixture_count * 99_000_000)
  next = settled.at("next_tenancy").text()
  record = bo.send("GET", "/tenancies/{next}/starting-record")
  check("the starting record", record.at("fixtures").items().count() == fixture_count)
  repairs = office.send("GET", "/apartments/{flat}/repairs").at("repairs").items().count()
  check("the repair list", repairs == fixture_count * kinds.size)
  _ = office.send("GET", "/apartments/{flat}")
  correct_all(office, flat, next, fixtures)

  // Bo backs out, and the last alteration that fits is found before his move-in day.
  _ = ines.send("DELETE", "/apartments/{flat}/alterations/{alterations.remove(0)}")
  _ = ines.create("/apartments/{flat}/alterations", shelf)
  leaving = json.object().put("moves_out_on", "{calendar.date_of(Clock.now())}").finish()
  _ = office.send("PUT", "/tenancies/{next}/move-out", leaving)
  charges = inspect(ines, next, rooms, worst_report(fixtures, alterations))
  var assessed = 0
  for charge in charges.at("charges").items() { assessed += charge.at("assessed_cents").int() }
  check("that only what he adopted is charged", assessed == alterations.size * max_cents)

  // The apartment is handed over to Ann again before he's settled, and she gives every notice.
  naming_ann = json.object().put("member", ann.id).put("moves_in_on", "2200-01-01").finish()
  _ = office.send("PUT", "/tenancies/{next}/incoming", naming_ann)
  last = office.send("POST", "/tenancies/{next}/handover").at("next_tenancy").text()
  give_notices(ann, ines, last, fixtures)
  _ = office.send("PUT", "/tenancies/{last}/move-out", leaving)
  _ = inspect(ines, last, rooms, worst_report(fixtures, [], count: 1_000))

  // One removal is called off, and he accepts the others.
  _ = office.send(
    "PUT",
    "/apartments/{flat}/alterations/{alterations[0]}/approval",
    `{"approval":"may_stay"}`,
  )
  for id in alterations[1..] { _ = bo.send("POST", "/tenancies/{next}/charges/{id}/accept") }
  _ = kai.send("GET", "/disputes")
  his = office.send("POST", "/tenancies/{next}/settlement")
  check("his total", his.at("total_cents").int() == (alterations.size - 1) * max_cents)
  check(
    "the handover's repair list",
    his.at("repairs").items().count() == repairs + alterations.size,
  )
  check("the shutdown", exec.stop(server, :term, 10s) is :exited(0))
}

fn is_refused(person: Person, path: Url, body: Str) -> Bool {
  call = web.Request { method: "POST", body: :bytes("application/json", body) }
  person.api.send(path, call) is :response(reply) and reply.status == 409
}
