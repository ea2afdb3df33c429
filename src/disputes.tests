import tasks
import time
import server/scenarios { Reply, day, wait }
import ./scene {
  Case, created, defect, estimate, finding, give_post, id_of, is_conflict, with_server,
}

with scenarios

test "only the departing member answers a charge, and can't take an acceptance back" {
  with_server(() => {
    home = scene.home()
    case = home.review_of(home.ann)
    expect case.accept(home.bo, home.floor).status() == 404
    expect case.accept(home.office, home.floor).status() == 403

    expect case.contest(home.ann, home.floor).text_at("status") == "contested"
    expect case.accept(home.ann, home.floor).int_at("owed_cents") == 10_000
    expect case.contest(home.ann, home.floor).text_at("error") == "already_final"
  })
}

test "a member can reword an objection, and gives it up by accepting" {
  with_server(() => {
    anns = scene.anns_stay()
    home = anns.home
    expect scene.assessed(anns.close_with([defect("burn", 1, 40_000)])) == 10_000
    for reason in ["First", "Second"] {
      expect anns.contest(home.ann, home.floor, reason).text_at("objection") == reason
    }

    accepted = anns.accept(home.ann, home.floor)
    expect not accepted.contains("objection") and accepted.int_at("owed_cents") == 10_000
  })
}

test "the committee decides a contested charge once, and can't raise it" {
  with_server(() => {
    home = scene.home()
    case = home.review_of(home.ann)
    expect home.kai.get("/disputes").int_at("disputes.size") == 0
    _ = case.contest(home.ann, home.floor)
    expect home.kai.get("/disputes").json_at("disputes.0.charges") == "[\"{home.floor}\"]"
    expect home.ann.get("/disputes").status() == 403

    expect case.decide(home.office, home.floor, 4_000).status() == 403
    expect case.decide(home.kai, home.floor, 10_001).text_at("field") == "cents"
    expect case.decide(home.kai, home.floor, 4_000).int_at("owed_cents") == 4_000
    expect case.decide(home.kai, home.floor, 5_000).text_at("error") == "not_disputed"
    expect case.accept(home.ann, home.floor).text_at("error") == "already_final"

    decided = home.ann.get("{case.path}/charges")
    expect decided.text_at("charges.0.objection") == "It wasn't me."
    expect decided.text_at("charges.0.decision.by") == id_of(home.kai)
  })
}

test "the committee can put right a typo that's found after the member accepts, until it's settled" {
  with_server(() => {
    home = scene.studio(laid_on: "2019-03-01")
    case = home.tenancy_of(home.ann)
    _ = case.close_with([defect("scratch", 1, 10_000)])
    expect case.accept(home.ann, home.floor).int_at("owed_cents") == 7_000
    expect home.correct(home.floor, scene.fixture_values("Parquet", "2010-03-01")).status() == 200

    expect home.kai.get("/disputes").int_at("disputes.size") == 0
    expect is_conflict(case.contest(home.ann, home.floor), "already_final")
    give_post(home.office, home.ines, "committee")
    expect case.decide(home.ines, home.floor, 2_500).status() == 403

    is_settled_first = each(false, true)
    if is_settled_first {
      expect case.settle().int_at("total_cents") == 7_000
      expect is_conflict(case.decide(home.kai, home.floor, 2_500), "wrong_stage")
      return
    }

    expect case.decide(home.kai, home.floor, 7_001).status() == 400
    decided = case.decide(home.kai, home.floor, 2_500)
    expect decided.status() == 200 and decided.text_at("status") == "decided"
    expect is_conflict(case.decide(home.kai, home.floor, 0), "not_disputed")
    expect case.settle().int_at("total_cents") == 2_500
  })
}

test "silence isn't acceptance, but after 14 days the committee may decide" {
  with_server(() => {
    home = scene.home()
    case = home.review_of(home.ann)
    wait(day * 14 - 1m)
    expect case.decide(home.kai, home.floor, 0).text_at("error") == "not_disputed"

    wait(1m)
    expect home.ann.get("{case.path}/charges").text_at("charges.0.status") == "unanswered"
    expect home.kai.get("/disputes").int_at("disputes.0.charges.size") == 2
    expect case.decide(home.kai, home.floor, 10_000).status() == 200
    expect case.contest(home.ann, case.shelf).status() == 200
  })
}

fn moment_at(reply: Reply, path: Str) -> Moment {
  time.parse(reply.text_at(path)) else panic("not a time")
}

// The inspection was closed 20 days ago, and Ann has answered nothing. Bo adopted her shelf a day
// after the closing.
fn long_adoption() -> Case {
  home = scene.studio(laid_on: "2010-03-01")
  var case = home.move_out_of(home.ann)
  case.shelf = created(home.declare(home.ann, "hall", "Shelf"))
  _ = home.set_approval(case.shelf, "approved")
  _ = case.name_incoming(home.bo)
  burn = finding(home.floor, [defect("burn", 1, 40_000)])
  _ = case.inspect("hall", [burn], [estimate(case.shelf, 9_000)])
  _ = case.close()
  wait(day, jumps: 1)
  expect case.adopt(home.bo, case.shelf).status() == 204
  wait(day * 19, jumps: 1)
  case
}

test "the 14 days start again for a removal whose adoption falls through" {
  with_server(() => {
    case = long_adoption()
    home = case.home
    first_deadline = moment_at(home.ann.get("{case.path}/move-out"), "answer_by")
    ended = match each(0..3) {
      0 => case.withdraw(home.bo, case.shelf)
      1 => case.name_incoming(scene.sign_up("cem"))
      else => case.drop_incoming()
    }

    expect ended.status() == 204
    refused = case.decide(home.kai, case.shelf, 9_000)
    expect refused.status() == 409 and refused.text_at("error") == "not_disputed"
    expect home.kai.get("/disputes").json_at("disputes.0.charges") == "[\"{home.floor}\"]"

    // The requests themselves take a little time.
    listed = home.ann.get("{case.path}/charges")
    deadline = moment_at(listed, "charges.1.answer_by")
    expect day * 20 <= deadline - first_deadline < day * 20 + 10s
    expect moment_at(listed, "charges.0.answer_by") == first_deadline
    expect moment_at(home.ann.get("{case.path}/move-out"), "answer_by") == first_deadline
    expect case.decide(home.kai, home.floor, 0).status() == 200

    kai = case.after(deadline - Clock.now() - 10s).home.kai
    expect kai.get("/disputes").int_at("disputes.size") == 0
    expect case.decide(kai, case.shelf, 9_000).status() == 409

    wait(deadline + 1ms - Clock.now())  // A reply leaves out the microseconds.
    expect kai.get("/disputes").json_at("disputes.0.charges") == "[\"{case.shelf}\"]"
    expect case.decide(kai, case.shelf, 9_000).status() == 200
  })
}

test "a removal that's contested can be decided at once, though its 14 days have started again" {
  with_server(() => {
    case = long_adoption()
    _ = case.withdraw(case.home.bo, case.shelf)
    wait(day, jumps: 1)
    expect not case.contest(case.home.ann, case.shelf).contains("answer_by")
    expect case.decide(case.home.kai, case.shelf, 9_000).status() == 200
  })
}

type Days = Int where 1 <= it <= 14
type Incoming = bo | cem | nobody
type Event = days_pass(Days) | adopts | withdraws | is_named(Incoming)
type Events = List<Event> where it.size <= 10

// The model counts the days for which the shelf has stood against Ann.
test "an unanswered removal is in dispute just when it has stood for 14 days in a row" (
  events: Events,
) {
  with_server(() => {
    var case = long_adoption(), incoming = Incoming.bo, is_adopted = true, days_in_a_row = 0
    _ = case.accept(case.home.ann, case.home.floor)
    _ = scene.sign_up("cem")
    for event in events {
      match event {
        :days_pass(days) => {
          case = case.after(day * days)
          days_in_a_row += days
        }
        :adopts | :withdraws => if incoming != :nobody {
          person = scene.log_in(incoming.name)
          is_adopted = event == :adopts
          reply = if is_adopted {
            case.adopt(person, case.shelf)
          } else {
            case.withdraw(person, case.shelf)
          }

          expect reply.status() == 204
        }
        :is_named(next) => {
          reply = if next == :nobody {
            case.drop_incoming()
          } else {
            case.name_incoming(scene.log_in(next.name))
          }

          expect reply.status() == 204
          if next != incoming { is_adopted = false }
          incoming = next
        }
      }

      if is_adopted { days_in_a_row = 0 }
      expect (case.home.kai.get("/disputes").int_at("disputes.size") == 1) == (days_in_a_row >= 14)

      listed = case.home.ann.get("{case.path}/charges")
      expect listed.contains("answer_by") == not is_adopted
      if not is_adopted {
        expected = Clock.now() + day * (14 - days_in_a_row)
        expect expected - 1m < moment_at(listed, "charges.1.answer_by") <= expected
      }
    }

    decided = case.decide(case.home.kai, case.shelf, 9_000)
    expect decided.status() == if days_in_a_row >= 14 { 200 } else { 409 }
  })
}

type Offered = Int where 0 <= it <= 8_000
type Step = accepts | contests | decides(Offered) | adopts | withdraws | hands_over | settles
type Steps = List<Step> where it.size <= 10

// The shelf is assessed at 7,000, and no time passes.
test "until the settlement, an answered charge that stands can be lowered once, but not raised" (
  steps: Steps,
) {
  with_server(() => {
    home = scene.home()
    case = home.adoption()
    _ = case.withdraw(home.bo, case.shelf)
    var has_accepted = each(true, false), decided: Int? = none
    var is_adopted = false, is_handed_over = false, is_settled = false
    _ = case.contest(home.ann, case.shelf)
    if has_accepted { _ = case.accept(home.ann, case.shelf) }
    for step in steps {
      is_contested = not has_accepted and decided is none
      match step {
        :accepts | :contests => {
          reply = if step == :accepts {
            case.accept(home.ann, case.shelf)
          } else {
            case.contest(home.ann, case.shelf)
          }

          expect reply.status() == if is_contested and not is_settled { 200 } else { 409 }
          if reply.status() == 200 { has_accepted = step == :accepts }
        }
        :decides(cents) => {
          is_over = is_settled or is_adopted or decided is not none
          expected = if is_over { 409 } else if cents > 7_000 { 400 } else { 200 }
          expect case.decide(home.kai, case.shelf, cents).status() == expected
          if expected == 200 { decided = cents }
        }
        :adopts | :withdraws => if not is_handed_over and not is_settled {
          is_adopted = step == :adopts
          _ = if is_adopted {
            case.adopt(home.bo, case.shelf)
          } else {
            case.withdraw(home.bo, case.shelf)
          }
        }
        :hands_over => if case.hand_over().status() == 201 { is_handed_over = true }
        :settles => if not is_settled {
          is_settled = is_adopted or not is_contested
          expect case.settle().status() == if is_settled { 201 } else { 409 }
        }
      }

      is_open = not has_accepted and decided is none and not is_adopted
      expect home.kai.get("/disputes").int_at("disputes.size") == if is_open { 1 } else { 0 }
      if not is_open {
        owed = home.ann.get("{case.path}/charges").int_at("charges.1.owed_cents")
        expect owed == if is_adopted { 0 } else { decided else 7_000 }
      }
    }
  })
}

test "neither the member nor the inspector decides the dispute, even from the committee" {
  with_server(() => {
    home = scene.home()
    case = home.review_of(home.ann)
    _ = case.contest(home.ann, home.floor)
    for person in [home.ann, home.ines] {
      give_post(home.office, person, "committee")
      expect case.decide(person, home.floor, 0).text_at("error") == "conflict_of_interest"
    }
  })
}

test "a removal costs nothing once the alteration is gone or may stay" {
  with_server(() => {
    home = scene.home()
    case = home.review_of(home.ann)
    expect case.accept(home.ann, case.shelf).int_at("owed_cents") == 7_000

    _ = home.set_approval(case.shelf, "may_stay")
    listed = home.ann.get("{case.path}/charges")
    expect listed.text_at("charges.1.status") == "may_stay"
      and listed.int_at("charges.1.owed_cents") == 0

    _ = home.strike_alteration(case.shelf)
    expect home.ann.get("{case.path}/charges").text_at("charges.1.status") == "removed"
  })
}

test "when the member accepts as the committee decides, the decision counts" {
  with_server(() => {
    home = scene.home()
    case = home.review_of(home.ann)
    _ = case.contest(home.ann, home.floor)
    (accepted, decided) = simulate(only: [], () => {
      tasks.all(() => case.accept(home.ann, home.floor), () => case.decide(home.kai, home.floor, 1))
    })

    owed = home.ann.get("{case.path}/charges").int_at("charges.0.owed_cents")
    outcome = (accepted.status(), decided.status(), owed)
    expect outcome == (200, 200, 1) or outcome == (409, 200, 1)
  })
}

test "whoever adds an alteration or a defect to an open inspection doesn't decide its disputes" {
  with_server(() => {
    home = scene.studio()
    case = home.move_out_of(home.ann)
    ida = scene.appointed(home.office, "ida", "inspector")
    with_ida = scene.Home { ..home, ines: ida }
    finds_shelf = each(true, false)
    shelf = scene.created(home.declare(if finds_shelf { ida } else { home.ann }, "hall", "Shelf"))
    if not finds_shelf {
      expect with_ida.record_defect(home.floor, "burn", 1).status() == 200
    }

    _ = case.inspect("hall", [], [scene.estimate(shelf, 7_000)])
    _ = case.close()
    _ = case.contest(home.ann, shelf)
    give_post(home.office, ida, "committee")
    expect case.decide(ida, shelf, 7_000).status() == 403
    expect case.decide(home.kai, shelf, 7_000).status() == 200
  })
}

test "whoever found an alteration before the move-out doesn't decide its charge, but may others" {
  with_server(() => {
    case = scene.anns_stay()
    home = case.home
    ivo = scene.appointed(home.office, "ivo", "inspector")
    shelf = created(home.declare(ivo, "hall", "Shelf"))
    _ = case.schedule("2027-03-01")
    burn = finding(home.floor, [defect("burn", 1, 40_000)])
    _ = case.inspect("hall", [burn], [estimate(shelf, 9_000)])
    _ = case.close()
    for charge in [shelf, home.floor] { _ = case.contest(home.ann, charge) }

    give_post(home.office, ivo, "committee")
    refused = case.decide(ivo, shelf, 9_000)
    expect refused.status() == 403 and refused.text_at("error") == "conflict_of_interest"
    expect case.decide(ivo, home.floor, 6_000).status() == 200
    expect case.decide(home.kai, shelf, 9_000).status() == 200
  })
}

test "a finder is barred however long ago it was, but not an inspector who declared their own" {
  with_server(() => {
    home = scene.studio()
    anns = home.move_out_of(home.ann)
    is_own = each(false, true)
    recorder = if is_own { home.ann } else { scene.sign_up("ivo") }
    give_post(home.office, recorder, "inspector")
    shelf = created(home.declare(recorder, "hall", "Shelf"))
    _ = anns.cancel()

    // Bo adopts the shelf, and contests its removal when he leaves in turn.
    _ = anns.schedule("2027-03-01")
    _ = anns.name_incoming(home.bo, "2027-03-01")
    _ = home.set_approval(shelf, "approved")
    _ = anns.inspect("hall", [], [estimate(shelf, 9_000)])
    _ = anns.close()
    _ = anns.adopt(home.bo, shelf)
    bos = anns.successor()
    _ = bos.schedule("2027-03-01")
    _ = bos.inspect("hall", [], [estimate(shelf, 9_000)])
    _ = bos.close()
    _ = bos.contest(home.bo, shelf)

    give_post(home.office, recorder, "committee")
    expect bos.decide(recorder, shelf, 9_000).status() == if is_own { 200 } else { 403 }
  })
}
