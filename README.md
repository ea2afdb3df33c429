# Apartment move-out settlement

An HTTP service that settles a housing cooperative's move-outs. An inspector records each room, and the
service separates wear, earlier damage and the value lost through age from what the departing member
owes. That member accepts or contests each charge, the incoming member may adopt alterations, and a
committee decides disputes. The result is a settlement, a repair list and the next tenancy's starting
record. The office can hand the apartment over while disputes go on, and the new member can give notice of
damage that their record missed. NOTES.md has the rules, and the choices that were made where SPEC.md is silent.

## Running it

    stet build
    OFFICE_NAME=office OFFICE_PASSWORD='a long password' tmp/main

Those two settings create the office's account at the first start. It listens on `HOST` and `PORT`
(127.0.0.1:8080), and keeps its data in the folder `DATA` (data/).

This takes one move-out from start to finish, with curl and Python:

```sh
call() { curl -sS -X "$2" "127.0.0.1:8080$3" -H "Authorization: Bearer $1" --json "${4-}"; }
field() { python3 -c "import json, sys; print(json.load(sys.stdin)['$1'])"; }
enter() { curl -sS "127.0.0.1:8080/$1" --json '{"name":"'$2'","password":"a long password"}' | field token; }
id_of() { call $1 GET /me | field id; }

office=$(enter login office); ines=$(enter join ines); ann=$(enter join ann)
call $office PUT /members/$(id_of $ines)/post '{"post":"inspector"}'

# Ann moves in, with three scratches in the floor on record.
flat=/apartments/$(call $office POST /apartments '{"address":"Lindenweg 4","rooms":["hall"]}' | field id)
floor=$(call $office POST $flat/fixtures '{"room":"hall","name":"Parquet",
  "installed_on":"2010-03-01","life_years":20,"replacement_cents":240000}' | field id)
call $ines POST $flat/fixtures/$floor/defects '{"kind":"scratch","count":3,"repair_cents":0}'
stay=/tenancies/$(call $office POST $flat/tenancies \
  '{"member":"'$(id_of $ann)'","moved_in_on":"2020-01-01"}' | field id)

# She leaves four. A quarter of the 400 euros is new, and the floor has a quarter of its life left.
call $office PUT $stay/move-out '{"moves_out_on":"2025-03-01"}'
call $ines PUT $stay/move-out/rooms/hall '{"findings":[{"fixture":"'$floor'",
  "defects":[{"kind":"scratch","count":4,"repair_cents":40000}]}]}'
call $ines POST $stay/move-out/close
call $ann POST $stay/charges/$floor/accept
call $office POST $stay/settlement    # "total_cents":2500
```

## Routes

Bodies are JSON, money is in euro cents, and dates look like `2027-03-01`. A refusal has an `error` code, a
`message`, and sometimes the `field` or the id at fault. A write can be retried safely with an
`idempotency-key` header, though a reply with charges isn't sent again to someone who may no longer read them.
*Staff* are the office, inspectors and the committee. A paged list takes
`?limit=` and `?from=`, which is the `next` of the page before.

| Route | Who | Body, or what it does |
|-|-|-|
| `POST /join`, `POST /login` | anyone | `name`, `password`. Returns a bearer `token` |
| `GET /me`, `POST /logout` | signed in | |
| `PUT /me/password` | signed in | `password`, `new_password` |
| `GET /me/tenancies` | signed in | Their own tenancies |
| `GET /me/move-ins` | signed in | Where they're the incoming member, and the alterations on offer |
| `GET /members` | office | Paged |
| `PUT`, `DELETE /members/:member/post` | office | `post`: `inspector` or `committee` |
| `POST /apartments` | office | `address`, `rooms` |
| `GET /apartments` | staff | Paged |
| `GET /disputes` | staff | The charges that are waiting for the committee's decision. Paged |
| `GET /notices` | staff | The open notices, oldest first, each with its `tenancy`. Paged |
| `GET /healthz` | anyone | |

Under `/apartments/:apartment`:

| Route | Who | Body, or what it does |
|-|-|-|
| `GET` | staff | Its rooms, fixtures and defects. A fixture may also have `canceled_findings`, shaped like `defects` |
| `POST /fixtures` | office | `room`, `name`, `installed_on`, `life_years`, `replacement_cents` |
| `PUT /fixtures/:fixture` | office | Corrects a typo: `name`, `installed_on`, `life_years`, `replacement_cents`. All four are needed |
| `DELETE /fixtures/:fixture` | office | Retires it, unless an open inspection or an open notice is about it |
| `POST /fixtures/:fixture/defects` | inspector | A defect that isn't the resident's. Its `count` replaces the record's |
| `DELETE /fixtures/:fixture/defects/:kind` | inspector | It has been repaired. That also ends a canceled finding of its kind |
| `POST /alterations` | resident, inspector | `room`, `name`. What an inspector finds up to and including the move-in day is the cooperative's |
| `GET /alterations` | resident, staff | Each with who is `responsible` for removing it |
| `PUT /alterations/:alteration/approval` | office | `approval`: `refused`, `approved`, or `may_stay`, which makes it the cooperative's. `may_stay` also calls off a removal that's on the repair list, and waives its charge if that isn't settled yet |
| `DELETE /alterations/:alteration` | inspector | It has been removed |
| `POST /tenancies` | office | `member`, `moved_in_on` |
| `GET /tenancies`, `GET /repairs` | staff | |

Under `/tenancies/:tenancy`, in the order of a move-out. Its member and staff may use each `GET`, but staff
who move in after that member can't read the charges or the settlement, or decide a charge.

| Route | Who | Body, or what it does |
|-|-|-|
| `GET /starting-record` | | The fixtures, defects and alterations as the member found them. If a defect was recorded again, its fixture has `other_entries` with what else was written. If it was corrected, it has `earlier_values` with what the record showed before. It also has all `notices`, and `notices_until`, the last day for one |
| `POST /notices` | its member | Damage that the record missed: `fixture`, `kind`, `count` (all spots of that kind, so more than the starting record or an open notice has), and an optional `note`. Its `status` is `open` until it's answered, and it then has `answered_by` |
| `POST /notices/:notice/uphold` | inspector | `repair_cents`. Puts the defect on the starting record and the apartment's |
| `POST /notices/:notice/reject` | inspector | `reason` |
| `GET`, `PUT`, `DELETE /move-out` | office | `moves_out_on`. Canceling keeps the reports' findings, for the apartment's record at the next closing |
| `PUT`, `DELETE /incoming` | office | `member`, `moves_in_on` |
| `GET`, `PUT /move-out/rooms/:room` | inspector | `findings`, which is needed, and is `[]` if nothing was found: each a `fixture` and its `defects`. Optional `removals`: each an `alteration` and its `removal_cents`. A second report replaces the first, so send both lists again |
| `POST /move-out/close` | inspector | Assesses the charges. Every room needs a report, each of the member's alterations an estimate, and each notice an answer |
| `GET /charges` | | A charge has the id of its fixture or alteration. An unanswered one has its own `answer_by`, from which the committee may decide it. The move-out's `answer_by` is always that of the closing |
| `POST /charges/:charge/accept` | its member | |
| `POST /charges/:charge/contest` | its member | `reason` |
| `POST /charges/:charge/decision` | committee | `cents`, `reason`. Until the settlement, it can also lower a charge that's `accepted` |
| `PUT`, `DELETE /adoptions/:alteration` | incoming member | Gives or withdraws consent |
| `POST /handover` | office | Optional. Begins the incoming member's tenancy and passes the alterations on, without waiting for the settlement. Returns `next_tenancy`, which the move-out then shows too |
| `GET`, `POST /settlement` | office | The amounts, the repair list, and the `next_tenancy` if there's an incoming member. After a handover, those last two are the handover's |

A defect has a `kind`, a `count` of spots, `repair_cents` for all of them, and an optional `note`. The kinds
are `scuff`, `fading`, `scratch`, `stain`, `burn`, `hole`, `crack`, `breakage` and `loss`.

**Always count all spots of a kind, old ones too.** An inspector's count is taken as sent. It replaces the record's, and
isn't added to it, so with three scratches on record, one more is sent as 4. A count below the record's leaves that as
it is, and records no new spot. The estimate is for all spots too, even when a notice is upheld. It replaces the
record's along with the count, so one that's too low can raise the member's charge.

**For a typo in a fixture's name, date, life or price, correct it with `PUT /fixtures/:fixture`.** It stays the same
fixture, with its defects, canceled findings and notices. Do that before the inspection is closed, since a charge
that's been assessed doesn't change. After that, have the committee lower the charge before you settle. Only retire a
fixture that's really gone: one that's entered again is a new one, and starts clean, so a member could be charged for
damage that was there before them.

An apartment has up to 50 rooms, 500 fixtures and 200 alterations, and a tenancy up to 200 notices. A price or an
estimate goes up to a million euros, a count to 1,000 and a fixture's life to 100 years. A room's name has up to 60
characters, other names and notes 200, and reasons 2,000.

## What's proved

These hold for every route, assuming that sign-in and the store's library work as they say, and that the store gives
out ids in order. Those marked † also assume that only these routes have written the data. They're proved from an empty
server on, and nothing checks the rows that an older build saved. Older builds also didn't save the day on which a
tenancy was created, when an adoption fell through, or who found an alteration. Where one of those is missing, the part
of a rule that needs it doesn't apply.

A *spot* is one scratch, one burn or the like, and to *strike* something is to record that it's repaired or gone. The
*closing* ends an inspection. A *canceled finding* is a defect from the reports of a move-out that was canceled.

The proofs take what the office and the inspectors enter as true. They match damage by its fixture and its kind, so
they don't stop a charge for old damage that's reported as another kind, or on a fixture that was entered again.

**The record**
- A defect's spots only leave an apartment's record when an inspector strikes that kind from that fixture, or
  the office retires the fixture. A closing puts all the spots that were found on the record.
- A new starting record has every fixture, defect and alteration that's on the apartment's record. It never
  loses any of them, or a count, an estimate or a note that it has shown, or a fixture's name, date, life or price.
- Until a member's inspection is closed, every spot on the apartment's record is on their starting record. And
  any spot that a starting record gains is then on the apartment's record too. †
- The spots in a room report go on the member's starting record if it's saved on or before the move-in day, or
  while the move-out date is before that day.
- A cancellation keeps every spot in its reports as a canceled finding. That only ends by going on the apartment's
  record, when an inspector strikes its kind, or when the office retires the fixture. A closing puts any that
  are left on the apartment's record, which the next starting record is taken from.

**Corrections**
- Only the office changes a fixture's name, date, life or price on an apartment's record, and its room never changes.
- A correction adds, changes and removes no defect, on the apartment's record or on any starting record, and no
  canceled finding, notice, room report or charge.
- Until the resident's inspection is closed, their starting record gets the corrected values too, if the fixture is on
  it or its corrected date is before their move-in day. †
- On a starting record, only the office changes those values, only to the apartment's, and never after that member's
  inspection is closed. †

**Notices**
- Only a tenancy's member gives a notice, about a fixture that's on their starting record and isn't retired. None is
  taken after their inspection is closed, or more than 14 days after the move-in day. If the tenancy was created after
  that day, the 14 days count from its creation.
- A new notice counts more spots than the starting record has of its fixture and kind, and more than any of that
  tenancy's open notices about them.
- A notice is never removed or reworded. It's answered at most once, by an inspector who is at that moment neither
  that tenancy's member nor its incoming member.
- Upholding a notice puts its spots on both records, and a fixture isn't retired while a notice about it is open. †
- An inspection is only closed once each of the member's notices is rejected, with a reason, or has its spots on
  their starting record, where they cost nothing. †

**Charges**
- Charges are only made when an inspection is closed. Each has the findings or the estimate in its room's saved
  report, and afterwards only its answer and its decision can change.
- A member whose move-out date is before their move-in date never moved in, and is assessed 0 for any fixture.
- For anyone else, a charge for a fixture is exactly the new spots' share of its repairs, counted up to its
  replacement price, less the share that age has taken. But no kind's share counts for more than its estimate has risen
  above the one in the starting record's `defects` at the closing. Scuffs, fading and the spots on that record cost
  nothing.
- That charge is never more than the fixture was still worth on the move-out date. Both rules go by the date, life and
  price that the apartment's record has at the closing, so a correction before then can raise a charge as well as lower it.
- The earlier damage that's shown is at least the lower of each kind's two estimates, added up.
- A removal is only assessed against the member who's responsible for it.
- Only the office sets the move-out date, and an inspection isn't closed before it. After the closing, the date,
  the time of the closing, the reports and the list of inspectors never change.

**Alterations**
- Each alteration names exactly one responsible party, and only an inspector can strike it. The duty passes to a
  member only while their own consent stands, and to the cooperative only by an act of the office.
- An alteration that someone else records on or before a member's move-in day doesn't start out as that member's. Nor
  does one that's recorded while their move-out date is before their move-in date. If their inspection isn't closed
  yet, it goes on their starting record instead.
- Only an approved alteration can be adopted, and an approval isn't taken back.
- The only consent that can stand is the incoming member's, and the duty only passes to them in the change that
  starts their tenancy. †
- A handover, or a settlement without one, hands each of the departing member's alterations to its adopter, or else
  to the cooperative. No member is responsible for one in an apartment that they aren't renting. †

**Handovers**
- Only the office hands over, once, between the closing and the settlement. That starts the incoming member's
  tenancy, and the move-out doesn't change afterwards.
- A handover notes each alteration as it was then. From then on, only the member's answer or the committee's decision
  changes a charge's status, except to `may_stay`, which costs nothing. †
- The settlement after a handover has the handover's next tenancy and repair list. It changes no tenancy, fixture,
  alteration, starting record, notice, move-out or charge, and nobody else's amounts.

**Disputes and settlements**
- Only the departing member answers a charge. They can't take an acceptance back, and a decision is final.
- An accepted charge is never open again, and never costs more than the assessed amount that was accepted.
- The committee only decides a charge that's contested or accepted, or that has stood unanswered for 14 days in a row.
  They count from the closing. For a removal, they start again whenever an adoption of it falls through.
- A room's report and the closing come from an inspector, and a decision from a committee member, who is at that
  moment neither the departing nor the incoming member.
- Whoever records or strikes a defect, or strikes an alteration or a canceled finding, is an inspector who's neither the
  apartment's current member nor its incoming one. After a handover, that no longer bars the member who left, even
  while their own charges are in dispute. †
- A dispute isn't decided by anyone who reported a room of that move-out, closed it, or added an alteration or
  a defect to the member's record while it was open. A move-out that's canceled doesn't count toward a later one.
- Nor is it decided by anyone who answered one of the member's notices while the move-out was open. †
- A charge isn't decided by anyone who has rented that apartment since, or who rejected one of that tenancy's notices
  about its fixture.
- An alteration's charge isn't decided by the inspector who recorded it, however long ago.
- A settlement has a line for every charge, and can't be made while one is open. A line is 0 if it's for removing
  an alteration that's gone, stays or is adopted. After a handover, that's as it was noted then, or as the office has
  waived it since. Otherwise a line is just what the member accepted or the committee decided, or 0 if nothing was
  assessed. It's never more than was assessed.
- The reply shows each line's status, what's owed for it, and the total.
- A settlement, its charges and its move-out never change.
- A settlement without a handover starts the incoming member's tenancy, and an apartment has at most one that's
  neither handed over nor settled. †

**Privacy**

What a member without a post reads doesn't depend on anyone else's charges, answers, decisions or settled
amounts, and nor does a refusal. The one exception is that an incoming member sees the estimate for removing an
approved alteration. That's proved in src/privacy.stet for each `GET` under `/me/` and `/tenancies/`, the list of
alterations and `/disputes`. It's also proved that a post shows an incoming member no more of the departing
member's charges, answers, decisions or settled amounts on those routes, apart from `/disputes`.

The proof trusts each handler to pass the real caller, and says nothing of timing, writes or a route that's added
later.

A repeated closing, answer, decision or settlement only gets its first reply once the caller has passed the same check
as for reading a tenancy's charges, and no other write builds a charge's JSON or a settlement's lines. That the check
is made for the right tenancy is only tested.

Findings and estimates aren't secret from the next member, since they go on the starting record and the repair list, so
that member can work out what was assessed.

Every change is also checked at run time against the rules in src/rules.stet, whoever saved the older rows. The
facts in src/rules/valid.stet, and the one about a charge's status in src/rules/handovers.stet, are only proved.

## What's only tested

- That a route saves what it was sent, such as a room's findings, a defect, a correction, a decision's amount or the
  withdrawal of a consent, and that it accepts a valid request.
- That a report without `findings` is refused, and changes nothing.
- That a correction can't have a date in the future, and that one with the same values changes nothing.
- That a closing leaves no finding or alteration without a charge, and needs a report of every room.
- That canceled findings stay off the resident's starting record, and so out of their charges, and off the repair
  list until the closing. Also their estimates and notes, that a closing never lets them lower an estimate on record,
  and that a repair or a retirement does end them.
- That a notice is accepted up to its last day, the limit of 200, that the member can read it and its answer, that a
  rejection records no defect, the estimate and note that an upheld one records, the list of open ones, and the code
  and message for a count that's too low.
- That `may_stay` after a handover does waive the charge, and that the handover leaves the member's move-ins.
- That the committee may decide once the 14 days are over, and that the list of disputes follows them.
- That the committee may decide an accepted charge at once, and that the list of disputes leaves it out.
- The repair list and its estimates, that the office can call off a removal on it, and what the replies show, such
  as `answer_by`, apart from what a settlement says is owed.
- That a fixture that was installed after the move-out date costs nothing.
- That every room can be named in a path.
- That an old fixture can't be added after the move-in day, and which German date it is.
- That members' writes give away nothing of another's charges, and that no write copies a charge to where
  another member can read it. Three scenes test that, each played with two versions of the charges.
- That staff don't see the disputes of the member whom they follow, or the charges of anyone whose apartment
  they rent later without having been named as incoming.
- That other repeated writes get their first reply, and that none is done twice.
- Who may read anything else, and the other tests of who may do what.
- Crashes, disk faults and races around a handover or a settlement, races around a notice or a correction, and the
  largest apartment on the built server.
