# Apartment move-out settlement

This is an HTTP service for a housing cooperative. When a member moves out, it works out what they owe for damage and
for things that they built in. It leaves out normal wear, damage that was there before them, and the value that was
lost through age. The member can contest each charge, and a committee decides the disputes. The result is a settlement,
a list of repairs, and a record of the apartment as the next member finds it.

SPEC.md is the owner's brief. NOTES.md has the rules that must always hold, and the finer ones that this page leaves
out.

## Terms

**People**
- A *member* is anyone who has signed up. They see nothing until the office lets them an apartment, names them as the
  next to move in, or gives them a post.
- The *office* is the account that acts for the cooperative. A server has one cooperative.
- A *post* makes a member an *inspector* or puts them on the *committee*. The office and those with a post are the
  *staff*.
- The *departing member* is the one who's moving out, and the *incoming member* is the one who's named to follow them.

**An apartment**
- A *fixture* is something that the cooperative has put in a room, such as a floor. It has a date of installation, an
  expected life and a replacement price. The office *corrects* a typo in it, and *retires* it when it's gone.
- A *spot* is one scratch, one burn or the like. A *defect* is all of a fixture's spots of one kind, with one *estimate*
  for repairing them. The kinds `scuff` and `fading` are *wear*. The others are *damage*: `scratch`, `stain`, `burn`,
  `hole`, `crack`, `breakage` and `loss`.
- An *alteration* is something that a member built in, such as a kitchen. Either a member or the cooperative is
  *responsible* for it, which is the duty to remove it.
- The *apartment's record* has its fixtures, defects and alterations as they are now. An inspector *strikes* a defect or
  an alteration from it once it's repaired or gone.
- The *repair list* has every defect on that record with an estimate above 0, whoever pays for it, and every alteration
  that was left for the cooperative to remove.

**A tenancy**
- A *tenancy* is one member's stay in one apartment. That member is its *resident* until their inspection is closed.
- Its *starting record* is the apartment as the member found it. A member isn't charged for the spots that are on it.
- A *notice* is the member's claim that their starting record missed some damage.

**A move-out**
- A *report* is what an inspector saw in one room during a move-out's inspection. The defects in it are its *findings*.
- A *canceled finding* is one from a move-out that the office then canceled.
- The *closing* ends the inspection, and turns the reports into charges.
- A *charge* is what the departing member is asked to pay for one fixture, or for the *removal* of one alteration. The
  amount that the closing works out is the *assessed* one.
- A *dispute* is a charge that's waiting for the committee's *decision*.
- The incoming member *adopts* an alteration by giving their *consent* to become responsible for it.
- A *handover* passes the apartment to the incoming member before the charges are all agreed.
- The *settlement* fixes what the departing member owes, with a *line* for each charge.

## Running it

Build the server and start it. The two settings create the office's account at the first start.

    stet build
    OFFICE_NAME=office OFFICE_PASSWORD='a long password' tmp/main

It listens on `HOST` and `PORT`, which are 127.0.0.1 and 8080 by default. It keeps its data in the folder `DATA`, which
is data/ by default.

This example takes a new server through one move-out. Run it in a second terminal. It needs curl 7.82 or later, and
Python 3.

```sh
call() { curl -sS -X "$2" "127.0.0.1:8080$3" -H "Authorization: Bearer $1" --json "${4-}"; }
field() { python3 -c "import json, sys; print(json.load(sys.stdin)['$1'])"; }
enter() { curl -sS "127.0.0.1:8080/$1" --json '{"name":"'$2'","password":"a long password"}' | field token; }
id_of() { call $1 GET /me | field id; }

# Ines and Ann sign up, and the office makes Ines an inspector.
office=$(enter login office); ines=$(enter join ines); ann=$(enter join ann)
call $office PUT /members/$(id_of $ines)/post '{"post":"inspector"}'

# Ann moves in, with three scratches in the floor on record.
flat=/apartments/$(call $office POST /apartments '{"address":"Lindenweg 4","rooms":["hall"]}' | field id)
floor=$(call $office POST $flat/fixtures '{"room":"hall","name":"Parquet",
  "installed_on":"2010-03-01","life_years":20,"replacement_cents":240000}' | field id)
call $ines POST $flat/fixtures/$floor/defects '{"kind":"scratch","count":3,"repair_cents":0}' | field name
stay=/tenancies/$(call $office POST $flat/tenancies \
  '{"member":"'$(id_of $ann)'","moved_in_on":"2020-01-01"}' | field id)

# She leaves four scratches, accepts the charge for them, and is settled.
call $office PUT $stay/move-out '{"moves_out_on":"2025-03-01"}' | field stage
call $ines PUT $stay/move-out/rooms/hall '{"findings":[{"fixture":"'$floor'",
  "defects":[{"kind":"scratch","count":4,"repair_cents":40000}]}]}'
call $ines POST $stay/move-out/close > /dev/null
call $ann POST $stay/charges/$floor/accept | field status
call $office POST $stay/settlement | field total_cents
```

It prints these lines:

```text
Parquet
inspecting
accepted
2500
```

Ann owes 25 euros. One of the four scratches is new, so a quarter of the 400 euros is hers. The floor has a quarter of
its life left, so she pays a quarter of that.

## How a move-out goes

1. **The member moves in.** The office lets them the apartment, and their starting record is copied from the
   apartment's. For 14 days after the move-in day, they can give notice of damage that it missed. If the tenancy was
   created after that day, the 14 days count from its creation. An inspector upholds a notice, which puts it on both
   records, or rejects it with a reason.
2. **The member lives there.** They declare their alterations, or an inspector records them. The office can refuse one,
   or approve it so that the next member may adopt it. Either way the member stays responsible, unless the office says
   that it may stay, which makes it the cooperative's. A defect that an inspector records outside a report goes on the
   resident's starting record too, so they aren't charged for it.
3. **The office opens the move-out** by setting its date, and may name an incoming member. Until the closing, it can
   move the date or cancel. Canceling drops the reports but keeps their findings, which go on the apartment's record at
   the next closing.
4. **An inspector reports each room,** with all the defects that they see, old or new, and an estimate for removing each
   of the member's alterations.
5. **An inspector closes the inspection,** on the move-out date or later. Every room needs a report, each of the
   member's alterations an estimate, and each notice an answer. The closing assesses the charges, and puts the findings
   on the apartment's record.
6. **The member accepts or contests each charge.** The committee may decide a contested one at once, and an unanswered
   one after 14 days, since silence isn't acceptance. Until the settlement, it may also decide an accepted one, as when
   a typo comes to light. It can lower a charge but not raise it. It doesn't vote here: one of its members, who has no
   stake in the charge and had no hand in it, records what it decided.
7. **The incoming member may adopt approved alterations.** They see those and their estimates after the closing, and can
   withdraw a consent until the handover or the settlement. A removal costs the departing member nothing if the
   alteration is adopted, gone or may stay.
8. **The office may hand the apartment over,** so that a dispute doesn't hold up the next member. Their tenancy begins,
   they become responsible for what they adopted, and the cooperative takes on the other alterations.
9. **The office settles,** once every charge is accepted, decided or costs nothing. Without a handover, that also passes
   the apartment on in the same way. After one, it only fixes the amounts, and shows the handover's repair list and next
   tenancy.

### What a charge comes to

A removal costs its estimate, whatever the alteration's age. A fixture's charge is worked out like this:

1. Wear costs nothing.
2. For each kind of damage, the member bears the new spots' share of the estimate. A spot is new if the report counts
   more of its kind than the starting record has for that fixture.
3. That share is never more than the estimate has risen above the one in the starting record's `defects` at the closing.
   Each estimate, and the sum of the shares, counts only up to the fixture's replacement price.
4. The share that age has taken comes off. A fixture loses its value in a straight line over its expected life. Its age
   is taken on the move-out date, and a month that has begun counts as gone. Fractions of a cent aren't charged.

The charge's `split` shows how much of the repair is wear, earlier damage, depreciation and the member's.

## Routes

Bodies are JSON, money is in euro cents, and dates are German ones, written like `2027-03-01`. Signing up or logging in
returns a `token`, which the other requests send as a bearer token. A refusal has an `error` code, a `message`, and
sometimes the `field` or the id at fault. A write can be retried safely with an `idempotency-key` header, though a reply
with charges isn't sent again to someone who may no longer read them. A paged list takes `?limit=`, from 1 to 200, and
`?from=`, which is the `next` of the page before.

| Route | Who | What it does | Body |
|-|-|-|-|
| `POST /join`, `POST /login` | anyone | Signs up, or logs in | `name`, `password` |
| `GET /me` | signed in | Shows the caller's id and role | |
| `POST /logout` | signed in | Ends this session | |
| `PUT /me/password` | signed in | Changes the password | `password`, `new_password` |
| `GET /me/tenancies` | signed in | Lists the caller's tenancies | |
| `GET /me/move-ins` | signed in | Lists where they're to move in, and what they can adopt | |
| `GET /members` | office | Lists the members, in pages | |
| `PUT`, `DELETE /members/:member/post` | office | Gives or ends a post | `post`: `inspector` or `committee` |
| `POST /apartments` | office | Adds an apartment | `address`, `rooms` |
| `GET /apartments` | staff | Lists the apartments, in pages | |
| `GET /disputes` | staff | Lists the disputes, in pages | |
| `GET /notices` | staff | Lists the open notices, oldest first, in pages | |
| `GET /healthz` | anyone | Shows that the server is up | |

These routes are under `/apartments/:apartment`.

| Route | Who | What it does | Body |
|-|-|-|-|
| `GET` | staff | Shows its rooms, fixtures, defects and `canceled_findings` | |
| `POST /fixtures` | office | Adds a fixture | `room`, `name`, `installed_on`, `life_years`, `replacement_cents` |
| `PUT /fixtures/:fixture` | office | Corrects it | `name`, `installed_on`, `life_years`, `replacement_cents` |
| `DELETE /fixtures/:fixture` | office | Retires it | |
| `POST /fixtures/:fixture/defects` | inspector | Records a defect | `kind`, `count`, `repair_cents`, optional `note` |
| `DELETE /fixtures/:fixture/defects/:kind` | inspector | Strikes a defect, and a canceled finding of its kind | |
| `POST /alterations` | resident, inspector | Records an alteration | `room`, `name` |
| `GET /alterations` | its member, staff | Lists them, with who is `responsible` | |
| `PUT /alterations/:alteration/approval` | office | Sets its approval | `approval`: `refused`, `approved` or `may_stay` |
| `DELETE /alterations/:alteration` | inspector | Strikes it | |
| `POST /tenancies` | office | Lets the apartment | `member`, `moved_in_on` |
| `GET /tenancies` | staff | Lists its tenancies | |
| `GET /repairs` | staff | Shows its repair list | |

These routes are under `/tenancies/:tenancy`. The tenancy's member and the staff may use each `GET`. But staff who are
named to follow that member, or who rent the apartment later, can't read the charges, the disputes or the settlement.

| Route | Who | What it does | Body |
|-|-|-|-|
| `GET /starting-record` | | Shows the starting record | |
| `POST /notices` | its member | Gives a notice | `fixture`, `kind`, `count`, optional `note` |
| `POST /notices/:notice/uphold` | inspector | Upholds it | `repair_cents` |
| `POST /notices/:notice/reject` | inspector | Rejects it | `reason` |
| `GET`, `PUT`, `DELETE /move-out` | office | Shows, sets or cancels the move-out | `moves_out_on` |
| `PUT`, `DELETE /incoming` | office | Names or drops the incoming member | `member`, `moves_in_on` |
| `GET`, `PUT /move-out/rooms/:room` | inspector | Shows or saves a report | `findings`, optional `removals` |
| `POST /move-out/close` | inspector | Closes the inspection | |
| `GET /charges` | | Lists the charges | |
| `POST /charges/:charge/accept` | its member | Accepts a charge | |
| `POST /charges/:charge/contest` | its member | Contests it | `reason` |
| `POST /charges/:charge/decision` | committee | Decides it | `cents`, `reason` |
| `PUT`, `DELETE /adoptions/:alteration` | incoming member | Gives or withdraws consent | |
| `POST /handover` | office | Hands the apartment over | |
| `GET`, `POST /settlement` | office | Shows or makes the settlement | |

In a report, each of the `findings` has a `fixture` and its `defects`, and the list is `[]` if nothing was found. Each
of the `removals` has an `alteration` and its `removal_cents`.

A starting record also shows the tenancy's `notices`, and `notices_until`, which is the last day for one. A notice's
`status` is `open` until it's answered, and it then has `answered_by`. If a defect was recorded again, its fixture has
`other_entries`, with what else was written. If a fixture was corrected, it has `earlier_values`.

A charge has the id of its fixture or alteration. An unanswered one has its own `answer_by`, from which the committee
may decide it. The move-out's `answer_by` always counts from the closing. A handover returns the `next_tenancy`, which
the move-out then shows too. A settlement has its `lines`, their `total_cents`, the `repairs`, and the `next_tenancy` if
there's an incoming member.

## Limits

- **Always count all spots of a kind, old ones too.** A count replaces the record's, and isn't added to it, so with
  three scratches on record, one more is sent as 4. An inspector's count is taken as sent, and one that's no higher than
  the record's adds no spot.
- **An estimate that's too low can raise a member's charge.** It's for all spots of its kind, even when a notice is
  upheld, and it replaces the one that a rise counts from. Say that one hole is on record at 100000, and a notice of two
  is upheld at 0. Three holes at 101000 then cost 8416 on the example's floor, where they would have cost 250.
- **All spots of a kind count the same.** So a member who adds a small one pays toward a large old one, as far as the
  estimate has risen.
- **A room's second report replaces its first,** so send both of its lists again.
- **Old damage that's reported as another kind is charged,** as when three old scratches are called cracks. The member
  has to contest it.
- **Only retire a fixture that's really gone, and correct one that has a typo.** A fixture that's entered again is a new
  one and starts clean, so a member could be charged for damage that was there before them.
- **Correct a fixture before the closing.** A later correction changes neither the charge nor the departing member's
  starting record, and nothing tells them of it. Have the committee lower the charge before you settle.
- **A correction can raise a charge,** even during a move-out. The member only sees the earlier values if the fixture is
  on their starting record, and otherwise those are kept nowhere.
- **A typo in a tenancy's dates can't always be put right.** A move-in date never changes, and a move-out date doesn't
  after the closing. A new tenancy can't begin before the last one's move-out date, so ending a mistyped one may not
  help.
- **If a member backs out, open their move-out before their move-in day.** From that day on, a move-out can't be
  dated before it, so they count as having moved in, and can be charged for what's found afterwards.
- **A notice can't be given about a fixture that isn't on the starting record,** such as one that was installed on the
  move-in day and entered after the tenancy was created. Only an inspector can record that it came damaged.
- **There's no notice for an alteration.** If the new member's move-in day is already past at the handover, an
  alteration that an inspector then finds is theirs to remove, even if the member before left it.
- **An alteration that's found between the closing and the next move-in never gets on the repair list.** It's the
  cooperative's and may stay, and the office can't refuse it.
- **A departing member can hold up the closing.** Each alteration that they declare after its room's report needs an
  estimate, so the inspector has to report that room again.
- **The cooperative isn't paid for a removal that it does early.** An alteration that's struck before the handover or
  the settlement costs the member nothing, whoever did the work.
- **A removal that's struck after the handover can't be waived any more.** The office gets 404 for `may_stay`, so one
  that's struck by mistake is still owed, unless the committee lowers it.
- **A former member doesn't count as involved in the next tenancy.** After the handover, one who's an inspector can
  answer the new member's notices, and strike the damage or the alteration that they're still disputing. That takes it
  off the repair list, but leaves their charge. One who's on the committee may decide the next member's disputes.
- **`depreciation_cents` isn't only age.** It also holds what the new damage's estimate has above the fixture's price.
- **The next member can work out what was assessed,** since findings and estimates go on their starting record and on
  the repair list.
- **An office account can't be shut out.** A restart with a new `OFFICE_PASSWORD` doesn't change its password. One with
  a new `OFFICE_NAME` adds a second office, and the first keeps all of its access.
- **Anyone can sign up under a name that looks like a member's,** such as "ann" with a Cyrillic first letter. Ask the
  member for the id that `GET /me` shows them before you let them an apartment or give them a post.
- **Accounts can't be deleted, and a forgotten password can't be reset,** since the service sends no mail.
- **The service moves no money,** and knows nothing of deposits or shares.
- **Sizes are limited.** An apartment has up to 50 rooms, 500 fixtures and 200 alterations, and a tenancy up to 200
  notices. A price or an estimate goes up to a million euros, a count to 1,000 and a fixture's life to 100 years. A
  room's name has up to 60 characters, other names and notes 200, and reasons 2,000. A report of thousands of defects
  with the longest notes can still get 413.

## What's proved

`stet prove` shows that the statements below hold for every route. It assumes that sign-in and the store's library work
as they say, and that the store gives out ids in order. The proofs take what the office and the inspectors enter as
true. They match damage by its fixture and its kind, so they don't stop a charge for old damage that's reported as
another kind, or on a fixture that was entered again.

Those marked † also assume that only these routes have written the data. They're proved from an empty server on, and
nothing checks the rows that an older build saved. Older builds also didn't save the day on which a tenancy was created,
when an adoption fell through, or who found an alteration. Where one of those is missing, the part of a rule that needs
it doesn't apply.

**The record**
- A defect's spots only leave an apartment's record when an inspector strikes that kind from that fixture, or
  the office retires the fixture. A closing puts all the spots that were found on the record.
- A new starting record has every fixture, defect and alteration that's on the apartment's record. It never
  loses any of them, or a count, an estimate or a note that it has shown, or a fixture's name, date, life or price.
- Until a member's inspection is closed, every spot on the apartment's record is on their starting record. And
  any spot that a starting record gains is then on the apartment's record too. †
- The spots in a room report go on the member's starting record if it's saved on or before the move-in day, or
  while the move-out date is before that day.
- A cancellation keeps every spot in its reports as a canceled finding. That only ends by going on the apartment's
  record, when an inspector strikes its kind, or when the office retires the fixture. A closing puts any that
  are left on the apartment's record, which the next starting record is taken from.

**Corrections**
- Only the office changes a fixture's name, date, life or price on an apartment's record, and its room never changes.
- A correction adds, changes and removes no defect, on the apartment's record or on any starting record, and no
  canceled finding, notice, room report or charge.
- Until the resident's inspection is closed, their starting record gets the corrected values too, if the fixture is on
  it or its corrected date is before their move-in day. †
- On a starting record, only the office changes those values, only to the apartment's, and never after that member's
  inspection is closed. †

**Notices**
- Only a tenancy's member gives a notice, about a fixture that's on their starting record and isn't retired. None is
  taken after their inspection is closed, or more than 14 days after the move-in day. If the tenancy was created after
  that day, the 14 days count from its creation.
- A new notice counts more spots than the starting record has of its fixture and kind, and more than any of that
  tenancy's open notices about them.
- A notice is never removed or reworded. It's answered at most once, by an inspector who is at that moment neither
  that tenancy's member nor its incoming member.
- Upholding a notice puts its spots on both records, and a fixture isn't retired while a notice about it is open. †
- An inspection is only closed once each of the member's notices is rejected, with a reason, or has its spots on
  their starting record, where they cost nothing. †

**Charges**
- Charges are only made when an inspection is closed. Each has the findings or the estimate in its room's saved
  report, and afterwards only its answer and its decision can change.
- A member whose move-out date is before their move-in date never moved in, and is assessed 0 for any fixture.
- For anyone else, a charge for a fixture is exactly the new spots' share of its repairs, counted up to its
  replacement price, less the share that age has taken. But no kind's share counts for more than its estimate has risen
  above the one in the starting record's `defects` at the closing. Scuffs, fading and the spots on that record cost
  nothing.
- That charge is never more than the fixture was still worth on the move-out date. Both rules go by the date, life and
  price that the apartment's record has at the closing, so a correction before then can raise a charge as well as lower
  it.
- The earlier damage that's shown is at least the lower of each kind's two estimates, added up.
- A removal is only assessed against the member who's responsible for it.
- Only the office sets the move-out date, and an inspection isn't closed before it. After the closing, the date,
  the time of the closing, the reports and the list of inspectors never change.

**Alterations**
- Each alteration names exactly one responsible party, and only an inspector can strike it. The duty passes to a
  member only while their own consent stands, and to the cooperative only by an act of the office.
- An alteration that someone else records on or before a member's move-in day doesn't start out as that member's. Nor
  does one that's recorded while their move-out date is before their move-in date. If their inspection isn't closed
  yet, it goes on their starting record instead.
- Only an approved alteration can be adopted, and an approval isn't taken back.
- The only consent that can stand is the incoming member's, and the duty only passes to them in the change that
  starts their tenancy. †
- A handover, or a settlement without one, hands each of the departing member's alterations to its adopter, or else
  to the cooperative. No member is responsible for one in an apartment that they aren't renting. †

**Handovers**
- Only the office hands over, once, between the closing and the settlement. That starts the incoming member's
  tenancy, and the move-out doesn't change afterwards.
- A handover notes each alteration as it was then. From then on, only the member's answer or the committee's decision
  changes a charge's status, except to `may_stay`, which costs nothing. †
- The settlement after a handover has the handover's next tenancy and repair list. It changes no tenancy, fixture,
  alteration, starting record, notice, move-out or charge, and nobody else's amounts.

**Disputes and settlements**
- Only the departing member answers a charge. They can't take an acceptance back, and a decision is final.
- An accepted charge is never open again, and never costs more than the assessed amount that was accepted.
- The committee only decides a charge that's contested or accepted, or that has stood unanswered for 14 days in a row.
  They count from the closing. For a removal, they start again whenever an adoption of it falls through.
- A room's report and the closing come from an inspector, and a decision from a committee member, who is at that
  moment neither the departing nor the incoming member.
- Nor is a charge decided by anyone who has rented that apartment since, or who had a hand in it:
  - Whoever reported a room of that move-out, closed it, or added an alteration or a defect to the member's record while
    it was open. A move-out that's canceled doesn't count toward a later one.
  - Whoever answered one of the member's notices while the move-out was open. †
  - Whoever rejected one of that tenancy's notices about the charge's fixture.
  - The inspector who recorded the charge's alteration, however long ago.
- Whoever records or strikes a defect, or strikes an alteration or a canceled finding, is an inspector who's neither the
  apartment's current member nor its incoming one. After a handover, that no longer bars the member who left, even
  while their own charges are in dispute. †
- A settlement has a line for every charge, and can't be made while one is open. A line is 0 if it's for removing
  an alteration that's gone, stays or is adopted. After a handover, that's as it was noted then, or as the office has
  waived it since. Otherwise a line is just what the member accepted or the committee decided, or 0 if nothing was
  assessed. It's never more than was assessed.
- The reply shows each line's status, what's owed for it, and the total.
- A settlement, its charges and its move-out never change.
- A settlement without a handover starts the incoming member's tenancy, and an apartment has at most one that's
  neither handed over nor settled. †

**Privacy**

What a member without a post reads doesn't depend on anyone else's charges, answers, decisions or settled
amounts, and nor does a refusal. The one exception is that an incoming member sees the estimate for removing an
approved alteration. That's proved in src/privacy.stet for each `GET` under `/me/` and `/tenancies/`, the list of
alterations and `/disputes`. It's also proved that a post shows an incoming member no more of the departing
member's charges, answers, decisions or settled amounts on those routes, apart from `/disputes`.

The proof trusts each handler to pass the real caller, and says nothing of timing, writes or a route that's added
later.

A repeated closing, answer, decision or settlement only gets its first reply once the caller has passed the same check
as for reading a tenancy's charges, and no other write builds a charge's JSON or a settlement's lines. That the check
is made for the right tenancy is only tested.

Every change is also checked at run time against the rules in src/rules/, whoever saved the older rows. The
facts in src/rules/valid.stet, and the one about a charge's status in src/rules/handovers.stet, are only proved.

## What's only tested

`stet test --scripts` runs the tests. They check the following, and nothing proves it.

- A route accepts a valid request, and saves what it was sent, such as a room's findings, a defect, a correction, a
  decision's amount or the withdrawal of a consent.
- A report without `findings` is refused, and changes nothing.
- A correction can't have a date in the future, and one with the same values changes nothing.
- A closing needs a report of every room, and leaves no finding or alteration without a charge.
- Canceled findings stay off the resident's starting record, and so out of their charges, and off the repair list until
  the closing. They keep their estimates and notes, a closing never lets them lower an estimate on record, and a repair
  or a retirement does end them.
- A notice is accepted up to its last day and the limit of 200, and the member can read it and its answer. A rejection
  records no defect, and upholding records the right estimate and note. The list of open notices is right, and so are
  the code and the message for a count that's too low.
- Setting `may_stay` after a handover does waive the charge, and a handover takes the apartment off the incoming
  member's move-ins.
- The committee may decide an unanswered charge once the 14 days are over, and an accepted one at once. The list of
  disputes has the first from then on, and never the second.
- The repair list and its estimates are right, and the office can call off a removal on it.
- The replies show the right values, such as `answer_by`. Of those, only what a settlement says is owed is proved.
- A fixture that was installed after the move-out date costs nothing.
- Every room can be named in a path.
- An old fixture can't be added after the move-in day, and the date changes at midnight in Germany.
- Members' writes give away nothing of another's charges, and no write copies a charge to where another member can read
  it. Three scenes test that, each played with two versions of the charges.
- Staff don't see the disputes of the member whom they follow, or the charges of anyone whose apartment they rent later
  without having been named as incoming.
- Other repeated writes get their first reply, and none is done twice.
- Each route lets in just those who are meant to use it.
- A handover or a settlement happens whole and once, despite crashes, disk faults and races. A notice or a correction
  that races a closing has a consistent outcome.
- The built server takes the largest apartment through its move-outs.
