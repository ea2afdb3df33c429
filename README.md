# Apartment move-out settlement

An HTTP service that settles a housing cooperative's move-outs. An inspector records each room, and the
service separates wear, earlier damage and the value lost through age from what the departing member
owes. That member accepts or contests each charge, the incoming member may adopt alterations, and a
committee decides disputes. The result is a settlement, a repair list and the next tenancy's starting
record. NOTES.md has the rules, and the choices that were made where SPEC.md is silent.

## Running it

    stet build
    OFFICE_NAME=office OFFICE_PASSWORD='a long password' tmp/main

Those two settings create the office's account at the first start. It listens on `HOST` and `PORT`
(127.0.0.1:8080), and keeps its data in the folder `DATA` (data/).

This takes one move-out from start to finish, with curl and Python:

```sh
call() { curl -sS -X "$2" "127.0.0.1:8080$3" -H "Authorization: Bearer $1" --json "${4-}"; }
field() { python3 -c "import json, sys; print(json.load(sys.stdin)['$1'])"; }
enter() { curl -sS "127.0.0.1:8080/$1" --json '{"name":"'$2'","password":"a long password"}' | field token; }
id_of() { call $1 GET /me | field id; }

office=$(enter login office); ines=$(enter join ines); ann=$(enter join ann)
call $office PUT /members/$(id_of $ines)/post '{"post":"inspector"}'

# Ann moves in, with three scratches in the floor on record.
flat=/apartments/$(call $office POST /apartments '{"address":"Lindenweg 4","rooms":["hall"]}' | field id)
floor=$(call $office POST $flat/fixtures '{"room":"hall","name":"Parquet",
  "installed_on":"2010-03-01","life_years":20,"replacement_cents":240000}' | field id)
call $ines POST $flat/fixtures/$floor/defects '{"kind":"scratch","count":3,"repair_cents":0}'
stay=/tenancies/$(call $office POST $flat/tenancies \
  '{"member":"'$(id_of $ann)'","moved_in_on":"2020-01-01"}' | field id)

# She leaves four. A quarter of the 400 euros is new, and the floor has a quarter of its life left.
call $office PUT $stay/move-out '{"moves_out_on":"2025-03-01"}'
call $ines PUT $stay/move-out/rooms/hall '{"findings":[{"fixture":"'$floor'",
  "defects":[{"kind":"scratch","count":4,"repair_cents":40000}]}]}'
call $ines POST $stay/move-out/close
call $ann POST $stay/charges/$floor/accept
call $office POST $stay/settlement    # "total_cents":2500
```

## Routes

Bodies are JSON, money is in euro cents, and dates look like `2027-03-01`. A refusal has an `error` code, a
`message`, and sometimes the `field` or the id at fault. A write can be retried safely with an
`idempotency-key` header. *Staff* are the office, inspectors and the committee. A paged list takes
`?limit=` and `?from=`, which is the `next` of the page before.

| Route | Who | Body, or what it does |
|-|-|-|
| `POST /join`, `POST /login` | anyone | `name`, `password`. Returns a bearer `token` |
| `GET /me`, `POST /logout` | signed in | |
| `PUT /me/password` | signed in | `password`, `new_password` |
| `GET /me/tenancies` | signed in | Their own tenancies |
| `GET /me/move-ins` | signed in | Where they're the incoming member, and the alterations on offer |
| `GET /members` | office | Paged |
| `PUT`, `DELETE /members/:member/post` | office | `post`: `inspector` or `committee` |
| `POST /apartments` | office | `address`, `rooms` |
| `GET /apartments` | staff | Paged |
| `GET /disputes` | staff | The charges that the committee may decide. Paged |
| `GET /healthz` | anyone | |

Under `/apartments/:apartment`:

| Route | Who | Body, or what it does |
|-|-|-|
| `GET` | staff | Its rooms, fixtures and defects |
| `POST /fixtures` | office | `room`, `name`, `installed_on`, `life_years`, `replacement_cents` |
| `DELETE /fixtures/:fixture` | office | Retires it |
| `POST /fixtures/:fixture/defects` | inspector | A defect that isn't the resident's |
| `DELETE /fixtures/:fixture/defects/:kind` | inspector | It has been repaired |
| `POST /alterations` | resident, inspector | `room`, `name`. What an inspector finds up to and including the move-in day is the cooperative's |
| `GET /alterations` | resident, staff | Each with who is `responsible` for removing it |
| `PUT /alterations/:alteration/approval` | office | `approval`: `refused`, `approved`, or `may_stay`, which makes it the cooperative's |
| `DELETE /alterations/:alteration` | inspector | It has been removed |
| `POST /tenancies` | office | `member`, `moved_in_on` |
| `GET /tenancies`, `GET /repairs` | staff | |

Under `/tenancies/:tenancy`, in the order of a move-out. Its member and staff may use each `GET`.

| Route | Who | Body, or what it does |
|-|-|-|
| `GET /starting-record` | | The fixtures, defects and alterations as the member found them |
| `GET`, `PUT`, `DELETE /move-out` | office | `moves_out_on` |
| `PUT`, `DELETE /incoming` | office | `member`, `moves_in_on` |
| `GET`, `PUT /move-out/rooms/:room` | inspector | `findings`: each a `fixture` and its `defects`. `removals`: each an `alteration` and its `removal_cents` |
| `POST /move-out/close` | inspector | Assesses the charges. Every room needs a report, and each of the member's alterations an estimate |
| `GET /charges` | | A charge has the id of its fixture or alteration |
| `POST /charges/:charge/accept` | its member | |
| `POST /charges/:charge/contest` | its member | `reason` |
| `POST /charges/:charge/decision` | committee | `cents`, `reason` |
| `PUT`, `DELETE /adoptions/:alteration` | incoming member | Gives or withdraws consent |
| `GET`, `POST /settlement` | office | The amounts, the repair list, and the `next_tenancy` if there's an incoming member |

A defect has a `kind`, a `count` of spots, `repair_cents` for all of them, and an optional `note`. The kinds
are `scuff`, `fading`, `scratch`, `stain`, `burn`, `hole`, `crack`, `breakage` and `loss`.

An apartment has up to 50 rooms, 500 fixtures and 200 alterations. A price or an estimate goes up to a
million euros, a count to 1,000 and a fixture's life to 100 years. A room's name has up to 60 characters,
other names and notes 200, and reasons 2,000.

## What's proved

These hold for every route, assuming that sign-in and the store's library work as they say.

- A member whose move-out date is before their move-in date never moved in, and is assessed 0 for any fixture.
- For anyone else, a charge for a fixture is exactly the new spots' share of its repairs, counted up to its
  replacement price, less the share that age has taken. Wear and the spots on the member's starting record
  cost nothing, and the charge is never more than the fixture was still worth on the move-out date.
- The spots in a room report that's saved before the move-in day go on the member's starting record.
- A starting record never loses a defect's spots or an alteration.
- An alteration that someone else records doesn't start out as a member's if that's on or before their move-in
  day, or while their move-out date is before their move-in date.
- Each alteration names exactly one responsible party, and only an inspector can strike it. The duty passes
  to a member only while their own consent stands, and to the cooperative only by an act of the office. A
  removal is only assessed against the member who's responsible for it.
- Each line of a settlement is 0, or what the member themselves accepted, or what the committee decided, and
  is never more than was assessed. A settlement and its charges never change.
- A room's report comes from an inspector, and a decision from a committee member, who is at that moment
  neither the departing nor the incoming member. Whoever decides isn't on the move-out's list of inspectors.

Every change is also checked at run time against those rules on stored data, and against one that isn't
proved: a new starting record has every fixture and defect that was on the apartment's record.

## What's only tested

- That the findings and estimates in a charge are the ones that the inspector reported, that they go on the
  apartment's record, and that everyone who inspected is on the list.
- That a defect recorded outside a room report, and an alteration found before the move-in, go on the member's
  starting record, and that an alteration which they declare, or which is found later, is theirs.
- The split that a member who never moved in is shown, and which German date it is.
- That a settlement leaves out no charge that's owed, its total, and the repair list.
- Which kinds of defect are wear, the order of the stages, the 14 days, and when a consent ends.
- Who may read what, and the other tests of who may do what.
- Crashes, disk faults and races around a settlement, and the largest apartment on the built server.
