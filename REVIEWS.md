# Reviews

## 2027-01-09, at 51355dc

One small bug was found. No wrong amount, lost data or panic was.

### What was tried
All of it was on the built server.
- About 30,000 random steps on 60 apartments, four callers at once. Each closing was compared with a separate
  calculation, and each settlement with its charges. The paged disputes and notices were compared with the tenancies.
- The same on data that three older builds had saved, the first release among them.
- A stranger on 28 routes, retries with an `idempotency-key`, a correction racing a closing, and a withdrawal racing a
  handover and two settlements.
- A restart after a kill, a second server on the same data, and a journal cut short. The last two are refused at the start.
- 35 odd room names, malformed bodies, the years 0000 and 9999, the largest apartment, and README.md's example.

The clock wasn't moved, so the ends of the two 14-day periods were only read in the code.

### Bug
**1. Staff who are named as the incoming member still get the departing member's charges by repeating a write.**

Input: Ann has rented a hall since 2020-01-01, with parquet from 2010-03-01 that lasts 20 years and costs 240000.
She moves out on 2025-03-01, and one scratch at 40000 is reported.
1. Ines, an inspector, sends `POST /tenancies/:tenancy/move-out/close` with an `idempotency-key`.
2. The office names Ines as that tenancy's incoming member.
3. Ines sends the request of step 1 again, with the same key.

Right answer: a refusal without the charges. NOTES.md says in rule 7, and in "Rule 7 comes before a post", that staff
who are named as the incoming member can't read them. Her `GET …/charges` does get 403 by then, and once she loses
her post, the same repeat gets 409 `already_done`.

What it did: 200, with all of Ann's charges as they were at the closing (10000 for the parquet). Likewise, a committee
member who repeats a decision after being named gets the charge, with Ann's objection and what she owes.

The harm is small, since they only get a reply that they were sent before.

### For the owner to decide
Each of these was seen, and none is counted as a bug. The parquet is the one above.
1. **A member can pay for damage that their own starting record shows.** The parquet has three scratches when Ann moves
   in. The office retires it and enters it again, which is refused with its true date. But it can now enter it with a later
   date and correct that to the true one. Her record then shows the parquet twice, once with the scratches and once
   without, and the same three at 40000 cost her 10000. This is the open question in NOTES.md about correcting a date to
   before a move-in. Should the days for a notice start again for a fixture that joins the record in this way?
2. **A typo that's found after the member has accepted can't be put right.** With 2019 typed for 2010, Ann is assessed
   7000 in place of 2500, as in the ticket, and accepts. The office corrects the date before it settles. Her contest and the
   committee's decision both get 409, and she's settled for 7000. Even before she accepts, nothing tells her of a
   correction that comes after the closing: her charge and her starting record both keep the typo's values.
3. **A correction can raise a charge and leave no trace.** A door from 2021-03-01 at 60000 was entered after Ann moved
   in. During her move-out the office changes its life from 5 years to 50, and a scratch at 40000 costs 36800 in place
   of 8000. The door isn't on her starting record, so its earlier values are kept nowhere.
4. **After a handover, a departing member who's an inspector can strike the damage that they're disputing.** Ann
   contests a burn and a shelf. Striking the burn gets 403 before the handover, and striking either gets 204 after it.
   Her charges stay, but both jobs leave the new resident's repair list. NOTES.md only says that she may answer his notices.
5. **A removal that's struck by mistake after a handover can't be waived** (404), so the member owes it unless the
   committee lowers it. The owner has confirmed that.
6. **What the last member left behind can become the next one's on the day of the handover.** If Bo's move-in date is
   already past, a loft bed that an inspector finds right after the handover is his to remove. He has 14 days to give
   notice of damage that the record missed, but none for an alteration.
7. **No notice can be given about a fixture that's installed on the move-in day,** if it's entered after the tenancy was
   created. It isn't on the starting record (404). Only an inspector can record that it came damaged.
8. **Old damage that's reported as another kind is charged.** Three scratches on the starting record, reported as three
   cracks at 40000, cost 10000. The member has to contest that.

Two sizes that README.md's limits allow get 413, though no real apartment would reach them. One is a report with all nine
kinds on 500 fixtures, each with a note of 200 umlauts written as `\u00e4`. The other is the 16th different report of that
many defects, with notes of 200 four-byte characters, up to the move-in day.

## 2027-01-09, a second look, at 94b06e8

No new bug was found. The code hasn't changed since the review above, so its bug and its gaps are still open.

### What was tried
This looked where that review didn't. The clock was moved in scenes that aren't committed. The rest was on the built server.
- The last day for a notice, the move-in day and the move-out day, on both sides of German midnight. The 14 days to
  answer, across the start of summer time, a handover and a restart. A restart with the clock set back two days.
- Odd account names, a change of password, a logout, one `idempotency-key` from two callers, and restarts with other
  office settings. Ids from another apartment or tenancy, empty reports, and made-up or misplaced page cursors.
- 3,000 apartments with four tenancies each, where the paged disputes and notices were exactly those entered, before and
  after a kill. Six apartments of 500 fixtures at once, through three move-outs each, where no closing, handover or
  settlement took over 0.3 s.
- 300 rounds of each of four races: an acceptance against a decision, a consent against a new incoming member, a closing
  against a cancellation and a notice, and three lettings of one apartment.
- Stops and kills while busy, and a data folder that's reached through a link, copied, moved or replaced while in use.
  Every settlement that had been confirmed was still there. While the folder is moved or replaced, writes get 503.

### For the owner to decide
Each of these was seen, and none is counted as a bug, since NOTES.md or README.md allows it or an owner could want it.
Unless it says otherwise, the parquet and Ann's dates are those above.
1. **Adding a missing estimate can erase a room's findings, and the next member then pays for them.** A burn at 40000 is
   reported, and the closing gets 409 `estimate_missing` for Ann's shelf. The inspector sends the room again with only
   `removals`, and gets 204. A second report replaces the first, so the burn is now on no record. Ann isn't charged for it,
   and Bo is assessed 10000. (Here she leaves on 2024-03-01, and he a year later.) Should `findings` be required?
2. **Two members can together pay more for a repair than it costs.** With parquet that's new on 2023-01-01, Ann leaves
   a burn at 240000 a year later, and is settled for 228000. It isn't repaired. A year after that Bo leaves two burns,
   still at 240000, and is settled for 108000. That's 336000 for one job of 240000, which his burn made no dearer.
3. **All spots of a kind count the same, so a member pays toward a large old one.** The starting record has one hole at
   100000. Ann adds a small one, and the report has two at 101000. She's assessed 12625, where hers alone would cost 250.
4. **A count that's meant as "one more" is accepted, and excuses nothing.** With three scratches on her starting record,
   Ann gives notice of one more, with a `count` of 1. It's upheld, yet four at 40000 still cost her 2500. Likewise, an
   inspector records a burn "by window" at 40000 and then one "by door" at 1000. The record has one burn, and the repair
   list only 1000. Should a notice be refused if its count is no higher than the record's?
5. **A typo in a tenancy's dates can't always be put right.** With 2021 typed for the move-out in 2025, a burn at 40000 is
   assessed 18000 in place of 10000, and after the closing the date gets 409. A move-in date can never be changed. With 2026
   typed for 2020, even ending that tenancy doesn't help, since a new one from 2020 gets 400.
6. **A member who never moved in is charged if the office is late in recording that.** Bo's move-in day was yesterday,
   2027-01-08. A move-out before that day gets 400. With that day itself, a burn at 40000 that's found today costs him 6166.
7. **An alteration that's found after the closing can never get on the repair list.** An unsafe loft bed that's recorded
   before the settlement is the cooperative's and `may_stay`, though the office never agreed. Its `refused` gets 409.
8. **The cooperative isn't paid for a removal that it does early.** Ann accepts 7000 for her shelf. If it's taken out and
   struck before any handover or settlement, she owes 0, whoever did the work. Struck after a handover, it's still owed.
9. **The member before may decide the next one's dispute.** Ann contests a burn, saying that Kai, who lived there before
   her, made it. Kai is on the committee, and his decision of the full 10000 gets 200.
10. **A departing member can hold up the closing.** Each alteration that Ann declares after the room's report, even past
    her move-out date, makes the closing get 409 until the inspector reports that room again.
11. **`depreciation_cents` also holds the part of an estimate that's above the fixture's price.** A fixture at 10000
    that's installed on the move-out day, with a burn at 40000, shows 30000 of depreciation. The charge of 10000 is right.
12. **An office account can't be shut out.** A restart with a new `OFFICE_PASSWORD` doesn't change the password. One with
    a new `OFFICE_NAME` adds a second office, and the first keeps its session and can still read everyone's charges.
13. **A stranger can sign up under a name that looks like a member's,** such as "ann" with a Cyrillic first letter.
    `GET /members` shows both, and the office has nothing else to tell by when it lets an apartment or gives a post.
