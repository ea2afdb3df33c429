# Reviews

## 2027-01-09, at 51355dc

One small bug was found. No wrong amount, lost data or panic was.

### What was tried
All of it was on the built server.
- About 30,000 random steps on 60 apartments, four callers at once. Each closing was compared with a separate
  calculation, and each settlement with its charges. The paged disputes and notices were compared with the tenancies.
- The same on data that three older builds had saved, the first release among them.
- A stranger on 28 routes, retries with an `idempotency-key`, a correction racing a closing, and a withdrawal racing a
  handover and two settlements.
- A restart after a kill, a second server on the same data, and a journal cut short. The last two are refused at the start.
- 35 odd room names, malformed bodies, the years 0000 and 9999, the largest apartment, and README.md's example.

The clock wasn't moved, so the ends of the two 14-day periods were only read in the code.

### Bug
**1. Staff who are named as the incoming member still get the departing member's charges by repeating a write.**

Input: Ann has rented a hall since 2020-01-01, with parquet from 2010-03-01 that lasts 20 years and costs 240000.
She moves out on 2025-03-01, and one scratch at 40000 is reported.
1. Ines, an inspector, sends `POST /tenancies/:tenancy/move-out/close` with an `idempotency-key`.
2. The office names Ines as that tenancy's incoming member.
3. Ines sends the request of step 1 again, with the same key.

Right answer: a refusal without the charges. NOTES.md says in rule 7, and in "Rule 7 comes before a post", that staff
who are named as the incoming member can't read them. Her `GET …/charges` does get 403 by then, and once she loses
her post, the same repeat gets 409 `already_done`.

What it did: 200, with all of Ann's charges as they were at the closing (10000 for the parquet). Likewise, a committee
member who repeats a decision after being named gets the charge, with Ann's objection and what she owes.

The harm is small, since they only get a reply that they were sent before.

### For the owner to decide
Each of these was seen, and none is counted as a bug. The parquet is the one above.
1. **A member can pay for damage that their own starting record shows.** The parquet has three scratches when Ann moves
   in. The office retires it and enters it again, which is refused with its true date. But it can now enter it with a later
   date and correct that to the true one. Her record then shows the parquet twice, once with the scratches and once
   without, and the same three at 40000 cost her 10000. This is the open question in NOTES.md about correcting a date to
   before a move-in. Should the days for a notice start again for a fixture that joins the record in this way?
2. **A typo that's found after the member has accepted can't be put right.** With 2019 typed for 2010, Ann is assessed
   7000 in place of 2500, as in the ticket, and accepts. The office corrects the date before it settles. Her contest and the
   committee's decision both get 409, and she's settled for 7000. Even before she accepts, nothing tells her of a
   correction that comes after the closing: her charge and her starting record both keep the typo's values.
3. **A correction can raise a charge and leave no trace.** A door from 2021-03-01 at 60000 was entered after Ann moved
   in. During her move-out the office changes its life from 5 years to 50, and a scratch at 40000 costs 36800 in place
   of 8000. The door isn't on her starting record, so its earlier values are kept nowhere.
4. **After a handover, a departing member who's an inspector can strike the damage that they're disputing.** Ann
   contests a burn and a shelf. Striking the burn gets 403 before the handover, and striking either gets 204 after it.
   Her charges stay, but both jobs leave the new resident's repair list. NOTES.md only says that she may answer his notices.
5. **A removal that's struck by mistake after a handover can't be waived** (404), so the member owes it unless the
   committee lowers it. The owner has confirmed that.
6. **What the last member left behind can become the next one's on the day of the handover.** If Bo's move-in date is
   already past, a loft bed that an inspector finds right after the handover is his to remove. He has 14 days to give
   notice of damage that the record missed, but none for an alteration.
7. **No notice can be given about a fixture that's installed on the move-in day,** if it's entered after the tenancy was
   created. It isn't on the starting record (404). Only an inspector can record that it came damaged.
8. **Old damage that's reported as another kind is charged.** Three scratches on the starting record, reported as three
   cracks at 40000, cost 10000. The member has to contest that.

Two sizes that README.md's limits allow get 413, though no real apartment would reach them. One is a report with all nine
kinds on 500 fixtures, each with a note of 200 umlauts written as `\u00e4`. The other is the 16th different report of that
many defects, with notes of 200 four-byte characters, up to the move-in day.
