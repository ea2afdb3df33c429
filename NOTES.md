# Notes

## Rules that must always hold
1. I'm not charged for damage that was recorded before I moved in, or for normal wear.
2. I'm not charged for value that a fixture had already lost through age.
3. Each remaining alteration has exactly one party who has to remove it, and that duty passes to me
   only if I consent.
4. I owe only what I accepted or the committee decided, and never more than was assessed.
5. Nobody inspects their own home, or decides a dispute that they're part of.
6. My starting record never loses anything, and my settlement never changes.
7. Other members can't see my charges, not even the one who moves in after me, by any request, a repeated one
   included.
8. An alteration found before I moved in is never mine to remove, unless I declared or adopted it myself.
9. I'm not charged for damage that stood in a canceled move-out's reports before I moved in, unless it had been
   struck as repaired.
10. What a canceled move-out found after my move-in day, while I lived there, neither raises nor lowers my own
    charges.
11. The committee decides a charge that I haven't answered only once it has stood against me for 14 days in a row.
12. Once my apartment is handed over, nothing that's done there adds to what I owe, and settling with me changes
    nothing for whoever lives there.
13. An apartment has at most one tenancy that's neither handed over nor settled.
14. I'm not charged for spots that I gave notice of in time, unless an inspector rejected the notice with a reason
    that I can read.
15. Only the office corrects a fixture.
16. A correction neither adds nor takes away a defect, a canceled finding or a notice.
17. I never pay more for a kind of damage than its estimate has risen above my starting record's.
18. Once I've accepted a charge, I never owe more for it than I accepted.

## Other rules
- Damage is recognized as the same as before by its fixture and its kind, with a count of spots. If three
  scratches were on record and four are found, a quarter of the repair is new. An inspector who calls an
  old scratch a crack gets past that, and the member has to contest it.
- For each kind, that share is never more than the estimate has risen: the report's, less the one in the fixture's
  `defects` on the starting record at the closing, and at least 0. Both count only up to the fixture's price, and age
  comes off afterwards. An estimate that was replaced, and is now among `other_entries`, doesn't count, even if an
  inspector replaced it with a lower one.
- A kind's part of `earlier_damage_cents` is the old spots' share, but at least the lower of those two estimates.
- A repair after move-in doesn't take damage off the member's starting record. That record never loses
  anything, so the member isn't charged for as many spots of that kind again, nor for that estimate.
- A fixture loses value in a straight line, month by month, from its installation to the end of its
  expected life. The same share comes off a repair.
- The departing member is charged for removing an alteration that nobody adopts. By handing over or settling,
  the office consents to the cooperative taking on the duty.
- Approving an alteration lets the next member adopt it. The duty to remove it stays with the member,
  unless the office also says that it may stay.
- Silence isn't acceptance. The committee may decide a charge 14 days after the closing, or at once if it's
  contested. Whenever a consent ends before the handover or the settlement, the 14 days start again for that
  removal alone.
- The committee doesn't vote here. One of its members records what it decided.
- There is one cooperative to a server. Its staff (the office, inspectors and the committee) can read
  every apartment and tenancy. Anyone can sign up, but sees nothing until the office names them.
- Rule 7 comes before a post. Staff who are named as a tenancy's incoming member, or who rent that apartment
  later, can't read its charges, its disputes or its settlement, and don't decide its charges.
- Whoever may no longer read a tenancy's charges gets 403 for repeating a write whose reply showed them. The write
  stands, and isn't done again. Their other repeats get the first reply, unless their post has changed since (409).
- The office's account can't rent an apartment or hold a post. A member holds at most one post.
- Accounts can't be deleted, and a forgotten password can't be reset, since the service sends no mail.
- The service moves no money, and knows nothing of deposits or shares. Dates are German ones.
- A room's name is part of a path. So it can't have a slash or a control character, begin with a dot, or have
  just one or two dots after a backslash or a semicolon.
- Scuffs and fading are wear. Every other kind of defect is damage.
- A fixture's age is taken on the move-out date, and a month that has begun counts as gone. Fractions
  of a cent aren't charged. A fixture that was installed after the move-out date costs nothing.
- A repair estimate counts only up to the fixture's replacement price. Removing an alteration isn't
  reduced for age.
- A defect stays on an apartment's record until an inspector says that it's repaired, even if a later
  inspection finds fewer spots or none. A report of at least as many spots replaces its estimate and its note.
  One of fewer can only raise the estimate.
- A defect that an inspector records outside a room report goes on the resident's starting record too,
  until their inspection is closed. That's how damage that was overlooked at move-in is added.
- The findings of a room report that's saved up to and including the move-in day, or while the move-out date is
  before that day, go on the starting record and the apartment's record at once. They stay there even if the
  report is replaced, or the move-out is moved or canceled. So a mistaken one is on the repair list until an
  inspector strikes it.
- The office may correct a fixture's name, date, life and price at any time until it's retired, but not its room.
  It stays the same fixture, and an inspection that's closed afterwards is priced with the corrected values.
- A correction reaches the resident's starting record from the day that their tenancy is created until their
  inspection is closed. It never takes the mistyped values off that record, which keeps each set that a correction
  replaced as `earlier_values`, once, oldest first.
- A correction may raise what the resident will be charged, even during their move-out, so rule 2 rests on the office's
  word. The member can see the earlier values if the fixture is on their starting record, and contest the charge.
- A fixture that was entered after a move-in may be corrected to a date before it, though entering it with that date is
  refused. It then joins the resident's starting record with no defects, even if it's too late for a notice.
- A correction changes no other starting record, no charge that's been assessed, and no handover's or settlement's
  repair list. If a member was assessed with a typo, the committee can lower the charge, even once it's accepted.
- A fixture can't be retired while an open inspection has findings on it. After a member's move-in day, none can be
  added that was installed before it.
- A fixture that's retired and entered again is a new one, and starts clean. So rules 1, 9 and 14 don't cover what was
  recorded about the old one.
- An alteration that an inspector finds after the move-in day is the resident's, who can contest the
  charge for it. One that's found up to and including that day is the cooperative's, may stay, and goes on
  the member's starting record. One that's found in an apartment that isn't let, or after the inspection is
  closed, is the cooperative's too, and goes on the next starting record.
- What members declare themselves is theirs on any day, even before they move in.
- An approval can't be taken back, but a refusal can.
- Until the inspection is closed, the office can move or cancel a move-out. A tenancy that hasn't begun yet
  can be ended from today on, by the usual steps.
- Canceling a move-out drops its room reports, but keeps the findings that stand in them, as each fixture's
  `canceled_findings`. Those neither excuse the resident nor charge them, and aren't on the repair list. When
  that resident's inspection is closed, they go on the apartment's record, just before its own findings, like any
  defect that's recorded again, except that they never lower an estimate there: the higher one stays. Several
  cancellations are joined like any defect that's recorded again. A canceled finding ends if an inspector then says
  that its kind is repaired, or its fixture is retired.
- A cancellation also keeps a finding whose kind was struck while its report still stood, so an inspector has to
  strike it again. That includes a mistaken early finding.
- A member whose move-out date is before their move-in date never moved in, however late the inspection
  is held. Each of their damage charges is 0, and shows all that isn't wear as earlier damage. An alteration
  that an inspector finds there is the cooperative's, like one that's found before a move-in. The findings
  still go on the apartment's record. Alterations that the member declared or adopted are charged as usual.
- A member can't take an acceptance back, and a decision is final. Until one of those, a member may answer, even after
  the 14 days. The committee can lower a charge but not raise it.
- Until the settlement, the committee may decide a charge whose status is `accepted`, without waiting. The same people
  are barred as from a dispute. Such a charge isn't listed as a dispute, and doesn't hold up the settlement.
- What a member accepts is the assessed amount, even of a removal that's adopted at that moment, and so costs 0.
- The incoming member counts as involved, so they neither inspect nor decide. Nor does anyone decide a
  dispute whose inspection they had a hand in. That's whoever reported a room, closed it, or recorded a defect
  or an alteration in the apartment or answered one of the member's notices while it was open.
- The office may name an incoming member who has already inspected or decided that move-out. Their reports and
  decisions stand.
- Whoever recorded an alteration as an inspector doesn't decide its charge, however long ago that was, and whoever
  has adopted it since. That alone doesn't bar them from other charges. An alteration that was saved without its
  finder bars nobody in this way.
- The incoming member sees the approved alterations on offer and the estimates for removing them, once
  the inspection is closed. They can withdraw their consent until the handover or the settlement, and it ends if
  the office names someone else. The removal's charge then stands again, with the answer that it had.
- Between the closing and the settlement, the office may hand the apartment over to the incoming member. Their
  tenancy then begins, with the apartment's record at that moment, and the alterations pass as at a settlement.
  Without a handover, that waits for the settlement. Either way, the move-in date may be in the past by then.
- After a handover, the incoming member and their consents can't change. The move-out's stage is still `reviewing`,
  and its charges are answered and decided as before, with the same deadlines. The next tenancy is like any other,
  and can even be settled first.
- A removal that was `adopted`, `removed` or `may_stay` at the handover keeps that status. Any other stands even if
  an inspector then strikes the alteration, since the cooperative did the work. But if the office sets it to
  `may_stay` before the settlement, it's `may_stay`, and costs 0, for good.
- A removal whose alteration was struck after the handover can't be waived any more (404). So one that's struck by
  mistake stands, unless the committee lowers it.
- A settlement after a handover only fixes the amounts. It shows the handover's next tenancy, and the repair list as
  it stood at the handover.
- The repair list has every defect on record with an estimate above 0, including wear and earlier
  damage, and every alteration that was left for the cooperative to remove.
- The office may say that such an alteration may stay after all, which takes the job off the apartment's repair
  list. The settlement, with its amounts and its own repair list, and all starting records stay as they were. Any
  other approval of a cooperative's alteration is refused.
- A member may give notice of damage that their starting record missed, on a fixture that's on that record and isn't
  retired. Its count is of all spots of that kind. A tenancy takes 200 notices, whatever becomes of them.
- A notice gets 409 `count_too_low` unless its count is above the starting record's for that fixture and kind, and above
  that of each of the tenancy's open notices for them. The message gives the highest of those. Every other refusal comes
  first, and a notice that's already saved is answered as it is.
- The last day for a notice is the 14th after the move-in day, or after the day on which the tenancy was created if
  that's later. A tenancy that was saved without that day counts from the move-in day. The last day is never after
  9999-12-31. Once the member's inspection is closed, it's too late on any day.
- A notice stays on the starting record for good, with its answer. An inspector who's neither that tenancy's member
  nor its incoming member answers it once, however late. Upholding it records the defect, with the member's note, on
  both records. Rejecting it takes a reason, and records no defect.
- The member before isn't involved in the next member's notices. So if they're an inspector, they may answer them.
- An open notice excuses nothing yet, so that member's inspection can't be closed, nor that fixture retired.
- Whoever rejected a notice doesn't decide that tenancy's charge for that fixture. That alone doesn't bar them from
  other charges.
