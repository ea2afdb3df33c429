# Notes

README.md explains the terms, and gives the main rules and the limits.

## Rules that must always hold
1. I'm not charged for damage that was recorded before I moved in, or for normal wear. An alteration that was found
   before I moved in is never mine to remove, unless I declared or adopted it myself.
2. I'm not charged for value that a fixture had already lost through age.
3. Each remaining alteration has exactly one party who has to remove it, and that duty passes to me
   only if I consent.
4. I owe only what I accepted or the committee decided. That's never more than was assessed, or than I accepted.
5. Nobody inspects their own home, or decides a dispute that they're part of.
6. My starting record never loses anything, and my settlement never changes.
7. Other members can't see my charges, not even the one who moves in after me, by any request, a repeated one
   included.
8. I'm not charged for damage that stood in a canceled move-out's reports before I moved in, unless it had been struck
   as repaired. What one found after my move-in day, while I lived there, neither raises nor lowers my own charges.
9. The committee decides a charge that I haven't answered only once it has stood against me for 14 days in a row.
10. Once my apartment is handed over, nothing that's done there adds to what I owe, and settling with me changes
    nothing for whoever lives there.
11. An apartment has at most one tenancy that's neither handed over nor settled.
12. I'm not charged for spots that I gave notice of in time, unless an inspector rejected the notice with a reason
    that I can read.
13. Only the office corrects a fixture, and that neither adds nor takes away a defect, a canceled finding or a notice.
14. I never pay more for a kind of damage than its estimate has risen above my starting record's.

## Other rules

### Accounts and rooms
- The office's account can't rent an apartment or hold a post. A member holds at most one post.
- Whoever may no longer read a tenancy's charges gets 403 for repeating a write whose reply showed them, and the write
  stands. But any repeat gets 409 if the caller's post has changed since.
- A room's name is part of a path. So it can't have a slash or a control character, begin with a dot, or have
  just one or two dots after a backslash or a semicolon.

### Fixtures and defects
- When a defect is recorded again, at least as many spots replace its estimate and its note. Fewer can only raise the
  estimate.
- A repair after the move-in doesn't take damage off the member's starting record, so they aren't charged for as many
  spots of that kind again, nor for that estimate.
- A kind's part of `earlier_damage_cents` is the old spots' share of its estimate, but at least the lower of the
  report's estimate and the starting record's.
- A fixture can't be retired while an open inspection has findings on it.
- The office may correct a fixture at any time until it's retired. A correction changes no starting record but the
  resident's, and no handover's or settlement's repair list. `earlier_values` has each set of values that was replaced,
  once, oldest first. A fixture may be corrected to a date before the move-in, though entering it with that date is
  refused after the move-in day. It then joins the starting record with no defects, even if it's too late for a notice.

### Before a move-in
- What an inspector finds up to and including the move-in day, or while the move-out date is before that day, isn't the
  member's. A report's findings go on both records at once, and stay there even if the report is replaced, or the
  move-out is moved or canceled. So a mistaken one is on the repair list until an inspector strikes it. An alteration is
  the cooperative's and may stay, as is one that's found in an apartment that isn't let. What members declare themselves
  is theirs on any day.
- A tenancy that hasn't begun can be ended from today on, by the usual steps. A member who never moved in is charged as
  usual for the alterations that they declared or adopted. Their damage charges show all that isn't wear as earlier
  damage.

### Notices
- A notice whose count is too low gets 409 `count_too_low`, and the message gives the count that it has to exceed. Every
  other refusal comes first. Answered notices count toward the limit of 200.
- The last day for a notice is never after 9999-12-31. A tenancy that was saved without its day of creation counts from
  the move-in day.
- A notice can be answered however late. Upholding it records the member's note with the defect.

### Canceled move-outs
- Canceled findings are joined like any defect that's recorded again. At the resident's closing they go on the
  apartment's record in the same way, just before its own findings, except that the higher estimate stays.
- A cancellation also keeps a finding whose kind was struck while its report still stood, so an inspector has to
  strike it again. That includes a mistaken early finding.

### Answers and decisions
- A member may answer a charge until they accept it or it's decided, even after the 14 days. What they accept is the
  assessed amount, even of a removal that's adopted at that moment, and so costs 0.
- Nobody is barred from deciding beyond those whom README.md lists, and the same people are barred from an accepted
  charge. Whoever found an alteration, even one that's been adopted since, or rejected a notice, is barred by that from
  its charge alone. The office may name an incoming member who has already inspected or decided, and their reports and
  decisions stand.

### Alterations and handovers
- The office can take a refusal back.
- A consent ends if the office drops the incoming member or names another. When one ends or is withdrawn, the removal's
  charge stands again, with the answer that it had.
- By handing over or settling, the office consents for the cooperative to taking on the alterations that nobody adopted.
- The office may say that an alteration on the repair list may stay after all. That takes the job off the apartment's
  list, and waives its charge for good if that isn't settled yet. A settlement and all starting records stay as they
  were. Any other approval of a cooperative's alteration is refused.
- A removal that was `adopted`, `removed` or `may_stay` at the handover keeps that status.
- After a handover, the move-out's stage is still `reviewing`, and its charges keep their deadlines. The next tenancy
  can be settled first. Its move-in date may already be past when it begins, whether at a handover or a settlement.
