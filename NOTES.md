# Notes

## Open questions about the spec
SPEC.md is a brief. These are the guesses that matter most, for the owner to confirm.

1. **How is damage recognized as the same as before?** By its fixture and its kind, with a count of
   spots. If three scratches were on record and four are found, a quarter of the repair is new. An
   inspector who calls an old scratch a crack gets past that, and the member has to contest it.
2. **Does a repair after move-in take damage off the member's starting record?** No. That record
   never loses anything, so the member isn't charged for as many spots of that kind again. A
   replaced fixture does start clean.
3. **How does a fixture lose value?** In a straight line, month by month, from its installation to
   the end of its expected life. The same share comes off a repair.
4. **Who has to remove an alteration that nobody adopts?** The departing member is charged for its
   removal. By settling, the office consents to the cooperative taking on the duty.
5. **What does approving an alteration do?** It lets the next member adopt it. The duty to remove it
   stays with the member, unless the office also says that it may stay.
6. **What if the departing member doesn't answer?** Silence isn't acceptance. After 14 days the
   committee may decide the charge.
7. **Does the committee vote here?** No. One of its members records what it decided.

## Rules that must always hold
1. I'm not charged for damage that was recorded before I moved in, or for normal wear.
2. I'm not charged for value that a fixture had already lost through age.
3. Each remaining alteration has exactly one party who has to remove it, and that duty passes to me
   only if I consent.
4. I owe only what I accepted or the committee decided, and never more than was assessed.
5. Nobody inspects their own home, or decides a dispute that they're part of.
6. My starting record never loses anything, and my settlement never changes.
7. Other members can't see my charges, not even the one who moves in after me.

## Other rules
