# Notes

## Open questions
SPEC.md is a short brief. These are the choices that its owner should confirm.

- **Which coordinates do tracks come in?** Whole meters east and north on one flat grid, such as a
  national grid or a UTM zone, with heights in feet above the airfield. Clients convert latitude and
  longitude.
- **How long a silence is a gap?** More than 15 seconds between two fixes.
- **Which flight does a complaint mean?** The one seen nearest in place and time, within 5 km and 2
  minutes. A track that's supplied later takes the complaint over if it's nearer, even when the
  earlier flight's case has been decided.
- **Does a case need a complaint?** No. An apparent breach is enough.
- **What if the airline never replies?** After 14 days the case may go on without it.
- **Can a step be corrected or appealed?** No. A reply, a confirmation and a ruling are each final.
- **How large is a penalty?** The panel chooses, and may uphold a breach without one. The service
  records the amount and doesn't collect it.

## Rules that must always hold
1. A flight gets at most one penalty, however many people complain.
2. A gap in a track is never evidence of a breach.
3. A confirmed instruction excuses only the time and kind of deviation that it covers, and an
   airline's own word excuses nothing.
4. No airline is penalized for what was excused, or before it has had its chance to reply.
5. Each step of a case is taken only by those whose job it is, and is never rewritten.
6. Only I and the noise office can read my complaint.
7. The outcome that I read is for a flight that was really near me when I was disturbed.

## Other rules
