# Notes

## Open questions
None.

## Rules that must always hold
1. A flight gets at most one penalty, however many people complain.
2. A gap in a track is never evidence of a breach, even by hiding that the flight was released, and
   a case is about just what its flight's stored track shows.
3. A confirmed instruction excuses only the time and kind of deviation that it covers, and an
   airline's own word excuses nothing.
4. No airline is penalized for what was excused, or before it has had its chance to reply.
5. Each step of a case is taken only by those whose job it is, in their own name and at the true
   time, and is never rewritten.
6. Only I and the noise office can read my complaint.
7. The flight that I'm shown was seen within 5 km and 30 minutes of my complaint. If an officer last
   settled on a flight that's still recorded, it's that one. Its outcome says what was really decided.
8. A flight first seen outside its corridor, over 5 km from its start, is never found off course.
9. A known resident can read and do nothing that a resident can't.
10. However many strangers sign up, at most 2,000 of their stored complaints were filed in any 24
    hours, and a known resident is never refused for that.
11. Only an officer settles, in their own name and at the true time. That never alters my words, an
    earlier settlement, a case or a penalty.
12. Only I and the noise office can read my complaint's settlements.
13. Only I can change my complaint's time, place or words.
14. Correcting my complaint changes nobody else's, and no flight, case or penalty.
15. An excuse that misses its flight altogether is never taken.
16. Paging through cases, or a flight's complaints, gives exactly once each one that belonged there
    throughout.
17. If I change my complaint's time, span or place after it's settled, the office is asked to look
    again, so long as it can still settle it.

## Other rules
- One server is one airport. A member has one role, and the admin has none unless they're given one.
- The admin may give themselves a role, so they can become an officer and read complaints. One
  member who's given each role in turn can take every step of a case.
- Places are whole meters east and north on one flat grid, such as a national grid or a UTM zone,
  with heights in feet above the airfield. Clients convert latitude and longitude.
- A corridor never changes. A revised one is recorded as a new corridor, and each flight names its own.
- A corridor is everything within its half width of the center line, including the edge. It binds a
  flight until a fix shows it at the release height, or past the end and nearest to the end.
- A gap is more than 15 seconds between two fixes.
- A gap also releases a flight that had time, at 200 m/s, to come within the half width of the end,
  or to pass the end however wide of it. So does one in which it had time to climb to the release
  height at 100 ft/s, and come down to its next fix at 50 ft/s.
- The allowance for passing the end can err in the airline's favor. On a route that turns back, it
  has released a flight that would have needed about 256 m/s.
- Every fix is judged, so a track should begin with the takeoff roll and leave out taxiing.
- An excursion runs from its first fix outside to its last, and a gap ends it. One fix is enough.
- A checkpoint is a gate, and applies to each crossing in either direction, even after release. The
  height and time there are interpolated and rounded up. A flight that goes around it isn't too low.
- A flight that stays on a gate, or flies along it, has a finding for each low fix there. A finding
  that rests on one fix has it as both `first_fix` and `last_fix`.
- Tracks with one callsign that begin within an hour of each other are the same departure. So are
  tracks that share a fix, with the same second, place and height. The second is refused. A copy
  with no shared fix, under another callsign or a past date, counts as another flight.
- A complaint's span is its `at`, give or take 0 to 900 seconds. Unless it's settled, it means the
  flight that was seen nearest in place and time, within 5 km and 2 minutes of that span. A track
  that's supplied later takes it over if it's nearer, even once the earlier flight's case has been
  decided.
- In choosing a complaint's nearest fix, height counts as distance, and so does time outside its
  span, at 25 m a second. A tie goes to the first callsign in alphabetical order, and then to the
  earlier fix.
- A candidate is a flight with a fix within 5 km of the place and 30 minutes of `at`, whatever the
  span. Its closest fix is the nearest of those, so it can differ from an automatic match's.
- An officer settles a complaint on a candidate or on no flight, at any stage of a case, even if it's
  their own. The latest settlement decides, whatever tracks arrive later. If its flight is withdrawn,
  matching is automatic again, and neither an earlier settlement nor a fresh track revives it.
- A settlement is refused with 403, 404, 400, `too_many_settlements` or `not_near`, in that order.
- Settlements go with their complaint, stay if their officer leaves, and don't touch any allowance.
  A resident reads each one's note, but not who made it. Once the complaint has gone, repeating the
  request under its `idempotency-key` gets 404, though the first reply stays on disk for a day.
- A correction leaves a complaint's settlements as they are, and the latest still decides. If that
  names a recorded flight which would no longer be a candidate, the correction gets 409 `not_near`.
  That comes after 403 or 404, and 400.
- A complaint can be corrected any number of times, at any stage of a case. Only the fields that are
  sent are checked, and sending the values that it already has still sets `corrected_at`.
- A corrected complaint has no history. But the old details can stay in the store's files for a day,
  and for that long a request that's repeated under its `idempotency-key` gets its first reply.
- An automatically matched complaint needs review if its flight has no finding but the widest span
  would match one that has, if it has no flight but has a candidate, or if the flight that it was
  last settled on has been withdrawn.
- A correction from before rule 17 asks for no review, since nothing recorded what it changed.
- With a departure every 90 seconds and 10,000 complaints at the widest span, a page of complaints
  comes within 2 seconds. It may end early, even with no items, and then has a `next`. Tracks with
  tens of thousands of findings can make it take longer.
- Complaints over 30 minutes from a flight's track add no pages to its list.
- A complaint's `at` may be any past time, or up to 2 minutes ahead of the server's clock, and its
  span may reach further. The same 2 minutes go for a track's last fix.
- A complaint counts against the shared allowance if its member had no role when filing it, even if
  that's the admin, until it's 24 hours old or is removed. Those from before the allowance don't.
  A correction uses and frees neither that nor the member's own 500, and is taken when they're used up.
- The allowance's 429 may show that others have complained, but nothing more, so its Retry-After
  is always 1, and not the real wait. It comes before the 409 for a member's own limit.
- Leaving, or being removed by the admin, deletes a member's complaints and role, just after the
  reply. Steps that they took in a case stay.
- A flight that an earlier release judged differently, or recorded twice, or whose date is still in
  the future, keeps its findings. A case that's already open goes on, and the panel can dismiss it.
  Before a case is opened, an officer has to withdraw the flight and supply it afresh.
- A case needs no complaint. An apparent breach is enough.
- Cases are listed by `opened_at`, which is the server's clock even if that has been set back. Those
  opened at the same instant go by which flight was supplied last.
- After 14 days a case may go on without the airline's reply. A late one is taken until air traffic
  has answered.
- Air traffic answers every case, with no deadline, and may confirm what the airline didn't claim.
- An excuse that lies wholly in a gap, or touches no finding, is taken. One that missed its flight
  and was taken by an earlier release stands, and its case goes on.
- A case that's wholly excused ends without the panel. Otherwise any one panel member records its
  ruling, and the portions that it doesn't uphold are dismissed.
- The panel chooses the penalty, and may uphold a breach without one. The service records the amount
  and doesn't collect it.
- A reply, a confirmation and a ruling are each final, with no correction or appeal. Nor can a flight
  with the wrong airline or corridor be replaced once it has a case.
- A resident is shown the panel's reasons and penalty, but not the other parties' statements.
- Limits: a track lasts an hour; a corridor has 100 points and 20 checkpoints; a statement has 50
  excuses and 8,000 bytes; a complaint has 4,000 bytes; a resident files 500 in 24 hours; a
  complaint is settled 20 times, with notes of 1,000 bytes.
