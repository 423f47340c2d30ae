# Notes

## Open questions
None.

## Rules that must always hold
README.md says what checks each of these, by its number.

1. A flight gets at most one penalty, however many people complain.
2. A gap in a track is never evidence of a breach, even by hiding that the flight was released, and
   a case is about just what its flight's stored track shows.
3. A confirmed instruction excuses only the time and kind of deviation that it covers, and an
   airline's own word excuses nothing.
4. No airline is penalized for what was excused, or before it has had its chance to reply.
5. Each step of a case is taken only by those whose job it is, in their own name and at the true
   time, and is never rewritten.
6. Only I and the noise office can read my complaint and its settlements.
7. The flight that I'm shown was seen within 5 km and 30 minutes of my complaint. If an officer last
   settled on a flight that's still recorded, it's that one. Its outcome says what was really
   decided.
8. A flight first seen outside its corridor, over 5 km from its start, is never found off course.
9. A known resident can read and do nothing that a resident can't.
10. However many strangers sign up, at most 2,000 of their stored complaints were filed in any 24
    hours, and a known resident is never refused for that.
11. Only an officer settles, in their own name and at the true time. That never alters my words, an
    earlier settlement, a case or a penalty.
12. Only I can change my complaint's time, place or words. That changes nobody else's complaint, and
    no flight, case or penalty.
13. An excuse that misses its flight altogether is never taken.
14. Paging through cases, or a flight's complaints, gives exactly once each one that belonged there
    throughout.
15. If I change my complaint's time, span or place after it's settled, the office is asked to look
    again, so long as it can still settle it.

## Other rules
These are the ones that neither SPEC.md nor README.md gives.

### Members
- One server is one airport. A member has one role, and the admin has none unless they're given one.
  Someone who's given each role in turn can take every step of a case.
- Leaving, like being removed, deletes a member's complaints and role just after the reply. The
  settlements that they made, and the steps that they took in a case, stay.

### Corridors and findings
- A corridor never changes. A revised one is recorded as a new corridor, and each flight names its
  own.
- A corridor includes its edge. It binds a flight until a fix shows it at the release height, or
  past the end and nearest to the end.
- A gap also releases a flight that had time, at 200 m/s, to come within the half width of the end,
  or to pass the end however wide of it. So does one in which it had time to climb to the release
  height at 100 ft/s, and come down to its next fix at 50 ft/s.
- Every fix is judged, so a track should begin with the takeoff roll and leave out taxiing.
- An excursion runs from its first fix outside to its last, and a gap ends it. One fix is enough.
- A checkpoint applies to each crossing of its gate, in either direction, even after release. The
  height and time there are interpolated and rounded up. A flight that goes around it isn't too low.
- A flight that stays on a gate, or flies along it, has a finding for each low fix there. A finding
  that rests on one fix has it as both `first_fix` and `last_fix`.
- A track lasts at most an hour, and a corridor has at most 100 points and 20 checkpoints.

### Complaints
- A complaint's `at` may be any past time, and its span may reach into the future.
- In choosing a complaint's nearest fix, height counts as distance, and so does time outside its
  span, at 25 m a second. A tie goes to the first callsign in alphabetical order, and then to the
  earlier fix. A candidate's closest fix is chosen from its whole 30 minutes, whatever the span, so
  it can differ from an automatic match's.
- A track that's supplied later takes over an unsettled complaint if it's nearer, even once the
  earlier flight's case has been decided.
- A complaint can be settled or corrected at any stage of a case, and an officer may settle their
  own.
- The latest settlement decides, whatever tracks arrive later. If its flight is withdrawn, matching
  is automatic again, and neither an earlier settlement nor a fresh track revives it.
- A settlement is refused with 403, 404, 400, `too_many_settlements` or `not_near`, in that order. A
  correction's `not_near` also comes last.
- A correction checks only the fields that are sent, and sending the values that the complaint
  already has still sets `corrected_at`.
- A corrected complaint's old details can stay in the store's files for a day, and for that long a
  request that's repeated under its `idempotency-key` gets its first reply. But a repeated
  settlement gets 404 once its complaint has gone.
- The allowance's 429 always has a Retry-After of 1, since the real wait would show when others
  complained. It comes before the 409 for a member's own limit.
- With a departure every 90 seconds and 10,000 complaints at the widest span, a page of complaints
  comes within 2 seconds. Tracks with tens of thousands of findings can make it take longer.
- Complaints over 30 minutes from a flight's track add no pages to its list.

### Cases
- A case needs no complaint. An apparent breach is enough.
- Cases are listed by `opened_at`, which is the server's clock even if that has been set back. Those
  opened at the same instant go by which flight was supplied last.
- A reply that's later than its 14 days is still taken, until air traffic has answered.
- Air traffic answers every case, with no deadline, and may confirm what the airline didn't claim.
- A statement has at most 50 excuses and 8,000 bytes. An excuse that lies wholly in a gap, or
  touches no finding, is taken.
- A case that's wholly excused ends without the panel. Otherwise any one panel member records its
  ruling, and the portions that it doesn't uphold are dismissed.
- The panel chooses the penalty, and may uphold a breach without one. The service records the amount
  and doesn't collect it.
- A reply, a confirmation and a ruling are each final, with no correction or appeal. Nor can a
  flight with the wrong airline or corridor be replaced once it has a case.

### Data from an earlier release
- A flight that was judged differently, or recorded twice, or whose date is still in the future,
  keeps its findings. Before its case is opened, an officer has to withdraw it and supply it afresh.
- A case that's already open goes on, even with such a flight or with an excuse that missed its
  flight, and the panel can dismiss it.
- A correction from before rule 15 asks for no review, since nothing recorded what it changed.
