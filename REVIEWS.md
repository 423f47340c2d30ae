# Reviews

## 2027-01-09, at bd3d39c
Two small bugs, and no lost data, panic or way to read or change someone else's complaint.

All of this was tried on the built server:
- README.md's examples, and 35 odd bodies for a correction, each from its resident, another resident
  and an officer. Repeated and reused keys, odd penalties, and steps out of turn.
- 4,000 random steps that supplied and withdrew flights, and filed, settled and corrected complaints,
  with 58 kills. Matches, candidates and lists all agreed with a model of my own.
- Ten kills during eight streams of corrections, and five strangers racing for the allowance.
- Tracks at the edges of gates, gaps and release. The flight with 73,800 findings, through to a ruling
  and a restart. Lists of 10,000 complaints, with up to 32 readers at once.

I didn't try what needs the clock to move (the 14 days, the 24 hours), or an earlier release's data.

Below, a fix is (seconds, east, north, feet), on one past day. The corridor runs from (0, 0) to
(20000, 0), with a half width of 1,000 m and a release height of 4,000 ft.

### Bugs, worst first
1. **A correction between two pages drops a complaint from its flight's list, or shows it twice.**
   - Input: ABC3 is (9000, 3000, 0, 1000), (9010, 4000, 2000, 1000). Ann files A, B and C, at seconds
     9010, 9020 and 9030, all at (4000, 2000). An officer reads `GET /flights/:id/complaints?limit=2`,
     and gets C and B. Ann corrects A's `at` to second 9040, and it still shows ABC3. The officer
     follows `next`.
   - Right answer: A. It was ABC3's complaint the whole time, and README.md says that a list has ended
     when `next` is null.
   - What it did: no items and a null `next`, so the officer never sees A, with no warning. Starting
     again, and correcting A back to second 9010 between the pages, gives A, C and then B, A.
2. **A flight that's seen too low exactly on a gate has no finding, if that fix ends a gap.**
   - Input: a checkpoint from (5000, 3000) to (5000, -3000), with a minimum of 1,000 ft. The track is
     (0, 3500, 0, 400), (16, 5000, 0, 500), (21, 5500, 0, 550).
   - Right answer: `too_low` at second 16, at 500 ft. A fix shows it, so nothing rests on the gap, and
     NOTES.md says that a checkpoint applies to each crossing. It's found if that fix is at east 4999,
     or if the gap comes just after the fix on the gate.
   - What it did: no findings, and opening a case gets 409. A track whose first fix is on the gate has
     none either. It's rare, since the fix has to be exactly on the gate.

### For the owner to decide
These follow README.md or NOTES.md, but could hurt someone. I saw each one.
1. **A settlement outlasts the correction that shows it to be wrong.** Ann gives the wrong day, and an
   officer settles on no flight. She corrects it to the very time and place of an upheld breach. She
   gets 200, but still `no_matching_flight`, and it's in neither that flight's list nor the review
   list. If it was settled on a flight, correcting the day gets 409 `not_near`, and correcting it by
   2 minutes onto another flight keeps the old one, with no review. Should a new time or place send
   it back for review?
2. **Any member can read any flight's fixes and outcome, by moving one complaint around.** Airline XYZ
   gets 404 for ABC2's case. With one complaint and two corrections it read both of ABC2's fixes, the
   panel's reasons and the penalty. Filing always allowed that, but corrections have no limit, and
   leave the office only the last one to see.
3. **One departure can be penalized twice.** I supplied a track as ABC9, and again as ABC09 and 1 m
   further east, as a second radar might give it. Each was upheld with a penalty of 500.
4. **An airline can be penalized for seconds when its flight was inside the corridor.** The track
   (300, 1000, 1100, 400), (315, 2000, -1100, 500) goes across the corridor, and is one excursion.
   Air traffic excused both fixes. Seconds 302 to 313 were left, and were upheld with a penalty.
5. **A flight that plainly strayed can have no finding.** One wrong height does it: (700, 0, 0, 0),
   (701, 80, 0, 9000), (702, 160, 0, 0), and then 3 km off course at 600 ft. So does a first fix at
   (5000, 1100). So does a gap of 35 s after takeoff, on a route that turns back and ends 4.5 km from
   its start.
6. **A mistaken ruling can't be put right,** and the admin can make one alone. By taking each role in
   turn, the admin read Ann's complaint and took a case to a penalty of 5,000. The panel's own ruling
   then got 409.
7. **A resident's outcome can change after the ruling.** Ann read `upheld`. A nearer track was then
   supplied, and she read `no_deviation_found`. The complaint does come up for review.
8. **One stranger can use up disk, and hold up the review list.** 20,000 corrections with keys took
   8 s and added 85 MB. With 200 complaints at the widest span, hour-long tracks every 90 s and 48
   connections reading them, the stranger got one of an officer's eight review requests a 429.
9. **Finding that nothing needs review can take 2 minutes.** That's to page through 10,000 complaints
   at the widest span, with hour-long tracks every 90 s and a fix each second. Each page is under a
   second. With 10-minute tracks and a fix every 4 s, the whole list took 2.5 s.

## 2027-01-09, at b07509b
A second review of the same code, which looked where the first didn't. Two more small bugs, and no
lost data, panic or way to read or change someone else's complaint.

These were tried on the built server, and went as they should:
- Data from each of five earlier releases, and from all five in turn, with cases at each stage but a
  lapsed reply. It read back the same, and could be ruled on, corrected, settled and removed. Flights
  that were judged differently got 409 for a new case. The last release refused the upgraded data.
- 100,000 flights, 10,000 cases and 100,000 complaints. Their lists had each item once, and the
  complaints still did with members removed and a kill between two pages. No page took a second.
- 300 races between opening a case and withdrawing its flight, and 239 between a case's three steps
  and a change of the airline's role.
- Each data file cut in half, and then deleted. The server either read back the same or refused to
  start. Also a second server on the same folder, and a folder reached through a link.
- 300 corridors and tracks at the ends of the grid, and odd times, queries, ids and roles.

In scenes that I didn't commit, I moved the clock across the 14 days and both 24-hour limits, set it
back, cut the power and filled the disk. I didn't try backups, or running out of memory.

Fixes and the corridor are as in the first review.

### Bugs, worst first
1. **The list of cases isn't newest first, so an airline can miss a new case.**
   - Input: supply ABC2 as (9000, 3000, 0, 1000), (9010, 4000, 2000, 1000), and then ABC1 as
     (0, 3000, 0, 1000), (10, 4000, 2000, 1000). Open ABC1's case, and then ABC2's. The airline reads
     `GET /cases`.
   - Right answer: ABC2's and then ABC1's. README.md says that a list is newest first, and ABC2 is
     both the newer case and the later departure.
   - What it did: ABC1's came first, also with `?stage=awaiting_reply`. With 60 cases, the one that
     had just been opened on the first flight to be supplied came last, on the second page. That list
     is how an airline learns of a case, and it has 14 days to reply.
2. **A track with very many findings makes a page of complaints take 5 to 15 seconds.**
   - Input: 20 checkpoints, from (100 + n, 9000) to (100 + n, -9000) for n from 0 to 19, each with a
     minimum of 1,000 ft. One flight has a fix at each second s from 0 to 3600, at (0, 0) when s is
     even and (300, 0) when it's odd, at 500 ft. There are 10,000 complaints at second 1800 and
     (0, 0), with a `give_or_take_s` of 900. An officer reads `GET /complaints?needs_review=true`.
   - Right answer: each page within 2 seconds, as NOTES.md says. With minimums of 0 ft, so that the
     same track has no findings, the slowest page took 0.4 s.
   - What it did: the slowest took 5.5 s. With 50 such flights, 90 s apart, and only 200 complaints,
     `GET /complaints?limit=200` took 15 s, against 0.7 s with no findings. The resident's own list
     took 14 s. The limits allow this track, but no real aircraft would fly it.

### For the owner to decide
These could hurt someone, though no rule forbids them, and the first review doesn't list them. I saw
each one.
1. **One wild radar fix can make a flight too low at a gate that it hadn't reached.** Use the first
   review's checkpoint, and the track (0, 1000, 0, 300), (4, 6000, 0, 350), (8, 1600, 0, 400),
   (20, 2800, 0, 700), (35, 4300, 0, 1000), (45, 5300, 0, 1200). It has two `too_low` findings, which
   need over 1,000 m/s, and one was upheld with a penalty. With that fix at east 1300 it has none.
2. **A slip in air traffic's answer can't be put right.** It confirmed an instruction with both times
   an hour out, as a wrong time zone gives, so the excuse touched no second of the track. That got
   200, the right times then got 409, and the airline was penalized. Should such an excuse be refused?
3. **An airline can be penalized when nobody could have replied for it.** A case was opened for XYZ,
   which had no member. After 14 days air traffic answered. XYZ's first member then got 409 for a
   reply, and the panel upheld the breach with a penalty.
4. **An excused flight keeps a doubtful complaint out of review.** Change the ticket's ABC1 to end at
   (10, 4000, 1100, 1000), and have it wholly excused, and ABC2 upheld. Ann's complaint reads `excused`
   and doesn't need review, though at the widest span it reads `upheld`.
5. **One officer can make an apparent breach vanish.** Withdrawing the flight took its complaint from
   `apparent_breach` to `no_matching_flight`, with no review. The log has the flight's id and who
   withdrew it, but not its callsign or findings.
6. **A second departure under one callsign within the hour can't be recorded,** as with a training
   flight. One that strayed 45 minutes after the first got 409, and its complaint `no_matching_flight`.
7. **The admin can't see who has a role.** No route lists them, so taking one from someone who has left
   needs an id that was noted somewhere. Nor can anyone change a password. The only admin can also
   leave, after which a stranger joined as `admin`, with no rights. A restart doesn't bring the admin
   back, unless `ADMIN_NAME` is a new name.
8. **A complaint can be stuck in the review list.** If the flight of its 20th settlement is withdrawn,
   it needs review, and settling it gets 409 `too_many_settlements`.
9. **A clock that was wrongly ahead can shut a resident out for days.** Ann filed 500 complaints while
   it was 20 days ahead. Ten days after it was put right, her next still got 409.
