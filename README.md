# Off-Course Flight Cases

This is an HTTP service for an airport's noise office. Residents tell it when and where a plane
disturbed them. It matches each complaint to a departure, and tests that flight's track against its
agreed route. If the flight seems to have strayed or flown too low, an officer opens a case. The
airline replies, air traffic control says what it had allowed, and a panel rules on the rest. Each
resident can then read the outcome for their flight.

## The words that it uses

- A **track** is where a flight was seen. Each **fix** in it gives a second, a place and a height.
- A **corridor** is an agreed route, and takes in everything within its half width of a center line.
  A flight has to stay inside it until it's **released**, by reaching a set height or the end.
- A **checkpoint** is a line across the route, called its **gate**, with a minimum height.
- A **gap** is more than 15 seconds between two fixes. Nothing is known of the flight then, so a gap
  is never evidence against it.
- A **finding** is an apparent breach that a track shows. Its kind is `off_corridor` or `too_low`.
- An **excuse** says that an instruction or the weather caused one kind of breach for a stretch of
  time. The airline may claim one, but it counts only if air traffic confirms it.
- A complaint's **span** is the time that it reports, give or take up to 15 minutes. The complaint
  is matched to the flight that was seen nearest to it, within 5 km and 2 minutes of that span.
- A **candidate** is any flight with a fix within 5 km and 30 minutes of what a complaint reports.
- A **settlement** is an officer's decision that a complaint was about one of its candidates, or
  about none of this airport's flights. It takes the place of the automatic match.

## Running it

Build the server and start it. It keeps running in this terminal.

    stet build
    ADMIN_NAME=admin ADMIN_PASSWORD='a long password' tmp/main

It listens on `HOST` and `PORT` (127.0.0.1:8080), and keeps its data in the folder `DATA` (data/).
Anyone may join as a resident, and the admin gives out the other roles.

This example takes one flight from a complaint to a ruling. Paste it into Bash in a second terminal.
It needs curl 7.82 or later and Python 3, and a server whose data folder started out empty.

```sh
api=127.0.0.1:8080
field() { python3 -c "import json, sys; print(json.load(sys.stdin)['$1'])"; }
call() { curl -s -H "Authorization: Bearer $1" -X "$2" "$api$3" ${4:+--json "$4"}; echo; }
enter() { curl -s "$api/$1" --json '{"name": "'$2'", "password": "a long password"}'; }
hire() {
  member=$(enter join "$1")
  call "$admin" PUT "/roles/$(echo "$member" | field id)" "$2" >/dev/null
  echo "$member" | field token
}

admin=$(enter login admin | field token)
ann=$(enter join ann | field token)
officer=$(hire olga '{"role": "officer"}')
airline=$(hire abe '{"role": "airline", "airline": "ABC"}')
tower=$(hire tom '{"role": "air_traffic"}')
panel=$(hire pam '{"role": "panel"}')

call $ann POST /complaints '{"at": "2026-06-01T06:00:15Z", "place": {"east": 5000, "north": 1600},
  "description": "It woke the children."}'
corridor=$(call $officer POST /corridors '{"name": "East 1", "half_width_m": 1000,
  "center_line": [{"east": 0, "north": 0}, {"east": 20000, "north": 0}], "release_height_ft": 4000,
  "checkpoints": [{"name": "School", "min_height_ft": 1000,
    "left": {"east": 5000, "north": 3000}, "right": {"east": 5000, "north": -3000}}]}' | field id)
flight=$(call $officer POST /flights '{"callsign": "ABC12", "airline": "ABC",
  "corridor_id": "'$corridor'", "track": [
    {"at": "2026-06-01T06:00:00Z", "east": 3500, "north": 900, "height_ft": 700},
    {"at": "2026-06-01T06:00:10Z", "east": 4500, "north": 1200, "height_ft": 800},
    {"at": "2026-06-01T06:00:20Z", "east": 5500, "north": 1500, "height_ft": 900}]}' | field id)

excuses='[{"cause": "weather", "covers":
  {"kind": "off_corridor", "from": "2026-06-01T06:00:00Z", "to": "2026-06-01T06:01:00Z"}}]'
call $officer POST /flights/$flight/case
call $airline POST /flights/$flight/case/reply '{"text": "A storm.", "excuses": '"$excuses"'}'
call $tower POST /flights/$flight/case/confirmation '{"text": "Agreed.", "excuses": '"$excuses"'}'
call $panel POST /flights/$flight/case/ruling '{"upheld": [0], "penalty": 500,
  "reasons": "The storm explains the turn, but not the height."}'
call $ann GET /me/complaints
```

The flight was both off course and too low over the school, and only the first was excused. So the
last line shows Ann her complaint, matched to ABC12, with this `outcome`:

```json
{"status":"upheld","upheld":["too_low"],"reasons":"The storm explains the turn, but not the height.","penalty":500.00}
```

A resident reads the panel's reasons and penalty, but not what the airline or air traffic said.

## Routes

| Route | Who | What it does |
|-|-|-|
| `POST /join`, `POST /login`, `GET /healthz` | anyone | Signs up, logs in, or checks readiness |
| `POST /logout`, `DELETE /me`, `GET /me/role` | any member | Logs out, leaves, or shows their role |
| `PUT /roles/:id` | admin | Sets a member's role. `resident` takes it away |
| `DELETE /members/:id` | admin | Removes a member, as if they had left. An admin, or one with a role, gets 409 `has_role` |
| `POST /corridors` | officer | Records a corridor |
| `GET /corridors`, `/corridors/:id` | any member | Shows corridors |
| `POST /flights`, `DELETE /flights/:id` | officer | Supplies a track, or withdraws one that has no case |
| `GET /flights` | officer, air traffic, panel | Lists flights, optionally by `?deviated=true` |
| `GET /flights/:id`, `…/track`, `…/case` | those, and its airline | Shows its findings and gaps, track, or case |
| `GET /cases` | the same | Lists cases, the most recently opened first, optionally by `?stage=` |
| `POST /complaints`, `GET /me/complaints` | any member | Files a complaint, or lists their own |
| `GET /complaints/:id` | its resident, officer | Shows it, with its `resident_id`, flight, settlements and outcome |
| `PATCH /complaints/:id` | its resident | Corrects its time, span, place or words |
| `GET /complaints` | officer | Lists complaints, optionally by `?needs_review=true` or `false` |
| `GET /flights/:id/complaints` | officer | Lists a flight's complaints, the most recently filed first |
| `GET /complaints/:id/candidates` | officer | Gives all the flights within 5 km and 30 minutes, nearest first |
| `POST /complaints/:id/settlements` | officer | Says which candidate it was, or that it was none of our flights |
| `POST /flights/:id/case` | officer | Opens the case |
| `POST /flights/:id/case/reply` | its airline | Replies, and claims any excuses |
| `POST /flights/:id/case/confirmation` | air traffic | Lists the excuses that it confirms, which may be none |
| `POST /flights/:id/case/ruling` | panel | Upholds portions by their positions in `unexcused`, from 0 |

- A role is `resident`, which is to have none, `known_resident`, `officer`, `airline`, `air_traffic`
  or `panel`. A known resident has just a resident's rights.
- Places are whole meters east and north on one flat grid, such as a national grid or a UTM zone, so
  clients convert latitude and longitude. Heights are feet above the airfield.
- Times are RFC 3339, in the years 0 to 9999 in UTC. Those in a track or an excuse are whole
  seconds.
- A complaint may give `give_or_take_s`, from 0 to 900, if its time is rough, and a `description` of
  up to 4,000 bytes. Its `matched_by` is `officer` while a settlement decides its flight, and
  otherwise `track`.
- A track is refused as a second copy of a departure if a recorded flight has its callsign and began
  within an hour of it, or shares a fix with it, at the same second, place and height.
- A complaint's `at`, or a track's last fix, that's more than 2 minutes ahead of the server's clock
  gets 400 `in_the_future`.
- An excuse's `cause` is `instruction` or `weather`. It covers one `kind`, `off_corridor` or
  `too_low`, and includes both `from` and `to`.
- A reply or a confirmation gets 400 `outside_the_flight`, and changes nothing, if any of its
  excuses shares no second with the time from the flight's first fix to its last. 409 `wrong_stage`
  comes first. A slip that still overlaps the flight isn't caught, and the statement is then final.
- A case's `stage` is `awaiting_reply`, `awaiting_confirmation` or `awaiting_ruling`, and ends as
  `excused`, `dismissed` or `upheld`. After 14 days it may go on without the airline's reply.
- A complaint's `outcome.status` is its case's stage. Without a case, it's `no_matching_flight`,
  `no_deviation_found` or `apparent_breach`.
- A list has `items`, newest first, and `next`, to pass as `?from=`. `?limit=` is at most 200,
  and large items end a page sooner. So does a lot of matching, so a page of complaints may even be
  empty. A list has ended only when `next` is null.

## Correcting a complaint

Going on from the example above, Ann gets the day wrong, and her complaint matches no flight. She
corrects it, and it shows ABC12 and its outcome at once:

```sh
mistaken=$(call $ann POST /complaints '{"at": "2026-06-02T06:00:15Z",
  "place": {"east": 5000, "north": 1600}, "description": "Very low."}' | field id)
call $ann PATCH /complaints/$mistaken '{"at": "2026-06-01T06:00:15Z"}'
```

- Send one or more of `at`, `give_or_take_s`, `place` and `description`. Each is checked as it is on
  filing, a `place` is given whole, and the rest keep their values. A null, another field or none at
  all gets 400.
- Only the member who filed it may correct it. An officer gets 403, and anyone else gets 404.
- It's still the same complaint, and can be corrected any number of times. `corrected_at` is the
  time of its latest correction, or null. The old details aren't kept.
- If an officer has settled it, that still stands. So a time or place that's over 30 minutes or 5 km
  from the settled flight gets 409 `not_near`, unless that flight has been withdrawn. One that was
  settled on no flight can be corrected freely, but shows no flight until it's settled again.
- Changing the time, span or place of a settled complaint makes it need review until it's settled
  again, even if it's changed back. New words don't, and nor do the values that it already has.

## Reviewing doubtful complaints

Residents round their times, so a complaint can land on the wrong departure. One needs review if:
- it's unsettled and its flight has no finding, but with a `give_or_take_s` of 900 it would match
  one that has;
- it's unsettled and has no flight, but has a candidate;
- the flight that it was last settled on has been withdrawn; or
- its time, span or place has been changed since it was last settled, and it has under 20
  settlements.

Going on from the first example, Ann complains with a time that's 10 minutes out. The officer goes
through the list, looks at each complaint's candidates, and settles it:

```sh
call $ann POST /complaints '{"at": "2026-06-01T06:10:00Z", "give_or_take_s": 150,
  "place": {"east": 5000, "north": 1600}, "description": "About ten past six."}'
ids() { python3 -c "import json, sys; [print(item['id']) for item in json.load(sys.stdin)['items']]"; }

from=
while [ "$from" != None ]; do
  page=$(call $officer GET "/complaints?needs_review=true&from=$from")
  for complaint in $(echo "$page" | ids); do
    call $officer GET /complaints/$complaint/candidates

    # Here the officer chooses. A flight_id of null says that it was none of our flights.
    call $officer POST /complaints/$complaint/settlements '{"flight_id": "'$flight'",
      "note": "ABC12 was the only departure near you that morning."}'
  done
  from=$(echo "$page" | field next)
done
call $officer GET '/complaints?needs_review=true'  # It's now empty.
```

Ann now reads that flight's outcome, and the note, but not who wrote it. A note is 1 to 1,000 bytes.
A flight that isn't a candidate gets 409 `not_near`. To correct a settlement, make another. A
complaint can have 20, and the next gets 409 `too_many_settlements`.

## Clearing a flood

Members with no role share an allowance of 2,000 complaints in any 24 hours, and the next gets 429
`too_many_complaints`. So strangers can use it up, and shut out real residents who have no role.
Everyone also has their own limit of 500 in 24 hours, and the next gets 409.

A complaint counts against the allowance if its member had no role when they filed it, even if
that's the admin, until it's 24 hours old or is removed. Those from before there was an allowance
don't count. Settling or correcting a complaint neither uses nor frees either limit, and works when
both are used up.

To clear a flood:
1. An officer reads `GET /complaints`, and notes the `resident_id` of each one that isn't genuine.
2. The admin sends `DELETE /members/:id` for each of those ids. The member's sessions end at once,
   and all their complaints go just afterward, for good. That frees their share of the allowance.
3. The admin sends `PUT /roles/:id` with `{"role": "known_resident"}` for each real resident, who
   then doesn't need the allowance. A resident gets their `id` when they join or log in.

Strangers can still store these, so watch the server's memory and disk:
- 2,000 complaints a day, of 4,000 bytes each. That's about 8 MB of memory a day, and it stays until
  their accounts are removed. Someone who has been removed can sign up again.
- Accounts, with up to 20 sessions each, in memory. One address may make 600 an hour, and there's no
  overall limit. No route lists them, so the office only learns of those that complain.
- The reply to each write that has an `idempotency-key`, on disk, for a day. That includes
  corrections, which have no limit.

## Where it can go wrong

**A flight that's first seen late.** A track can't show what came before it. So if its first fix is
outside its corridor, and more than 5,000 m from the center line's first point, it has no
`off_corridor` finding at all. It's still recorded, matched to complaints and judged at checkpoints.

That rule looks only at the first fix, so it can err either way. A flight that really did stray
isn't found off course if it's first seen late, even if it then joins its corridor and leaves again.
And one that was released before its track begins can still be found off course, if it's first seen
inside its corridor or within 5,000 m of the start. Only the panel can put that right.

**Between fixes.** The seconds between an `off_corridor` finding's fixes count as off course, even
if the flight crossed its corridor then. A gap can err the other way. On a route that turns back, it
can release a flight that couldn't really have passed the end, such as one that would have needed
256 m/s.

**A flight that's recorded twice.** A copy that differs at every fix, even by a meter, counts as
another flight if it has another callsign or date. It can then get a penalty of its own.

**A flight's track and ruling aren't secret.** Any member, even another airline, can file or correct
a complaint so that it matches the flight. They then read its nearest fix, its status, and the
panel's reasons and penalty.

**A complaint's privacy has limits.** An admin can become an officer, and then read every complaint.
Once the allowance runs out, its 429 shows that others have complained, though nothing more.

## What's proved

The numbers are those of the rules that must always hold, in NOTES.md, and the names in parentheses
are the functions and types in src/ that have the claims. The proofs trust the library's store and
sign-in. Those about stored data cover every route, starting from an empty store. A flight that an
earlier release saved is tested against today's rules only when its case is opened, and a case
that's already open isn't.

1. **One penalty.** No route removes a case, changes one that has a ruling, or changes or removes a
   flight that has a case (`case_rules`). None records two flights with one callsign that begin
   within an hour of each other, or two that share a fix (`flight_rules`).
2. **Gaps.** A stored flight's findings are those of its stored track and corridor, its case is
   about just those, and no finding or ruling includes a second inside a gap (`rests_on_tracks`,
   `no_gap_is_upheld`). A flight that keeps to 200 m/s, and to 100 ft/s up and 50 ft/s down, isn't
   off course after a gap that could hide its release (`no_gap_hides_a_release`).
3. **Excuses.** A second is unexcused exactly when a finding includes it and no excuse of that kind
   in air traffic's answer covers it. Until that answer nothing is excused (`Case`).
4. **Penalties.** A penalty needs an upheld portion, and only an unexcused one can be upheld. No
   ruling comes before air traffic's answer, and that waits for the airline's reply or 14 days
   (`Case`).
5. **Steps.** Only the right role takes a step in a case, in their own name and at the time by the
   server's clock, and no step is rewritten (`case_rules`).
6. **Privacy.** A stored complaint, with its settlements, is read only for its resident or an
   officer (`Viewer.read_complaint`). That proof doesn't cover who filed it or its times, which are
   also kept in indexes. A complaint shows who settled it only to an officer
   (`complaint_views.view`).
7. **Outcomes.** A complaint shows a recorded flight, at a fix within 5 km and 30 minutes, or none.
   If its latest settlement names no flight, or one that's still recorded, it shows just that.
   Otherwise it shows the nearest match among all stored tracks, if there is one. Its status, upheld
   kinds, reasons and penalty are that flight's. All of that is before it's JSON
   (`complaint_views.view`).
8. **Late starts.** A flight that's first seen late is never off course
   (`no_late_start_is_off_course`).
9. **Known residents.** The access checks treat one just like a resident (`may`, `Viewer.permit`).
10. **The allowance.** At most 2,000 stored complaints from members with no role were filed in any
    24 hours, even if the clock is set back (`filing_rules`, `no_day_is_flooded`). Each is stored
    with the time by the server's clock, and whether its member had a role. The allowance's check
    never refuses anyone who has one (`Viewer.check_allowance`).
11. **Settlements.** Only an officer settles, in their own name, at the time by the server's clock,
    and on no flight or a candidate. That adds one settlement, and changes none of the complaint's
    details, no earlier settlement and no case (`settlement_rules`, `complaint_rules`).
12. **Corrections.** Only its resident corrects a complaint. That bears the time by the server's
    clock, changes only its details, and leaves a settled flight that's still recorded a candidate.
    It changes no other complaint, and no flight or case (`correction_rules`, `complaint_rules`).
13. **Mistimed excuses.** No reply or confirmation is taken with an excuse that's wholly before the
    flight's first fix, or wholly after its last (`case_rules`).
14. **Paging.** None of this is proved.
15. **Review.** A complaint is marked as moved from when its time, span or place changes after a
    settlement, until its next one (`correction_rules`, `settlement_rules`). While it's marked, and
    has under 20 settlements, it needs review (`needs_review`).

These are proved too:
- A fix is in an `off_corridor` finding exactly when it's outside a corridor that still binds the
  flight, as NOTES.md describes. A flight is too low exactly when it's under the minimum as it
  crosses a gate with no gap, or at a fix that's exactly on one, ends included (`assess`).
- The gaps that are listed are just the track's (`gaps`). One releases a flight for passing wide of
  the end only if it left time to draw level with the end (`least_meters_to_pass_end`).
- Among the flights that are compared, a tie goes by callsign (`best_match`), and the candidates are
  just those within 5 km and 30 minutes, each at its nearest fix (`matching.candidates`).
- A ruling upholds just the portions that it's given (`Case.rule`).
- Only an admin gives a role, and only an officer records a corridor or a flight, which can't end
  more than 2 minutes ahead of the clock. A complaint is filed or removed only in its resident's
  name, even when the admin removes them (`State.rules`).
- The access check gives a flight or a case only to officers, air traffic, the panel and its own
  airline (`Viewer.flight`, `Viewer.case`).

## What's only checked or tested

The server checks each rule in `State.rules` again on every change. Two of those aren't proved: the
limit of 500 complaints a day, and that a flight still passes today's rules when its case is opened.
It also checks that a saved case follows from its steps, that a complaint has at most 20
settlements, and, on every read, that a settled flight is still a candidate.

The rest is only tested. `stet test --scripts` runs these files. All but the last are in src/.

| Rules | What's only tested | Where |
|-|-|-|
| 2, 8 | Findings come in order, and none is listed twice. | findings.tests, findings/ |
| 3, 4, 5, 13 | A case saves and shows what each request said, and reads back. | scenes/cases.tests, case.tests |
| 6 | No response tells anyone but an officer of another's complaint, settlement or correction. None tells a resident or another airline what an airline said. | main.tests |
| 6, 9 | Each route uses the access checks. Only the admin removes another member, and only one with no role. A member's rows go when they do. | main.tests, scenes/members.tests |
| 7 | No flight is left out of a tie or of the candidates, which come nearest first. A flight's list has just its own complaints. | attribution.tests |
| 10 | The 2,000th complaint is taken, the 429 shows nothing more, and a used-up limit refuses no correction. | scenes/allowance.tests |
| 11, 12 | What's sent is what's saved and shown, other fields keep their values, and refusals come in order. | scenes/settlements.tests, scenes/corrections.tests |
| 14 | Lists are in order, and paging gives each item once. | scenes/lists.tests, routes/paging.tests |
| 15 | The review list has each complaint that needs review, for any of its reasons. | scenes/review.tests, attribution.tests |
| All | Each route takes a valid request, refuses a year that's out of range, and shows what it should, even through races and crashes. | scenes/ |
| All | The largest inputs work, and a page of complaints comes in time. | test/run.stet |
