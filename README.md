# Off-Course Flight Cases

An HTTP service for an airport's noise office. It links residents' complaints to departures, tests
their tracks against agreed corridors, and takes apparent breaches through airline reply, air
traffic confirmation and panel review.

## Running it

    stet build
    ADMIN_NAME=admin ADMIN_PASSWORD='a long password' tmp/main

It listens on `HOST` and `PORT` (127.0.0.1:8080), and keeps its data in the folder `DATA` (data/).
Anyone may join as a resident, and the admin gives out the other roles. This takes one flight from a
complaint to a ruling:

```sh
api=127.0.0.1:8080
field() { python3 -c "import json, sys; print(json.load(sys.stdin)['$1'])"; }
call() { curl -s -H "Authorization: Bearer $1" -X "$2" "$api$3" ${4:+--json "$4"}; echo; }
enter() { curl -s "$api/$1" --json '{"name": "'$2'", "password": "a long password"}'; }
hire() {
  member=$(enter join "$1")
  call "$admin" PUT "/roles/$(echo "$member" | field id)" "$2" >/dev/null
  echo "$member" | field token
}

admin=$(enter login admin | field token)
ann=$(enter join ann | field token)
officer=$(hire olga '{"role": "officer"}')
airline=$(hire abe '{"role": "airline", "airline": "ABC"}')
tower=$(hire tom '{"role": "air_traffic"}')
panel=$(hire pam '{"role": "panel"}')

call $ann POST /complaints '{"at": "2026-06-01T06:00:15Z", "place": {"east": 5000, "north": 1600},
  "description": "It woke the children."}'
corridor=$(call $officer POST /corridors '{"name": "East 1", "half_width_m": 1000,
  "center_line": [{"east": 0, "north": 0}, {"east": 20000, "north": 0}], "release_height_ft": 4000,
  "checkpoints": [{"name": "School", "min_height_ft": 1000,
    "left": {"east": 5000, "north": 3000}, "right": {"east": 5000, "north": -3000}}]}' | field id)
flight=$(call $officer POST /flights '{"callsign": "ABC12", "airline": "ABC",
  "corridor_id": "'$corridor'", "track": [
    {"at": "2026-06-01T06:00:00Z", "east": 3500, "north": 900, "height_ft": 700},
    {"at": "2026-06-01T06:00:10Z", "east": 4500, "north": 1200, "height_ft": 800},
    {"at": "2026-06-01T06:00:20Z", "east": 5500, "north": 1500, "height_ft": 900}]}' | field id)

excuses='[{"cause": "weather", "covers":
  {"kind": "off_corridor", "from": "2026-06-01T06:00:00Z", "to": "2026-06-01T06:01:00Z"}}]'
call $officer POST /flights/$flight/case
call $airline POST /flights/$flight/case/reply '{"text": "A storm.", "excuses": '"$excuses"'}'
call $tower POST /flights/$flight/case/confirmation '{"text": "Agreed.", "excuses": '"$excuses"'}'
call $panel POST /flights/$flight/case/ruling '{"upheld": [0], "penalty": 500,
  "reasons": "The storm explains the turn, but not the height."}'
call $ann GET /me/complaints
```

## Routes

| Route | Who | What it does |
|-|-|-|
| `POST /join`, `POST /login`, `GET /healthz` | anyone | Signs up, logs in, or checks readiness |
| `POST /logout`, `DELETE /me`, `GET /me/role` | any member | Logs out, leaves, or shows their role |
| `PUT /roles/:id` | admin | Sets a member's role. `resident` takes it away |
| `DELETE /members/:id` | admin | Removes a member, as if they had left. An admin, or one with a role, gets 409 `has_role` |
| `POST /corridors` | officer | Records a corridor |
| `GET /corridors`, `/corridors/:id` | any member | Shows corridors |
| `POST /flights`, `DELETE /flights/:id` | officer | Supplies a track, or withdraws one that has no case |
| `GET /flights` | officer, air traffic, panel | Lists flights, optionally by `?deviated=true` |
| `GET /flights/:id`, `…/track`, `…/case` | those, and its airline | Shows its findings and gaps, track, or case |
| `GET /cases` | the same | Lists cases, the most recently opened first, optionally by `?stage=` |
| `POST /complaints`, `GET /me/complaints` | any member | Files a complaint, or lists their own |
| `GET /complaints/:id` | its resident, officer | Shows it, with its `resident_id`, flight, settlements and outcome |
| `PATCH /complaints/:id` | its resident | Corrects its time, span, place or words |
| `GET /complaints` | officer | Lists complaints, optionally by `?needs_review=true` or `false` |
| `GET /flights/:id/complaints` | officer | Lists a flight's complaints, the most recently filed first |
| `GET /complaints/:id/candidates` | officer | Gives all the flights within 5 km and 30 minutes, nearest first |
| `POST /complaints/:id/settlements` | officer | Says which candidate it was, or that it was none of our flights |
| `POST /flights/:id/case` | officer | Opens the case |
| `POST /flights/:id/case/reply` | its airline | Replies, and claims any excuses |
| `POST /flights/:id/case/confirmation` | air traffic | Lists the excuses that it confirms, which may be none |
| `POST /flights/:id/case/ruling` | panel | Upholds portions by their positions in `unexcused`, from 0 |

- A role is `resident`, which is to have none, `known_resident`, `officer`, `airline`, `air_traffic`
  or `panel`. A known resident has just a resident's rights.
- Places are whole meters on a flat grid, heights are feet above the airfield, and times are RFC
  3339, in the years 0 to 9999 in UTC. Those in a track or an excuse are whole seconds.
- A complaint may give `give_or_take_s`, from 0 to 900, if its time is rough. Its `matched_by` is
  `officer` while a settlement decides its flight, and otherwise `track`.
- A complaint's `at`, or a track's last fix, that's more than 2 minutes ahead of the server's clock
  gets 400 `in_the_future`.
- An excuse's `cause` is `instruction` or `weather`. It covers one `kind`, `off_corridor` or
  `too_low`, and includes both `from` and `to`.
- A reply or a confirmation gets 400 `outside_the_flight`, and changes nothing, if any of its excuses
  shares no second with the time from the flight's first fix to its last. 409 `wrong_stage` comes
  first. A slip that still overlaps the flight isn't caught, and the statement is then final.
- A case's `stage` is `awaiting_reply`, `awaiting_confirmation` or `awaiting_ruling`, and ends as
  `excused`, `dismissed` or `upheld`. A complaint's `outcome.status` is that stage, or without a case
  `no_matching_flight`, `no_deviation_found` or `apparent_breach`.
- A list has `items`, newest first, and `next`, to pass as `?from=`. `?limit=` is at most 200,
  and large items end a page sooner. So does a lot of matching, so a page of complaints may even be
  empty. A list has ended only when `next` is null.

## Correcting a complaint

Going on from the example above, Ann gets the day wrong, and her complaint matches no flight. She
corrects it, and it shows ABC12 and its outcome at once:

```sh
mistaken=$(call $ann POST /complaints '{"at": "2026-06-02T06:00:15Z",
  "place": {"east": 5000, "north": 1600}, "description": "Very low."}' | field id)
call $ann PATCH /complaints/$mistaken '{"at": "2026-06-01T06:00:15Z"}'
```

- Send one or more of `at`, `give_or_take_s`, `place` and `description`. Each is checked as it is on
  filing, a `place` is given whole, and the rest keep their values. A null, another field or none at
  all gets 400.
- Only the member who filed it may correct it. An officer gets 403, and anyone else gets 404.
- It's still the same complaint, and doesn't count against any limit again. `corrected_at` is the time
  of its latest correction, or null. The old details aren't kept.
- If an officer has settled it (below), that still stands. So a time or place that's over 30 minutes
  or 5 km from the settled flight gets 409 `not_near`. One that was settled on no flight can be
  corrected freely, but shows no flight until it's settled again.
- Changing the time, span or place of a settled complaint makes it need review until it's settled
  again, even if it's changed back. New words don't, and nor do the values that it already has.

## Reviewing doubtful complaints

Residents round their times, so a complaint can land on the wrong departure. One needs review if:
- it's unsettled and its flight has no finding, but with a `give_or_take_s` of 900 it would match one
  that has;
- it's unsettled and has no flight, but has a candidate;
- the flight that it was last settled on has been withdrawn; or
- its time, span or place has been changed since it was last settled, and it has under 20 settlements.

Going on from the first example, Ann complains with a time that's 10 minutes out. The officer goes
through the list, looks at each complaint's candidates, and settles it:

```sh
call $ann POST /complaints '{"at": "2026-06-01T06:10:00Z", "give_or_take_s": 150,
  "place": {"east": 5000, "north": 1600}, "description": "About ten past six."}'
ids() { python3 -c "import json, sys; [print(item['id']) for item in json.load(sys.stdin)['items']]"; }

from=
while [ "$from" != None ]; do
  page=$(call $officer GET "/complaints?needs_review=true&from=$from")
  for complaint in $(echo "$page" | ids); do
    call $officer GET /complaints/$complaint/candidates

    # Here the officer chooses. A flight_id of null says that it was none of our flights.
    call $officer POST /complaints/$complaint/settlements '{"flight_id": "'$flight'",
      "note": "ABC12 was the only departure near you that morning."}'
  done
  from=$(echo "$page" | field next)
done
call $officer GET '/complaints?needs_review=true'  # It's now empty.
```

Ann now reads that flight's outcome, and the note, but not who wrote it. A note is 1 to 1,000 bytes.
A flight that isn't a candidate gets 409 `not_near`. To correct a settlement, make another. A
complaint can have 20, and the next gets 409 `too_many_settlements`.

## Clearing a flood

Members with no role share an allowance of 2,000 complaints in any 24 hours, and the next gets 429
`too_many_complaints`. So strangers can use it up, and shut out real residents who have no role.
Everyone also has their own limit of 500, and the next gets 409.

1. An officer reads `GET /complaints`, and notes the `resident_id` of each one that isn't genuine.
2. The admin sends `DELETE /members/:id` for each of those ids. The member's sessions end at once,
   and all their complaints go just afterward, for good. That frees their share of the allowance.
3. The admin sends `PUT /roles/:id` with `{"role": "known_resident"}` for each real resident, who
   then doesn't need the allowance. A resident gets their `id` when they join or log in.

Strangers can still store these, so watch the server's memory and disk:
- 2,000 complaints a day, of 4,000 bytes each. That's about 8 MB of memory a day, and it stays until
  their accounts are removed. Someone who has been removed can sign up again.
- Accounts, with up to 20 sessions each, in memory. One address may make 600 an hour, and there's no
  overall limit. No route lists them, so the office only learns of those that complain.
- The reply to each write that has an `idempotency-key`, on disk, for a day. That includes
  corrections, which have no limit.

## A flight that's first seen late

A track can't show what came before it. So if its first fix is outside its corridor, and more than
5,000 m from the center line's first point, it has no `off_corridor` finding at all. It's still
recorded, matched to complaints and judged at checkpoints.

The rule looks only at that fix, so it can err either way. A flight that really did stray isn't found
off course if it's first seen late, even if it then joins its corridor and leaves again. And one
that was released before its track begins can still be found off course, if it's first seen inside
its corridor or within 5,000 m of the start. Only the panel can put that right.

## What's proved, and what isn't

The proofs trust the library's store and sign-in. Those about stored data cover every route,
starting from an empty store. A flight that an earlier release saved is tested against today's
rules only when its case is opened, and a case that's already open isn't.

**Findings.** Proved:
- A fix is off course exactly when it's more than the half width from every spot on the center line,
  the flight hasn't been released from its corridor as NOTES.md describes, and it wasn't first seen
  late. Each such fix is in an `off_corridor` finding, which has no other fixes. The seconds between
  a finding's fixes count as off course too, even if the flight crossed its corridor then.
- A flight first seen outside its corridor, over 5 km from its start, is never found off course.
- A flight is found too low exactly when it reaches a checkpoint's gate between two fixes with no
  gap, and its height there, interpolated and rounded up, is under the minimum, or when a fix is
  exactly on the gate, ends included, and under the minimum. Each such fix has a finding at its own
  second and height, even if it's the track's first, or the first after a gap.
- No finding includes any time inside a gap, and the gaps that are listed are just the track's.
- A flight isn't off course after a gap that could hide a fix that would have released it, by its
  height or by passing the end anywhere. That's for a flight that keeps to 200 m/s, and to 100 ft/s
  up and 50 ft/s down.
- A gap releases a flight for passing wide of the end only if it left time to draw level with the
  end. The route's earlier legs count too, but only roughly, so on a route that turns back a gap can
  release a flight that couldn't really have passed the end.
- A stored flight's findings are those of its stored track and corridor, and its case is about just
  those. So no ruling upholds a second inside a gap of the stored track.

The order of findings, and that none is listed twice, are only tested.

**Cases.** Proved of every case, whatever step made it:
- A second is unexcused exactly when a finding includes it and no excuse of that kind in air
  traffic's answer covers it. Until that answer nothing is excused, whatever the airline says.
- No reply or confirmation is taken with an excuse that's wholly before the flight's first fix, or
  wholly after its last.
- A penalty needs an upheld portion, and only an unexcused portion can be upheld.
- No ruling comes before air traffic's answer, and that waits for the airline's reply or 14 days.
  Each step bears the name of the member who took it, and the time by the server's clock.
- A recorded flight gets at most one penalty: no route removes a case, changes one that has a
  ruling, or changes or removes a flight that has a case. Nor does any record two flights with one
  callsign that begin within an hour of each other, or two that share a fix. But a copy that differs
  at every fix, even by a meter, counts as another flight if it has another callsign or date. It can
  then get a penalty of its own.
- No flight is recorded whose last fix is more than 2 minutes ahead of the server's clock.

It's also proved that a ruling upholds just the portions that it's given. That each route passes on
what its request said is only tested, and so are the order and paging of the list of cases.

**Outcomes.** Proved of what a complaint shows, before it's written as JSON:
- Its flight is recorded, and the fix that's shown is in that flight's track, within 5 km and 30
  minutes of the complaint.
- It's matched by `officer` exactly when its latest settlement names no flight, or one that's still
  recorded. It then shows just that, with the flight's nearest such fix. That there still is such a
  fix is checked on every read.
- Otherwise it has a flight exactly when some stored track has a fix within 5 km, and 2 minutes of
  its span. No such fix is nearer than the one that's shown, counting height, and time outside the
  span at 25 m a second.
- Its status, upheld kinds, reasons and penalty are that flight's, so a case is never shown as
  upheld unless the panel upheld something.

Among the flights that are compared, it's proved that a tie goes by callsign, and that the candidates
are just those within 5 km and 30 minutes, each at its nearest fix. That no flight is left out of
those two comparisons is only tested. So are the candidates' order, the other reasons for review,
which are in a flight's list, paging, and how long a page takes.

**Settlements.** Proved:
- Only an officer settles a complaint, in their own name and at the time by the server's clock, and
  only on no flight or on one that's then a candidate.
- Settling adds one settlement at the end. The complaint's words, owner and earlier settlements stay
  as they were, and so does every case, with its penalty.
- A complaint shows who settled it only if an officer is reading.

Settlements are stored inside their complaint, so they have its readers and go when it does. That the
request's flight and note are the ones that are saved and shown is only tested.

**Corrections.** Proved:
- A stored complaint changes only by a settlement or a correction, and only its resident changes its
  time, span, place or words.
- A correction bears the time by the server's clock. It keeps the complaint's owner, `filed_at` and
  settlements, and whether it counts against the allowance.
- It changes no other complaint, and no flight, case or penalty.
- If the complaint was last settled on a flight that's still recorded, a correction of its time, span
  or place leaves that flight a candidate.
- A complaint is marked as moved exactly from when its time, span or place changes after a settlement
  until its next settlement. One that's marked, and has under 20 settlements, needs review.

That the fields which are sent are the ones that are saved, that the others keep their values, which
refusal comes first, that a used-up limit refuses no correction, and that the review list has each
complaint that needs review, are only tested.

**The allowance.** Proved:
- However many strangers sign up, at most 2,000 of their stored complaints were filed in any 24
  hours, even if the clock is set back. Each complaint is stored with the time by the server's clock,
  and with whether its member had a role then. Those from before the allowance don't count.
- The allowance's check never refuses a known resident, or anyone else with a role.

That the 2,000th complaint is taken, and that the 429 shows nothing more, are only tested.

**Who may do what.** Proved:
- Only the right role gives a role, records a corridor or a flight, or takes a step in a case, and
  no step is rewritten. A complaint is filed or removed only in its resident's name, which is how
  a removed member's go too. That only the admin removes another's account, and only one with no
  role, is only tested.
- A stored complaint is read only for its resident or an officer. That proof doesn't cover who filed
  it or its times, which are also kept in indexes.
- The access check gives a flight or a case only to officers, air traffic, the panel and its own
  airline, and treats a known resident just like a resident. That each route uses the check is only
  tested.

That doesn't keep a flight's track or ruling secret. Any member, even another airline, can file or
correct a complaint so that it matches the flight. They then read its nearest fix, its status, and
the panel's reasons and penalty.

It's only tested that no response lets anyone but an officer tell that someone else has complained,
until the allowance runs out, or that their complaint was settled or corrected. So is that none lets
a resident or another airline tell what an airline said. An admin can become an officer.

**Checked at run time:** each rule in `State.rules`, again, on every change; that a saved case
follows from its steps, when it's read; that a complaint has at most 20 settlements; and two rules
that aren't proved, which are the limit of 500 complaints a day, and that a flight still passes
today's rules when its case is opened.

**Also only tested:** that each route accepts a valid request; the rest of what each response shows;
that a saved case reads back; that leaving or being removed deletes a member's rows; the range of
years; races and crashes; and the largest inputs.
