// These tests break each rule in `State.rules` on purpose. The routes never do, so nothing else
// would notice if a rule were weakened or removed.
import ./samples { eastbound, fix, point, second, span, straying }

fn staffed() -> State {
  var state = State {}
  state.roles.put("officer", :officer)
  state.roles.put("pilot", :airline(role.Employer { airline: "ABC" }))
  state.roles.put("rival", :airline(role.Employer { airline: "XYZ" }))
  state.roles.put("tower", :air_traffic)
  state.roles.put("panel", :panel)
  state.roles.put("kim", :known_resident)
  state.corridors.put("east", eastbound())
  state
}

// The time of each change, which is after these tests' flights.
const now = second(10_000)

// Returns whether the rules let `user_id` make this edit.
fn is_allowed(before: State, user_id: Str, make_edit: fn(edit State)) -> Bool {
  rank = if user_id == "admin" { admin_role } else { 0 }
  var after = copy before, tx = saved_state.fake_tx(user_id, now, rank)
  make_edit(edit after)
  saved_state.run_rules(before, after, edit tx)
  tx.broken_rule is none
}

test "only an admin gives a role, or takes away someone else's" {
  expect is_allowed(staffed(), "admin", state => state.roles.put("ann", :panel))
  expect is_allowed(staffed(), "officer", state => state.roles.remove("officer"))
  expect not is_allowed(staffed(), "officer", state => state.roles.put("officer", :panel))
  expect not is_allowed(staffed(), "ann", state => state.roles.remove("officer"))
}

test "only an officer records a corridor, and it never changes" {
  before = staffed()
  expect is_allowed(before, "officer", state => state.corridors.put("new", eastbound()))
  expect not is_allowed(before, "ann", state => state.corridors.put("new", eastbound()))
  expect not is_allowed(before, "officer", state => state.corridors.remove("east"))
}

fn add_flight(edit state: State, id: Str, fixes: Track, callsign: flight.Callsign = "ABC1") {
  state.tracks.put(id, fixes)
  state.flights.put(id, Flight {
    callsign,
    airline: "ABC",
    corridor_id: "east",
    first_seen: fixes[0].at,
    last_seen: fixes[fixes.size - 1].at,
    findings: findings.assess(eastbound(), fixes),
    gaps: track.gaps(fixes),
  })
}

fn with_flight() -> State {
  var state = staffed()
  add_flight(edit state, "flight", straying())
  state
}

test "only an officer records a departure, and only once" {
  expect is_allowed(
    with_flight(),
    "officer",
    state => add_flight(edit state, "next", straying(3601)),
  )
  expect not is_allowed(
    with_flight(),
    "ann",
    state => add_flight(edit state, "next", straying(3601)),
  )
  expect not is_allowed(
    with_flight(),
    "officer",
    state => add_flight(edit state, "next", straying(3600)),
  )
}

test "a flight is recorded only once it has flown, give or take 2 minutes" {
  ahead = each(120, 121)
  fixes: Track = [fix(9000, 0, 0, 0), fix(10_000 + ahead, 0, 0, 0)]
  expect is_allowed(staffed(), "officer", state => add_flight(edit state, "flight", fixes))
    == (ahead == 120)
}

test "no two flights share a fix, even at the far ends of the longest tracks" {
  var before = staffed()
  add_flight(edit before, "flight", [fix(0, 0, 0, 0), fix(3600, 0, 0, 0)])
  (start, height_ft) = (each(-3600, 3600), each(0, 1))
  fixes: Track = [fix(start, 0, 0, height_ft), fix(start + 3600, 0, 0, height_ft)]
  expect is_allowed(before, "officer", state => add_flight(edit state, "next", fixes, "ABC2"))
    == (height_ft != 0)
}

test "a track comes and goes with its flight" {
  expect not is_allowed(with_flight(), "officer", state => state.flights.remove("flight"))
  expect not is_allowed(with_flight(), "officer", state => state.tracks.remove("flight"))
  expect not is_allowed(with_flight(), "officer", state => state.tracks.put("flight", straying(1)))
}

test "a flight's findings are just what its track shows" {
  honest = with_flight().flights.get("flight") else panic("it was just added")
  flight = each(
    honest,
    Flight { ..honest, findings: [] },
    Flight { ..honest, findings: honest.findings + honest.findings },
    Flight { ..honest, gaps: [track.Gap { last_seen: second(0), next_seen: second(20) }] },
    Flight { ..honest, first_seen: second(1) },
    Flight { ..honest, last_seen: second(1) },
    Flight { ..honest, corridor_id: "nowhere" },
  )

  expect is_allowed(with_flight(), "officer", state => state.flights.put("flight", flight))
    == (flight == honest)
}

test "a flight can't be accused of what a gap in its stored track hides" {
  expect not is_allowed(staffed(), "officer", state => {
    add_flight(edit state, "flight", straying())
    fixes = straying()[..5] + straying()[13..]
    state.tracks.put("flight", fixes)
    _ = state.flights.update("flight", flight => { flight.gaps = track.gaps(fixes) })
  })
}

fn new_complaint(age: Duration, uses_allowance: Bool) -> Complaint {
  disturbance = complaint.Disturbance { at: second(0), place: point(0, 0) }
  Complaint { disturbance, description: "", filed_at: now - age, uses_allowance }
}

fn add_complaint(edit state: State, resident: Str, number: Int, age: Duration = 0s) {
  filed = new_complaint(age, state.role_of(resident) is :resident)
  state.complaints.put("{number}", Private(resident, filed))
}

test "a complaint is filed or removed only by its resident" {
  var before = staffed()
  add_complaint(edit before, "ann", 0)
  expect is_allowed(before, "ann", state => state.complaints.remove("0"))
  expect not is_allowed(before, "officer", state => state.complaints.remove("0"))
  expect not is_allowed(before, "bo", state => add_complaint(edit state, "bo", 0))
  expect not is_allowed(before, "bo", state => add_complaint(edit state, "ann", 1))
}

test "a resident files at most 500 complaints a day" {
  var before = State {}
  add_complaint(edit before, "ann", 0, 24h)
  for number in 1..500 { add_complaint(edit before, "ann", number, 23h) }
  expect is_allowed(before, "ann", state => add_complaint(edit state, "ann", 500))

  add_complaint(edit before, "ann", 500)
  expect not is_allowed(before, "ann", state => add_complaint(edit state, "ann", 501))
  expect is_allowed(before, "al", state => add_complaint(edit state, "al", 501))
}

test "a complaint says when it was filed, and whether with no role" {
  (user, age) = (each("ann", "admin", "kim", "officer"), each(0s, 24h, -1s))
  uses_allowance = each(true, false)
  filed = Private(user, new_complaint(age, uses_allowance))
  expect is_allowed(staffed(), user, state => state.complaints.put("0", filed))
    == (age == 0s and uses_allowance == (user == "ann" or user == "admin"))
}

// Members with no role have filed 1,999 complaints in the last day.
fn nearly_flooded() -> State {
  var state = staffed()
  for number in 1..2000 {
    add_complaint(edit state, "stranger{number % 4}", number, 23h)
  }

  state
}

test "members with no role share 2,000 complaints a day" {
  // A complaint's age is negative if the clock has been set back.
  (user, age) = (each("ann", "admin", "kim", "officer"), each(24h, 24h - 1ms, -48h))
  var before = nearly_flooded()
  add_complaint(edit before, "bo", 2000, age)
  expect is_allowed(before, user, state => add_complaint(edit state, user, 2001))
    == (age == 24h or user == "kim" or user == "officer")
}

test "whether a complaint counts goes by its member's role when it was filed" {
  var before = nearly_flooded()
  add_complaint(edit before, "kim", 2000)
  before.roles.remove("kim")
  expect is_allowed(before, "ann", state => add_complaint(edit state, "ann", 2001))

  add_complaint(edit before, "ann", 2001)
  before.roles.put("ann", :known_resident)
  expect not is_allowed(before, "bo", state => add_complaint(edit state, "bo", 2002))
}

test "someone who leaves loses their role and complaints, and nobody else does" {
  var state = staffed(), tx = saved_state.fake_tx("officer", now)
  for number, resident in ["officer", "ann"] { add_complaint(edit state, resident, number) }
  expect not state.remove_member(edit tx, "officer")
  expect state.complaints.all().keys() == ["1"] and state.role_of("officer") is :resident
}

test "one change removes at most 1,000 of a leaver's complaints, since other writers wait for it" {
  var state = State {}, tx = saved_state.fake_tx("ann", now)
  for number in 0..1001 { add_complaint(edit state, "ann", number) }
  expect state.remove_member(edit tx, "ann") and state.complaints.size() == 1
  expect not state.remove_member(edit tx, "ann") and state.complaints.size() == 0
}

fn signed(member_id: Str, after: Duration = 0s) -> Signature {
  Signature { member_id, at: now + after }
}

fn statement(signed_as: Signature) -> Statement {
  Statement { ..samples.statement([]), signed: signed_as }
}

fn new_case() -> Case {
  flight = with_flight().flights.get("flight") else panic("it was just added")
  cases.open("ABC", flight.deviations(), signed("officer"))
}

fn with_case(case: Case) -> State {
  var state = with_flight()
  state.cases.put("flight", case)
  state
}

fn may_save(before: State, user_id: Str, case: Case) -> Bool {
  is_allowed(before, user_id, state => state.cases.put("flight", case))
}

fn settlement(flight_id: Text?, signed_as: Signature = signed("officer")) -> Settlement {
  Settlement { signed: signed_as, flight_id, note: "I checked the radar." }
}

// Ann's complaint, which she filed an hour ago.
fn settled(settlements: complaint.Settlements) -> Complaint {
  Complaint { ..new_complaint(1h, true), settlements }
}

fn may_edit(user_id: Str, earlier: Complaint, new: Complaint, owner: Str = "ann") -> Bool {
  var before = with_flight()
  add_flight(edit before, "later", straying(1801), "ABC2")
  before.complaints.put("0", Private("ann", earlier))
  is_allowed(before, user_id, state => state.complaints.put("0", Private(owner, new)))
}

test "only an officer settles a complaint, once it's filed" {
  user = each("officer", "pilot", "tower", "panel", "admin", "ann", "kim")
  settlements = [settlement("flight", signed(user))]
  expect may_edit(user, settled([]), settled(settlements)) == (user == "officer")

  filed = Complaint { ..new_complaint(0s, user == "ann" or user == "admin"), settlements }
  expect not is_allowed(
    with_flight(),
    user,
    state => state.complaints.put("0", Private(user, filed)),
  )
}

test "a settlement can't be misdated, or signed in another's name" {
  forged = each(signed("ann"), signed("officer", -1ms), signed("officer", 1ms))
  expect not may_edit("officer", settled([]), settled([settlement("flight", forged)]))
}

test "settling alters neither the complaint nor an earlier settlement" {
  (first, second_one) = (settlement("flight"), settlement(none))
  honest = settled([first, second_one])
  new = each(
    honest,
    settled([]),
    settled([second_one]),
    settled([second_one, first]),
    settled([first, second_one, second_one]),
    settled([Settlement { ..first, note: "On second thought." }, second_one]),
    Complaint { ..honest, description: "It was quiet." },
    Complaint { ..honest, disturbance: Disturbance { ..honest.disturbance, give_or_take_s: 1 } },
    Complaint { ..honest, filed_at: now },
    Complaint { ..honest, uses_allowance: false },
    Complaint { ..honest, corrected_at: now },
  )

  owner = each("ann", "officer")
  expect may_edit("officer", settled([first]), new, owner) == (new == honest and owner == "ann")
}

test "a complaint is settled only on one of its candidates" {
  flight_id = each("flight", "later", "withdrawn")
  expect may_edit("officer", settled([]), settled([settlement(flight_id)]))
    == (flight_id == "flight")
}

test "settling a complaint changes no case" {
  var before = with_flight()
  before.complaints.put("0", Private("ann", settled([])))
  expect not is_allowed(before, "officer", state => {
    state.complaints.put("0", Private("ann", settled([settlement("flight")])))
    state.cases.put("flight", new_case())
  })
}

// The complaint, once it's been corrected to this second.
fn corrected(earlier: Complaint, count: Int) -> Complaint {
  disturbance = Disturbance { ..earlier.disturbance, at: second(count) }
  has_moved = not earlier.settlements.is_empty() and disturbance != earlier.disturbance
  Complaint { ..earlier, disturbance, corrected_at: now, has_moved }
}

test "only its resident changes a complaint's time, place or words" {
  user = each("officer", "pilot", "tower", "panel", "admin", "ann", "kim")
  dated = corrected(settled([]), 0)
  new = each(
    dated,
    corrected(dated, 60),
    Complaint { ..dated, disturbance: Disturbance { ..dated.disturbance, give_or_take_s: 1 } },
    Complaint { ..dated, disturbance: Disturbance { ..dated.disturbance, place: point(0, 1) } },
    Complaint { ..dated, description: "It was quiet." },
  )

  expect may_edit(user, settled([]), new) == (user == "ann")
}

test "a correction bears the true time, and alters only the complaint's details" {
  first = settlement("flight")
  honest = corrected(settled([first]), 60)
  new = each(
    honest,
    Complaint { ..honest, corrected_at: none },
    Complaint { ..honest, corrected_at: now - 1ms },
    Complaint { ..honest, filed_at: now },
    Complaint { ..honest, uses_allowance: false },
    Complaint { ..honest, settlements: [] },
    Complaint { ..honest, settlements: [settlement(none)] },
    Complaint { ..honest, settlements: [first, settlement(none, signed("ann"))] },
  )

  owner = each("ann", "bo")
  expect may_edit("ann", settled([first]), new, owner) == (new == honest and owner == "ann")
}

test "a complaint isn't filed as already corrected" {
  filed = Private("ann", corrected(new_complaint(0s, true), 0))
  expect not is_allowed(staffed(), "ann", state => state.complaints.put("0", filed))
}

test "a complaint says whether it has moved since it was last settled" {
  (has_moved, first) = (each(false, true), settlement(none))
  (fresh, still, moved) = (settled([]), settled([first]), corrected(settled([first]), 60))
  (user, earlier, new, is_due) = each(
    ("ann", fresh, corrected(fresh, 60), false),
    ("ann", still, corrected(still, 0), false),
    ("ann", still, moved, true),
    ("ann", moved, corrected(moved, 0), true),
    ("ann", moved, Complaint { ..moved, description: "It was quiet." }, true),
    ("officer", moved, Complaint { ..moved, settlements: [first, first] }, false),
  )

  expect may_edit(user, earlier, Complaint { ..new, has_moved }) == (has_moved == is_due)

  filed = Private("ann", Complaint { ..new_complaint(0s, true), has_moved })
  expect is_allowed(staffed(), "ann", state => state.complaints.put("0", filed)) == not has_moved
}

test "a correction leaves the settled flight a candidate, while that's recorded" {
  (latest, count) = (each<Text?>("flight", "withdrawn", none), each(-1800, -1801))
  earlier = settled([settlement("flight"), settlement(latest)])
  expect may_edit("ann", earlier, corrected(earlier, count))
    == (count == -1800 or latest != "flight")
}

test "a correction changes no other complaint, and no flight or case" {
  // An officer could make each of these changes by itself.
  var before = with_flight()
  before.complaints.put("own", Private("officer", settled([])))
  before.complaints.put("other", Private("ann", settled([])))
  also = each("nothing", "complaint", "flight", "case")
  allowed = is_allowed(before, "officer", state => {
    state.complaints.put("own", Private("officer", corrected(settled([]), 60)))
    match also {
      "complaint" => state.complaints.put("other", Private("ann", settled([settlement(none)])))
      "flight" => add_flight(edit state, "next", straying(3601))
      "case" => state.cases.put("flight", new_case())
      else => {}
    }
  })

  expect allowed == (also == "nothing")
}

test "a correction is taken even if a clock that was set back puts both limits over" {
  var before = nearly_flooded()
  before.complaints.put("own", Private("ann", settled([])))
  for number in 2000..2500 { add_complaint(edit before, "ann", number, -48h) }
  new = Private("ann", corrected(settled([]), 60))
  expect is_allowed(before, "ann", state => state.complaints.put("own", new))
}

test "a case is about just what its flight's track showed" {
  expect may_save(with_flight(), "officer", new_case())
  expect not may_save(staffed(), "officer", new_case())
  expect not may_save(
    with_flight(),
    "officer",
    cases.open("XYZ", new_case().deviations, signed("officer")),
  )
  expect not may_save(
    with_flight(),
    "officer",
    cases.open("ABC", new_case().deviations[1..], signed("officer")),
  )
}

test "no case opens on findings that its track doesn't give now" {
  var before = with_flight()
  before.tracks.put("flight", straying()[..5] + straying()[13..])
  expect not may_save(before, "officer", new_case())
}

test "no case opens on a flight that's recorded twice" {
  var before = with_flight()
  add_flight(edit before, "twin", straying(), "ABC2")
  expect not may_save(before, "officer", new_case())
}

test "no case opens on a flight that an earlier release recorded before it had flown" {
  start = each(9980, 9981)
  var before = staffed()
  add_flight(edit before, "flight", straying(start))
  flight = before.flights.get("flight") else panic("it was just added")
  case = cases.open("ABC", flight.deviations(), signed("officer"))
  expect may_save(before, "officer", case) == (start == 9980)
}

test "neither a case nor its flight can be removed" {
  expect not is_allowed(with_case(new_case()), "officer", state => state.cases.remove("flight"))
  expect not is_allowed(with_case(new_case()), "officer", state => {
    state.flights.remove("flight")
    state.tracks.remove("flight")
  })
}

const takers: List<Text> = ["officer", "pilot", "tower", "panel"]

// One case, as it is after each of its four steps. Step number `odd` is signed as `signed_as`.
fn history(odd: Int = 0, signed_as: Signature = signed("officer")) -> List<Case> {
  signatures = List.filled_by(4, at => if at == odd { signed_as } else { signed(takers[at]) })
  var case = cases.open("ABC", new_case().deviations, signatures[0]), steps: List<Case> = [case]
  case.add_reply(statement(signatures[1]))
  steps.push(case)
  case.confirm(statement(signatures[2]))
  steps.push(case)
  case.rule(signatures[3], "Too low.", [0], 100.00)
  steps + [case]
}

fn before_step(steps: [Case], at: Int) -> State {
  if at == 0 { with_flight() } else { with_case(steps[at - 1]) }
}

test "each step of a case is taken only by those whose job it is, and is never undone" {
  (at, user) =
    (each(0..4), each("officer", "pilot", "rival", "tower", "panel", "admin", "ann", "kim"))
  steps = history(at, signed(user))
  expect may_save(before_step(steps, at), user, steps[at]) == (user == takers[at])
  if at > 0 {
    expect not may_save(with_case(steps[at]), user, steps[at - 1])
  }
}

test "a step can't be misdated, or signed in another's name" {
  at = each(0..4)
  steps = history(at, each(signed("ann"), signed(takers[at], -336h), signed(takers[at], 336h)))
  expect not may_save(before_step(steps, at), takers[at], steps[at])
}

test "a reply or a confirmation can't be rewritten, even by its author" {
  (at, steps) = (each(1, 2), history())
  var other = copy steps[at - 1]
  changed = Statement { ..statement(signed(takers[at])), text: "On second thought." }
  if at == 1 { other.add_reply(changed) } else { other.confirm(changed) }
  expect may_save(with_case(steps[at - 1]), takers[at], other)
  expect not may_save(with_case(steps[at]), takers[at], other)
}

// Takes step 1, the reply, or step 2, the confirmation. The flight was seen from second 0 to 140.
fn with_excuse(take case: Case, at: Int, from: Int, to: Int) -> Case {
  excused = [span(:too_low, 55, 55), span(:off_corridor, from, to)]
  made = Statement { ..samples.statement(excused), signed: signed(takers[at]) }
  if at == 1 { case.add_reply(made) } else { case.confirm(made) }
  case
}

test "an excuse that misses its flight is never taken" {
  (at, (from, to, is_taken)) = (
    each(1, 2),
    each((-9, -1, false), (-9, 0, true), (-9, 149, true), (140, 149, true), (141, 149, false)),
  )

  earlier = history()[at - 1]
  expect may_save(with_case(earlier), takers[at], with_excuse(earlier, at, from, to)) == is_taken
}

test "a case goes on from excuses that missed its flight, if an earlier release took them" {
  replied = with_excuse(new_case(), 1, 3600, 3740)
  expect may_save(with_case(replied), "tower", with_excuse(replied, 2, 80, 120))

  confirmed = with_excuse(replied, 2, 3600, 3740)
  var ruled = copy confirmed
  ruled.rule(signed("panel"), "Air traffic's times are an hour out.", [], none)
  expect may_save(with_case(confirmed), "panel", ruled)
}

test "a ruling can't be replaced" {
  var other = copy history()[2]
  other.rule(signed("panel"), "Too low.", [0], 200.00)
  expect not may_save(with_case(history()[3]), "panel", other)
}
