// These tests, and those in state/, break each rule in `State.rules` on purpose. The routes never
// do, so nothing else would notice if a rule were weakened or removed.
import ./samples { eastbound, point, second, straying }

fn staffed() -> State {
  var state = State {}
  state.roles.put("officer", :officer)
  state.roles.put("pilot", :airline(role.Employer { airline: "ABC" }))
  state.roles.put("rival", :airline(role.Employer { airline: "XYZ" }))
  state.roles.put("tower", :air_traffic)
  state.roles.put("panel", :panel)
  state.roles.put("kim", :known_resident)
  state.corridors.put("east", eastbound())
  state
}

// The time of each change, which is after these tests' flights.
const now = second(10_000)

// Returns whether the rules let `user_id` make this edit.
fn is_allowed(before: State, user_id: Str, make_edit: fn(edit State)) -> Bool {
  rank = if user_id == "admin" { admin_role } else { 0 }
  var after = copy before, tx = saved_state.fake_tx(user_id, now, rank)
  make_edit(edit after)
  saved_state.run_rules(before, after, edit tx)
  tx.broken_rule is none
}

fn add_flight(edit state: State, id: Str, fixes: Track, callsign: flight.Callsign = "ABC1") {
  state.tracks.put(id, fixes)
  state.flights.put(id, Flight {
    callsign,
    airline: "ABC",
    corridor_id: "east",
    first_seen: fixes[0].at,
    last_seen: fixes[fixes.size - 1].at,
    findings: findings.assess(eastbound(), fixes),
    gaps: track.gaps(fixes),
  })
}

fn with_flight() -> State {
  var state = staffed()
  add_flight(edit state, "flight", straying())
  state
}

fn new_complaint(age: Duration, uses_allowance: Bool) -> Complaint {
  disturbance = complaint.Disturbance { at: second(0), place: point(0, 0) }
  Complaint { disturbance, description: "", filed_at: now - age, uses_allowance }
}

fn add_complaint(edit state: State, resident: Str, number: Int, age: Duration = 0s) {
  filed = new_complaint(age, state.role_of(resident) is :resident)
  state.complaints.put("{number}", Private(resident, filed))
}

fn signed(member_id: Str, after: Duration = 0s) -> Signature {
  Signature { member_id, at: now + after }
}

fn new_case() -> Case {
  flight = with_flight().flights.get("flight") else panic("it was just added")
  cases.open("ABC", flight.deviations(), signed("officer"))
}

test "only an admin gives a role, or takes away someone else's" {
  expect is_allowed(staffed(), "admin", state => state.roles.put("ann", :panel))
  expect is_allowed(staffed(), "officer", state => state.roles.remove("officer"))
  expect not is_allowed(staffed(), "officer", state => state.roles.put("officer", :panel))
  expect not is_allowed(staffed(), "ann", state => state.roles.remove("officer"))
}

test "someone who leaves loses their role and complaints, and nobody else does" {
  var state = staffed(), tx = saved_state.fake_tx("officer", now)
  for number, resident in ["officer", "ann"] { add_complaint(edit state, resident, number) }
  expect not state.remove_member(edit tx, "officer")
  expect state.complaints.all().keys() == ["1"] and state.role_of("officer") is :resident
}

test "one change removes at most 1,000 of a leaver's complaints, since other writers wait for it" {
  var state = State {}, tx = saved_state.fake_tx("ann", now)
  for number in 0..1001 { add_complaint(edit state, "ann", number) }
  expect state.remove_member(edit tx, "ann") and state.complaints.size() == 1
  expect not state.remove_member(edit tx, "ann") and state.complaints.size() == 0
}
