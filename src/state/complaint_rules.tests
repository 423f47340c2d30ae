import /src/samples { point, second, straying }

test "a complaint is filed or removed only by its resident" {
  var before = staffed()
  add_complaint(edit before, "ann", 0)
  expect is_allowed(before, "ann", state => state.complaints.remove("0"))
  expect not is_allowed(before, "officer", state => state.complaints.remove("0"))
  expect not is_allowed(before, "bo", state => add_complaint(edit state, "bo", 0))
  expect not is_allowed(before, "bo", state => add_complaint(edit state, "ann", 1))
}

test "a resident files at most 500 complaints a day" {
  var before = State {}
  add_complaint(edit before, "ann", 0, 24h)
  for number in 1..500 { add_complaint(edit before, "ann", number, 23h) }
  expect is_allowed(before, "ann", state => add_complaint(edit state, "ann", 500))

  add_complaint(edit before, "ann", 500)
  expect not is_allowed(before, "ann", state => add_complaint(edit state, "ann", 501))
  expect is_allowed(before, "al", state => add_complaint(edit state, "al", 501))
}

test "a complaint says when it was filed, and whether with no role" {
  (user, age) = (each("ann", "admin", "kim", "officer"), each(0s, 24h, -1s))
  uses_allowance = each(true, false)
  filed = Private(user, new_complaint(age, uses_allowance))
  expect is_allowed(staffed(), user, state => state.complaints.put("0", filed))
    == (age == 0s and uses_allowance == (user == "ann" or user == "admin"))
}

// Members with no role have filed 1,999 complaints in the last day.
fn nearly_flooded() -> State {
  var state = staffed()
  for number in 1..2000 {
    add_complaint(edit state, "stranger{number % 4}", number, 23h)
  }

  state
}

test "members with no role share 2,000 complaints a day" {
  // A complaint's age is negative if the clock has been set back.
  (user, age) = (each("ann", "admin", "kim", "officer"), each(24h, 24h - 1ms, -48h))
  var before = nearly_flooded()
  add_complaint(edit before, "bo", 2000, age)
  expect is_allowed(before, user, state => add_complaint(edit state, user, 2001))
    == (age == 24h or user == "kim" or user == "officer")
}

test "whether a complaint counts goes by its member's role when it was filed" {
  var before = nearly_flooded()
  add_complaint(edit before, "kim", 2000)
  before.roles.remove("kim")
  expect is_allowed(before, "ann", state => add_complaint(edit state, "ann", 2001))

  add_complaint(edit before, "ann", 2001)
  before.roles.put("ann", :known_resident)
  expect not is_allowed(before, "bo", state => add_complaint(edit state, "bo", 2002))
}

fn settlement(flight_id: Text?, signed_as: Signature = signed("officer")) -> Settlement {
  Settlement { signed: signed_as, flight_id, note: "I checked the radar." }
}

// Ann's complaint, which she filed an hour ago.
fn settled(settlements: complaint.Settlements) -> Complaint {
  Complaint { ..new_complaint(1h, true), settlements }
}

fn may_edit(user_id: Str, earlier: Complaint, new: Complaint, owner: Str = "ann") -> Bool {
  var before = with_flight()
  add_flight(edit before, "later", straying(1801), "ABC2")
  before.complaints.put("0", Private("ann", earlier))
  is_allowed(before, user_id, state => state.complaints.put("0", Private(owner, new)))
}

test "only an officer settles a complaint, once it's filed" {
  user = each("officer", "pilot", "tower", "panel", "admin", "ann", "kim")
  settlements = [settlement("flight", signed(user))]
  expect may_edit(user, settled([]), settled(settlements)) == (user == "officer")

  filed = Complaint { ..new_complaint(0s, user == "ann" or user == "admin"), settlements }
  expect not is_allowed(
    with_flight(),
    user,
    state => state.complaints.put("0", Private(user, filed)),
  )
}

test "a settlement can't be misdated, or signed in another's name" {
  forged = each(signed("ann"), signed("officer", -1ms), signed("officer", 1ms))
  expect not may_edit("officer", settled([]), settled([settlement("flight", forged)]))
}

test "settling alters neither the complaint nor an earlier settlement" {
  (first, second_one) = (settlement("flight"), settlement(none))
  honest = settled([first, second_one])
  new = each(
    honest,
    settled([]),
    settled([second_one]),
    settled([second_one, first]),
    settled([first, second_one, second_one]),
    settled([Settlement { ..first, note: "On second thought." }, second_one]),
    Complaint { ..honest, description: "It was quiet." },
    Complaint { ..honest, disturbance: Disturbance { ..honest.disturbance, give_or_take_s: 1 } },
    Complaint { ..honest, filed_at: now },
    Complaint { ..honest, uses_allowance: false },
    Complaint { ..honest, corrected_at: now },
  )

  owner = each("ann", "officer")
  expect may_edit("officer", settled([first]), new, owner) == (new == honest and owner == "ann")
}

test "a complaint is settled only on one of its candidates" {
  flight_id = each("flight", "later", "withdrawn")
  expect may_edit("officer", settled([]), settled([settlement(flight_id)]))
    == (flight_id == "flight")
}

test "settling a complaint changes no case" {
  var before = with_flight()
  before.complaints.put("0", Private("ann", settled([])))
  expect not is_allowed(before, "officer", state => {
    state.complaints.put("0", Private("ann", settled([settlement("flight")])))
    state.cases.put("flight", new_case())
  })
}

// The complaint, once it's been corrected to this second.
fn corrected(earlier: Complaint, count: Int) -> Complaint {
  disturbance = Disturbance { ..earlier.disturbance, at: second(count) }
  has_moved = not earlier.settlements.is_empty() and disturbance != earlier.disturbance
  Complaint { ..earlier, disturbance, corrected_at: now, has_moved }
}

test "only its resident changes a complaint's time, place or words" {
  user = each("officer", "pilot", "tower", "panel", "admin", "ann", "kim")
  dated = corrected(settled([]), 0)
  new = each(
    dated,
    corrected(dated, 60),
    Complaint { ..dated, disturbance: Disturbance { ..dated.disturbance, give_or_take_s: 1 } },
    Complaint { ..dated, disturbance: Disturbance { ..dated.disturbance, place: point(0, 1) } },
    Complaint { ..dated, description: "It was quiet." },
  )

  expect may_edit(user, settled([]), new) == (user == "ann")
}

test "a correction bears the true time, and alters only the complaint's details" {
  first = settlement("flight")
  honest = corrected(settled([first]), 60)
  new = each(
    honest,
    Complaint { ..honest, corrected_at: none },
    Complaint { ..honest, corrected_at: now - 1ms },
    Complaint { ..honest, filed_at: now },
    Complaint { ..honest, uses_allowance: false },
    Complaint { ..honest, settlements: [] },
    Complaint { ..honest, settlements: [settlement(none)] },
    Complaint { ..honest, settlements: [first, settlement(none, signed("ann"))] },
  )

  owner = each("ann", "bo")
  expect may_edit("ann", settled([first]), new, owner) == (new == honest and owner == "ann")
}

test "a complaint isn't filed as already corrected" {
  filed = Private("ann", corrected(new_complaint(0s, true), 0))
  expect not is_allowed(staffed(), "ann", state => state.complaints.put("0", filed))
}

test "a complaint says whether it has moved since it was last settled" {
  (has_moved, first) = (each(false, true), settlement(none))
  (fresh, still, moved) = (settled([]), settled([first]), corrected(settled([first]), 60))
  (user, earlier, new, is_due) = each(
    ("ann", fresh, corrected(fresh, 60), false),
    ("ann", still, corrected(still, 0), false),
    ("ann", still, moved, true),
    ("ann", moved, corrected(moved, 0), true),
    ("ann", moved, Complaint { ..moved, description: "It was quiet." }, true),
    ("officer", moved, Complaint { ..moved, settlements: [first, first] }, false),
  )

  expect may_edit(user, earlier, Complaint { ..new, has_moved }) == (has_moved == is_due)

  filed = Private("ann", Complaint { ..new_complaint(0s, true), has_moved })
  expect is_allowed(staffed(), "ann", state => state.complaints.put("0", filed)) == not has_moved
}

test "a correction leaves the settled flight a candidate, while that's recorded" {
  (latest, count) = (each<Text?>("flight", "withdrawn", none), each(-1800, -1801))
  earlier = settled([settlement("flight"), settlement(latest)])
  expect may_edit("ann", earlier, corrected(earlier, count))
    == (count == -1800 or latest != "flight")
}

test "a correction changes no other complaint, and no flight or case" {
  // An officer could make each of these changes by itself.
  var before = with_flight()
  before.complaints.put("own", Private("officer", settled([])))
  before.complaints.put("other", Private("ann", settled([])))
  also = each("nothing", "complaint", "flight", "case")
  allowed = is_allowed(before, "officer", state => {
    state.complaints.put("own", Private("officer", corrected(settled([]), 60)))
    match also {
      "complaint" => state.complaints.put("other", Private("ann", settled([settlement(none)])))
      "flight" => add_flight(edit state, "next", straying(3601))
      "case" => state.cases.put("flight", new_case())
      else => {}
    }
  })

  expect allowed == (also == "nothing")
}

test "a correction is taken even if a clock that was set back puts both limits over" {
  var before = nearly_flooded()
  before.complaints.put("own", Private("ann", settled([])))
  for number in 2000..2500 { add_complaint(edit before, "ann", number, -48h) }
  new = Private("ann", corrected(settled([]), 60))
  expect is_allowed(before, "ann", state => state.complaints.put("own", new))
}
