import /src/samples { span, straying }

fn statement(signed_as: Signature) -> Statement {
  Statement { ..samples.statement([]), signed: signed_as }
}

fn with_case(case: Case) -> State {
  var state = with_flight()
  state.cases.put("flight", case)
  state
}

fn may_save(before: State, user_id: Str, case: Case) -> Bool {
  is_allowed(before, user_id, state => state.cases.put("flight", case))
}

test "a case is about just what its flight's track showed" {
  expect may_save(with_flight(), "officer", new_case())
  expect not may_save(staffed(), "officer", new_case())
  expect not may_save(
    with_flight(),
    "officer",
    cases.open("XYZ", new_case().deviations, signed("officer")),
  )
  expect not may_save(
    with_flight(),
    "officer",
    cases.open("ABC", new_case().deviations[1..], signed("officer")),
  )
}

test "no case opens on findings that its track doesn't give now" {
  var before = with_flight()
  before.tracks.put("flight", straying()[..5] + straying()[13..])
  expect not may_save(before, "officer", new_case())
}

test "no case opens on a flight that's recorded twice" {
  var before = with_flight()
  add_flight(edit before, "twin", straying(), "ABC2")
  expect not may_save(before, "officer", new_case())
}

test "no case opens on a flight that an earlier release recorded before it had flown" {
  start = each(9980, 9981)
  var before = staffed()
  add_flight(edit before, "flight", straying(start))
  flight = before.flights.get("flight") else panic("it was just added")
  case = cases.open("ABC", flight.deviations(), signed("officer"))
  expect may_save(before, "officer", case) == (start == 9980)
}

test "neither a case nor its flight can be removed" {
  expect not is_allowed(with_case(new_case()), "officer", state => state.cases.remove("flight"))
  expect not is_allowed(with_case(new_case()), "officer", state => {
    state.flights.remove("flight")
    state.tracks.remove("flight")
  })
}

const takers: List<Text> = ["officer", "pilot", "tower", "panel"]

// One case, as it is after each of its four steps. Step number `odd` is signed as `signed_as`.
fn history(odd: Int = 0, signed_as: Signature = signed("officer")) -> List<Case> {
  signatures = List.filled_by(4, at => if at == odd { signed_as } else { signed(takers[at]) })
  var case = cases.open("ABC", new_case().deviations, signatures[0]), steps: List<Case> = [case]
  case.add_reply(statement(signatures[1]))
  steps.push(case)
  case.confirm(statement(signatures[2]))
  steps.push(case)
  case.rule(signatures[3], "Too low.", [0], 100.00)
  steps + [case]
}

fn before_step(steps: [Case], at: Int) -> State {
  if at == 0 { with_flight() } else { with_case(steps[at - 1]) }
}

test "each step of a case is taken only by those whose job it is, and is never undone" {
  (at, user) =
    (each(0..4), each("officer", "pilot", "rival", "tower", "panel", "admin", "ann", "kim"))
  steps = history(at, signed(user))
  expect may_save(before_step(steps, at), user, steps[at]) == (user == takers[at])
  if at > 0 {
    expect not may_save(with_case(steps[at]), user, steps[at - 1])
  }
}

test "a step can't be misdated, or signed in another's name" {
  at = each(0..4)
  steps = history(at, each(signed("ann"), signed(takers[at], -336h), signed(takers[at], 336h)))
  expect not may_save(before_step(steps, at), takers[at], steps[at])
}

test "a reply or a confirmation can't be rewritten, even by its author" {
  (at, steps) = (each(1, 2), history())
  var other = copy steps[at - 1]
  changed = Statement { ..statement(signed(takers[at])), text: "On second thought." }
  if at == 1 { other.add_reply(changed) } else { other.confirm(changed) }
  expect may_save(with_case(steps[at - 1]), takers[at], other)
  expect not may_save(with_case(steps[at]), takers[at], other)
}

// Takes step 1, the reply, or step 2, the confirmation. The flight was seen from second 0 to 140.
fn with_excuse(take case: Case, at: Int, from: Int, to: Int) -> Case {
  excused = [span(:too_low, 55, 55), span(:off_corridor, from, to)]
  made = Statement { ..samples.statement(excused), signed: signed(takers[at]) }
  if at == 1 { case.add_reply(made) } else { case.confirm(made) }
  case
}

test "an excuse that misses its flight is never taken" {
  (at, (from, to, is_taken)) = (
    each(1, 2),
    each((-9, -1, false), (-9, 0, true), (-9, 149, true), (140, 149, true), (141, 149, false)),
  )

  earlier = history()[at - 1]
  expect may_save(with_case(earlier), takers[at], with_excuse(earlier, at, from, to)) == is_taken
}

test "a case goes on from excuses that missed its flight, if an earlier release took them" {
  replied = with_excuse(new_case(), 1, 3600, 3740)
  expect may_save(with_case(replied), "tower", with_excuse(replied, 2, 80, 120))

  confirmed = with_excuse(replied, 2, 3600, 3740)
  var ruled = copy confirmed
  ruled.rule(signed("panel"), "Air traffic's times are an hour out.", [], none)
  expect may_save(with_case(confirmed), "panel", ruled)
}

test "a ruling can't be replaced" {
  var other = copy history()[2]
  other.rule(signed("panel"), "Too low.", [0], 200.00)
  expect not may_save(with_case(history()[3]), "panel", other)
}
