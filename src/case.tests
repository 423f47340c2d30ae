import ./samples { second, signed, span, statement }

fn low() -> Deviation { span(:too_low, 55, 55) }
fn wide() -> Deviation { span(:off_corridor, 80, 120) }
fn opened() -> Case { open("ABC", [low(), wide()], signed()) }

// The airline claims that everything is excused, and air traffic confirms just `excused`.
fn confirmed(excused: [Deviation]) -> Case {
  var case = opened()
  case.add_reply(statement([low(), wide()]))
  case.confirm(statement(excused))
  case
}

expect open("ABC", [], signed()) fails :no_deviation

test "only what air traffic confirms is excused" {
  expect confirmed([]).unexcused == [low(), wide()]
  expect confirmed([span(:off_corridor, 0, 100)]).unexcused
    == [low(), span(:off_corridor, 101, 120)]
}

test "a case that's wholly excused ends without the panel" {
  var case = confirmed([low(), wide()])
  expect case.rule(signed(), "Loud.", [0], 100.00) fails :wrong_stage(:excused)
}

test "a silent airline holds a case up for 14 days, and no longer" {
  var case = opened()
  expect case.confirm(statement([], 336h - 1ms)) fails :wrong_stage(:awaiting_reply)
  case.confirm(statement([], 336h))
  expect case.add_reply(statement([], 337h)) fails :wrong_stage(:awaiting_ruling)
}

test "a late reply is taken once, and the panel still waits for air traffic" {
  var case = opened()
  case.add_reply(statement([], 999h))
  expect case.add_reply(statement([], 999h)) fails :wrong_stage(:awaiting_confirmation)
  expect case.rule(signed(9999h), "Loud.", [0], none) fails :wrong_stage(:awaiting_confirmation)
}

test "a penalty needs an unexcused portion to be upheld" {
  var case = confirmed([low()])
  expect case.rule(signed(), "Loud.", [], 100.00) fails :penalty_without_breach
  expect case.rule(signed(), "Loud.", [each(-1, 1)], 100.00) fails :no_such_portion
  case.rule(signed(), "Loud.", [0, 0], 100.00)
  expect case.ruling is some(ruled) and ruled.upheld == [wide()]
  expect case.rule(signed(), "Again.", [0], 100.00) fails :wrong_stage(:upheld)
}

test "a ruling that upholds nothing dismisses the case" {
  var case = confirmed([])
  case.rule(signed(), "The radar was wrong.", [], none)
  expect case.stage(second(0)) is :dismissed
}

test "the panel upholds just the portions that it names, in any order" {
  var case = confirmed([span(:off_corridor, 90, 100)])
  case.rule(signed(), "Loud.", [2, 0], none)
  expect case.ruling is some(ruled) and ruled.upheld == [low(), span(:off_corridor, 101, 120)]
}

type Count = Int where 0 <= it <= 130
type Step = reply | confirm(Kind, Count, Count) | rule(List<Position>, Bool) | wait_14_days
type Position = Int where 0 <= it <= 2

test "a case reads back as it was saved, whatever steps were tried" (steps: List<Step>) {
  var case = opened(), after = 0s
  for step in steps {
    match step {
      :reply => case.add_reply(statement([], after))
      :confirm(kind, a, b) => case.confirm(statement([span(kind, min(a, b), max(a, b))], after))
      :rule(positions, is_fined) => case.rule(
        signed(after),
        "Loud.",
        positions.map(at => Int(at)),
        if is_fined { 1.00 } else { none },
      )
      :wait_14_days => after += 336h
    } catch _ {}

    expect Case.from_stand_in(case.stand_in()) == case
  }
}

test "a saved case that doesn't follow from its steps isn't read" {
  var case = confirmed([low()])
  case.rule(signed(), "Loud.", [0], 100.00)
  (saved, ruled) = (case.stand_in(), case.ruling else panic("it was just ruled on"))
  expect Case.from_stand_in(saved) == case
  expect Case.from_stand_in(
    each(
      SavedCase { ..saved, unexcused: [low(), wide()] },
      SavedCase { ..saved, ruling: Ruling { ..ruled, upheld: [low()] } },
      SavedCase { ..saved, ruling: Ruling { ..ruled, upheld: [] } },
      SavedCase { ..saved, reply: none },
      SavedCase { ..saved, confirmation: none, unexcused: saved.deviations },
    )
  ) is none
}
