import /src/samples { fix, span }

test "each time that a flight leaves the corridor is one deviation" {
  expect deviations([
    fix(0, 0, 1000, 500),
    fix(5, 400, 1001, 500),
    fix(10, 800, 1200, 500),
    fix(15, 1200, 0, 500),
    fix(20, 1600, -1001, 500),
  ]) == [span(:off_corridor, 5, 10), span(:off_corridor, 20, 20)]
}

test "a silence of 16 seconds splits a deviation, and one of 15 doesn't" {
  fixes: Track = [fix(0, 0, 2000, 500), fix(15, 900, 2000, 500), fix(31, 1800, 2000, 500)]
  expect deviations(fixes) == [span(:off_corridor, 0, 15), span(:off_corridor, 31, 31)]
  expect track.gaps(fixes) == [track.Gap { last_seen: fixes[1].at, next_seen: fixes[2].at }]
}

type Steps = List<(Pause, Bool)> where it.size <= 30

test "a second is off course just when the fixes around it show that" (steps: Steps) {
  var fixes: List<Fix> = [fix(0, 100, 0, 500)], expected: List<Bool> = [false]
  for (pause, is_out) in steps {
    was_out = expected[expected.size - 1]
    expected.grow_by(pause - 1, was_out and is_out and pause <= 15)
    fixes.push(fix(expected.size, 100, if is_out { 1500 } else { 0 }, 500))
    expected.push(is_out)
  }

  found = deviations(fixes)
  for count, is_out in expected {
    expect found.count(one => one.from <= samples.second(count) <= one.to)
      == if is_out { 1 } else { 0 }
  }
}
