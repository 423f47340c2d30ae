import /src/samples { eastbound, fix, point, span }

// A first fix that's in the corridor, past the checkpoint, and too near second 0 to leave a gap.
const on_route = fix(-10, 9000, 0, 2000)

test "a released flight stays released" {
  release = each(fix(0, 9000, 0, 4000), fix(0, 20_001, 0, 3000))
  expect deviations([release, fix(15, 15_000, 5000, 3000)]).is_empty()
  expect deviations([release, fix(60, 15_000, 5000, 3000)]).is_empty()
}

test "losing sight of a flight as it passes the end doesn't turn its way home into a breach" {
  (leaving, returning) = (fix(0, 19_500, 0, 2000), fix(30, 19_000, 2000, 2000))
  expect deviations([leaving, fix(10, 20_300, 500, 2000), returning]).is_empty()
  expect deviations([leaving, returning]).is_empty()

  // This one had no time to reach the end.
  expect deviations([fix(0, 9500, 0, 2000), fix(30, 9000, 2000, 2000)])
    == [span(:off_corridor, 30, 30)]
}

// The end is 20 km out and 1 km to each side, so from 15 km out, there and back is 8 km.
test "a gap releases a flight only if it had time to pass the end at 200 m/s" {
  back = fix(40, 16_000, 3000, 2000)
  expect deviations([fix(0, 15_000, 0, 2000), back]).is_empty()
  expect deviations([fix(0, 14_999, 0, 2000), back]) == [span(:off_corridor, 40, 40)]
  expect deviations([fix(1, 15_000, 0, 2000), back]) == [span(:off_corridor, 40, 40)]
}

test "a gap releases a flight that's wide of the end only if it had time to draw level with it" {
  back = fix(20, 18_000, 9000, 2000)
  expect deviations([on_route, fix(0, 18_000, 8000, 2000), back]) == [span(:off_corridor, 0, 0)]
  expect deviations([on_route, fix(0, 17_999, 8000, 2000), back]).size == 2
}

test "a gap doesn't release a flight that's level with the end, but on an earlier leg" {
  center_line = [point(0, 0), point(1000, 0), point(9000, 0), point(9000, 6000), point(5000, 6000)]
  route = Corridor { name: "Hairpin", center_line, half_width_m: 500 }
  found = assess(route, [fix(0, 5000, 0, 1000), fix(16, 6000, 0, 1000), fix(26, 6500, -800, 1000)])
  expect found.map(finding => finding.deviation) == [span(:off_corridor, 26, 26)]
}

// From 3,000 ft it takes 10 seconds to reach the release height, and 20 to come down again.
test "a gap releases a flight only if it had time to reach the release height and descend" {
  back = fix(30, 9000, 2000, 3000)
  expect deviations([fix(0, 7000, 0, 3000), back]).is_empty()
  for too_late in [fix(0, 7000, 0, 2999), fix(1, 7000, 0, 3000)] {
    expect deviations([too_late, back]) == [span(:off_corridor, 30, 30)]
  }

  expect assess(Corridor { ..eastbound(), release_height_ft: none }, [
    fix(0, 7000, 0, 3000),
    back,
  ]).size == 1
}

test "a silence that's too short to be a gap releases nothing" {
  leaving = fix(0, 19_500, 0, 3000)
  expect deviations([leaving, fix(15, 19_000, 2000, 3000)]) == [span(:off_corridor, 15, 15)]
  expect deviations([leaving, fix(16, 19_000, 2000, 3000)]).is_empty()
  expect deviations([fix(0, 7000, 0, 3999), fix(15, 8000, 2000, 3999)]).size == 1
}

test "losing sight of a flight as it reaches the release height doesn't make its turn a breach" {
  (climbing, turning) = (fix(0, 8000, 0, 3900), fix(30, 10_400, 1400, 3975))
  expect deviations([climbing, fix(10, 9000, 0, 4000), fix(20, 9800, 600, 4000), turning])
    .is_empty()
  expect deviations([climbing, turning]).is_empty()
}

test "losing sight of a flight as it passes wide of the end doesn't add to its deviation" {
  (diverted, returning) = (fix(0, 19_000, 7000, 2000), fix(20, 19_900, 8500, 2000))
  expect deviations([on_route, diverted, fix(10, 20_100, 7500, 2000), returning])
    == [span(:off_corridor, 0, 0)]
  expect deviations([on_route, diverted, returning]) == [span(:off_corridor, 0, 0)]
}

test "missing the start of a flight doesn't turn its way home into a breach" {
  homeward: Track = [fix(0, 19_800, 3000, 3000), fix(10, 18_800, 3000, 3000)]
  outward = [fix(-30, 19_500, 0, 3000), fix(-20, 20_500, 500, 3000), fix(-10, 20_600, 2000, 3000)]
  expect deviations(outward + homeward).is_empty()
  expect deviations(homeward).is_empty()
}

test "a flight is first seen late only if it's outside its corridor, and over 5 km from the start" {
  expect deviations([fix(0, 3000, 4000, 500)]) == [span(:off_corridor, 0, 0)]
  expect deviations([fix(0, 3001, 4000, 500)]).is_empty()
  expect deviations([fix(0, 8000, 1000, 1500), fix(10, 9000, 1500, 1600)])
    == [span(:off_corridor, 10, 10)]
}

test "a flight that's first seen late isn't off course even if it joins its corridor and leaves" {
  expect deviations([fix(0, 8000, 1001, 1500), fix(10, 9000, 0, 1500), fix(20, 9500, 1500, 1500)])
    .is_empty()
}

// Eight seconds of flight at the top rates, so that losing any one fix leaves a gap.
data Move { east: Sign, north: Sign, climbs: Bool }
type Moves = List<Move> where it.size <= 8

test "losing fixes never adds to what a flight is accused of" (moves: Moves) {
  turning_back = [point(0, 0), point(23_000, 0), point(23_000, 4000), point(20_000, 4000)]
  route = each(eastbound(), Corridor { ..eastbound(), center_line: turning_back })
  var last = each(fix(0, 9000, 1500, 3200), fix(0, 19_500, 7000, 0), fix(0, 19_000, 1500, 0))
  var flown: List<Fix> = [last]
  for move in moves {
    (east, north) = (last.east + 1130 * move.east, last.north + 1130 * move.north)
    last = fix(8 * flown.size, east, north, last.height_ft + if move.climbs { 800 } else { -400 })
    flown.push(last)
  }

  whole = assess(route, [on_route] + flown).map(finding => finding.deviation)
  for back in 2..flown.size {
    for lost in 1..back {
      seen =
        assess(route, [on_route] + flown[..lost] + flown[back..]).map(finding => finding.deviation)
      expect deviation.unexcused(seen, whole).is_empty()
    }
  }
}
