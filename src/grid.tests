import ./samples { point }

test "a point exactly at the reach is near, beside the segment or off either end" {
  leg = Segment { start: point(0, 0), end: point(300, 400) }
  edge = each(point(110, 230), point(190, 170), point(-30, -40), point(300, 450))
  expect leg.is_near(edge, 2500) and not leg.is_near(edge, 2499)
}

test "the grid's far corners don't overflow" {
  far = 10_000_000
  diagonal = Segment { start: point(-far, -far), end: point(far, far) }
  expect diagonal.is_near(point(far, -far), 2 * far * far)
  expect not diagonal.is_near(point(far, -far), 2 * far * far - 1)
  expect diagonal.crossing(Segment { start: point(far, -far), end: point(-far, far) }) is some(half)
    and half.between(0, 100_000) == 50_000
}

test "a path through a gate crosses it once, wherever it's split" {
  gate = Segment { start: point(0, -5), end: point(0, 5) }
  (north, split, side) = (each(-6..7), each(-2..3), each(-1, 1))
  first = Segment { start: point(-9 * side, north), end: point(split, north) }
  second = Segment { start: first.end, end: point(9 * side, north) }
  crossings = [first, second].count(step => step.crossing(gate) is not none)
  expect crossings == if north.abs() <= 5 { 1 } else { 0 }
}

expect Fraction { part: 1, whole: 3 }.between(0, 10) == 4
expect Fraction { part: 1, whole: 3 }.between(10, 0) == 7

type Small = Int where -20 <= it <= 20

test "nearness agrees with walking along the segment" (xs: [Small; 6]) {
  leg = Segment { start: point(xs[0], xs[1]), end: point(xs[2], xs[3]) }
  var least = F64.infinity()
  for step in 0..=1000 {
    share = F64(step) / 1000.0
    east = F64(xs[0] - xs[4]) + share * F64(xs[2] - xs[0])
    north = F64(xs[1] - xs[5]) + share * F64(xs[3] - xs[1])
    least = min(least, east * east + north * north)
  }

  nearest = least.round().to_int() else panic("it's small")
  expect leg.is_near(point(xs[4], xs[5]), nearest + 1)
  expect not leg.is_near(point(xs[4], xs[5]), nearest - 1)
}
