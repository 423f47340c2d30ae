import ./samples { point }

// It heads east, turns north, and comes part of the way back west.
fn hairpin() -> Corridor {
  Corridor {
    name: "hairpin",
    center_line: [point(0, 0), point(9000, 0), point(9000, 6000), point(5000, 6000)],
    half_width_m: 500,
    release_height_ft: 4000,
  }
}

test "the corridor includes its edges, and is rounded at a turn" {
  expect hairpin()
    .contains(each(point(100, 500), point(9500, 3000), point(9300, -400), point(6000, 6500)))
  expect not hairpin().contains(each(point(100, 501), point(9301, -400), point(5000, 3000)))
}

test "a flight is released by its height, or by passing the end" {
  expect hairpin().releases(point(100, 0), 4000) and not hairpin().releases(point(100, 0), 3999)
  expect hairpin().releases(point(4999, 6000), 0) and not hairpin().releases(point(5000, 6000), 0)
}

test "a route that turns back doesn't release a flight near the runway" {
  expect not hairpin().releases(each(point(0, 0), point(1000, 2000)), 0)
}

test "on a route that turns back, being level with the end isn't enough to pass it" {
  expect hairpin().least_meters_to_pass_end(point(5000, 0)) == 2999
  expect hairpin().least_meters_to_pass_end(point(8000, 6000)) == 3000
  expect hairpin().least_meters_to_pass_end(point(4000, 6000)) == 0
}
