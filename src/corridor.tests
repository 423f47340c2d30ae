fn at(east: grid.Coordinate, north: grid.Coordinate) -> Point { Point { east, north } }

// It heads east, turns north, and comes part of the way back west.
fn hairpin() -> Corridor {
  Corridor {
    name: "hairpin",
    center_line: [at(0, 0), at(9000, 0), at(9000, 6000), at(5000, 6000)],
    half_width_m: 500,
    release_height_ft: 4000,
  }
}

test "the corridor includes its edges, and is rounded at a turn" {
  expect hairpin().contains(each(at(100, 500), at(9500, 3000), at(9300, -400), at(6000, 6500)))
  expect not hairpin().contains(each(at(100, 501), at(9301, -400), at(5000, 3000)))
}

test "a flight is released by its height, or by passing the end" {
  expect hairpin().releases(at(100, 0), 4000) and not hairpin().releases(at(100, 0), 3999)
  expect hairpin().releases(at(4999, 6000), 0) and not hairpin().releases(at(5000, 6000), 0)
}

test "a route that turns back doesn't release a flight near the runway" {
  expect not hairpin().releases(each(at(0, 0), at(1000, 2000)), 0)
}

test "on a route that turns back, being level with the end isn't enough to pass it" {
  expect hairpin().least_meters_to_pass_end(at(5000, 0)) == 2999
  expect hairpin().least_meters_to_pass_end(at(8000, 6000)) == 3000
  expect hairpin().least_meters_to_pass_end(at(4000, 6000)) == 0
}
