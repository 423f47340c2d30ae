import /src/samples { eastbound, fix, point, span }

test "a checkpoint is judged by the height at its gate" {
  expect deviations([fix(0, 4500, 0, 900), fix(10, 5500, 0, 1100)]).is_empty()

  low = assess(eastbound(), [fix(0, 4500, 0, 900), fix(10, 5500, 0, 1098)])
  expect low.map(finding => finding.deviation) == [span(:too_low, 5, 5)]
  expect low[0].low_pass == LowPass { checkpoint: "School", height_ft: 999, min_height_ft: 1000 }
}

test "a checkpoint that's passed during a gap isn't judged" {
  expect deviations([fix(0, 4500, 0, 100), fix(16, 5500, 0, 100)]).is_empty()
}

test "a flight that's first seen late is still judged at checkpoints" {
  (left, right) = (point(8000, 3000), point(8000, -3000))
  gate = Checkpoint { name: "Farm", left, right, min_height_ft: 1000 }
  route = Corridor { ..eastbound(), checkpoints: [gate] }
  found = assess(route, [fix(0, 7500, 2000, 800), fix(10, 8500, 2000, 800)])
  expect found.map(finding => finding.deviation) == [span(:too_low, 5, 5)]
}

fn low_heights(fixes: Track) -> List<(Deviation, Int?)> {
  assess(eastbound(), fixes).map(finding => (finding.deviation, finding.low_pass?.height_ft))
}

test "a low fix that's exactly on a gate has one finding, whatever came before it" {
  earlier = each<List<Fix>>([], [fix(0, 3500, 0, 400)], [fix(1, 3500, 0, 400)])
  later = each<List<Fix>>([], [fix(21, 5500, 0, 550)])
  expect low_heights(earlier + [fix(16, 5000, 0, 500)] + later) == [(span(:too_low, 16, 16), 500)]
}

test "a fix that ends a gap has no finding if it's just past the gate, or high enough" {
  middle = each(fix(16, 5001, 0, 500), fix(16, 5000, 0, 1000))
  expect deviations([fix(0, 3500, 0, 400), middle, fix(21, 5500, 0, 550)]).is_empty()
}

// Each is on the gate's line or a meter to either side, and at its middle, at an end or past one.
type Offset = Int where -2 <= it <= 2
data Sighting { pause: Pause, east: Sign, north: Offset, is_low: Bool }
type Sightings = List<Sighting> where 1 <= it.size <= 30

test "each low fix on a gate has one finding, and a high one has none" (sightings: Sightings) {
  var fixes = List<Fix>(), count = 0
  for seen in sightings {
    count += seen.pause
    north = [-3001, -3000, 0, 3000, 3001][seen.north + 2]
    fixes.push(fix(count, 5000 + seen.east, north, if seen.is_low { 999 } else { 1000 }))
  }

  found = low_heights(fixes)
  for seen in fixes.filter(it => it.east == 5000 and it.north.abs() <= 3000) {
    own_second = Deviation { kind: :too_low, from: seen.at, to: seen.at }
    expect found.filter(it => it.0 == own_second).map(it => it.1)
      == if seen.height_ft < 1000 { [some(999)] } else { [] }
  }
}
