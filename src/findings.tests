import ./samples { eastbound, fix, span }

// For the tracks that the parts' tests draw.
type Pause = Int where 1 <= it <= 20
type Sign = Int where -1 <= it <= 1

fn deviations(fixes: Track) -> List<Deviation> {
  assess(eastbound(), fixes).map(finding => finding.deviation)
}

test "a flight can be off course and too low at once" {
  expect deviations([fix(0, 4500, 2000, 100), fix(10, 5500, 2000, 100)])
    == [span(:off_corridor, 0, 10), span(:too_low, 5, 5)]
}
