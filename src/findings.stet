// Tests a track against its corridor.
part findings/release, findings/excursions, findings/gates

import json { Json }
import ./corridor { Checkpoint, Corridor }
import ./deviation { Deviation, Second }
import ./grid { Fraction, Point, Segment }
import ./track { Fix, Track, is_gap }

// An apparent breach, and the fixes that show it.
pub data Finding { deviation: Deviation, first_fix: Fix, last_fix: Fix, low_pass: LowPass? = none }
pub Finding is Json

pub data LowPass { checkpoint: Text, height_ft: Int, min_height_ft: Int }
pub LowPass is Json

// Whether no part of the deviation is inside a silence of over 15 seconds.
spec fn avoids_gaps(fixes: [Fix], found: Deviation) -> Bool {
  every i in 1..fixes.size {
    if fixes[i].at - fixes[i - 1].at > 15s {
      found.to <= fixes[i - 1].at or fixes[i].at <= found.from
    }
  }
}

// The track shows each finding outside its gaps, and nothing that it shows is missed.
pub spec fn are_true_to(route: Corridor, fixes: [Fix], found: [Finding]) -> Bool {
  opaque
  (every finding in found { avoids_gaps(fixes, finding.deviation) })
    and (every finding in found {
      is_excursion(route, fixes, finding)
        or rests_on_crossing(route.checkpoints, fixes, finding)
        or rests_on_gate_fix(route.checkpoints, fixes, finding)
    })
    and has_every_excursion(route, fixes, found)
    and (every i in 0..fixes.size { has_low_gate_fixes(route.checkpoints, fixes[i], found) })
    and every i in 1..fixes.size {
      has_low_crossings(route.checkpoints, fixes[i - 1], fixes[i], found)
    }
}

// Returns the flight's apparent breaches, in the order that they began.
pub fn assess(route: Corridor, fixes: Track) -> List<Finding> {
  claim are_true_to(route, fixes, result)

  // A flight that was only ever seen inside its corridor isn't accused of leaving it.
  claim if every fix in fixes { route.is_inside(fix.point()) } {
    every finding in result { finding.deviation.kind is not :off_corridor }
  }

  (excursions(route, fixes) + gate_findings(route.checkpoints, fixes)).sorted_by(
    finding => finding.deviation.from
  )
}
