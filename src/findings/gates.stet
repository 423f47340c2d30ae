// Finds where a flight was too low at a checkpoint's gate. A track can show that in two ways:
// - by a crossing, which is a step from one fix to the next that reaches the gate, with no gap;
// - by a fix that's exactly on the gate, whatever came before it.
part of findings

fn gate_findings(checkpoints: [Checkpoint], fixes: Track) -> List<Finding> {
  claim every finding in result { avoids_gaps(fixes, finding.deviation) }
  claim every finding in result {
    rests_on_crossing(checkpoints, fixes, finding) or rests_on_gate_fix(checkpoints, fixes, finding)
  }

  claim every i in 1..fixes.size {
    has_low_crossings(checkpoints, fixes[i - 1], fixes[i], result)
  }

  claim every i in 0..fixes.size { has_low_gate_fixes(checkpoints, fixes[i], result) }

  proof track.is_in_order(fixes, fixes.size)
  var found = List<Finding>()
  for i, fix in fixes {
    for done, checkpoint in checkpoints {
      invariant every j in 1..i {
        has_low_crossings(checkpoints, fixes[j - 1], fixes[j], found)
      }

      invariant i == 0 or has_low_crossings(checkpoints[..done], fixes[i - 1], fix, found)

      // The same goes for fixes on a gate. The prover can find these two, but only just.
      invariant every j in 0..i { has_low_gate_fixes(checkpoints, fixes[j], found) }
      invariant has_low_gate_fixes(checkpoints[..done], fix, found)  // For this fix, so far.

      // A crossing that ends on the gate reports that fix too, so it mustn't get a second finding.
      if i > 0
          and not is_gap(fixes[i - 1], fix)
          and judge_crossing(checkpoint, fixes[i - 1], fix) is some(finding) {
        found.push(finding)
      } else if judge_gate_fix(checkpoint, fix) is some(finding) {
        found.push(finding)
      }
    }
  }

  found
}

fn too_low_finding(
  checkpoint: Checkpoint,
  first_fix: Fix,
  last_fix: Fix,
  at: Second,
  height_ft: Int,
) -> Finding {
  Finding {
    deviation: Deviation { kind: :too_low, from: at, to: at },
    first_fix,
    last_fix,
    low_pass: LowPass {
      checkpoint: checkpoint.name,
      height_ft,
      min_height_ft: checkpoint.min_height_ft,
    },
  }
}

// Crossings

// Where the flight crossed the gate, if that was too low and wasn't in a gap.
spec fn low_crossing(checkpoint: Checkpoint, earlier: Fix, later: Fix) -> Fraction? {
  step = Segment { start: earlier.point(), end: later.point() }
  crossing = try step.crossing(Segment { start: checkpoint.left, end: checkpoint.right })
  is_low = crossing.between(earlier.height_ft, later.height_ft) < checkpoint.min_height_ft
  if is_low and later.at - earlier.at <= 15s { crossing } else { none }
}

// Whether this step is a low crossing, and the finding gives its second and height at the gate.
spec fn reports_crossing(
  checkpoint: Checkpoint,
  earlier: Fix,
  later: Fix,
  finding: Finding,
) -> Bool {
  opaque
  crossing = low_crossing(checkpoint, earlier, later) else return false
  Finding { deviation: found, first_fix, last_fix, low_pass } = finding
  found.kind is :too_low
    and found.from == found.to
    and found.from.seconds() == crossing.between(earlier.at.seconds(), later.at.seconds())
    and first_fix == earlier
    and last_fix == later
    and low_pass is some(low)
    and low.checkpoint == checkpoint.name
    and low.min_height_ft == checkpoint.min_height_ft
    and low.height_ft == crossing.between(earlier.height_ft, later.height_ft)
}

// Whether the finding rests on one of this track's steps, which is low across one of these gates.
spec fn rests_on_crossing(checkpoints: [Checkpoint], fixes: [Fix], finding: Finding) -> Bool {
  any i in 1..fixes.size {
    any checkpoint in checkpoints {
      reports_crossing(checkpoint, fixes[i - 1], fixes[i], finding)
    }
  }
}

spec fn has_low_crossings(
  checkpoints: [Checkpoint],
  earlier: Fix,
  later: Fix,
  found: [Finding],
) -> Bool {
  every checkpoint in checkpoints {
    if low_crossing(checkpoint, earlier, later) is not none {
      any finding in found { reports_crossing(checkpoint, earlier, later, finding) }
    }
  }
}

// The time and height at the gate are interpolated, and the height is rounded in the airline's
// favor.
fn judge_crossing(checkpoint: Checkpoint, earlier: Fix, later: Fix) -> Finding? {
  require earlier.at < later.at
  claim if result is some(found) {
    earlier.at <= found.deviation.from and found.deviation.to <= later.at
  }

  claim if later.at - earlier.at <= 15s {
    if result is some(found) {
      reports_crossing(checkpoint, earlier, later, found)
    } else {
      low_crossing(checkpoint, earlier, later) is none
    }
  }

  claim if result is some(found) and is_low_gate_fix(checkpoint, later) {
    reports_gate_fix(checkpoint, later, found)
  }

  // A flight that was high enough on both sides is never accused.
  claim if min(earlier.height_ft, later.height_ft) >= checkpoint.min_height_ft { result is none }

  step = Segment { start: earlier.point(), end: later.point() }
  crossing = try step.crossing(Segment { start: checkpoint.left, end: checkpoint.right })
  height_ft = crossing.between(earlier.height_ft, later.height_ft)
  if height_ft >= checkpoint.min_height_ft { return none }

  at = Moment.from_seconds(crossing.between(earlier.at.seconds(), later.at.seconds()))
  too_low_finding(checkpoint, earlier, later, at, height_ft)
}

// Fixes on a gate

// Whether the fix is exactly on the gate, ends included, and under its minimum.
spec fn is_low_gate_fix(checkpoint: Checkpoint, fix: Fix) -> Bool {
  Segment { start: checkpoint.left, end: checkpoint.right }.comes_within(fix.point(), 0)
    and fix.height_ft < checkpoint.min_height_ft
}

// Whether the finding says that the flight was too low there, at this fix's own second and height.
spec fn reports_gate_fix(checkpoint: Checkpoint, fix: Fix, finding: Finding) -> Bool {
  opaque
  Finding { deviation: found, last_fix, low_pass, .. } = finding
  found.kind is :too_low
    and found.from == fix.at
    and found.to == fix.at
    and last_fix == fix
    and low_pass is some(low)
    and low.checkpoint == checkpoint.name
    and low.min_height_ft == checkpoint.min_height_ft
    and low.height_ft == fix.height_ft
}

// Whether the finding rests on just one of these fixes, which is low on one of these gates.
spec fn rests_on_gate_fix(checkpoints: [Checkpoint], fixes: [Fix], finding: Finding) -> Bool {
  fixes.has(finding.first_fix) and any checkpoint in checkpoints {
    is_low_gate_fix(checkpoint, finding.first_fix)
      and reports_gate_fix(checkpoint, finding.first_fix, finding)
  }
}

spec fn has_low_gate_fixes(checkpoints: [Checkpoint], fix: Fix, found: [Finding]) -> Bool {
  every checkpoint in checkpoints {
    if is_low_gate_fix(checkpoint, fix) {
      any finding in found { reports_gate_fix(checkpoint, fix, finding) }
    }
  }
}

fn judge_gate_fix(checkpoint: Checkpoint, fix: Fix) -> Finding? {
  claim (result is not none) == is_low_gate_fix(checkpoint, fix)
  claim if result is some(found) {
    found.first_fix == fix and reports_gate_fix(checkpoint, fix, found)
  }

  gate = Segment { start: checkpoint.left, end: checkpoint.right }
  if fix.height_ft >= checkpoint.min_height_ft or not gate.is_near(fix.point(), 0) { return none }
  too_low_finding(checkpoint, fix, fix, fix.at, fix.height_ft)
}
