// Finds where a flight was too low at a checkpoint's gate.
part of findings

fn low_passes(checkpoints: [Checkpoint], fixes: Track) -> List<Finding> {
  claim every finding in result { avoids_gaps(fixes, finding.deviation) }
  claim every finding in result {
    is_any_low_pass(checkpoints, fixes, finding) or is_any_low_fix(checkpoints, fixes, finding)
  }

  claim every i in 1..fixes.size { has_low_passes(checkpoints, fixes[i - 1], fixes[i], result) }
  claim every i in 0..fixes.size { has_low_fixes(checkpoints, fixes[i], result) }

  proof track.is_in_order(fixes, fixes.size)
  var found = List<Finding>()
  for i, fix in fixes {
    for done, checkpoint in checkpoints {
      invariant every j in 1..i { has_low_passes(checkpoints, fixes[j - 1], fixes[j], found) }
      invariant i == 0 or has_low_passes(checkpoints[..done], fixes[i - 1], fix, found)

      // A step that ends on the gate has already reported this fix.
      if i > 0
          and not is_gap(fixes[i - 1], fix)
          and low_pass(checkpoint, fixes[i - 1], fix) is some(finding) {
        found.push(finding)
      } else if low_fix(checkpoint, fix) is some(finding) {
        found.push(finding)
      }
    }
  }

  found
}

// Where the flight crossed the gate, if that was too low and wasn't in a gap.
spec fn low_crossing(checkpoint: Checkpoint, earlier: Fix, later: Fix) -> Fraction? {
  step = Segment { start: earlier.point(), end: later.point() }
  crossing = try step.crossing(Segment { start: checkpoint.left, end: checkpoint.right })
  is_low = crossing.between(earlier.height_ft, later.height_ft) < checkpoint.min_height_ft
  if is_low and later.at - earlier.at <= 15s { crossing } else { none }
}

spec fn is_low_pass(checkpoint: Checkpoint, earlier: Fix, later: Fix, finding: Finding) -> Bool {
  opaque
  crossing = low_crossing(checkpoint, earlier, later) else return false
  Finding { deviation: found, first_fix, last_fix, low_pass: height } = finding
  found.kind is :too_low
    and found.from == found.to
    and found.from.seconds() == crossing.between(earlier.at.seconds(), later.at.seconds())
    and first_fix == earlier
    and last_fix == later
    and height is some(low)
    and low.checkpoint == checkpoint.name
    and low.min_height_ft == checkpoint.min_height_ft
    and low.height_ft == crossing.between(earlier.height_ft, later.height_ft)
}

spec fn is_any_low_pass(checkpoints: [Checkpoint], fixes: [Fix], finding: Finding) -> Bool {
  any i in 1..fixes.size {
    any checkpoint in checkpoints { is_low_pass(checkpoint, fixes[i - 1], fixes[i], finding) }
  }
}

spec fn has_low_passes(
  checkpoints: [Checkpoint],
  earlier: Fix,
  later: Fix,
  found: [Finding],
) -> Bool {
  every checkpoint in checkpoints {
    if low_crossing(checkpoint, earlier, later) is not none {
      any finding in found { is_low_pass(checkpoint, earlier, later, finding) }
    }
  }
}

// The time and height at the gate are interpolated, and the height is rounded in the airline's
// favor.
fn low_pass(checkpoint: Checkpoint, earlier: Fix, later: Fix) -> Finding? {
  require earlier.at < later.at
  claim if result is some(found) {
    earlier.at <= found.deviation.from and found.deviation.to <= later.at
  }

  claim if later.at - earlier.at <= 15s {
    if result is some(found) {
      is_low_pass(checkpoint, earlier, later, found)
    } else {
      low_crossing(checkpoint, earlier, later) is none
    }
  }

  claim if result is some(found) and is_low_on_gate(checkpoint, later) {
    reports(checkpoint, later, found)
  }

  // A flight that was high enough on both sides is never accused.
  claim if min(earlier.height_ft, later.height_ft) >= checkpoint.min_height_ft { result is none }

  step = Segment { start: earlier.point(), end: later.point() }
  crossing = try step.crossing(Segment { start: checkpoint.left, end: checkpoint.right })
  height_ft = crossing.between(earlier.height_ft, later.height_ft)
  if height_ft >= checkpoint.min_height_ft { return none }

  at = Moment.from_seconds(crossing.between(earlier.at.seconds(), later.at.seconds()))
  too_low(checkpoint, earlier, later, at, height_ft)
}

// Whether the fix is exactly on the gate, ends included, and under its minimum.
spec fn is_low_on_gate(checkpoint: Checkpoint, fix: Fix) -> Bool {
  Segment { start: checkpoint.left, end: checkpoint.right }.comes_within(fix.point(), 0)
    and fix.height_ft < checkpoint.min_height_ft
}

// Whether the finding says that the flight was too low there, at this fix's own second and height.
spec fn reports(checkpoint: Checkpoint, fix: Fix, finding: Finding) -> Bool {
  opaque
  Finding { deviation: found, last_fix, low_pass: height, .. } = finding
  found.kind is :too_low
    and found.from == fix.at
    and found.to == fix.at
    and last_fix == fix
    and height is some(low)
    and low.checkpoint == checkpoint.name
    and low.min_height_ft == checkpoint.min_height_ft
    and low.height_ft == fix.height_ft
}

// Whether the finding rests on just one of these fixes, which is low on one of these gates.
spec fn is_any_low_fix(checkpoints: [Checkpoint], fixes: [Fix], finding: Finding) -> Bool {
  fixes.has(finding.first_fix) and any checkpoint in checkpoints {
    is_low_on_gate(checkpoint, finding.first_fix)
      and reports(checkpoint, finding.first_fix, finding)
  }
}

spec fn has_low_fixes(checkpoints: [Checkpoint], fix: Fix, found: [Finding]) -> Bool {
  every checkpoint in checkpoints {
    if is_low_on_gate(checkpoint, fix) {
      any finding in found { reports(checkpoint, fix, finding) }
    }
  }
}

// A fix that's exactly on the gate shows its height there, whatever came before it.
fn low_fix(checkpoint: Checkpoint, fix: Fix) -> Finding? {
  claim (result is not none) == is_low_on_gate(checkpoint, fix)
  claim if result is some(found) { found.first_fix == fix and reports(checkpoint, fix, found) }

  gate = Segment { start: checkpoint.left, end: checkpoint.right }
  if fix.height_ft >= checkpoint.min_height_ft or not gate.is_near(fix.point(), 0) { return none }
  too_low(checkpoint, fix, fix, fix.at, fix.height_ft)
}

fn too_low(
  checkpoint: Checkpoint,
  first_fix: Fix,
  last_fix: Fix,
  at: Second,
  height_ft: Int,
) -> Finding {
  Finding {
    deviation: Deviation { kind: :too_low, from: at, to: at },
    first_fix,
    last_fix,
    low_pass: LowPass {
      checkpoint: checkpoint.name,
      height_ft,
      min_height_ft: checkpoint.min_height_ft,
    },
  }
}
