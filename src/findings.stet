// Tests a track against its corridor.
import json { Json }
import ./corridor { Checkpoint, Corridor }
import ./deviation { Deviation, Second }
import ./grid { Fraction, Segment }
import ./track { Fix, Track, is_gap }

// An apparent breach, and the fixes that show it.
pub data Finding { deviation: Deviation, first_fix: Fix, last_fix: Fix, low_pass: LowPass? = none }
pub Finding is Json

pub data LowPass { checkpoint: Text, height_ft: Int, min_height_ft: Int }
pub LowPass is Json

// Whether no part of the deviation is inside a silence of over 15 seconds.
spec fn avoids_gaps(fixes: [Fix], found: Deviation) -> Bool {
  every i in 1..fixes.size {
    if fixes[i].at - fixes[i - 1].at > 15s {
      found.to <= fixes[i - 1].at or fixes[i].at <= found.from
    }
  }
}

// Whether this fix frees the flight from its corridor, by what it shows, or by ending a gap that
// was long enough to pass the end at 200 m/s, or to climb to the release height at 100 ft/s and
// come down again at 50.
spec fn is_release(route: Corridor, fixes: [Fix], i: Int) -> Bool {
  opaque
  later = fixes.get(i) else return false
  if route.is_clear_of(later.point(), later.height_ft) { return true }

  earlier = fixes.get(i - 1) else return false
  detour = route.meters_to_end(earlier.point())
    + route.meters_to_end(later.point())
    - 2 * route.half_width_m
  wide_detour =
    route.least_meters_to_pass_end(earlier.point()) + route.least_meters_to_pass_end(later.point())
  seconds = (later.at - earlier.at).seconds()
  may_have_climbed = route.release_height_ft is some(release)
    and 50 * (release - earlier.height_ft) + 100 * (release - later.height_ft) <= 5000 * seconds
  later.at - earlier.at > 15s and (min(detour, wide_detour) <= 200 * seconds or may_have_climbed)
}

// Whether the track begins in the corridor, or within 5 km of its start.
spec fn shows_start(route: Corridor, fixes: [Fix]) -> Bool {
  fixes.first() is some(first)
    and (route.is_inside(first.point())
      or grid.are_within(first.point(), route.center_line[0], 5000))
}

// Whether this fix is outside a corridor that still binds the flight.
spec fn strays(route: Corridor, fixes: [Fix], i: Int) -> Bool {
  opaque
  fixes.get(i) is some(fix)
    and not route.is_inside(fix.point())
    and shows_start(route, fixes)
    and every earlier in 0..i + 1 { not is_release(route, fixes, earlier) }
}

// Whether the finding runs from one fix to another, which both stray, as do all between them.
spec fn is_excursion(route: Corridor, fixes: [Fix], finding: Finding) -> Bool {
  Finding { deviation: found, first_fix, last_fix, low_pass: height } = finding
  found.kind is :off_corridor
    and height is none
    and found.from == first_fix.at
    and found.to == last_fix.at
    and fixes.has(first_fix)
    and fixes.has(last_fix)
    and every i in 0..fixes.size {
      if found.from <= fixes[i].at <= found.to { strays(route, fixes, i) }
    }
}

// Whether an excursion includes this fix, and the next one too if that strays with no gap between.
spec fn takes_in(route: Corridor, fixes: [Fix], i: Int, found: Deviation) -> Bool {
  fix = fixes.get(i) else return false
  found.includes(:off_corridor, fix.at)
    and if fixes.get(i + 1) is some(next)
        and next.at - fix.at <= 15s
        and strays(route, fixes, i + 1) {
          next.at <= found.to
        }
}

// Where the flight crossed the gate, if that was too low and wasn't in a gap.
spec fn low_crossing(checkpoint: Checkpoint, earlier: Fix, later: Fix) -> Fraction? {
  step = Segment { start: earlier.point(), end: later.point() }
  crossing = try step.crossing(Segment { start: checkpoint.left, end: checkpoint.right })
  is_low = crossing.between(earlier.height_ft, later.height_ft) < checkpoint.min_height_ft
  if is_low and later.at - earlier.at <= 15s { crossing } else { none }
}

spec fn is_low_pass(checkpoint: Checkpoint, earlier: Fix, later: Fix, finding: Finding) -> Bool {
  opaque
  crossing = low_crossing(checkpoint, earlier, later) else return false
  Finding { deviation: found, first_fix, last_fix, low_pass: height } = finding
  found.kind is :too_low
    and found.from == found.to
    and found.from.seconds() == crossing.between(earlier.at.seconds(), later.at.seconds())
    and first_fix == earlier
    and last_fix == later
    and height is some(low)
    and low.checkpoint == checkpoint.name
    and low.min_height_ft == checkpoint.min_height_ft
    and low.height_ft == crossing.between(earlier.height_ft, later.height_ft)
}

spec fn is_any_low_pass(checkpoints: [Checkpoint], fixes: [Fix], finding: Finding) -> Bool {
  any i in 1..fixes.size {
    any checkpoint in checkpoints { is_low_pass(checkpoint, fixes[i - 1], fixes[i], finding) }
  }
}

spec fn has_every_excursion(route: Corridor, fixes: [Fix], found: [Finding]) -> Bool {
  every i in 0..fixes.size {
    if strays(route, fixes, i) {
      any finding in found { takes_in(route, fixes, i, finding.deviation) }
    }
  }
}

spec fn has_low_passes(
  checkpoints: [Checkpoint],
  earlier: Fix,
  later: Fix,
  found: [Finding],
) -> Bool {
  every checkpoint in checkpoints {
    if low_crossing(checkpoint, earlier, later) is not none {
      any finding in found { is_low_pass(checkpoint, earlier, later, finding) }
    }
  }
}

// Whether the fix is exactly on the gate, ends included, and under its minimum.
spec fn is_low_on_gate(checkpoint: Checkpoint, fix: Fix) -> Bool {
  Segment { start: checkpoint.left, end: checkpoint.right }.comes_within(fix.point(), 0)
    and fix.height_ft < checkpoint.min_height_ft
}

// Whether the finding says that the flight was too low there, at this fix's own second and height.
spec fn reports(checkpoint: Checkpoint, fix: Fix, finding: Finding) -> Bool {
  opaque
  Finding { deviation: found, last_fix, low_pass: height, .. } = finding
  found.kind is :too_low
    and found.from == fix.at
    and found.to == fix.at
    and last_fix == fix
    and height is some(low)
    and low.checkpoint == checkpoint.name
    and low.min_height_ft == checkpoint.min_height_ft
    and low.height_ft == fix.height_ft
}

// Whether the finding rests on just one of these fixes, which is low on one of these gates.
spec fn is_any_low_fix(checkpoints: [Checkpoint], fixes: [Fix], finding: Finding) -> Bool {
  fixes.has(finding.first_fix) and any checkpoint in checkpoints {
    is_low_on_gate(checkpoint, finding.first_fix)
      and reports(checkpoint, finding.first_fix, finding)
  }
}

spec fn has_low_fixes(checkpoints: [Checkpoint], fix: Fix, found: [Finding]) -> Bool {
  every checkpoint in checkpoints {
    if is_low_on_gate(checkpoint, fix) {
      any finding in found { reports(checkpoint, fix, finding) }
    }
  }
}

// The track shows each finding outside its gaps, and nothing that it shows is missed.
pub spec fn are_true_to(route: Corridor, fixes: [Fix], found: [Finding]) -> Bool {
  opaque
  (every finding in found { avoids_gaps(fixes, finding.deviation) })
    and (every finding in found {
      is_excursion(route, fixes, finding)
        or is_any_low_pass(route.checkpoints, fixes, finding)
        or is_any_low_fix(route.checkpoints, fixes, finding)
    })
    and has_every_excursion(route, fixes, found)
    and (every i in 0..fixes.size { has_low_fixes(route.checkpoints, fixes[i], found) })
    and every i in 1..fixes.size {
      has_low_passes(route.checkpoints, fixes[i - 1], fixes[i], found)
    }
}

// Returns the flight's apparent breaches, in the order that they began.
pub fn assess(route: Corridor, fixes: Track) -> List<Finding> {
  claim are_true_to(route, fixes, result)

  // A flight that was only ever seen inside its corridor isn't accused of leaving it.
  claim if every fix in fixes { route.is_inside(fix.point()) } {
    every finding in result { finding.deviation.kind is not :off_corridor }
  }

  (excursions(route, fixes) + low_passes(route.checkpoints, fixes)).sorted_by(
    finding => finding.deviation.from
  )
}

// Whether a departure could get from one fix to the other, at up to 200 m/s over the ground, and
// 100 ft/s up or 50 ft/s down.
spec fn can_fly(from: Fix, to: Fix) -> Bool {
  seconds = to.at.seconds() - from.at.seconds()
  grid.are_within(from.point(), to.point(), 200 * seconds)
    and -50 * seconds <= to.height_ft - from.height_ft <= 100 * seconds
}

// If a gap could hide a fix that would have released the flight, it isn't off course after that
// gap.
pub proof fn no_gap_hides_a_release(
  route: Corridor,
  fixes: Track,
  found: [Finding],
  i: Int,
  unseen: Fix,
) {
  require are_true_to(route, fixes, found)
  require 1 <= i < fixes.size and fixes[i].at - fixes[i - 1].at > 15s
  require can_fly(fixes[i - 1], unseen), can_fly(unseen, fixes[i])
  require route.is_clear_of(unseen.point(), unseen.height_ft)
  claim every finding in found {
    if finding.deviation.kind is :off_corridor { finding.deviation.to < fixes[i].at }
  }

  track.is_in_order(fixes, fixes.size)
  (earlier, later) = (fixes[i - 1], fixes[i])
  (out_s, on_s) =
    (unseen.at.seconds() - earlier.at.seconds(), later.at.seconds() - unseen.at.seconds())
  prove grid.are_within(later.point(), unseen.point(), 200 * on_s)

  // If the unseen fix was past the end, the gap left time to get there and back.
  prove if route.is_beyond(unseen.point()) {
    route.least_meters_to_pass_end(earlier.point()) <= 200 * out_s
      and route.least_meters_to_pass_end(later.point()) <= 200 * on_s
  }

  prove is_release(route, fixes, i)
}

// A flight that's first seen outside its corridor, over 5 km from its start, is never off course.
pub proof fn no_late_start_is_off_course(route: Corridor, fixes: Track, found: [Finding]) {
  require are_true_to(route, fixes, found)
  require not route.is_inside(fixes[0].point())
  require not grid.are_within(fixes[0].point(), route.center_line[0], 5000)
  claim every finding in found { finding.deviation.kind is not :off_corridor }
}

fn excursions(route: Corridor, fixes: Track) -> List<Finding> {
  claim every finding in result { avoids_gaps(fixes, finding.deviation) }
  claim every finding in result { is_excursion(route, fixes, finding) }
  claim has_every_excursion(route, fixes, result)

  proof track.is_in_order(fixes, fixes.size)
  released = if is_seen_late(route, fixes[0]) { 0 } else { count_bound_fixes(route, fixes) }
  is_astray = List.filled_by(fixes.size, i => i < released and not route.contains(fixes[i].point()))
  prove every i in 0..fixes.size { is_astray[i] == strays(route, fixes, i) }
  runs(fixes, is_astray).map(run => {
    (first_fix, last_fix) = (fixes[run.first], fixes[run.last])
    Finding {
      deviation: Deviation { kind: :off_corridor, from: first_fix.at, to: last_fix.at },
      first_fix,
      last_fix,
    }
  })
}

const start_radius = 5000  // Meters, from the center line's first point.

// A flight that's first seen here may have been released before its track begins.
fn is_seen_late(route: Corridor, first: Fix) -> Bool {
  not route.contains(first.point())
    and grid.squared_distance(first.point(), route.center_line[0]) > start_radius * start_radius
}

// Counts the fixes from before the flight was released, or may have been released unseen.
fn count_bound_fixes(route: Corridor, fixes: [Fix]) -> Int {
  claim 0 <= result <= fixes.size
  claim result == fixes.size or is_release(route, fixes, result)
  claim every i in 0..result { not is_release(route, fixes, i) }

  for i, fix in fixes {
    if route.releases(fix.point(), fix.height_ft) { return i }
    if i > 0 and may_hide_release(route, fixes[i - 1], fix) { return i }
  }

  fixes.size
}

// These are generous for a departure.
const top_speed = 200   // Meters a second, over the ground.
const top_climb = 100   // Feet a second.
const top_descent = 50  // Feet a second.

fn may_hide_release(route: Corridor, earlier: Fix, later: Fix) -> Bool {
  if not is_gap(earlier, later) { return false }

  seconds = (later.at - earlier.at).seconds()
  (from, to) = (earlier.point(), later.point())
  wide_detour = route.least_meters_to_pass_end(from) + route.least_meters_to_pass_end(to)
  if min(route.least_distance_via_end(from, to), wide_detour) <= top_speed * seconds { return true }

  // The time to climb and the time to descend are both multiplied out, so nothing is rounded.
  release = route.release_height_ft else return false
  (up, down) = (release - earlier.height_ft, release - later.height_ft)
  up * top_descent + down * top_climb <= seconds * top_climb * top_descent
}

// Consecutive fixes, by their positions in the track.
data Run { first: Size, last: Size }

// Groups the fixes that are astray. A gap ends a run, since the flight may have come back unseen.
fn runs(fixes: [Fix], is_astray: [Bool]) -> List<Run> {
  require is_astray.size == fixes.size
  claim every run in result { is_unbroken(fixes, is_astray, run) }
  claim every run in result {
    not is_unbroken(fixes, is_astray, Run { first: run.last, last: run.last + 1 })
  }

  claim every i in 0..fixes.size {
    if is_astray[i] {
      any run in result { run.first <= i <= run.last }
    }
  }

  var found = List<Run>(), first: Size = 0
  for i in 0..fixes.size {
    invariant first == i
      or (i < fixes.size and is_unbroken(fixes, is_astray, Run { first, last: i }))
    invariant every done in 0..first {
      if is_astray[done] {
        any run in found { run.first <= done <= run.last }
      }
    }

    if i + 1 < fixes.size
        and is_astray[i]
        and is_astray[i + 1]
        and not is_gap(fixes[i], fixes[i + 1]) {
      continue
    }

    if is_astray[i] { found.push(Run { first, last: i }) }
    first = i + 1
  }

  found
}

spec fn is_unbroken(fixes: [Fix], is_astray: [Bool], run: Run) -> Bool {
  run.first <= run.last < min(fixes.size, is_astray.size)
    and (every i in run.first..run.last + 1 { is_astray[i] })
    and every i in run.first + 1..run.last + 1 { fixes[i].at - fixes[i - 1].at <= 15s }
}

fn low_passes(checkpoints: [Checkpoint], fixes: Track) -> List<Finding> {
  claim every finding in result { avoids_gaps(fixes, finding.deviation) }
  claim every finding in result {
    is_any_low_pass(checkpoints, fixes, finding) or is_any_low_fix(checkpoints, fixes, finding)
  }

  claim every i in 1..fixes.size { has_low_passes(checkpoints, fixes[i - 1], fixes[i], result) }
  claim every i in 0..fixes.size { has_low_fixes(checkpoints, fixes[i], result) }

  proof track.is_in_order(fixes, fixes.size)
  var found = List<Finding>()
  for i, fix in fixes {
    for done, checkpoint in checkpoints {
      invariant every j in 1..i { has_low_passes(checkpoints, fixes[j - 1], fixes[j], found) }
      invariant i == 0 or has_low_passes(checkpoints[..done], fixes[i - 1], fix, found)

      // A step that ends on the gate has already reported this fix.
      if i > 0
          and not is_gap(fixes[i - 1], fix)
          and low_pass(checkpoint, fixes[i - 1], fix) is some(finding) {
        found.push(finding)
      } else if low_fix(checkpoint, fix) is some(finding) {
        found.push(finding)
      }
    }
  }

  found
}

// A fix that's exactly on the gate shows its height there, whatever came before it.
fn low_fix(checkpoint: Checkpoint, fix: Fix) -> Finding? {
  claim (result is not none) == is_low_on_gate(checkpoint, fix)
  claim if result is some(found) { found.first_fix == fix and reports(checkpoint, fix, found) }

  gate = Segment { start: checkpoint.left, end: checkpoint.right }
  if fix.height_ft >= checkpoint.min_height_ft or not gate.is_near(fix.point(), 0) { return none }
  too_low(checkpoint, fix, fix, fix.at, fix.height_ft)
}

// The time and height at the gate are interpolated, and the height is rounded in the airline's
// favor.
fn low_pass(checkpoint: Checkpoint, earlier: Fix, later: Fix) -> Finding? {
  require earlier.at < later.at
  claim if result is some(found) {
    earlier.at <= found.deviation.from and found.deviation.to <= later.at
  }

  claim if later.at - earlier.at <= 15s {
    if result is some(found) {
      is_low_pass(checkpoint, earlier, later, found)
    } else {
      low_crossing(checkpoint, earlier, later) is none
    }
  }

  claim if result is some(found) and is_low_on_gate(checkpoint, later) {
    reports(checkpoint, later, found)
  }

  // A flight that was high enough on both sides is never accused.
  claim if min(earlier.height_ft, later.height_ft) >= checkpoint.min_height_ft { result is none }

  step = Segment { start: earlier.point(), end: later.point() }
  crossing = try step.crossing(Segment { start: checkpoint.left, end: checkpoint.right })
  height_ft = crossing.between(earlier.height_ft, later.height_ft)
  if height_ft >= checkpoint.min_height_ft { return none }

  at = Moment.from_seconds(crossing.between(earlier.at.seconds(), later.at.seconds()))
  too_low(checkpoint, earlier, later, at, height_ft)
}

fn too_low(
  checkpoint: Checkpoint,
  first_fix: Fix,
  last_fix: Fix,
  at: Second,
  height_ft: Int,
) -> Finding {
  Finding {
    deviation: Deviation { kind: :too_low, from: at, to: at },
    first_fix,
    last_fix,
    low_pass: LowPass {
      checkpoint: checkpoint.name,
      height_ft,
      min_height_ft: checkpoint.min_height_ft,
    },
  }
}
