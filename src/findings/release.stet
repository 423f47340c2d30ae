// When a corridor stops binding a flight, and when a track begins too late to tell.
part of findings

// Whether the track begins in the corridor, or within 5 km of its start.
spec fn shows_start(route: Corridor, fixes: [Fix]) -> Bool {
  fixes.first() is some(first)
    and (route.is_inside(first.point())
      or grid.are_within(first.point(), route.center_line[0], 5000))
}

const start_radius = 5000  // Meters, from the center line's first point.

// A flight that's first seen here may have been released before its track begins.
fn is_seen_late(route: Corridor, first: Fix) -> Bool {
  not route.contains(first.point())
    and grid.squared_distance(first.point(), route.center_line[0]) > start_radius * start_radius
}

// A flight that's first seen outside its corridor, over 5 km from its start, is never off course.
pub proof fn no_late_start_is_off_course(route: Corridor, fixes: Track, found: [Finding]) {
  require are_true_to(route, fixes, found)
  require not route.is_inside(fixes[0].point())
  require not grid.are_within(fixes[0].point(), route.center_line[0], 5000)
  claim every finding in found { finding.deviation.kind is not :off_corridor }
}

// Whether this fix frees the flight from its corridor, by what it shows, or by ending a gap that
// was long enough to touch or pass the end at 200 m/s, or to climb to the release height at
// 100 ft/s and come down again at 50.
spec fn is_release(route: Corridor, fixes: [Fix], i: Int) -> Bool {
  opaque
  later = fixes.get(i) else return false
  if route.is_clear_of(later.point(), later.height_ft) { return true }

  earlier = fixes.get(i - 1) else return false
  touching_end_m = route.meters_to_end(earlier.point())
    + route.meters_to_end(later.point())
    - 2 * route.half_width_m
  passing_end_m =
    route.least_meters_to_pass_end(earlier.point()) + route.least_meters_to_pass_end(later.point())
  seconds = (later.at - earlier.at).seconds()
  had_time_to_climb = route.release_height_ft is some(release)
    and 50 * (release - earlier.height_ft) + 100 * (release - later.height_ft) <= 5000 * seconds
  later.at - earlier.at > 15s
    and (min(touching_end_m, passing_end_m) <= 200 * seconds or had_time_to_climb)
}

// Counts the fixes from before the flight was released, or may have been released unseen.
fn count_bound_fixes(route: Corridor, fixes: [Fix]) -> Int {
  claim 0 <= result <= fixes.size
  claim result == fixes.size or is_release(route, fixes, result)
  claim every i in 0..result { not is_release(route, fixes, i) }

  for i, fix in fixes {
    if route.releases(fix.point(), fix.height_ft) { return i }
    if i > 0 and may_hide_release(route, fixes[i - 1], fix) { return i }
  }

  fixes.size
}

// These are generous for a departure.
const top_speed = 200   // Meters a second, over the ground.
const top_climb = 100   // Feet a second.
const top_descent = 50  // Feet a second.

fn may_hide_release(route: Corridor, earlier: Fix, later: Fix) -> Bool {
  if not is_gap(earlier, later) { return false }

  seconds = (later.at - earlier.at).seconds()
  may_have_finished(route, earlier.point(), later.point(), seconds)
    or may_have_climbed(route, earlier, later, seconds)
}

// There are two ways to finish the route, and either can be the shorter. Near the center line it's
// to come within the half width of the end, which a flight does before it draws level. Far to one
// side it's to pass the end without ever coming near it.
fn may_have_finished(route: Corridor, from: Point, to: Point, seconds: Int) -> Bool {
  touching_end_m = route.least_distance_via_end(from, to)
  passing_end_m = route.least_meters_to_pass_end(from) + route.least_meters_to_pass_end(to)
  min(touching_end_m, passing_end_m) <= top_speed * seconds
}

// The time to climb and the time to descend are both multiplied out, so nothing is rounded.
fn may_have_climbed(route: Corridor, earlier: Fix, later: Fix, seconds: Int) -> Bool {
  release = route.release_height_ft else return false
  (up, down) = (release - earlier.height_ft, release - later.height_ft)
  up * top_descent + down * top_climb <= seconds * top_climb * top_descent
}

// Whether a departure could get from one fix to the other, at up to 200 m/s over the ground, and
// 100 ft/s up or 50 ft/s down.
spec fn can_fly(from: Fix, to: Fix) -> Bool {
  seconds = to.at.seconds() - from.at.seconds()
  grid.are_within(from.point(), to.point(), 200 * seconds)
    and -50 * seconds <= to.height_ft - from.height_ft <= 100 * seconds
}

// If a gap could hide a fix that would have released the flight, it isn't off course after that
// gap.
pub proof fn no_gap_hides_a_release(
  route: Corridor,
  fixes: Track,
  found: [Finding],
  i: Int,
  unseen: Fix,
) {
  require are_true_to(route, fixes, found)
  require 1 <= i < fixes.size and fixes[i].at - fixes[i - 1].at > 15s
  require can_fly(fixes[i - 1], unseen), can_fly(unseen, fixes[i])
  require route.is_clear_of(unseen.point(), unseen.height_ft)
  claim every finding in found {
    if finding.deviation.kind is :off_corridor { finding.deviation.to < fixes[i].at }
  }

  track.is_in_order(fixes, fixes.size)
  (earlier, later) = (fixes[i - 1], fixes[i])
  (out_s, on_s) =
    (unseen.at.seconds() - earlier.at.seconds(), later.at.seconds() - unseen.at.seconds())
  prove grid.are_within(later.point(), unseen.point(), 200 * on_s)

  // If the unseen fix was past the end, the gap left time to get there and back.
  prove if route.is_beyond(unseen.point()) {
    route.least_meters_to_pass_end(earlier.point()) <= 200 * out_s
      and route.least_meters_to_pass_end(later.point()) <= 200 * on_s
  }

  prove is_release(route, fixes, i)
}
