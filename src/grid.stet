// Geometry on the airport's flat grid. It's all in integers, so rounding never decides which side
// of a boundary a flight was on.
part proofs/grid

import json { Json }

// Meters. The range has room for any national grid or UTM zone.
pub type Coordinate = Int where -10_000_000 <= it <= 10_000_000

// Feet above the airfield.
pub type Height = Int where -10_000 <= it <= 100_000

pub data Point { east: Coordinate, north: Coordinate }
pub Point is Json

pub fn squared_distance(a: Point, b: Point) -> Int {
  claim result == (a.east - b.east).power(2) + (a.north - b.north).power(2)

  (b.east - a.east) * (b.east - a.east) + (b.north - a.north) * (b.north - a.north)
}

pub spec fn are_within(a: Point, b: Point, meters: Int) -> Bool {
  meters >= 0 and squared_distance(a, b) <= meters * meters
}

pub data Segment { start: Point, end: Point }

fn Segment.squared_length(self) -> Int { squared_distance(@start, @end) }

// How far along the segment the point lies, times the segment's length.
fn Segment.along(self, point: Point) -> Int {
  (@end.east - @start.east) * (point.east - @start.east)
    + (@end.north - @start.north) * (point.north - @start.north)
}

// How far to the left of the segment's line the point lies, times the segment's length.
fn Segment.across(self, point: Point) -> Int {
  (@end.east - @start.east) * (point.north - @start.north)
    - (@end.north - @start.north) * (point.east - @start.east)
}

pub fn Segment.ends_before(self, point: Point) -> Bool { @along(point) > @squared_length() }

// Names a spot on a segment, from its start (0) to its end (`whole`).
pub spec data Share { part: Int, whole: Int }

spec fn Segment.spot_is_near(self, share: Share, point: Point, squared_reach: Int) -> Bool {
  opaque
  Share { part, whole } = share
  east = whole * (@start.east - point.east) + part * (@end.east - @start.east)
  north = whole * (@start.north - point.north) + part * (@end.north - @start.north)
  0 <= part <= whole and whole > 0 and east * east + north * north <= squared_reach * whole * whole
}

pub spec fn Segment.comes_within(self, point: Point, squared_reach: Int) -> Bool {
  opaque
  any share: Share { @spot_is_near(share, point, squared_reach) }
}

// Whether any part of the segment is within reach of the point. Exactly at that reach counts.
pub fn Segment.is_near(self, point: Point, squared_reach: Int) -> Bool {
  claim result == @comes_within(point, squared_reach)

  proof nearness_by_cases(self, point, squared_reach)
  if @along(point) <= 0 { return squared_distance(@start, point) <= squared_reach }
  if @ends_before(point) { return squared_distance(@end, point) <= squared_reach }

  offset = i128(@across(point))
  offset * offset <= i128(squared_reach) * @squared_length()
}

// From the point to the nearest part of the segment. Rounding only ever makes it longer, and
// by most for a very short segment.
pub fn Segment.meters_from(self, point: Point) -> Int {
  claim result > 0 and @comes_within(point, result * result)
  claim every reach_m: Int {
    if reach_m >= 0 and @comes_within(point, reach_m * reach_m) { result <= 2 * reach_m + 1 }
  } by {
    nearness_by_cases(self, point, reach_m * reach_m)
    offset_is_at_least(@across(point).abs(), @squared_length(), reach_m)
  }

  meters = 1
    + if @along(point) <= 0 {
      squared_distance(@start, point).isqrt()
    } else if @ends_before(point) {
      squared_distance(@end, point).isqrt()
    } else {
      proof offset_is_at_most(@across(point).abs(), @squared_length())
      @across(point).abs() / @squared_length().isqrt()
    }

  meters
}

// How far the point is from being level with the segment's end. Rounding only ever makes it
// shorter.
pub fn Segment.meters_short_of_end(self, point: Point) -> Int {
  require @start != @end

  max(@squared_length() - @along(point), 0) / ((@squared_length() - 1).isqrt() + 1)
}

// Part of the way along a segment.
pub data Fraction { part: Int, whole: Int } where 0 < part <= whole

// The value that's this far from `first` to `last`, rounded up.
pub fn Fraction.between(self, first: Int, last: Int) -> Int {
  claim min(first, last) <= result <= max(first, last)
  claim (result - 1 - first) * @whole < (last - first) * @part <= (result - first) * @whole

  Int(i128(first) - ((i128(first) - last) * @part).floor_div(@whole))
}

// Names a spot on a step and one on a gate, as shares of the same whole.
pub spec data Meeting { on_step: Int, on_gate: Int, whole: Int }

// Whether those are the same place, past the step's start, and the step isn't parallel to the gate.
pub spec fn Segment.meets(self, gate: Segment, meeting: Meeting) -> Bool {
  opaque
  Meeting { on_step, on_gate, whole } = meeting
  (east, north) = (@end.east - @start.east, @end.north - @start.north)
  (gate_east, gate_north) = (gate.end.east - gate.start.east, gate.end.north - gate.start.north)
  0 < on_step <= whole
    and 0 <= on_gate <= whole
    and east * gate_north != north * gate_east
    and whole * @start.east + on_step * east == whole * gate.start.east + on_gate * gate_east
    and whole * @start.north + on_step * north == whole * gate.start.north + on_gate * gate_north
}

// Returns how far along this segment it crosses the gate, in either direction. Ending on the gate
// counts and starting on it doesn't, so a path through it crosses once.
pub fn Segment.crossing(self, gate: Segment) -> Fraction? {
  claim if result is some(found) {
    any meeting: Meeting {
      @meets(gate, meeting) and meeting.on_step == found.part and meeting.whole == found.whole
    }
  } else {
    every meeting: Meeting { not @meets(gate, meeting) }
  }

  claim if result is some(found) and gate.comes_within(@end, 0) { found.part == found.whole }

  proof sides_decide_crossing(self, gate)
  proof touching_is_in_line(gate, @end)
  (before, after) = (gate.across(@start), gate.across(@end))
  if before == 0 or before.sign() == after.sign() { return none }
  if @across(gate.start).sign() == @across(gate.end).sign() { return none }

  Fraction { part: before.abs(), whole: before.abs() + after.abs() }
}
