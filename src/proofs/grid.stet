// The algebra behind grid.stet's claims.
part of grid

// Says which test decides nearness, by where the point lies along the segment.
proof fn nearness_by_cases(leg: Segment, point: Point, squared_reach: Int) {
  claim leg.comes_within(point, squared_reach) == passes_nearness_test(leg, point, squared_reach)

  (along, length) = (leg.along(point), leg.squared_length())
  (from_start, across) = (squared_distance(leg.start, point), leg.across(point))

  // Pythagoras, times the squared length.
  prove from_start * length == along * along + across * across
  prove squared_distance(leg.end, point) == from_start - 2 * along + length
  prove length >= 0
  if passes_nearness_test(leg, point, squared_reach) {
    nearest = if along <= 0 {
      Share { part: 0, whole: 1 }
    } else if along > length {
      Share { part: 1, whole: 1 }
    } else {
      Share { part: along, whole: length }
    }

    spot_expands(leg, nearest, point, squared_reach)
    if 0 < along <= length {
      foot_is_near(from_start, along, across, length, squared_reach)
    }
  } else {
    prove every share: Share { not leg.spot_is_near(share, point, squared_reach) } by {
      if 0 <= share.part <= share.whole and share.whole > 0 {
        if along <= 0 {
          // The point lies before the start, as in the next case it lies past the end.
          start_is_nearest(from_start, along, length, squared_reach, share.part, share.whole)
        } else if along > length {
          end_is_nearest(from_start, along, length, squared_reach, share.part, share.whole)
        } else {
          foot_is_nearest(from_start, along, across, length, squared_reach, share.part, share.whole)
        }
      }
    }
  }
}

spec fn passes_nearness_test(leg: Segment, point: Point, squared_reach: Int) -> Bool {
  if leg.along(point) <= 0 { return squared_distance(leg.start, point) <= squared_reach }
  if leg.ends_before(point) { return squared_distance(leg.end, point) <= squared_reach }
  leg.across(point) * leg.across(point) <= squared_reach * leg.squared_length()
}

// The squared distance from a point to a spot on a segment, times `whole` squared.
spec fn spread(from_start: Int, along: Int, length: Int, part: Int, whole: Int) -> Int {
  whole * whole * from_start - 2 * whole * part * along + part * part * length
}

proof fn spot_expands(leg: Segment, share: Share, point: Point, squared_reach: Int) {
  claim leg.spot_is_near(share, point, squared_reach)
    == (0 <= share.part <= share.whole
      and share.whole > 0
      and spread(
        squared_distance(leg.start, point),
        leg.along(point),
        leg.squared_length(),
        share.part,
        share.whole,
      ) <= squared_reach * share.whole * share.whole)
}

proof fn start_is_nearest(
  from_start: Int,
  along: Int,
  length: Int,
  reach: Int,
  part: Int,
  whole: Int,
) {
  require 0 <= part, 0 < whole, along <= 0, 0 <= length, from_start > reach
  claim spread(from_start, along, length, part, whole) > reach * whole * whole
}

proof fn end_is_nearest(
  from_start: Int,
  along: Int,
  length: Int,
  reach: Int,
  part: Int,
  whole: Int,
) {
  require part <= whole, 0 < whole, 0 <= length < along, from_start - 2 * along + length > reach
  claim spread(from_start, along, length, part, whole) > reach * whole * whole

  start_is_nearest(
    from_start - 2 * along + length,
    length - along,
    length,
    reach,
    whole - part,
    whole,
  )
}

// The foot is where the perpendicular from the point meets the segment.
proof fn foot_is_nearest(
  from_start: Int,
  along: Int,
  across: Int,
  length: Int,
  reach: Int,
  part: Int,
  whole: Int,
) {
  require 0 < whole, 0 < length, from_start * length == along * along + across * across
  require across * across > reach * length
  claim spread(from_start, along, length, part, whole) > reach * whole * whole

  off = whole * along - part * length
  multiply_both_sides(from_start * length, along * along + across * across, whole * whole)
  prove spread(from_start, along, length, part, whole) * length
    == off * off + across * across * whole * whole
  mul_monotonic(reach * length + 1, across * across, whole * whole)
}

proof fn foot_is_near(from_start: Int, along: Int, across: Int, length: Int, reach: Int) {
  require 0 < length, from_start * length == along * along + across * across
  require across * across <= reach * length
  claim spread(from_start, along, length, along, length) <= reach * length * length
}

proof fn touching_is_in_line(gate: Segment, point: Point) {
  claim if gate.comes_within(point, 0) { gate.across(point) == 0 }

  nearness_by_cases(gate, point, 0)
  prove if squared_distance(gate.start, point) <= 0 { point == gate.start }
  prove if squared_distance(gate.end, point) <= 0 { point == gate.end }
  only_zero_squares_to_zero(gate.across(point))
}

proof fn only_zero_squares_to_zero(value: Int) {
  claim if value * value <= 0 { value == 0 }
}

// Two segments meet just when each has its ends on different sides of the other.
proof fn sides_decide_crossing(step: Segment, gate: Segment) {
  claim if straddle(step, gate) {
    step.meets(gate, meeting_of(step, gate))
  } else {
    every meeting: Meeting { not step.meets(gate, meeting) }
  }

  (before, after) = (gate.across(step.start), gate.across(step.end))
  (left, right) = (step.across(gate.start), step.across(gate.end))
  if straddle(step, gate) {
    prove meeting_of(step, gate)
      == if before > 0 {
        Meeting { on_step: before, on_gate: -left, whole: before - after }
      } else {
        Meeting { on_step: -before, on_gate: left, whole: after - before }
      }
  } else {
    prove every meeting: Meeting { not step.meets(gate, meeting) } by {
      if step.meets(gate, meeting) { meeting_straddles(step, gate, meeting) }
    }
  }
}

spec fn straddle(step: Segment, gate: Segment) -> Bool {
  gate.across(step.start) != 0
    and gate.across(step.start).sign() != gate.across(step.end).sign()
    and step.across(gate.start).sign() != step.across(gate.end).sign()
}

spec fn meeting_of(step: Segment, gate: Segment) -> Meeting {
  (before, after) = (gate.across(step.start).abs(), gate.across(step.end).abs())
  Meeting { on_step: before, on_gate: step.across(gate.start).abs(), whole: before + after }
}

proof fn meeting_straddles(step: Segment, gate: Segment, meeting: Meeting) {
  require step.meets(gate, meeting)
  claim straddle(step, gate)

  Meeting { on_step, on_gate, whole } = meeting
  (before, after) = (gate.across(step.start), gate.across(step.end))
  (left, right) = (step.across(gate.start), step.across(gate.end))
  zero_lies_between(before, after, on_step, whole)
  zero_lies_between(left, right, on_gate, whole)
}

proof fn zero_lies_between(first: Int, last: Int, part: Int, whole: Int) {
  require 0 <= part <= whole, 0 < whole, first != last, (whole - part) * first + part * last == 0
  claim not (first > 0 and last > 0) and not (first < 0 and last < 0)
  claim if part > 0 { first != 0 }
}

// The triangle inequality.
pub proof fn no_detour_is_shorter(from: Point, via: Point, to: Point, first_m: Int, second_m: Int) {
  require are_within(from, via, first_m), are_within(via, to, second_m)
  claim squared_distance(from, to).isqrt() <= first_m + second_m

  (first, second) = (squared_distance(from, via), squared_distance(via, to))
  leg = Segment { start: via, end: to }
  (along, across) = (leg.along(from), leg.across(from))

  // Pythagoras, times the squared length.
  prove first * second == along * along + across * across
  prove squared_distance(from, to) == first - 2 * along + second
  prove 0 <= first and 0 <= second
  dot_product_is_at_most(-along, across, first, second, first_m, second_m)
}

proof fn dot_product_is_at_most(
  along: Int,
  across: Int,
  first: Int,
  second: Int,
  first_m: Int,
  second_m: Int,
) {
  require 0 <= first <= first_m * first_m,
    0 <= second <= second_m * second_m,
    0 <= first_m,
    0 <= second_m
  require first * second == along * along + across * across
  claim along <= first_m * second_m
}

// Each meter flown brings a point at most a meter nearer to being level with a segment's end.
pub proof fn no_path_past_end_is_shorter(leg: Segment, point: Point, via: Point, meters: Int) {
  require leg.start != leg.end, leg.ends_before(via), are_within(point, via, meters)
  claim leg.meters_short_of_end(point) <= meters

  (gain, drift) = (leg.along(via) - leg.along(point), leg.across(via) - leg.across(point))
  (length, flown) = (leg.squared_length(), squared_distance(point, via))
  prove flown * length == gain * gain + drift * drift
  prove length > 0
  gain_is_at_most(max(length - leg.along(point), 0), gain, drift, flown, length, meters)
}

proof fn gain_is_at_most(short: Int, gain: Int, drift: Int, flown: Int, length: Int, meters: Int) {
  require 0 < length, 0 <= short, short == 0 or short <= gain, flown <= meters * meters
  require flown * length == gain * gain + drift * drift, 0 <= flown, 0 <= meters
  require length <= Int.max_value()
  claim short / ((length - 1).isqrt() + 1) <= meters

  dot_product_is_at_most(gain, drift, flown, length, meters, (length - 1).isqrt() + 1)
}

proof fn offset_is_at_most(across: Int, length: Int) {
  require 0 <= across, 0 < length <= Int.max_value()
  claim across * across <= (1 + across / length.isqrt()) * (1 + across / length.isqrt()) * length

  (root, meters) = (length.isqrt(), 1 + across / length.isqrt())
  mul_monotonic(root * root, length, meters * meters)
}

proof fn offset_is_at_least(across: Int, length: Int, reach_m: Int) {
  claim if 0 <= across
      and 0 < length <= Int.max_value()
      and 0 <= reach_m
      and across * across <= reach_m * reach_m * length {
    across / length.isqrt() <= 2 * reach_m
  }

  if 0 < length <= Int.max_value() {
    root = length.isqrt()
    mul_monotonic(length, 4 * root * root, reach_m * reach_m)
  }
}

// To get nearer to `end` than to a segment, a point has to fly half the difference.
pub proof fn no_path_nearer_end_is_shorter(
  leg: Segment,
  end: Point,
  point: Point,
  via: Point,
  reach_m: Int,
  meters: Int,
) {
  require reach_m >= 0, leg.comes_within(point, reach_m * reach_m), are_within(point, via, meters)
  require not leg.comes_within(via, squared_distance(via, end))
  claim squared_distance(point, end).isqrt() <= reach_m + 2 * meters

  prove every share: Share {
    if leg.spot_is_near(share, point, reach_m * reach_m) { are_within(via, end, reach_m + meters) }
  } by {
    if leg.spot_is_near(share, point, reach_m * reach_m)
        and not are_within(via, end, reach_m + meters) {
      spot_stays_near(leg, share, point, via, reach_m, meters, squared_distance(via, end))
    }
  }

  no_detour_is_shorter(point, via, end, meters, reach_m + meters)
}

proof fn spot_stays_near(
  leg: Segment,
  share: Share,
  point: Point,
  via: Point,
  reach_m: Int,
  meters: Int,
  squared_reach: Int,
) {
  require reach_m >= 0, leg.spot_is_near(share, point, reach_m * reach_m)
  require are_within(point, via, meters), (reach_m + meters) * (reach_m + meters) <= squared_reach
  claim leg.spot_is_near(share, via, squared_reach)

  Share { part, whole } = share
  east = whole * (leg.start.east - point.east) + part * (leg.end.east - leg.start.east)
  north = whole * (leg.start.north - point.north) + part * (leg.end.north - leg.start.north)
  (moved_east, moved_north) = (point.east - via.east, point.north - via.north)
  scaled_sum_is_near(east, north, moved_east, moved_north, whole, reach_m, meters, squared_reach)
}

// The triangle inequality, where the first offset has been multiplied by `whole`.
proof fn scaled_sum_is_near(
  east: Int,
  north: Int,
  moved_east: Int,
  moved_north: Int,
  whole: Int,
  reach_m: Int,
  meters: Int,
  squared_reach: Int,
) {
  require 0 < whole, 0 <= reach_m, 0 <= meters
  require east * east + north * north <= reach_m * reach_m * whole * whole
  require moved_east * moved_east + moved_north * moved_north <= meters * meters
  require (reach_m + meters) * (reach_m + meters) <= squared_reach
  claim (east + whole * moved_east).power(2) + (north + whole * moved_north).power(2)
    <= squared_reach * whole * whole

  (first, second) =
    (east * east + north * north, moved_east * moved_east + moved_north * moved_north)
  (along, across) =
    (east * moved_east + north * moved_north, east * moved_north - north * moved_east)
  dot_product_is_at_most(along, across, first, second, reach_m * whole, meters)
  mul_monotonic(along, reach_m * whole * meters, whole)
  mul_monotonic(second, meters * meters, whole * whole)
  mul_monotonic((reach_m + meters) * (reach_m + meters), squared_reach, whole * whole)
}
