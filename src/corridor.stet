// An agreed departure route.
import json { Json }
import ./grid { Height, Point, Segment }

pub type Name = Text where it.size <= 100 and not it.is_blank(), "must be 1 to 100 bytes"

// A gate across the route, which flights have to cross at or above a height.
pub data Checkpoint { name: Name, left: Point, right: Point, min_height_ft: Height }
  where left != right, "must have two different ends"

pub Checkpoint is Json

pub type Checkpoints = List<Checkpoint> where it.size <= 20
pub type HalfWidth = Int where 1 <= it <= 100_000

pub type CenterLine = List<Point>
  where 2 <= it.size <= 100 and every i in 1..it.size { it[i - 1] != it[i] },
    "must have 2 to 100 points, each different from the one before"

pub data Corridor {
  name: Name,
  center_line: CenterLine,
  half_width_m: HalfWidth,
  release_height_ft: Height? = none,  // A flight that has reached this may leave the corridor.
  checkpoints: Checkpoints = [],
}

pub Corridor is Json

// Leg n ends at the center line's point n.
fn Corridor.leg(self, number: Int) -> Segment {
  Segment { start: @center_line[number - 1], end: @center_line[number] }
}

// Whether the center line, up to its point number `last`, comes within reach of the point.
spec fn Corridor.comes_within(self, last: Int, point: Point, squared_reach: Int) -> Bool {
  any i in 1..min(last + 1, @center_line.size) {
    Segment { start: @center_line[i - 1], end: @center_line[i] }.comes_within(point, squared_reach)
  }
}

fn Corridor.is_near_legs(self, last_leg: Int, point: Point, squared_reach: Int) -> Bool {
  require last_leg < @center_line.size
  claim result == @comes_within(last_leg, point, squared_reach)

  any number in 1..last_leg + 1 { @leg(number).is_near(point, squared_reach) }
}

// The corridor is everything within its half width of the center line, including the edge.
pub spec fn Corridor.is_inside(self, point: Point) -> Bool {
  opaque
  @comes_within(@center_line.size - 1, point, @half_width_m * @half_width_m)
}

pub fn Corridor.contains(self, point: Point) -> Bool {
  claim result == @is_inside(point)

  @is_near_legs(@center_line.size - 1, point, @half_width_m * @half_width_m)
}

// A route may turn back past the runway, so being beyond the last leg isn't enough. The end also
// has to be the nearest part of the route.
fn Corridor.ends_before(self, point: Point) -> Bool {
  last = @center_line.size - 1
  @leg(last).ends_before(point)
    and not @is_near_legs(last - 1, point, grid.squared_distance(@center_line[last], point))
}

// Past the end, and nearer to it than to any earlier leg.
pub spec fn Corridor.is_beyond(self, point: Point) -> Bool {
  opaque
  (turn, end) = (@center_line[@center_line.size - 2], @center_line[@center_line.size - 1])
  (east, north) = (point.east - end.east, point.north - end.north)
  is_past = east * (end.east - turn.east) + north * (end.north - turn.north) > 0
  is_past and not @comes_within(@center_line.size - 2, point, east * east + north * north)
}

pub spec fn Corridor.is_clear_of(self, point: Point, height_ft: Height) -> Bool {
  opaque
  (@release_height_ft is some(release) and height_ft >= release) or @is_beyond(point)
}

// Whether a flight that's seen here is free of the corridor from then on.
pub fn Corridor.releases(self, point: Point, height_ft: Height) -> Bool {
  claim result == @is_clear_of(point, height_ft)

  (@release_height_ft is some(release) and height_ft >= release) or @ends_before(point)
}

// In a straight line to the center line's last point, rounded down.
pub spec fn Corridor.meters_to_end(self, point: Point) -> Int {
  grid.squared_distance(point, @center_line[@center_line.size - 1]).isqrt()
}

// No path between these points that touches the corridor's end, at any part of its width, is
// shorter.
pub fn Corridor.least_distance_via_end(self, from: Point, to: Point) -> Int {
  claim result == @meters_to_end(from) + @meters_to_end(to) - 2 * @half_width_m

  end = @center_line[@center_line.size - 1]
  [from, to].sum(point => grid.squared_distance(point, end).isqrt() - @half_width_m)
}

// So a flight that could have flown to the end and on during a gap is given the benefit of it.
pub proof fn no_path_via_end_is_shorter(
  route: Corridor,
  from: Point,
  via: Point,
  to: Point,
  out_m: Int,
  on_m: Int,
) {
  require grid.are_within(via, route.center_line[route.center_line.size - 1], route.half_width_m)
  require grid.are_within(from, via, out_m), grid.are_within(to, via, on_m)
  claim route.least_distance_via_end(from, to) <= out_m + on_m

  end = route.center_line[route.center_line.size - 1]
  grid.no_detour_is_shorter(from, via, end, out_m, route.half_width_m)

  // The way on from the end is bounded in the same way.
  grid.no_detour_is_shorter(to, via, end, on_m, route.half_width_m)
}

spec fn Corridor.takes_at_least(self, point: Point, least_m: Int) -> Bool {
  every via: Point {
    every meters: Int {
      if @is_beyond(via) and grid.are_within(point, via, meters) { least_m <= meters }
    }
  }
}

// The distance isn't made too short by leaving out a leg. For a point within reach of any earlier
// leg, it's at least half the way to the end, less that reach and a meter for rounding.
spec fn Corridor.counts_earlier_legs(self, point: Point, least_m: Int) -> Bool {
  every reach_m: Int {
    if reach_m >= 0 and @comes_within(@center_line.size - 2, point, reach_m * reach_m) {
      @meters_to_end(point) <= 2 * (least_m + reach_m + 1)
    }
  }
}

// Nor is it less than the way to being level with the end, along the last leg, but for rounding.
spec fn Corridor.counts_last_leg(self, point: Point, least_m: Int) -> Bool {
  (turn, end) = (@center_line[@center_line.size - 2], @center_line[@center_line.size - 1])
  (east, north) = (end.east - point.east, end.north - point.north)
  every leg_m: Int {
    if grid.are_within(turn, end, leg_m) {
      east * (end.east - turn.east) + north * (end.north - turn.north) < (least_m + 1) * leg_m
    }
  }
}

// A flight can't get from here to beyond the end, however wide of it, in fewer meters than this.
pub fn Corridor.least_meters_to_pass_end(self, point: Point) -> Int {
  claim @takes_at_least(point, result)
  claim @counts_earlier_legs(point, result) and @counts_last_leg(point, result)

  var least = @meters_to_draw_level(point)
  for number in 1..@center_line.size - 1 { least = max(least, @meters_to_leave_leg(number, point)) }

  least
}

fn Corridor.meters_to_draw_level(self, point: Point) -> Int {
  claim @takes_at_least(point, result)
  claim @counts_last_leg(point, result)

  last_leg = @leg(@center_line.size - 1)
  prove every via: Point {
    every meters: Int {
      if @is_beyond(via) and grid.are_within(point, via, meters) {
        last_leg.meters_short_of_end(point) <= meters
      }
    }
  } by {
    if @is_beyond(via) and grid.are_within(point, via, meters) {
      grid.no_path_past_end_is_shorter(last_leg, point, via, meters)
    }
  }

  last_leg.meters_short_of_end(point)
}

// The end has to become nearer than this earlier leg, and each meter flown gains at most two.
fn Corridor.meters_to_leave_leg(self, number: Int, point: Point) -> Int {
  require 1 <= number < @center_line.size - 1
  claim @takes_at_least(point, result)

  end = @center_line[@center_line.size - 1]
  (to_end, to_leg) = (grid.squared_distance(point, end).isqrt(), @leg(number).meters_from(point))
  prove every via: Point {
    every meters: Int {
      if @is_beyond(via) and grid.are_within(point, via, meters) { to_end <= to_leg + 2 * meters }
    }
  } by {
    if @is_beyond(via) and grid.are_within(point, via, meters) {
      grid.no_path_nearer_end_is_shorter(@leg(number), end, point, via, to_leg, meters)
    }
  }

  (to_end - to_leg) / 2
}
