// Decides which flight a complaint is about.
import ./complaint { Disturbance, widest_leeway_s }
import ./grid
import ./track { Fix, Track }

const window = 2m                 // On either side of a complaint's span.
pub const candidate_window = 30m  // On either side of its reported time.
const earshot_m = 5000

// Departures follow each other along one line, so distance alone can't tell them apart. Each
// second between a fix and the complaint's span counts as this much distance.
const meters_per_second_off = 25

pub data Departure { flight_id: Text, callsign: Text, fixes: Track }
pub data Match { flight_id: Text, callsign: Text, fix: Fix }

// Whether the fix is within 5 km of the place, and within `reach` of the reported time.
pub spec fn was_within(disturbance: Disturbance, reach: Duration, fix: Fix) -> Bool {
  (east, north) = (fix.east - disturbance.place.east, fix.north - disturbance.place.north)
  fix.at - disturbance.at <= reach
    and disturbance.at - fix.at <= reach
    and east * east + north * north <= 25_000_000
}

pub spec fn was_near(disturbance: Disturbance, fix: Fix) -> Bool {
  was_within(disturbance, Duration.from_seconds(disturbance.give_or_take_s + 120), fix)
}

// How far off a fix is, as NOTES.md gives it: a foot is 0.3048 m, and a second is 25 m.
pub spec fn squared_miss(disturbance: Disturbance, fix: Fix) -> Int {
  (east, north) = (fix.east - disturbance.place.east, fix.north - disturbance.place.north)
  outside_ms = time_between(fix.at, disturbance.at).ms() - disturbance.give_or_take_s * 1000
  (up, late) = (fix.height_ft * 3048 / 10_000, if outside_ms > 0 { outside_ms / 40 } else { 0 })
  east * east + north * north + up * up + late * late
}

spec fn time_between(a: Moment, b: Moment) -> Duration {
  if a < b { b - a } else { a - b }
}

// How far from the reported time a fix may be, and still match.
pub fn reach_of(disturbance: Disturbance) -> Duration {
  Duration.from_seconds(disturbance.give_or_take_s) + window
}

pub const widest_reach = Duration.from_seconds(widest_leeway_s) + window

// Only fixes count, so a flight is never matched by where it may have been during a gap. A tie goes
// by callsign, so the order in which tracks were supplied makes no difference.
pub fn best_match(disturbance: Disturbance, departures: [Departure]) -> Match? {
  claim if result is some(found) {
    was_near(disturbance, found.fix) and any flight in departures {
      flight.flight_id == found.flight_id
        and flight.callsign == found.callsign
        and flight.fixes.has(found.fix)
    }
  }

  // No flight was nearer, or as near with an earlier callsign.
  claim if result is some(found) {
    every flight in departures {
      every fix in flight.fixes {
        if was_near(disturbance, fix) {
          squared_miss(disturbance, found.fix) < squared_miss(disturbance, fix)
            or (squared_miss(disturbance, found.fix) == squared_miss(disturbance, fix)
              and found.callsign <= flight.callsign)
        }
      }
    }
  }

  claim if result is none {
    every flight in departures {
      every fix in flight.fixes { not was_near(disturbance, fix) }
    }
  }

  departures
    .filter_map(flight => flight.as_match(disturbance))
    .min_by(found => found.rank(disturbance))
}

pub fn Departure.as_match(self, disturbance: Disturbance) -> Match? {
  @closest_approach(disturbance, reach_of(disturbance))
}

// How many of its fixes `as_match` looks through.
pub fn Departure.search_size(self, disturbance: Disturbance) -> Size {
  fixes_around(@fixes, disturbance.at, reach_of(disturbance)).size
}

// The flights that an officer may settle a complaint on, nearest first.
pub fn candidates(disturbance: Disturbance, departures: [Departure]) -> List<Match> {
  claim every found in result {
    any flight in departures {
      flight.flight_id == found.flight_id and is_closest(disturbance, flight.fixes, found.fix)
    }
  }

  claim every flight in departures {
    if any fix in flight.fixes { was_within(disturbance, 30m, fix) } {
      any found in result { found.flight_id == flight.flight_id }
    }
  }

  departures
    .filter_map(flight => flight.as_candidate(disturbance))
    .sorted_by(found => found.rank(disturbance))
}

pub spec fn came_within_reach(disturbance: Disturbance, fixes: [Fix]) -> Bool {
  opaque
  any fix in fixes { was_within(disturbance, 30m, fix) }
}

// Whether this is the track's nearest fix, of those within 5 km and 30 minutes.
pub spec fn is_closest(disturbance: Disturbance, fixes: [Fix], closest: Fix) -> Bool {
  opaque
  fixes.has(closest) and was_within(disturbance, 30m, closest) and every fix in fixes {
    if was_within(disturbance, 30m, fix) {
      squared_miss(disturbance, closest) <= squared_miss(disturbance, fix)
    }
  }
}

pub fn Departure.as_candidate(self, disturbance: Disturbance) -> Match? {
  claim if result is some(found) {
    found.flight_id == @flight_id and is_closest(disturbance, @fixes, found.fix)
  } else {
    every fix in @fixes { not was_within(disturbance, 30m, fix) }
  }

  @closest_approach(disturbance, candidate_window)
}

fn Match.rank(self, disturbance: Disturbance) -> (i128, Str, Moment) {
  (remoteness(disturbance, @fix), @callsign[..], @fix.at)
}

fn Departure.closest_approach(self, disturbance: Disturbance, reach: Duration) -> Match? {
  require 0s <= reach <= 30m
  claim if result is some(found) {
    found.flight_id == @flight_id
      and found.callsign == @callsign
      and @fixes.has(found.fix)
      and was_within(disturbance, reach, found.fix)
      and every fix in @fixes {
        if was_within(disturbance, reach, fix) {
          squared_miss(disturbance, found.fix) <= squared_miss(disturbance, fix)
        }
      }
  } else {
    every fix in @fixes { not was_within(disturbance, reach, fix) }
  }

  heard = fixes_around(@fixes, disturbance.at, reach)
    .filter(fix => is_in_earshot(disturbance, reach, fix))
  prove every fix in @fixes {
    if was_within(disturbance, reach, fix) { heard.has(fix) }
  }

  closest = try heard.min_by(fix => remoteness(disturbance, fix))
  Match { flight_id: @flight_id, callsign: @callsign, fix: closest }
}

// A list matches each complaint with each flight, so that mustn't cost more for a longer track.
fn fixes_around(fixes: Track, at: Moment, reach: Duration) -> [Fix] {
  require 0s <= reach <= 30m
  claim result.size <= 2 * reach.micros() / 1_000_000 + 1
  claim every fix in result { fixes.has(fix) }
  claim every fix in fixes {
    if at - reach <= fix.at <= at + reach { result.has(fix) }
  }

  proof track.is_in_order(fixes, fixes.size)
  first = fixes.partition_point(fix => fix.at < at - reach)
  end = fixes.partition_point(fix => fix.at <= at + reach)
  if first < end {
    proof track.is_a_second_apart(fixes, first, end - 1)
  }

  fixes[first..end]
}

fn time_off(disturbance: Disturbance, fix: Fix) -> Duration {
  max(fix.at - disturbance.at, disturbance.at - fix.at)
}

fn is_in_earshot(disturbance: Disturbance, reach: Duration, fix: Fix) -> Bool {
  time_off(disturbance, fix) <= reach
    and grid.squared_distance(fix.point(), disturbance.place) <= earshot_m * earshot_m
}

// The square of the distance over the ground, in height and in time together.
fn remoteness(disturbance: Disturbance, fix: Fix) -> i128 {
  claim result == squared_miss(disturbance, fix)

  height_m = fix.height_ft * 3048 / 10_000
  outside_ms = max(time_off(disturbance, fix).ms() - disturbance.give_or_take_s * 1000, 0)
  time_m = i128(outside_ms) * meters_per_second_off / 1000
  time_m * time_m + grid.squared_distance(fix.point(), disturbance.place) + height_m * height_m
}
