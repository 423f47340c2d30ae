// Decides which flight a complaint is about.
import ./complaint { Disturbance }
import ./grid
import ./track { Fix }

pub const window = 2m
const earshot_m = 5000

// Departures follow each other along one line, so distance alone can't tell them apart. Each
// second between a fix and the reported time counts as this much distance.
const meters_per_second_off = 25

pub data Candidate { flight_id: Text, callsign: Text, fixes: List<Fix> }
pub data Match { flight_id: Text, callsign: Text, fix: Fix }

spec fn was_near(disturbance: Disturbance, fix: Fix) -> Bool {
  fix.at - disturbance.at <= 120s
    and disturbance.at - fix.at <= 120s
    and grid.squared_distance(fix.point(), disturbance.place) <= 25_000_000
}

// Only fixes count, so a flight is never matched by where it may have been during a gap. A tie goes
// by callsign, so the order in which tracks were supplied makes no difference.
pub fn best_match(disturbance: Disturbance, candidates: [Candidate]) -> Match? {
  claim if result is some(found) {
    was_near(disturbance, found.fix) and any flight in candidates {
      flight.flight_id == found.flight_id and flight.fixes.has(found.fix)
    }
  }

  claim if result is none {
    every flight in candidates {
      every fix in flight.fixes { not was_near(disturbance, fix) }
    }
  }

  candidates
    .filter_map(flight => flight.closest_approach(disturbance))
    .min_by(found => (remoteness(disturbance, found.fix), found.callsign[..], found.fix.at))
}

fn Candidate.closest_approach(self, disturbance: Disturbance) -> Match? {
  claim if result is some(found) {
    found.flight_id == @flight_id and @fixes.has(found.fix) and was_near(disturbance, found.fix)
  } else {
    every fix in @fixes { not was_near(disturbance, fix) }
  }

  heard = @fixes.filter(fix => is_in_earshot(disturbance, fix))
  closest = try heard.min_by(fix => remoteness(disturbance, fix))
  Match { flight_id: @flight_id, callsign: @callsign, fix: closest }
}

fn time_off(disturbance: Disturbance, fix: Fix) -> Duration {
  max(fix.at - disturbance.at, disturbance.at - fix.at)
}

fn is_in_earshot(disturbance: Disturbance, fix: Fix) -> Bool {
  time_off(disturbance, fix) <= window
    and grid.squared_distance(fix.point(), disturbance.place) <= earshot_m * earshot_m
}

// The square of the distance over the ground, in height and in time together.
fn remoteness(disturbance: Disturbance, fix: Fix) -> i128 {
  height_m = fix.height_ft * 3048 / 10_000
  time_m = i128(time_off(disturbance, fix).ms()) * meters_per_second_off / 1000
  time_m * time_m + grid.squared_distance(fix.point(), disturbance.place) + height_m * height_m
}
