// Which of the recorded flights a complaint is about.
import ./complaint { Disturbance }
import ./matching { Match, squared_miss, was_near }
import ./state { State }
import ./track { Fix }

// Whether this fix of this flight's stored track was near the resident, and no stored fix was
// nearer.
pub spec fn is_nearest(
  state: State,
  disturbance: Disturbance,
  flight_id: Str,
  closest: Fix,
) -> Bool {
  opaque
  state.tracks.row(flight_id) is some(own)
    and own.has(closest)
    and was_near(disturbance, closest)
    and every id: Text {
      if state.flights.row(id) is not none and state.tracks.row(id) is some(fixes) {
        every fix in fixes {
          if was_near(disturbance, fix) {
            squared_miss(disturbance, closest) <= squared_miss(disturbance, fix)
          }
        }
      }
    }
}

pub spec fn none_was_near(state: State, disturbance: Disturbance) -> Bool {
  opaque
  every id: Text {
    if state.flights.row(id) is not none and state.tracks.row(id) is some(fixes) {
      every fix in fixes { not was_near(disturbance, fix) }
    }
  }
}

pub fn nearest_flight(state: State, disturbance: Disturbance) -> Match? {
  claim if state.rests_on_tracks() {
    if result is some(found) {
      is_nearest(state, disturbance, found.flight_id, found.fix)
    } else {
      none_was_near(state, disturbance)
    }
  }

  reach = matching.reach_of(disturbance)
  departures = state.departures(disturbance.at - reach, disturbance.at + reach)
  prove every id: Text {
    if state.rests_on_tracks()
        and state.flights.row(id) is not none
        and state.tracks.row(id) is some(fixes)
        and any fix in fixes { was_near(disturbance, fix) } {
      any departure in departures { departure.flight_id == id and departure.fixes == fixes }
    }
  } by {
    if state.tracks.row(id) is some(fixes) { track.is_in_order(fixes, fixes.size) }
  }

  matching.best_match(disturbance, departures)
}
