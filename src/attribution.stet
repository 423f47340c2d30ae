// Which of the recorded flights a complaint is about.
import ./complaint { Complaint, Disturbance, widest_leeway_s }
import ./effort { Effort }
import ./matching { Departure, Match, squared_miss, was_near }
import ./state { State }
import ./track { Fix }

// Whether this fix of this flight's stored track was near the resident, and no stored fix was
// nearer.
pub spec fn is_nearest(
  state: State,
  disturbance: Disturbance,
  flight_id: Str,
  closest: Fix,
) -> Bool {
  opaque
  state.tracks.row(flight_id) is some(own)
    and own.has(closest)
    and was_near(disturbance, closest)
    and every id: Text {
      if state.flights.row(id) is not none and state.tracks.row(id) is some(fixes) {
        every fix in fixes {
          if was_near(disturbance, fix) {
            squared_miss(disturbance, closest) <= squared_miss(disturbance, fix)
          }
        }
      }
    }
}

pub spec fn none_was_near(state: State, disturbance: Disturbance) -> Bool {
  opaque
  every id: Text {
    if state.flights.row(id) is not none and state.tracks.row(id) is some(fixes) {
      every fix in fixes { not was_near(disturbance, fix) }
    }
  }
}

fn nearest_flight(state: State, disturbance: Disturbance, edit effort: Effort) -> Match? {
  claim if state.rests_on_tracks() {
    if result is some(found) {
      is_nearest(state, disturbance, found.flight_id, found.fix)
    } else {
      none_was_near(state, disturbance)
    }
  }

  reach = matching.reach_of(disturbance)
  departures = state.departures(disturbance.at - reach, disturbance.at + reach)
  effort.count_tracks(departures)
  prove every id: Text {
    if state.rests_on_tracks()
        and state.flights.row(id) is not none
        and state.tracks.row(id) is some(fixes)
        and any fix in fixes { was_near(disturbance, fix) } {
      any departure in departures { departure.flight_id == id and departure.fixes == fixes }
    }
  } by {
    if state.tracks.row(id) is some(fixes) { track.is_in_order(fixes, fixes.size) }
  }

  matching.best_match(disturbance, departures)
}

// What a complaint's settlements come to now. Only the latest counts.
pub type Standing = never_settled | on_no_flight | on_flight(Str) | on_withdrawn_flight

pub fn standing_of(state: State, complaint: Complaint) -> Standing {
  latest = complaint.settlements.last() else return :never_settled
  flight_id = latest.flight_id else return :on_no_flight
  if state.flights.has(flight_id) { :on_flight(flight_id) } else { :on_withdrawn_flight }
}

// Whether an officer's word decides the flight. If it doesn't, the tracks do.
pub table is_binding(standing: Standing) -> Bool {
  :on_no_flight or :on_flight(_)         => true
  :never_settled or :on_withdrawn_flight => false
}

// Whether it's settled on a recorded flight that isn't a candidate, which no correction may cause.
pub fn has_left_settled_flight(state: State, complaint: Complaint) -> Bool {
  standing_of(state, complaint) is :on_flight(flight_id)
    and not state.has_candidate(flight_id, complaint.disturbance)
}

// Whether this is the flight that the latest settlement names, at its closest fix.
pub spec fn is_as_settled(
  state: State,
  complaint: Complaint,
  flight_id: Str,
  closest: Fix,
) -> Bool {
  opaque
  complaint.settlements.last()?.flight_id is some(named)
    and named == flight_id
    and state.tracks.row(flight_id) is some(fixes)
    and matching.is_closest(complaint.disturbance, fixes, closest)
}

pub fn flight_for(state: State, complaint: Complaint, edit effort: Effort) -> Match? {
  match standing_of(state, complaint) {
    :never_settled | :on_withdrawn_flight =>
      nearest_flight(state, complaint.disturbance, edit effort)
    :on_no_flight => none
    :on_flight(flight_id) => state.candidate(flight_id, complaint.disturbance)
      else panic("a settled flight is a candidate, and no correction is allowed to undo that")
  }
}

// The flights that were in the air within 30 minutes of the reported time, however far away.
pub fn possible_candidates(state: State, disturbance: Disturbance) -> List<Departure> {
  reach = matching.candidate_window
  state.departures(disturbance.at - reach, disturbance.at + reach)
}

// Whether an officer has reason to doubt the complaint's settlement, or its automatic match.
pub fn needs_review(state: State, complaint: Complaint, edit effort: Effort) -> Bool {
  claim if complaint.has_moved and complaint.settlements.size < 20 { result }

  if complaint.has_moved and complaint.can_be_settled() { return true }
  match standing_of(state, complaint) {
    :never_settled => is_match_doubtful(state, complaint.disturbance, edit effort)
    :on_no_flight | :on_flight(_) => false
    :on_withdrawn_flight => true
  }
}

fn is_match_doubtful(state: State, disturbance: Disturbance, edit effort: Effort) -> Bool {
  departures = possible_candidates(state, disturbance)

  // Searching them twice takes about as long as reading them.
  for _ in 0..2 { effort.count_tracks(departures) }
  found = matching.best_match(disturbance, departures)
    else return departures.any(flight => flight.as_candidate(disturbance) is not none)
  widest = Disturbance { ..disturbance, give_or_take_s: widest_leeway_s }
  not state.has_findings(found.flight_id)
    and matching.best_match(widest, departures) is some(other)
    and state.has_findings(other.flight_id)
}
