// Finds the complaints that are about one flight. A complaint's flight isn't stored, so this
// narrows them down in three steps, each dearer than the last:
// 1. An index gives those that could be about any flight that began in the same hour.
// 2. `is_in_reach` keeps those within 30 minutes of this flight's track.
// 3. `has` keeps those that are settled on it, or that match it better than any other flight.
import server/private_rows { Private }
import server/store
import ./attribution { standing_of }
import ./complaint { Complaint, Disturbance }
import ./effort { Effort }
import ./flight { Flight }
import ./matching { Departure, candidate_window }
import ./state { State }
import ./track { longest_track }

// Returns the index's keys for a complaint, which are the hours in which one of its candidates
// could begin. That's as late as `candidate_window` after it, or as early as that window and
// `longest_track` before it. Those are two hours apart, so they touch three, and the claim fails if
// either grows.
pub fn departure_hours(at: Moment) -> (Moment, Moment, Moment) {
  claim every first_seen: Moment {
    if at - candidate_window - longest_track <= first_seen <= at + candidate_window {
      [result.0, result.1, result.2].has(first_seen.round_down(1h))
    }
  }

  last = (at + candidate_window).round_down(1h)
  (last, last - 1h, last - 2h)
}

// What's read of one flight, once for a page of its complaints.
pub type FlightComplaints {
  departure: Departure,
  first_seen: Moment,
  last_seen: Moment,
  rivals: List<Departure>,  // Every flight that could match one of the same complaints, and itself.
}

pub fn FlightComplaints.new(state: State, flight_id: Str, flight: Flight) -> FlightComplaints {
  Flight { callsign, first_seen, last_seen, .. } = flight

  // A complaint can match two flights only if it's within reach of each.
  apart = matching.widest_reach * 2
  FlightComplaints {
    departure: Departure { flight_id, callsign, fixes: state.track_of(flight_id) },
    first_seen,
    last_seen,
    rivals: state.departures(first_seen - apart, last_seen + apart),
  }
}

// The latest filed comes first. These go by id, so a correction can't move one past a reader's
// cursor.
pub fn FlightComplaints.rows(
  self,
  state: State,
) -> store.Iter<Text, Private<Complaint>, store.InMemory, store.ByIndex<Text>> {
  state.complaints.all_with_key(it => it.departure_hour, @first_seen.round_down(1h)).reversed()
}

// This is quick, so those that fail it use none of a page's effort, and add no pages.
pub fn FlightComplaints.is_in_reach(self, complaint: Complaint) -> Bool {
  @first_seen - candidate_window <= complaint.disturbance.at <= @last_seen + candidate_window
}

// Whether `attribution.flight_for` would give this flight, without reading any track again.
pub fn FlightComplaints.has(self, state: State, complaint: Complaint, edit effort: Effort) -> Bool {
  match standing_of(state, complaint) {
    :never_settled | :on_withdrawn_flight => @is_best_match(complaint.disturbance, edit effort)
    :on_no_flight => false
    :on_flight(flight_id) => flight_id == @departure.flight_id
  }
}

fn FlightComplaints.is_best_match(self, disturbance: Disturbance, edit effort: Effort) -> Bool {
  effort.count_fixes(@departure.search_size(disturbance))
  if @departure.as_match(disturbance) is none { return false }

  effort.count_fixes(@rivals.sum(rival => rival.search_size(disturbance)))
  matching.best_match(disturbance, @rivals)?.flight_id == @departure.flight_id
}
