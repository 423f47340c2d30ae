// What a resident or an officer is shown of a complaint.
import json { Json }
import /src/attribution { is_nearest, none_was_near }
import /src/complaint { Complaint }
import /src/grid { Point }
import /src/state { State }
import /src/track { Fix }
import ./outcome { Outcome }

pub data MatchView is Json { id: Text, callsign: Text, closest_fix: Fix }

pub data ComplaintView {
  id: Text,
  resident_id: Text,
  at: Moment,
  give_or_take_s: Int,
  place: Point,
  description: Text,
  filed_at: Moment,
  flight: MatchView?,
  outcome: Outcome,
}

pub ComplaintView is Json { writes_null = true }

// The match isn't stored, so it can't go stale when a track is supplied or withdrawn.
pub fn view(
  state: State,
  now: Moment,
  id: Str,
  resident_id: Str,
  complaint: Complaint,
) -> ComplaintView {
  claim if state.rests_on_tracks() {
    if result.flight is some(shown) {
      is_nearest(state, complaint.disturbance, shown.id, shown.closest_fix)
    } else {
      none_was_near(state, complaint.disturbance)
    }
  }

  claim result.outcome.is_for(state, result.flight?.id, now)

  Complaint { disturbance, description, filed_at, .. } = complaint
  matched = attribution.nearest_flight(state, disturbance)
  flight = matched.map(found => MatchView {
    id: found.flight_id,
    callsign: found.callsign,
    closest_fix: found.fix,
  })

  ComplaintView {
    id,
    resident_id,
    at: disturbance.at,
    give_or_take_s: disturbance.give_or_take_s,
    place: disturbance.place,
    description,
    filed_at,
    flight,
    outcome: outcome.for_flight(state, matched?.flight_id, now),
  }
}
