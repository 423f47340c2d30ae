// What a resident or an officer is shown of a complaint.
import error
import json { Json }
import /src/access { Viewer }
import /src/attribution { is_as_settled, is_binding, is_nearest, none_was_near, standing_of }
import /src/complaint { Complaint }
import /src/effort { Effort }
import /src/grid { Point }
import /src/matching
import /src/state { State }
import /src/track { Fix }
import ./outcome { Outcome }

pub data MatchView is Json { id: Text, callsign: Text, closest_fix: Fix }

pub type MatchedBy = track | officer

// Its `member_id` is left out unless an officer is reading.
pub data SettlementView { at: Moment, flight_id: Text?, note: Text, member_id: Text?? }

pub data ComplaintView {
  id: Text,
  resident_id: Text,
  at: Moment,
  give_or_take_s: Int,
  place: Point,
  description: Text,
  filed_at: Moment,
  corrected_at: Moment?,
  flight: MatchView?,
  matched_by: MatchedBy,
  settlements: List<SettlementView>,
  outcome: Outcome,
}

pub SettlementView is Json { writes_null = true }
pub ComplaintView is Json { writes_null = true }

// The match isn't stored, so it can't go stale when a track is supplied or withdrawn.
pub fn view(
  state: State,
  viewer: Viewer,
  now: Moment,
  id: Str,
  resident_id: Str,
  complaint: Complaint,
  edit effort: Effort,
) -> ComplaintView {
  claim (result.matched_by is :officer)
    == (complaint.settlements.last() is some(latest)
      and if latest.flight_id is some(named) { state.flights.row(named) is not none })
  claim if result.matched_by is :officer {
    if result.flight is some(shown) {
      is_as_settled(state, complaint, shown.id, shown.closest_fix)
    } else {
      complaint.settlements.last()?.flight_id is none
    }
  }

  claim if result.matched_by is :track and state.rests_on_tracks() {
    if result.flight is some(shown) {
      is_nearest(state, complaint.disturbance, shown.id, shown.closest_fix)
    } else {
      none_was_near(state, complaint.disturbance)
    }
  }

  // However it was chosen, nobody is shown a flight that wasn't near them.
  claim if result.flight is some(shown) {
    state.flights.row(shown.id) is not none
      and state.tracks.row(shown.id) is some(fixes)
      and fixes.has(shown.closest_fix)
      and matching.was_within(complaint.disturbance, 30m, shown.closest_fix)
  }

  claim result.outcome.is_for(state, result.flight?.id, now)
  claim every shown in result.settlements {
    (shown.member_id is not none) == viewer.sees_who_settled()
  }

  Complaint { disturbance, description, filed_at, corrected_at, .. } = complaint
  matched = attribution.flight_for(state, complaint, edit effort)
  flight = matched.map(found => MatchView {
    id: found.flight_id,
    callsign: found.callsign,
    closest_fix: found.fix,
  })

  settlements = complaint.settlements.map(settlement => SettlementView {
    at: settlement.signed.at,
    flight_id: settlement.flight_id,
    note: settlement.note,
    member_id: if viewer.sees_who_settled() {
      some(some(settlement.signed.member_id))
    } else {
      none
    },
  })

  ComplaintView {
    id,
    resident_id,
    at: disturbance.at,
    give_or_take_s: disturbance.give_or_take_s,
    place: disturbance.place,
    description,
    filed_at,
    corrected_at,
    flight,
    matched_by: if is_binding(standing_of(state, complaint)) { :officer } else { :track },
    settlements,
    outcome: outcome.for_flight(state, matched?.flight_id, now),
  }
}

// For a reply that isn't a list. Someone else's complaint gets 404, as if it didn't exist.
pub fn view_one(state: State, viewer: Viewer, now: Moment, id: Str) -> ComplaintView {
  claim if succeeds { result.id == id }

  stored = error.found(state.complaints.get(id))
  var effort = Effort()
  view(
    state,
    viewer,
    now,
    id,
    stored.owner,
    error.found(viewer.read_complaint(stored)),
    edit effort,
  )
}
