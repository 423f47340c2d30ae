// Residents file complaints, and read and correct their own. Officers may read and settle them all.
import error
import json { Json }
import server/http { Created, Reply, Request, Response, SignedIn }
import server/private_rows { Private }
import server/verbs { Verbs }
import /src/access
import /src/attribution
import /src/case { Signature }
import /src/complaint { Complaint, Description, Disturbance, LeewaySeconds, Note, Settlement }
import /src/grid { Point }
import /src/matching
import /src/state { database }
import /src/track { Fix }
import ./complaint_views { ComplaintView, view_one }
import ./outcome
import ./times { is_sendable }

pub fn add_routes(edit router: http.Router<Text>) {
  router.read("GET /complaints/:id", show)
  router.read("GET /complaints/:id/candidates", list_candidates)
  router.write("POST /complaints/:id/settlements", settle)

  // allow(mass-assignment): the resident supplies the whole place.
  router.write("POST /complaints", create)

  // allow(mass-assignment): the resident supplies the whole place.
  router.write("PATCH /complaints/:id", correct)
}

fn show(caller: SignedIn<Text>, request: Request, id: Str) -> ComplaintView {
  now = Clock.now()
  database.read(request, state => view_one(state, access.viewer_for(state, caller), now, id))
}

data CandidateView is Json { id: Text, callsign: Text, closest_fix: Fix, status: Text }
data Candidates is Json { items: List<CandidateView> }

fn list_candidates(caller: SignedIn<Text>, request: Request, id: Str) -> Candidates {
  now = Clock.now()
  database.read(request, state => {
    disturbance = access.viewer_for(state, caller).complaint_to_settle(state, id).disturbance
    departures = attribution.possible_candidates(state, disturbance)
    items = matching.candidates(disturbance, departures).map(found => CandidateView {
      id: found.flight_id,
      callsign: found.callsign,
      closest_fix: found.fix,
      status: outcome.for_flight(state, found.flight_id, now).status,
    })

    Candidates { items }
  })
}

type ReportedTime = Moment where is_sendable(it), "must be in the years 0 to 9999"

data NewComplaint is Json {
  at: ReportedTime,
  give_or_take_s: LeewaySeconds = 0,
  place: Point,
  description: Description = "",
}

fn create(caller: SignedIn<Text>, request: Request, new: NewComplaint) -> Response {
  database.write(request, caller, (state, tx) => {
    times.refuse_if_future(new.at, tx.now)
    viewer = access.writer_for(state, tx)
    id = tx.new_id()
    disturbance = Disturbance { at: new.at, place: new.place, give_or_take_s: new.give_or_take_s }
    complaint = Complaint {
      disturbance,
      description: new.description,
      filed_at: tx.now,
      uses_allowance: viewer.uses_allowance(),
    }

    state.complaints.insert(id, Private(tx.user_id, complaint))
    viewer.check_allowance(state, tx.now)
    Created(view_one(state, viewer, tx.now, id)).respond()
  })
}

// A field that's left out keeps its value.
data Correction {
  at: ReportedTime? = none,
  give_or_take_s: LeewaySeconds? = none,
  place: Point? = none,
  description: Description? = none,
}

Correction is Json { null_is_none = false }

fn Correction.applied_to(self, complaint: Complaint, now: Moment) -> Complaint {
  claim identical(result.settlements, complaint.settlements)

  was = complaint.disturbance
  disturbance = Disturbance {
    at: @at else was.at,
    place: @place else was.place,
    give_or_take_s: @give_or_take_s else was.give_or_take_s,
  }

  complaint.with_correction(disturbance, @description else complaint.description, now)
}

fn correct(
  caller: SignedIn<Text>,
  request: Request,
  id: Str,
  body: http.Later<Correction>,
) -> Response {
  database.write(request, caller, (state, tx) => {
    viewer = access.writer_for(state, tx)
    complaint = viewer.complaint_to_correct(state, id)
    correction = body.read()
    error.check(correction != Correction {}, "give at least one field to correct")
    if correction.at is some(at) { times.refuse_if_future(at, tx.now) }

    corrected = correction.applied_to(complaint, tx.now)
    if attribution.has_left_settled_flight(state, corrected) {
      fail error.conflict(
        "that's too far from the flight that an officer settled the complaint on",
        code: "not_near",
      )
    }

    state.complaints.put(id, Private(tx.user_id, corrected))
    http.json_of(200, view_one(state, viewer, tx.now, id))
  })
}

// Its `flight_id` has to be sent, and is null for none of our flights.
data NewSettlement is Json { flight_id: Text??, note: Note }

fn settle(
  caller: SignedIn<Text>,
  request: Request,
  id: Str,
  body: http.Later<NewSettlement>,
) -> Response {
  // A repeated request skips the write, and mustn't show a complaint that has since been removed.
  _ = database.read(
    request,
    state => access.viewer_for(state, caller).complaint_to_settle(state, id),
  )
  new = body.read()
  flight_id = error.check_field("flight_id", new.flight_id, "is needed, though it may be null")
  database.write(request, caller, (state, tx) => {
    viewer = access.writer_for(state, tx)
    earlier = viewer.complaint_to_settle(state, id)
    if not earlier.can_be_settled() {
      fail error.conflict("that complaint can't be settled again", code: "too_many_settlements")
    }

    if flight_id is some(named) and not state.has_candidate(named, earlier.disturbance) {
      fail error.conflict("that flight isn't one of the complaint's candidates", code: "not_near")
    }

    signed = Signature { member_id: tx.user_id, at: tx.now }
    complaint = earlier.with_settlement(Settlement { signed, flight_id, note: new.note })
    resident_id = error.found(state.complaints.get(id)).owner
    state.complaints.put(id, Private(resident_id, complaint))
    http.json_of(200, view_one(state, viewer, tx.now, id))
  })
}
