// Officers supply departures' tracks, and each is tested against its corridor as it arrives.
import error
import json { Json }
import server/http { Created, Reply, Request, Response, SignedIn }
import server/verbs { Verbs }
import /src/access
import /src/findings { Finding }
import /src/flight { Callsign, Flight }
import /src/role { AirlineCode }
import /src/state { database }
import /src/track { Fix, Gap, Track }
import ./paging { Page, Wanted }
import ./times { is_sendable }

pub fn add_routes(edit router: http.Router<Text>) {
  router.read("GET /flights", list)
  router.read("GET /flights/:id", show)
  router.read("GET /flights/:id/track", show_track)
  router.write("DELETE /flights/:id", withdraw)

  // This has room for a fix at every second of the longest track.
  router.with(http.Options { max_body: 1 << 20 }, group => {
    // allow(mass-assignment): the officer supplies the whole of each fix.
    group.write("POST /flights", create)
  })
}

data FlightView is Json {
  id: Text,
  callsign: Text,
  airline: Text,
  corridor_id: Text,
  first_seen: Moment,
  last_seen: Moment,
  findings: List<Finding>,
  gaps: List<Gap>,
}

fn view(id: Str, flight: Flight) -> FlightView {
  Flight { callsign, airline, corridor_id, first_seen, last_seen, findings, gaps } = flight
  FlightView { id, callsign, airline, corridor_id, first_seen, last_seen, findings, gaps }
}

data Filter is http.Query { deviated: Bool? }

fn list(
  caller: SignedIn<Text>,
  request: Request,
  wanted: Wanted,
  filter: Filter,
) -> Page<FlightView> {
  database.read(request, state => {
    access.viewer_for(state, caller).permit(:list_flights)
    page = if filter.deviated is some(deviated) {
      rows = state.flights.all_with_key(it => it.deviated, if deviated { 1 } else { 0 })
      rows.reversed().page(wanted.from, wanted.limit, (id, flight) => view(id, flight))
    } else {
      state.flights.all()
        .reversed()
        .page(wanted.from, wanted.limit, (id, flight) => view(id, flight))
    }

    paging.reply(page)
  })
}

fn show(caller: SignedIn<Text>, request: Request, id: Str) -> FlightView {
  database.read(request, state => view(id, access.viewer_for(state, caller).flight(state, id)))
}

data TrackView is Json { track: List<Fix> }

fn show_track(caller: SignedIn<Text>, request: Request, id: Str) -> TrackView {
  database.read(request, state => {
    _ = access.viewer_for(state, caller).flight(state, id)
    TrackView { track: state.track_of(id) }
  })
}

data NewFlight is Json { callsign: Callsign, airline: AirlineCode, corridor_id: Text, track: Track }
  where track.all(fix => is_sendable(fix.at)), "must be in the years 0 to 9999"

fn create(caller: SignedIn<Text>, request: Request, new: NewFlight) -> Response {
  database.write(request, caller, (state, tx) => {
    access.writer_for(state, tx).permit(:keep_records)
    route =
      error.check_field("corridor_id", state.corridors.get(new.corridor_id), "isn't a corridor")
    flight = Flight {
      callsign: new.callsign,
      airline: new.airline,
      corridor_id: new.corridor_id,
      first_seen: new.track[0].at,
      last_seen: new.track[new.track.size - 1].at,
      findings: findings.assess(route, new.track),
      gaps: track.gaps(new.track),
    }

    times.refuse_if_future(flight.last_seen, tx.now)
    if not state.copies_of(flight).is_empty() or not state.twins_of(new.track).is_empty() {
      fail error.conflict("that departure is already recorded", code: "duplicate_flight")
    }

    id = tx.new_id()
    state.flights.insert(id, flight)
    state.tracks.insert(id, new.track)
    Created(view(id, flight)).respond()
  })
}

fn withdraw(caller: SignedIn<Text>, request: Request, id: Str) -> Response {
  database.write(request, caller, (state, tx) => {
    viewer = access.writer_for(state, tx)
    viewer.permit(:keep_records)
    _ = viewer.flight(state, id)
    if state.cases.has(id) {
      fail error.conflict("that flight has a case", code: "has_case")
    }

    state.flights.remove(id)
    state.tracks.remove(id)
    http.empty(204)
  })
}
