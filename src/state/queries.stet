// What the routes and the rules ask of the tables.
part of state

pub fn State.role_of(self, member_id: Str) -> Role { @roles.get(member_id) else :resident }

pub fn State.track_of(self, flight_id: Str) -> Track {
  @tracks.get(flight_id) else panic("each flight is saved with its track")
}

pub fn State.has_findings(self, flight_id: Str) -> Bool {
  @flights.read(flight_id, flight => not flight.findings.is_empty())
    else panic("a complaint only matches a recorded flight")
}

pub spec fn State.has_stored(self, departure: Departure) -> Bool {
  @flights.row(departure.flight_id) is some(flight)
    and flight.callsign == departure.callsign
    and @tracks.row(departure.flight_id) is some(fixes)
    and fixes == departure.fixes
}

pub spec fn State.was_in_the_air(self, flight_id: Str, from: Moment, to: Moment) -> Bool {
  @flights.row(flight_id) is some(flight)
    and flight.last_seen - flight.first_seen <= 1h
    and flight.first_seen <= to
    and from <= flight.last_seen
}

// Returns every flight that was in the air at some time in this range.
pub fn State.departures(self, from: Moment, to: Moment) -> List<Departure> {
  claim every departure in result { @has_stored(departure) }
  claim every id: Text {
    if @was_in_the_air(id, from, to) {
      any departure in result { departure.flight_id == id }
    }
  }

  var found = List<Departure>()
  rows = @flights.all_by(it => it.first_seen).from(from - longest_track).through(to)
  for row in rows {
    invariant every departure in found { @has_stored(departure) }
    invariant every wanted: Text {
      if @was_in_the_air(wanted, from, to) {
        (any departure in found { departure.flight_id == wanted }) or _rest.rows_left().has(wanted)
      }
    }

    id = row.key()
    flight = row.value()
    if flight.last_seen >= from {
      found.push(Departure { flight_id: id, callsign: flight.callsign, fixes: @track_of(id) })
    }
  }

  found
}

pub spec fn State.is_candidate(self, flight_id: Str, disturbance: Disturbance) -> Bool {
  opaque
  @flights.row(flight_id) is not none
    and @tracks.row(flight_id) is some(fixes)
    and matching.came_within_reach(disturbance, fixes)
}

// Returns the flight's closest fix, if it's recorded and is a candidate.
pub fn State.candidate(self, flight_id: Str, disturbance: Disturbance) -> Match? {
  claim (result is not none) == @is_candidate(flight_id, disturbance)
  claim if result is some(found) {
    found.flight_id == flight_id
      and @tracks.row(flight_id) is some(fixes)
      and matching.is_closest(disturbance, fixes, found.fix)
  }

  callsign = try @flights.read(flight_id, flight => copy flight.callsign)
  Departure { flight_id, callsign, fixes: @track_of(flight_id) }.as_candidate(disturbance)
}

pub fn State.has_candidate(self, flight_id: Str, disturbance: Disturbance) -> Bool {
  claim result == @is_candidate(flight_id, disturbance)

  @candidate(flight_id, disturbance) is not none
}

// Lists the recorded flights that are the same departure as this one. Their tracks needn't start
// together, or one that was trimmed and supplied again could bring a second penalty.
pub fn State.copies_of(self, flight: Flight) -> List<Text> {
  claim every id: Text {
    result.has(id)
      == (@flights.row(id) is some(other)
        and other.callsign == flight.callsign
        and flight.first_seen - 1h <= other.first_seen <= flight.first_seen + 1h)
  }

  @flights
    .all_by(it => it.departure)
    .from((flight.callsign, flight.first_seen - longest_track))
    .through((flight.callsign, flight.first_seen + longest_track))
    .keys()
}

pub spec fn State.was_seen_with(self, flight_id: Str, fixes: [Fix]) -> Bool {
  @tracks.row(flight_id) is some(own) and any fix in own { fixes.has(fix) }
}

// Lists the recorded flights that share a fix with this track. Two aircraft can't be in one place
// at one time, so those are the same departure too, whatever they're called.
pub fn State.twins_of(self, fixes: Track) -> List<Text> {
  claim every id: Text {
    result.has(id)
      == (@flights.row(id) is some(other)
        and fixes[0].at - 1h <= other.first_seen <= fixes[fixes.size - 1].at
        and @was_seen_with(id, fixes))
  }

  // None is missed for having begun too early or too late.
  claim every id: Text {
    if @rests_on_tracks() and @flights.row(id) is not none and @was_seen_with(id, fixes) {
      result.has(id)
    }
  } by {
    track.is_in_order(fixes, fixes.size)
    if @tracks.row(id) is some(own) { track.is_in_order(own, own.size) }
  }

  seen = Set.of(fixes)
  var found = List<Text>()
  ids = @first_seen_between(fixes[0].at - longest_track, fixes[fixes.size - 1].at)
  for done, id in ids {
    invariant every other: Text {
      found.has(other) == (ids[..done].has(other) and @was_seen_with(other, fixes))
    }

    if @track_of(id).any(fix => seen.has(fix)) { found.push(id) }
  }

  found
}

fn State.first_seen_between(self, from: Moment, to: Moment) -> List<Text> {
  claim every id: Text {
    result.has(id) == (@flights.row(id) is some(flight) and from <= flight.first_seen <= to)
  }

  @flights.all_by(it => it.first_seen).from(from).through(to).keys()
}

// When this stored complaint was filed, if its member had no role.
spec fn State.counts_from(self, id: Str) -> Moment? {
  stored = try @complaints.row(id)
  filed = try stored.read(private_rows.read_as(stored.owner))
  if filed.uses_allowance { filed.filed_at } else { none }
}

// Lists the complaints that count against the allowance, which members with no role share.
pub fn State.counted_complaints(self, now: Moment) -> List<Text> {
  claim every id: Text {
    result.has(id) == (@counts_from(id) is some(at) and at > now - 24h)
  }

  ids = @complaints.all_by(it => it.allowance).after(now - 24h).keys()

  // Without these two steps, the proof takes a long search.
  prove every id in ids {
    @complaints.row(id) is some(stored)
      and stored.read(private_rows.read_as(stored.owner)) is some(filed)
      and filed.uses_allowance
      and filed.filed_at > now - 24h
  }

  prove every id: Text {
    if @complaints.row(id) is some(stored)
        and stored.read(private_rows.read_as(stored.owner)) is some(filed)
        and filed.uses_allowance
        and filed.filed_at > now - 24h {
      ids.has(id)
    }
  }

  ids
}
