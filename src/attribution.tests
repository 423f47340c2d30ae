// Compares the choice of flight with a slow model, which looks at every fix of every flight.
import random
import ./complaint { Settlement }
import ./findings
import ./flight { Flight }
import ./flight_complaints { FlightComplaints }
import ./samples { eastbound, fix, point, second, signed }

data Flown { id: Text, callsign: Text, fixes: List<Fix>, has_strayed: Bool }
data Sighting { miss: Int, callsign: Text, at: Moment, id: Text, fix: Fix }

// Every fix within 5 km, and within `seconds` of the reported time, nearest first.
fn sightings(flights: [Flown], disturbance: Disturbance, seconds: Int) -> List<Sighting> {
  var found = List<Sighting>()
  for flight in flights {
    for seen in flight.fixes {
      (east, north) = (seen.east - disturbance.place.east, seen.north - disturbance.place.north)
      apart = (seen.at - disturbance.at).seconds().abs()
      if east * east + north * north > 5000 * 5000 or apart > seconds { continue }
      (up, late) = (seen.height_ft * 3048 / 10_000, 25 * max(apart - disturbance.give_or_take_s, 0))
      miss = east * east + north * north + up * up + late * late
      found.push(Sighting {
        miss,
        callsign: flight.callsign,
        at: seen.at,
        id: flight.id,
        fix: seen,
      })
    }
  }

  found.sorted_by(it => (it.miss, it.callsign[..], it.at))
}

fn model_match(flights: [Flown], disturbance: Disturbance) -> Sighting? {
  sightings(flights, disturbance, disturbance.give_or_take_s + 120).first()
}

fn model_candidates(flights: [Flown], disturbance: Disturbance) -> List<Sighting> {
  var found = List<Sighting>()
  for seen in sightings(flights, disturbance, 1800) {
    if not found.any(other => other.id == seen.id) { found.push(seen) }
  }

  found
}

fn model_doubts(flights: [Flown], disturbance: Disturbance) -> Bool {
  strayed = flights.filter(flight => flight.has_strayed).map(flight => copy flight.id)
  matched = model_match(flights, disturbance)
    else return not model_candidates(flights, disturbance).is_empty()
  widest = model_match(flights, Disturbance { ..disturbance, give_or_take_s: 900 })
  not strayed.has(matched.id) and widest is some(other) and strayed.has(other.id)
}

// Times and places are round, so that ties and edges are common.
fn random_flight(edit rng: random.Rng, number: Int) -> Flown {
  var count = 60 * rng.below(100), fixes: List<Fix> = [fix(count, 0, 0, 0)]
  for _ in 0..rng.below(4) {
    count += 60 * (1 + rng.below(20))
    fixes.push(fix(count, 1000 * rng.below(9), 1000 * rng.below(4), 1000 * rng.below(2)))
  }

  Flown {
    id: "{number}",
    callsign: "AB{rng.below(9)}{number}",
    fixes,
    has_strayed: rng.below(2) == 0,
  }
}

fn recording(flights: [Flown]) -> State {
  var state = State {}
  for flown in flights {
    path = if flown.has_strayed { samples.straying() } else { samples.on_course() }
    state.tracks.put(flown.id, flown.fixes)
    state.flights.put(flown.id, Flight {
      callsign: flown.callsign,
      airline: "AB",
      corridor_id: "east",
      first_seen: flown.fixes[0].at,
      last_seen: flown.fixes[flown.fixes.size - 1].at,
      findings: findings.assess(eastbound(), path),
      gaps: [],
    })
  }

  state
}

fn random_disturbance(edit rng: random.Rng) -> Disturbance {
  Disturbance {
    at: second(60 * (rng.below(200) - 35) + rng.below(2)),
    place: point(1000 * rng.below(9), 1000 * rng.below(5)),
    give_or_take_s: [0, 0, 60, 300, 900][rng.below(5)],
  }
}

fn check_complaint(edit rng: random.Rng, flights: [Flown], state: State) {
  disturbance = random_disturbance(edit rng)
  near = model_candidates(flights, disturbance)
  offered = matching.candidates(disturbance, state.departures(second(0), second(10_000)))
  expect matching.candidates(disturbance, possible_candidates(state, disturbance)) == offered
  expect offered.map(it => (copy it.flight_id, it.fix)) == near.map(it => (copy it.id, it.fix))

  var choices: List<Text?> = [none, "withdrawn"], settlements = List<Settlement>()
  for candidate in near { choices.push(candidate.id) }
  for _ in 0..[0, 0, 1, 2][rng.below(4)] {
    flight_id = choices[rng.below(choices.size)]
    settlements.push(Settlement { signed: signed(), flight_id, note: "By radar." })
  }

  latest = settlements.last()
  is_withdrawn = latest?.flight_id == "withdrawn"
  is_automatic = latest is none or is_withdrawn
  expected: Sighting? = if is_automatic {
    model_match(flights, disturbance)
  } else {
    near.first_where(candidate => latest?.flight_id == candidate.id)
  }

  has_moved = latest is not none and rng.below(2) == 0
  complaint = Complaint {
    disturbance,
    description: "",
    filed_at: second(0),
    settlements,
    has_moved,
  }

  var effort = Effort()
  found = flight_for(state, complaint, edit effort)
  expect found?.flight_id == expected?.id and found?.fix == expected?.fix
  standing = standing_of(state, complaint)
  expect is_binding(standing) == not is_automatic
  expect (standing is :on_withdrawn_flight) == is_withdrawn
  expect needs_review(state, complaint, edit effort)
    == (has_moved or is_withdrawn or (is_automatic and model_doubts(flights, disturbance)))
  for (id, flight) in state.flights.all().to_list() {
    own = FlightComplaints(state, id, flight)
    expect own.has(state, complaint, edit effort) == (expected?.id == id)
    expect own.is_in_reach(complaint) or expected?.id != id
  }

  // A correction may not lose the flight that an officer chose.
  corrected = Complaint { ..complaint, disturbance: random_disturbance(edit rng) }
  is_lost = not is_automatic
    and expected is some(chosen)
    and not model_candidates(flights, corrected.disturbance).any(seen => seen.id == chosen.id)
  expect has_left_settled_flight(state, corrected) == is_lost
  expect not state.has_candidate("withdrawn", corrected.disturbance)
}

test "a complaint's flight, candidates, list and need of review agree with the model" (seed: u64) {
  var rng = random.new(seed)
  flights = List.filled_by(rng.below(8), number => random_flight(edit rng, number))
  state = recording(flights)
  for _ in 0..20 { check_complaint(edit rng, flights, state) }
}
