// What a resident is told about their complaint's flight. It leaves out the airline's and air
// traffic's statements, and who took each step.
import json { Json }
import /src/case { Penalty }
import /src/deviation { Kind }
import /src/state { State }

pub data Outcome {
  status: Text,
  upheld: List<Kind> = [],
  reasons: Text? = none,
  penalty: Penalty? = none,
}

pub Outcome is Json { writes_null = true }

pub fn for_flight(state: State, flight_id: Str?, now: Moment) -> Outcome {
  id = flight_id else return Outcome { status: "no_matching_flight" }
  state.cases.read(id, opened => for_case(opened, now)) else without_case(state, id)
}

fn for_case(opened: case.Case, now: Moment) -> Outcome {
  status = opened.stage(now).name
  ruling = opened.ruling else return Outcome { status }
  upheld = Kind.all.filter(kind => ruling.upheld.any(portion => portion.kind == kind))
  Outcome { status, upheld, reasons: ruling.reasons, penalty: ruling.penalty }
}

fn without_case(state: State, flight_id: Str) -> Outcome {
  is_clear = state.flights.read(flight_id, flight => flight.findings.is_empty())
    else panic("a complaint only matches a recorded flight")
  Outcome { status: if is_clear { "no_deviation_found" } else { "apparent_breach" } }
}
