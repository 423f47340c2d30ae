// What a resident is told about their complaint's flight. It leaves out the airline's and air
// traffic's statements, and who took each step.
import json { Json }
import /src/case { Case, Penalty }
import /src/deviation { Kind }
import /src/state { State }

pub data Outcome {
  status: Text,
  upheld: List<Kind> = [],
  reasons: Text? = none,
  penalty: Penalty? = none,
}

pub Outcome is Json { writes_null = true }

// The word that a resident should read. It's worked out from the steps that were taken, and not by
// `Case.stage`, so that a slip there can't change both.
spec fn status_of(opened: Case, now: Moment) -> Str {
  match (opened.reply, opened.confirmation, opened.ruling) {
    (_, _, some(ruled)) => if ruled.upheld.size > 0 { "upheld" } else { "dismissed" }
    (_, some(_), none) => if opened.unexcused.size > 0 { "awaiting_ruling" } else { "excused" }
    (none, none, none) if now < opened.opened.at + 336h => "awaiting_reply"
    (_, none, none) => "awaiting_confirmation"
  }
}

spec fn Outcome.shows_no_ruling(self) -> Bool {
  @upheld.is_empty() and @reasons is none and @penalty is none
}

spec fn Outcome.reports(self, opened: Case, now: Moment) -> Bool {
  opaque
  @status == status_of(opened, now)
    and if opened.ruling is some(ruled) {
      @penalty == ruled.penalty
        and @reasons is some(reasons)
        and reasons == ruled.reasons
        and every kind: Kind {
          @upheld.has(kind) == any portion in ruled.upheld { portion.kind == kind }
        }
    } else {
      @shows_no_ruling()
    }
}

spec fn Outcome.shows_no_case(self, state: State, flight_id: Str) -> Bool {
  flight = state.flights.row(flight_id) else return false
  @shows_no_ruling()
    and @status == if flight.findings.size > 0 { "apparent_breach" } else { "no_deviation_found" }
}

pub spec fn Outcome.is_for(self, state: State, flight_id: Str?, now: Moment) -> Bool {
  opaque
  id = flight_id else return @status == "no_matching_flight" and @shows_no_ruling()
  if state.cases.row(id) is some(opened) {
    @reports(opened, now)
  } else {
    @shows_no_case(state, id)
  }
}

pub fn for_flight(state: State, flight_id: Str?, now: Moment) -> Outcome {
  claim result.is_for(state, flight_id, now)

  id = flight_id else return Outcome { status: "no_matching_flight" }
  state.cases.read(id, opened => for_case(opened, now)) else without_case(state, id)
}

fn for_case(opened: Case, now: Moment) -> Outcome {
  claim result.reports(opened, now)

  // Nobody is told of a breach or a penalty unless the panel upheld something.
  claim if result.status == "upheld" or result.penalty is not none or not result.upheld.is_empty() {
    opened.ruling is some(ruled) and not ruled.upheld.is_empty()
  }

  status = opened.stage(now).name
  ruling = opened.ruling else return Outcome { status }
  upheld = Kind.all.filter(kind => ruling.upheld.any(portion => portion.kind == kind))
  Outcome { status, upheld, reasons: ruling.reasons, penalty: ruling.penalty }
}

fn without_case(state: State, flight_id: Str) -> Outcome {
  claim result.shows_no_case(state, flight_id)

  status = if state.has_findings(flight_id) { "apparent_breach" } else { "no_deviation_found" }
  Outcome { status }
}
