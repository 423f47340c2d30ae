// What's proved of the whole store, from an empty one and through every change. None of it runs.
part of state

// Each flight's findings are true to its stored track, and each case is about its flight's
// findings.
pub spec fn State.rests_on_tracks(self) -> Bool {
  every id: Text {
    (if @flights.row(id) is some(flight) {
      @tracks.row(id) is some(fixes)
        and @corridors.row(flight.corridor_id) is some(route)
        and flight.is_true_to(route, fixes)
    })
      and if @cases.row(id) is some(case) {
        @flights.row(id) is some(flight) and rests_on_findings(case, flight)
      }
  }
}

spec fn rests_on_findings(case: Case, flight: Flight) -> Bool {
  case.airline == flight.airline
    and case.deviations == flight.findings.map(finding => finding.deviation)
}

pub proof fn new_state_rests_on_tracks() { claim State {}.rests_on_tracks() }

// No ruling holds an airline to a second inside a gap in its flight's stored track.
pub proof fn no_gap_is_upheld(state: State, id: Text, kind: Kind, at: Second) {
  require state.rests_on_tracks()
  claim if state.cases.row(id) is some(case)
      and case.ruling is some(ruled)
      and deviation.covers(ruled.upheld, kind, at) {
    state.tracks.row(id) is some(fixes) and every i in 1..fixes.size {
      if fixes[i - 1].at < at < fixes[i].at { fixes[i].at - fixes[i - 1].at <= 15s }
    }
  }
}

// Whether these are different stored complaints, filed with no role in the 24 hours from `start`.
spec fn State.were_filed_in_day(self, ids: [Text], start: Moment) -> Bool {
  ids.all_distinct(id => id)
    and every id in ids { @counts_from(id) is some(at) and at - 24h < start <= at }
}

// However many strangers sign up, at most 2,000 of their stored complaints were filed in any 24
// hours. That holds even if the clock is set back.
pub spec fn State.no_day_is_flooded(self) -> Bool {
  opaque
  every start: Moment {
    every ids: List<Text> {
      if @were_filed_in_day(ids, start) { ids.size <= 2000 }
    }
  }
}

pub proof fn new_state_is_not_flooded() { claim State {}.no_day_is_flooded() }
