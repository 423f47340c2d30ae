// The keys by which rows are found, besides their ids.
part of state

pub data FlightIndexes {
  departure: store.Index<(Text, Moment)>,
  deviated: store.Index<Int>,
  first_seen: store.Index<Moment>,
}

pub FlightIndexes is store.Indexes<Text, Flight> {
  fn add_keys(edit self, _id: Text, flight: Flight) {
    @departure.add((flight.callsign, flight.first_seen))
    @first_seen.add(flight.first_seen)
    @deviated.add(if flight.findings.is_empty() { 0 } else { 1 })
  }
}

pub data CaseIndexes { opened_at: store.Index<Moment> }

pub CaseIndexes is store.Indexes<Text, Case> {
  fn add_keys(edit self, _flight_id: Text, case: Case) { @opened_at.add(case.opened.at) }
}

pub data ComplaintIndexes {
  resident: store.Index<Text>,
  filing: store.Index<(Text, Moment)>,
  departure_hour: store.Index<Moment>,  // Each hour in which one of its candidates could begin.
  allowance: store.Index<Moment>,
}

pub ComplaintIndexes is store.Indexes<Text, Private<Complaint>> {
  fn add_keys(edit self, _id: Text, stored: Private<Complaint>) {
    // A candidate begins from 90 minutes before the reported time to 30 minutes after it.
    claim every first_seen: Moment {
      reported = stored.read_for_index(@departure_hour).disturbance.at
      if reported - 90m <= first_seen <= reported + 30m {
        @departure_hour.has(first_seen.round_down(1h))
      }
    }

    @resident.add(stored.owner)
    @filing.add((stored.owner, stored.read_for_index(@filing).filed_at))
    filed = stored.read_for_index(@allowance)
    if filed.uses_allowance { @allowance.add(filed.filed_at) }

    // With a loop here, a proof wouldn't know which rows a range of any of these indexes has.
    at = stored.read_for_index(@departure_hour).disturbance.at
    (last, middle, first) = flight_complaints.departure_hours(at)
    @departure_hour.add(last)
    @departure_hour.add(middle)
    @departure_hour.add(first)
  }
}
