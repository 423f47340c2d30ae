// Why counting the last 24 hours at each filing is enough to limit every 24 hours.
part of state

// Each complaint that's newly counted is dated now, and was let in by a count of the last day's.
spec fn files_within_allowance(before: State, after: State, now: Moment, counted: [Text]) -> Bool {
  every id: Text {
    if after.counts_from(id) is some(at) and before.counts_from(id) != some(at) {
      at == now and counted.size <= 2000 and every other: Text {
        if after.counts_from(other) is some(filed) and filed > now - 24h { counted.has(other) }
      }
    }
  }
}

proof fn filing_floods_no_day(before: State, after: State, now: Moment, counted: [Text]) {
  claim if before.no_day_is_flooded() and files_within_allowance(before, after, now, counted) {
    after.no_day_is_flooded()
  }

  if before.no_day_is_flooded() and files_within_allowance(before, after, now, counted) {
    prove every start: Moment {
      every ids: List<Text> {
        if after.were_filed_in_day(ids, start) { ids.size <= 2000 }
      }
    } by {
      if after.were_filed_in_day(ids, start) {
        if every id in ids { after.counts_from(id) == before.counts_from(id) } {
          // None of them is new, so they were within the limit already.
          prove before.were_filed_in_day(ids, start)
        } else {
          // One of them was filed now, so the rest are under a day old, and were all counted.
          pigeonhole(ids, id => id, counted)
        }
      }
    }
  }
}
