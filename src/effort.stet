// How much more matching one page of complaints may do. A read can't ask the time, so this counts
// fixes, each of which takes about 10 ns to read or to search.
import ./matching { Departure }

const page_budget = 20_000_000  // This leaves room for a machine that's five times as slow.
const complaint_cost = 500      // To read a complaint and look up its flights, even if it has none.
const track_cost = 100          // To fetch a track from disk, however short.

pub type Effort { left: Int }

pub fn Effort.new(budget: Int = page_budget) -> Effort { Effort { left: budget } }

pub fn Effort.is_spent(self) -> Bool { @left <= 0 }

pub fn Effort.count_complaint(edit self) { @left -= complaint_cost }

pub fn Effort.count_fixes(edit self, count: Int) { @left -= count }

pub fn Effort.count_tracks(edit self, departures: [Departure]) {
  @left -= departures.sum(flight => track_cost + flight.fixes.size)
}
