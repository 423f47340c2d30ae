// A departure, and what its track showed. The track itself is large, so it's stored apart.
import ./corridor { Corridor }
import ./deviation { Deviation }
import ./findings { Finding }
import ./role { AirlineCode }
import ./track { Gap, Track }

pub type Callsign = Text
  where 2 <= it.size <= 8 and role.is_code(it), "must be 2 to 8 capital letters or digits"

pub data Flight {
  callsign: Callsign,
  airline: AirlineCode,
  corridor_id: Text,
  first_seen: Moment,
  last_seen: Moment,
  findings: List<Finding>,
  gaps: List<Gap>,
}

pub fn Flight.deviations(self) -> List<Deviation> { @findings.map(finding => finding.deviation) }

// Whether the span shares any time with the flight, from its first fix to its last.
pub fn Flight.overlaps(self, span: Deviation) -> Bool {
  claim result == any at: Moment {
    span.from <= at <= span.to and @first_seen <= at <= @last_seen
  }

  max(span.from, @first_seen) <= min(span.to, @last_seen)
}

// Whether all that's recorded of the flight's path comes from this track and this corridor.
pub fn Flight.agrees_with(self, route: Corridor, fixes: Track) -> Bool {
  @first_seen == fixes[0].at
    and @last_seen == fixes[fixes.size - 1].at
    and @gaps == track.gaps(fixes)
    and @findings == findings.assess(route, fixes)
}

// What follows from `agrees_with`, in terms that don't depend on the code.
pub spec fn Flight.is_true_to(self, route: Corridor, fixes: Track) -> Bool {
  @first_seen == fixes[0].at
    and @last_seen == fixes[fixes.size - 1].at
    and findings.are_true_to(route, fixes, @findings)
}
