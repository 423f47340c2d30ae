// A departure, and what its track showed. The track itself is large, so it's stored apart.
import ./deviation { Deviation }
import ./findings { Finding }
import ./role { AirlineCode }
import ./track { Gap }

pub type Callsign = Text
  where 2 <= it.size <= 8 and role.is_code(it), "must be 2 to 8 capital letters or digits"

pub data Flight {
  callsign: Callsign,
  airline: AirlineCode,
  corridor_id: Text,
  first_seen: Moment,
  last_seen: Moment,
  findings: List<Finding>,
  gaps: List<Gap>,
}

pub fn Flight.deviations(self) -> List<Deviation> { @findings.map(finding => finding.deviation) }
