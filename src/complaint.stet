// What a resident tells the noise office, and which flight its officers say that it was.
import ./case { Signature }
import ./grid { Point }

pub const widest_leeway_s = 900
pub type LeewaySeconds = Int where 0 <= it <= widest_leeway_s

// Its span is `at`, plus or minus `give_or_take_s`.
pub data Disturbance { at: Moment, place: Point, give_or_take_s: LeewaySeconds = 0 }

pub type Description = Text where it.size <= 4000

pub type Note = Text where it.size <= 1000 and not it.is_blank(), "must be 1 to 1000 bytes"

// With no flight, it says that the disturbance was none of ours.
pub data Settlement { signed: Signature, flight_id: Text?, note: Note }

pub const most_settlements = 20
pub type Settlements = List<Settlement> where it.size <= most_settlements

pub data Complaint {
  disturbance: Disturbance,
  description: Description,
  filed_at: Moment,
  uses_allowance: Bool = false,   // Its member had no role then. Earlier releases didn't say.
  settlements: Settlements = [],  // Oldest first.
  corrected_at: Moment? = none,   // When its resident last corrected it.
  has_moved: Bool = false,        // Its disturbance changed after its latest settlement.
}

pub fn Complaint.can_be_settled(self) -> Bool { @settlements.size < most_settlements }

pub fn Complaint.with_correction(
  self,
  disturbance: Disturbance,
  description: Description,
  now: Moment,
) -> Complaint {
  has_moved = not @settlements.is_empty() and (@has_moved or disturbance != @disturbance)
  Complaint { ..self, disturbance, description, corrected_at: now, has_moved }
}

pub fn Complaint.with_settlement(self, settlement: Settlement) -> Complaint {
  require @settlements.size < most_settlements
  claim result.settlements == @settlements + [settlement]
  claim identical(result, Complaint { ..self, settlements: result.settlements, has_moved: false })

  Complaint { ..self, settlements: @settlements + [settlement], has_moved: false }
}
