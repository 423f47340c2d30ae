// What a resident tells the noise office.
import ./grid { Point }

pub const widest_leeway_s = 900
pub type LeewaySeconds = Int where 0 <= it <= widest_leeway_s

// Its span is `at`, plus or minus `give_or_take_s`.
pub data Disturbance { at: Moment, place: Point, give_or_take_s: LeewaySeconds = 0 }

pub type Description = Text where it.size <= 4000

pub data Complaint {
  disturbance: Disturbance,
  description: Description,
  filed_at: Moment,
  uses_allowance: Bool = false,  // Its member had no role then. Earlier releases didn't say.
}
