// What a resident tells the noise office.
import ./grid { Point }

pub data Disturbance { at: Moment, place: Point }

pub type Description = Text where it.size <= 4000

pub data Complaint {
  disturbance: Disturbance,
  description: Description,
  filed_at: Moment,
  uses_allowance: Bool = false,  // Its member had no role then. Earlier releases didn't say.
}
