// A deviation is a kind of departure from the agreed route, and the seconds that it lasted.
import json { Json }

pub type Second = Moment where it.micros() % 1_000_000 == 0, "must be a whole second"

pub type Kind = off_corridor | too_low
pub Kind is Json

// It includes both `from` and `to`.
pub data Deviation { kind: Kind, from: Second, to: Second }
  where from <= to, "can't end before it begins"

pub Deviation is Json
