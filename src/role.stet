// The parts that people play. Everyone is a resident until an admin gives them another role.
import json { Json }

// Codes have one spelling, so that two of them are the same airline only if they're equal.
pub type AirlineCode = Text
  where 2 <= it.size <= 3 and is_code(it), "must be 2 or 3 capital letters or digits"

pub fn is_code(text: Str) -> Bool { text.bytes.all(byte => byte is 'A'..='Z' | '0'..='9') }

pub data Employer { airline: AirlineCode }
pub Employer is Json

// A known resident is one whom the admin vouches for, and has just a resident's rights.
pub type Role = resident | known_resident | officer | airline(Employer) | air_traffic | panel
pub Role is Json { tag = :member("role") }
