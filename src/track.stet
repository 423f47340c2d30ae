// Where a flight was seen, and where it wasn't.
import json { Json }
import ./deviation { Second }
import ./grid { Coordinate, Height, Point }

pub data Fix { at: Second, east: Coordinate, north: Coordinate, height_ft: Height }
pub Fix is Json

pub fn Fix.point(self) -> Point { Point { east: @east, north: @north } }

pub const longest_track = 1h

pub type Track = List<Fix>
  where it.size >= 1
      and it[it.size - 1].at - it[0].at <= longest_track
      and every i in 1..it.size { it[i - 1].at < it[i].at },
    "must have fixes in order of time, over an hour at most"

pub proof fn is_in_order(fixes: Track, count: Size) {
  require count <= fixes.size
  claim every j in 0..count {
    every i in 0..j { fixes[i].at < fixes[j].at }
  }

  if count > 0 { is_in_order(fixes, count - 1) }
}

pub proof fn is_a_second_apart(fixes: Track, first: Size, last: Size) {
  require first <= last < fixes.size
  claim fixes[last].at.micros() - fixes[first].at.micros() >= (last - first) * 1_000_000

  if first < last { is_a_second_apart(fixes, first, last - 1) }
}

// Nothing is known of a flight between two fixes that are further apart than this.
const longest_step = 15s

pub fn is_gap(earlier: Fix, later: Fix) -> Bool { later.at - earlier.at > longest_step }

pub data Gap { last_seen: Moment, next_seen: Moment }
pub Gap is Json

spec fn is_gap_before(fixes: [Fix], i: Int, gap: Gap) -> Bool {
  fixes.get(i - 1)?.at == gap.last_seen
    and fixes.get(i)?.at == gap.next_seen
    and gap.next_seen - gap.last_seen > 15s
}

pub fn gaps(fixes: [Fix]) -> List<Gap> {
  claim every gap in result {
    any i in 1..fixes.size { is_gap_before(fixes, i, gap) }
  }

  claim every i in 1..fixes.size {
    if fixes[i].at - fixes[i - 1].at > 15s {
      any gap in result { is_gap_before(fixes, i, gap) }
    }
  }

  var found = List<Gap>()
  for i in 1..fixes.size {
    if is_gap(fixes[i - 1], fixes[i]) {
      found.push(Gap { last_seen: fixes[i - 1].at, next_seen: fixes[i].at })
    }
  }

  found
}
