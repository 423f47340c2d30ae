// Values that several modules' tests start from.
import ./case { Excuse, Signature, Statement }
import ./corridor { Checkpoint, Corridor }
import ./deviation { Deviation, Kind, Second }
import ./grid { Coordinate, Height, Point }
import ./track { Fix, Track }

pub fn point(east: Coordinate, north: Coordinate) -> Point { Point { east, north } }

// It runs 20 km due east, with a checkpoint 5 km out.
pub fn eastbound() -> Corridor {
  Corridor {
    name: "East 1",
    center_line: [point(0, 0), point(20_000, 0)],
    half_width_m: 1000,
    release_height_ft: 4000,
    checkpoints: [
      Checkpoint {
        name: "School",
        left: point(5000, 3000),
        right: point(5000, -3000),
        min_height_ft: 1000,
      },
    ],
  }
}

// Counts from 08:00 on the day that scenes start, which is an hour before they do.
pub fn second(count: Int) -> Second { Moment.from_seconds(1_803_888_000 + count) }

pub fn fix(count: Int, east: Coordinate, north: Coordinate, height_ft: Height) -> Fix {
  Fix { at: second(count), east, north, height_ft }
}

pub fn span(kind: Kind, from: Int, to: Int) -> Deviation {
  Deviation { kind, from: second(from), to: second(to) }
}

// A departure at `start` that's too low at the checkpoint after 55 seconds, and north of the
// corridor from 80 to 120 seconds.
pub fn straying(start: Int = 0) -> Track {
  List.filled_by(
    15,
    i => fix(start + 10 * i, 1000 * i - 500, if 8 <= i <= 12 { 1500 } else { 0 }, 150 * i),
  )
}

// One that keeps to the center line, and climbs fast enough.
pub fn on_course(start: Int = 0) -> Track {
  List.filled_by(15, i => fix(start + 10 * i, 1000 * i - 500, 0, 200 * i))
}

pub fn signed(after: Duration = 0s) -> Signature {
  Signature { member_id: "someone", at: second(0) + after }
}

pub fn statement(excused: [Deviation], after: Duration = 0s) -> Statement {
  excuses = excused.map(covers => Excuse { cause: :instruction, covers })
  Statement { signed: signed(after), text: "See the log.", excuses }
}
