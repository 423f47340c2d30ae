// Values that several modules' tests start from.
import ./corridor { Checkpoint, Corridor }
import ./grid { Coordinate, Point }

pub fn point(east: Coordinate, north: Coordinate) -> Point { Point { east, north } }

// It runs 20 km due east, with a checkpoint 5 km out.
pub fn eastbound() -> Corridor {
  Corridor {
    name: "East 1",
    center_line: [point(0, 0), point(20_000, 0)],
    half_width_m: 1000,
    release_height_ft: 4000,
    checkpoints: [
      Checkpoint {
        name: "School",
        left: point(5000, 3000),
        right: point(5000, -3000),
        min_height_ft: 1000,
      },
    ],
  }
}
