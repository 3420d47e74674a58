// Where things go in the picture of the herd, in the SVG's own units.
import ./herd { Animal, Herd, Pair }

const column_width = 66.0
const plate_height = 62.0
const row_height = 152.0

// How far a back curves down from its middle to its first and last plates.
const arch = 28.0

// The room that's needed beyond the outermost plates.
const head_room = 104.0
const tail_room = 112.0
const room_above = 84.0
const room_below = 122.0

pub data Point { x: F64, y: F64 }

pub fn Point.text(self) -> Text { "{@x.to_fixed(1)} {@y.to_fixed(1)}" }

pub fn Point.moved(self, right: F64, down: F64) -> Point { Point { x: @x + right, y: @y + down } }

pub fn view_box(herd: Herd) -> Text {
  last_column = herd.spots.map(spot => spot.column).max() else panic("the herd has no plates")
  width = head_room + F64(last_column) * column_width + tail_room
  height = room_above + F64(herd.animals.size - 1) * row_height + room_below
  "{-head_room} {-room_above} {width} {height}"
}

// An animal is drawn from the point above its first plate that's level with the top of its back.
pub fn animal_origin(herd: Herd, row: Int) -> Point {
  Point { x: F64(herd.animals[row].column) * column_width, y: F64(row) * row_height }
}

// The distance from an animal's first plate to its last.
pub fn back_length(animal: Animal) -> F64 { F64(animal.plate_count - 1) * column_width }

// This goes from -1 at an animal's first plate to 1 at its last.
fn along_back(herd: Herd, plate: Int) -> F64 {
  animal = herd.animals[herd.spots[plate].animal]
  2.0 * F64(herd.spots[plate].column - animal.column) / F64(animal.plate_count - 1) - 1.0
}

// Where a plate meets the back.
pub fn plate_base(herd: Herd, plate: Int) -> Point {
  spot = herd.spots[plate]
  along = along_back(herd, plate)
  Point {
    x: F64(spot.column) * column_width,
    y: F64(spot.animal) * row_height + arch * along * along,
  }
}

pub fn plate_center(herd: Herd, plate: Int) -> Point {
  plate_base(herd, plate).moved(0.0, -plate_height / 2.0)
}

pub fn plate_tip(herd: Herd, plate: Int) -> Point {
  plate_base(herd, plate).moved(0.0, -plate_height)
}

// A mark's sign hangs just low enough to leave room above it for a tag.
pub fn mark_center(herd: Herd, pair: Pair) -> Point {
  plate_base(herd, pair.upper).moved(0.0, 59.0)
}

// Plates fan out a little and get smaller toward the ends, but keep to their columns.
pub fn plate_transform(herd: Herd, plate: Int) -> Text {
  along = along_back(herd, plate)
  size = 1.04 - 0.12 * along * along
  "translate({plate_base(herd, plate).text()}) rotate({(6.0 * along).to_fixed(1)}) scale({size.to_fixed(2)})"
}

// The top of this outline is the same parabola that `plate_base` follows.
pub fn body_outline(animal: Animal) -> Text {
  length = back_length(animal)
  at = [0.16, 0.24, 0.52, 0.76, 0.82].map(fraction => (fraction * length).to_fixed(0))
  """
    M -50 39 Q -24 34 0 {arch} Q {length / 2.0} {-arch} {length} {arch}
    c 40 10 72 12 100 -8 c -16 36 -60 44 -110 44
    C {at[4]} 64 {at[3]} 90 {at[2]} 90 C {at[1]} 90 {at[0]} 64 0 64 Q -26 64 -50 70 Z
    """
}
