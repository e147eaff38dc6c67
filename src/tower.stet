// The model tower, and where its taps are. It's a box 160 mm from east to west, 80 mm from north to
// south and 600 mm tall, with six rows of four taps on each face.
//
// Each tap stands for the panel of wall around it. Panels are smaller near the roof and the
// corners, where the pressure changes fastest.

// `to_east` and `to_north` give the direction that a face looks in, and `bearing` is that in
// degrees.
pub table Face | letter: Str | to_east: Int | to_north: Int | bearing: Int | width_mm: Int {
  north        | "N"         | 0            | 1             | 0            | 160
  east         | "E"         | 1            | 0             | 90           | 80
  south        | "S"         | 0            | -1            | 180          | 160
  west         | "W"         | -1           | 0             | 270          | 80
}

pub const tower_height_mm = 600

// Rows run from the ground up, and columns run clockwise as seen from above.
const rows = 6
const columns = 4
const row_heights_mm: [Int; rows] = [140, 130, 110, 90, 80, 50]
const column_letters: [Str; columns] = ["A", "B", "C", "D"]

// In fortieths of the face's width. A center is measured clockwise from the middle of the face.
const column_widths: [Int; columns] = [6, 14, 14, 6]
const column_centers: [Int; columns] = [-17, -7, 7, 17]

pub const tap_count = 4 * rows * columns

// Taps are numbered by face, then by row, and then by column.
pub type Tap = Int where 0 <= it < tap_count

pub fn face(tap: Tap) -> Face { Face.all[tap / (rows * columns)] }
fn row(tap: Tap) -> Int { tap / columns % rows }
fn column(tap: Tap) -> Int { tap % columns }

// A name such as N5B gives the face, the row and the column.
pub fn name(tap: Tap) -> Text {
  "{face(tap).letter}{row(tap) + 1}{column_letters[column(tap)]}"
}

pub fn find_tap(wanted: Str) -> Tap? {
  for tap in 0..tap_count {
    if name(tap) == wanted { return tap }
  }

  none
}

pub fn area_mm2(tap: Tap) -> Int {
  row_heights_mm[row(tap)] * column_widths[column(tap)] * face(tap).width_mm / 40
}

pub fn height_mm(tap: Tap) -> Int {
  row_heights_mm[..row(tap)].sum() + row_heights_mm[row(tap)] / 2
}

// How far the tap is from the middle of its face, with clockwise positive.
pub fn offset_mm(tap: Tap) -> Int { column_centers[column(tap)] * face(tap).width_mm / 40 }

// Neighbors are side by side or one above the other. They're never around a corner from each other,
// since one face can be pushed while the next is sucked.
pub fn are_neighbors(a: Tap, b: Tap) -> Bool {
  face(a) == face(b) and (row(a) - row(b)).abs() + (column(a) - column(b)).abs() == 1
}

pub fn neighbors(tap: Tap) -> List<Tap> {
  claim every other in 0..tap_count { result.has(other) == are_neighbors(tap, other) }

  taps_where(other => are_neighbors(tap, other))
}

pub fn taps_where(is_wanted: fn(Tap) -> Bool) -> List<Tap> {
  var taps = List<Tap>()
  for tap in 0..tap_count {
    if is_wanted(tap) { taps.push(tap) }
  }

  taps
}
