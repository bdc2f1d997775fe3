// Where the spaces are. Outlines run down thirteen lanes. Each space covers two of them, and the
// rows are laid like bricks, so a tile's two lanes lead to different neighbors:
//
//     lane     0 1 2 3 4 5 6 7 8 9 . . 12
//     seam 0  ---------- the body ----------
//     row 0   [A1 ][A2][A3][A4][A5][A6] |
//     row 1    | [B1][B2][B3][B4][B5][B6]
//
// That leaves one lane over in each row, its margin, where an outline just runs straight on.
import ./tile { Side }

pub const rows = 4
pub const columns = 6
pub const lanes = 2 * columns + 1
pub const space_count = rows * columns

pub type Row = Int where 0 <= it < rows
pub type Lane = Int where 0 <= it < lanes

// The stretch to the left of the lane that has the same number. The last is right of every lane.
pub type Gap = Int where 0 <= it <= lanes

// The level line above the row that has the same number. The last one is the top of the feet.
pub type Seam = Int where 0 <= it <= rows

// Spaces are numbered in reading order.
pub type Space = Int where 0 <= it < space_count

pub fn row_of(space: Space) -> Row { space / columns }

pub fn lane_of(space: Space, side: Side) -> Lane {
  2 * (space % columns) + row_of(space) % 2 + if side == :left { 0 } else { 1 }
}

// Which side of its space a lane is on, in this row.
pub fn side_of(row: Row, lane: Lane) -> Side {
  if (row + lane) % 2 == 0 { :left } else { :right }
}

pub fn margin_of(row: Row) -> Lane {
  if row % 2 == 0 { lanes - 1 } else { 0 }
}

// Returns none for the row's margin.
pub fn space_at(row: Row, lane: Lane) -> Space? {
  claim (result is none) == (lane == margin_of(row))
  claim if result is some(space) {
    row_of(space) == row and lane_of(space, side_of(row, lane)) == lane
  }

  offset = lane - row % 2
  if not 0 <= offset < 2 * columns { return none }
  row * columns + offset / 2
}

// The space that has this gap between its two lanes. Other gaps run along a space's side.
pub fn space_around(row: Row, gap: Gap) -> Space? {
  if gap == lanes or side_of(row, gap) == :left { none } else { space_at(row, gap) }
}

// The first space that a lane comes to on its way up from a seam, or none if it reaches the body.
pub fn space_above(seam: Seam, lane: Lane) -> Space? {
  if seam == 0 { return none }
  if space_at(seam - 1, lane) is some(space) { return space }
  if seam == 1 { none } else { space_at(seam - 2, lane) }
}

// The first space that a lane comes to on its way down from a seam, or none if it reaches the feet.
pub fn space_below(seam: Seam, lane: Lane) -> Space? {
  if seam == rows { return none }
  if space_at(seam, lane) is some(space) { return space }
  if seam == rows - 1 { none } else { space_at(seam + 1, lane) }
}

// A name for people, from "A1" at the top left to "D6".
pub fn name_of(space: Space) -> Text { "{Char(u8(65 + row_of(space)))}{space % columns + 1}" }
