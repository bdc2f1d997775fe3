// The shapes of the outlines that tiles carry.
import ../rules/board { Layout }
import ../rules/grid { Lane, Row, Space, lanes }
import ../rules/tile { Edge, Side, Tile }
import ./pen { Point }
import ./sheet

// An outline's way through one row. It's upright at both ends, so that it meets the next one
// without a kink.
pub data Outline { row: Row, from: Lane, to: Lane }

// The point that's `down` of the way through the row, from 0 to 1.
pub fn Outline.at(self, down: F64) -> Point {
  (from, to) = (sheet.lane_x(@from), sheet.lane_x(@to))
  Point {
    x: from + (to - from) * pen.ramp(0.0, 1.0, down),
    y: sheet.seam_y(@row) + sheet.row_height * down,
  }
}

pub fn Outline.path(self) -> Text { "M" + bend(@at(0.0), @at(1.0)) }

// The same curve as `Outline.at` gives, for a path. It may run up or down.
pub fn bend(from: Point, to: Point) -> Text {
  third = Point { y: (to.y - from.y) / 3.0 }
  "{from.text()}C{(from + third).text()} {(to - third).text()} {to.text()}"
}

// A tile's leftmost outline, or its rightmost. They're the same if it has only one.
pub fn outermost(space: Space, tile: Tile, side: Side) -> Outline {
  Outline {
    row: grid.row_of(space),
    from: grid.lane_of(space, nearest(tile.top, side)),
    to: grid.lane_of(space, nearest(tile.bottom, side)),
  }
}

table nearest(edge: Edge, side: Side) -> Side {
  :left  | _      => :left
  :right | _      => :right
  :both  | :left  => :left
  :both  | :right => :right
}

pub fn of_tile(space: Space, tile: Tile) -> List<Outline> {
  (left, right) = (outermost(space, tile, :left), outermost(space, tile, :right))
  if left == right { [left] } else { [left, right] }
}

// Lists a row's outlines from left to right, including one that runs through its margin.
pub fn of_row(layout: Layout, row: Row) -> List<Outline> {
  var found = List<Outline>()
  for lane in 0..lanes {
    match grid.space_at(row, lane) {
      none => if layout.crossing(row, lane) == some(true) {
        found.push(Outline { row, from: lane, to: lane })
      }
      some(space) => {
        if grid.side_of(row, lane) == :left and layout.tiles[space] is some(tile) {
          found.extend(of_tile(space, tile))
        }
      }
    }
  }

  found
}

pub fn path_of(outlines: [Outline]) -> Text { outlines.map(outline => outline.path()).join("") }

pub fn layer(layout: Layout) -> pen.Layer {
  pen.line(List.filled_by(grid.rows, row => path_of(of_row(layout, row))).join(""), 3.0)
}

// Short strokes that show where an outline is waiting at the edge of an empty space.
pub fn loose_ends(layout: Layout) -> pen.Layer {
  var path = ""
  for space, tile in layout.tiles {
    if tile is not none { continue }
    row = grid.row_of(space)
    for side in Side.all {
      lane = grid.lane_of(space, side)
      if layout.from_above(row, lane) == some(true) { path += stub(row, lane, 12) }
      if layout.from_below(row + 1, lane) == some(true) { path += stub(row + 1, lane, -12) }
    }
  }

  pen.line(path, 3.0)
}

fn stub(seam: Int, lane: Lane, length: Int) -> Text {
  "M{sheet.lane_x(lane)} {sheet.seam_y(seam)}v{length}"
}
