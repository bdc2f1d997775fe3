import ../rules/helpers { board_drawn, random_boards }
import ../rules/plate { Plate }
import ../rules/samples { leaky_rows }
import ../rules/sketch { Cell, Region, Sketch }
import ./shapes { column_x, covers, line_y, strokes_of }

fn paints(layout: Layout) -> Text { layers(layout)[1..].map(layer => layer.fill.name).join(" ") }

test "each region is tinted by what it touches" {
  expect paints(board_drawn(:three_feet, leaky_rows).layout)
    == "open_air hide sky_in_foot body_in_ground sky_in_foot body_in_ground open_air hide open_air"
}

test "a region that touches nothing yet is left white" {
  layout = board_drawn(:four_feet, [`|\`]).layout
  expect paint_of(layout, Patch { seam: 1, gap: 1 }) == :paper
}

test "a strip that has scored is tinted along the side of an empty space" {
  // The leg runs down the left side of B1, which is the stretch from x = 342 to 366.
  side_of_b1 = "M366.0 490.0C366.0 512.0 366.0 534.0 366.0 556.0H342"
  before = board_drawn(:five_feet, ["|."]).layout
  after = board_drawn(:five_feet, ["|. __ __ __ __ __", "__ __ __ __ __ __", "|."]).layout
  expect not layers(before).any(layer => layer.path.contains(side_of_b1))
  expect layers(after).any(layer => layer.fill == :hide and layer.path.contains(side_of_b1))
}

test "a margin is left white until a tile decides whether it has an outline" {
  left_of_b1 = "M294 490h48v66h-48Z"
  expect blank(board_drawn(:four_feet, []).layout).contains(left_of_b1)
  expect not blank(board_drawn(:four_feet, ["|."]).layout).contains(left_of_b1)
}

fn tint_for(region: Region, is_finished: Bool) -> Text {
  if region.marks.has('s') and region.marks.has('F') { return "sky_in_foot" }
  if region.marks.has('B') and region.marks.has('g') { return "body_in_ground" }
  if region.marks.has('B') or region.marks.has('F') { return "hide" }
  if region.marks.has('s') or region.marks.has('g') { return "open_air" }
  if is_finished { "island" } else { "paper" }
}

// The tint that should show between each cell and the next on its right, unless both are outlines.
// Beside a `?` the paper is left blank, unless a strip that has scored passes there.
fn expected_tints(picture: Sketch) -> Map<Cell, Text> {
  var tints = Map<Cell, Text>()
  for y in 1..=12 {
    for x in 0..sketch.width - 1 {
      if picture.at(x, y) == '?' { tints[Cell { x, y }] = "paper" }
    }
  }

  is_finished = tints.is_empty()
  for region in picture.regions() {
    (tint, has_scored) = (tint_for(region, is_finished), not region.strip_kinds().is_empty())
    for cell in region.cells.filter(cell => 1 <= cell.y <= 12) {
      for x in max(cell.x - 1, 0)..min(cell.x + 1, sketch.width - 1) {
        is_undrawn = picture.at(x, cell.y) == '?' or picture.at(x + 1, cell.y) == '?'
        tints[Cell { x, y: cell.y }] = if is_undrawn and not has_scored { "paper" } else { tint }
      }
    }
  }

  tints
}

test "at every stage, each part of the grid has the tint of what it touches" (
  feet: Plate,
  seed: u32,
) {
  for board in random_boards(feet, seed) {
    painted = layers(board.layout).map(layer => (layer.fill.name, strokes_of(layer.path)))
    for cell, tint in expected_tints(Sketch(board.layout)) {
      point = Point { x: column_x(cell.x) + 12.0, y: line_y(cell.y) }
      uppermost = painted.last_where(((_, strokes)) => covers(strokes, point))
      expect (cell, uppermost.map(layer => Text(layer.0))) == (cell, some(tint))
    }
  }
}
