import ../rules/helpers { board_drawn, random_board, random_boards }
import ../rules/plate { Plate }
import ../rules/sketch { Cell, Sketch }
import ./shapes { column_x, strokes_of }

test "each kind of tile is drawn in its own space" {
  board = board_drawn(:four_feet, [`\\ |/ /|`])
  expect of_row(board.layout, 0).map(outline => outline.path()) == [
    "M318.0 424.0C318.0 446.0 366.0 468.0 366.0 490.0",
    "M414.0 424.0C414.0 446.0 414.0 468.0 414.0 490.0",
    "M462.0 424.0C462.0 446.0 414.0 468.0 414.0 490.0",
    "M558.0 424.0C558.0 446.0 510.0 468.0 510.0 490.0",
    "M558.0 424.0C558.0 446.0 558.0 468.0 558.0 490.0",
    // The hindmost outline runs through the margin without a tile.
    "M894.0 424.0C894.0 446.0 894.0 468.0 894.0 490.0",
  ]
}

fn ends(layout: Layout, row: Row, down: F64) -> List<Text> {
  Set.of(of_row(layout, row).map(outline => outline.at(down).text())).keys()
}

fn lanes_at(seam: Int, has_outline: fn(Lane) -> Bool) -> List<Text> {
  List
    .filled_by(lanes, lane => lane)
    .filter(lane => has_outline(lane))
    .map(lane => Point { x: sheet.lane_x(lane), y: sheet.seam_y(seam) }.text())
}

test "the outlines of a finished picture run unbroken from body to feet" (feet: Plate, seed: u32) {
  layout = random_board(feet, seed).layout
  expect ends(layout, 0, 0.0) == lanes_at(0, lane => plate.body_has_outline(lane))
  for row in 1..grid.rows { expect ends(layout, row, 0.0) == ends(layout, row - 1, 1.0) }

  expect ends(layout, grid.rows - 1, 1.0)
    == lanes_at(grid.rows, lane => feet.feet_have_outline(lane))
}

test "an outline that's waiting to be continued pokes into its empty space" {
  path = loose_ends(board_drawn(:three_feet, [`\\ || .| .| .| |.`]).layout).path
  expect path.starts_with("M366 490v12M414 490v12M462 490v12M558 490v12M654 490v12")
  expect path.ends_with("M750 688v-12M846 688v-12")
}

// The cells of a sketch in which each stroke begins, crosses the middle of its row, and ends.
fn cells_inked(path: Str) -> Set<Cell> {
  var cells = Set<Cell>()
  for stroke in strokes_of(path) {
    row = ((stroke[0].y - 424.0) / 66.0).round().to_int_clamped(0, 3)
    for line in 0..3 {
      point = stroke[line * shapes.pieces / 2]
      x = ((point.x - column_x(0)) / 24.0).round().to_int_clamped(0, sketch.width)
      expect point == Point { x: column_x(x), y: 424.0 + 66.0 * F64(row) + 33.0 * F64(line) }
      cells.add(Cell { x, y: 1 + 3 * row + line })
    }
  }

  cells
}

test "at every stage, outlines are drawn just where the sketch has them" (feet: Plate, seed: u32) {
  for board in random_boards(feet, seed) {
    (picture, inked) = (Sketch(board.layout), cells_inked(layer(board.layout).path))
    for y in 1..=12 {
      for x in 0..sketch.width {
        // The sketch is three cells wide at the middle of a bend or a join, and a line is narrower.
        if y % 3 == 2 and not inked.has(Cell { x, y }) { continue }
        expect (x, y, inked.has(Cell { x, y })) == (x, y, picture.at(x, y) == '#')
      }
    }
  }
}

test "at every stage, each outline that reaches an empty space pokes into it" (
  feet: Plate,
  seed: u32,
) {
  for board in random_boards(feet, seed) {
    picture = Sketch(board.layout)
    var expected = Set<Text>()
    for seam in 0..=4 {
      for x in 0..sketch.width {
        (above, below) = (picture.at(x, 3 * seam), picture.at(x, 3 * seam + 1))
        start = "{column_x(x)} {424 + 66 * seam}"
        if above == '#' and below == '?' { expected.add("{start}v12") }
        if above == '?' and below == '#' { expected.add("{start}v-12") }
      }
    }

    stubs = loose_ends(board.layout).path.split('M').list()[1..].map(stub => Text(stub))
    expect stubs.sorted() == expected.keys().sorted()
  }
}
