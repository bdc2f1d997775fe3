import ../rules/helpers { board_drawn, random_board }
import ../rules/plate { Plate }
import ../rules/samples { island_game, leaky_rows }
import ../rules/sketch { Region, Sketch }
import ./shapes { column_x, covers, line_y, strokes_of }

// Whether the engraving has ink within 12 units of a point.
fn is_inked(x: F64, y: F64) -> Bool {
  path = layer(board_drawn(:three_feet, leaky_rows).layout).path
  path.replace("M", "").replace("Z", "L").split('L').list().any(pair => {
    (across, down) = pair.cut(' ')
    point = Point { x: across.to_float() else 0.0, y: (down else "").to_float() else 0.0 }
    (point - Point { x, y }).length() < 12.0
  })
}

test "a leg is engraved from end to end, and a leak only at its solid end" {
  (top, bottom) = (436.0, 676.0)
  expect is_inked(846.0, top) and is_inked(800.0, bottom)
  expect not is_inked(606.0, top) and is_inked(606.0, bottom)
  expect is_inked(702.0, top) and not is_inked(702.0, bottom)
  expect not is_inked(774.0, top)
}

fn is_an_island(region: Region) -> Bool { region.marks.keys() == [' '] }

// Whether one of the sketch's lines should be engraved in this region. It's none where a leak
// fades.
fn should_be_inked(region: Region, line: Int) -> Bool? {
  match region.strip_kinds().join(" ")[..] {
    "sky_in_foot" => if line == 1 { false } else if line >= 7 { true } else { none }
    "body_in_ground" => if line == 12 { false } else if line <= 6 { true } else { none }
    else => region.marks.has('B') or region.marks.has('F') or is_an_island(region)
  }
}

test "a finished picture is engraved just where it's elephant or an island" (
  feet: Plate,
  seed: u32,
) {
  layout = random_board(feet, seed).layout
  strokes = strokes_of(layer(layout).path)
  ink = strokes.flatten()
  for region in Sketch(layout).regions() {
    // Looks along the sides of the spaces, which no outline comes near.
    for cell in region.cells.filter(
      cell => 1 <= cell.y <= 12 and (cell.x / 2 + (cell.y - 1) / 3) % 2 == 0 and cell.x % 2 == 0
    ) {
      expected = should_be_inked(region, cell.y) else continue
      (x, y) = (column_x(cell.x), line_y(cell.y))
      is_seen = if is_an_island(region) {
        // An upright cut may have no corner at this height, so look for the ink itself.
        List
          .filled_by(17, i => Point { x: x - 4.0 + F64(i) / 2.0, y })
          .any(it => covers(strokes, it))
      } else {
        ink.any(point => (point.x - x).abs() < 8.0 and (point.y - y).abs() < 4.0)
      }

      expect (cell, is_seen) == (cell, expected)
    }
  }
}

test "an island is ruled from top to bottom, and a leg from side to side" {
  strokes = strokes_of(layer(island_game().game().board.layout).path)

  // Its outlines are lanes 4 and 5, from the fork at A3 to the merge at C3.
  (island, leg) = (Point { x: 534.0, y: 520.0 }, Point { x: 390.0, y: 520.0 })
  for (middle, should_be_upright) in [(island, true), (leg, false)] {
    near = strokes.filter(stroke => stroke.any(point => (point - middle).length() < 12.0))
    expect near.size >= 3
    for stroke in near {
      span = stroke[stroke.size / 2 - 1] - stroke[0]
      expect (span.y.abs() > span.x.abs()) == should_be_upright
    }
  }
}
