// Shades a finished picture. A leg is engraved from end to end, and in a leak the lines thin away
// to nothing on their way from the elephant to the open air, which is what makes the illusion work.
import ../rules/board { Layout }
import ../rules/grid { Row, rows }
import ../rules/regions { region_of }
import ./outlines { Outline }
import ./pen { Layer, Paint, Point, ramp }
import ./sheet
import ./washes

pub fn layer(layout: Layout) -> Layer {
  var cuts = ""
  for row in 0..rows {
    borders = outlines.of_row(layout, row)
    for i in 1..borders.size {
      region = region_of(layout, washes.patch_between(borders[i - 1], borders[i]))
      cuts += rings(borders[i - 1], borders[i], washes.paint_of(layout, region))
    }
  }

  pen.filled(cuts, :ink)
}

// A row ends with a ring, and the first row begins with one too.
fn rings(left: Outline, right: Outline, paint: Paint) -> Text {
  count = (sheet.row_height / sheet.spacing).to_int_clamped(1, 100)
  var cuts = ""
  for ring in (if left.row == 0 { 0 } else { 1 })..=count {
    down = F64(ring) / F64(count)
    (start, end) = (left.at(down), right.at(down))
    middle = (start + end) / 2.0 + Point { y: min((end.x - start.x) / 19.0, 6.0) }
    weight = sheet.spacing * solidity(paint, start.y)
    cuts += pen.cut(start, middle, end, (across, _) => weight * pen.roundness(across))
  }

  cuts
}

// How much of a leg's shading a strip has at this height, from 0 to 1.
fn solidity(paint: Paint, y: F64) -> F64 {
  match paint {
    :hide => 1.0
    :sky_in_foot => ramp(sheet.grid_top + 30.0, sheet.grid_bottom, y)
    :body_in_ground => ramp(sheet.grid_bottom - 30.0, sheet.grid_top, y)
    else => 0.0
  }
}
