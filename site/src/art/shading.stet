// Shades a finished picture. A leg is engraved from end to end, and in a leak the lines thin away
// to nothing on their way from the elephant to the open air, which is what makes the illusion work.
// An island, which touches nothing, is ruled from top to bottom, so it can't be taken for a leg.
import ../rules/board { Layout }
import ../rules/grid { Row, rows }
import ../rules/regions { region_of }
import ./outlines { Outline }
import ./pen { Layer, Paint, Point, ramp }
import ./sheet
import ./washes

const upright_spacing = sheet.lane_width / 9.0

pub fn layer(layout: Layout) -> Layer {
  var cuts = ""
  for row in 0..rows {
    borders = outlines.of_row(layout, row)
    for i in 1..borders.size {
      region = region_of(layout, washes.patch_between(borders[i - 1], borders[i]))
      cuts += match washes.paint_of(layout, region) {
        :island => uprights(borders[i - 1], borders[i])
        paint => rings(borders[i - 1], borders[i], paint)
      }
    }
  }

  pen.filled(cuts, :ink)
}

// A row ends with a ring, and the first row begins with one too.
fn rings(left: Outline, right: Outline, paint: Paint) -> Text {
  count = (sheet.row_height / sheet.spacing).to_int_clamped(1, 100)
  var cuts = ""
  for ring in (if left.row == 0 { 0 } else { 1 })..=count {
    down = F64(ring) / F64(count)
    (start, end) = (left.at(down), right.at(down))
    middle = (start + end) / 2.0 + Point { y: min((end.x - start.x) / 19.0, 6.0) }
    weight = sheet.spacing * solidity(paint, start.y)
    cuts += pen.cut(start, middle, end, (across, _) => weight * pen.roundness(across))
  }

  cuts
}

// Each is at the same place in every row, and runs for as far as it's between the two outlines.
fn uprights(left: Outline, right: Outline) -> Text {
  steps = 66
  levels = List.filled_by(steps + 1, step => F64(step) / F64(steps))
  var cuts = "", x = sheet.lane_x(min(left.from, left.to)) + upright_spacing / 2.0
  while x < sheet.lane_x(max(right.from, right.to)) {
    inside = levels.filter(down => left.at(down).x < x < right.at(down).x)
    if inside.first() is some(first) and inside.last() is some(last) {
      (top, bottom) = (Point { x, y: left.at(first).y }, Point { x, y: left.at(last).y })
      cuts += pen.cut(top, (top + bottom) / 2.0, bottom, (_, point) => ripple(point))
    }

    x += upright_spacing
  }

  cuts
}

fn ripple(point: Point) -> F64 { 1.3 + 0.6 * (point.y * 0.09 + point.x * 0.05).sin() }

// How much of a leg's shading a strip has at this height, from 0 to 1.
fn solidity(paint: Paint, y: F64) -> F64 {
  match paint {
    :hide => 1.0
    :sky_in_foot => ramp(sheet.grid_top + 30.0, sheet.grid_bottom, y)
    :body_in_ground => ramp(sheet.grid_bottom - 30.0, sheet.grid_top, y)
    else => 0.0
  }
}
