// The feet, and the sky and ground behind the elephant.
import ../rules/grid { lanes }
import ../rules/plate { Plate }
import ./pen { Form, Layer, Point, curve, filled, line, ramp, roundness, spot }
import ./sheet

const sole = 748.0

pub fn background() -> List<Layer> {
  [filled("M0 0H{sheet.width}V{sheet.height}H0Z", :open_air), sky(), line(birds, 1.4)]
}

const birds = "M52 74q9 -9 16 1q8 -10 17 -3M92 50q7 -7 12 1q6 -8 13 -2M924 72q7 -7 12 1q6 -8 13 -2"

// Level lines, which thin away to leave clouds.
fn sky() -> Layer {
  rule(3.0, 600.0, point => {
    clouds = spot(point, 60.0, 170.0, 190.0, 50.0)
      + spot(point, 590.0, 24.0, 220.0, 34.0)
      + spot(point, 960.0, 124.0, 150.0, 42.0)
      + spot(point, 20.0, 300.0, 130.0, 30.0)
    0.75 * ramp(440.0, 0.0, point.y) - 1.3 * clouds
  }, :faint_ink)
}

fn rule(top: F64, bottom: F64, width: fn(Point) -> F64, paint: pen.Paint) -> Layer {
  var cuts = "", y = top
  while y < bottom {
    (start, end) = (Point { y }, Point { x: sheet.width, y })
    cuts += pen.cut(start, (start + end) / 2.0, end, (_, point) => width(point))
    y += 5.0
  }

  filled(cuts, paint)
}

// The left and right lane of each foot.
fn feet_of(plate: Plate) -> List<(Int, Int)> {
  outlines = List.filled_by(lanes, lane => lane).filter(lane => plate.feet_have_outline(lane))
  List.filled_by(outlines.size / 2, i => (outlines[2 * i], outlines[2 * i + 1]))
}

pub fn footing(plate: Plate) -> List<Layer> {
  feet = feet_of(plate).map(((left, right)) => (sheet.lane_x(left), sheet.lane_x(right)))
  [ground(feet)] + feet.flat_map(((left, right)) => foot(left, right)) + [grass()]
}

fn ground(feet: [(F64, F64)]) -> Layer {
  rule(sheet.grid_bottom + 6.0, sheet.height, point => {
    shadows =
      feet.sum(((left, right)) => spot(point, right - 12.0, sole, (right - left) * 0.95, 24.0))
    ripples = (point.x * 0.021 + point.y * point.y).sin() * (point.x * 0.047 + point.y * 0.7).sin()
    earth = (0.45 + 0.5 * ripples) * ramp(sheet.grid_bottom - 10.0, sole, point.y)
    min(earth + 1.3 * spot(point, 640.0, sole - 4.0, 440.0, 46.0) + 3.4 * shadows, 4.2)
  }, :ink)
}

fn foot(left: F64, right: F64) -> List<Layer> {
  middle = (left + right) / 2.0
  form = Form {
    lit: flank(left, -10.0, 0.0),
    middle: flank(middle, 0.0, 5.0),
    shaded: flank(right, 8.0, 0.0),
  }

  outline = pen.polyline(form.lit.samples())
    + "Q{middle} {sole + 18.0} {right + 8.0} {sole}"
    + pen.polyline(form.shaded.samples().reversed()).replace("M", "L")
  [
    filled(outline, :hide),
    form.hatch(sheet.spacing, (across, _) => roundness(across)),
    Layer { path: toenails(left, right), fill: :paper, line_width: 1.8 },
    line(outline, 3.0),
  ]
}

// A curve from the grid down to the sole, which spreads by `flare` on the way.
fn flank(x: F64, flare: F64, drop: F64) -> pen.Curve {
  top = sheet.grid_bottom + drop
  pen.Curve {
    points: [
      Point { x, y: top },
      Point { x: x + flare * 0.25, y: top + 28.0 },
      Point { x: x + flare, y: sole + drop },
    ],
  }
}

fn toenails(left: F64, right: F64) -> Text {
  count = if right - left > sheet.lane_width { 3 } else { 2 }
  List
    .filled_by(count, toe => {
      x = left - 5.0 + 26.0 * F64(toe)
      y = sole + 2.0 + 3.0 * F64(toe)
      "M{x} {y}c0 -23 22 -23 22 {3.0 - F64(toe)}Z"
    })
    .join("")
}

fn grass() -> Layer {
  var blades = ""
  for (x, y) in [
    (46, 742), (128, 772), (214, 728), (262, 780), (540, 788), (760, 786), (958, 764),
  ] {
    for blade in -3..=3 {
      root = Point { x: F64(x + 2 * blade), y: F64(y) }
      tip = root
        + Point { x: F64(6 * blade + 3), y: F64(3 * blade.abs() - 26 + (x + blade) % 3 * 3) }
      middle = (root + tip) / 2.0 - Point { x: F64(blade), y: 2.0 }
      blades += pen.cut(root, middle, tip, (along, _) => 2.2 * (1.0 - along))
    }
  }

  filled(blades, :ink)
}

expect feet_of(:five_feet) == [(0, 2), (3, 4), (5, 7), (8, 9), (10, 12)]
expect Plate.all.all(plate => feet_of(plate).size == plate.foot_count)
