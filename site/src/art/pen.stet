// An engraver's tools: smooth curves, and cuts that swell where the shadow is deep.

pub data Point { x: F64 = 0.0, y: F64 = 0.0 }
pub Point is vector

pub fn Point.length(self) -> F64 { (@x * @x + @y * @y).sqrt() }

// As it's written in an SVG path.
pub fn Point.text(self) -> Text { "{@x.to_fixed(1)} {@y.to_fixed(1)}" }

pub table Paint  | css: Literal {
  nothing        | "none"
  ink            | "#2a2018"
  faint_ink      | "#6f8590"
  paper          | "#fbf6e9"
  hide           | "#ebd0ab"
  ear            | "#e8c2a6"
  island         | "#d6cfd3"
  open_air       | "url(#open-air)"
  sky_in_foot    | "url(#sky-in-foot)"
  body_in_ground | "url(#body-in-ground)"
}

// A paint that changes color on the way down the grid.
pub data Gradient { id: Literal, top: Literal, bottom: Literal }

const sky_color: Literal = "#d3e3e8"
const ground_color: Literal = "#d9e0c3"

pub fn gradients() -> List<Gradient> {
  [
    Gradient { id: "open-air", top: sky_color, bottom: ground_color },
    Gradient { id: "sky-in-foot", top: sky_color, bottom: Paint.hide.css },
    Gradient { id: "body-in-ground", top: Paint.hide.css, bottom: ground_color },
  ]
}

// One path of the picture. If it has a line, that's in ink.
pub data Layer { path: Text, fill: Paint = :nothing, line_width: F64 = 0.0 }

pub fn line(path: Str, width: F64) -> Layer { Layer { path, line_width: width } }

pub fn filled(path: Str, fill: Paint) -> Layer { Layer { path, fill } }

// Rises smoothly from 0 at `from` to 1 at `to`.
pub fn ramp(from: F64, to: F64, at: F64) -> F64 {
  part = ((at - from) / (to - from)).clamp(0.0, 1.0)
  part * part * (3.0 - 2.0 * part)
}

// A soft spot, which is 1 at its center and fades out at about its radii.
pub fn spot(point: Point, x: F64, y: F64, radius_x: F64, radius_y: F64) -> F64 {
  away = Point { x: (point.x - x) / radius_x, y: (point.y - y) / radius_y }
  1.0 - ramp(0.0, 1.0, away.length())
}

// How dark a round limb is, from its lit side at 0 to its shaded side at 1.
pub fn roundness(across: F64) -> F64 {
  0.1
    + 0.22 * ramp(0.2, 0.0, across)
    + 0.6 * ramp(0.35, 0.9, across)
    - 0.2 * ramp(0.88, 1.0, across)
}

// A Catmull-Rom spline, which passes through each of its points.
pub data Curve { points: List<Point> } where points.size >= 2

pub fn curve(points: [(Int, Int)]) -> Curve {
  Curve { points: points.map(((x, y)) => Point { x: F64(x), y: F64(y) }) }
}

// The point that's `along` of the way, from 0 to 1. Each span between two points counts equally.
pub fn Curve.at(self, along: F64) -> Point {
  last = @points.size - 1
  span = (along * F64(last)).floor().to_int_clamped(0, last - 1)
  t = along * F64(last) - F64(span)
  (a, b) = (@points[max(span - 1, 0)], @points[span])
  (c, d) = (@points[span + 1], @points[min(span + 2, last)])
  b + ((c - a) + (a * 2.0 - b * 5.0 + c * 4.0 - d + ((b - c) * 3.0 + d - a) * t) * t) * (t / 2.0)
}

pub fn Curve.samples(self) -> List<Point> {
  count = 8 * (@points.size - 1)
  List.filled_by(count + 1, i => @at(F64(i) / F64(count)))
}

pub fn polyline(points: [Point]) -> Text { "M" + points.map(point => point.text()).join("L") }

// Cuts one line from `start` to `end` by way of `middle`, and returns its shape. `width` is given
// how far along the line a point is, from 0 to 1, and the point.
pub fn cut(start: Point, middle: Point, end: Point, width: fn(F64, Point) -> F64) -> Text {
  chord = end - start
  if chord.length() < 2.0 { return "" }

  normal = Point { x: -chord.y, y: chord.x } / chord.length()
  sag = middle - (start + end) / 2.0
  count = (chord.length() / 8.0).to_int_clamped(6, 120)
  var upper = List<Point>(), lower = List<Point>(), widest = 0.0
  for i in 0..=count {
    along = F64(i) / F64(count)
    point = start + chord * along + sag * (4.0 * along * (1.0 - along))
    half = max(width(along, point), 0.0) / 2.0
    center = point + normal * tremor(point)
    upper.push(center + normal * half)
    lower.push(center - normal * half)
    widest = max(widest, half)
  }

  if widest < 0.1 { "" } else { polyline(upper + lower.reversed()) + "Z" }
}

// A hand is never quite steady, and nor is an elephant's skin smooth.
fn tremor(point: Point) -> F64 {
  0.55 * (point.x * 0.11 + point.y * 0.05).sin() * (point.y * 0.13 - point.x * 0.03).sin()
}

// A rounded form that lies between two curves. Its cuts run across it, by way of the middle curve.
pub data Form { lit: Curve, middle: Curve, shaded: Curve }

pub fn Form.silhouette(self) -> Text { polyline(@lit.samples() + @shaded.samples().reversed()) }

// Covers a form with cuts that are `spacing` apart. `tone` is given how far across the form a point
// is, and the point, and says what share of the paper there should be ink.
pub fn Form.hatch(self, spacing: F64, tone: fn(F64, Point) -> F64) -> Layer {
  steps = 2000
  var cuts = "", previous = @middle.at(0.0)
  for step in 1..steps {
    along = F64(step) / F64(steps)
    middle = @middle.at(along)
    if (middle - previous).length() < spacing { continue }
    previous = middle
    cuts += cut(@lit.at(along), middle, @shaded.at(along), (across, point) => {
      spacing * min(tone(across, point), 0.85)
    })
  }

  filled(cuts, :ink)
}
