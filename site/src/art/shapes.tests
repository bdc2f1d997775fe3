// Reads back the paths that the picture is made of, to find what a player would see at a point.
import ./pen { Point }

// The middle of one of a sketch's columns. These numbers are written out so as not to share
// sheet.stet.
pub fn column_x(column: Int) -> F64 { 294.0 + 24.0 * F64(column) }

// A height in one of the sketch's lines 1 to 12, which are the top, middle and bottom of each row.
pub fn line_y(line: Int) -> F64 {
  424.0 + 66.0 * F64((line - 1) / 3) + [4.0, 33.0, 62.0][(line - 1) % 3]
}

// A curve is read as this many straight pieces.
pub const pieces = 8

// Lists the points of each stroke, which is the part of a path from one M to the next.
pub fn strokes_of(path: Str) -> List<List<Point>> {
  var spaced = Text(path), strokes = List<List<Point>>(), pen = Point {}
  for letter in ["M", "L", "C", "H", "V", "h", "v", "Z"] {
    spaced = spaced.replace(letter, ",{letter} ")
  }

  for command in spaced.split(',') {
    words = command.words().list()
    if words.is_empty() or words[0] == "Z" { continue }
    if words[0] == "M" { strokes.push([]) }
    numbers = words[1..].map(word => word.to_float() else panic("a path has an unknown command"))
    points = points_of(words[0], numbers, pen)
    pen = points[points.size - 1]
    strokes[strokes.size - 1].extend(points)
  }

  strokes
}

fn points_of(letter: Str, numbers: [F64], from: Point) -> List<Point> {
  match (letter, numbers) {
    ("M" | "L", [x, y]) => [Point { x, y }]
    ("H", [x]) => [Point { ..from, x }]
    ("V", [y]) => [Point { ..from, y }]
    ("h", [x]) => [from + Point { x }]
    ("v", [y]) => [from + Point { y }]
    ("C", [x1, y1, x2, y2, x, y]) => List.filled_by(pieces, piece => {
      t = F64(piece + 1) / F64(pieces)
      u = 1.0 - t
      from * (u * u * u)
        + Point { x: x1, y: y1 } * (3.0 * u * u * t)
        + Point { x: x2, y: y2 } * (3.0 * u * t * t)
        + Point { x, y } * (t * t * t)
    })
    else => panic("a path's command has the wrong numbers")
  }
}

// Whether filling some strokes covers a point, by SVG's nonzero rule.
pub fn covers(strokes: [List<Point>], point: Point) -> Bool {
  var winding = 0
  for stroke in strokes {
    for i, from in stroke {
      to = stroke[(i + 1) % stroke.size]
      if (from.y <= point.y) == (to.y <= point.y) { continue }
      x = from.x + (to.x - from.x) * (point.y - from.y) / (to.y - from.y)
      if x > point.x {
        winding += if to.y > from.y { 1 } else { -1 }
      }
    }
  }

  winding != 0
}

test "a path is read back as the shape that it draws" {
  shapes = strokes_of("M10 10h20v20h-20ZM50 0C50 10 70 20 70 30H40V0Z")
  expect shapes[0].map(point => point.text())
    == ["10.0 10.0", "30.0 10.0", "30.0 30.0", "10.0 30.0"]
  expect covers(shapes, Point { x: 20.0, y: 20.0 })
    and not covers(shapes, Point { x: 35.0, y: 20.0 })
  expect covers(shapes, Point { x: 59.0, y: 15.0 })
    and not covers(shapes, Point { x: 61.0, y: 15.0 })
}
