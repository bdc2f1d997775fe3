// What's already drawn when a game begins: the body above the grid, and the feet below it.
import ./grid { Gap, Lane, lanes }

// Every plate has the same body, and feet of its own.
pub table Plate | label: Str {
  three_feet    | "Three feet"
  four_feet     | "Four feet"
  five_feet     | "Five feet"
}

// The body has four stumps, each between a pair of these outlines.
pub fn body_has_outline(lane: Lane) -> Bool { lane is 0 | 2 | 3 | 5 | 7 | 9 | 10 | 12 }

pub fn Plate.feet_have_outline(self, lane: Lane) -> Bool {
  match self {
    :three_feet => lane is 1 | 3 | 5 | 7 | 9 | 11
    :four_feet => lane is 1 | 3 | 4 | 6 | 7 | 9 | 10 | 12
    :five_feet => lane is 0 | 2 | 3 | 4 | 5 | 7 | 8 | 9 | 10 | 12
  }
}

// Coming from the left, each outline leads from open air into the elephant, or out again. So a gap
// that isn't under the body is open to the sky, and one that isn't over a foot is over the ground.
pub fn is_under_body(gap: Gap) -> Bool { is_inside(gap, lane => body_has_outline(lane)) }

pub fn Plate.is_over_foot(self, gap: Gap) -> Bool {
  is_inside(gap, lane => @feet_have_outline(lane))
}

fn is_inside(gap: Gap, has_outline: fn(Lane) -> Bool) -> Bool {
  var inside = false
  for lane in 0..gap {
    if has_outline(lane) { inside = not inside }
  }

  inside
}

fn sketch(is_solid: fn(Gap) -> Bool) -> Text {
  List.filled_by(lanes + 1, gap => if is_solid(gap) { "#" } else { "." }).join("")
}

expect sketch(gap => is_under_body(gap)) == ".##.##..##.##."
expect sketch(gap => Plate.three_feet.is_over_foot(gap)) == "..##..##..##.."
expect sketch(gap => Plate.four_feet.is_over_foot(gap)) == "..##.##.##.##."
expect sketch(gap => Plate.five_feet.is_over_foot(gap)) == ".##.#.##.#.##."
