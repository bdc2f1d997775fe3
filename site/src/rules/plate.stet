// What's already drawn when a game begins: the body above the grid, and the feet below it.
import ./grid { Gap, Lane, lanes }

// Every plate has the same body, and feet of its own.
pub table Plate | label: Str   | foot_count: Int {
  three_feet    | "Three feet" | 3
  four_feet     | "Four feet"  | 4
  five_feet     | "Five feet"  | 5
}

// The body has four stumps. Every other gap is open to the sky.
pub fn is_under_body(gap: Gap) -> Bool { gap is 1 | 2 | 4 | 5 | 8 | 9 | 11 | 12 }

// Every other gap is over the ground.
pub fn Plate.is_over_foot(self, gap: Gap) -> Bool {
  match self {
    :three_feet => gap is 2 | 3 | 6 | 7 | 10 | 11
    :four_feet => gap is 2 | 3 | 5 | 6 | 8 | 9 | 11 | 12
    :five_feet => gap is 1 | 2 | 4 | 6 | 7 | 9 | 11 | 12
  }
}

pub fn body_has_outline(lane: Lane) -> Bool { is_under_body(lane) != is_under_body(lane + 1) }

pub fn Plate.feet_have_outline(self, lane: Lane) -> Bool {
  @is_over_foot(lane) != @is_over_foot(lane + 1)
}

fn sketch(has_outline: fn(Lane) -> Bool) -> Text {
  List.filled_by(lanes, lane => if has_outline(lane) { "|" } else { "." }).join("")
}

expect sketch(lane => body_has_outline(lane)) == "|.||.|.|.||.|"
expect sketch(lane => Plate.three_feet.feet_have_outline(lane)) == ".|.|.|.|.|.|."
expect sketch(lane => Plate.four_feet.feet_have_outline(lane)) == ".|.||.||.||.|"
expect sketch(lane => Plate.five_feet.feet_have_outline(lane)) == "|.||||.||||.|"
