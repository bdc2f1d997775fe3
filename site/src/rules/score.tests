import ./helpers { board_drawn, leaky_rows, random_board }
import ./plate { Plate }
import ./tile { Side }

fn verdicts(board: Board) -> Text {
  strips(board.layout).map(strip => strip.verdict.name).join(" ")
}

test "nothing scores on an empty board" (plate: Plate) {
  expect strips(Board(plate).layout).is_empty()
}

test "a strip scores as soon as nothing can keep it from running from top to bottom" {
  expect verdicts(board_drawn(:five_feet, ["|. __ __ __ __ __", ".|"])) == ""
  expect verdicts(board_drawn(:five_feet, ["|. __ __ __ __ __", ".| __ __ __ __ __", "|."]))
    == "leg"
}

test "four sound legs, two of which bend to reach their feet" {
  board = board_drawn(:four_feet, [
    `\\ || .| .| .| |.`,
    `|| \\ \\ |. || .|`,
    `.| \\ |. || .| |.`,
    `|. || .| |. || .|`,
  ])
  expect verdicts(board) == "leg leg leg leg"
  expect points_for(:anatomist, strips(board.layout)) == 12
}

test "a merge turns the strips beyond it inside out, and a second one turns them back" {
  board = board_drawn(:three_feet, leaky_rows)
  expect verdicts(board) == "sky_in_foot body_in_ground sky_in_foot body_in_ground leg"
  expect points_for(:illusionist, strips(board.layout)) == 8
  expect points_for(:anatomist, strips(board.layout)) == 3
}

// The plain model below draws a finished board in pixels, and finds its regions by flooding them.
const scale = 4
const width = scale * (lanes + 1)
const height = scale * rows + 1

fn pixel(x: Int, y: Int) -> Int { y * width + x }

fn ink_of(layout: Layout) -> Set<Int> {
  var ink = Set<Int>()
  for space, slot in layout.tiles {
    tile = slot else panic("the board isn't finished")
    top = scale * (space / 6)
    left = scale * (2 * (space % 6) + space / 6 % 2 + 1)
    for from in Side.all.filter(side => tile.top.has(side)) {
      for to in Side.all.filter(side => tile.bottom.has(side) and (tile != :pair or side == from)) {
        for step in 0..=scale {
          ink.add(pixel(left + scale * Int(from) + step * (Int(to) - Int(from)), top + step))
        }
      }
    }
  }

  for row in 0..rows {
    margin = scale * if row % 2 == 0 { lanes } else { 1 }
    if row == 0 or ink.has(pixel(margin, scale * row)) {
      for step in 0..=scale { ink.add(pixel(margin, scale * row + step)) }
    }
  }

  ink
}

// Inks over the region that a pixel is in, and returns its pixels.
fn flood(edit ink: Set<Int>, x: Int, y: Int) -> Set<Int> {
  var region = Set<Int>()
  var waiting: List<(Int, Int)> = [(x, y)]
  while waiting.pop() is some((across, down)) {
    if not (0 <= across < width and 0 <= down < height) or ink.has(pixel(across, down)) { continue }
    ink.add(pixel(across, down))
    region.add(pixel(across, down))
    waiting.extend([(across - 1, down), (across + 1, down), (across, down - 1), (across, down + 1)])
  }

  region
}

fn flooded_verdicts(layout: Layout) -> Text {
  var ink = ink_of(layout), found = List<Text>()
  gaps = List.filled_by(lanes + 1, gap => gap)
  for gap in gaps {
    region = flood(edit ink, scale * gap + 2, height - 1)
    tops = gaps.filter(top => region.has(pixel(scale * top + 2, 0)))
    bottoms = gaps.filter(bottom => region.has(pixel(scale * bottom + 2, height - 1)))
    (body, sky) =
      (tops.any(top => plate.is_under_body(top)), tops.any(top => not plate.is_under_body(top)))
    foot = bottoms.any(bottom => layout.plate.is_over_foot(bottom))
    ground = bottoms.any(bottom => not layout.plate.is_over_foot(bottom))
    if body and foot { found.push("leg") }
    if sky and foot { found.push("sky_in_foot") }
    if body and ground { found.push("body_in_ground") }
  }

  found.join(" ")
}

test "the verdicts are those that flooding a picture gives" (plate: Plate, seed: u32) {
  board = random_board(plate, seed)
  expect verdicts(board) == flooded_verdicts(board.layout)
}
