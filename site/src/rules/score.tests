import ./helpers { board_drawn, random_boards }
import ./plate { Plate }
import ./samples { leaky_rows }
import ./sketch { Sketch }

fn strip_kinds(board: Board) -> Text {
  strips(board.layout).map(strip => strip.kind.name).join(" ")
}

test "nothing scores on an empty board" (plate: Plate) {
  expect strips(Board(plate).layout).is_empty()
}

test "a strip scores as soon as nothing can keep it from running from top to bottom" {
  expect strip_kinds(board_drawn(:five_feet, ["|. __ __ __ __ __", ".|"])) == ""
  expect strip_kinds(board_drawn(:five_feet, ["|. __ __ __ __ __", ".| __ __ __ __ __", "|."]))
    == "leg"
}

test "four sound legs, two of which bend to reach their feet" {
  board = board_drawn(:four_feet, [
    `\\ || .| .| .| |.`,
    `|| \\ \\ |. || .|`,
    `.| \\ |. || .| |.`,
    `|. || .| |. || .|`,
  ])
  expect strip_kinds(board) == "leg leg leg leg"
  expect points_for(:anatomist, strips(board.layout)) == 12
}

test "a merge turns the strips beyond it inside out, and a second one turns them back" {
  board = board_drawn(:three_feet, leaky_rows)
  expect strip_kinds(board) == "sky_in_foot body_in_ground sky_in_foot body_in_ground leg"
  expect points_for(:illusionist, strips(board.layout)) == 8
  expect points_for(:anatomist, strips(board.layout)) == 3
}

test "at every stage, the legs and leaks are those that flooding a picture gives" (
  plate: Plate,
  seed: u32,
) {
  for board in random_boards(plate, seed) {
    expect strip_kinds(board) == Sketch(board.layout).strip_kinds().join(" ")
  }
}
