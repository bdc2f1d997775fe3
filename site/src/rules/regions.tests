import ./helpers { board_drawn }

// The regions along a seam, each shown by the gap at which it starts, or by * if that's lower down.
fn starts(board: Board, seam: Seam) -> Text {
  List
    .filled_by(grid.lanes + 1, gap => {
      start = region_of(board.layout, Patch { seam, gap })
      if start.seam == 0 { "{start.gap}" } else { "*" }
    })
    .join(" ")
}

test "each stump, and each piece of sky, starts one region" {
  expect starts(Board(:four_feet), 0) == "0 1 1 3 4 4 6 6 8 8 10 11 11 13"
}

test "a bend moves the border between two regions" {
  expect starts(board_drawn(:four_feet, [`\\`]), 1).starts_with("0 0 1 ")
  expect starts(board_drawn(:four_feet, ["|."]), 1).starts_with("0 1 1 ")
}

test "a pair lets the region between them through, and a merge ends it" {
  expect starts(board_drawn(:four_feet, ["|. ||"]), 1).starts_with("0 1 1 3 4 ")
  expect starts(board_drawn(:four_feet, ["|. |/"]), 1).starts_with("0 1 1 4 4 ")
}

test "a fork starts a region of its own" {
  expect starts(board_drawn(:four_feet, [`|\`]), 1).starts_with("0 * 1 ")
}
