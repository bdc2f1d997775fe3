import ./helpers { board_drawn, move_at, space_named }

fn tiles_for(board: Board, name: Str) -> Text {
  Tile.all
    .filter(tile => board.misfit(move_at(name, tile)) is none)
    .map(tile => tile.name)
    .join(" ")
}

test "a tile has to meet the outlines of the body and the feet" {
  board = Board(:three_feet)
  expect tiles_for(board, "A2") == "pair merge_left merge_right"
  expect tiles_for(board, "D2") == "straight_left bend_left merge_left"
  expect board.misfit(move_at("A2", :bend_left)) == some(:mismatch)
}

test "a space takes only one tile" {
  board = board_drawn(:three_feet, ["__ ||"])
  expect board.misfit(move_at("A2", :pair)) == some(:taken)
}

test "a tile can't leave the space below it without an outline" {
  board = board_drawn(:four_feet, ["|."])
  expect board.misfit(move_at("A2", :merge_right)) == some(:strands(space_named("B1")))
  expect tiles_for(board, "A2") == "pair merge_left"
}

test "a tile can't leave the space above it without an outline" {
  board = board_drawn(:three_feet, ["__ __ __ __ __ __", "|. __ __ __ __ __"])
  expect board.misfit(move_at("B2", :straight_right)) == some(:strands(space_named("A2")))
}

test "an outline in a margin has to be met by the tile two rows down" {
  board = board_drawn(:three_feet, ["|."])
  expect board.misfit(move_at("C1", :straight_right)) == some(:mismatch)
  expect board.misfit(move_at("C1", :bend_right)) is none
}

test "a bare margin counts against the space at its other end" {
  // No outline comes up from the feet in lane 0, so C1 needs one from D1.
  expect Board(:three_feet).misfit(move_at("D1", :bend_left)) == some(:strands(space_named("C1")))
}
