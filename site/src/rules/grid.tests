fn name(space: Space?) -> Text { space.map(found => name_of(found)) else "-" }

fn across(look: fn(Lane) -> Space?) -> Text {
  List.filled_by(lanes, lane => name(look(lane))).join(" ")
}

test "rows are laid like bricks, with the margin on alternate sides" {
  expect across(lane => space_at(0, lane)) == "A1 A1 A2 A2 A3 A3 A4 A4 A5 A5 A6 A6 -"
  expect across(lane => space_at(3, lane)) == "- D1 D1 D2 D2 D3 D3 D4 D4 D5 D5 D6 D6"
}

test "a lane runs through a margin to the next space" {
  expect across(lane => space_below(1, lane)) == "C1 B1 B1 B2 B2 B3 B3 B4 B4 B5 B5 B6 B6"
  expect across(lane => space_above(3, lane)) == "C1 C1 C2 C2 C3 C3 C4 C4 C5 C5 C6 C6 B6"
}

test "a margin in the first or last row leads off the board" {
  expect space_above(1, 12) is none and space_below(3, 0) is none
}
