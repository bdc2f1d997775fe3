import ../rules/helpers { board_drawn, leaky_rows }

fn paints(layout: Layout) -> Text { layers(layout)[1..].map(layer => layer.fill.name).join(" ") }

test "each region is tinted by what it touches" {
  expect paints(board_drawn(:three_feet, leaky_rows).layout)
    == "open_air hide sky_in_foot body_in_ground sky_in_foot body_in_ground open_air hide open_air"
}

test "a region that touches nothing yet is left white" {
  layout = board_drawn(:four_feet, [`|\`]).layout
  expect paint_of(layout, Patch { seam: 1, gap: 1 }) == :paper
}

test "a strip that has scored is tinted along the side of an empty space" {
  // The leg runs down the left side of B1, which is the stretch from x = 342 to 366.
  side_of_b1 = "M366.0 490.0C366.0 512.0 366.0 534.0 366.0 556.0H342"
  before = board_drawn(:five_feet, ["|."]).layout
  after = board_drawn(:five_feet, ["|. __ __ __ __ __", "__ __ __ __ __ __", "|."]).layout
  expect not layers(before).any(layer => layer.path.contains(side_of_b1))
  expect layers(after).any(layer => layer.fill == :hide and layer.path.contains(side_of_b1))
}

test "a margin is left white until a tile decides whether it has an outline" {
  left_of_b1 = "M294 490h48v66h-48Z"
  expect blank(board_drawn(:four_feet, []).layout).contains(left_of_b1)
  expect not blank(board_drawn(:four_feet, ["|."]).layout).contains(left_of_b1)
}
