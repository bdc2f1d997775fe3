import ../rules/grid
import ../rules/plate

test "the body's outline stops at the grid in just the lanes that the rules give" {
  outline = back + belly.join("")
  for lane in 0..grid.lanes {
    expect outline.contains("{sheet.lane_x(lane)} {sheet.grid_top}") == plate.body_has_outline(lane)
  }
}
