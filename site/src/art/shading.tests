import ../rules/helpers { board_drawn, leaky_rows }

// Whether the engraving has ink within 12 units of a point.
fn is_inked(x: F64, y: F64) -> Bool {
  path = layer(board_drawn(:three_feet, leaky_rows).layout).path
  path.replace("M", "").replace("Z", "L").split('L').list().any(pair => {
    (across, down) = pair.cut(' ')
    point = Point { x: across.to_float() else 0.0, y: (down else "").to_float() else 0.0 }
    (point - Point { x, y }).length() < 12.0
  })
}

test "a leg is engraved from end to end, and a leak only at its solid end" {
  (top, bottom) = (436.0, 676.0)
  expect is_inked(846.0, top) and is_inked(800.0, bottom)
  expect not is_inked(606.0, top) and is_inked(606.0, bottom)
  expect is_inked(702.0, top) and not is_inked(702.0, bottom)
  expect not is_inked(774.0, top)
}
