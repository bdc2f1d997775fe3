// Proves that two patches get the same name exactly when there's a way between them that crosses no
// outline.
part of regions

spec fn steps_left(layout: Layout, patch: Patch) -> Int {
  if patch.seam == 0 { return patch.gap }
  grid.lanes + 2 * patch.seam - if runs_through(layout, patch.seam - 1, patch.gap) { 1 } else { 0 }
}

// Whether `to` is just right of `from`, or just below it, with no outline between them.
spec fn opens_onto(layout: Layout, from: Patch, to: Patch) -> Bool {
  if to.seam == from.seam and to.gap == from.gap + 1 {
    return layout.crossing(from.seam, from.gap) == some(false)
  }

  to.gap == from.gap and to.seam == from.seam + 1 and runs_through(layout, from.seam, from.gap)
}

spec fn is_way(layout: Layout, way: [Patch]) -> Bool {
  every i in 1..way.size {
    opens_onto(layout, way[i - 1], way[i]) or opens_onto(layout, way[i], way[i - 1])
  }
}

// No region is split in two.
pub proof fn connected_patches_share_a_name(board: Board, way: [Patch]) {
  require is_way(board.layout, way) and not way.is_empty()
  claim region_of(board.layout, way[0]) == region_of(board.layout, way[way.size - 1])

  if way.size > 1 {
    (before, last) = (way[way.size - 2], way[way.size - 1])
    connected_patches_share_a_name(board, way[..way.size - 1])
    if opens_onto(board.layout, before, last) {
      neighbors_share_a_name(board, before, last)
    } else {
      neighbors_share_a_name(board, last, before)
    }
  }
}

proof fn neighbors_share_a_name(board: Board, from: Patch, to: Patch) {
  require opens_onto(board.layout, from, to)
  claim region_of(board.layout, from) == region_of(board.layout, to)

  if to.seam == from.seam { bare_lane_divides_nothing(board, from.seam, from.gap) }
}

proof fn bare_lane_divides_nothing(board: Board, seam: Seam, lane: Lane) {
  require board.layout.crossing(seam, lane) == some(false)

  spec left = Patch { seam, gap: lane }
  spec right = Patch { seam, gap: lane + 1 }
  claim region_of(board.layout, left) == region_of(board.layout, right)

  if seam > 0 {
    if grid.space_at(seam - 1, lane) is none {
      bare_lane_divides_nothing(board, seam - 1, lane)
    } else if grid.side_of(seam - 1, lane) == :left {
      prove step_back(board.layout, right) == left
    } else {
      prove step_back(board.layout, left) == right
    }
  }
}

// No two regions are taken for one, since every patch has a way to the one that names its region.
pub proof fn each_patch_reaches_its_name(layout: Layout, patch: Patch) {
  spec way = way_back(layout, patch)
  claim is_way(layout, way) and way.first() == region_of(layout, patch) and way.last() == patch
}

spec fn way_back(layout: Layout, patch: Patch) -> [Patch] {
  decreases steps_left(layout, patch)

  back = step_back(layout, patch) else return [patch]
  way_back(layout, back) + [patch]
}
