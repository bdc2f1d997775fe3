// Proves that two patches get the same name exactly when there's a way between them that crosses no
// outline.
part of regions

spec fn steps_left(layout: Layout, patch: Patch) -> Int {
  if patch.seam == 0 { return patch.gap }
  grid.lanes + 2 * patch.seam - if runs_through(layout, patch.seam - 1, patch.gap) { 1 } else { 0 }
}

// No region is split in two.
pub proof fn connected_patches_share_a_name(board: Board, way: [Patch]) {
  require is_way(board.layout, way) and not way.is_empty()
  claim region_of(board.layout, way[0]) == region_of(board.layout, way[way.size - 1])

  if way.size > 1 {
    (before, last) = (way[way.size - 2], way[way.size - 1])
    connected_patches_share_a_name(board, way[..way.size - 1])
    if opens_onto(board.layout, before, last) {
      neighbors_share_a_name(board, before, last)
    } else {
      // The way's last step goes left or up.
      neighbors_share_a_name(board, last, before)
    }
  }
}

proof fn neighbors_share_a_name(board: Board, from: Patch, to: Patch) {
  require opens_onto(board.layout, from, to)
  claim region_of(board.layout, from) == region_of(board.layout, to)

  if to.seam == from.seam {
    bare_lane_is_seen(board, from.seam, from.gap)
    bare_lane_divides_nothing(board, from.seam, from.gap)
  } else if not runs_through(board.layout, from.seam, from.gap) {
    // The way goes down the middle of a tile that has one straight outline. The code goes round by
    // that tile's bare lane, to the side of its space.
    is_left = board.layout.tiles[rulebook.space_over(from.seam, from.gap)] == some(:straight_right)
    lane = if is_left { from.gap - 1 } else { from.gap }
    bare_lane_divides_nothing(board, from.seam, lane)
    bare_lane_divides_nothing(board, to.seam, lane)
  }
}

proof fn bare_lane_is_seen(board: Board, seam: Seam, lane: Lane) {
  claim (board.layout.crossing(seam, lane) == some(false))
    == rulebook.is_bare(board.layout, seam, lane)

  reads_what_is_drawn(board.layout, seam, lane)
}

proof fn bare_lane_divides_nothing(board: Board, seam: Seam, lane: Lane) {
  require board.layout.crossing(seam, lane) == some(false)

  spec left = Patch { seam, gap: lane }
  spec right = Patch { seam, gap: lane + 1 }
  claim region_of(board.layout, left) == region_of(board.layout, right)

  if seam > 0 {
    if grid.space_at(seam - 1, lane) is none {
      bare_lane_divides_nothing(board, seam - 1, lane)
    } else if grid.side_of(seam - 1, lane) == :left {
      // The patch in the middle of the space above steps back across the bare lane.
      prove step_back(board.layout, right) == left
    } else {
      // It does so here too, since the space's other lane can't also be bare.
      prove step_back(board.layout, left) == right
    }
  }
}

// No two regions are taken for one, since every patch has a way to the one that names its region.
pub proof fn each_patch_reaches_its_name(layout: Layout, patch: Patch) {
  spec way = way_back(layout, patch)
  claim is_way(layout, way) and way.first() == region_of(layout, patch) and way.last() == patch

  decreases steps_left(layout, patch)

  if step_back(layout, patch) is some(back) {
    each_patch_reaches_its_name(layout, back)
    step_crosses_no_outline(layout, patch, back)
  }
}

proof fn step_crosses_no_outline(layout: Layout, patch: Patch, back: Patch) {
  require step_back(layout, patch) == some(back)
  claim opens_onto(layout, patch, back) or opens_onto(layout, back, patch)
}

spec fn way_back(layout: Layout, patch: Patch) -> [Patch] {
  decreases steps_left(layout, patch)

  back = step_back(layout, patch) else return [patch]
  way_back(layout, back) + [patch]
}

// A region is in one piece at each seam: there's no outline between any two of its patches there.
pub proof fn region_is_unbroken(board: Board, seam: Seam, left: Gap, right: Gap, lane: Lane) {
  spec layout = board.layout

  require left <= lane < right
  require region_of(layout, Patch { seam, gap: left })
    == region_of(layout, Patch { seam, gap: right })

  claim layout.crossing(seam, lane) == some(false)

  decreases (seam, right)

  if seam == 0 {
    if lane < right - 1 { region_is_unbroken(board, 0, left, right - 1, lane) }
  } else {
    // Both patches come from one region in the seam above, which is unbroken. That can't span
    // a whole space, since every space has an outline at its top.
    (from, to) = (gap_above(layout, seam, left), gap_above(layout, seam, right))
    comes_from_above(board, seam, left)
    comes_from_above(board, seam, right)
    prove region_of(layout, Patch { seam: seam - 1, gap: from })
      == region_of(layout, Patch { seam: seam - 1, gap: to })
    prove every above: Lane {
      if from <= above < to { layout.crossing(seam - 1, above) == some(false) }
    } by {
      region_is_unbroken(board, seam - 1, from, to, above)
    }

    if grid.space_at(seam - 1, lane) is some(space) {
      prove layout.crossing(seam - 1, grid.lane_of(space, :left)) != some(false)
        or layout.crossing(seam - 1, grid.lane_of(space, :right)) != some(false)
      prove not (from <= grid.lane_of(space, :left) and grid.lane_of(space, :right) < to)
    }
  }
}

// Where a patch's region was at the seam above, if it doesn't start at this one.
spec fn gap_above(layout: Layout, seam: Seam, gap: Gap) -> Gap {
  if step_back(layout, Patch { seam, gap }) is some(back) { back.gap } else { gap }
}

proof fn comes_from_above(board: Board, seam: Seam, gap: Gap) {
  require seam > 0

  spec patch = Patch { seam, gap }
  spec above = Patch { seam: seam - 1, gap: gap_above(board.layout, seam, gap) }
  claim if step_back(board.layout, patch) is not none {
    region_of(board.layout, patch) == region_of(board.layout, above)
      and runs_through(board.layout, above.seam, above.gap)
  }
}

// Once a patch is known to lead to the body or the sky, no later tile changes where it leads.
pub proof fn region_is_kept(board: Board, move: Move, patch: Patch) {
  require board.misfit(move) is none and region_of(board.layout, patch).seam == 0
  claim region_of(board.layout.after(move), patch) == region_of(board.layout, patch)
  decreases steps_left(board.layout, patch)

  prove step_back(board.layout.after(move), patch) == step_back(board.layout, patch)

  if step_back(board.layout, patch) is some(back) { region_is_kept(board, move, back) }
}
