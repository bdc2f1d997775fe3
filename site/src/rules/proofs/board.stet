// Proves that the board keeps the rules as the rulebook has them, and refuses nothing else.
part of board

pub proof fn board_keeps_the_rules(board: Board) {
  claim rulebook.outlines_meet(board.layout) and rulebook.every_space_has_a_tile(board.layout)

  meeting_agrees(board.layout)
  having_tiles_agrees(board.layout)
}

pub proof fn board_takes_what_the_rules_allow(board: Board, move: Move) {
  claim (board.misfit(move) is none) == rulebook.can_take(board.layout, move)

  after = board.layout.after(move)
  meeting_agrees(after)
  if after.outlines_meet() { having_tiles_agrees(after) }
}

// The reason that a player is given is true.
pub proof fn misfit_is_true(board: Board, move: Move) {
  spec after = board.layout.after(move)
  claim match board.misfit(move) {
    some(:taken) => board.layout.tiles[move.space] is not none
    some(:mismatch) => not rulebook.outlines_meet(after)
    some(:strands(space)) =>
      after.tiles[space] is none and not rulebook.has_a_tile_for(after, space)
    none => true
  }

  meeting_agrees(after)
  if board.layout.tiles[move.space] is none { fitting_is_meeting(board.layout, move) }
  if board.misfit(move) is some(:strands(space)) {
    prove after.tiles[space] is none and not after.has_a_tile_for(space)
    having_a_tile_agrees(after, space)
  }
}

// The code's view of a lane is what the tiles show.
pub proof fn reads_what_is_drawn(layout: Layout, seam: Seam, lane: Lane) {
  claim layout.from_above(seam, lane) == rulebook.drawn_above(layout, seam, lane)
  claim layout.from_below(seam, lane) == rulebook.drawn_below(layout, seam, lane)
}

proof fn meeting_agrees(layout: Layout) {
  claim layout.outlines_meet() == rulebook.outlines_meet(layout)

  prove every seam: Seam, lane: Lane {
    layout.from_above(seam, lane) == rulebook.drawn_above(layout, seam, lane)
      and layout.from_below(seam, lane) == rulebook.drawn_below(layout, seam, lane)
  }
}

proof fn fitting_is_meeting(layout: Layout, move: Move) {
  require layout.outlines_meet() and layout.tiles[move.space] is none
  claim layout.fits(move.space, move.tile) == layout.after(move).outlines_meet()
}

proof fn having_a_tile_agrees(layout: Layout, space: Space) {
  require layout.outlines_meet() and layout.tiles[space] is none
  claim layout.has_a_tile_for(space) == rulebook.has_a_tile_for(layout, space)

  prove every tile: Tile {
    layout.fits(space, tile) == rulebook.outlines_meet(layout.after(Move { space, tile }))
  } by {
    fitting_is_meeting(layout, Move { space, tile })
    meeting_agrees(layout.after(Move { space, tile }))
  }
}

proof fn having_tiles_agrees(layout: Layout) {
  require layout.outlines_meet()
  claim rulebook.every_space_has_a_tile(layout) == every space: Space {
    if layout.tiles[space] is none { layout.has_a_tile_for(space) }
  }

  prove every space: Space {
    if layout.tiles[space] is none {
      layout.has_a_tile_for(space) == rulebook.has_a_tile_for(layout, space)
    }
  } by {
    having_a_tile_agrees(layout, space)
  }
}
