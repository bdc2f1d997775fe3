// Proves that there's a move to make for as long as there's an empty space.
part of game

// Outlines have reached the first empty space from above, so it's open.
pub proof fn has_a_move(game: Game) {
  claim game.is_over() or any move: Move { game.allows(move) }

  if game.board.layout.tiles.find_where(tile => tile is none) is some(space) {
    open_space_has_a_move(game, space)
  }
}

// An open space is never a dead end, even for a player who has no joins left. A tile with an
// outline in every lane that may have one fits there, and leaves no lane bare that wasn't already,
// so it strands no neighbor.
pub proof fn open_space_has_a_move(game: Game, space: Space) {
  require game.is_open(space)
  claim any tile: Tile { game.allows(Move { space, tile }) }

  layout = game.board.layout
  fullest =
    Tile.between(fullest_edge(layout.needs_above(space)), fullest_edge(layout.needs_below(space)))
  prove game.board.misfit(Move { space, tile: fullest }) is none
}

spec fn fullest_edge(needs: Needs) -> Edge {
  if needs.left == some(false) {
    :right
  } else if needs.right == some(false) {
    :left
  } else {
    :both
  }
}
