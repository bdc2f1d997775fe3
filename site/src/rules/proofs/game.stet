// Proves that there's a move to make for as long as there's an empty space.
part of game

// Outlines have reached the first empty space from above. A tile with an outline in every lane that
// may have one fits there, and leaves no lane bare that wasn't already, so it strands no neighbor.
pub proof fn has_a_move(game: Game) {
  claim game.is_over() or any move: Move { game.allows(move) }

  layout = game.board.layout
  if layout.tiles.find_where(tile => tile is none) is some(space) {
    fullest =
      Tile.between(fullest_edge(layout.needs_above(space)), fullest_edge(layout.needs_below(space)))
    prove game.is_open(space)
    prove game.board.misfit(Move { space, tile: fullest }) is none
    prove any tile: Tile { game.allows(Move { space, tile }) }
  }
}

spec fn fullest_edge(needs: Needs) -> Edge {
  if needs.left == some(false) {
    :right
  } else if needs.right == some(false) {
    :left
  } else {
    :both
  }
}
