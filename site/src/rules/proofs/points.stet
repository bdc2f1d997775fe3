// Proves that the points on the scoreboard are those of the strips, and that they never fall.
part of game

pub proof fn points_are_three_a_leg_and_two_a_leak(game: Game) {
  spec scored = score.strips(game.board.layout)
  claim game.points(:anatomist) == 3 * scored.count(strip => strip.kind == :leg)
  claim game.points(:illusionist) == 2 * scored.count(strip => strip.kind != :leg)
}

pub proof fn no_move_takes_points_away(game: Game, move: Move, player: Player) {
  claim if game.after(move) is some(next) { next.points(player) >= game.points(player) }

  if game.after(move) is some(next) {
    score.strips_are_kept(game.board, next.board, move)
    pigeonhole(
      game.strips().filter(strip => strip.kind == :leg),
      strip => strip,
      next.strips().filter(strip => strip.kind == :leg),
    )
    pigeonhole(
      game.strips().filter(strip => strip.kind != :leg),
      strip => strip,
      next.strips().filter(strip => strip.kind != :leg),
    )
  }
}
