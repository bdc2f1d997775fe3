// What a settled score and best play mean, in the words that the claims use. These try every legal
// move in every order, and share nothing with the search.
import ./board { Move }
import ./game { Game }
import ./score { Player, Totals }

pub spec fn spaces_left(game: Game) -> Int { game.board.layout.tiles.count(tile => tile is none) }

// Whether every legal way of filling the board gives these final points.
pub spec fn always_ends_with(game: Game, totals: Totals) -> Bool {
  decreases spaces_left(game)

  if game.is_over() { return game.totals() == totals }
  every move: Move {
    if game.after(move) is some(next) { always_ends_with(next, totals) }
  }
}

// Whether a player can win, whatever the other does.
pub spec fn can_win(game: Game, player: Player) -> Bool {
  decreases spaces_left(game)

  if game.is_over() { return game.leader() == player }
  if game.to_move == player {
    any move: Move { game.after(move) is some(next) and can_win(next, player) }
  } else {
    every move: Move {
      if game.after(move) is some(next) { can_win(next, player) }
    }
  }
}

// How a player stands with best play: 1 if they win, -1 if they lose, and 0 for a draw.
pub spec fn standing(game: Game, player: Player) -> Int {
  if can_win(game, player) { 1 } else if can_win(game, player.other()) { -1 } else { 0 }
}

// So a verdict names the only winner.
pub proof fn both_cannot_win(game: Game, player: Player) {
  claim not (can_win(game, player) and can_win(game, player.other()))
  decreases spaces_left(game)

  prove every move: Move {
    if game.after(move) is some(next) {
      not (can_win(next, player) and can_win(next, player.other()))
    }
  } by {
    if game.after(move) is some(next) { both_cannot_win(next, player) }
  }
}
