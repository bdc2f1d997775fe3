// Perfect play, found by trying every ending, as a standard to hold the opponent to.
import ./board { Move }
import ./game { Game }
import ./grid
import ./score { Player }

pub fn played(game: Game, move: Move) -> Game { game.after(move) else panic("a move was refused") }

// Whether a player can win, whatever the other does.
fn can_win(game: Game, player: Player) -> Bool {
  if game.is_over() { return game.leader() == player }
  if game.to_move == player {
    game.legal_moves().any(move => can_win(played(game, move), player))
  } else {
    game.legal_moves().all(move => can_win(played(game, move), player))
  }
}

pub fn is_winning(game: Game, move: Move) -> Bool { can_win(played(game, move), game.to_move) }

pub fn winning_moves(game: Game) -> List<Move> {
  game.legal_moves().filter(move => is_winning(game, move))
}

// How far apart two moves are from left to right. A space is two lanes wide.
pub fn lanes_between(one: Move, other: Move) -> Int {
  (grid.lane_of(one.space, :left) - grid.lane_of(other.space, :left)).abs()
}
