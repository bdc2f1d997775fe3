// Perfect play, found by trying every ending, as a standard to hold the opponent to.
import ./board { Move }
import ./game { Game }
import ./grid
import ./score { Player, Totals }

pub fn played(game: Game, move: Move) -> Game { game.after(move) else panic("a move was refused") }

// Whether a player can win, whatever the other does.
fn can_win(game: Game, player: Player) -> Bool {
  if game.is_over() { return game.leader() == player }
  if game.to_move == player {
    game.legal_moves().any(move => can_win(played(game, move), player))
  } else {
    game.legal_moves().all(move => can_win(played(game, move), player))
  }
}

pub fn is_winning(game: Game, move: Move) -> Bool { can_win(played(game, move), game.to_move) }

pub fn winning_moves(game: Game) -> List<Move> {
  game.legal_moves().filter(move => is_winning(game, move))
}

// Returns none for a draw.
pub fn winner_of(game: Game) -> Player? { Player.all.first_where(player => can_win(game, player)) }

// Each score with which the game could end.
pub fn final_scores(game: Game) -> List<Totals> {
  var positions = Set.of([game])
  while not positions.keys()[0].is_over() {
    positions =
      Set.of(positions.keys().flat_map(it => it.legal_moves().map(move => played(it, move))))
  }

  Set.of(positions.keys().map(ending => Totals {
    anatomist: ending.points(:anatomist),
    illusionist: ending.points(:illusionist),
  })).keys()
}

// How far apart two moves are from left to right. A space is two lanes wide.
pub fn lanes_between(one: Move, other: Move) -> Int {
  (grid.lane_of(one.space, :left) - grid.lane_of(other.space, :left)).abs()
}
