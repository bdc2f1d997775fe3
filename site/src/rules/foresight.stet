// What's certain about the rest of a game: whether its score is settled, and who wins with best
// play.
import ./board { Move }
import ./game { Game }
import ./opponent { Level }
import ./score { Player, Totals }
import ./search

// With fewer tiles than this, the search would take too long.
pub const tiles_to_be_sure = 10

// The final points, if every legal way of filling the board gives the same ones.
pub fn settled_score(game: Game) -> Totals? {
  var ending = copy game
  while ending.legal_moves().first() is some(move) { _ = ending.play(move) }

  if search.sure_move(game, :upset(ending.totals())) is none { ending.totals() } else { none }
}

// Who wins an unfinished position with best play, or none for a draw, and a move that keeps it so.
pub type Outlook { pub readonly game: Game, pub readonly winner: Player?, pub readonly move: Move }

pub fn Outlook.new(game: Game) -> Outlook {
  require not game.is_over()

  (mover, other) = (game.to_move, game.to_move.other())
  if search.sure_move(game, :win(mover)) is some(move) {
    return Outlook { game, winner: mover, move }
  }

  if search.sure_move(game, :win(other)) is some(move) {
    return Outlook { game, winner: none, move }
  }

  // Every move loses, so it only has to look sensible.
  move = opponent.choose(game, Level.apprentice.effort, 0) else panic("there's no move")
  Outlook { game, winner: other, move }
}

// A move that should have been made, and whether it would have won or only drawn.
pub data Slip { better: Move, would_have_won: Bool }

// Judges the move that led from one position to the next. No move can improve the verdict for its
// own player, so any change is for the worse.
pub fn slip_between(before: Outlook, after: Outlook) -> Slip? {
  if after.winner == before.winner { return none }
  Slip { better: before.move, would_have_won: before.winner is not none }
}
