// What's certain about the rest of a game: whether its score is settled, and who wins with best
// play.
import ./best_play { always_ends_with, both_cannot_win, can_win, standing }
import ./board { Move }
import ./game { Game }
import ./opponent { Level }
import ./score { Player, Totals }
import ./search

// With fewer tiles than this, the search would take too long.
pub const tiles_to_be_sure = 10

// The final points, if every legal way of filling the board gives the same ones.
pub fn settled_score(game: Game) -> Totals? {
  claim every totals: Totals { (result == totals) == always_ends_with(game, totals) }

  var ending = copy game
  while ending.legal_moves().first() is some(move) {
    invariant every totals: Totals {
      if always_ends_with(game, totals) { always_ends_with(ending, totals) }
    }

    ending = ending.after(move) else panic("a listed move isn't legal")
  }

  proof search.no_upset_is_settled(game, ending.totals())
  if search.sure_move(game, :upset(ending.totals())) is none { ending.totals() } else { none }
}

// Who wins an unfinished position with best play, or none for a draw, and a move that keeps it so.
pub type Outlook { pub readonly game: Game, pub readonly winner: Player?, pub readonly move: Move }
  claim every player: Player { (@winner == player) == can_win(@game, player) }
  claim @game.after(@move) is some(next)
    and standing(next, @game.to_move) == standing(@game, @game.to_move)

pub fn Outlook.new(game: Game) -> Outlook {
  require not game.is_over()
  claim result.game == game

  (mover, other) = (game.to_move, game.to_move.other())
  proof both_cannot_win(game, mover)
  prove every move: Move, player: Player {
    if game.after(move) is some(next) {
      search.is_forced(next, :win(player)) == can_win(next, player)
    }
  } by {
    if game.after(move) is some(next) { search.forcing_a_win_is_winning(next, player) }
  }

  if search.sure_move(game, :win(mover)) is some(move) {
    return Outlook { game, winner: mover, move }
  }

  if search.sure_move(game, :win(other)) is some(move) {
    return Outlook { game, winner: none, move }
  }

  // Every move loses, so it only has to look sensible.
  move = opponent.choose(game, Level.apprentice.effort, 0) else panic("there's no move")
  Outlook { game, winner: other, move }
}

// A move that should have been made, and whether it would have won or only drawn.
pub data Slip { better: Move, would_have_won: Bool }

// Judges the move that led from one position to the next. No move can improve the verdict for its
// own player, so any change is for the worse.
pub fn slip_between(before: Outlook, after: Outlook) -> Slip? {
  spec mover = before.game.to_move
  claim if any move: Move { before.game.after(move) == after.game } {
    (result is not none) == (standing(after.game, mover) < standing(before.game, mover))
      and if result is some(slip) {
        before.game.after(slip.better) is some(instead)
          and standing(instead, mover) == standing(before.game, mover)
          and standing(instead, mover) == if slip.would_have_won { 1 } else { 0 }
      }
  }

  if after.winner == before.winner { return none }
  Slip { better: before.move, would_have_won: before.winner is not none }
}
