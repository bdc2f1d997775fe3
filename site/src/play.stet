// The game that's being played.
import ./rules/board { Move }
import ./rules/contest { Contest, Setup }
import ./words

pub var contest = Contest(Setup {})
pub live game = @contest.game()
pub live last_move = @contest.moves.last()

// What the latest move did.
pub live news = match @last_move {
  some(move) => words.report(@contest.game_after(@contest.moves.size - 1), move)
  none => ""
}

pub live can_move = not @game.is_over()

pub fn make_move(move: Move) {
  if @contest.after(move) is some(next) { @contest = next }
}
