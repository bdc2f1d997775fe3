// Proves that a list of moves stands for the game that playing them gives.
part of contest

// The Illusionist has the even turns, counting from 0.
spec fn player_of(turn: Int) -> Player {
  if turn % 2 == 0 { :illusionist } else { :anatomist }
}

spec fn Contest.is_by_a_person(self, turn: Int) -> Bool {
  turn >= @inherited and (@setup.rival is none or player_of(turn) == @setup.side)
}

// The game after these moves, or none if one of them isn't allowed.
spec fn position(plate: Plate, moves: [Move]) -> Game? {
  claim if result is some(game) { game.to_move == player_of(moves.size) }

  last = moves.last() else return Game(plate)
  (try position(plate, moves[..moves.size - 1])).after(last)
}

proof fn each_step_is_legal(plate: Plate, moves: [Move], count: Int) {
  require 0 <= count <= moves.size
  claim if position(plate, moves) is not none { position(plate, moves[..count]) is not none }
}

// The Illusionist places the first tile, and the Anatomist the 24th and last.
pub proof fn turns_alternate_until_the_board_is_full(contest: Contest) {
  claim contest.game().to_move == player_of(contest.moves.size)
  claim contest.game().is_over() == (contest.moves.size == 24)

  each_move_fills_a_space(contest.setup.plate, contest.moves)
}

proof fn each_move_fills_a_space(plate: Plate, moves: [Move]) {
  claim if position(plate, moves) is some(game) {
    game.board.layout.tiles.count(tile => tile is not none) == moves.size
  }

  if not moves.is_empty() { each_move_fills_a_space(plate, moves[..moves.size - 1]) }
}

// Undo puts back just what a person's move and the page's answer changed.
pub proof fn undo_takes_back_a_move(contest: Contest, move: Move, answer: Move) {
  require contest.is_by_a_person(contest.moves.size)
  claim if contest.after(move) is some(next) { next.undone() == some(contest) }
  claim if contest.setup.rival is not none and contest.after(move)?.after(answer) is some(next) {
    next.undone() == some(contest)
  }
}
