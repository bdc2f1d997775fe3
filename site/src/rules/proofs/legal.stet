// Proves that the moves that a game allows are just those that the rulebook calls legal.
part of game

pub proof fn allows_just_the_legal_moves(game: Game, move: Move) {
  claim game.allows(move)
    == rulebook.is_legal(game.board.layout, game.joins_left(game.to_move), move)

  board.board_takes_what_the_rules_allow(game.board, move)
  open_spaces_are_those_reached(game, move.space)
  only_a_chosen_join_is_paid_for(game, move)
}

pub proof fn open_spaces_are_those_reached(game: Game, space: Space) {
  spec layout = game.board.layout
  claim game.is_open(space) == (layout.tiles[space] is none and rulebook.is_reached(layout, space))

  row = grid.row_of(space)
  (left, right) = (grid.lane_of(space, :left), grid.lane_of(space, :right))
  board.reads_what_is_drawn(layout, row, left)
  board.reads_what_is_drawn(layout, row, right)
  board.reads_what_is_drawn(layout, row + 1, left)
  board.reads_what_is_drawn(layout, row + 1, right)
}

pub proof fn only_a_chosen_join_is_paid_for(game: Game, move: Move) {
  claim game.costs_a_join(move) == rulebook.is_paid_join(game.board.layout, move)

  prove every tile: Tile {
    (game.board.misfit(Move { ..move, tile }) is none)
      == rulebook.can_take(game.board.layout, Move { ..move, tile })
  } by {
    board.board_takes_what_the_rules_allow(game.board, Move { ..move, tile })
  }
}

// The reason that a player is given is true. So joins are only mentioned if they're all that's
// lacking.
pub proof fn refusal_is_true(game: Game, move: Move) {
  spec layout = game.board.layout
  claim match game.refusal(move) {
    some(:misfit(misfit)) => game.board.misfit(move) == some(misfit)
    some(:out_of_reach) => not rulebook.is_reached(layout, move.space)
    some(:no_joins_left) =>
      game.joins_left(game.to_move) == 0 and rulebook.is_legal(layout, 1, move)
    none => true
  }

  board.board_takes_what_the_rules_allow(game.board, move)
  open_spaces_are_those_reached(game, move.space)
}

pub proof fn joins_are_blamed_when_lacking(game: Game, move: Move) {
  claim (game.refusal(move) is some(:no_joins_left))
    == rulebook.lacks_only_a_join(game.board.layout, game.joins_left(game.to_move), move)

  board.board_takes_what_the_rules_allow(game.board, move)
  open_spaces_are_those_reached(game, move.space)
  only_a_chosen_join_is_paid_for(game, move)
}
