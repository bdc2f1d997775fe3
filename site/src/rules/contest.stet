// A whole game as it's remembered: how it was set up, and the moves so far. Each of its positions
// is a Game.
import json { Json }
import ./best_play { always_ends_with, spaces_left }
import ./board { Move }
import ./game { Game }
import ./grid { space_count }
import ./opponent { Level }
import ./plate { Plate }
import ./score { Player, Totals }

part proofs/contest

pub data Setup is Json {
  plate: Plate = :four_feet,
  // How well the page plays, or none if two people are playing.
  rival: Level? = :apprentice,
  // The side of the person who's playing against the page.
  side: Player = :illusionist,
}

pub fn Setup.is_person(self, player: Player) -> Bool { @rival is none or player == @side }

fn player_at(turn: Size) -> Player {
  if turn % 2 == 0 { :illusionist } else { :anatomist }
}

pub type Contest {
  pub readonly setup: Setup,
  pub readonly moves: List<Move>,
  // How many of the first moves came from another game. Those aren't a person's.
  pub readonly inherited: Size = 0,
  // How many tiles there were when a person had the rest filled in, which counts as one move.
  pub readonly finished_at: Size? = none,
}
  where replay(setup.plate, moves) is not none
    and inherited <= moves.size
    and if finished_at is some(turn) {
      inherited <= turn < moves.size
        and moves.size == space_count
        and setup.is_person(player_at(turn))
    } else {
      true
    }

pub Contest is Json

pub fn Contest.new(setup: Setup) -> Contest {
  claim result.setup == setup and result.moves.is_empty() and result.inherited == 0

  Contest { setup, moves: [] }
}

// A new game that begins with these moves. Returns none if one of them isn't allowed.
pub fn Contest.inheriting(setup: Setup, moves: [Move]) -> Contest? {
  if replay(setup.plate, moves) is none { return none }
  Contest { setup, moves, inherited: moves.size }
}

// Returns none if one of the moves isn't allowed.
fn replay(plate: Plate, moves: [Move]) -> Game? {
  claim result == position(plate, moves)

  var game = Game(plate)
  for count, move in moves {
    invariant position(plate, moves[..count]) == some(game)

    proof each_step_is_legal(plate, moves, count + 1)
    if not game.play(move) { return none }
  }

  game
}

pub fn Contest.game(self) -> Game { @game_after(@moves.size) }

// The position after the first `count` moves.
pub fn Contest.game_after(self, count: Size) -> Game {
  require count <= @moves.size
  claim position(@setup.plate, @moves[..count]) == some(result)
  claim never panics

  proof each_step_is_legal(@setup.plate, @moves, count)
  replay(@setup.plate, @moves[..count]) else panic("a contest holds only legal moves")
}

// Returns none if the move isn't allowed.
pub fn Contest.after(self, move: Move) -> Contest? {
  claim (result is none) == not @game().allows(move)
  claim if result is some(next) {
    next.setup == @setup
      and next.inherited == @inherited
      and next.moves == @moves + [move]
      and @game().after(move) == some(next.game())
  }

  claim never panics

  if not @game().allows(move) { return none }
  proof turns_alternate_until_the_board_is_full(self)
  Contest { ..self, moves: @moves + [move] }
}

pub fn Contest.is_a_persons_turn(self) -> Bool {
  claim result == (@moves.size < 24 and @is_by_a_person(@moves.size))

  proof turns_alternate_until_the_board_is_full(self)
  game = @game()
  not game.is_over() and @setup.is_person(game.to_move)
}

// Fills the remaining spaces with legal moves. Returns none unless it's a person's turn.
pub fn Contest.finished(self) -> Contest? {
  claim (result is none) == not @is_a_persons_turn()
  claim if result is some(whole) { whole.game().is_over() and whole.undone() == self }

  // It ends with the score that was announced.
  claim every totals: Totals {
    if result is some(whole) and always_ends_with(@game(), totals) {
      whole.game().totals() == totals
    }
  }

  claim never panics
  claim terminates

  if not @is_a_persons_turn() { return none }
  var game = @game(), moves = copy @moves
  while game.legal_moves().first() is some(move) {
    decreases spaces_left(game)
    invariant position(@setup.plate, moves) == some(game)
    invariant @moves.size <= moves.size and moves[..@moves.size] == @moves
    invariant every totals: Totals {
      if always_ends_with(@game(), totals) { always_ends_with(game, totals) }
    }

    game = game.after(move) else panic("a listed move isn't legal")
    moves.push(move)
  }

  proof each_move_fills_a_space(@setup.plate, moves)
  Contest { ..self, moves, finished_at: @moves.size }
}

// A new game that begins with the first `count` moves of this one.
pub fn Contest.branch_at(self, count: Size) -> Contest {
  require count <= @moves.size
  claim result.setup == @setup and result.game() == @game_after(count)
  claim result.moves == @moves[..count] and result.inherited == count
  claim never panics

  proof each_step_is_legal(@setup.plate, @moves, count)
  Contest { setup: @setup, moves: @moves[..count], inherited: count, finished_at: none }
}

pub fn Contest.has_a_persons_tile(self) -> Bool {
  claim result == any turn in 0..@moves.size { @is_by_a_person(turn) }

  @undone() is not none
}

// Takes back the latest move that a person made, and the page's answer to it. Returns none if no
// person has moved yet.
pub fn Contest.undone(self) -> Contest? {
  claim (result is none) == every turn in 0..@moves.size { not @is_by_a_person(turn) }
  claim if result is some(earlier) {
    kept = earlier.moves.size
    earlier.setup == @setup
      and earlier.inherited == @inherited
      and earlier.finished_at is none
      and kept < @moves.size
      and earlier.moves == @moves[..kept]
      and @is_by_a_person(kept)
      and match @finished_at {
        some(turn) => kept == turn
        none => every turn in kept + 1..@moves.size { not @is_by_a_person(turn) }
      }
  }

  claim never panics

  if @finished_at is some(count) {
    proof each_step_is_legal(@setup.plate, @moves, count)
    return Contest { ..self, moves: @moves[..count], finished_at: none }
  }

  for count in reverse @inherited..@moves.size {
    if @setup.is_person(@game_after(count).to_move) {
      return Contest { ..self, moves: @moves[..count] }
    }
  }

  none
}
