// One game as it's remembered: how it was set up, and the moves so far.
import json { Json }
import ./board { Move }
import ./game { Game }
import ./opponent { Level }
import ./plate { Plate }
import ./score { Player }

pub data Setup is Json {
  plate: Plate = :four_feet,
  // How well the page plays, or none if two people are playing.
  rival: Level? = :apprentice,
  // The side of the person who's playing against the page.
  side: Player = :illusionist,
}

pub fn Setup.is_person(self, player: Player) -> Bool { @rival is none or player == @side }

pub type Contest { pub readonly setup: Setup, pub readonly moves: List<Move> }
  where replay(setup.plate, moves) is not none

pub Contest is Json

pub fn Contest.new(setup: Setup) -> Contest { Contest { setup, moves: [] } }

// Returns none if one of the moves isn't allowed.
fn replay(plate: Plate, moves: [Move]) -> Game? {
  var game = Game(plate)
  for move in moves {
    if not game.play(move) { return none }
  }

  game
}

pub fn Contest.game(self) -> Game { @game_after(@moves.size) }

// The position after the first `count` moves.
pub fn Contest.game_after(self, count: Size) -> Game {
  replay(@setup.plate, @moves[..count]) else panic("a contest holds only legal moves")
}

// Returns none if the move isn't allowed.
pub fn Contest.after(self, move: Move) -> Contest? {
  if not @game().allows(move) { return none }
  Contest { setup: @setup, moves: @moves + [move] }
}

// Takes back the latest move that a person made, and the page's answer to it. Returns none if no
// person has moved yet.
pub fn Contest.undone(self) -> Contest? {
  for count in reverse 0..@moves.size {
    if @setup.is_person(@game_after(count).to_move) {
      return Contest { setup: @setup, moves: @moves[..count] }
    }
  }

  none
}
