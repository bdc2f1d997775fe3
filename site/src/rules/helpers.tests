import random
import ./board { Board, Move }
import ./contest { Contest, Setup }
import ./game { Game }
import ./grid { Space, space_count }
import ./opponent { Level }
import ./plate { Plate }
import ./tile { Tile }

pub fn space_named(name: Str) -> Space {
  for space in 0..space_count {
    if grid.name_of(space) == name { return space }
  }

  panic("there's no such space")
}

pub fn move_at(name: Str, tile: Tile) -> Move { Move { space: space_named(name), tile } }

table tile_drawn_as(symbol: Str) -> Tile? {
  "|." => :straight_left
  "||" => :pair
  ".|" => :straight_right
  "//" => :bend_left
  `\\` => :bend_right
  "|/" => :merge_left
  `\|` => :merge_right
  `|\` => :fork_left
  "/|" => :fork_right
  "__" => none
  else => panic("there's no such tile")
}

// Reads a drawing of up to 24 spaces, in reading order, where "__" is an empty one.
pub fn moves_drawn(rows: [Str]) -> List<Move> {
  var moves = List<Move>()
  for space, symbol in rows.join(" ").words().list() {
    if tile_drawn_as(symbol) is some(tile) { moves.push(Move { space, tile }) }
  }

  moves
}

pub fn board_drawn(plate: Plate, rows: [Str]) -> Board {
  var board = Board(plate)
  for move in moves_drawn(rows) { board.place(move) }

  board
}

// Fills the spaces in any order, each with any tile that's allowed there, and lists the board at
// every stage from empty to full.
pub fn random_boards(plate: Plate, seed: u32) -> List<Board> {
  var rng = random.new(seed), board = Board(plate)
  var stages: List<Board> = [board]
  for space in rng.sample(List.filled_by(space_count, space => space), space_count) {
    moves = Tile.all.map(tile => Move { space, tile }).filter(move => board.misfit(move) is none)
    board.place(rng.choice(moves) else panic("no tile fits"))
    stages.push(board)
  }

  stages
}

pub fn random_board(plate: Plate, seed: u32) -> Board { random_boards(plate, seed)[space_count] }

// The moves of a whole game, each of them any that's legal.
pub fn random_moves(plate: Plate, seed: u32) -> List<Move> {
  var rng = random.new(seed), game = Game(plate), moves = List<Move>()
  while rng.choice(game.legal_moves()) is some(move) and game.play(move) { moves.push(move) }

  moves
}

pub fn contest_of(setup: Setup, moves: [Move]) -> Contest {
  var contest = Contest(setup)
  for move in moves {
    contest = contest.after(move) else panic("a move was refused")
  }

  contest
}

// Tests write moves as a link does, so any position here can be opened in the page. They have their
// own reader and this table, so that a slip in link.stet can't change what they mean.
table tile_numbered(digit: Str) -> Tile {
  "1"  => :straight_left
  "2"  => :pair
  "3"  => :straight_right
  "4"  => :bend_left
  "5"  => :bend_right
  "6"  => :merge_left
  "7"  => :merge_right
  "8"  => :fork_left
  "9"  => :fork_right
  else => panic("there's no such tile")
}

// Reads moves such as "A15-A22", which is tile 5 at A1 and then tile 2 at A2.
pub fn moves_coded(list: Str) -> List<Move> {
  list.split('-').list().map(word => move_at(word[..2], tile_numbered(word[2..])))
}

// Reads the number of feet and then any moves, as in "4-A15-A22". Two people play, unless there's a
// rival.
pub fn contest_coded(code: Str, rival: Level? = none) -> Contest {
  (feet, list) = code.cut('-')
  plate = Plate.all.first_where(it => "{it.foot_count}" == feet) else panic("there's no such plate")
  contest_of(Setup { plate, rival }, list.map(it => moves_coded(it)) else [])
}

pub fn game_coded(code: Str) -> Game { contest_coded(code).game() }
