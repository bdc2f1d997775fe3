import random
import ./board { Board, Move }
import ./contest { Contest, Setup }
import ./game { Game }
import ./grid { Space, space_count }
import ./plate { Plate }
import ./tile { Tile }

pub fn space_named(name: Str) -> Space {
  for space in 0..space_count {
    if grid.name_of(space) == name { return space }
  }

  panic("there's no such space")
}

pub fn move_at(name: Str, tile: Tile) -> Move { Move { space: space_named(name), tile } }

table tile_drawn_as(symbol: Str) -> Tile? {
  "|." => :straight_left
  "||" => :pair
  ".|" => :straight_right
  "//" => :bend_left
  `\\` => :bend_right
  "|/" => :merge_left
  `\|` => :merge_right
  `|\` => :fork_left
  "/|" => :fork_right
  "__" => none
  else => panic("there's no such tile")
}

// Reads a drawing of up to 24 spaces, in reading order, where "__" is an empty one.
pub fn moves_drawn(rows: [Str]) -> List<Move> {
  var moves = List<Move>()
  for space, symbol in rows.join(" ").words().list() {
    if tile_drawn_as(symbol) is some(tile) { moves.push(Move { space, tile }) }
  }

  moves
}

pub fn board_drawn(plate: Plate, rows: [Str]) -> Board {
  var board = Board(plate)
  for move in moves_drawn(rows) { board.place(move) }

  board
}

// Fills the spaces in any order, each with any tile that's allowed there, and lists the board at
// every stage from empty to full.
pub fn random_boards(plate: Plate, seed: u32) -> List<Board> {
  var rng = random.new(seed), board = Board(plate)
  var stages: List<Board> = [board]
  for space in rng.sample(List.filled_by(space_count, space => space), space_count) {
    moves = Tile.all.map(tile => Move { space, tile }).filter(move => board.misfit(move) is none)
    board.place(rng.choice(moves) else panic("no tile fits"))
    stages.push(board)
  }

  stages
}

pub fn random_board(plate: Plate, seed: u32) -> Board { random_boards(plate, seed)[space_count] }

// The moves of a whole game, each of them any that's legal.
pub fn random_moves(plate: Plate, seed: u32) -> List<Move> {
  var rng = random.new(seed), game = Game(plate), moves = List<Move>()
  while rng.choice(game.legal_moves()) is some(move) and game.play(move) { moves.push(move) }

  moves
}

pub fn contest_of(setup: Setup, moves: [Move]) -> Contest {
  var contest = Contest(setup)
  for move in moves {
    contest = contest.after(move) else panic("a move was refused")
  }

  contest
}

// Reads moves such as "A1 |., A2 ||".
pub fn moves_listed(list: Str) -> List<Move> {
  list.split(',').list().filter(entry => not entry.is_blank()).map(entry => {
    (name, symbol) = entry.trim().cut(' ')
    move_at(name, tile_drawn_as(symbol else "") else panic("a move needs a tile"))
  })
}

pub fn game_after(plate: Plate, list: Str) -> Game {
  var game = Game(plate)
  for move in moves_listed(list) {
    if not game.play(move) { panic("a move was refused") }
  }

  game
}

// Reads moves such as "A1-5, A2-2", where each tile goes by its number in the tray.
pub fn moves_numbered(list: Str) -> List<Move> {
  list.split(',').list().map(entry => {
    (name, number) = entry.trim().cut('-')
    move_at(name, Tile.all[((number else "").to_int() else panic("a move needs a tile")) - 1])
  })
}

// Reads moves as a link writes them, such as "A15-A22".
pub fn moves_coded(list: Str) -> List<Move> {
  list.split('-').list().map(word => {
    move_at(word[..2], Tile.all[(word[2..].to_int() else panic("a move needs a tile")) - 1])
  })
}
