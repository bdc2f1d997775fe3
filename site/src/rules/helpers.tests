import random
import ./board { Board, Move }
import ./contest { Contest, Setup }
import ./game { Game }
import ./grid { Space, space_count }
import ./plate { Plate }
import ./tile { Tile }

pub fn space_named(name: Str) -> Space {
  for space in 0..space_count {
    if grid.name_of(space) == name { return space }
  }

  panic("there's no such space")
}

pub fn move_at(name: Str, tile: Tile) -> Move { Move { space: space_named(name), tile } }

table tile_drawn_as(symbol: Str) -> Tile? {
  "|." => :straight_left
  "||" => :pair
  ".|" => :straight_right
  "//" => :bend_left
  `\\` => :bend_right
  "|/" => :merge_left
  `\|` => :merge_right
  `|\` => :fork_left
  "/|" => :fork_right
  "__" => none
  else => panic("there's no such tile")
}

// Reads a drawing of up to 24 spaces, in reading order, where "__" is an empty one.
pub fn moves_drawn(rows: [Str]) -> List<Move> {
  var moves = List<Move>()
  for space, symbol in rows.join(" ").words().list() {
    if tile_drawn_as(symbol) is some(tile) { moves.push(Move { space, tile }) }
  }

  moves
}

pub fn board_drawn(plate: Plate, rows: [Str]) -> Board {
  var board = Board(plate)
  for move in moves_drawn(rows) { board.place(move) }

  board
}

// Fills the spaces in any order, each with any tile that's allowed there, and lists the board at
// every stage from empty to full.
pub fn random_boards(plate: Plate, seed: u32) -> List<Board> {
  var rng = random.new(seed), board = Board(plate)
  var stages: List<Board> = [board]
  for space in rng.sample(List.filled_by(space_count, space => space), space_count) {
    moves = Tile.all.map(tile => Move { space, tile }).filter(move => board.misfit(move) is none)
    board.place(rng.choice(moves) else panic("no tile fits"))
    stages.push(board)
  }

  stages
}

pub fn random_board(plate: Plate, seed: u32) -> Board { random_boards(plate, seed)[space_count] }

// The moves of a whole game, each of them any that's legal.
pub fn random_moves(plate: Plate, seed: u32) -> List<Move> {
  var rng = random.new(seed), game = Game(plate), moves = List<Move>()
  while rng.choice(game.legal_moves()) is some(move) and game.play(move) { moves.push(move) }

  moves
}

pub fn contest_of(setup: Setup, moves: [Move]) -> Contest {
  var contest = Contest(setup)
  for move in moves {
    contest = contest.after(move) else panic("a move was refused")
  }

  contest
}

// Reads moves such as "A1 |., A2 ||".
pub fn moves_listed(list: Str) -> List<Move> {
  list.split(',').list().filter(entry => not entry.is_blank()).map(entry => {
    (name, symbol) = entry.trim().cut(' ')
    move_at(name, tile_drawn_as(symbol else "") else panic("a move needs a tile"))
  })
}

pub fn game_after(plate: Plate, list: Str) -> Game {
  var game = Game(plate)
  for move in moves_listed(list) {
    if not game.play(move) { panic("a move was refused") }
  }

  game
}

// On three feet, from the left: a stump that's pinched off, four leaks and a leg.
pub const leaky_rows: [Str; 4] = [
  `\\ || .| .| .| |.`,
  `|/ |. |. |. || .|`,
  `.| .| .| .| .| |.`,
  `|. |. |. |. |/ //`,
]

// On three feet, with ten spaces left. The Illusionist can win, but it takes the Master to see how.
pub const masters_puzzle = `A6 |., D6 //, D1 |., D4 |., D3 |., B5 .|, A1 |., D5 |/, A5 //, B6 /|, `
  + `C4 \\, C3 \\, B2 /|, A2 |/`

// Another, which the Journeyman sees every time, and the Apprentice less than half the time.
pub const journeymans_puzzle = `A4 //, B6 //, D4 //, A5 //, D1 |., B4 //, A6 |., D3 //, B5 //, `
  + `B3 //, C4 //, C6 .|, A3 //, C5 /|`

// Reads moves such as "A1-5, A2-2", where each tile goes by its number in the tray.
pub fn moves_numbered(list: Str) -> List<Move> {
  list.split(',').list().map(entry => {
    (name, number) = entry.trim().cut('-')
    move_at(name, Tile.all[((number else "").to_int() else panic("a move needs a tile")) - 1])
  })
}

// It turns several times, is settled after 18 tiles, and ends 6 to 4 for the Anatomist.
pub fn game_g(count: Int = 24) -> Contest {
  moves = "A1-5, A2-2, A3-3, A4-3, A5-3, A6-1, B1-6, B2-1, B3-1, B4-1, B5-2, B6-3, "
    + "C1-3, C2-3, C3-9, C4-9, C5-3, C6-1, D1-1, D2-2, D3-7, D4-1, D5-2, D6-3"
  contest_of(Setup { rival: none }, moves_numbered(moves)[..count])
}

// A last join keeps it open until the twentieth tile. It has a region that touches nothing.
pub fn game_h(count: Int = 24) -> Contest {
  moves = "D6-4, A6-5, D3-6, C4-1, D4-4, A1-5, C5-1, B3-2, C3-7, A2-6, A5-3, A4-9, "
    + "B6-2, C6-6, B4-5, D1-1, C1-3, B1-2, D2-1, B2-3, A3-9, D5-4, B5-5, C2-5"
  contest_of(Setup { plate: :three_feet, rival: none }, moves_numbered(moves)[..count])
}

// Against the Apprentice, and already settled at ten tiles.
pub fn game_s(count: Int = 10) -> Contest {
  moves = "D5-2, C5-3, B5-4, B6-2, D2-2, C2-3, C6-9, B2-4, A3-9, B3-8"
  contest_of(Setup {}, moves_numbered(moves)[..count])
}

// Those three games, as they're written in links.
pub const code_g = "4-A15-A22-A33-A43-A53-A61-B16-B21-B31-B41-B52-B63-"
  + "C13-C23-C39-C49-C53-C61-D11-D22-D37-D41-D52-D63"

pub const code_h = "3-D64-A65-D36-C41-D44-A15-C51-B32-C37-A26-A53-A49-"
  + "B62-C66-B45-D11-C13-B12-D21-B23-A39-D54-B55-C25"

pub const code_s = "4-D52-C53-B54-B62-D22-C23-C69-B24-A39-B38"
