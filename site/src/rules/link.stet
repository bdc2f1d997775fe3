// A position as it's written in a link: the number of feet, and then each tile in the order played,
// by its space and its number in the tray, as in "4-A15-A22".
import ./board { Move }
import ./contest { Contest, Setup }
import ./grid { columns }
import ./plate { Plate }
import ./session { Session }
import ./tile { Tile }

part proofs/link

const bytes_per_tile = 4

pub fn code_of(plate: Plate, moves: [Move]) -> Text {
  claim spells(result, plate, moves)

  var code = "{plate.foot_count}"
  for move in moves { code.add("-{grid.name_of(move.space)}{Int(move.tile) + 1}") }

  code
}

// A game for two people that inherits the code's tiles. Returns none if the code isn't in that
// form, or one of its moves isn't allowed.
pub fn read(code: Str) -> Contest? {
  claim if result is some(sent) {
    spells(code, sent.setup.plate, sent.moves)
      and sent.setup.rival is none
      and sent.inherited == sent.moves.size
  }

  // A Contest holds only legal moves, so these are all the codes that shouldn't be refused.
  claim every legal: Contest {
    if spells(code, legal.setup.plate, legal.moves) {
      result is some(sent) and sent.moves == legal.moves and sent.game() == legal.game()
    }
  }

  claim never panics

  if code.size % bytes_per_tile != 1 { return none }
  plate = try Plate.all.first_where(it => it.foot_count == Int(code[0]) - '0')
  var moves = List<Move>()
  for turn in 0..code.size / bytes_per_tile {
    at = 1 + turn * bytes_per_tile
    moves.push(try read_move(code.bytes[at..at + bytes_per_tile]))
  }

  Contest.inheriting(Setup { plate, rival: none }, moves)
}

fn read_move(word: [u8]) -> Move? {
  ['-', letter, column, number] = word else return none
  if column is not '1'..='6' or number is not '1'..='9' { return none }
  row = match letter {
    'A'..='D' => letter - 'A'
    'a'..='d' => letter - 'a'
    else => return none
  }

  Move { space: Int(row) * columns + Int(column - '1'), tile: Tile.all[number - '1'] }
}
