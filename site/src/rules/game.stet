// One position: its tiles, whose turn it is, the joins that are left, and who leads. A Game doesn't
// know the moves that led to it. What README.md calls a game is a Contest, in contest.stet.
import ./board { Board, Misfit, Move, Needs }
import ./grid { Space, space_count }
import ./plate { Plate }
import ./rulebook
import ./score { Player, Strip, Totals }
import ./tile { Edge, Tile }

part proofs/game
part proofs/legal
part proofs/points

// With no limit on joins, either player could pinch off nearly every strip before it scored.
pub const joins_each = 2

pub type Joins = Int where 0 <= it <= joins_each
pub type Refusal = misfit(Misfit) | out_of_reach | no_joins_left

pub type Game {
  pub readonly board: Board,
  pub readonly to_move: Player,
  anatomist_joins: Joins = joins_each,
  illusionist_joins: Joins = joins_each,
}

pub fn Game.new(plate: Plate) -> Game {
  claim result.board.layout.plate == plate
    and every tile in result.board.layout.tiles { tile is none }
  claim result.to_move == :illusionist and every player: Player { result.joins_left(player) == 2 }

  Game { board: Board(plate), to_move: :illusionist }
}

pub fn Game.joins_left(self, player: Player) -> Joins {
  if player == :anatomist { @anatomist_joins } else { @illusionist_joins }
}

pub fn Game.is_over(self) -> Bool { @board.layout.tiles.all(tile => tile is not none) }

// A tile has to extend an outline, so it can only go in an empty space that one has reached.
pub fn Game.is_open(self, space: Space) -> Bool {
  layout = @board.layout
  layout.tiles[space] is none
    and (layout.needs_above(space).has_an_outline() or layout.needs_below(space).has_an_outline())
}

// A join is free in a space where no other kind of tile could go.
pub fn Game.costs_a_join(self, move: Move) -> Bool {
  move.tile.is_join()
    and Tile.all.any(tile => not tile.is_join() and @board.misfit(Move { ..move, tile }) is none)
}

// Says why the player whose turn it is can't make a move, or returns none if they can.
pub fn Game.refusal(self, move: Move) -> Refusal? {
  if @board.misfit(move) is some(misfit) { return :misfit(misfit) }
  if not @is_open(move.space) { return :out_of_reach }
  if @joins_left(@to_move) == 0 and @costs_a_join(move) { return :no_joins_left }
  none
}

pub fn Game.allows(self, move: Move) -> Bool { @refusal(move) is none }

pub fn Game.legal_moves(self) -> List<Move> {
  claim every move: Move { result.has(move) == @allows(move) }

  // Nobody is ever stuck, so every game ends with a finished picture.
  claim result.is_empty() == @is_over()

  var moves = List<Move>()
  for space in 0..space_count {
    for done, tile in Tile.all {
      invariant every move: Move {
        is_done = move.space < space or (move.space == space and Int(move.tile) < done)
        moves.has(move) == (is_done and @allows(move))
      }

      if @allows(Move { space, tile }) { moves.push(Move { space, tile }) }
    }
  }

  proof has_a_move(self)
  prove if moves.first() is some(move) { moves.has(move) }
  moves
}

// Returns false, and changes nothing, if the move isn't allowed.
pub fn Game.play(edit self, move: Move) -> Bool {
  spec mover = old @to_move
  claim result == (old self).allows(move)
  claim if not result { identical(self, old self) }
  claim if result {
    @board.layout == (old @board.layout).after(move) and @to_move != mover
  }

  // Only the player who moved pays for a join.
  claim if result {
    @joins_left(@to_move) == (old self).joins_left(@to_move)
      and @joins_left(mover)
        == (old self).joins_left(mover) - if (old self).costs_a_join(move) { 1 } else { 0 }
  }

  if not @allows(move) { return false }
  if @costs_a_join(move) {
    if @to_move == :anatomist { @anatomist_joins -= 1 } else { @illusionist_joins -= 1 }
  }

  @board.place(move)
  @to_move = @to_move.other()
  true
}

// The game as it would be after a move, or none if that isn't allowed.
pub fn Game.after(self, move: Move) -> Game? {
  claim (result is none) == not @allows(move)
  claim if result is some(next) {
    next.board.layout == @board.layout.after(move) and next.to_move != @to_move
  }

  var next = copy self
  if next.play(move) { next } else { none }
}

pub fn Game.strips(self) -> List<Strip> { score.strips(@board.layout) }

pub fn Game.points(self, player: Player) -> Int { score.points_for(player, @strips()) }

pub fn Game.totals(self) -> Totals {
  claim every player: Player { result.points(player) == @points(player) }

  Totals(@board.layout)
}

// Returns none if the scores are level.
pub fn Game.leader(self) -> Player? {
  claim every player: Player {
    (result == player) == (@points(player) > @points(player.other()))
  }

  @totals().leader()
}

// The strips that a move would be the first to score. There are none if it isn't allowed.
pub fn Game.strips_scored_by(self, move: Move) -> List<Strip> {
  claim every strip: Strip {
    result.has(strip)
      == (@after(move) is some(next) and next.strips().has(strip) and not @strips().has(strip))
  }

  next = @after(move) else return []
  earlier = @strips()
  next.strips().filter(strip => not earlier.has(strip))
}
