// An exact search of the rest of a game.
//
// There are millions of orders in which to place the last fourteen tiles, but seldom more than a
// few thousand pictures that they could make. So the search lists those pictures first, and crosses
// off the ones that each move rules out. It can stop as soon as all that are left agree.
import ./best_play { always_ends_with, can_win, spaces_left }
import ./board { Board, Layout, Move }
import ./game { Game, has_a_move }
import ./grid { Space }
import ./score { Player, Totals }
import ./tile { Tile }

part proofs/search

// One player tries to win, while the other resists. Or both try for some other final score.
pub type Aim = win(Player) | upset(Totals)

fn Aim.is_pursued_by(self, player: Player) -> Bool {
  if self is :win(winner) { player == winner } else { true }
}

fn Aim.is_met_by(self, picture: Layout) -> Bool {
  match self {
    :win(player) => Totals(picture).leader() == player
    :upset(totals) => Totals(picture) != totals
  }
}

// A move by which the player to move is sure to get their way: to reach the aim if they pursue it,
// and otherwise to prevent it. Returns none if they have no such move.
pub fn sure_move(game: Game, aim: Aim) -> Move? {
  claim if result is some(move) { is_sure(game, aim, move) }
  claim if result is none {
    every move: Move { not is_sure(game, aim, move) }
  }

  var endings = Endings {}
  pictures = pictures_from(game.board)
  for done, picture in pictures {
    invariant every earlier in pictures[..done] { endings.list(earlier, aim) }

    if aim.is_met_by(picture) { endings.met.push(picture) } else { endings.missed.push(picture) }
  }

  var search = Search { aim }
  search.sure_move(game, endings)
}

// Every full board that has these tiles. Turns and joins are ignored, so some may be out of reach.
fn pictures_from(board: Board) -> List<Layout> {
  claim every picture: Layout {
    if completes(picture, board.layout) { result.has(picture) }
  }

  space = board.layout.tiles.find_where(tile => tile is none) else return [board.layout]
  var pictures = List<Layout>()
  for done, tile in Tile.all {
    invariant every picture: Layout {
      if completes(picture, board.layout)
          and picture.tiles[space] is some(own)
          and Int(own) < done {
        pictures.has(picture)
      }
    }

    prove every picture: Layout {
      if completes(picture, board.layout) and has_tile(picture, Move { space, tile }) {
        board.misfit(Move { space, tile }) is none
          and completes(picture, board.layout.after(Move { space, tile }))
      }
    } by {
      takes_the_pictures_tile(board, picture, Move { space, tile })
    }

    if board.misfit(Move { space, tile }) is not none { continue }
    var next = copy board
    next.place(Move { space, tile })
    pictures.append(pictures_from(next))
  }

  pictures
}

// The pictures that haven't been ruled out, by whether they meet the aim.
type Endings { met: List<Layout> = [], missed: List<Layout> = [] }

fn has_tile(picture: Layout, move: Move) -> Bool { picture.tiles[move.space] == some(move.tile) }

fn Endings.after(self, move: Move) -> Endings {
  Endings {
    met: @met.filter(picture => has_tile(picture, move)),
    missed: @missed.filter(picture => has_tile(picture, move)),
  }
}

// Of the pictures that a move would leave, how many in a thousand meet the aim.
fn Endings.odds_after(self, move: Move) -> Int {
  met = @met.count(picture => has_tile(picture, move))
  1000 * met / max(met + @missed.count(picture => has_tile(picture, move)), 1)
}

// This order makes the search hundreds of times shorter.
fn likeliest_first(moves: [Move], endings: Endings, is_pursuing: Bool) -> List<Move> {
  claim every move: Move { result.has(move) == moves.has(move) }

  rated = moves.map(move => (endings.odds_after(move), move))
  rated.sorted_by(((odds, _)) => if is_pursuing { -odds } else { odds }).map(pair => pair.1)
}

// `known` says whether the aim can be forced, in each position that has been searched.
type Search { aim: Aim, known: Map<Game, Bool> = Map() }
  claim every game, answer in @known { answer == is_forced(game, @aim) }

fn Search.sure_move(edit self, game: Game, endings: Endings) -> Move? {
  proved require endings.cover(game.board.layout, @aim)
  claim @aim == old @aim
  claim if result is some(move) { is_sure(game, @aim, move) }
  claim if result is none {
    every move: Move { not is_sure(game, @aim, move) }
  }

  is_pursuing = @aim.is_pursued_by(game.to_move)
  moves = likeliest_first(game.legal_moves(), endings, is_pursuing)
  for done, move in moves {
    invariant @aim == old @aim and every tried in moves[..done] { not is_sure(game, @aim, tried) }

    next = game.after(move) else panic("a listed move isn't legal")
    proof earlier_pictures_include_later(game.board.layout, move)
    if @can_force(next, endings.after(move)) == is_pursuing { return move }
  }

  none
}

fn Search.can_force(edit self, game: Game, endings: Endings) -> Bool {
  proved require endings.cover(game.board.layout, @aim)
  claim @aim == old @aim and result == is_forced(game, @aim)

  if game.is_over() { return @aim.is_met_by(game.board.layout) }
  if endings.met.is_empty() or endings.missed.is_empty() {
    proof pictures_decide(game, @aim, not endings.met.is_empty())
    return not endings.met.is_empty()
  }

  if @known.get(game) is some(answer) { return answer }

  answer = (@sure_move(game, endings) is not none) == @aim.is_pursued_by(game.to_move)
  @known[game] = answer
  answer
}
