// What the page says about moves, scores and new games.
import ./rules/board { Move }
import ./rules/contest { Setup }
import ./rules/foresight { Slip }
import ./rules/game { Game, Refusal, joins_are_blamed_when_lacking }
import ./rules/grid { Space }
import ./rules/rulebook
import ./rules/score { Player, Strip, Totals, StripKind }
import ./rules/session { Session }
import ./rules/tile { Tile }

fn refusal(why: Refusal, space: Space) -> Text {
  name = grid.name_of(space)
  match why {
    :misfit(:taken) => "{name} already has a tile."
    :misfit(:mismatch) => "That tile's outlines wouldn't meet the ones around {name}."
    :misfit(:strands(other)) => "That would leave {grid.name_of(other)} with no tile that fits."
    :out_of_reach => "No outline has reached {name} yet."
    :no_joins_left => no_joins
  }
}

const no_joins = "You have no joins left."

pub fn why_closed(game: Game, space: Space) -> Text {
  is_empty = game.board.layout.tiles[space] is none
  refusal(if is_empty { :out_of_reach } else { :misfit(:taken) }, space)
}

pub fn why_unplayable(game: Game, tile: Tile) -> Text {
  // Joins are blamed exactly when they're all that keeps the tile out of some space.
  claim (result == no_joins) == any space: Space {
    rulebook.lacks_only_a_join(game.board.layout, game.joins_left(game.to_move), Move {
      space,
      tile,
    })
  }

  for space in 0..grid.space_count {
    proof joins_are_blamed_when_lacking(game, Move { space, tile })
    if game.refusal(Move { space, tile }) is some(:no_joins_left) { return no_joins }
  }

  "That tile can't go anywhere just now."
}

table deed(tile: Tile) -> Str {
  :straight_left or :straight_right => "continued an outline"
  :pair                             => "continued two outlines"
  :bend_left or :bend_right         => "bent an outline"
  :merge_left or :merge_right       => "merged two outlines"
  :fork_left or :fork_right         => "forked an outline"
}

pub table outcome(kind: StripKind) -> Str {
  :leg            => "Body meets foot"
  :sky_in_foot    => "Sky leaks into a foot"
  :body_in_ground => "Body drains into the ground"
}

// Tells of a move that was made in this position.
pub fn report(before: Game, move: Move) -> Text {
  "The {before.to_move.title} {deed(move.tile)} at {grid.name_of(move.space)}{sequel(before, move)}"
}

// Tells what a move would do.
pub fn forecast(game: Game, move: Move) -> Text {
  if game.refusal(move) is some(why) { return refusal(why, move.space) }
  name_of(move) + sequel(game, move)
}

fn name_of(move: Move) -> Text { "{move.tile.label} at {grid.name_of(move.space)}" }

// Finishes a sentence about a move, with its cost and what it scores.
fn sequel(game: Game, move: Move) -> Text {
  is_free = move.tile.is_join() and not game.costs_a_join(move)
  ending = if is_free { ", free, as only a join fits." } else { "." }
  ending + scoring(game.strips_scored_by(move))
}

// One tile can finish more than one strip, and those are summed up to keep the message short.
fn scoring(strips: [Strip]) -> Text {
  match strips {
    [] => ""
    [only] => " {outcome(only.kind)}: {only.kind.points} to the {only.kind.player.title}."
    else => {
      scorers = Player.all.filter(player => strips.any(strip => strip.kind.player == player))
      " That makes {scorers.map(player => tally(strips, player)).join(" and ")}."
    }
  }
}

pub fn tally(strips: [Strip], player: Player) -> Text {
  count = strips.count(strip => strip.kind.player == player)
  if player == :anatomist {
    count.with_noun("leg", "legs")
  } else {
    count.with_noun("leak", "leaks")
  }
}

// For someone who can't see the picture.
pub fn description(game: Game) -> Text {
  state = if game.is_over() { "An engraving of an elephant" } else { "An unfinished elephant" }
  "{state}, with {tally(game.strips(), :anatomist)} and {tally(game.strips(), :illusionist)}"
}

pub fn result(game: Game, setup: Setup) -> Text {
  winner = game.leader() else return "It's a draw, at {game.points(:anatomist)} each."
  who = if setup.rival is not none and winner == setup.side {
    "You win"
  } else {
    "The {winner.title} wins"
  }

  "{who}, {game.points(winner)} to {game.points(winner.other())}."
}

pub fn settled(totals: Totals) -> Text {
  ending = match totals.leader() {
    some(winner) =>
      "the {winner.title} will win, {totals.points(winner)} to {totals.points(winner.other())}"
    none => "it will be a draw, at {totals.anatomist} each"
  }

  "The score is settled: {ending}."
}

// A verdict is who wins with best play, or none for a draw.
pub fn verdict(winner: Player?) -> Text {
  "With best play, {winner.map(player => "the {player.title} wins") else "it's a draw"}."
}

pub fn slip(made: Slip) -> Text {
  "A slip: {name_of(made.better)} would have {if made.would_have_won { "won" } else { "drawn" }}."
}

fn leg_count(game: Game) -> Int { game.strips().count(strip => strip.kind == :leg) }

pub fn answer(game: Game) -> Text {
  "4 if you count at the top, {game.board.layout.plate.foot_count} at the bottom, "
    + "and {leg_count(game)} if you follow them all the way down."
}

// A naturalist's name for the elephant, from its number of true legs.
pub fn species(game: Game) -> Str {
  if not game.is_over() { return "Elephas imperfectus" }
  match leg_count(game) {
    0 => "Elephas levitans"
    1 => "Elephas monopus"
    2 => "Elephas bipes"
    3 => "Elephas tripes"
    else => "Elephas quadrupes"
  }
}

// What starting a new game would do to the games that there are.
pub fn new_game_warning(session: Session) -> Str? {
  current = session.current()
  if current.has_a_persons_tile() {
    // A trial start shows how many would stay, besides the current game. They're counted and not
    // compared, since two games can be just alike.
    staying = session.with_new_game(current.setup).aside_count() - 1
    warning_on_setting_aside(rubbed_out: session.aside_count() - staying, staying: staying)
  } else if session.has_a_game_aside() {
    "Starting will drop this elephant, but your last game will stay set aside."
  } else if current.moves.is_empty() {
    none
  } else if current.inherited > 0 {
    "Starting will rub out this elephant, in which you haven't placed a tile."
  } else {
    "Starting will rub out the page's opening tile."
  }
}

table warning_on_setting_aside(rubbed_out: Int, staying: Int) -> Str {
  0 | _ => "Starting will set aside the elephant that you have now. Undo can bring it back."
  1 | 0 => "Starting will set aside this elephant, and rub out the one that was set aside before."
  1 | _ => "Starting will set aside this elephant, and rub out the friend's game that was set aside before. Your own will stay."
  _ | _ => "Starting will set aside this elephant, and rub out both that were set aside before."
}
