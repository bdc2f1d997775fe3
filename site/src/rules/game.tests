import random
import ./board { Layout }
import ./helpers { game_coded, move_at }
import ./sketch { Sketch }

test "the Illusionist begins, and the players take turns" {
  expect Game(:four_feet).to_move == :illusionist
  expect game_coded("4-A11").to_move == :anatomist
  expect game_coded("4-A11-A22").to_move == :illusionist
}

test "a tile has to extend an outline" {
  expect Game(:four_feet).refusal(move_at("B3", :pair)) == some(:out_of_reach)
  expect game_coded("4-A33").allows(move_at("B3", :pair))
  expect game_coded("4-A34").refusal(move_at("B3", :bend_left)) == some(:out_of_reach)
}

test "each player has two joins of their own" {
  game = game_coded("4-A39-A11-A49-A61")
  expect game.joins_left(:illusionist) == 0 and game.joins_left(:anatomist) == 2
  expect game.refusal(move_at("A5", :fork_right)) == some(:no_joins_left)
  expect game.after(move_at("A2", :pair))?.allows(move_at("A5", :fork_right)) == some(true)
}

test "a join is free where nothing else would go" {
  // Two outlines come down to C4 from B3 and B4, and only one goes on, to D4.
  game = game_coded("3-A39-D31-A49-D41-B32-B41")
  expect game.joins_left(:illusionist) == 0
  expect game.after(move_at("C4", :merge_right))?.joins_left(:illusionist) == some(0)

  // It's free for a player who has joins left, too.
  later = game.after(move_at("A1", :straight_left)) else panic("A1 was refused")
  expect later.after(move_at("C4", :merge_right))?.joins_left(:anatomist) == some(2)
}

test "any game fills every space, and no score ever falls" (plate: Plate, seed: u32) {
  var rng = random.new(seed), game = Game(plate)
  for _ in 0..space_count {
    expect not game.is_over()
    before = Player.all.map(player => game.points(player))
    expect game.play(rng.choice(game.legal_moves()) else panic("there's no move"))
    expect Player.all.all(player => game.points(player) >= before[Int(player)])
  }

  expect game.is_over()
}

test "whoever has more points leads, and level scores have no leader" {
  expect Game(:four_feet).leader() is none
  expect game_coded("4-A61-D52-C61").leader() == some(:anatomist)
}

// The tiles that fit a space in the sketch, and leave a tile for every other empty space.
fn tiles_for(layout: Layout, space: Space) -> List<Tile> {
  before = Sketch(layout)
  Tile.all.filter(tile => before.fits(space, tile)).filter(tile => {
    var next = copy layout
    next.tiles[space] = tile
    after = Sketch(next)
    List.filled_by(24, other => other).all(other => {
      next.tiles[other] is not none or Tile.all.any(filler => after.fits(other, filler))
    })
  })
}

// Lists the moves that the sketch allows, each with the number of joins that it costs.
fn priced_moves(layout: Layout, joins_left: Int) -> List<(Move, Int)> {
  is_join = [false, false, false, false, false, true, true, true, true]
  var found = List<(Move, Int)>()
  for space, placed in layout.tiles {
    if placed is not none or not Sketch(layout).is_reached(space) { continue }
    tiles = tiles_for(layout, space)
    for tile in tiles {
      price = Int(is_join[Int(tile)] and tiles.any(other => not is_join[Int(other)]))
      if price <= joins_left { found.push((Move { space, tile }, price)) }
    }
  }

  found
}

test "at every turn, the moves and their cost are those that a sketch gives" (
  plate: Plate,
  seed: u32,
) {
  var rng = random.new(seed), game = Game(plate), joins = [2, 2]
  for turn in 0..24 {
    choices = priced_moves(game.board.layout, joins[turn % 2])
    expect game.legal_moves() == choices.map(choice => choice.0)

    // Left to chance, the joins would all go in the first few turns.
    cheap = choices.filter(choice => choice.1 == 0)
    (move, price) =
      rng.choice(if rng.chance(0.6) { cheap } else { choices }) else panic("there's no move")
    joins[turn % 2] -= price
    expect game.play(move)
    expect [game.joins_left(:illusionist), game.joins_left(:anatomist)] == joins
  }
}
