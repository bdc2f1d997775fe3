import random
import ./helpers { game_after, move_at }

test "the Illusionist begins, and the players take turns" {
  expect Game(:four_feet).to_move == :illusionist
  expect game_after(:four_feet, "A1 |.").to_move == :anatomist
  expect game_after(:four_feet, "A1 |., A2 ||").to_move == :illusionist
}

test "a tile has to extend an outline" {
  expect Game(:four_feet).refusal(move_at("B3", :pair)) == some(:out_of_reach)
  expect game_after(:four_feet, "A3 .|").allows(move_at("B3", :pair))
  expect game_after(:four_feet, "A3 //").refusal(move_at("B3", :bend_left)) == some(:out_of_reach)
}

test "each player has two joins of their own" {
  game = game_after(:four_feet, "A3 /|, A1 |., A4 /|, A6 |.")
  expect game.joins_left(:illusionist) == 0 and game.joins_left(:anatomist) == 2
  expect game.refusal(move_at("A5", :fork_right)) == some(:no_joins_left)
  expect game.after(move_at("A2", :pair))?.allows(move_at("A5", :fork_right)) == some(true)
}

test "a join is free where nothing else would go" {
  // Two outlines come down to C4 from B3 and B4, and only one goes on, to D4.
  game = game_after(:three_feet, "A3 /|, D3 |., A4 /|, D4 |., B3 ||, B4 |.")
  expect game.joins_left(:illusionist) == 0
  expect game.after(move_at("C4", :merge_right))?.joins_left(:illusionist) == some(0)

  // It's free for a player who has joins left, too.
  later = game.after(move_at("A1", :straight_left)) else panic("A1 was refused")
  expect later.after(move_at("C4", :merge_right))?.joins_left(:anatomist) == some(2)
}

test "any game fills every space, and no score ever falls" (plate: Plate, seed: u32) {
  var rng = random.new(seed), game = Game(plate)
  for _ in 0..space_count {
    expect not game.is_over()
    before = Player.all.map(player => game.points(player))
    expect game.play(rng.choice(game.legal_moves()) else panic("there's no move"))
    expect Player.all.all(player => game.points(player) >= before[Int(player)])
  }

  expect game.is_over()
}

test "whoever has more points leads, and level scores have no leader" {
  expect Game(:four_feet).leader() is none
  expect game_after(:four_feet, "A6 |., D5 ||, C6 |.").leader() == some(:anatomist)
}
