import ./plate { Plate }

// Plays a whole game, and returns the Anatomist's lead.
fn lead_after(plate: Plate, anatomist: Int, illusionist: Int, seed: Int) -> Int {
  var game = Game(plate)
  while choose(game, if game.to_move == :anatomist { anatomist } else { illusionist }, seed)
      is some(move) {
    expect game.play(move)
  }

  game.points(:anatomist) - game.points(:illusionist)
}

test "a player that thinks beats one that guesses, from either side" {
  plate = each(Plate.three_feet, Plate.four_feet, Plate.five_feet)
  expect lead_after(plate, 500, 1, 7) > 0
  expect lead_after(plate, 1, 500, 7) < 0
}

// Who wins if both sides play perfectly: 1 for the Anatomist, -1 for the Illusionist, 0 for
// neither.
fn outcome(game: Game) -> Int {
  outcomes = game.legal_moves().filter_map(move => game.after(move)).map(next => outcome(next))
  best = if game.to_move == :anatomist { outcomes.max() } else { outcomes.min() }
  best else (game.points(:anatomist) - game.points(:illusionist)).clamp(-1, 1)
}

test "with four or five spaces left, it plays as well as trying every ending would" {
  seed = each(0..30)
  var game = Game(Plate.all[seed % 3])
  for turn in 0..space_count - 5 + seed % 2 {
    expect game.play(choose(game, 1, 100 * seed + turn) else panic("there's no move"))
  }

  move = choose(game, Level.journeyman.effort, seed) else panic("there's no move")
  expect game.after(move).map(next => outcome(next)) == outcome(game)
}
