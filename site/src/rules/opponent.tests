import ./plate { Plate }

// Plays a whole game, and returns the Anatomist's lead.
fn lead_after(plate: Plate, anatomist: Int, illusionist: Int, seed: Int) -> Int {
  var game = Game(plate)
  while choose(game, if game.to_move == :anatomist { anatomist } else { illusionist }, seed)
      is some(move) {
    expect game.play(move)
  }

  game.points(:anatomist) - game.points(:illusionist)
}

test "a player that thinks beats one that guesses, from either side" {
  plate = each(Plate.three_feet, Plate.four_feet, Plate.five_feet)
  expect lead_after(plate, 500, 1, 7) > 0
  expect lead_after(plate, 1, 500, 7) < 0
}
