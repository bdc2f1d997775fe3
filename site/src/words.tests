import ./rules/helpers { game_after, move_at }

test "a tile that finishes two strips tells of both" {
  // The bend sends the second stump down to the ground, and the sky beside it to the third foot.
  game = game_after(:four_feet, `A3 .|, D3 \\, D4 |., C4 \\`)
  expect forecast(game, move_at("B3", :bend_right)) == "Bend right at B3. That makes 2 leaks."
}

test "a join that's free says so" {
  game = game_after(:three_feet, "A3 /|, D3 |., A4 /|, D4 |., B3 ||, B4 |.")
  merge = move_at("C4", :merge_right)
  expect forecast(game, merge) == "Merge to the right at C4, free, as only a join fits."
  expect report(game, merge)
    == "The Illusionist merged two outlines at C4, free, as only a join fits."
  expect forecast(Game(:three_feet), move_at("A1", :fork_left)) == "Fork from the left at A1."
}

expect answer(game_after(:five_feet, "A1 |., C1 |."))
  == "4 if you count at the top, 5 at the bottom, and 1 if you follow them all the way down."
