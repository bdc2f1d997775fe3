import ./rules/helpers { contest_of, game_coded, move_at, random_moves }
import ./rules/plate { Plate }
import ./rules/samples { seesaw_code }
import ./rules/sketch { Sketch }

test "a tile that finishes two strips tells of both" {
  // The bend sends the second stump down to the ground, and the sky beside it to the third foot.
  game = game_coded("4-A33-D35-D41-C45")
  expect forecast(game, move_at("B3", :bend_right)) == "Bend right at B3. That makes 2 leaks."
}

test "a join that's free says so" {
  game = game_coded("3-A39-D31-A49-D41-B32-B41")
  merge = move_at("C4", :merge_right)
  expect forecast(game, merge) == "Merge to the right at C4, free, as only a join fits."
  expect report(game, merge)
    == "The Illusionist merged two outlines at C4, free, as only a join fits."
  expect forecast(Game(:three_feet), move_at("A1", :fork_left)) == "Fork from the left at A1."
}

expect answer(game_coded("5-A11-C11"))
  == "4 if you count at the top, 5 at the bottom, and 1 if you follow them all the way down."

test "the ending tells of the picture that was drawn" (setup: Setup, seed: u32) {
  game = contest_of(setup, random_moves(setup.plate, seed)).game()
  (legs, leaks) = Sketch(game.board.layout).legs_and_leaks()
  expect species(game) == "Elephas {["levitans", "monopus", "bipes", "tripes", "quadrupes"][legs]}"
  expect answer(game).ends_with("and {legs} if you follow them all the way down.")

  (high, low) = (max(3 * legs, 2 * leaks), min(3 * legs, 2 * leaks))
  winner: Player = if 3 * legs > 2 * leaks { :anatomist } else { :illusionist }
  expect result(game, setup)
    == if high == low {
      "It's a draw, at {high} each."
    } else if setup.rival is not none and setup.side == winner {
      "You win, {high} to {low}."
    } else {
      "The {winner.title} wins, {high} to {low}."
    }
}

// The legs and leaks that a sentence about a move announces.
fn announced(sentence: Str) -> (Int, Int) {
  if sentence.ends_with(" Body meets foot: 3 to the Anatomist.") { return (1, 0) }
  if sentence.ends_with(": 2 to the Illusionist.") { return (0, 1) }
  words = (sentence.cut_text(" That makes ").1 else "").words().list()
  counts = ["leg", "leak"].map(noun => {
    words.find_where(word => word.starts_with(noun)).map(at => words[at - 1].to_int() else -1)
      else 0
  })

  (counts[0], counts[1])
}

test "each move's forecast and report announce just what it scores" (plate: Plate, seed: u32) {
  var game = Game(plate)
  for move in random_moves(plate, seed) {
    (before, sentences) =
      (Sketch(game.board.layout).legs_and_leaks(), [forecast(game, move), report(game, move)])
    expect game.play(move)
    after = Sketch(game.board.layout).legs_and_leaks()
    for sentence in sentences {
      expect announced(sentence) == (after.0 - before.0, after.1 - before.1)
    }
  }
}

test "a join that fits nowhere isn't blamed on having no joins" {
  // The Illusionist has no joins, but D3 takes a merge for free, and no space would take a fork.
  game = game_coded(seesaw_code(20) + "-D41-D52")

  expect game.joins_left(:illusionist) == 0 and game.allows(move_at("D3", :merge_right))
  expect why_unplayable(game, :fork_left) == "That tile can't go anywhere just now."
}

expect settled(Totals { anatomist: 6, illusionist: 6 })
  == "The score is settled: it will be a draw, at 6 each."

expect settled(Totals { anatomist: 3, illusionist: 8 })
  == "The score is settled: the Illusionist will win, 8 to 3."
