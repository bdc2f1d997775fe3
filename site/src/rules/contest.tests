import ./helpers { contest_of, move_at, moves_listed }

fn contest_after(setup: Setup, list: Str) -> Contest { contest_of(setup, moves_listed(list)) }

fn moves_after_undo(setup: Setup, list: Str) -> Int? {
  contest_after(setup, list).undone().map(earlier => earlier.moves.size)
}

test "Undo goes back to the latest move that a person made, whichever side they're on" {
  three = "A1 |., A2 ||, A3 .|"
  expect moves_after_undo(Setup { side: :illusionist }, three) == some(2)
  expect moves_after_undo(Setup { side: :anatomist }, three) == some(1)
  expect moves_after_undo(Setup { rival: none, side: :anatomist }, three) == some(2)
  expect moves_after_undo(Setup { side: :anatomist }, "A1 |.") is none
}

test "a move that the game refuses isn't remembered" {
  expect contest_after(Setup {}, "A1 |.").after(move_at("A1", :straight_left)) is none
}

// As the first release wrote it.
const saved_game = `{"setup":{"plate":"five_feet","rival":"master","side":"anatomist"},`
  + `"moves":[{"space":0,"tile":"fork_left"},{"space":1,"tile":"pair"}]}`

test "a game that an earlier release saved is read as it was" {
  setup = Setup { plate: :five_feet, rival: :master, side: :anatomist }
  expect json.try_decode<Contest>(saved_game) == contest_after(setup, `A1 |\, A2 ||`)
}

test "a saved game isn't read if a move is off the board, on another, or out of reach" {
  space = each("24", "-1", "0", "14")
  expect json.try_decode<Contest>(saved_game.replace(`"space":1`, `"space":` + space)) is none
}
