import ./helpers { contest_of, move_at, moves_coded, random_moves }
import ./samples { apprentice_game, seesaw_game }

fn contest_after(setup: Setup, list: Str) -> Contest { contest_of(setup, moves_coded(list)) }

fn moves_after_undo(setup: Setup, list: Str) -> Int? {
  contest_after(setup, list).undone().map(earlier => earlier.moves.size)
}

test "Undo goes back to the latest move that a person made, whichever side they're on" {
  three = "A11-A22-A33"
  expect moves_after_undo(Setup { side: :illusionist }, three) == some(2)
  expect moves_after_undo(Setup { side: :anatomist }, three) == some(1)
  expect moves_after_undo(Setup { rival: none, side: :anatomist }, three) == some(2)
  expect moves_after_undo(Setup { side: :anatomist }, "A11") is none
}

test "a move that the game refuses isn't remembered" {
  expect contest_after(Setup {}, "A11").after(move_at("A1", :straight_left)) is none
}

// As the first release wrote it.
const saved_game = `{"setup":{"plate":"five_feet","rival":"master","side":"anatomist"},`
  + `"moves":[{"space":0,"tile":"fork_left"},{"space":1,"tile":"pair"}]}`

test "a game that an earlier release saved is read as it was" {
  setup = Setup { plate: :five_feet, rival: :master, side: :anatomist }
  expect json.try_decode<Contest>(saved_game) == contest_after(setup, "A18-A22")
}

test "a saved game isn't read if a move is off the board, on another, or out of reach" {
  space = each("24", "-1", "0", "14")
  expect json.try_decode<Contest>(saved_game.replace(`"space":1`, `"space":` + space)) is none
}

test "finishing fills the board, as one move that Undo takes back" (setup: Setup, seed: u32) {
  contest = contest_of(setup, random_moves(setup.plate, seed)[..10 + seed % 15])
  is_my_turn = setup.rival is none or (contest.moves.size % 2 == 0) == (setup.side == :illusionist)
  expect (contest.finished() is not none) == (is_my_turn and contest.moves.size < 24)
  whole = contest.finished() else return
  expect contest_of(setup, whole.moves).game().is_over()
  expect json.decode<Contest>(json.encode(whole)).undone() == contest
}

test "a saved game isn't read if it couldn't have been finished where it says" {
  text = json.encode(apprentice_game().finished() else panic("it wasn't finished"))
  expect text.ends_with(`"finished_at":10}`)
  turn = each("-2", "11", "24", "99")
  expect json.try_decode<Contest>(text.replace(`_at":10`, `_at":` + turn)) is none
  unfinished = json.encode(seesaw_game(20)).replace(":0}", `:0,"finished_at":18}`)
  expect json.try_decode<Contest>(unfinished) is none
}

test "Undo stops at the tiles that a game inherited" (setup: Setup, seed: u32) {
  (moves, count) = (random_moves(setup.plate, seed), Int(seed % 24))
  branch = contest_of(setup, moves).branch_at(count)
  expect branch.game() == contest_of(setup, moves[..count]).game() and branch.undone() is none
  var contest = copy branch
  for move in moves[count..] {
    contest = contest.after(move) else panic("a move was refused")
  }

  while contest.undone() is some(earlier) { contest = earlier }

  // A move that the page made first isn't taken back either.
  expect contest.moves.size == count + Int(not branch.is_a_persons_turn())
}

test "a saved game isn't read if it inherits more tiles than it had" {
  text = json.encode(seesaw_game().branch_at(18).finished() else panic("it wasn't finished"))
  expect json.try_decode<Contest>(text)?.inherited == 18
  count = each("-1", "19", "25")
  expect json.try_decode<Contest>(text.replace(`ted":18`, `ted":` + count)) is none
  expect json.try_decode<Contest>(json.encode(seesaw_game(3)).replace(`ted":0`, `ted":4`)) is none
}
