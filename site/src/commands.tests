import test_tabs { css, open_tab, wait }
import ./rules/contest { Contest, Setup }
import ./rules/helpers { contest_coded, game_coded }
import ./rules/perfect_play { is_winning }
import ./rules/samples { masters_puzzle, seesaw_game }
import ./steps {
  load_game, news, open_for_two, open_game, play_each, play_moves, prompt, saved_game, tiles_placed,
}

with test_tabs

// A hint is quick to work out when only the last row is left.
fn late_game() -> Contest { seesaw_game(18) }

test "a move can be made, and taken back, from the keyboard" {
  tab = open_for_two()
  tab.focus("A1")
  for key in ["left", "up", "right", "down", "down", "down", "down", "enter"] { tab.press(key) }

  expect prompt(tab) == "Now pick a tile for D2."
  tab.press("2")
  expect tab.is_focused("D2: Continue both")
  tab.press("u")
  expect tiles_placed(tab) == 0
}

test "a digit picks up a tile, the focus tries it, and Escape drops it" {
  tab = open_tab("/")
  tab.press("5")
  tab.focus("A1")
  expect news(tab) == "Bend right at A1."
  tab.press("escape")
  expect prompt(tab) == "Your turn. Pick a dotted space."
}

test "holding U takes back one move, and not the whole game" {
  tab = open_for_two()
  play_each(tab, late_game().moves)
  tab.key_down("u")
  for _ in 0..30 { tab.key_repeat("u") }

  expect tiles_placed(tab) == 17
}

test "a shortcut acts once, however long its key is held" {
  keys = general.map(command => Text(command.keys)) + Tile.all.map(tile => "{Int(tile) + 1}")
  key = keys[each(0..keys.size)]
  tab = open_game(late_game())
  if each(false, true) { tab.click("D2") }
  tab.key_down(key)
  wait(5s)
  after_one = tab.screen()
  for _ in 0..3 {
    tab.key_repeat(key)
    expect tab.screen() == after_one
  }
}

test "an arrow that's held goes on through the spaces" {
  tab = open_tab("/")
  tab.focus("A1")
  tab.key_down("right")
  for _ in 0..2 { tab.key_repeat("right") }

  expect tab.is_focused("A4")
}

test "the keys do nothing behind a dialog" {
  tab = open_for_two()
  play_moves(tab, "A11")
  tab.press("n")
  tab.press("u")
  tab.click("Cancel")
  expect tiles_placed(tab) == 1
}

test "a hint tries a move, and leaves it to the player to make" {
  tab = open_for_two()
  play_each(tab, late_game().moves)
  tab.click("Hint")
  wait(5s)
  expect prompt(tab).starts_with("Try the marked tile at ") and tiles_placed(tab) == 18
  tab.click(css(".tile.hinted"))
  expect tiles_placed(tab) == 19 and tab.count(css(".hinted")) == 0
}

test "a hint is the Master's move, even in a game against the Apprentice" {
  tab = open_game(contest_coded(masters_puzzle, rival: :apprentice))
  tab.click("Hint")
  wait(5s)
  tab.click(css(".tile.hinted"))
  expect is_winning(game_coded(masters_puzzle), saved_game(tab).moves[14])
}

test "a hint shows its own tile, even if the focus was left on another" {
  tab = open_game(late_game())
  tab.press_in("Fork from the left", "h")
  wait(5s)
  expect news(tab).starts_with("{tab.name_of(css(".hinted"))} at ")
}

test "a hint is dropped when another space is picked" {
  tab = open_for_two()
  play_each(tab, late_game().moves)
  tab.click("Hint")
  wait(5s)
  tab.click(tab.texts(css(".space[aria-disabled=false][aria-pressed=false]"))[0])
  expect prompt(tab).starts_with("Now pick a tile") and tab.count(css(".hinted")) == 0
}

test "a hint that's still being worked out is dropped if the position changes" {
  tab = open_for_two()
  play_each(tab, late_game().moves)
  tab.click("Hint")
  expect prompt(tab) == "Looking for a good move…"
  tab.click("Undo")
  wait(5s)
  expect prompt(tab) == "The Anatomist's turn. Pick a dotted space."
}

test "a tile goes in the space that was picked, even if a hint was on its way" {
  tab = open_game(late_game())
  tab.click("Hint")
  tab.click("D5")
  wait(5s)
  tab.click("Continue both")
  expect news(tab).starts_with("The Illusionist continued two outlines at D5.")
}

test "a player who goes on without a hint sees just what they would if they hadn't asked" {
  (held, next) = each(
    ("D1", "D5"),
    ("D1", "D1"),
    ("D1", "Continue on the left"),
    ("Continue both", "Continue on the left"),
    ("Continue both", "escape"),
  )

  screens = ["asked", "other"].map(name => {
    tab = open_tab("/", browser: name)
    load_game(tab, late_game())
    tab.click(held)
    if name == "asked" { tab.press("h") }
    if next == "escape" { tab.press(next) } else { tab.click(next) }
    at_once = tab.screen()
    wait(5s)
    (at_once, tab.screen())
  })

  expect screens[0] == screens[1]
}

test "the rules can be read without disturbing the game" {
  tab = open_tab("/")
  tab.click("A1")
  tab.click("How to play")
  expect tab.is_visible("Placing a tile")
  tab.press("escape")
  expect not tab.is_visible("Placing a tile") and prompt(tab) == "Now pick a tile for A1."
}
