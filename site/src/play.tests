import test_tabs { BrowserTab, css, open_tab, wait }
import ./steps { news, open_for_two, open_spaces, play_moves, prompt, start_game, tiles_placed }

with test_tabs

test "the page answers a move, and no tile can be placed while it thinks" {
  tab = open_tab("/")
  expect prompt(tab) == "Your turn. Pick a dotted space."
  play_moves(tab, "A1 |., A2 ||")
  expect prompt(tab) == "The Anatomist is tracing the outlines…"
  expect tiles_placed(tab) == 1 and open_spaces(tab) == ""
  wait(5s)
  expect tiles_placed(tab) == 2 and news(tab).starts_with("The Anatomist ")
  expect prompt(tab) == "Your turn. Pick a dotted space."
}

test "the page goes first when it's the Illusionist" {
  tab = open_tab("/")
  start_game(tab, ["The Anatomist", "Journeyman"])
  expect tab.texts(css(".player small")) == ["Journeyman", "You"]
  wait(5s)
  expect tiles_placed(tab) == 1
}

test "a new game that's started while the page thinks doesn't get its tile" {
  tab = open_tab("/")
  play_moves(tab, "A1 |.")
  start_game(tab, ["Five feet"])
  wait(5s)
  expect tiles_placed(tab) == 0 and open_spaces(tab) == "A1 A2 A3 A4 A5 A6 B6 C1 D1 D2 D3 D4 D5 D6"
}

test "a new game drops what had been picked" {
  tab = open_tab("/")
  tab.click("A1")
  start_game(tab, [])
  expect prompt(tab) == "Your turn. Pick a dotted space."
}

test "canceling a new game keeps the old one, and forgets the choices" {
  tab = open_for_two()
  play_moves(tab, "A1 |.")
  tab.click("New game")
  tab.click("Master")
  tab.click("Cancel")
  wait(5s)
  expect tiles_placed(tab) == 1
  tab.click("New game")
  expect tab.is_checked("A friend")
}
