import test_tabs { BrowserTab, css, open_tab, wait }
import ./rules/samples { seesaw_game }
import ./steps {
  feet_drawn, look_back_at, open_for_two, open_spaces, play_moves, prompt, start_game, tiles_placed,
  undo_times,
}

with test_tabs

test "a new game that's started while the page thinks doesn't get its tile" {
  tab = open_tab("/")
  play_moves(tab, "A11")
  start_game(tab, ["Five feet"])
  wait(5s)
  expect tiles_placed(tab) == 0 and open_spaces(tab) == "A1 A2 A3 A4 A5 A6 B6 C1 D1 D2 D3 D4 D5 D6"
}

test "a new game drops what had been picked" {
  tab = open_tab("/")
  tab.click("A1")
  start_game(tab, [])
  expect prompt(tab) == "Your turn. Pick a dotted space."
}

test "canceling a new game keeps the old one, and forgets the choices" {
  tab = open_for_two()
  play_moves(tab, "A11")
  tab.click("New game")
  tab.click("Master")
  tab.click("Cancel")
  wait(5s)
  expect tiles_placed(tab) == 1
  tab.click("New game")
  expect tab.is_checked("A friend")
}

test "the picture has the feet that were chosen" {
  tab = open_tab("/")
  for (choice, count) in [("Three feet", 3), ("Five feet", 5), ("Four feet", 4)] {
    start_game(tab, [choice])
    expect feet_drawn(tab) == count
  }
}

// Starts a game with this choice, and returns what the dialog warned of.
fn warning_on_starting(tab: BrowserTab, choice: Str) -> Text {
  tab.press("n")
  tab.click(choice)
  text = tab.texts(css("dialog p")).join("")
  tab.click("Start")
  (text.cut_text("the Anatomist the last.").1 else panic("the dialog has changed")).trim()
}

test "the dialog says what Start will do to each game" {
  stays = "Starting will drop this elephant, but your last game will stay set aside."
  tab = open_tab("/")
  expect warning_on_starting(tab, "The Anatomist") == ""
  wait(5s)
  expect warning_on_starting(tab, "The Illusionist")
    == "Starting will rub out the page's opening tile."
  play_moves(tab, "A11")
  expect warning_on_starting(tab, "The Illusionist")
    == "Starting will set aside the elephant that you have now. Undo can bring it back."
  expect warning_on_starting(tab, "The Anatomist") == stays
  wait(5s)
  expect warning_on_starting(tab, "The Illusionist") == stays
  play_moves(tab, "A11")
  expect warning_on_starting(tab, "The Illusionist")
    == "Starting will set aside this elephant, and rub out the one that was set aside before."
}

test "the dialog says which of two set-aside games Start will rub out" {
  (is_mine_aside, is_friends_on_page, rubbed_out) = each(
    (true, true, "the friend's game that was set aside before. Your own will stay."),
    (true, false, "both that were set aside before."),
    (false, true, "the one that was set aside before."),
    (false, false, "the one that was set aside before."),
  )

  tab = open_for_two()
  if is_mine_aside { play_moves(tab, "A11") }
  tab.visit("/?game=4")
  play_moves(tab, "A11")
  if is_friends_on_page { tab.visit("/?game=4") } else { start_game(tab, []) }
  play_moves(tab, "A11")
  tab.click("New game")
  expect tab.has_text(css("dialog"), "will set aside this elephant, and rub out {rubbed_out}")
}

test "the New game dialog doesn't call inherited tiles the page's opening" {
  tab = look_back_at(seesaw_game(), 16)
  tab.click("Play on from here")
  play_moves(tab, "C54")
  start_game(tab, [])
  for _ in 0..2 { tab.click("Undo") }

  expect tiles_placed(tab) == 16 and tab.is_disabled("Undo")
  tab.click("New game")
  expect tab.has_text(css("dialog"), "Starting will rub out this elephant")
}

test "Start drops a link's game in which I haven't moved, and keeps the friend's that's set aside" {
  tab = open_tab("/?game=4-A15")
  play_moves(tab, "A22")
  tab.visit("/?game=4-A15-A22-A33")
  expect warning_on_starting(tab, "A friend")
    == "Starting will drop this elephant, but your last game will stay set aside."
  expect undo_times(tab, 2) == [2, 1] and tab.is_disabled("Undo")
}
