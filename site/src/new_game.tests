import test_tabs { BrowserTab, css, open_tab, wait }
import ./rules/helpers { contest_coded }
import ./rules/samples { seesaw_code, seesaw_game }
import ./steps {
  offers_last_game, open_for_two, open_game, open_spaces, play_each, play_moves, prompt, saved_game,
  scores, start_game, tiles_placed,
}

with test_tabs

test "Undo brings back the engraving that Play again replaced, even after a reload" {
  tab = open_for_two()
  play_each(tab, seesaw_game().moves)
  tab.click("Save the print")
  tab.click("Play again")
  expect tiles_placed(tab) == 0 and tab.is_enabled("Undo") and offers_last_game(tab)

  tab.reload()
  tab.click("Undo")
  expect prompt(tab) == "The Anatomist wins, 6 to 4." and tab.is_visible("Elephas bipes")
  expect not offers_last_game(tab)
  tab.click("Save the print")
  [before, after] = tab.downloads() else panic("there should be two files")
  expect after == before

  tab.click("Undo")
  expect tiles_placed(tab) == 23 and prompt(tab) == "The Anatomist's turn. Pick a dotted space."
}

test "Undo brings back a game against the page, before or after the next one's opening tile" {
  tab = open_game(contest_coded(seesaw_code(), rival: :apprentice))
  ending = tab.screen()
  tab.click("Play the other side")

  // The page is pausing, is starting a worker, is thinking, or has moved.
  (delay, count) = each((0ms, 0), (705ms, 0), (715ms, 0), (5s, 1))
  wait(delay)
  expect tiles_placed(tab) == count and offers_last_game(tab)
  tab.click("Undo")
  expect tab.screen() == ending and tab.texts(css(".player small")) == ["You", "Apprentice"]
  wait(5s)
  expect tab.screen() == ending
}

test "a game in which no person has moved doesn't replace the one that's set aside" {
  tab = open_game(seesaw_game(23))
  start_game(tab, ["Three feet"])
  start_game(tab, ["Five feet"])
  tab.press("u")
  expect saved_game(tab) == seesaw_game(23)
  expect tiles_placed(tab) == 23 and open_spaces(tab) == "D6"
  expect scores(tab) == "4, 2 leaks, 0 joins left, 6, 2 legs, 1 join left"
}

test "Undo takes back the new game's moves before it brings back the last game" {
  tab = open_game(seesaw_game())
  tab.click("Play again")
  play_moves(tab, "A15")
  expect not offers_last_game(tab)
  tab.click("Undo")
  expect tiles_placed(tab) == 0 and offers_last_game(tab)
  tab.click("Undo")
  expect prompt(tab) == "The Anatomist wins, 6 to 4."
}

test "only one game of my own is set aside" {
  tab = open_game(seesaw_game())
  tab.click("Play again")
  play_moves(tab, "A15")
  start_game(tab, [])
  tab.click("Undo")
  expect tiles_placed(tab) == 1 and tab.is_visible("A1: Bend right")
  tab.click("Undo")
  expect tiles_placed(tab) == 0 and tab.is_disabled("Undo") and not offers_last_game(tab)
}

test "if a game comes back on the page's turn, the page answers once" {
  tab = open_tab("/")
  play_moves(tab, "A15")
  wait(each(0ms, 705ms, 715ms))
  start_game(tab, ["A friend"])
  wait(each(0s, 5s))
  expect tiles_placed(tab) == 0
  tab.click("Undo")
  expect tiles_placed(tab) == 1
  wait(5s)
  expect tiles_placed(tab) == 2 and prompt(tab) == "Your turn. Pick a dotted space."
}

test "no pick, hint or move for the newer game reaches the one that's brought back" {
  set_time_limit(2m)
  (side, button, delay) = each(
    ("The Illusionist", "A2", 0ms),
    ("The Illusionist", "Hint", 0ms),
    ("The Illusionist", "Hint", 5s),
    ("The Anatomist", "A2", 0ms),
    ("The Anatomist", "A2", 705ms),
    ("The Anatomist", "A2", 715ms),
  )

  tab = open_for_two()
  play_moves(tab, "A11")
  before = tab.screen()
  undoing_tab = if each(false, true) { open_tab("/") } else { tab }
  start_game(tab, ["Apprentice", side])
  tab.click(button)
  wait(delay)
  undoing_tab.press("u")
  expect tab.screen() == before
  wait(5s)
  expect tab.screen() == before
}

// Starts a game, and returns what the dialog warned of.
fn warning_on_starting(tab: BrowserTab, side: Str) -> Text {
  tab.press("n")
  tab.click(side)
  text = tab.texts(css("dialog p")).join("")
  tab.click("Start")
  (text.cut_text("the Anatomist the last.").1 else panic("the dialog has changed")).trim()
}

test "the dialog says what Start will do to each game" {
  stays = "Starting will drop this elephant, but your last game will stay set aside."
  tab = open_tab("/")
  expect warning_on_starting(tab, "The Anatomist") == ""
  wait(5s)
  expect warning_on_starting(tab, "The Illusionist")
    == "Starting will rub out the page's opening tile."
  play_moves(tab, "A11")
  expect warning_on_starting(tab, "The Illusionist")
    == "Starting will set aside the elephant that you have now. Undo can bring it back."
  expect warning_on_starting(tab, "The Anatomist") == stays
  wait(5s)
  expect warning_on_starting(tab, "The Illusionist") == stays
  play_moves(tab, "A11")
  expect warning_on_starting(tab, "The Illusionist")
    == "Starting will set aside this elephant, and rub out the one that was set aside before."
}

test "the dialog says which of two set-aside games Start will rub out" {
  (is_mine_aside, is_friends_on_page, rubbed_out) = each(
    (true, true, "the friend's game that was set aside before. Your own will stay."),
    (true, false, "both that were set aside before."),
    (false, true, "the one that was set aside before."),
    (false, false, "the one that was set aside before."),
  )

  tab = open_for_two()
  if is_mine_aside { play_moves(tab, "A11") }
  tab.visit("/?game=4")
  play_moves(tab, "A11")
  if is_friends_on_page { tab.visit("/?game=4") } else { start_game(tab, []) }
  play_moves(tab, "A11")
  tab.click("New game")
  expect tab.has_text(css("dialog"), "will set aside this elephant, and rub out {rubbed_out}")
}
