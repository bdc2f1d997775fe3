import test_tabs
import ./steps { open_for_two, play_moves, prompt, tiles_placed, offers_last_game, whole_game }

with test_tabs

test "Undo brings back the engraving that Play again replaced, even after a reload" {
  tab = open_for_two()
  play_moves(tab, whole_game)
  tab.click("Save the print")
  tab.click("Play again")
  expect tiles_placed(tab) == 0 and tab.is_enabled("Undo") and offers_last_game(tab)

  tab.reload()
  tab.click("Undo")
  expect prompt(tab) == "The Anatomist wins, 6 to 4." and tab.is_visible("Elephas bipes")
  expect not offers_last_game(tab)
  tab.click("Save the print")
  [before, after] = tab.downloads() else panic("there should be two files")
  expect after == before

  tab.click("Undo")
  expect tiles_placed(tab) == 23 and prompt(tab) == "The Anatomist's turn. Pick a dotted space."
}
