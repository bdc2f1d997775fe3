import test_tabs { css, wait }
import ./rules/contest { Setup }
import ./rules/helpers { contest_of }
import ./rules/samples { apprentice_game, seesaw_game }
import ./steps {
  load_game, look_back_at, offers_last_game, open_game, outlines_drawn, play_moves, prompt,
  saved_game, scores, step_to, tiles_placed,
}

with test_tabs

test "playing on starts from the position shown, and Undo then brings back the finished game" {
  tab = look_back_at(seesaw_game(), 16)
  wait(2s)
  expect tab.count(css(".verdict")) == 1
  tab.click("Play on from here")
  wait(2s)
  expect prompt(tab) == "The Illusionist's turn. Pick a dotted space." and tiles_placed(tab) == 16
  expect scores(tab) == "2, 1 leak, 0 joins left, 0, 0 legs, 1 join left"
  expect tab.count(css(".verdict, .slip")) == 0 and offers_last_game(tab)
  play_moves(tab, "C54")
  expect tab.texts(css(".points")) == ["4", "0"] and not offers_last_game(tab)
  tab.reload()
  tab.click("Undo")
  expect tiles_placed(tab) == 16 and offers_last_game(tab)
  tab.click("Undo")
  expect saved_game(tab) == seesaw_game() and prompt(tab) == "The Anatomist wins, 6 to 4."
}

test "the page plays on if it's its turn, and the game that comes back is still a finished one" {
  tab = open_game(apprentice_game())
  wait(2s)
  tab.click("Finish the picture")
  picture = outlines_drawn(tab)
  tab.click("Look back")
  step_to(tab, 9)
  tab.click("Play on from here")
  wait(5s)
  expect tiles_placed(tab) == 10 and offers_last_game(tab)
  tab.click("Undo")
  expect prompt(tab) == "The Anatomist wins, 3 to 2." and outlines_drawn(tab) == picture
  tab.click("Undo")
  expect saved_game(tab) == apprentice_game()
}

test "a game can be played on from any position but the last, with the same setup" {
  setup = Setup { rival: :journeyman, side: :anatomist }
  tab = look_back_at(contest_of(setup, seesaw_game().moves), 24)
  expect tab.is_disabled("Play on from here")
  count = each(0, 23)
  step_to(tab, count)
  tab.click("Play on from here")
  expect saved_game(tab).setup == setup and saved_game(tab).moves == seesaw_game(count).moves
}

test "a hint's tile isn't inherited" {
  tab = look_back_at(seesaw_game(), 16)
  tab.click("Hint")
  wait(each(0ms, 2s))
  tab.click("Play on from here")
  wait(2s)
  expect tiles_placed(tab) == 16 and tab.count(css(".hinted, .promised")) == 0
}

test "a tab that's behind doesn't play on over a newer game" {
  tab = look_back_at(seesaw_game(), 16)
  load_game(tab, seesaw_game(3), is_heard: false)
  tab.click("Play on from here")
  expect saved_game(tab) == seesaw_game(3) and tiles_placed(tab) == 3 and not offers_last_game(tab)
}
