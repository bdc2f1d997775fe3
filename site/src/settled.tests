import test_tabs { css, open_tab, wait }
import ./rules/contest { Setup }
import ./rules/helpers { contest_of }
import ./rules/samples { apprentice_game, island_game, seesaw_game, tied_code }
import ./steps {
  load_game, open_game, play_moves, prompt, saved_game, settled_news, start_game, tiles_placed,
}
import ./worker_supply { WorkerSupply }

with test_tabs

const six_to_four = "The score is settled: the Anatomist will win, 6 to 4."

test "a settled game is finished with one press, which one Undo takes back after a reload" {
  tab = open_game(seesaw_game(17))
  wait(2s)
  expect settled_news(tab) == "" and not tab.is_visible("Finish the picture")
  play_moves(tab, "C61")
  wait(2s)
  expect tab.texts(css(".points")) == ["2", "6"] and settled_news(tab) == six_to_four
  tab.click("Finish the picture")
  expect prompt(tab) == "The Anatomist wins, 6 to 4." and settled_news(tab) == ""
  tab.reload()
  tab.click("Undo")
  wait(2s)
  expect saved_game(tab) == seesaw_game(18) and tab.is_visible("Finish the picture")
  tab.click("Undo")
  expect tiles_placed(tab) == 17 and settled_news(tab) == ""
  wait(2s)
  expect settled_news(tab) == ""
}

test "a score can be settled as a draw" {
  tab = open_tab("/?game={tied_code(14)}")
  wait(2s)
  expect tab.texts(css(".points")) == ["4", "3"]
  expect settled_news(tab) == "The score is settled: it will be a draw, at 6 each."
  tab.click("Finish the picture")
  expect prompt(tab) == "It's a draw, at 6 each."
}

test "nothing is called settled while a last join could stop a leak" {
  (count, expected) = each((18, ""), (19, ""), (20, six_to_four))
  tab = open_game(island_game(count))
  wait(2s)
  expect settled_news(tab) == expected
}

test "against the page, Undo takes back just the filled tiles, and the page places none" {
  tab = open_game(apprentice_game())
  wait(2s)
  expect settled_news(tab) == "The score is settled: the Anatomist will win, 3 to 2."
  tab.click("Finish the picture")
  expect prompt(tab) == "The Anatomist wins, 3 to 2."
  if each(false, true) {
    start_game(tab, [])
    tab.click("Undo")
  }

  tab.click("Undo")
  wait(5s)
  expect saved_game(tab) == apprentice_game() and prompt(tab) == "Your turn. Pick a dotted space."
  tab.click("Undo")
  expect tiles_placed(tab) == 8
}

test "a settled game can be played on by hand, and nothing is offered on the page's turn" {
  tab = open_game(contest_of(Setup {}, seesaw_game(18).moves))
  wait(2s)
  play_moves(tab, "D11")
  wait(500ms)
  expect tiles_placed(tab) == 19 and settled_news(tab) == ""
  wait(2s)
  expect tiles_placed(tab) == 20 and settled_news(tab) == six_to_four
}

test "a score is never shown for another position than its own" {
  tab = open_game(island_game(20))
  wait(each(0ms, 5ms, 15ms, 2s))
  tab.click("Undo")
  expect settled_news(tab) == ""
  wait(2s)
  play_moves(tab, "B29")
  expect settled_news(tab) == ""
  wait(2s)
  expect settled_news(tab) == "The score is settled: the Anatomist will win, 6 to 2."
}

test "a tab that's behind doesn't finish its old game over a newer one" {
  tab = open_game(seesaw_game(18))
  wait(2s)
  load_game(tab, seesaw_game(17), is_heard: false)
  tab.click("Finish the picture")
  expect saved_game(tab) == seesaw_game(17) and tiles_placed(tab) == 17 and settled_news(tab) == ""
}

test "a settled score is found with no worker" with WorkerSupply = steps.NoWorkers {} {
  tab = open_game(seesaw_game(18))
  wait(2s)
  expect settled_news(tab) == six_to_four
}
