// Undo: first taking back moves, and then bringing back the games that were set aside.
// sessions.tests tries the same rules on random sessions.
import test_tabs { css, open_tab, wait }
import ./rules/contest { Setup }
import ./rules/helpers { contest_coded, contest_of }
import ./rules/samples { apprentice_code, apprentice_game, island_code, seesaw_code, seesaw_game }
import ./steps {
  copy_query, look_back_at, offers_last_game, open_for_two, open_game, open_my_game, open_spaces,
  play_each, play_moves, prompt, saved_game, scores, start_game, step_to, tiles_placed, undo_times,
}

with test_tabs

test "Undo takes back a person's move along with the page's answer" {
  tab = open_tab("/")
  expect tab.is_disabled("Undo")
  play_moves(tab, "A39")
  wait(5s)
  tab.click("Undo")
  wait(5s)
  expect tiles_placed(tab) == 0 and tab.is_disabled("Undo")
  expect scores(tab) == "0, 0 leaks, 2 joins left, 0, 0 legs, 2 joins left"
}

test "Undo stops the page from answering a move that's gone" {
  tab = open_tab("/")
  play_moves(tab, "A11")
  tab.click("Undo")
  wait(5s)
  expect tiles_placed(tab) == 0
}

test "the page's opening move can't be undone" {
  tab = open_tab("/")
  start_game(tab, ["The Anatomist"])
  wait(5s)
  expect tiles_placed(tab) == 1 and tab.is_disabled("Undo")
}

test "between two people, Undo takes back one move, and drops what had been picked" {
  tab = open_for_two()
  play_moves(tab, "A11-A22")
  tab.click("B1")
  tab.click("Undo")
  expect tiles_placed(tab) == 1 and prompt(tab) == "The Anatomist's turn. Pick a dotted space."
}

test "Undo brings back the engraving that Play again replaced, even after a reload" {
  tab = open_for_two()
  play_each(tab, seesaw_game().moves)
  tab.click("Save the print")
  tab.click("Play again")
  expect tiles_placed(tab) == 0 and tab.is_enabled("Undo") and offers_last_game(tab)

  tab.reload()
  tab.click("Undo")
  expect prompt(tab) == "The Anatomist wins, 6 to 4." and tab.is_visible("Elephas bipes")
  expect not offers_last_game(tab)
  tab.click("Save the print")
  [before, after] = tab.downloads() else panic("there should be two files")
  expect after == before

  tab.click("Undo")
  expect tiles_placed(tab) == 23 and prompt(tab) == "The Anatomist's turn. Pick a dotted space."
}

test "Undo brings back a game against the page, before or after the next one's opening tile" {
  tab = open_game(contest_coded(seesaw_code(), rival: :apprentice))
  ending = tab.screen()
  tab.click("Play the other side")

  // The page is pausing, is starting a worker, is thinking, or has moved.
  (delay, count) = each((0ms, 0), (705ms, 0), (715ms, 0), (5s, 1))
  wait(delay)
  expect tiles_placed(tab) == count and offers_last_game(tab)
  tab.click("Undo")
  expect tab.screen() == ending and tab.texts(css(".player small")) == ["You", "Apprentice"]
  wait(5s)
  expect tab.screen() == ending
}

test "a game in which no person has moved doesn't replace the one that's set aside" {
  tab = open_game(seesaw_game(23))
  start_game(tab, ["Three feet"])
  start_game(tab, ["Five feet"])
  tab.press("u")
  expect saved_game(tab) == seesaw_game(23)
  expect tiles_placed(tab) == 23 and open_spaces(tab) == "D6"
  expect scores(tab) == "4, 2 leaks, 0 joins left, 6, 2 legs, 1 join left"
}

test "Undo takes back the new game's moves before it brings back the last game" {
  tab = open_game(seesaw_game())
  tab.click("Play again")
  play_moves(tab, "A15")
  expect not offers_last_game(tab)
  tab.click("Undo")
  expect tiles_placed(tab) == 0 and offers_last_game(tab)
  tab.click("Undo")
  expect prompt(tab) == "The Anatomist wins, 6 to 4."
}

test "only one game of my own is set aside" {
  tab = open_game(seesaw_game())
  tab.click("Play again")
  play_moves(tab, "A15")
  start_game(tab, [])
  tab.click("Undo")
  expect tiles_placed(tab) == 1 and tab.is_visible("A1: Bend right")
  tab.click("Undo")
  expect tiles_placed(tab) == 0 and tab.is_disabled("Undo") and not offers_last_game(tab)
}

test "if a game comes back on the page's turn, the page answers once" {
  tab = open_tab("/")
  play_moves(tab, "A15")
  wait(each(0ms, 705ms, 715ms))
  start_game(tab, ["A friend"])
  wait(each(0s, 5s))
  expect tiles_placed(tab) == 0
  tab.click("Undo")
  expect tiles_placed(tab) == 1
  wait(5s)
  expect tiles_placed(tab) == 2 and prompt(tab) == "Your turn. Pick a dotted space."
}

test "no pick, hint or move for the newer game reaches the one that's brought back" {
  set_time_limit(2m)
  (side, button, delay) = each(
    ("The Illusionist", "A2", 0ms),
    ("The Illusionist", "Hint", 0ms),
    ("The Illusionist", "Hint", 5s),
    ("The Anatomist", "A2", 0ms),
    ("The Anatomist", "A2", 705ms),
    ("The Anatomist", "A2", 715ms),
  )

  tab = open_for_two()
  play_moves(tab, "A11")
  before = tab.screen()
  undoing_tab = if each(false, true) { open_tab("/") } else { tab }
  start_game(tab, ["Apprentice", side])
  tab.click(button)
  wait(delay)
  undoing_tab.press("u")
  expect tab.screen() == before
  wait(5s)
  expect tab.screen() == before
}

test "a link sets my game aside, in every tab, and Undo brings it back" {
  mine = open_game(apprentice_game())
  expect copy_query(mine) == "?game={apprentice_code()}"
  tab = open_tab("/?game={seesaw_code()}")
  for shown in [tab, mine] {
    expect prompt(shown) == "The Anatomist wins, 6 to 4." and offers_last_game(shown)
  }

  tab.click("Undo")
  tab.reload()
  wait(5s)
  expect saved_game(tab) == apprentice_game() and prompt(tab) == "Your turn. Pick a dotted space."
  expect tab.texts(css(".player small")) == ["You", "Apprentice"]
}

test "my game stays set aside through more links, and through playing on from one" {
  tab = open_game(apprentice_game())
  for code in [island_code(), "5", seesaw_code(), seesaw_code()] { tab.visit("/?game={code}") }

  for target in ["Look back", "Back", "Play on from here", "Undo"] { tab.click(target) }

  expect saved_game(tab) == apprentice_game()
}

test "my game stays behind a friend's, when I answer their link and open the reply" {
  (tab, mine) = open_my_game()
  tab.visit("/?game=4-A15")
  play_moves(tab, "A22")
  tab.visit(each("/?game=4-A15-A22-A33", "/?game=4-A15"))
  expect undo_times(tab, 1) == [2] and not offers_last_game(tab)
  expect saved_game(tab).moves == seesaw_game(2).moves and saved_game(tab).setup.rival is none
  expect undo_times(tab, 1) == [1] and offers_last_game(tab)
  expect undo_times(tab, 1) == [2] and saved_game(tab) == mine
  expect prompt(tab) == "Your turn. Pick a dotted space."
  expect tab.texts(css(".player small")) == ["You", "Apprentice"]
}

test "a friend's game replaces only their earlier one, and both games outlast a reload" {
  (tab, mine) = open_my_game()
  tab.visit("/?game=4-A15")
  play_moves(tab, "A22")
  tab.visit("/?game=4-A15-A22-A33")
  play_moves(tab, "A43")
  tab.visit("/?game=4-A15-A22-A33-A43-A53")
  tab.reload()
  expect undo_times(tab, 3) == [4, 3, 2] and saved_game(tab) == mine
  expect undo_times(tab, 1) == [0] and tab.is_disabled("Undo")
}

test "a friend's game that I only finished is set aside, in front of mine" {
  (tab, mine) = open_my_game()
  tab.visit("/?game={seesaw_code(18)}")
  wait(2s)
  tab.click("Finish the picture")
  tab.visit("/?game=5")
  tab.click("Undo")
  expect prompt(tab) == "The Anatomist wins, 6 to 4."
  expect undo_times(tab, 1) == [18] and saved_game(tab).moves == seesaw_game(18).moves
  expect undo_times(tab, 1) == [2] and saved_game(tab) == mine
}

test "a new game puts a friend's in front of mine, and replaces both once it's set aside itself" {
  (tab, mine) = open_my_game()
  tab.visit("/?game=3-D64-A65-D36")
  play_moves(tab, "C41")
  tab.click("New game")
  expect not tab.has_text(css("dialog"), "rub out")
  for target in ["Four feet", "A friend", "Start"] { tab.click(target) }

  if each(false, true) {
    expect undo_times(tab, 3) == [4, 3, 2] and saved_game(tab) == mine
  } else {
    play_moves(tab, "A15")
    tab.visit("/?game=5")
    expect undo_times(tab, 2) == [1, 0] and tab.is_disabled("Undo")
  }
}

test "a game that's played on from a link's is my own, so no link replaces it" {
  tab = open_tab("/?game={seesaw_code()}")
  for target in ["Look back", "Back", "Back", "Play on from here"] { tab.click(target) }

  play_moves(tab, "D52")
  tab.visit("/?game=4-A15")
  play_moves(tab, "A22")
  tab.visit("/?game=5")
  expect undo_times(tab, 4) == [2, 1, 23, 22] and tab.is_disabled("Undo")
}

test "the page's answer in my game doesn't reach a link's game, even in the same position" {
  mine = open_game(apprentice_game(9))
  tab = open_tab("/?game={apprentice_code(9)}")
  wait(5s)
  expect tiles_placed(tab) == 9 and tiles_placed(mine) == 9
  tab.click("Undo")
  wait(5s)
  expect tiles_placed(tab) == 10
}

test "a game that only the page finished doesn't replace the one that a person played" {
  played = contest_of(Setup {}, seesaw_game().moves)
  tab = look_back_at(played, 23)
  tab.click("Play on from here")
  wait(5s)
  tab.click("Look back")
  step_to(tab, 12)
  tab.click("Play on from here")
  tab.click("Undo")
  expect saved_game(tab) == played
}
