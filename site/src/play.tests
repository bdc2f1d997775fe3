// The page as an opponent.
import test_tabs { BrowserTab, css, open_tab, wait }
import ./rules/helpers { contest_coded, contest_of, game_coded }
import ./rules/perfect_play { is_winning }
import ./rules/samples { journeymans_puzzle, masters_puzzle }
import ./steps {
  NoWorkers, load_game, news, open_spaces, play_moves, prompt, saved_game, start_game, tiles_placed,
}
import ./worker_supply { WorkerSupply }

with test_tabs

test "the page answers a move, and no tile can be placed while it thinks" {
  tab = open_tab("/")
  expect prompt(tab) == "Your turn. Pick a dotted space."
  play_moves(tab, "A11-A22")
  expect prompt(tab) == "The Anatomist is tracing the outlines…"
  expect tiles_placed(tab) == 1 and open_spaces(tab) == ""
  wait(5s)
  expect tiles_placed(tab) == 2 and news(tab).starts_with("The Anatomist ")
  expect prompt(tab) == "Your turn. Pick a dotted space."
}

test "the page goes first when it's the Illusionist" {
  tab = open_tab("/")
  start_game(tab, ["The Anatomist", "Journeyman"])
  expect tab.texts(css(".player small")) == ["Journeyman", "You"]
  wait(5s)
  expect tiles_placed(tab) == 1
}

// Sets the page a position several times, and says whether it finds a winning move every time.
fn always_solves(tab: BrowserTab, puzzle: Str, tries: Int) -> Bool {
  var answers = Set<Move>()
  for _ in 0..tries {
    load_game(tab, contest_of(saved_game(tab).setup, contest_coded(puzzle).moves))
    wait(5s)
    answers.add(saved_game(tab).moves[14])
  }

  answers.keys().all(move => is_winning(game_coded(puzzle), move))
}

test "the page plays at the strength that was chosen" {
  set_time_limit(2m)
  (level, puzzle, tries, is_solved) = each(
    ("Apprentice", journeymans_puzzle, 8, false),
    ("Journeyman", journeymans_puzzle, 8, true),
    ("Journeyman", masters_puzzle, 2, false),
    ("Master", masters_puzzle, 2, true),
  )

  tab = open_tab("/")
  start_game(tab, ["Three feet", level, "The Anatomist"])
  expect always_solves(tab, puzzle, tries) == is_solved
}

test "with no worker, the page answers, and a hint arrives" with WorkerSupply = NoWorkers {} {
  set_time_limit(2m)
  tab = open_tab("/")
  play_moves(tab, "A15")
  wait(5s)
  expect tiles_placed(tab) == 2 and prompt(tab) == "Your turn. Pick a dotted space."
  tab.click("Hint")
  wait(5s)
  expect prompt(tab).starts_with("Try the marked tile at ")
  tab.click(css(".tile.hinted"))
  expect tiles_placed(tab) == 3
}

test "with no worker, the page plays as well as ever" with WorkerSupply = NoWorkers {} {
  set_time_limit(2m)
  tab = open_tab("/")
  start_game(tab, ["Three feet", "Master", "The Anatomist"])
  expect always_solves(tab, masters_puzzle, 2)
}
