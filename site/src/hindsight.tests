import test_tabs { BrowserTab, css, open_tab, wait }
import ./art/outlines
import ./rules/contest { Setup }
import ./rules/helpers { contest_of, moves_coded, random_moves }
import ./rules/perfect_play { played, winner_of }
import ./rules/plate { Plate }
import ./rules/samples { island_game, seesaw_game, tied_code }
import ./steps {
  layers_drawn, load_game, look_back_at, news, open_game, outlines_drawn, prompt, saved_game,
  saved_text, scores, start_game, step_to, tiles_placed,
}
import ./words
import ./worker_supply { WorkerSupply }

with test_tabs

const seesaw_ending = "The Anatomist wins, 6 to 4."

test "only a finished game can be looked back over, by the buttons or the arrows" {
  tab = open_game(seesaw_game(23))
  expect not tab.is_visible("Look back")
  load_game(tab, seesaw_game())
  tab.click("Look back")
  expect prompt(tab) == "Tile 24 of 24"
  for (control, count) in [
    ("Forward", 24), ("Back", 23), ("left", 22), ("Forward", 23), ("First", 0), ("Back", 0),
    ("left", 0), ("right", 1), ("Last", 24), ("right", 24),
  ] {
    if control is "left" | "right" { tab.press(control) } else { tab.click(control) }
    expect prompt(tab) == "Tile {count} of 24" and tiles_placed(tab) == count
  }
}

test "an arrow that's held goes on through the game" {
  tab = look_back_at(seesaw_game(), 24)
  tab.key_down("left")
  for _ in 0..3 { tab.key_repeat("left") }

  expect prompt(tab) == "Tile 20 of 24"
}

// The picture's layers, and all that the page says of the position.
fn position_shown(tab: BrowserTab) -> (List<(Text?, Text?)>, List<Text>) {
  groups = ["washes", "outlines", "loose-ends", "shading"]
  said = tab.texts(css(".medal:not(.promised), .player[aria-current=true] h2, figcaption"))
    + [scores(tab), news(tab), tab.name_of(css(".picture"))]
  (groups.flat_map(group => layers_drawn(tab, group)), said)
}

test "each position is shown as it was in play" {
  set_time_limit(2m)
  game = each(seesaw_game(), island_game())
  (past, playing) = (look_back_at(game, 24), open_tab("/", browser: "another"))
  for count in reverse 0..=24 {
    step_to(past, count)
    load_game(playing, contest_of(game.setup, game.moves[..count]))
    expect position_shown(past) == position_shown(playing)
    if 0 < count < 24 {
      expect past.name_of(css(".latest")) == playing.name_of(css(".latest"))
    }
  }

  expect past.count(css(".latest")) == 0
}

test "looking back changes nothing, in this tab or another" {
  tab = open_game(seesaw_game())
  other = open_tab("/")
  (screen, saved) = (tab.screen(), saved_text(tab))
  tab.click("Save the print")
  tab.click("Look back")
  step_to(tab, 16)
  tab.click(css(".space[aria-label=C5]"))
  tab.press("4")
  tab.press("h")
  wait(5s)
  expect tiles_placed(tab) == 16
  expect scores(tab) == "2, 1 leak, 0 joins left, 0, 0 legs, 1 join left"
  expect other.screen() == screen and saved_text(tab) == saved
  tab.press("escape")
  expect tab.screen() == screen and tab.is_focused("Look back")
  tab.click("Save the print")
  [before, after] = tab.downloads() else panic("there should be two files")
  expect before.text() == after.text()
}

test "it closes by its button, Esc or a reload, and opens again at the end" {
  tab = look_back_at(seesaw_game(), 12)
  match each(0..3) {
    0 => tab.click("Close")
    1 => tab.press("escape")
    else => tab.reload()
  }

  expect prompt(tab) == seesaw_ending
  tab.press("left")
  tab.click("Look back")
  expect prompt(tab) == "Tile 24 of 24"
}

test "Esc in a dialog closes just the dialog" {
  tab = look_back_at(seesaw_game(), 12)
  tab.click("How to play")
  tab.press("left")
  tab.press("escape")
  expect prompt(tab) == "Tile 12 of 24"
}

test "any change to the game closes it, and it stays closed if the game comes back" {
  tab = look_back_at(seesaw_game(), 12)
  match each(0..4) {
    0 => tab.click("Undo")
    1 => start_game(tab, [])
    2 => open_tab("/").click("Undo")
    else => load_game(tab, island_game())
  }

  expect not tab.is_visible("Forward") and saved_game(tab) != seesaw_game()
  load_game(tab, seesaw_game())
  expect prompt(tab) == seesaw_ending
}

fn verdict(tab: BrowserTab) -> Text { tab.texts(css(".verdict")).join("") }

fn slip(tab: BrowserTab) -> Text { tab.texts(css(".slip")).join("") }

fn slips(moves: [Move], outcome: Str) -> List<Text> {
  moves.map(move => "A slip: {move.tile.label} at {grid.name_of(move.space)} would have {outcome}.")
}

table seesaw_verdict(count: Int) -> Str {
  0..=9                => "Too early to be sure."
  10                   => "With best play, it's a draw."
  12 or 14 or 15 or 16 => "With best play, the Illusionist wins."
  24                   => seesaw_ending
  else                 => "With best play, the Anatomist wins."
}

fn expect_seesaw_judged() {
  tab = look_back_at(seesaw_game(), 24)
  wait(2s)
  for count in reverse 0..=24 {
    step_to(tab, count)
    expect (count, verdict(tab)) == (count, Text(seesaw_verdict(count)))
    expect match count {
      11 => slips(moves_coded("C34-C44-D33-D44"), "drawn").has(slip(tab))
      12..=14 => slip(tab).ends_with(" would have won.")
      17 => slips(moves_coded("C54-C65"), "won").has(slip(tab))
      else => slip(tab) == ""
    }
  }
}

test "the seesaw game has a verdict from ten tiles on, and five slips" { expect_seesaw_judged() }

test "it's judged the same with no worker" with WorkerSupply = steps.NoWorkers {} {
  expect_seesaw_judged()
}

test "a tile that turns a win into a draw is a slip" {
  tab = open_tab("/?game={tied_code()}")
  expect tab.texts(css(".tally")) == ["3 leaks", "2 legs"] and tab.is_visible("Elephas bipes")
  expect tab.is_visible(
    "4 if you count at the top, 5 at the bottom, and 2 if you follow them all the way down."
  )

  tab.click("Look back")
  wait(2s)
  step_to(tab, 14)
  expect verdict(tab) == "With best play, it's a draw."
  expect slip(tab) == "A slip: Continue both at B5 would have won."
  step_to(tab, 13)
  expect verdict(tab) == "With best play, the Anatomist wins." and slip(tab) == ""
}

test "a step doesn't wait for a verdict, and one that comes late isn't shown elsewhere" {
  tab = look_back_at(seesaw_game(), 10)
  expect verdict(tab) == "Working out the best play…"
  wait(10ms * each(0, 15, 27, 100))
  step_to(tab, 16)
  for _ in 0..40 {
    expect verdict(tab) is "Working out the best play…" | "With best play, the Illusionist wins."
    expect slip(tab) == ""
    wait(10ms)
  }

  expect verdict(tab) == "With best play, the Illusionist wins."
}

test "a tile that was a slip is never shown with a verdict alone" {
  tab = look_back_at(seesaw_game(), 17)
  for _ in 0..40 {
    expect verdict(tab).starts_with("With best play") == slip(tab).starts_with("A slip")
    wait(10ms)
  }

  expect slip(tab) != ""
}

test "one game's verdicts aren't shown for the next" {
  tab = look_back_at(seesaw_game(), 16)
  wait(each(25ms, 2s))
  load_game(tab, island_game())
  tab.click("Look back")
  step_to(tab, 16)
  expect verdict(tab) == "Working out the best play…"
}

test "late in any game, the verdicts and slips are those of trying every ending" {
  set_time_limit(2m)
  seed = each(0..9)
  setup = Setup { plate: Plate.all[seed % 3], rival: :master }
  contest = contest_of(setup, random_moves(setup.plate, u32(seed)))
  tab = look_back_at(contest, 24)
  wait(2s)
  for count in reverse 17..=24 {
    step_to(tab, count)
    before = contest.game_after(count - 1)
    (was, is_now) = (winner_of(before), winner_of(contest.game_after(count)))
    if count < 24 { expect verdict(tab).contains(is_now?.title else "draw") }
    keepers = before.legal_moves().filter(move => winner_of(played(before, move)) == was)
    expect if was == is_now {
      slip(tab) == ""
    } else {
      slips(keepers, if was == before.to_move { "won" } else { "drawn" }).has(slip(tab))
    }
  }
}

// The move that the page names, if it marks that space too.
fn hinted_move(tab: BrowserTab, game: Game) -> Move? {
  game.legal_moves().first_where(move => {
    news(tab) == "Hint: {words.forecast(game, move)}"
      and tab.name_of(css(".space.hinted")) == grid.name_of(move.space)
  })
}

test "from ten tiles on, a hint keeps the verdict, and is drawn but not placed" {
  (count, keepers) = each((10, "C34-C44-D33-D44"), (16, "C54-C65"))
  (tab, game) = (look_back_at(seesaw_game(), count), seesaw_game(count).game())
  tab.click("Hint")
  wait(2s)
  move = hinted_move(tab, game) else panic("there's no hint")
  expect moves_coded(keepers).has(move) and tiles_placed(tab) == count
  expect outlines_drawn(tab) == outlines.layer(game.board.layout.after(move)).path
  expect saved_game(tab) == seesaw_game()
}

test "there's a hint for either player at any unfinished position, and none at the end" {
  set_time_limit(2m)
  count = each(9, 17, 23)
  tab = look_back_at(seesaw_game(), 24)
  expect tab.is_disabled("Hint")
  tab.press("h")
  step_to(tab, count)
  tab.press("h")
  expect news(tab) == "Looking for a good move…"
  wait(2s)
  expect hinted_move(tab, seesaw_game(count).game()) is not none
  expect verdict(tab) == seesaw_verdict(count)
}

test "a step, closing or a change drops a hint, whether or not it has come" {
  tab = look_back_at(seesaw_game(), 16)
  tab.click("Hint")
  wait(each(0ms, 2s))
  match each(0..3) {
    0 => step_to(tab, 15)
    1 => tab.press("escape")
    else => load_game(tab, island_game())
  }

  shown = prompt(tab)
  wait(2s)
  expect prompt(tab) == shown and news(tab).starts_with("The ")
  expect tab.count(css(".space.hinted, .promised")) == 0
}

// After nine tiles of these games the Master finds the win, and the others seldom do.
test "before ten tiles, a hint is the Master's" {
  set_time_limit(2m)
  (plate, seed) = each((Plate.five_feet, 26), (Plate.four_feet, 109))
  contest = contest_of(Setup { plate, rival: :apprentice }, random_moves(plate, u32(seed)))
  (tab, game) = (look_back_at(contest, 9), contest.game_after(9))
  tab.click("Hint")
  wait(2s)
  move = hinted_move(tab, game) else panic("there's no hint")
  expect Outlook(played(game, move)).winner == game.to_move
}
