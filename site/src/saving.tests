// Saving the games: reloads, several tabs, full storage, and saves that are old or damaged.
import json
import test_tabs { BrowserTab, css, open_tab, wait }
import ./rules/contest { Contest, Setup }
import ./rules/helpers { contest_coded, contest_of, moves_coded, random_moves }
import ./rules/plate { Plate }
import ./rules/samples { seesaw_game }
import ./rules/session { Session }
import ./steps {
  feet_drawn, load_game, news, offers_last_game, open_for_two, open_game, open_my_game, play_moves,
  prompt, save_text, saved_game, saved_text, start_game, tiles_placed, undo_times,
}

with test_tabs

test "a game outlasts a reload, even while the page is thinking" {
  tab = open_tab("/")
  play_moves(tab, "A11")
  tab.reload()
  wait(5s)
  expect tiles_placed(tab) == 2 and tab.is_visible("A1: Continue on the left")
}

test "two tabs show one game, and the page answers only once" {
  (one, other) = (open_tab("/"), open_tab("/"))
  other.click("A1")
  play_moves(one, "A11")
  wait(5s)
  expect tiles_placed(one) == 2 and tiles_placed(other) == 2 and news(one) == news(other)
  expect prompt(other) == "Your turn. Pick a dotted space."
}

test "a tab that missed some moves doesn't save its old game over them" {
  tab = open_for_two()
  play_moves(tab, "A11")
  load_game(tab, contest_coded("4-A11-A22-A33-A43"), is_heard: false)
  play_moves(tab, "A61")
  expect saved_game(tab).moves == moves_coded("A11-A22-A33-A43")
}

type Change = move | answer | undo | play_again | new_game

// Shows a game to which this change can be made.
fn set_up_for(tab: BrowserTab, change: Change) {
  setup = if change == :answer { Setup {} } else { Setup { rival: none } }
  moves = if change == :play_again { seesaw_game().moves } else { moves_coded("A11") }
  load_game(tab, contest_of(setup, moves))
}

fn make(tab: BrowserTab, change: Change) {
  match change {
    :move => play_moves(tab, "A22")
    :answer => wait(5s)
    :undo => tab.click("Undo")
    :play_again => tab.click("Play again")
    :new_game => start_game(tab, [])
  }
}

test "however the game is changed, a tab that's behind catches up, and saves nothing" {
  change = Change.all[each(0..Change.all.size)]
  (plate, count) = each((Plate.four_feet, 1), (Plate.four_feet, 20), (Plate.five_feet, 0))
  newer = contest_of(Setup { plate, rival: none }, random_moves(plate, 7)[..count])
  tab = open_tab("/")
  set_up_for(tab, change)
  load_game(tab, newer, is_heard: false)
  make(tab, change)
  expect saved_game(tab) == newer and tiles_placed(tab) == count
  expect not saved_session(tab).has_a_game_aside()
}

fn saved_session(tab: BrowserTab) -> Session {
  json.decode<Session>(saved_text(tab) else panic("nothing has been saved"))
}

// Another tab sets a game aside, and plays a new one to the very position that this tab shows.
fn replay_elsewhere(tab: BrowserTab, is_heard: Bool) -> Session {
  shown = saved_game(tab)
  var newer = Session(contest_of(Setup {}, moves_coded("A61"))).with_new_game(shown.setup)
  for move in shown.moves { newer = newer.after(move) else panic("a move was refused") }

  save_text(tab, json.encode(newer), is_heard: is_heard)
  newer
}

test "a tab that's behind only on what's set aside drops a person's change too" {
  change = each(Change.move, :undo, :play_again, :new_game)
  tab = open_tab("/")
  set_up_for(tab, change)
  newer = replay_elsewhere(tab, is_heard: false)
  make(tab, change)
  expect saved_session(tab) == newer
}

test "the page still takes its turn, after it finds that it was behind only on what's set aside" {
  tab = open_tab("/")
  set_up_for(tab, :answer)
  newer = replay_elsewhere(tab, is_heard: false)
  wait(5s)
  expect tiles_placed(tab) == 2 and saved_session(tab).own_aside == newer.own_aside
}

test "a hint doesn't reach another game, even one in the same position" {
  tab = open_game(seesaw_game(20))
  tab.click("Hint")
  _ = replay_elsewhere(tab, is_heard: true)
  wait(5s)
  expect prompt(tab) == "The Illusionist's turn. Pick a dotted space."
}

test "a tab that's behind doesn't bring back a game over a newer one" {
  tab = open_for_two()
  play_moves(tab, "A11")
  start_game(tab, [])
  load_game(tab, contest_coded("4-A11-A22"), is_heard: false)
  tab.click("Undo")
  expect tiles_placed(tab) == 2 and saved_game(tab).moves == moves_coded("A11-A22")
}

test "Undo brings back the last game, even if nothing can be saved" {
  tab = open_for_two()
  tab.set_storage_full(true)
  play_moves(tab, "A11")
  start_game(tab, ["Five feet"])
  expect tiles_placed(tab) == 0
  tab.click("Undo")
  expect tab.is_visible("A1: Continue on the left")
}

test "however the game is changed, a tab that's up to date shows it, even if it can't save it" {
  (change, count) =
    each((Change.move, 2), (:answer, 2), (:undo, 0), (:play_again, 0), (:new_game, 0))
  tab = open_tab("/")
  set_up_for(tab, change)
  tab.set_storage_full(each(false, true))
  make(tab, change)
  expect tiles_placed(tab) == count
  start_game(tab, ["A friend", "Five feet"])
  play_moves(tab, "A11-C11")
  expect tiles_placed(tab) == 2
}

test "a saved game that breaks the rules is ignored" {
  tab = open_for_two()
  play_moves(tab, "A11")
  text = saved_text(tab) else ""
  save_text(tab, text.replace("straight_left", "pair"))
  tab.reload()
  expect tiles_placed(tab) == 0 and prompt(tab) == "Your turn. Pick a dotted space."
  play_moves(tab, "A61")
  expect saved_game(tab).moves == moves_coded("A61")
}

// The seesaw game, as the page saved it before any game could be set aside.
const old_save = `{"setup":{"plate":"four_feet","rival":null,"side":"illusionist"},"moves":[`
  + `{"space":0,"tile":"bend_right"},{"space":1,"tile":"pair"},`
  + `{"space":2,"tile":"straight_right"},{"space":3,"tile":"straight_right"},`
  + `{"space":4,"tile":"straight_right"},{"space":5,"tile":"straight_left"},`
  + `{"space":6,"tile":"merge_left"},{"space":7,"tile":"straight_left"},`
  + `{"space":8,"tile":"straight_left"},{"space":9,"tile":"straight_left"},`
  + `{"space":10,"tile":"pair"},{"space":11,"tile":"straight_right"},`
  + `{"space":12,"tile":"straight_right"},{"space":13,"tile":"straight_right"},`
  + `{"space":14,"tile":"fork_right"},{"space":15,"tile":"fork_right"},`
  + `{"space":16,"tile":"straight_right"},{"space":17,"tile":"straight_left"},`
  + `{"space":18,"tile":"straight_left"},{"space":19,"tile":"pair"},`
  + `{"space":20,"tile":"merge_right"},{"space":21,"tile":"straight_left"},`
  + `{"space":22,"tile":"pair"},{"space":23,"tile":"straight_right"}]}`

test "a game that the earlier page saved opens, with nothing set aside" {
  tab = open_tab("/")
  save_text(tab, old_save)
  tab.reload()
  expect prompt(tab) == "The Anatomist wins, 6 to 4." and tab.is_visible("Elephas bipes")
  for _ in 0..24 { tab.click("Undo") }

  expect tiles_placed(tab) == 0 and tab.is_disabled("Undo") and not offers_last_game(tab)
}

test "a set-aside game that breaks the rules is ignored, and the current one goes on" {
  tab = open_for_two()
  play_moves(tab, "A11-A61")
  start_game(tab, ["Five feet"])
  text = saved_text(tab) else ""
  save_text(tab, text.replace(`"space":5`, `"space":0`))
  tab.reload()
  expect feet_drawn(tab) == 5
  expect tab.is_disabled("Undo") and not offers_last_game(tab)
  play_moves(tab, "C11")
  expect saved_game(tab).moves == moves_coded("C11")
}

// Replaces the first match in the save, and reloads.
fn damage_save(tab: BrowserTab, from: Str, to: Str) {
  (before, after) = (saved_text(tab) else "").cut_text(from)
  save_text(tab, before + to + (after else panic("that isn't in the save")))
  tab.reload()
}

test "if a save's owner is damaged, the current game is kept, with nothing set aside" {
  (tab, _) = open_my_game()
  tab.visit("/?game=4-A15-A22-A33")
  play_moves(tab, "A43")
  damage_save(tab, `"owner":"friend"`, `"owner":"stranger"`)
  expect tiles_placed(tab) == 4 and undo_times(tab, 1) == [3] and tab.is_disabled("Undo")
}

test "a damaged current game takes the one that's set aside with it" {
  (tab, _) = open_my_game()
  tab.visit("/?game=4-A15-A22-A33")
  damage_save(tab, `"space":1,`, `"space":0,`)
  expect tiles_placed(tab) == 0 and prompt(tab) == "Your turn. Pick a dotted space."
  expect tab.texts(css(".player small")) == ["You", "Apprentice"] and tab.is_disabled("Undo")
}

test "the game goes on when it can't be saved, and is saved again once there's room" {
  tab = open_tab("/")
  tab.set_storage_full(true)
  play_moves(tab, "A11")
  wait(5s)
  expect tiles_placed(tab) == 2
  tab.set_storage_full(false)
  tab.click("Undo")
  play_moves(tab, "A61")
  expect saved_game(tab).moves == moves_coded("A61")
}
