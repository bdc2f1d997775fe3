// What the page tests have in common.
import json
import test_tabs { BrowserTab, css, open_blank_tab, open_tab, wait }
import ./copier { Copier }
import ./rules/board { Move }
import ./rules/contest { Contest }
import ./rules/grid
import ./rules/helpers { moves_coded }
import ./worker_supply { WorkerSupply }

pub data NoWorkers {}

pub NoWorkers is WorkerSupply {
  fn start(self) -> WorkerSupply.start { :refused }
}

pub data Refusing {}

pub Refusing is Copier {
  fn write(self, _text: Str) -> Copier.write { :refused }
}

// Starts a game with the choices that have these labels.
pub fn start_game(tab: BrowserTab, choices: [Str]) {
  tab.click("New game")
  for choice in choices { tab.click(choice) }

  tab.click("Start")
}

pub fn open_for_two() -> BrowserTab {
  tab = open_tab("/")
  start_game(tab, ["A friend"])
  tab
}

pub fn open_screen(width: Int, height: Int, has_touch: Bool) -> BrowserTab {
  tab = open_blank_tab()
  if has_touch { tab.add_touch_screen() }
  tab.resize(width, height)
  tab.visit("/")
  tab
}

pub fn open_phone(width: Int, height: Int) -> BrowserTab {
  open_screen(width, height, has_touch: true)
}

// It's written out apart from play.stet's, since a new key there would lose everyone's games.
pub const storage_key = "how-many-legs"

pub fn saved_text(tab: BrowserTab) -> Text? { tab.stored(:local, storage_key) }

pub fn saved_game(tab: BrowserTab) -> Contest {
  json.decode<Contest>(saved_text(tab) else panic("nothing has been saved"))
}

// Saves as another tab would. A tab that's frozen or busy may not have heard of that yet.
pub fn save_text(tab: BrowserTab, text: Str, is_heard: Bool = true) {
  tab.store(:local, storage_key, text, is_heard: is_heard)
}

// Puts a game on the page in that way, with nothing set aside.
pub fn load_game(tab: BrowserTab, contest: Contest, is_heard: Bool = true) {
  save_text(tab, json.encode(contest), is_heard: is_heard)
}

pub fn open_game(contest: Contest) -> BrowserTab {
  tab = open_tab("/")
  load_game(tab, contest)
  tab
}

// On four feet against the Apprentice, after my first tile and its answer.
pub fn open_my_game() -> (BrowserTab, Contest) {
  tab = open_tab("/")
  play_moves(tab, "A15")
  wait(5s)
  (tab, saved_game(tab))
}

// Presses Undo this many times, and lists how many tiles each press leaves.
pub fn undo_times(tab: BrowserTab, count: Int) -> List<Int> {
  List.filled_by(count, _ => {
    tab.click("Undo")
    tiles_placed(tab)
  })
}

// Plays moves such as "A11-A22", by picking each space and then its tile.
pub fn play_moves(tab: BrowserTab, list: Str) { play_each(tab, moves_coded(list)) }

pub fn play_each(tab: BrowserTab, moves: [Move]) {
  for move in moves {
    tab.click(grid.name_of(move.space))
    tab.click(move.tile.label)
  }
}

pub fn news(tab: BrowserTab) -> Text { tab.texts(css(".news")).join("") }

pub fn prompt(tab: BrowserTab) -> Text { tab.texts(css(".prompt")).join("") }

// The Illusionist's points, tally and joins, and then the Anatomist's.
pub fn scores(tab: BrowserTab) -> Text { tab.texts(css(".points, .tally, .joins")).join(", ") }

pub fn open_spaces(tab: BrowserTab) -> Text {
  tab.texts(css(".space[aria-disabled=false]")).join(" ")
}

pub fn tiles_placed(tab: BrowserTab) -> Int { tab.count(css(".space:not(.empty-space)")) }

pub fn feet_drawn(tab: BrowserTab) -> Int { tab.count(css(`.footing path[stroke-width="3"]`)) }

pub fn outlines_drawn(tab: BrowserTab) -> Text {
  tab.attribute(css(".outlines path"), "d") else panic("there's no picture")
}

// The path and the fill of each layer in one of the picture's groups.
pub fn layers_drawn(tab: BrowserTab, group: Str) -> List<(Text?, Text?)> {
  List.filled_by(tab.count(css(".{group} path")), i => {
    path = css(".{group} path:nth-child({i + 1})")
    (tab.attribute(path, "d"), tab.attribute(path, "fill"))
  })
}

// Presses the button, and returns the link from its "?" on.
pub fn copy_query(tab: BrowserTab) -> Text {
  tab.click("Copy a link")
  "?" + ((tab.copied() else panic("nothing was copied")).cut('?').1 else panic("it has no query"))
}

pub fn print_of(tab: BrowserTab) -> Text {
  tab.click("Save the print")
  (tab.downloads().last() else panic("nothing was saved")).text()
}

pub fn offers_last_game(tab: BrowserTab) -> Bool {
  tab.is_visible("Undo brings back your last game.")
}

// What the page says of a settled score, if anything.
pub fn settled_news(tab: BrowserTab) -> Text { tab.texts(css(".settled p")).join("") }

// Steps to this many tiles, while looking back.
pub fn step_to(tab: BrowserTab, count: Int) {
  for _ in count..tiles_placed(tab) { tab.press("left") }
  for _ in tiles_placed(tab)..count { tab.press("right") }
}

// Opens a finished game, and looks back to this many tiles.
pub fn look_back_at(contest: Contest, count: Int) -> BrowserTab {
  tab = open_game(contest)
  tab.click("Look back")
  step_to(tab, count)
  tab
}
