// Plays random sessions of several games in two tabs, beside a plain model of what Undo promises.
import random { Rng }
import test_tabs { BrowserTab, css, open_blank_tab, open_tab, wait }
import ./rules/board { Move }
import ./rules/contest { Contest, Setup }
import ./rules/grid
import ./rules/helpers { contest_of, random_moves }
import ./rules/perfect_play { final_scores }
import ./rules/plate { Plate }
import ./rules/score { Player }
import ./steps {
  copy_query, load_game, offers_last_game, outlines_drawn, saved_game, saved_text, scores,
  start_game, step_to, tiles_placed,
}

with test_tabs

type Placed { move: Move, is_by_a_person: Bool }
type Sheet { setup: Setup, tiles: List<Placed> = [], is_a_friends: Bool = false }

fn Sheet.contest(self) -> Contest { contest_of(@setup, @tiles.map(tile => tile.move)) }

fn Sheet.last_by_a_person(self) -> Size? { @tiles.find_last_where(tile => tile.is_by_a_person) }

fn Sheet.is_a_persons_turn(self) -> Bool {
  @setup.rival is none or (@tiles.size % 2 == 0) == (@setup.side == :illusionist)
}

fn Sheet.place(edit self, move: Move) {
  @tiles.push(Placed { move, is_by_a_person: @is_a_persons_turn() })
}

// A game is set aside along with how the page looked at that moment. The latest comes last.
type Model { sheet: Sheet, set_aside: List<(Sheet, Text)> = [] }

// Long enough for a settled score to show, and far too short for the page to take its turn.
const moment = 25ms

fn look_of(tab: BrowserTab) -> Text {
  wait(moment)
  tab.screen() + outlines_drawn(tab)
}

// The games that would stay set aside if the one on the page were replaced.
fn Model.spared(self) -> List<(Sheet, Text)> {
  if @sheet.last_by_a_person() is none { return @set_aside }
  @set_aside.filter(((earlier, _)) => @sheet.is_a_friends and not earlier.is_a_friends)
}

fn Model.replace(edit self, tab: BrowserTab, setup: Setup) {
  @set_aside = @spared()
  if @sheet.last_by_a_person() is not none { @set_aside.push((@sheet, look_of(tab))) }
  @sheet = Sheet { setup }
}

fn Model.start(edit self, tab: BrowserTab, edit rng: Rng) {
  tab.click("New game")
  expect tab.has_text(css("dialog"), "set aside before") == (@spared().size < @set_aside.size)
  tab.click("Cancel")

  (plate, side) = (Plate.all[rng.below(3)], Player.all[rng.below(2)])
  setup = Setup { plate, side, rival: if rng.below(3) == 0 { none } else { :apprentice } }
  @replace(tab, setup)

  // A side can only be chosen against the page.
  rival = setup.rival?.label else "A friend"
  start_game(tab, [plate.label, "Apprentice", "The {side.title}", rival])
}

// Has the next tile placed, by whoever's turn it is, or plays again if the game is over.
fn Model.go_on(edit self, tab: BrowserTab, edit rng: Rng) {
  setup = @sheet.setup
  match rng.choice(@sheet.contest().game().legal_moves()) {
    some(move) if @sheet.is_a_persons_turn() => {
      tab.click(grid.name_of(move.space))
      tab.click(move.tile.label)
      @sheet.place(move)
    }
    some(_) => {
      wait(5s)
      @sheet.place(saved_game(tab).moves.get(@sheet.tiles.size) else panic("the page didn't move"))
    }
    none => {
      @replace(tab, Setup { ..setup, side: setup.side.other() })
      tab.click(if setup.rival is none { "Play again" } else { "Play the other side" })
    }
  }
}

// Finishes the picture if that's offered. Only its first tile counts as a person's.
fn Model.finish(edit self, tab: BrowserTab) {
  count = @sheet.tiles.size
  may_be_offered = 10 <= count < 24 and @sheet.is_a_persons_turn()
  wait(moment)
  is_offered = tab.is_visible("Finish the picture")
  if not may_be_offered or count >= 16 {
    expect is_offered == (may_be_offered and final_scores(@sheet.contest().game()).size == 1)
  }

  if not is_offered { return }
  tab.click("Finish the picture")
  for i, move in saved_game(tab).moves[count..] {
    @sheet.tiles.push(Placed { move, is_by_a_person: i == 0 })
  }

  expect @sheet.tiles.size == 24
}

fn Model.play_on_from(edit self, tab: BrowserTab, count: Int) {
  tiles = @sheet.tiles[..count].map(tile => Placed { ..tile, is_by_a_person: false })
  @replace(tab, @sheet.setup)
  @sheet.tiles = tiles
  tab.click("Look back")
  step_to(tab, count)
  tab.click("Play on from here")
}

// Opens the link to the position on the page, here and in a friend's browser.
fn Model.follow_link(edit self, tab: BrowserTab, friend: BrowserTab) {
  before = saved_text(tab)
  position = position_of(tab)
  address = "/" + copy_query(tab)
  expect saved_text(tab) == before

  // A reload drops "Link copied.", which won't be there when this game is brought back.
  tab.reload()
  tiles = @sheet.tiles.map(tile => Placed { ..tile, is_by_a_person: false })
  @replace(tab, Setup { plate: @sheet.setup.plate, rival: none })
  @sheet.tiles = tiles
  @sheet.is_a_friends = true
  for opener in [tab, friend] {
    opener.visit(address)
    expect position_of(opener) == position
  }
}

// The tiles, points, joins and turn.
fn position_of(tab: BrowserTab) -> (Text, Text, List<Text>) {
  turn = tab.texts(css(".player[aria-current=true] .goal"))
  (outlines_drawn(tab), scores(tab), turn)
}

fn Model.undo(edit self, tab: BrowserTab, is_by_key: Bool) {
  if is_by_key or tab.is_disabled("Undo") { tab.press("u") } else { tab.click("Undo") }
  if @sheet.last_by_a_person() is some(turn) {
    @sheet.tiles.truncate(turn)
  } else if @set_aside.pop() is some((sheet, look)) {
    @sheet = sheet
    expect look_of(tab) == look
  }
}

fn Model.check(self, tab: BrowserTab) {
  has_a_move = @sheet.last_by_a_person() is not none
  expect saved_game(tab).setup == @sheet.setup and saved_game(tab).moves == @sheet.contest().moves
  expect if @sheet.tiles.size == 24 {
    tab.is_visible("Save the print")
  } else {
    tiles_placed(tab) == @sheet.tiles.size
  }

  expect tab.is_enabled("Undo") == (has_a_move or not @set_aside.is_empty())
  expect offers_last_game(tab) == (not has_a_move and not @set_aside.is_empty())
}

test "in any session, Undo takes back moves, and then brings back the last game as it was" {
  set_time_limit(3m)
  (seed, tile_count) = (each(0..6), each(1, 23, 24))
  var rng = random.new(100 * seed + tile_count)
  setup = Setup {
    plate: Plate.all[seed % 3],
    rival: if seed < 2 { none } else { :apprentice },
    side: Player.all[seed % 2],
  }

  var model = Model { sheet: Sheet { setup } }
  for move in random_moves(setup.plate, u32(seed))[..tile_count] { model.sheet.place(move) }

  first = open_tab("/")
  load_game(first, model.sheet.contest())
  tabs = [first, open_tab("/")]
  friend = open_blank_tab(browser: "friend")
  for _ in 0..26 {
    tab = tabs[rng.below(2)]
    match rng.below(15) {
      0..=3 => model.go_on(tab, edit rng)
      4..=5 => model.start(tab, edit rng)
      6..=8 => model.undo(tab, rng.below(2) == 0)
      9 => tab.reload()
      10 => model.follow_link(tab, friend)
      _ if model.sheet.tiles.size == 24 => model.play_on_from(tab, 18 + rng.below(6))
      else => model.finish(tab)
    }

    for shown in tabs { model.check(shown) }
  }
}

test "while playing by message, Undo reaches a friend's game and then mine, each as it was" {
  set_time_limit(3m)
  var rng = random.new(each(0..8))
  var model = Model { sheet: Sheet { setup: Setup { rival: none } } }
  tabs = [open_tab("/"), open_tab("/")]
  friend = open_blank_tab(browser: "friend")
  load_game(tabs[0], model.sheet.contest())
  model.go_on(tabs[0], edit rng)
  for _ in 0..12 {
    tab = tabs[rng.below(2)]
    match rng.below(8) {
      0..=3 => model.follow_link(tab, friend)
      4 => model.start(tab, edit rng)
      else => model.undo(tab, false)
    }

    if rng.below(3) > 0 { model.go_on(tab, edit rng) }
    for shown in tabs { model.check(shown) }
  }

  while tabs[0].is_enabled("Undo") {
    model.undo(tabs[0], false)
    model.check(tabs[1])
  }
}
