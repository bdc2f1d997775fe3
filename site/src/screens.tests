// That the page fits screens of many sizes, and that nothing moves from under a finger.
import test_tabs { BoundingBox, BrowserTab, css, open_tab, wait }
import ./copier { Copier }
import ./rules/grid
import ./rules/helpers { contest_coded }
import ./rules/samples { apprentice_game, island_game, seesaw_code, seesaw_game }
import ./steps {
  Refusing, load_game, offers_last_game, open_for_two, open_phone, open_screen, play_moves, prompt,
}

with test_tabs

fn expect_all_in_view(tab: BrowserTab, width: Int, height: Int) {
  for box in tab.bounding_boxes(css("html, main, main > *, .picture, .commentary p, button")) {
    expect box.x >= 0.0 and box.x + box.width <= F64(width)
    expect box.y >= 0.0 and box.y + box.height <= F64(height)
  }
}

fn expect_no_overlap(boxes: [BoundingBox]) {
  for i, box in boxes { expect not boxes[..i].any(other => other.overlaps(box)) }
}

fn is_inside(inner: BoundingBox, outer: BoundingBox, room: F64) -> Bool {
  inner.x >= outer.x + room
    and inner.y >= outer.y + room
    and inner.x + inner.width <= outer.x + outer.width - room
    and inner.y + inner.height <= outer.y + outer.height - room
}

test "the page fits a phone, with the picture and the tiles in view together" {
  tab = open_tab("/")
  tab.resize(360, 740)
  tray = tab.bounding_box(css(".tray"))
  expect not tab.overflows_horizontally(css("html")) and tray.y + tray.height <= 740.0
}

test "on a phone on its side, a game is played and looked back over without scrolling" {
  set_time_limit(3m)
  (width, height) = each((844, 390), (932, 430))
  tab = open_phone(width, height)
  load_game(tab, island_game(0))
  tray = tab.bounding_box(css(".tray"))
  for move in island_game().moves {
    wait(30ms)
    expect_all_in_view(tab, width, height)
    expect tab.bounding_box(css(".tray")) == tray
    for target in [grid.name_of(move.space), move.tile.label, move.tile.label] { tab.tap(target) }
  }

  expect prompt(tab) == "The Anatomist wins, 6 to 4."
  expect_all_in_view(tab, width, height)
  tab.tap("Look back")
  wait(400ms)
  for _ in 0..24 {
    expect_all_in_view(tab, width, height)
    tab.tap("Back")
  }

  expect prompt(tab) == "Tile 0 of 24"
}

test "on a phone on its side, a link can be copied at any stage, with all else in view" {
  set_time_limit(2m)
  (width, height) = each((844, 390), (932, 430), (667, 375))
  tab = open_phone(width, height)

  // Each stage has all three notes, and the offer, the ending or a slip.
  for (tile_count, steps_back) in [(18, none), (24, none), (24, some(7))] {
    tab.visit("/")
    load_game(tab, island_game())
    tab.visit("/?game={seesaw_code(tile_count)}")
    tab.visit("/?game=6")
    if steps_back is some(count) {
      tab.tap("Look back")
      for _ in 0..count { tab.tap("Back") }
    }

    wait(2s)
    tab.tap("Copy a link")
    expect tab.count(css(".notes p")) == 3
    expect tab.count(css(".settled, .ending, .slip")) == 1
    expect_all_in_view(tab, width, height)
  }
}

test "on a short phone with my game set aside, the offer, the ending and looking back all fit" {
  set_time_limit(2m)
  (width, height) = each((640, 300), (800, 304), (844, 340))
  tab = open_phone(width, height)
  load_game(tab, apprentice_game(2))
  tab.visit("/?game={seesaw_code(18)}")
  wait(2s)
  expect tab.is_visible("Finish the picture") and offers_last_game(tab)
  expect_all_in_view(tab, width, height)
  tab.visit("/?game={seesaw_code()}")
  expect_all_in_view(tab, width, height)
  tab.tap("Look back")
  for _ in 0..8 { tab.tap("Back") }

  wait(2s)
  expect tab.is_visible("With best play, the Illusionist wins.")
  expect_all_in_view(tab, width, height)
}

// The page is at its wordiest in these games. The last tile of one and the fifteenth of the
// other have long reports, and that one is a slip.
const wordy_settled_game = "4-D29-B67-C36-A65-B34-A22-A15-B22-D52-C58-D63-D44-D33-C44-B42"

const wordy_game = "5-D13-B62-A59-A43-A11-A39-B57-D34-C42-A26-B24-C11-"
  + "B38-C34-C22-B42-D63-D42-C66-C51-D22-A68-B13-D59"

type Stage = offer | ending | ending_against_the_page | slip

// Shows all the notes too: a bad link, a copied one, and any game that Undo would bring back.
fn open_wordiest(stage: Stage) -> BrowserTab {
  tab = open_phone(844, 390)
  load_game(tab, contest_coded(seesaw_code(), rival: :apprentice))
  match stage {
    :offer => tab.visit("/?game={wordy_settled_game}")
    :ending | :slip => tab.visit("/?game={wordy_game}")
    :ending_against_the_page => {}
  }

  tab.visit("/?game=6")
  if stage == :slip {
    tab.tap("Look back")
    for _ in 15..24 { tab.tap("Back") }
  }

  wait(2s)
  tab.tap("Copy a link")
  expect tab.count(css(".notes p")) == if stage == :ending_against_the_page { 2 } else { 3 }
  expect tab.count(css(".settled, .ending, .slip")) == 1
  tab
}

// The smallest that has to fit, some real screens, and both sides of each step in the styles.
const widths = [640, 720, 800, 840, 841, 859, 860, 1280]
const heights = [300, 340, 380, 381, 440, 441, 541, 600, 601, 640, 690, 740, 741]

fn sideways_screens() -> List<(Int, Int)> {
  widths.flat_map(width => heights.filter(it => it < width).map(height => (width, height)))
}

test "on any sideways screen of at least 640 by 300, nothing scrolls, overlaps or is cut off" {
  set_time_limit(3m)
  tab = open_wordiest(Stage.all[each(0..Stage.all.size)])
  parts = "figure, .player, .commentary p, .settled, .answer, button:not(.space, .settled *)"
  for (width, height) in sideways_screens() {
    tab.resize(width, height)
    expect_all_in_view(tab, width, height)
    expect not tab.overflows_horizontally(css("html, .player, .settled, button"))
    expect_no_overlap(tab.bounding_boxes(css(parts)))
  }
}

test "on those screens, New game shows its longest warning and its buttons without scrolling" {
  set_time_limit(3m)
  tab = open_phone(844, 390)
  for address in ["/", "/?game=4", "/?game=4"] {
    tab.visit(address)
    play_moves(tab, "A11")
  }

  tab.tap("New game")
  expect tab.has_text(css("dialog"), "Your own will stay.")
  for (width, height) in sideways_screens() {
    tab.resize(width, height)
    (dialog, form) = (tab.bounding_box(css("dialog")), tab.bounding_box(css("dialog form")))
    expect dialog.y >= 0.0 and dialog.y + dialog.height <= F64(height)
    expect form.y >= dialog.y and form.y + form.height <= dialog.y + dialog.height
    expect not tab.overflows_horizontally(css("dialog"))
  }
}

test "the dialog with a whole game's link fits the smallest sideways screen"
    with Copier = Refusing {} {
  tab = open_phone(640, 300)
  tab.visit("/?game={seesaw_code()}")
  tab.tap("Copy a link")
  wait(1s)
  (dialog, button) = (tab.bounding_box(css("dialog")), tab.bounding_box("Back to the game"))
  expect button.y + button.height <= dialog.y + dialog.height
  expect_all_in_view(tab, 640, 300)
}

// Where the parts of the game are, on screens of any shape, including ones too small to fit.
fn places_at_each_size(tab: BrowserTab) -> List<List<BoundingBox>> {
  all_shapes = [240, 320, 390, 480, 568, 640, 844, 1280].flat_map(width => {
    [200, 300, 320, 390, 568, 800].map(height => (width, height))
  })

  (all_shapes + [(360, 740), (800, 304), (844, 340)]).map(((width, height)) => {
    tab.resize(width, height)
    tab.bounding_boxes(css(".space, .tile"))
  })
}

test "on a screen of any size, the offer's arrival moves no space or tile" {
  set_time_limit(3m)
  tab = open_phone(844, 390)
  load_game(tab, apprentice_game(2))
  tab.visit("/?game={each(Text(wordy_settled_game), seesaw_code(18))}")
  before = places_at_each_size(tab)
  expect not tab.is_visible("Finish the picture")
  wait(2s)
  expect tab.is_visible("Finish the picture") and places_at_each_size(tab) == before
}

test "the tile that settles the score moves nothing, and the offer covers nothing of the game" {
  (width, height) = each((1280, 800), (360, 740), (844, 390))

  // A touch screen has taller buttons.
  tab = open_screen(width, height, has_touch: width < 1000)
  load_game(tab, seesaw_game(17))
  before = tab.bounding_boxes(css(".picture, .scoreboard, .prompt, .tray, footer"))
  play_moves(tab, "C61")
  wait(2s)
  offer = tab.bounding_box(css(".settled"))
  expect tab.bounding_boxes(css(".picture, .scoreboard, .prompt, .tray, footer")) == before
  expect not before.any(box => box.overlaps(offer))
}

test "the offer's text is clear of its border, and its border is clear of the screen's edge" {
  (width, height) = each((390, 800), (1280, 800), (844, 390))
  tab = open_screen(width, height, has_touch: each(false, true))
  load_game(tab, seesaw_game(18))
  wait(2s)
  screen = BoundingBox { x: 0.0, y: 0.0, width: F64(width), height: F64(height) }
  offer = tab.bounding_box(css(".settled"))
  expect is_inside(tab.bounding_box(css(".settled p")), offer, 7.0)
  expect is_inside(offer, screen, 8.0) and is_inside(tab.bounding_box(css("footer")), screen, 0.0)
}

test "the note about the last game doesn't move the tiles or the Undo button" {
  set_time_limit(2m)
  (width, height) = each((360, 740), (900, 700), (1280, 800))
  tab = open_for_two()
  tab.resize(width, height)
  places = (tab.bounding_box(css(".tray")), tab.bounding_box("Undo"))
  load_game(tab, contest_coded("4-A11"))
  tab.press("n")
  tab.press("enter")
  expect offers_last_game(tab)
  expect (tab.bounding_box(css(".tray")), tab.bounding_box("Undo")) == places
}
