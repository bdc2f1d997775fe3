// Tries the page at its wordiest on screens of many sizes.
import test_tabs { BoundingBox, BrowserTab, css, wait }
import ./rules/helpers { contest_coded }
import ./rules/samples { apprentice_game, seesaw_code }
import ./steps { expect_all_in_view, load_game, open_phone, play_moves }

with test_tabs

// The last tile of one and the fifteenth of the other have long reports, and that one is a slip.
const wordy_settled_game = "4-D29-B67-C36-A65-B34-A22-A15-B22-D52-C58-D63-D44-D33-C44-B42"

const wordy_game = "5-D13-B62-A59-A43-A11-A39-B57-D34-C42-A26-B24-C11-"
  + "B38-C34-C22-B42-D63-D42-C66-C51-D22-A68-B13-D59"

// The smallest that has to fit, some real screens, and both sides of each step in the styles.
const widths = [640, 720, 800, 840, 841, 859, 860, 1280]
const heights = [300, 340, 380, 381, 440, 441, 541, 600, 601, 640, 690, 740, 741]

type Stage = offer | ending | ending_against_the_page | slip

// Shows all the notes too: a bad link, a copied one, and any game that Undo would bring back.
fn open_wordiest(stage: Stage) -> BrowserTab {
  tab = open_phone(844, 390)
  load_game(tab, contest_coded(seesaw_code(), rival: :apprentice))
  match stage {
    :offer => tab.visit("/?game={wordy_settled_game}")
    :ending | :slip => tab.visit("/?game={wordy_game}")
    :ending_against_the_page => {}
  }

  tab.visit("/?game=6")
  if stage == :slip {
    tab.tap("Look back")
    for _ in 15..24 { tab.tap("Back") }
  }

  wait(2s)
  tab.tap("Copy a link")
  expect tab.count(css(".notes p")) == if stage == :ending_against_the_page { 2 } else { 3 }
  expect tab.count(css(".settled, .ending, .slip")) == 1
  tab
}

fn sideways_screens() -> List<(Int, Int)> {
  widths.flat_map(width => heights.filter(it => it < width).map(height => (width, height)))
}

fn expect_no_overlap(boxes: [BoundingBox]) {
  for i, box in boxes { expect not boxes[..i].any(other => other.overlaps(box)) }
}

test "on any sideways screen of at least 640 by 300, nothing scrolls, overlaps or is cut off" {
  set_time_limit(3m)
  tab = open_wordiest(Stage.all[each(0..Stage.all.size)])
  parts = "figure, .player, .commentary p, .settled, .answer, button:not(.space, .settled *)"
  for (width, height) in sideways_screens() {
    tab.resize(width, height)
    expect_all_in_view(tab, width, height)
    expect not tab.overflows_horizontally(css("html, .player, .settled, button"))
    expect_no_overlap(tab.bounding_boxes(css(parts)))
  }
}

test "on those screens, New game shows its longest warning and its buttons without scrolling" {
  set_time_limit(3m)
  tab = open_phone(844, 390)
  for address in ["/", "/?game=4", "/?game=4"] {
    tab.visit(address)
    play_moves(tab, "A11")
  }

  tab.tap("New game")
  expect tab.has_text(css("dialog"), "Your own will stay.")
  for (width, height) in sideways_screens() {
    tab.resize(width, height)
    (dialog, form) = (tab.bounding_box(css("dialog")), tab.bounding_box(css("dialog form")))
    expect dialog.y >= 0.0 and dialog.y + dialog.height <= F64(height)
    expect form.y >= dialog.y and form.y + form.height <= dialog.y + dialog.height
    expect not tab.overflows_horizontally(css("dialog"))
  }
}

// Where the spaces and tiles are, on screens of any shape, including ones too small to fit.
fn places_at_each_size(tab: BrowserTab) -> List<List<BoundingBox>> {
  [240, 320, 390, 480, 568, 640, 844, 1280].flat_map(width => {
    [200, 300, 320, 390, 568, 800].map(height => {
      tab.resize(width, height)
      tab.bounding_boxes(css(".space, .tile"))
    })
  })
}

test "on a screen of any size, the offer's arrival moves no space or tile" {
  set_time_limit(3m)
  tab = open_phone(844, 390)
  load_game(tab, apprentice_game(2))
  tab.visit("/?game={wordy_settled_game}")
  before = places_at_each_size(tab)
  expect not tab.is_visible("Finish the picture")
  wait(2s)
  expect tab.is_visible("Finish the picture") and places_at_each_size(tab) == before
}
